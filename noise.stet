// Finds the held points that turns drops as noise: the wiggles, and the highs and lows that are
// outdone. Its time doesn't depend on the reach.

import ./definitions/pace_rules { is_a_row, is_beyond, is_outdone_by, noise }
import ./definitions/rules { is_ordered }
import ./pace { Reach }
import ./standing { Standing, find_standings }

// Says of each value whether it's noise.
pub fn find_noise<T: Ordered + Copy>(values: [T], reach: Reach) -> List<Bool> {
  claim result.size == values.size
  claim if is_ordered(values) { result == noise(values, reach) }

  standings = find_standings(values, reach)

  // With a reach of 1, highs and lows come in turn, so no time is spent looking for rows of them.
  if reach <= 1 { return standings.map(standing => standing is :wiggle) }

  first = standings.find_where(standing => standing is not :wiggle)
  last = standings.find_last_where(standing => standing is not :wiggle)
  is_outdone = find_outdone(values, standings)
  List.filled_by(
    values.size,
    at => standings[at] is :wiggle or (is_outdone[at] and first != at and last != at),
  )
}

// Says of each high whether another is higher, with no low between them. Likewise for lows.
fn find_outdone<T: Ordered + Copy>(values: [T], standings: [Standing]) -> List<Bool> {
  require standings.size == values.size
  claim result.size == values.size
  claim if is_ordered(values) {
    every at in 0..values.size {
      result[at] == any rival in 0..values.size { is_outdone_by(values, standings, at, rival) }
    }
  }

  before = find_outdone_by_earlier(values, standings)
  after = find_outdone_by_earlier(values.reversed(), standings.reversed())
  List.filled_by(values.size, at => before[at] or after[values.size - 1 - at])
}

fn find_outdone_by_earlier<T: Ordered>(values: [T], standings: [Standing]) -> List<Bool> {
  require standings.size == values.size
  claim result.size == values.size
  claim if is_ordered(values) {
    every at in 0..values.size {
      result[at] == any rival in 0..at { is_outdone_by(values, standings, at, rival) }
    }
  }

  var is_outdone = List<Bool>()
  var best: Size? = none  // The highest in the latest row of highs, or the lowest in one of lows.
  for at, standing in standings {
    invariant is_outdone.size == at
    invariant if best is some(leader) {
      leader < at and leads_its_row(values, standings, leader, at)
    } else {
      every i in 0..at { standings[i] is :wiggle }
    }

    invariant if is_ordered(values) {
      every k in 0..at {
        is_outdone[k] == any rival in 0..k { is_outdone_by(values, standings, k, rival) }
      }
    }

    loses = best is some(rival)
      and standings[rival] == standing
      and beats(values[rival], values[at], standing)
    if standing is not :wiggle and not loses { best = at }
    is_outdone.push(loses)
  }

  is_outdone
}

fn beats<T: Ordered>(rival: T, value: T, standing: Standing) -> Bool {
  if standing is :high { value < rival } else { rival < value }
}

// The claims above use these definitions, which are never compiled.

// The leader is in the last row before the end, and nothing in that row is beyond it.
spec fn leads_its_row<T: Ordered>(
  values: [T],
  standings: [Standing],
  leader: Size,
  end: Int,
) -> Bool {
  standing = standings[leader]
  standing is not :wiggle
    and is_a_row(standings, leader, end, standing)
    and if is_ordered(values) {
      every k in 0..end {
        if standings[k] == standing and is_a_row(standings, k, end, standing) {
          not is_beyond(values[k], values[leader], standing)
        }
      }
    }
}
