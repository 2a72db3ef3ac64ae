// Finds the held points that turns drops as noise: the wiggles, and the highs and lows that are
// outdone. Its time doesn't depend on the reach.

import ./definitions/pace_rules { is_a_row, is_beyond, is_outdone_by, noise }
import ./definitions/rules { is_ordered }
import ./wiggles { Reach, Standing, find_standings }

// Says of each value whether it's noise.
pub fn find_noise<T: Ordered + Copy>(values: [T], reach: Reach) -> List<Bool> {
  claim result.size == values.size
  claim if is_ordered(values) { result == noise(values, reach) }

  kinds = find_standings(values, reach)

  // With a reach of 1, highs and lows come in turn, so no time is spent looking for rows of them.
  if reach <= 1 { return kinds.map(kind => kind is :wiggle) }

  first = kinds.find_where(kind => kind is not :wiggle)
  last = kinds.find_last_where(kind => kind is not :wiggle)
  is_outdone = find_outdone(values, kinds)
  List.filled_by(
    values.size,
    at => kinds[at] is :wiggle or (is_outdone[at] and first != at and last != at),
  )
}

// Says of each high whether another is higher, with no low between them. Likewise for lows.
fn find_outdone<T: Ordered + Copy>(values: [T], kinds: [Standing]) -> List<Bool> {
  require kinds.size == values.size
  claim result.size == values.size
  claim if is_ordered(values) {
    every at in 0..values.size {
      result[at] == any rival in 0..values.size { is_outdone_by(values, kinds, at, rival) }
    }
  }

  before = find_outdone_by_earlier(values, kinds)
  after = find_outdone_by_earlier(values.reversed(), kinds.reversed())
  List.filled_by(values.size, at => before[at] or after[values.size - 1 - at])
}

fn find_outdone_by_earlier<T: Ordered>(values: [T], kinds: [Standing]) -> List<Bool> {
  require kinds.size == values.size
  claim result.size == values.size
  claim if is_ordered(values) {
    every at in 0..values.size {
      result[at] == any rival in 0..at { is_outdone_by(values, kinds, at, rival) }
    }
  }

  var is_outdone = List<Bool>()
  var best: Size? = none  // The highest in the latest row of highs, or the lowest in one of lows.
  for at, kind in kinds {
    invariant is_outdone.size == at
    invariant if best is some(leader) {
      leader < at and leads_its_row(values, kinds, leader, at)
    } else {
      every i in 0..at { kinds[i] is :wiggle }
    }

    invariant if is_ordered(values) {
      every k in 0..at {
        is_outdone[k] == any rival in 0..k { is_outdone_by(values, kinds, k, rival) }
      }
    }

    loses = best is some(rival) and kinds[rival] == kind and beats(values[rival], values[at], kind)
    if kind is not :wiggle and not loses { best = at }
    is_outdone.push(loses)
  }

  is_outdone
}

fn beats<T: Ordered>(rival: T, value: T, kind: Standing) -> Bool {
  if kind is :high { value < rival } else { rival < value }
}

// The claims above use these definitions, which are never compiled.

// The leader is in the last row before the end, and nothing in that row is beyond it.
spec fn leads_its_row<T: Ordered>(values: [T], kinds: [Standing], leader: Size, end: Int) -> Bool {
  kind = kinds[leader]
  kind is not :wiggle
    and is_a_row(kinds, leader, end, kind)
    and if is_ordered(values) {
      every k in 0..end {
        if kinds[k] == kind and is_a_row(kinds, k, end, kind) {
          not is_beyond(values[k], values[leader], kind)
        }
      }
    }
}
