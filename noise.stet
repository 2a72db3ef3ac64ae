// Finds the held points that turns drops as noise: the wiggles, and the highs and lows that are
// outdone. Its time doesn't depend on the reach.

import ./pace_rules { noise }
import ./rules { is_ordered }
import ./wiggles { Reach, Standing, find_standings }

// Says of each value whether it's noise.
pub fn find_noise<T: Ordered + Copy>(values: [T], reach: Reach) -> List<Bool> {
  claim result.size == values.size
  claim if is_ordered(values) { result == noise(values, reach) }

  standings = find_standings(values, reach)

  // With a reach of 1, highs and lows come in turn, so no time is spent looking for rows of them.
  if reach <= 1 { return standings.map(standing => standing is :wiggle) }

  first = standings.find_where(standing => standing is not :wiggle)
  last = standings.find_last_where(standing => standing is not :wiggle)
  by_earlier = find_outdone(values, standings)
  by_later = find_outdone(values.reversed(), standings.reversed())
  List.filled_by(values.size, at => {
    is_outdone = by_earlier[at] or by_later[values.size - 1 - at]
    standings[at] is :wiggle or (is_outdone and first != at and last != at)
  })
}

// Says of each high whether an earlier one is higher, with no low between them. Likewise for lows.
fn find_outdone<T: Ordered>(values: [T], standings: [Standing]) -> List<Bool> {
  require standings.size == values.size

  var is_outdone = List<Bool>()
  var best: Size? = none  // The highest of the latest highs in a row, or the lowest of such lows.
  for at, standing in standings {
    loses = best is some(rival)
      and standings[rival] == standing
      and outdoes(values[rival], values[at], standing)

    if standing is not :wiggle and not loses { best = at }
    is_outdone.push(loses)
  }

  is_outdone
}

fn outdoes<T: Ordered>(rival: T, value: T, standing: Standing) -> Bool {
  if standing is :high { value < rival } else { rival < value }
}
