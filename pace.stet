// Reduces a sequence to points, so that a shape can be found however long its parts last.

import ./definitions/pace_rules {
  are_inside, heights, joined, known_points, mid_legs, one_each, points_of, without,
}
import ./definitions/rules { is_ordered }
import ./direction { is_turn }
import ./lemmas/reduction { all_are_known, held_are_in_order }
import ./noise { find_noise }

// How many held points to look at on each side of one, to tell whether it's a wiggle.
pub type Reach = Int where it >= 0

// How to reduce a sequence. It's plain data, so that a result which holds one can be printed or
// saved.
pub data Pace { keeps_only_turns: Bool, reach: Reach = 0 } where keeps_only_turns or reach == 0

// For tunes. Each run of equal neighboring values is one point.
pub fn Pace.held() -> Pace {
  claim not result.keeps_only_turns

  Pace { keeps_only_turns: false }
}

// For prices. Of the held points, it keeps the first, the last, the peaks and the valleys. But
// first it drops each that has both a higher and a lower one within the reach, which is counted in
// held points on either side. Of any highs in a row that this leaves it keeps the highest, and of
// lows the lowest, though the first and last always stay. Then it joins equal neighbors.
pub fn Pace.turns(reach: Reach = 0) -> Pace {
  claim result.keeps_only_turns and result.reach == reach

  Pace { keeps_only_turns: true, reach }
}

// An example has no noise to ignore, so it's reduced with a reach of 0.
pub fn for_examples(pace: Pace) -> Pace {
  claim result.keeps_only_turns == pace.keeps_only_turns and result.reach == 0

  Pace { ..pace, reach: 0 }
}

// Two positions in a sequence, which both hold the point's value.
pub data Point { first: Size, last: Size }

// Without allow_missing, it spends no time looking for NaNs, so there mustn't be any.
pub fn reduce<T: Ordered + Copy>(
  values: [T],
  pace: Pace,
  allow_missing: Bool = false,
) -> List<Point> {
  claim if allow_missing or is_ordered(values) { result == points_of(values, pace) }

  held = join_equal(values, find_known(values, allow_missing))
  if not pace.keeps_only_turns { return held }

  // No held point is a NaN, as find_noise needs.
  proof held_are_in_order(values)
  rejoined = join_equal(values, drop(held, find_noise(values_at(values, held), pace.reach)))
  drop(rejoined, find_mid_legs(values_at(values, rejoined)))
}

pub fn values_at<T: Copy>(values: [T], points: [Point]) -> List<T> {
  claim if are_inside(points, values) { identical(result, heights(values, points)) }

  points.map(point => values[point.first])
}

// Makes a point of each value that isn't missing. A repeat would only join its neighbor, so
// dropping a missing value leaves the same shape as filling it in, and no point starts or ends on
// it.
fn find_known<T: Ordered>(values: [T], allow_missing: Bool) -> List<Point> {
  claim if allow_missing or is_ordered(values) { result == known_points(values) }

  singles = List.filled_by(values.size, at => Point { first: at, last: at })
  prove singles == one_each(values)
  proof all_are_known(values)
  if allow_missing { drop(singles, values.map(value => value != value)) } else { singles }
}

// Makes one point of each run of neighbors that have equal values.
fn join_equal<T: Ordered>(values: [T], points: [Point]) -> List<Point> {
  claim if are_inside(points, values) { result == joined(values, points) }

  var runs = List<Point>()
  for at, point in points {
    invariant if are_inside(points, values) { runs == joined(values, points[..at]) }

    if edit runs.last() is some(run) and values[run.first] == values[point.first] {
      run.last = point.last
    } else {
      runs.push(point)
    }
  }

  runs
}

// Says of each value whether it's neither at an end, nor a peak or a valley.
fn find_mid_legs<T: Ordered>(values: [T]) -> List<Bool> {
  claim result == mid_legs(values)

  List.filled_by(values.size, at => 0 < at < values.size - 1 and not is_turn(values, at))
}

fn drop(points: [Point], is_dropped: [Bool]) -> List<Point> {
  require is_dropped.size == points.size
  claim result == without(points, is_dropped)

  var kept = List<Point>()
  for at, point in points {
    if not is_dropped[at] { kept.push(point) }
  }

  kept
}
