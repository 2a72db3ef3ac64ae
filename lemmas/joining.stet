// General lemmas about `joined`, which makes one point of each run. They're never compiled, but the
// running code's proofs cite them, so this mustn't import anything from laws/.

import ../definitions/pace_rules { are_held, are_in_order, are_inside, heights, joined }
import ../pace { Point }

pub proof fn joining_keeps_order<T: Ordered>(values: [T], points: [Point]) {
  require are_in_order(points, values)

  spec runs = joined(values, points)
  claim are_in_order(runs, values)
  claim (runs.size == 0) == (points.size == 0)
  claim points.size == 0 or runs[runs.size - 1].last == points[points.size - 1].last

  if points.size > 0 { joining_keeps_order(values, points[..points.size - 1]) }
}

// No two runs in a row have the same value.
pub proof fn joined_are_held<T: Ordered>(values: [T], points: [Point]) {
  require are_inside(points, values)
  require every point in points { values[point.first] == values[point.first] }
  claim are_held(heights(values, joined(values, points)))

  if points.size > 0 { joined_are_held(values, points[..points.size - 1]) }
}

// Keeps the first of each run of equal values.
pub spec fn merged<T: Exact + Ordered>(values: [T]) -> [T] {
  claim (result.size == 0) == (values.size == 0)

  value = values.last() else return []
  before = merged(values[..values.size - 1])
  if before.last() is some(run) and run == value { before } else { before + [value] }
}

// Joining does to the points what merging does to their values.
pub proof fn joining_merges<T: Ordered>(values: [T], points: [Point]) {
  require are_inside(points, values)
  claim identical(heights(values, joined(values, points)), merged(heights(values, points)))

  end = points.size - 1
  if end < 0 { return }
  joining_merges(values, points[..end])
}

pub proof fn merging_twice<T: Exact + Ordered>(values: [T]) {
  claim identical(merged(merged(values)), merged(values))

  if values.size > 0 { merging_twice(values[..values.size - 1]) }
}

// Where each run of points with equal values starts, and then where the last one ends.
pub spec fn run_starts<T: Ordered>(values: [T], points: [Point]) -> [Int] {
  require are_inside(points, values)
  claim result.size == joined(values, points).size + 1 and result[result.size - 1] == points.size

  point = points.last() else return [0]
  earlier = points[..points.size - 1]
  starts = run_starts(values, earlier)
  if joined(values, earlier).last() is some(run) and values[run.first] == values[point.first] {
    starts[..starts.size - 1] + [points.size]
  } else {
    starts + [points.size]
  }
}

// Each run is made of the points from its start to the next one's.
pub proof fn runs_are_joined<T: Ordered>(values: [T], points: [Point], at: Int) {
  require are_in_order(points, values), 0 <= at < joined(values, points).size

  spec run = joined(values, points)[at]
  spec from = run_starts(values, points)[at]
  spec to = run_starts(values, points)[at + 1]
  claim 0 <= from < to <= points.size
    and run.first == points[from].first
    and run.last == points[to - 1].last
    and every i in from..to { values[points[i].first] == values[run.first] }

  earlier = points[..points.size - 1]
  if at < joined(values, earlier).size { runs_are_joined(values, earlier, at) }
}
