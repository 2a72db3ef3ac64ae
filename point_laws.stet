// Laws about a sequence's points. They're never compiled, and are proved for the types that
// proved.stet names.

import ./pace { Pace, Point }
import ./pace_rules { are_inside, heights, joined, mid_legs, one_each, points_of, wiggles, without }
import ./rules { is_ordered }

// Points follow one another without overlapping.
pub spec fn are_apart(points: [Point]) -> Bool {
  every i in 0..points.size {
    points[i].first <= points[i].last and every j in 0..i { points[j].last < points[i].first }
  }
}

// They do so inside the sequence, and each has its value at both of its ends.
pub spec fn are_in_order<T: Ordered>(points: [Point], values: [T]) -> Bool {
  are_apart(points)
    and are_inside(points, values)
    and every point in points { values[point.first] == values[point.last] }
}

pub proof fn points_are_in_order<T: Ordered>(values: [T], pace: Pace) {
  claim if is_ordered(values) { are_in_order(points_of(values, pace), values) }

  if not is_ordered(values) { return }

  // Each of the four stages keeps the order.
  joining_keeps_order(values, one_each(values))
  held = joined(values, one_each(values))
  is_wiggle = wiggles(heights(values, held), pace.reach)
  dropping_keeps_order(values, held, is_wiggle)
  joining_keeps_order(values, without(held, is_wiggle))
  left = joined(values, without(held, is_wiggle))
  dropping_keeps_order(values, left, mid_legs(heights(values, left)))
}

proof fn joining_keeps_order<T: Ordered>(values: [T], points: [Point]) {
  require are_in_order(points, values)

  spec runs = joined(values, points)
  claim are_in_order(runs, values)
  claim (runs.size == 0) == (points.size == 0)
  claim points.size == 0 or runs[runs.size - 1].last == points[points.size - 1].last

  if points.size > 0 { joining_keeps_order(values, points[..points.size - 1]) }
}

proof fn dropping_keeps_order<T: Ordered>(values: [T], points: [Point], is_dropped: [Bool]) {
  require are_in_order(points, values), is_dropped.size == points.size
  claim are_in_order(without(points, is_dropped), values)

  end = points.size - 1
  if end >= 0 {
    dropping_keeps_order(values, points[..end], is_dropped[..end])
  }
}

// With a reach of 0, only an empty sequence has no points. So no example is reduced to nothing.
pub proof fn some_point_is_left<T: Ordered>(values: [T], pace: Pace) {
  claim if pace.reach == 0 and values.size > 0 { points_of(values, pace).size > 0 }
}
