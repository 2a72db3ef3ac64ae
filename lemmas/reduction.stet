// What's true of the points that any sequence is reduced to. It's never compiled, but the running
// code's proofs cite it, so it mustn't import anything from laws/.

import ../definitions/pace_rules {
  are_in_order, are_inside, denoised_points, gaps, held_noise, held_points, joined, known_points,
  one_each, points_of, rejoined_mid_legs, rejoined_points, without,
}
import ../definitions/rules { is_ordered }
import ../pace { Pace, Point }
import ./dropping { dropping_keeps_order, none_is_dropped }
import ./joining { joining_keeps_order }

pub proof fn points_are_in_order<T: Ordered>(values: [T], pace: Pace) {
  claim are_in_order(points_of(values, pace), values)

  reach = pace.reach
  held_are_in_order(values)

  // Each later stage keeps that order.
  dropping_keeps_order(values, held_points(values), held_noise(values, reach))
  joining_keeps_order(values, denoised_points(values, reach))
  dropping_keeps_order(values, rejoined_points(values, reach), rejoined_mid_legs(values, reach))
}

pub proof fn held_are_in_order<T: Ordered>(values: [T]) {
  claim are_in_order(held_points(values), values)

  known_are_in_order(values, values.size)
  joining_keeps_order(values, known_points(values))
}

proof fn known_are_in_order<T: Ordered>(values: [T], size: Int) {
  require 0 <= size <= values.size

  spec points = without(one_each(values)[..size], gaps(values)[..size])
  claim are_in_order(points, values) and every point in points { point.last < size }
  claim points.size > 0 or every at in 0..size { values[at] != values[at] }

  if size > 0 { known_are_in_order(values, size - 1) }
}

// Held points are the runs of equal values. They cover the sequence, and neighbors differ.
pub proof fn held_points_are_runs<T: Ordered>(values: [T]) {
  claim if is_ordered(values) {
    are_runs(points_of(values, Pace.held()), values, values.size)
  }

  all_are_known(values)
  if is_ordered(values) { runs_so_far(values, values.size) }
}

spec fn are_runs<T: Ordered>(points: [Point], values: [T], size: Int) -> Bool {
  if points.size == 0 { return size == 0 }
  are_inside(points, values)
    and points[0].first == 0
    and points[points.size - 1].last == size - 1
    and (every point in points {
      every at in point.first..point.last + 1 { values[at] == values[point.first] }
    })
    and every i in 1..points.size {
      points[i].first == points[i - 1].last + 1
        and values[points[i].first] != values[points[i - 1].first]
    }
}

proof fn runs_so_far<T: Ordered>(values: [T], size: Int) {
  require is_ordered(values), 0 <= size <= values.size
  claim are_runs(joined(values, one_each(values)[..size]), values, size)

  if size > 0 { runs_so_far(values, size - 1) }
}

// Only a NaN is missing.
pub proof fn all_are_known<T: Ordered>(values: [T]) {
  claim if is_ordered(values) { known_points(values) == one_each(values) }

  // With no gaps, there's nothing to drop.
  if is_ordered(values) { none_is_dropped(one_each(values), gaps(values)) }
}

// With a reach of 0, a sequence that has a known value has a point. So no example is reduced to
// nothing.
pub proof fn some_point_is_left<T: Ordered>(values: [T], pace: Pace) {
  claim if pace.reach == 0 and (any value in values { value == value }) {
    points_of(values, pace).size > 0
  }
}
