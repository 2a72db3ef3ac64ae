// General lemmas about `without`, which drops some of a list's items. They're never compiled, but
// the running code's proofs cite them, so this mustn't import anything from laws/.

import ../definitions/pace_rules { are_in_order, are_inside, heights, without }
import ../pace { Point }

pub proof fn dropping_keeps_order<T: Ordered>(values: [T], points: [Point], is_dropped: [Bool]) {
  require are_in_order(points, values), is_dropped.size == points.size
  claim are_in_order(without(points, is_dropped), values)

  end = points.size - 1
  if end >= 0 {
    dropping_keeps_order(values, points[..end], is_dropped[..end])
  }
}

pub proof fn none_is_dropped<T: Exact>(values: [T], is_dropped: [Bool]) {
  require is_dropped.size == values.size, every flag in is_dropped { not flag }
  claim identical(without(values, is_dropped), values)

  end = values.size - 1
  if end >= 0 { none_is_dropped(values[..end], is_dropped[..end]) }
}

// Dropping some points drops the same ones among their values.
pub proof fn dropping_drops_heights<T: Ordered>(values: [T], points: [Point], is_dropped: [Bool]) {
  require are_inside(points, values), is_dropped.size == points.size
  claim identical(
    heights(values, without(points, is_dropped)),
    without(heights(values, points), is_dropped),
  )

  end = points.size - 1
  if end < 0 { return }
  dropping_drops_heights(values, points[..end], is_dropped[..end])
}

// Where each item that isn't dropped was before.
pub spec fn kept_positions(is_dropped: [Bool]) -> [Int] {
  claim every at in result { 0 <= at < is_dropped.size and not is_dropped[at] }
  claim every i in 0..result.size {
    every j in 0..i { result[j] < result[i] }
  }

  claim every i in 0..result.size {
    next = if i + 1 < result.size { result[i + 1] } else { is_dropped.size }
    every at in result[i] + 1..next { is_dropped[at] }
  }

  if is_dropped.size == 0 { return [] }
  end = is_dropped.size - 1
  before = kept_positions(is_dropped[..end])
  if is_dropped[end] { before } else { before + [end] }
}

pub proof fn dropping_keeps_positions(points: [Point], is_dropped: [Bool]) {
  require is_dropped.size == points.size

  spec kept = without(points, is_dropped)
  spec positions = kept_positions(is_dropped)
  claim kept.size == positions.size and every i in 0..kept.size { kept[i] == points[positions[i]] }

  end = points.size - 1
  if end >= 0 { dropping_keeps_positions(points[..end], is_dropped[..end]) }
}
