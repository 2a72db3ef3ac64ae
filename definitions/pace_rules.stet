// What a sequence's points are, in the plainest terms. The claims are written in these definitions,
// which are never compiled.

import ../pace { Pace, Point }
import ../standing { Standing }
import ./rules { is_ordered }

// T isn't Exact here or in the later stages below, or an importer couldn't prove that its frozen
// values are fit to be compared.
pub spec fn points_of<T: Ordered>(values: [T], pace: Pace) -> [Point] {
  claim are_inside(result, values)

  if pace.keeps_only_turns { turn_points(values, pace.reach) } else { held_points(values) }
}

// A reduction has five stages: known, held, denoised, rejoined and turns. The code and the proofs
// all call them that.

// 1. A point for each position whose value isn't missing.
pub spec fn known_points<T: Exact + Ordered>(values: [T]) -> [Point] {
  without(one_each(values), gaps(values))
}

// 2. Each run of equal values is one point. The held pace stops here.
pub spec fn held_points<T: Ordered>(values: [T]) -> [Point] { joined(values, known_points(values)) }

// 3. The noise is dropped.
pub spec fn denoised_points<T: Ordered>(values: [T], reach: Int) -> [Point] {
  without(held_points(values), held_noise(values, reach))
}

// 4. Equal points that had only noise between them are joined.
pub spec fn rejoined_points<T: Ordered>(values: [T], reach: Int) -> [Point] {
  joined(values, denoised_points(values, reach))
}

// 5. Only the first, the last, the peaks and the valleys are kept.
spec fn turn_points<T: Ordered>(values: [T], reach: Int) -> [Point] {
  without(rejoined_points(values, reach), rejoined_mid_legs(values, reach))
}

// Says of each held point whether stage 3 drops it.
pub spec fn held_noise<T: Ordered>(values: [T], reach: Int) -> [Bool] {
  noise(heights(values, held_points(values)), reach)
}

// Says of each rejoined point whether stage 5 drops it.
pub spec fn rejoined_mid_legs<T: Ordered>(values: [T], reach: Int) -> [Bool] {
  mid_legs(heights(values, rejoined_points(values, reach)))
}

pub spec fn heights<T: Exact>(values: [T], points: [Point]) -> [T] {
  require are_inside(points, values)

  points.map(point => values[point.first])
}

// A point for each position.
pub spec fn one_each<T: Exact>(values: [T]) -> [Point] {
  // A proof's lists can be of any length, but a point's positions have to fit in a Size.
  require values.size <= Size.largest()

  range_list(0, values.size).map(at => Point { first: at, last: at })
}

pub spec fn gaps<T: Exact + Ordered>(values: [T]) -> [Bool] { values.map(value => value != value) }

// Equal neighbors become one point, from the first's first position to the last's last.
pub spec fn joined<T: Exact + Ordered>(values: [T], points: [Point]) -> [Point] {
  require are_inside(points, values)
  claim are_inside(result, values)

  point = points.last() else return []
  before = joined(values, points[..points.size - 1])
  if before.last() is some(run) and values[run.first] == values[point.first] {
    before[..before.size - 1] + [Point { first: run.first, last: point.last }]
  } else {
    before + [point]
  }
}

pub spec fn without<T: Exact>(items: [T], is_dropped: [Bool]) -> [T] {
  require is_dropped.size == items.size
  claim every item in result {
    any other in items { identical(item, other) }
  }

  if items.size == 0 { return [] }
  end = items.size - 1
  before = without(items[..end], is_dropped[..end])
  if is_dropped[end] { before } else { before + [items[end]] }
}

// The wiggles, and what's outdone. laws/peaks.stet shows that nothing is outdone with a reach of 1.
pub spec fn noise<T: Exact + Ordered>(values: [T], reach: Int) -> [Bool] {
  standings = standings_of(values, reach)
  range_list(0, values.size)
    .map(at => standings[at] is :wiggle or (reach > 1 and is_outdone(values, standings, at)))
}

// Some rival outdoes it, and it isn't the first or the last of those that aren't wiggles.
pub spec fn is_outdone<T: Exact + Ordered>(values: [T], standings: [Standing], at: Int) -> Bool {
  0 <= at < values.size == standings.size
    and (any rival in 0..values.size { is_outdone_by(values, standings, at, rival) })
    and (any i in 0..at { standings[i] is not :wiggle })
    and any i in at + 1..values.size { standings[i] is not :wiggle }
}

// Both are highs with no low between them, and the rival is higher. Or the same goes for lows.
pub spec fn is_outdone_by<T: Exact + Ordered>(
  values: [T],
  standings: [Standing],
  at: Int,
  rival: Int,
) -> Bool {
  require 0 <= at < values.size, 0 <= rival < values.size, standings.size == values.size

  standings[rival] == standings[at]
    and is_a_row(standings, min(at, rival), max(at, rival) + 1, standings[at])
    and is_beyond(values[rival], values[at], standings[at])
}

// Apart from wiggles, there's just the one standing in this range.
pub spec fn is_a_row(standings: [Standing], from: Int, to: Int, standing: Standing) -> Bool {
  require 0 <= from, to <= standings.size

  every i in from..to { standings[i] is :wiggle or standings[i] == standing }
}

// The rival is higher than a high, or lower than a low.
pub spec fn is_beyond<T: Exact + Ordered>(rival: T, value: T, standing: Standing) -> Bool {
  (standing is :high and value < rival) or (standing is :low and rival < value)
}

pub spec fn standings_of<T: Exact + Ordered>(values: [T], reach: Int) -> [Standing] {
  range_list(0, values.size).map(at => standing_at(values, at, reach))
}

spec fn standing_at<T: Exact + Ordered>(values: [T], at: Int, reach: Int) -> Standing {
  require 0 <= at < values.size

  has_higher = any i in 0..values.size { (i - at).abs() <= reach and values[at] < values[i] }
  has_lower = any i in 0..values.size { (i - at).abs() <= reach and values[i] < values[at] }
  if not has_higher { :high } else if not has_lower { :low } else { :wiggle }
}

pub spec fn mid_legs<T: Exact + Ordered>(values: [T]) -> [Bool] {
  range_list(0, values.size).map(at => is_mid_leg(values, at))
}

// It isn't the first value, the last, a peak or a valley.
spec fn is_mid_leg<T: Exact + Ordered>(values: [T], at: Int) -> Bool {
  0 < at < values.size - 1
    and not (values[at - 1] < values[at] and values[at + 1] < values[at])
    and not (values[at - 1] > values[at] and values[at + 1] > values[at])
}

pub spec fn are_inside<T: Exact>(points: [Point], values: [T]) -> Bool {
  every point in points { point.first < values.size and point.last < values.size }
}

// Points follow one another without overlapping.
pub spec fn are_apart(points: [Point]) -> Bool {
  every i in 0..points.size {
    points[i].first <= points[i].last and every j in 0..i { points[j].last < points[i].first }
  }
}

// They do so inside the sequence, and each has its value at both of its ends. A NaN equals nothing,
// so neither end is a missing value.
pub spec fn are_in_order<T: Ordered>(points: [Point], values: [T]) -> Bool {
  are_apart(points)
    and are_inside(points, values)
    and every point in points { values[point.first] == values[point.last] }
}

// These are the values of held points.
pub spec fn are_held<T: Ordered>(values: [T]) -> Bool {
  is_ordered(values) and every i in 1..values.size { values[i - 1] != values[i] }
}
