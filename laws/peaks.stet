// The law that a peak or a valley is a true one, worded from the caller's side. turns.stet has the
// reason, and this traces a point back to the held points that it's about.
//
// These laws are never compiled, and are proved for the types that proved.stet names. The running
// code mustn't import them, or an importer's release might have to prove them again.

import ../definitions/pace_rules {
  heights, is_beyond, joined, known, mid_legs, noise, points_of, without,
}
import ../lemmas/reduction { are_in_order, dropping_keeps_order, held_are_in_order }
import ../pace { Pace, Point }
import ../wiggles { Reach, Standing }
import ./turns { are_held, none_is_beyond, turn_is_true }

// Apart from the first and the last, a point that the values rise to has nothing higher within its
// reach, and one that they fall to has nothing lower. It may be joined from several held points.
pub proof fn no_turn_is_false<T: Ordered>(values: [T], reach: Reach, at: Int) {
  spec held = points_of(values, Pace.held())
  spec points = points_of(values, Pace.turns(reach))
  spec value = values[points[at].first]
  spec previous = values[points[at - 1].first]
  claim if 0 < at < points.size - 1 {
    any first in 0..held.size {
      any last in first..held.size {
        points[at] == Point { first: held[first].first, last: held[last].last }
          and every i in 0..held.size {
            if first - reach <= i <= last + reach {
              if previous < value {
                values[held[i].first] <= value
              } else {
                values[held[i].first] >= value
              }
            }
          }
      }
    }
  }

  if not 0 < at < points.size - 1 { return }
  held_are_in_order(values)
  joined_are_held(values, known(values))
  runs = heights(values, held)
  is_noise = noise(runs, reach)
  kept = without(held, is_noise)
  dropping_keeps_order(values, held, is_noise)
  joined_are_held(values, kept)
  left = joined(values, kept)

  // Before the mid-legs were dropped, the point was already beyond both of its neighbors.
  outline = heights(values, left)
  kind: Standing = if previous < value { :high } else { :low }
  turns = kept_positions(mid_legs(outline))
  dropping_keeps_positions(left, mid_legs(outline))
  turn = turns[at]
  leg_goes_one_way(outline, turns[at - 1], turn)
  prove 0 < turn < left.size - 1 and points[at] == left[turn]
  prove is_beyond(value, outline[turn - 1], kind) and is_beyond(value, outline[turn + 1], kind)

  // It was joined from a run of the points that weren't noise.
  starts = run_starts(values, kept)
  (from, to) = (starts[turn], starts[turn + 1])
  runs_are_joined(values, kept, turn - 1)
  runs_are_joined(values, kept, turn)
  runs_are_joined(values, kept, turn + 1)

  // Those are held points with only noise between them.
  sources = kept_positions(is_noise)
  dropping_keeps_positions(held, is_noise)
  prove every i in from..to { runs[sources[i]] == value }
  only_noise_is_between(runs, is_noise, from - 1, to, value)
  (before, first, last, after) = (sources[from - 1], sources[from], sources[to - 1], sources[to])
  prove is_beyond(value, runs[before], kind) and is_beyond(value, runs[after], kind)
  turn_is_true(runs, reach, before, first, last, after, kind)
  prove points[at] == Point { first: held[first].first, last: held[last].last }
  prove none_is_beyond(runs, first - reach, last + reach, value, kind)
}

proof fn joined_are_held<T: Ordered>(values: [T], points: [Point]) {
  require every point in points { point.first < values.size and point.last < values.size }
  require every point in points { values[point.first] == values[point.first] }
  claim are_held(heights(values, joined(values, points)))

  if points.size > 0 { joined_are_held(values, points[..points.size - 1]) }
}

// From one turn to the next, each step goes the same way.
proof fn leg_goes_one_way<T: Ordered>(values: [T], from: Int, to: Int) {
  require are_held(values), 0 <= from < to < values.size
  require every i in from + 1..to { mid_legs(values)[i] }
  claim (values[from] < values[to]) == (values[to - 1] < values[to]) and values[from] != values[to]

  if from + 1 < to { leg_goes_one_way(values, from, to - 1) }
}

// Where each item that isn't dropped was before.
spec fn kept_positions(is_dropped: [Bool]) -> [Int] {
  claim every at in result { 0 <= at < is_dropped.size and not is_dropped[at] }
  claim every i in 0..result.size {
    every j in 0..i { result[j] < result[i] }
  }

  claim every i in 0..result.size {
    next = if i + 1 < result.size { result[i + 1] } else { is_dropped.size }
    every at in result[i] + 1..next { is_dropped[at] }
  }

  if is_dropped.size == 0 { return [] }
  end = is_dropped.size - 1
  before = kept_positions(is_dropped[..end])
  if is_dropped[end] { before } else { before + [end] }
}

proof fn dropping_keeps_positions(points: [Point], is_dropped: [Bool]) {
  require is_dropped.size == points.size

  spec kept = without(points, is_dropped)
  spec positions = kept_positions(is_dropped)
  claim kept.size == positions.size and every i in 0..kept.size { kept[i] == points[positions[i]] }

  end = points.size - 1
  if end >= 0 { dropping_keeps_positions(points[..end], is_dropped[..end]) }
}

proof fn only_noise_is_between<T: Ordered>(
  values: [T],
  is_noise: [Bool],
  from: Int,
  to: Int,
  value: T,
) {
  spec sources = kept_positions(is_noise)

  require is_noise.size == values.size, 0 <= from < to < sources.size
  require every i in from + 1..to { values[sources[i]] == value }

  claim every at in sources[from] + 1..sources[to] { is_noise[at] or values[at] == value }

  if from + 1 < to { only_noise_is_between(values, is_noise, from, to - 1, value) }
}

// Where each run of points with equal values starts, and then where the last one ends.
spec fn run_starts<T: Ordered>(values: [T], points: [Point]) -> [Int] {
  require every point in points { point.first < values.size and point.last < values.size }
  claim result.size == joined(values, points).size + 1 and result[result.size - 1] == points.size

  point = points.last() else return [0]
  earlier = points[..points.size - 1]
  starts = run_starts(values, earlier)
  if joined(values, earlier).last() is some(run) and values[run.first] == values[point.first] {
    starts[..starts.size - 1] + [points.size]
  } else {
    starts + [points.size]
  }
}

proof fn runs_are_joined<T: Ordered>(values: [T], points: [Point], at: Int) {
  require are_in_order(points, values), 0 <= at < joined(values, points).size

  spec run = joined(values, points)[at]
  spec from = run_starts(values, points)[at]
  spec to = run_starts(values, points)[at + 1]
  claim 0 <= from < to <= points.size
    and run.first == points[from].first
    and run.last == points[to - 1].last
    and every i in from..to { values[points[i].first] == values[run.first] }

  earlier = points[..points.size - 1]
  if at < joined(values, earlier).size { runs_are_joined(values, earlier, at) }
}
