// The law that a peak or a valley is a true one, worded from the caller's side. Its proof traces a
// point back to the held points that it's made from, and then reasons about those.
//
// These laws are never compiled, and are proved for the types that proved.stet names. The running
// code mustn't import them, or an importer's release might have to prove them again.

import ../definitions/pace_rules {
  are_held, denoised_points, heights, held_noise, is_a_row, is_beyond, is_outdone, is_outdone_by,
  known_points, mid_legs, noise, points_of, rejoined_mid_legs, rejoined_points, standings_of,
}
import ../definitions/rules { is_ordered }
import ../lemmas/dropping { dropping_keeps_order, dropping_keeps_positions, kept_positions }
import ../lemmas/joining { joined_are_held, run_starts, runs_are_joined }
import ../lemmas/reduction { held_are_in_order }
import ../pace { Pace, Point, Reach }
import ../standing { Standing }

// Apart from the first and the last, a point that the values rise to has nothing higher within its
// reach, and one that they fall to has nothing lower. It may be joined from several held points.
pub proof fn no_turn_is_false<T: Ordered>(values: [T], reach: Reach, at: Int) {
  spec held = points_of(values, Pace.held())
  spec points = points_of(values, Pace.turns(reach))
  spec value = values[points[at].first]
  spec previous = values[points[at - 1].first]
  claim if 0 < at < points.size - 1 {
    any first in 0..held.size {
      any last in first..held.size {
        points[at] == Point { first: held[first].first, last: held[last].last }
          and every i in 0..held.size {
            if first - reach <= i <= last + reach {
              if previous < value {
                values[held[i].first] <= value
              } else {
                values[held[i].first] >= value
              }
            }
          }
      }
    }
  }

  if not 0 < at < points.size - 1 { return }
  is_noise = held_noise(values, reach)
  denoised = denoised_points(values, reach)
  rejoined = rejoined_points(values, reach)
  is_mid_leg = rejoined_mid_legs(values, reach)
  held_are_in_order(values)
  joined_are_held(values, known_points(values))
  dropping_keeps_order(values, held, is_noise)
  joined_are_held(values, denoised)

  // Among the rejoined points, it was already beyond both of its neighbors.
  rejoined_values = heights(values, rejoined)
  standing: Standing = if previous < value { :high } else { :low }
  turns = kept_positions(is_mid_leg)
  dropping_keeps_positions(rejoined, is_mid_leg)
  turn = turns[at]
  leg_goes_one_way(rejoined_values, turns[at - 1], turn)
  prove 0 < turn < rejoined.size - 1 and points[at] == rejoined[turn]
  prove is_beyond(value, rejoined_values[turn - 1], standing)
    and is_beyond(value, rejoined_values[turn + 1], standing)

  // It was joined from a run of the denoised points.
  starts = run_starts(values, denoised)
  (from, to) = (starts[turn], starts[turn + 1])
  runs_are_joined(values, denoised, turn - 1)
  runs_are_joined(values, denoised, turn)
  runs_are_joined(values, denoised, turn + 1)

  // Those are held points with only noise between them.
  held_values = heights(values, held)
  sources = kept_positions(is_noise)
  dropping_keeps_positions(held, is_noise)
  prove every i in from..to { held_values[sources[i]] == value }
  only_noise_is_between(held_values, is_noise, from - 1, to, value)
  (before, first, last, after) = (sources[from - 1], sources[from], sources[to - 1], sources[to])
  prove is_beyond(value, held_values[before], standing)
    and is_beyond(value, held_values[after], standing)
  turn_is_true(held_values, reach, before, first, last, after, standing)
  prove points[at] == Point { first: held[first].first, last: held[last].last }
  prove none_is_beyond(held_values, first - reach, last + reach, value, standing)
}

// From one turn to the next, each step goes the same way.
proof fn leg_goes_one_way<T: Ordered>(values: [T], from: Int, to: Int) {
  require are_held(values), 0 <= from < to < values.size
  require every i in from + 1..to { mid_legs(values)[i] }
  claim (values[from] < values[to]) == (values[to - 1] < values[to]) and values[from] != values[to]

  if from + 1 < to { leg_goes_one_way(values, from, to - 1) }
}

proof fn only_noise_is_between<T: Ordered>(
  values: [T],
  is_noise: [Bool],
  from: Int,
  to: Int,
  value: T,
) {
  spec sources = kept_positions(is_noise)

  require is_noise.size == values.size, 0 <= from < to < sources.size
  require every i in from + 1..to { values[sources[i]] == value }

  claim every at in sources[from] + 1..sources[to] { is_noise[at] or values[at] == value }

  if from + 1 < to { only_noise_is_between(values, is_noise, from, to - 1, value) }
}

// The rest of this file is the reason, which is about the values of held points alone.

// Nothing in the range is above the given value, for a high, or below it, for a low.
spec fn none_is_beyond<T: Ordered>(
  values: [T],
  from: Int,
  to: Int,
  value: T,
  standing: Standing,
) -> Bool {
  every i in 0..values.size {
    if from <= i <= to { not is_beyond(values[i], value, standing) }
  }
}

// Once the noise is dropped, all that's between before and after has the given value, and that's
// beyond both of them.
spec fn is_turn_between<T: Ordered>(
  values: [T],
  reach: Int,
  before: Int,
  after: Int,
  value: T,
  standing: Standing,
) -> Bool {
  is_noise = noise(values, reach)
  are_held(values)
    and 0 <= before < after < values.size
    and not is_noise[before]
    and not is_noise[after]
    and is_beyond(value, values[before], standing)
    and is_beyond(value, values[after], standing)
    and every i in before + 1..after { is_noise[i] or values[i] == value }
}

// Nothing is beyond such a turn, from the reach before its first held point to that after its last.
proof fn turn_is_true<T: Ordered>(
  values: [T],
  reach: Int,
  before: Int,
  first: Int,
  last: Int,
  after: Int,
  standing: Standing,
) {
  require reach >= 0, 0 <= before < first <= last < after < values.size
  require is_turn_between(values, reach, before, after, values[first], standing)
  require not noise(values, reach)[first], not noise(values, reach)[last]
  claim none_is_beyond(values, first - reach, last + reach, values[first], standing)

  if reach == 0 { return }
  value = values[first]
  no_rival_is_beyond(values, reach, before, after, value, standing)
  turn_has_its_standing(values, reach, before, first, after, value, standing)
  turn_has_its_standing(values, reach, before, last, after, value, standing)
  extremes_bound_the_rest(values, reach, first, last, value, standing)
  standing_means_none_is_beyond(values, reach, first, standing)
  standing_means_none_is_beyond(values, reach, last, standing)
}

// The rest of these comments speak of a peak. A valley is the same upside down.

// No high between a peak's neighbors is above it. The highest such would have been dropped, for a
// rival further off. But that would have outdone the neighbor on its side too.
proof fn no_rival_is_beyond<T: Ordered>(
  values: [T],
  reach: Int,
  before: Int,
  after: Int,
  value: T,
  standing: Standing,
) {
  require is_turn_between(values, reach, before, after, value, standing)

  spec standings = standings_of(values, reach)
  claim every i in before..after + 1 {
    standings[i] != standing or not is_beyond(values[i], value, standing)
  }

  top = furthest(values, standings.map(each => each == standing), before, after, standing)
  if not is_beyond(values[top], value, standing) { return }
  prove reach > 1 and is_outdone(values, standings, top)
  prove every rival in 0..values.size { not is_outdone_by(values, standings, top, rival) } by {
    // A rival would have to be outside the two neighbors.
    prove rival < before or after < rival
    neighbor = if rival < before { before } else { after }
    prove is_outdone_by(values, standings, neighbor, rival)

    // Then that neighbor would be noise, and it isn't.
    prove is_outdone(values, standings, neighbor)
  }
}

// A peak is a high. If it were a low, there would be a high on each side, or a neighbor would have
// outdone it. Nothing between those is above the peak, and yet a low is next to something higher.
proof fn turn_has_its_standing<T: Ordered>(
  values: [T],
  reach: Int,
  before: Int,
  at: Int,
  after: Int,
  value: T,
  standing: Standing,
) {
  require reach > 0, is_turn_between(values, reach, before, after, value, standing)
  require before < at < after, not noise(values, reach)[at]

  spec standings = standings_of(values, reach)
  claim standings[at] == standing

  if standings[at] == standing { return }
  none_is_outdone_within_1(values)
  prove not is_outdone(values, standings, at)

  // It was kept, so a high must stand between it and each of its lower neighbors.
  prove not is_outdone_by(values, standings, at, before)
    and not is_outdone_by(values, standings, at, after)

  no_rival_is_beyond(values, reach, before, after, value, standing)
  standing_means_none_is_beyond(values, reach, at, standings[at])

  // The next value is higher, so there can't be a high on both sides.
  prove is_beyond(values[at + 1], value, standing)
  prove every from in before..at {
    every to in at + 1..after + 1 { standings[from] != standing or standings[to] != standing }
  } by {
    extremes_bound_the_rest(values, reach, from, to, value, standing)
  }
}

// From one high to another, nothing is above all the highs. The highest such would have something
// higher within its reach, which would be within the reach of one of the two as well.
proof fn extremes_bound_the_rest<T: Ordered>(
  values: [T],
  reach: Int,
  from: Int,
  to: Int,
  value: T,
  standing: Standing,
) {
  spec standings = standings_of(values, reach)

  require are_held(values), values.size > 1, reach > 0, value == value, standing is not :wiggle
  require 0 <= from <= to < values.size, standings[from] == standing, standings[to] == standing
  require every i in from..to + 1 {
    standings[i] != standing or not is_beyond(values[i], value, standing)
  }

  claim none_is_beyond(values, from, to, value, standing)

  top = furthest(values, values.map(_ => true), from, to, standing)
  standing_means_none_is_beyond(values, reach, from, standing)
  standing_means_none_is_beyond(values, reach, to, standing)
  standing_means_none_is_beyond(values, reach, top, standing)
}

// Neighbors differ, so no value is both a high and a low.
proof fn standing_means_none_is_beyond<T: Ordered>(
  values: [T],
  reach: Int,
  at: Int,
  standing: Standing,
) {
  require are_held(values),
    values.size > 1,
    reach > 0,
    0 <= at < values.size,
    standing is not :wiggle
  claim (standings_of(values, reach)[at] == standing)
    == none_is_beyond(values, at - reach, at + reach, values[at], standing)
}

// The position of the highest value, among the first of a range and those in it that count.
spec fn furthest<T: Ordered>(
  values: [T],
  counts: [Bool],
  from: Int,
  to: Int,
  standing: Standing,
) -> Int {
  require is_ordered(values), counts.size == values.size, 0 <= from <= to < values.size
  claim from <= result <= to and (result == from or counts[result])
  claim every i in from..to + 1 {
    not counts[i] or not is_beyond(values[i], values[result], standing)
  }

  if from == to { return from }
  best = furthest(values, counts, from, to - 1, standing)
  if counts[to] and is_beyond(values[to], values[best], standing) { to } else { best }
}

// A reach of 1 loses nothing by not looking for rows of highs or lows.
pub proof fn none_is_outdone_within_1<T: Ordered>(values: [T]) {
  claim if is_ordered(values) {
    every at in 0..values.size { not is_outdone(values, standings_of(values, 1), at) }
  }

  if not is_ordered(values) { return }
  prove every at in 0..values.size {
    every rival in 0..values.size {
      not is_outdone_by(values, standings_of(values, 1), at, rival)
    }
  } by {
    row_is_level(values, min(at, rival), max(at, rival))
  }
}

// With a reach of 1, the values can't rise again after a high without passing a low, nor fall after
// a low without passing a high.
proof fn row_is_level<T: Ordered>(values: [T], from: Int, to: Int) {
  require is_ordered(values), 0 <= from <= to < values.size

  spec standings = standings_of(values, 1)
  spec standing = standings[from]
  claim if is_a_row(standings, from, to + 1, standing) {
    not is_beyond(values[to], values[from], standing)
      and (to + 1 == values.size or not is_beyond(values[to + 1], values[to], standing))
      and (standings[to] != standing or not is_beyond(values[from], values[to], standing))
  }

  if from < to { row_is_level(values, from, to - 1) }
}
