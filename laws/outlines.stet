// Laws about what doesn't change a sequence's outline, which is the values of its points. A search
// at a pace sees only outlines, so such a change can only move the positions in its results.
//
// These laws are never compiled, and are proved for the types that proved.stet names. The running
// code mustn't import them, or an importer's release might have to prove them again.

import ../definitions/pace_rules {
  denoised_points, gaps, heights, held_noise, held_points, known_points, mid_legs, noise, one_each,
  points_of, rejoined_mid_legs, rejoined_points, without,
}
import ../definitions/rules { is_ordered }
import ../lemmas/dropping { dropping_drops_heights, none_is_dropped }
import ../lemmas/joining { joining_merges, merged, merging_twice }
import ../pace { Pace }

pub spec fn outline<T: Ordered>(values: [T], pace: Pace) -> [T] {
  heights(values, points_of(values, pace))
}

// The longer list is the shorter with one more value, which comes after the given position.
spec fn has_one_more<T: Ordered>(longer: [T], values: [T], at: Int) -> Bool {
  is_ordered(longer)
    and 0 <= at < values.size
    and longer.size == values.size + 1
    and every i in 0..values.size {
      identical(values[i], longer[if i <= at { i } else { i + 1 }])
    }
}

// At any pace and reach, a value may be repeated in place, and gaps may be added or taken away.
pub proof fn repeating_keeps_outline<T: Ordered>(values: [T], longer: [T], at: Size, pace: Pace) {
  spec before = known_values(values)
  spec after = known_values(longer)
  spec is_repeated = has_one_more(after, before, at) and after[at + 1] == after[at]
  claim if is_repeated or identical(after, before) {
    identical(outline(longer, pace), outline(values, pace))
  }

  if is_repeated { repeat_is_merged(before, after, at) }
  outline_is_of_held_values(values, pace)
  outline_is_of_held_values(longer, pace)
}

// Leaves out the missing values.
pub spec fn known_values<T: Exact + Ordered>(values: [T]) -> [T] {
  claim is_ordered(result)
  claim if is_ordered(values) { identical(result, values) }
  claim identical(result, without(values, gaps(values)))

  value = values.last() else return []
  before = known_values(values[..values.size - 1])
  if value == value { before + [value] } else { before }
}

// Keeps the first of each run of known values.
pub spec fn held_values<T: Exact + Ordered>(values: [T]) -> [T] { merged(known_values(values)) }

proof fn repeat_is_merged<T: Ordered>(values: [T], longer: [T], at: Int) {
  require has_one_more(longer, values, at), longer[at + 1] == longer[at]
  claim identical(merged(longer), merged(values))

  end = values.size - 1
  if at < end { repeat_is_merged(values[..end], longer[..end + 1], at) }
}

// An outline can be worked out from the held values alone, without any positions.
pub proof fn outline_is_of_held_values<T: Ordered>(values: [T], pace: Pace) {
  spec held = held_values(values)
  spec rejoined = merged(without(held, noise(held, pace.reach)))
  claim identical(outline(values, pace), if pace.keeps_only_turns { turns(rejoined) } else { held })

  // Each stage does to the points what merging or dropping does to their values.
  reach = pace.reach
  prove identical(heights(values, one_each(values)), values)
  dropping_drops_heights(values, one_each(values), gaps(values))  // Gives the known points.
  joining_merges(values, known_points(values))                    // Gives the held points.
  dropping_drops_heights(values, held_points(values), held_noise(values, reach))
  joining_merges(values, denoised_points(values, reach))
  dropping_drops_heights(values, rejoined_points(values, reach), rejoined_mid_legs(values, reach))
}

spec fn turns<T: Exact + Ordered>(values: [T]) -> [T] { without(values, mid_legs(values)) }

// At turns with a reach of 0, a value may be inserted between a lower neighbor and a higher one.
// Either sequence may have gaps anywhere.
pub proof fn inserting_keeps_outline<T: Ordered>(values: [T], longer: [T], at: Size) {
  spec pace = Pace.turns(reach: 0)
  spec applies = is_inserted_in_mid_leg(known_values(longer), known_values(values), at)
  claim if applies { identical(outline(longer, pace), outline(values, pace)) }

  if not applies { return }
  inserting_keeps_turns(known_values(values), known_values(longer), at)

  // With no wiggles to drop, each outline is just those turns.
  outline_is_turns(values)
  outline_is_turns(longer)
}

spec fn is_inserted_in_mid_leg<T: Ordered>(longer: [T], values: [T], at: Int) -> Bool {
  has_one_more(longer, values, at)
    and at + 1 < values.size
    and (values[at] < longer[at + 1] < values[at + 1]
      or values[at] > longer[at + 1] > values[at + 1])
}

proof fn outline_is_turns<T: Ordered>(values: [T]) {
  spec held = held_values(values)
  claim identical(outline(values, Pace.turns(reach: 0)), turns(held))

  outline_is_of_held_values(values, Pace.turns(reach: 0))
  none_is_dropped(held, noise(held, 0))
  merging_twice(known_values(values))
}

// Two lists have the same turns and the same last step, so any more values affect them alike.
spec fn turn_alike<T: Exact + Ordered>(a: [T], b: [T]) -> Bool {
  a.size >= 2
    and b.size >= 2
    and identical(turns(a), turns(b))
    and identical(a[a.size - 1], b[b.size - 1])
    and (a[a.size - 2] < a[a.size - 1]) == (b[b.size - 2] < b[b.size - 1])
    and (a[a.size - 2] > a[a.size - 1]) == (b[b.size - 2] > b[b.size - 1])
}

proof fn inserting_keeps_turns<T: Ordered>(values: [T], longer: [T], at: Int) {
  require is_inserted_in_mid_leg(longer, values, at)
  claim turn_alike(merged(longer), merged(values))

  end = values.size - 1
  if at + 1 < end {
    inserting_keeps_turns(values[..end], longer[..end + 1], at)
    one_more_turn(merged(values[..end]), values[end])
    one_more_turn(merged(longer[..end + 1]), values[end])
    return
  }

  before = merged(values[..end])
  prove identical(longer[..end], values[..end]) and before[before.size - 1] == values[at]
  prove identical(merged(longer[..end + 1]), before + [longer[end]])
  prove identical(merged(longer), before + [longer[end]] + [values[end]])
  prove identical(merged(values), before + [values[end]])
  one_more_turn(before, values[end])
  one_more_turn(before, longer[end])
  one_more_turn(before + [longer[end]], values[end])
}

// One more value is the new last point. The old one stays only if it's the first, or is a turn.
proof fn one_more_turn<T: Exact + Ordered>(values: [T], value: T) {
  require values.size > 0

  spec longer = values + [value]
  spec end = values.size - 1
  spec kept = turns(values).size - Int(mid_legs(longer)[end])
  claim turns(values).size > 0 and identical(turns(longer), turns(values)[..kept] + [value])

  prove mid_legs(longer)[..end] == mid_legs(values)[..end]
}
