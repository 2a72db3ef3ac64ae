// Laws about missing values, worded from the caller's side.
//
// These laws are never compiled, and are proved for the types that proved.stet names. The running
// code mustn't import them, or an importer's release might have to prove them again.

import ../definitions/guarantees { is_good_example }
import ../lemmas/joining { merged }
import ../pace { Pace }
import ../updown { PacedIndex, PacedOccurrence, RelativeMode }
import ./outlines { held_values, known_values, outline, outline_is_of_held_values }
import ./transformations { transforming_changes_nothing }

// A search finds the same points as it would if the gaps had been filled in by hand, with the same
// modes and outliers and in the same order. Each index reports them in its own positions.
pub proof fn gaps_match_as_if_filled<T: Ordered + Owned + Copy>(
  index: PacedIndex<T>,
  by_hand: PacedIndex<T>,
  example: [T],
  mode: RelativeMode,
  allow_outlier: Bool,
) {
  spec applies = is_good_example(example)
    and by_hand.pace == index.pace
    and by_hand.sequences.size == index.sequences.size
    and every at, values in index.sequences { identical(by_hand.sequences[at], filled_in(values)) }
  claim if applies {
    shape = by_hand.shape_of(example)
    in_points = by_hand.reduced.find(shape, mode, allow_outlier)
    index.stand_for(index.find(example, mode, allow_outlier), in_points, shape.size)
      and by_hand.stand_for(by_hand.find(example, mode, allow_outlier), in_points, shape.size)
  }

  if not applies { return }
  prove every at, values in index.sequences {
    identical(index.reduced.sequences[at], by_hand.reduced.sequences[at])
  } by {
    gaps_keep_outline(values, by_hand.sequences[at], index.pace)
  }

  transforming_changes_nothing(
    index.reduced,
    index.shape_of(example),
    by_hand.reduced,
    by_hand.shape_of(example),
    mode,
    allow_outlier,
  )
}

// Each position gets the last known value up to there, or else the first of all. Nothing is left of
// a sequence that has no known value.
spec fn filled_in<T: Exact + Ordered>(values: [T]) -> [T] {
  first = known_values(values).first() else return []
  range_list(0, values.size).map(at => known_values(values[..at + 1]).last() else first)
}

proof fn gaps_keep_outline<T: Ordered>(values: [T], filled: [T], pace: Pace) {
  require identical(filled, filled_in(values))
  claim identical(outline(values, pace), outline(filled, pace))

  if known_values(values).size > 0 { filled_so_far(values, values.size) }
  outline_is_of_held_values(values, pace)
  outline_is_of_held_values(filled, pace)
}

// Filling in adds no run, except that a gap at the start begins the first one early.
proof fn filled_so_far<T: Exact + Ordered>(values: [T], size: Int) {
  require 0 < size <= values.size, known_values(values).size > 0

  spec so_far = known_values(values[..size])
  spec held = held_values(filled_in(values)[..size])
  claim identical(held, if so_far.size == 0 { [known_values(values)[0]] } else { merged(so_far) })
  claim held[held.size - 1] == filled_in(values)[size - 1]

  first_known_stays(values, size)
  if size > 1 { filled_so_far(values, size - 1) }
}

proof fn first_known_stays<T: Exact + Ordered>(values: [T], size: Int) {
  require 0 <= size <= values.size
  claim if known_values(values[..size]).first() is some(first) {
    known_values(values).size > 0 and identical(known_values(values)[0], first)
  }

  if size < values.size { first_known_stays(values[..values.size - 1], size) }
}

// No result starts on a missing value, ends on one or blames one.
pub proof fn results_avoid_gaps<T: Ordered + Owned + Copy>(
  index: PacedIndex<T>,
  example: [T],
  mode: RelativeMode,
  allow_outlier: Bool,
) {
  claim if index.find(example, mode, allow_outlier) returns found {
    every each in found { avoids_gaps(each, index.sequences[each.sequence]) }
  }
}

spec fn avoids_gaps<T: Ordered>(found: PacedOccurrence, values: [T]) -> Bool {
  is_known(values, found.start)
    and is_known(values, found.last)
    and (if found.outlier?.offset is some(offset) { is_known(values, found.start + offset) })
    and if found.outlier?.other_offset is some(offset) { is_known(values, found.start + offset) }
}

spec fn is_known<T: Exact + Ordered>(values: [T], at: Int) -> Bool {
  0 <= at < values.size and values[at] == values[at]
}
