// The law that a strictly increasing transformation changes no result, with no pace and then at
// one.
//
// These laws are never compiled, and are proved for the types that proved.stet names. The running
// code mustn't import them, or an importer's release might have to prove them again.

import ../definitions/guarantees {
  accepts_relative, all_are_right, belongs_before, is_strictest, none_is_missed,
}
import ../definitions/pace_rules {
  are_inside, denoised_points, gaps, heights, held_points, joined, known_points, mid_legs, noise,
  one_each, points_of, rejoined_points, standings_of,
}
import ../definitions/rules { is_ordered, same_directions, same_order }
import ../direction_index { Place }
import ../lemmas/reduction { points_are_in_order }
import ../pace { Pace, Point, for_examples }
import ../updown { Index, Mode, Occurrence, PacedIndex, RelativeMode }

// One list is a strictly increasing transformation of the other, and neither has a NaN. This holds
// both ways round.
pub spec fn is_transformed<T: Ordered, U: Ordered>(before: [T], after: [U]) -> Bool {
  is_ordered(before)
    and is_ordered(after)
    and after.size == before.size
    and every i in 0..before.size {
      every j in 0..before.size { (after[i] < after[j]) == (before[i] < before[j]) }
    }
}

// Transforming the sequences, the example or both gives the very same list. Each may be transformed
// in its own way, and even into another type.
pub proof fn transforming_changes_nothing<T: Ordered + Owned, U: Ordered + Owned>(
  index: Index<T>,
  example: [T],
  other_index: Index<U>,
  other_example: [U],
  mode: RelativeMode,
  allow_outlier: Bool,
) {
  spec applies = not example.is_empty()
    and is_transformed(example, other_example)
    and are_transformed(index.sequences, other_index.sequences)
  claim if applies {
    index.find(example, mode, allow_outlier) == other_index.find(other_example, mode, allow_outlier)
  }

  if not applies { return }
  before = index.find(example, mode, allow_outlier)
  after = other_index.find(other_example, mode, allow_outlier)
  none_is_lost(
    before, index.sequences, example, after, other_index.sequences, other_example, mode,
    allow_outlier,
  )
  none_is_lost(
    after, other_index.sequences, other_example, before, index.sequences, example, mode,
    allow_outlier,
  )
  same_members_sorted(before, after, (a, b) => belongs_before(a, b))
}

pub spec fn are_transformed<T: Ordered, U: Ordered>(before: [List<T>], after: [List<U>]) -> Bool {
  after.size == before.size and every at, values in before { is_transformed(values, after[at]) }
}

// Each occurrence in one search is in the other, with the same mode and outlier.
proof fn none_is_lost<T: Ordered, U: Ordered>(
  before: [Occurrence],
  sequences: [List<T>],
  example: [T],
  after: [Occurrence],
  other_sequences: [List<U>],
  other_example: [U],
  loosest: Mode,
  allow_outlier: Bool,
) {
  require is_transformed(example, other_example), are_transformed(sequences, other_sequences)
  require all_are_right(
    before,
    sequences,
    example.size,
    allow_outlier,
    (stretch, mode, left_out) => accepts_relative(example, loosest, stretch, mode, left_out),
  )
  require all_are_right(
    after,
    other_sequences,
    other_example.size,
    allow_outlier,
    (stretch, mode, left_out) => accepts_relative(other_example, loosest, stretch, mode, left_out),
  )
  require none_is_missed(
    after,
    other_sequences,
    other_example.size,
    allow_outlier,
    (stretch, mode, left_out) => accepts_relative(other_example, loosest, stretch, mode, left_out),
  )
  claim every each in before { after.has(each) }

  prove every each in before { after.has(each) } by {
    size = example.size
    stretch = sequences[each.sequence][each.start..each.start + size]
    other_stretch = other_sequences[each.sequence][each.start..each.start + size]
    same_matches(example, stretch, other_example, other_stretch)
    place = Place { sequence: each.sequence, start: each.start }
    prove accepts_relative(
      other_example,
      loosest,
      other_sequences[place.sequence][place.start..place.start + size],
      each.mode,
      each.outlier?.offset,
    )

    prove every other in after {
      if other.sequence == each.sequence and other.start == each.start { other == each }
    } by {
      one_description(
        each, other, example, stretch, other_example, other_stretch, loosest, allow_outlier,
      )
    }
  }
}

proof fn same_matches<T: Ordered, U: Ordered>(
  example: [T],
  stretch: [T],
  other_example: [U],
  other_stretch: [U],
) {
  require stretch.size == example.size
  require is_transformed(example, other_example), is_transformed(stretch, other_stretch)
  claim every left_out: Size? {
    same_order(example, stretch, left_out) == same_order(other_example, other_stretch, left_out)
  }

  claim every left_out: Size? {
    same_directions(example, stretch, left_out)
      == same_directions(other_example, other_stretch, left_out)
  }
}

proof fn one_description<T: Ordered, U: Ordered>(
  a: Occurrence,
  b: Occurrence,
  example: [T],
  stretch: [T],
  other_example: [U],
  other_stretch: [U],
  loosest: Mode,
  allow_outlier: Bool,
) {
  require stretch.size == example.size
  require is_transformed(example, other_example), is_transformed(stretch, other_stretch)
  require is_strictest(
    a.mode,
    a.outlier,
    example.size,
    allow_outlier,
    (mode, left_out) => accepts_relative(example, loosest, stretch, mode, left_out),
  )
  require is_strictest(
    b.mode,
    b.outlier,
    other_example.size,
    allow_outlier,
    (mode, left_out) => accepts_relative(other_example, loosest, other_stretch, mode, left_out),
  )
  claim a.mode == b.mode and a.outlier == b.outlier

  same_matches(example, stretch, other_example, other_stretch)
  prove every mode: Mode {
    every left_out: Size? {
      accepts_relative(example, loosest, stretch, mode, left_out)
        == accepts_relative(other_example, loosest, other_stretch, mode, left_out)
    }
  }

  prove accepts_relative(example, loosest, stretch, a.mode, a.outlier?.offset)
  prove accepts_relative(example, loosest, stretch, b.mode, b.outlier?.offset)
  prove a.mode == b.mode
  if a.outlier is some(one) and b.outlier is some(other) {
    prove if one.other_offset is some(offset) {
      accepts_relative(example, loosest, stretch, a.mode, offset)
    }

    prove if other.other_offset is some(offset) {
      accepts_relative(example, loosest, stretch, a.mode, offset)
    }
  }
}

// At any pace and reach, transforming the sequences, the example or both gives the very same list.
pub proof fn transforming_keeps_results<T: Ordered + Owned + Copy, U: Ordered + Owned + Copy>(
  index: PacedIndex<T>,
  example: [T],
  other_index: PacedIndex<U>,
  other_example: [U],
  mode: RelativeMode,
  allow_outlier: Bool,
) {
  spec applies = not example.is_empty()
    and index.pace == other_index.pace
    and is_transformed(example, other_example)
    and other_index.sequences.size == index.sequences.size
    and every at, values in index.sequences {
      is_transformed_where_known(values, other_index.sequences[at])
    }

  claim if applies {
    index.find(example, mode, allow_outlier) == other_index.find(other_example, mode, allow_outlier)
  }

  if not applies { return }
  transforming_keeps_points(example, other_example, for_examples(index.pace))
  prove every at, values in index.sequences {
    points_of(values, index.pace) == points_of(other_index.sequences[at], index.pace)
      and is_transformed(index.reduced.sequences[at], other_index.reduced.sequences[at])
  } by {
    transforming_keeps_points(values, other_index.sequences[at], index.pace)
  }

  transforming_changes_nothing(
    index.reduced,
    index.shape_of(example),
    other_index.reduced,
    other_index.shape_of(other_example),
    mode,
    allow_outlier,
  )
}

// The lists have the same gaps, if any, and the rest of one is a strictly increasing transformation
// of the other. A NaN is neither lower nor higher than anything.
spec fn is_transformed_where_known<T: Ordered, U: Ordered>(before: [T], after: [U]) -> Bool {
  after.size == before.size and gaps(after) == gaps(before) and every i in 0..before.size {
    every j in 0..before.size { (after[i] < after[j]) == (before[i] < before[j]) }
  }
}

// A strictly increasing transformation leaves every point where it was, at any pace and reach.
proof fn transforming_keeps_points<T: Ordered, U: Ordered>(before: [T], after: [U], pace: Pace) {
  require is_transformed_where_known(before, after)
  claim points_of(before, pace) == points_of(after, pace)
  claim is_transformed(
    heights(before, points_of(before, pace)),
    heights(after, points_of(after, pace)),
  )

  // No point is a NaN, so the points' values are transformed in the usual sense.
  points_are_in_order(before, pace)

  prove one_each(before) == one_each(after)

  // Each stage joins or drops the same points.
  transforming_keeps_joins(before, after, known_points(before))
  held = held_points(before)
  transforming_keeps_drops(heights(before, held), heights(after, held), pace.reach)
  transforming_keeps_joins(before, after, denoised_points(before, pace.reach))
  rejoined = rejoined_points(before, pace.reach)
  transforming_keeps_drops(heights(before, rejoined), heights(after, rejoined), pace.reach)
}

proof fn transforming_keeps_joins<T: Ordered, U: Ordered>(
  before: [T],
  after: [U],
  points: [Point],
) {
  require is_transformed_where_known(before, after), are_inside(points, before)
  claim joined(before, points) == joined(after, points)

  if points.size > 0 {
    transforming_keeps_joins(before, after, points[..points.size - 1])
  }
}

proof fn transforming_keeps_drops<T: Ordered, U: Ordered>(before: [T], after: [U], reach: Int) {
  require is_transformed_where_known(before, after)
  claim noise(before, reach) == noise(after, reach) and mid_legs(before) == mid_legs(after)

  // The same values are highs, lows and wiggles, and so the same ones are outdone.
  standings = standings_of(before, reach)
  prove standings_of(after, reach) == standings
}
