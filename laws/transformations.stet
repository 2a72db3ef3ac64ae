// Laws about paces, worded from the caller's side.
//
// These laws are never compiled, and are proved for the types that proved.stet names. The running
// code mustn't import them, or an importer's release might have to prove them again.

import ../definitions/pace_rules {
  are_inside, gaps, heights, joined, known, mid_legs, noise, one_each, points_of, standings,
  without,
}
import ../definitions/rules { is_ordered }
import ../lemmas/reduction { all_are_known, points_are_in_order }
import ../pace { Pace, Point, for_examples }
import ../updown { PacedIndex, RelativeMode }
import ./searches { is_transformed, transforming_changes_nothing }

// Held points are the runs of equal values. They cover the sequence, and neighbors differ.
pub proof fn held_points_are_runs<T: Ordered>(values: [T]) {
  claim if is_ordered(values) {
    are_runs(points_of(values, Pace.held()), values, values.size)
  }

  all_are_known(values)
  if is_ordered(values) { runs_so_far(values, values.size) }
}

spec fn are_runs<T: Ordered>(points: [Point], values: [T], size: Int) -> Bool {
  if points.size == 0 { return size == 0 }
  are_inside(points, values)
    and points[0].first == 0
    and points[points.size - 1].last == size - 1
    and (every point in points {
      every at in point.first..point.last + 1 { values[at] == values[point.first] }
    })
    and every i in 1..points.size {
      points[i].first == points[i - 1].last + 1
        and values[points[i].first] != values[points[i - 1].first]
    }
}

proof fn runs_so_far<T: Ordered>(values: [T], size: Int) {
  require is_ordered(values), 0 <= size <= values.size
  claim are_runs(joined(values, one_each(values)[..size]), values, size)

  if size > 0 { runs_so_far(values, size - 1) }
}

// At any pace and reach, transforming the sequences, the example or both gives the very same list.
pub proof fn transforming_keeps_results<T: Ordered + Owned + Copy, U: Ordered + Owned + Copy>(
  index: PacedIndex<T>,
  example: [T],
  other_index: PacedIndex<U>,
  other_example: [U],
  mode: RelativeMode,
  allow_outlier: Bool,
) {
  spec applies = not example.is_empty()
    and index.pace == other_index.pace
    and is_transformed(example, other_example)
    and other_index.sequences.size == index.sequences.size
    and every at, values in index.sequences {
      is_transformed_where_known(values, other_index.sequences[at])
    }

  claim if applies {
    index.find(example, mode, allow_outlier) == other_index.find(other_example, mode, allow_outlier)
  }

  if not applies { return }
  transforming_keeps_points(example, other_example, for_examples(index.pace))
  prove every at, values in index.sequences {
    points_of(values, index.pace) == points_of(other_index.sequences[at], index.pace)
      and is_transformed(index.reduced.sequences[at], other_index.reduced.sequences[at])
  } by {
    transforming_keeps_points(values, other_index.sequences[at], index.pace)
  }

  transforming_changes_nothing(
    index.reduced,
    index.shape_of(example),
    other_index.reduced,
    other_index.shape_of(other_example),
    mode,
    allow_outlier,
  )
}

// The lists have the same gaps, if any, and the rest of one is a strictly increasing transformation
// of the other. A NaN is neither lower nor higher than anything.
spec fn is_transformed_where_known<T: Ordered, U: Ordered>(before: [T], after: [U]) -> Bool {
  after.size == before.size and gaps(after) == gaps(before) and every i in 0..before.size {
    every j in 0..before.size { (after[i] < after[j]) == (before[i] < before[j]) }
  }
}

// A strictly increasing transformation leaves every point where it was, at any pace and reach.
proof fn transforming_keeps_points<T: Ordered, U: Ordered>(before: [T], after: [U], pace: Pace) {
  require is_transformed_where_known(before, after)
  claim points_of(before, pace) == points_of(after, pace)
  claim is_transformed(
    heights(before, points_of(before, pace)),
    heights(after, points_of(after, pace)),
  )

  // No point is a NaN, so the points' values are transformed in the usual sense.
  points_are_in_order(before, pace)

  prove one_each(before) == one_each(after)

  // Each stage joins or drops the same points.
  transforming_keeps_joins(before, after, known(before))
  held = joined(before, known(before))
  transforming_keeps_drops(heights(before, held), heights(after, held), pace.reach)
  kept = without(held, noise(heights(before, held), pace.reach))
  transforming_keeps_joins(before, after, kept)
  left = joined(before, kept)
  transforming_keeps_drops(heights(before, left), heights(after, left), pace.reach)
}

proof fn transforming_keeps_joins<T: Ordered, U: Ordered>(
  before: [T],
  after: [U],
  points: [Point],
) {
  require is_transformed_where_known(before, after), are_inside(points, before)
  claim joined(before, points) == joined(after, points)

  if points.size > 0 {
    transforming_keeps_joins(before, after, points[..points.size - 1])
  }
}

proof fn transforming_keeps_drops<T: Ordered, U: Ordered>(before: [T], after: [U], reach: Int) {
  require is_transformed_where_known(before, after)
  claim noise(before, reach) == noise(after, reach) and mid_legs(before) == mid_legs(after)

  // The same values are highs, lows and wiggles, and so the same ones are outdone.
  kinds = standings(before, reach)
  prove standings(after, reach) == kinds
}
