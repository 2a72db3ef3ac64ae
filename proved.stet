// This file is only here for its proofs. It has laws about whole searches, worded from the caller's
// side. Generic code is proved for the types that it's used with, so it also names those types.

import ./direction_index { Place }
import ./guarantees {
  accepts_relative, all_are_right, belongs_before, is_strictest, none_is_missed,
}
import ./rules { same_directions, same_order }
import ./updown { Index, Mode, Occurrence, RelativeMode }

// These are claims, and not a `must not panic` in updown.stet, since that would have each caller's
// release prove it again for their own types, and it can't for all of them.
pub fn search_floats(
  take sequences: List<List<F64>>,
  example: [F64],
  mode: RelativeMode,
  allow_outlier: Bool,
) -> List<Occurrence> {
  claim never panics

  Index<F64>.new(sequences).find(example, mode, allow_outlier)
}

pub fn search_ints(
  take sequences: List<List<Int>>,
  example: [Int],
  mode: Mode,
  allow_outlier: Bool,
) -> List<Occurrence> {
  claim never panics

  index = Index<Int>.new(sequences)
  if mode is not :intervals { _ = index.find(example, mode, allow_outlier) }
  index.find_with_intervals(example, mode, allow_outlier)
}

// In order mode, equal values match only equal values.
pub fn ties_match_only_ties(index: Index<Int>, example: [Int]) -> List<Occurrence> {
  claim if succeeds {
    every each in result {
      every i in 0..example.size {
        every j in 0..example.size {
          (example[i] == example[j])
            == (index.sequences[each.sequence][each.start + i]
              == index.sequences[each.sequence][each.start + j])
        }
      }
    }
  }

  index.find(example, :order)
}

// Whatever is said to have the example's intervals is the example with one number added.
pub fn intervals_are_exact(
  index: Index<Int>,
  example: [Int],
  mode: Mode,
  allow_outlier: Bool,
) -> List<Occurrence> {
  claim if succeeds {
    every each in result {
      if each.mode is :intervals and each.outlier is none {
        every i in 0..example.size {
          index.sequences[each.sequence][each.start + i] - example[i]
            == index.sequences[each.sequence][each.start] - example[0]
        }
      }
    }
  }

  index.find_with_intervals(example, mode, allow_outlier)
}

// One list is a strictly increasing transformation of the other. This holds both ways round.
spec fn is_transformed(before: [Int], after: [Int]) -> Bool {
  after.size == before.size and every i in 0..before.size {
    every j in 0..before.size { (after[i] < after[j]) == (before[i] < before[j]) }
  }
}

// Transforming the sequences, the example or both gives the very same list. Each may be transformed
// in its own way.
pub proof fn transforming_changes_nothing(
  index: Index<Int>,
  example: [Int],
  other_index: Index<Int>,
  other_example: [Int],
  mode: RelativeMode,
  allow_outlier: Bool,
) {
  require not example.is_empty(), is_transformed(example, other_example)
  require are_transformed(index.sequences, other_index.sequences)
  claim index.find(example, mode, allow_outlier)
    == other_index.find(other_example, mode, allow_outlier)

  before = index.find(example, mode, allow_outlier)
  after = other_index.find(other_example, mode, allow_outlier)
  none_is_lost(
    before, index.sequences, example, after, other_index.sequences, other_example, mode,
    allow_outlier,
  )
  none_is_lost(
    after, other_index.sequences, other_example, before, index.sequences, example, mode,
    allow_outlier,
  )
  same_members_sorted(before, after, (a, b) => belongs_before(a, b))
}

spec fn are_transformed(before: [List<Int>], after: [List<Int>]) -> Bool {
  after.size == before.size and every at, values in before { is_transformed(values, after[at]) }
}

// Each occurrence in one search is in the other, with the same mode and outlier.
proof fn none_is_lost(
  before: [Occurrence],
  sequences: [List<Int>],
  example: [Int],
  after: [Occurrence],
  other_sequences: [List<Int>],
  other_example: [Int],
  loosest: Mode,
  allow_outlier: Bool,
) {
  require is_transformed(example, other_example), are_transformed(sequences, other_sequences)
  require all_are_right(
    before,
    sequences,
    example.size,
    allow_outlier,
    (stretch, mode, left_out) => accepts_relative(example, loosest, stretch, mode, left_out),
  )
  require all_are_right(
    after,
    other_sequences,
    other_example.size,
    allow_outlier,
    (stretch, mode, left_out) => accepts_relative(other_example, loosest, stretch, mode, left_out),
  )
  require none_is_missed(
    after,
    other_sequences,
    other_example.size,
    allow_outlier,
    (stretch, mode, left_out) => accepts_relative(other_example, loosest, stretch, mode, left_out),
  )
  claim every each in before { after.has(each) }

  prove every each in before { after.has(each) } by {
    size = example.size
    stretch = sequences[each.sequence][each.start..each.start + size]
    other_stretch = other_sequences[each.sequence][each.start..each.start + size]
    same_matches(example, stretch, other_example, other_stretch)
    place = Place { sequence: each.sequence, start: each.start }
    prove accepts_relative(
      other_example,
      loosest,
      other_sequences[place.sequence][place.start..place.start + size],
      each.mode,
      each.outlier?.offset,
    )

    prove every other in after {
      if other.sequence == each.sequence and other.start == each.start { other == each }
    } by {
      one_description(
        each, other, example, stretch, other_example, other_stretch, loosest, allow_outlier,
      )
    }
  }
}

proof fn same_matches(example: [Int], stretch: [Int], other_example: [Int], other_stretch: [Int]) {
  require stretch.size == example.size
  require is_transformed(example, other_example), is_transformed(stretch, other_stretch)
  claim every left_out: Size? {
    same_order(example, stretch, left_out) == same_order(other_example, other_stretch, left_out)
  }

  claim every left_out: Size? {
    same_directions(example, stretch, left_out)
      == same_directions(other_example, other_stretch, left_out)
  }
}

proof fn one_description(
  a: Occurrence,
  b: Occurrence,
  example: [Int],
  stretch: [Int],
  other_example: [Int],
  other_stretch: [Int],
  loosest: Mode,
  allow_outlier: Bool,
) {
  require stretch.size == example.size
  require is_transformed(example, other_example), is_transformed(stretch, other_stretch)
  require is_strictest(
    a.mode,
    a.outlier,
    example.size,
    allow_outlier,
    (mode, left_out) => accepts_relative(example, loosest, stretch, mode, left_out),
  )
  require is_strictest(
    b.mode,
    b.outlier,
    other_example.size,
    allow_outlier,
    (mode, left_out) => accepts_relative(other_example, loosest, other_stretch, mode, left_out),
  )
  claim a.mode == b.mode and a.outlier == b.outlier

  same_matches(example, stretch, other_example, other_stretch)
  prove every mode: Mode {
    every left_out: Size? {
      accepts_relative(example, loosest, stretch, mode, left_out)
        == accepts_relative(other_example, loosest, other_stretch, mode, left_out)
    }
  }

  prove accepts_relative(example, loosest, stretch, a.mode, a.outlier?.offset)
  prove accepts_relative(example, loosest, stretch, b.mode, b.outlier?.offset)
  prove a.mode == b.mode
  if a.outlier is some(one) and b.outlier is some(other) {
    prove if one.other_offset is some(offset) {
      accepts_relative(example, loosest, stretch, a.mode, offset)
    }

    prove if other.other_offset is some(offset) {
      accepts_relative(example, loosest, stretch, a.mode, offset)
    }
  }
}
