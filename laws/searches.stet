// Laws about what an Index finds, worded from the caller's side.
//
// These laws are never compiled, and are proved for the types that proved.stet names. The running
// code mustn't import them, or an importer's release might have to prove them again.

import ../definitions/guarantees {
  accepts_integers, accepts_relative, all_are_right, belongs_before, is_strictest, none_is_missed,
}
import ../definitions/rules { is_ordered, same_directions, same_intervals, same_order }
import ../direction_index { Place }
import ../integer { Integer }
import ../updown { Index, Mode, Occurrence, RelativeMode }

// In order mode, equal values match only equal values. That goes for an order match that a looser
// search finds too, and for all the values but an outlier.
pub proof fn ties_match_only_ties<T: Ordered + Owned>(
  index: Index<T>,
  example: [T],
  mode: RelativeMode,
  allow_outlier: Bool,
) {
  claim if index.find(example, mode, allow_outlier) returns found {
    every each in found {
      if mode is :order or each.mode is :order { has_same_ties(each, index.sequences, example) }
    }
  }

  if index.find(example, mode, allow_outlier) returns found {
    prove every each in found {
      if mode is :order or each.mode is :order { has_same_ties(each, index.sequences, example) }
    } by {
      stretch = index.sequences[each.sequence][each.start..each.start + example.size]
      prove same_order(example, stretch, each.outlier?.offset)
      order_keeps_ties(each, index.sequences, example)
    }
  }
}

// The same holds when a search looks at intervals.
pub proof fn integer_ties_match_only_ties<T: Ordered + Owned + Integer>(
  index: Index<T>,
  example: [T],
  mode: Mode,
  allow_outlier: Bool,
) {
  claim if index.find_with_intervals(example, mode, allow_outlier) returns found {
    every each in found {
      if mode is not :directions or each.mode is not :directions {
        has_same_ties(each, index.sequences, example)
      }
    }
  }

  if index.find_with_intervals(example, mode, allow_outlier) returns found {
    prove every each in found {
      if mode is not :directions or each.mode is not :directions {
        has_same_ties(each, index.sequences, example)
      }
    } by {
      stretch = index.sequences[each.sequence][each.start..each.start + example.size]
      prove accepts_integers(example, mode, stretch, each.mode, each.outlier?.offset)
      order_keeps_ties(each, index.sequences, example)
    }
  }
}

spec fn has_same_ties<T: Ordered>(found: Occurrence, sequences: [List<T>], example: [T]) -> Bool {
  values = sequences[found.sequence]
  every i in 0..example.size {
    every j in 0..example.size {
      found.outlier?.offset == i
        or found.outlier?.offset == j
        or (example[i] == example[j]) == (values[found.start + i] == values[found.start + j])
    }
  }
}

proof fn order_keeps_ties<T: Ordered>(found: Occurrence, sequences: [List<T>], example: [T]) {
  require found.sequence < sequences.size,
    found.start + example.size <= sequences[found.sequence].size
  require same_order(
    example,
    sequences[found.sequence][found.start..found.start + example.size],
    found.outlier?.offset,
  )
  claim has_same_ties(found, sequences, example)
}

// Whatever is said to have the example's intervals is the example with one number added, apart from
// any outlier. Nothing wraps in a claim's arithmetic.
pub proof fn intervals_are_exact<T: Ordered + Owned + Integer>(
  index: Index<T>,
  example: [T],
  mode: Mode,
  allow_outlier: Bool,
) {
  claim if index.find_with_intervals(example, mode, allow_outlier) returns found {
    every each in found {
      if mode is :intervals or each.mode is :intervals {
        is_transposed(each, index.sequences, example)
      }
    }
  }

  if index.find_with_intervals(example, mode, allow_outlier) returns found {
    prove every each in found {
      if mode is :intervals or each.mode is :intervals {
        is_transposed(each, index.sequences, example)
      }
    } by {
      stretch = index.sequences[each.sequence][each.start..each.start + example.size]
      prove same_intervals(example, stretch, each.outlier?.offset)
    }
  }
}

spec fn is_transposed<T: Integer>(found: Occurrence, sequences: [List<T>], example: [T]) -> Bool {
  values = sequences[found.sequence]
  every i in 0..example.size {
    every j in 0..example.size {
      found.outlier?.offset == i
        or found.outlier?.offset == j
        or values[found.start + i].number() - example[i].number()
          == values[found.start + j].number() - example[j].number()
    }
  }
}

// One list is a strictly increasing transformation of the other, and neither has a NaN. This holds
// both ways round.
pub spec fn is_transformed<T: Ordered, U: Ordered>(before: [T], after: [U]) -> Bool {
  is_ordered(before)
    and is_ordered(after)
    and after.size == before.size
    and every i in 0..before.size {
      every j in 0..before.size { (after[i] < after[j]) == (before[i] < before[j]) }
    }
}

// Transforming the sequences, the example or both gives the very same list. Each may be transformed
// in its own way, and even into another type.
pub proof fn transforming_changes_nothing<T: Ordered + Owned, U: Ordered + Owned>(
  index: Index<T>,
  example: [T],
  other_index: Index<U>,
  other_example: [U],
  mode: RelativeMode,
  allow_outlier: Bool,
) {
  spec applies = not example.is_empty()
    and is_transformed(example, other_example)
    and are_transformed(index.sequences, other_index.sequences)
  claim if applies {
    index.find(example, mode, allow_outlier) == other_index.find(other_example, mode, allow_outlier)
  }

  if not applies { return }
  before = index.find(example, mode, allow_outlier)
  after = other_index.find(other_example, mode, allow_outlier)
  none_is_lost(
    before, index.sequences, example, after, other_index.sequences, other_example, mode,
    allow_outlier,
  )
  none_is_lost(
    after, other_index.sequences, other_example, before, index.sequences, example, mode,
    allow_outlier,
  )
  same_members_sorted(before, after, (a, b) => belongs_before(a, b))
}

pub spec fn are_transformed<T: Ordered, U: Ordered>(before: [List<T>], after: [List<U>]) -> Bool {
  after.size == before.size and every at, values in before { is_transformed(values, after[at]) }
}

// Each occurrence in one search is in the other, with the same mode and outlier.
proof fn none_is_lost<T: Ordered, U: Ordered>(
  before: [Occurrence],
  sequences: [List<T>],
  example: [T],
  after: [Occurrence],
  other_sequences: [List<U>],
  other_example: [U],
  loosest: Mode,
  allow_outlier: Bool,
) {
  require is_transformed(example, other_example), are_transformed(sequences, other_sequences)
  require all_are_right(
    before,
    sequences,
    example.size,
    allow_outlier,
    (stretch, mode, left_out) => accepts_relative(example, loosest, stretch, mode, left_out),
  )
  require all_are_right(
    after,
    other_sequences,
    other_example.size,
    allow_outlier,
    (stretch, mode, left_out) => accepts_relative(other_example, loosest, stretch, mode, left_out),
  )
  require none_is_missed(
    after,
    other_sequences,
    other_example.size,
    allow_outlier,
    (stretch, mode, left_out) => accepts_relative(other_example, loosest, stretch, mode, left_out),
  )
  claim every each in before { after.has(each) }

  prove every each in before { after.has(each) } by {
    size = example.size
    stretch = sequences[each.sequence][each.start..each.start + size]
    other_stretch = other_sequences[each.sequence][each.start..each.start + size]
    same_matches(example, stretch, other_example, other_stretch)
    place = Place { sequence: each.sequence, start: each.start }
    prove accepts_relative(
      other_example,
      loosest,
      other_sequences[place.sequence][place.start..place.start + size],
      each.mode,
      each.outlier?.offset,
    )

    prove every other in after {
      if other.sequence == each.sequence and other.start == each.start { other == each }
    } by {
      one_description(
        each, other, example, stretch, other_example, other_stretch, loosest, allow_outlier,
      )
    }
  }
}

proof fn same_matches<T: Ordered, U: Ordered>(
  example: [T],
  stretch: [T],
  other_example: [U],
  other_stretch: [U],
) {
  require stretch.size == example.size
  require is_transformed(example, other_example), is_transformed(stretch, other_stretch)
  claim every left_out: Size? {
    same_order(example, stretch, left_out) == same_order(other_example, other_stretch, left_out)
  }

  claim every left_out: Size? {
    same_directions(example, stretch, left_out)
      == same_directions(other_example, other_stretch, left_out)
  }
}

proof fn one_description<T: Ordered, U: Ordered>(
  a: Occurrence,
  b: Occurrence,
  example: [T],
  stretch: [T],
  other_example: [U],
  other_stretch: [U],
  loosest: Mode,
  allow_outlier: Bool,
) {
  require stretch.size == example.size
  require is_transformed(example, other_example), is_transformed(stretch, other_stretch)
  require is_strictest(
    a.mode,
    a.outlier,
    example.size,
    allow_outlier,
    (mode, left_out) => accepts_relative(example, loosest, stretch, mode, left_out),
  )
  require is_strictest(
    b.mode,
    b.outlier,
    other_example.size,
    allow_outlier,
    (mode, left_out) => accepts_relative(other_example, loosest, other_stretch, mode, left_out),
  )
  claim a.mode == b.mode and a.outlier == b.outlier

  same_matches(example, stretch, other_example, other_stretch)
  prove every mode: Mode {
    every left_out: Size? {
      accepts_relative(example, loosest, stretch, mode, left_out)
        == accepts_relative(other_example, loosest, other_stretch, mode, left_out)
    }
  }

  prove accepts_relative(example, loosest, stretch, a.mode, a.outlier?.offset)
  prove accepts_relative(example, loosest, stretch, b.mode, b.outlier?.offset)
  prove a.mode == b.mode
  if a.outlier is some(one) and b.outlier is some(other) {
    prove if one.other_offset is some(offset) {
      accepts_relative(example, loosest, stretch, a.mode, offset)
    }

    prove if other.other_offset is some(offset) {
      accepts_relative(example, loosest, stretch, a.mode, offset)
    }
  }
}

// By directions or order, looking at intervals finds the same stretches, and the same ones need an
// outlier. So a transformation doesn't change those either.
pub proof fn both_calls_find_the_same<T: Ordered + Owned + Integer>(
  index: Index<T>,
  example: [T],
  mode: RelativeMode,
  allow_outlier: Bool,
) {
  claim if not example.is_empty() {
    same_stretches(
      index.find(example, mode, allow_outlier),
      index.find_with_intervals(example, mode, allow_outlier),
    )
  }

  if example.is_empty() { return }
  plain = index.find(example, mode, allow_outlier)
  ranked = index.find_with_intervals(example, mode, allow_outlier)

  // Whatever find accepts, find_with_intervals accepts in the same mode.
  prove every each in plain { has_stretch(ranked, each) } by {
    place = Place { sequence: each.sequence, start: each.start }
    stretch = index.sequences[place.sequence][place.start..place.start + example.size]
    prove accepts_integers(example, mode, stretch, each.mode, each.outlier?.offset)
  }

  // A stretch that has the example's intervals has its order too, so find accepts it.
  prove every each in ranked { has_stretch(plain, each) } by {
    place = Place { sequence: each.sequence, start: each.start }
    stretch = index.sequences[place.sequence][place.start..place.start + example.size]
    prove accepts_integers(example, mode, stretch, each.mode, each.outlier?.offset)
    looser: Mode = if each.mode is :intervals { :order } else { each.mode }
    prove accepts_relative(example, mode, stretch, looser, each.outlier?.offset)
  }
}

spec fn same_stretches(a: [Occurrence], b: [Occurrence]) -> Bool {
  (every each in a { has_stretch(b, each) }) and every each in b { has_stretch(a, each) }
}

spec fn has_stretch(found: [Occurrence], wanted: Occurrence) -> Bool {
  any each in found {
    each.sequence == wanted.sequence
      and each.start == wanted.start
      and (each.outlier is none) == (wanted.outlier is none)
  }
}
