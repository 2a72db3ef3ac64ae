// Laws about ties and intervals in what an Index finds, worded from the caller's side.
//
// These laws are never compiled, and are proved for the types that proved.stet names. The running
// code mustn't import them, or an importer's release might have to prove them again.

import ../definitions/guarantees { accepts_integers, accepts_relative }
import ../definitions/rules { same_intervals, same_order }
import ../direction_index { Place }
import ../integer { Integer }
import ../updown { Index, Mode, Occurrence, RelativeMode }

// In order mode, equal values match only equal values. That goes for an order match that a looser
// search finds too, and for all the values but an outlier.
pub proof fn ties_match_only_ties<T: Ordered + Owned>(
  index: Index<T>,
  example: [T],
  mode: RelativeMode,
  allow_outlier: Bool,
) {
  claim if index.find(example, mode, allow_outlier) returns found {
    every each in found {
      if mode is :order or each.mode is :order { has_same_ties(each, index.sequences, example) }
    }
  }

  if index.find(example, mode, allow_outlier) returns found {
    prove every each in found {
      if mode is :order or each.mode is :order { has_same_ties(each, index.sequences, example) }
    } by {
      stretch = index.sequences[each.sequence][each.start..each.start + example.size]
      prove same_order(example, stretch, each.outlier?.offset)
      order_keeps_ties(each, index.sequences, example)
    }
  }
}

// The same holds when a search looks at intervals.
pub proof fn integer_ties_match_only_ties<T: Ordered + Owned + Integer>(
  index: Index<T>,
  example: [T],
  mode: Mode,
  allow_outlier: Bool,
) {
  claim if index.find_with_intervals(example, mode, allow_outlier) returns found {
    every each in found {
      if mode is not :directions or each.mode is not :directions {
        has_same_ties(each, index.sequences, example)
      }
    }
  }

  if index.find_with_intervals(example, mode, allow_outlier) returns found {
    prove every each in found {
      if mode is not :directions or each.mode is not :directions {
        has_same_ties(each, index.sequences, example)
      }
    } by {
      stretch = index.sequences[each.sequence][each.start..each.start + example.size]
      prove accepts_integers(example, mode, stretch, each.mode, each.outlier?.offset)
      order_keeps_ties(each, index.sequences, example)
    }
  }
}

spec fn has_same_ties<T: Ordered>(found: Occurrence, sequences: [List<T>], example: [T]) -> Bool {
  values = sequences[found.sequence]
  every i in 0..example.size {
    every j in 0..example.size {
      found.outlier?.offset == i
        or found.outlier?.offset == j
        or (example[i] == example[j]) == (values[found.start + i] == values[found.start + j])
    }
  }
}

proof fn order_keeps_ties<T: Ordered>(found: Occurrence, sequences: [List<T>], example: [T]) {
  require found.sequence < sequences.size,
    found.start + example.size <= sequences[found.sequence].size
  require same_order(
    example,
    sequences[found.sequence][found.start..found.start + example.size],
    found.outlier?.offset,
  )
  claim has_same_ties(found, sequences, example)
}

// Whatever is said to have the example's intervals is the example with one number added, apart from
// any outlier. Nothing wraps in a claim's arithmetic.
pub proof fn intervals_are_exact<T: Ordered + Owned + Integer>(
  index: Index<T>,
  example: [T],
  mode: Mode,
  allow_outlier: Bool,
) {
  claim if index.find_with_intervals(example, mode, allow_outlier) returns found {
    every each in found {
      if mode is :intervals or each.mode is :intervals {
        is_transposed(each, index.sequences, example)
      }
    }
  }

  if index.find_with_intervals(example, mode, allow_outlier) returns found {
    prove every each in found {
      if mode is :intervals or each.mode is :intervals {
        is_transposed(each, index.sequences, example)
      }
    } by {
      stretch = index.sequences[each.sequence][each.start..each.start + example.size]
      prove same_intervals(example, stretch, each.outlier?.offset)
    }
  }
}

spec fn is_transposed<T: Integer>(found: Occurrence, sequences: [List<T>], example: [T]) -> Bool {
  values = sequences[found.sequence]
  every i in 0..example.size {
    every j in 0..example.size {
      found.outlier?.offset == i
        or found.outlier?.offset == j
        or values[found.start + i].number() - example[i].number()
          == values[found.start + j].number() - example[j].number()
    }
  }
}

// By directions or order, looking at intervals finds the same stretches, and the same ones need an
// outlier. So a transformation doesn't change those either.
pub proof fn both_calls_find_the_same<T: Ordered + Owned + Integer>(
  index: Index<T>,
  example: [T],
  mode: RelativeMode,
  allow_outlier: Bool,
) {
  claim if not example.is_empty() {
    same_stretches(
      index.find(example, mode, allow_outlier),
      index.find_with_intervals(example, mode, allow_outlier),
    )
  }

  if example.is_empty() { return }
  plain = index.find(example, mode, allow_outlier)
  ranked = index.find_with_intervals(example, mode, allow_outlier)

  // Whatever find accepts, find_with_intervals accepts in the same mode.
  prove every each in plain { has_stretch(ranked, each) } by {
    place = Place { sequence: each.sequence, start: each.start }
    stretch = index.sequences[place.sequence][place.start..place.start + example.size]
    prove accepts_integers(example, mode, stretch, each.mode, each.outlier?.offset)
  }

  // A stretch that has the example's intervals has its order too, so find accepts it.
  prove every each in ranked { has_stretch(plain, each) } by {
    place = Place { sequence: each.sequence, start: each.start }
    stretch = index.sequences[place.sequence][place.start..place.start + example.size]
    prove accepts_integers(example, mode, stretch, each.mode, each.outlier?.offset)
    looser: Mode = if each.mode is :intervals { :order } else { each.mode }
    prove accepts_relative(example, mode, stretch, looser, each.outlier?.offset)
  }
}

spec fn same_stretches(a: [Occurrence], b: [Occurrence]) -> Bool {
  (every each in a { has_stretch(b, each) }) and every each in b { has_stretch(a, each) }
}

spec fn has_stretch(found: [Occurrence], wanted: Occurrence) -> Bool {
  any each in found {
    each.sequence == wanted.sequence
      and each.start == wanted.start
      and (each.outlier is none) == (wanted.outlier is none)
  }
}
