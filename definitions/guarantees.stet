// What a search promises about its results. The claims on find and find_with_intervals are written
// in these definitions, which are never compiled.

import ../direction_index { Place }
import ../integer { Integer }
import ../matching { blames_rightly }
import ../updown { BadExample, Mode, Occurrence, Outlier }
import ./rules { is_ordered, same_directions, same_intervals, same_order }

// The code ranks modes by the order that they're declared in, so the claims mustn't.
spec fn strictness(mode: Mode) -> Int {
  match mode {
    :directions => 1
    :order => 2
    :intervals => 3
  }
}

// Whether find, when asked for the loosest mode, accepts a stretch as a match in this mode.
pub spec fn accepts_relative<T: Ordered>(
  example: [T],
  loosest: Mode,
  stretch: [T],
  mode: Mode,
  left_out: Size?,
) -> Bool {
  match mode {
    :directions => loosest is :directions and same_directions(example, stretch, left_out)
    :order => loosest is not :intervals and same_order(example, stretch, left_out)
    :intervals => false
  }
}

// The same, for find_with_intervals.
pub spec fn accepts_integers<T: Ordered + Integer>(
  example: [T],
  loosest: Mode,
  stretch: [T],
  mode: Mode,
  left_out: Size?,
) -> Bool {
  if mode is :intervals {
    same_intervals(example, stretch, left_out)
  } else {
    accepts_relative(example, loosest, stretch, mode, left_out)
  }
}

// A stretch matches in this mode with this outlier, and in no stricter way.
pub spec fn is_strictest(
  mode: Mode,
  outlier: Outlier?,
  size: Size,
  allow_outlier: Bool,
  accepts: fn(Mode, Size?) -> Bool,
) -> Bool {
  (allow_outlier or outlier is none)
    and blames_rightly(outlier, size, left_out => accepts(mode, left_out))
    and every other: Mode {
      if outlier is none {
        strictness(other) <= strictness(mode) or not accepts(other, none)
      } else {
        not accepts(other, none)
          and (strictness(other) <= strictness(mode)
            or every offset in 0..size { not accepts(other, offset) })
      }
    }
}

// Each occurrence is inside its sequence, and is described rightly.
pub spec fn all_are_right<T>(
  found: [Occurrence],
  sequences: [List<T>],
  size: Size,
  allow_outlier: Bool,
  accepts: fn([T], Mode, Size?) -> Bool,
) -> Bool {
  every each in found {
    each.sequence < sequences.size
      and each.start + size <= sequences[each.sequence].size
      and is_strictest(
        each.mode,
        each.outlier,
        size,
        allow_outlier,
        (mode, left_out) => accepts(
          sequences[each.sequence][each.start..each.start + size],
          mode,
          left_out,
        ),
      )
  }
}

// Every stretch that matches is among the occurrences.
pub spec fn none_is_missed<T>(
  found: [Occurrence],
  sequences: [List<T>],
  size: Size,
  allow_outlier: Bool,
  accepts: fn([T], Mode, Size?) -> Bool,
) -> Bool {
  every place: Place {
    every mode: Mode {
      every left_out: Size? {
        if place.sequence < sequences.size
            and place.start + size <= sequences[place.sequence].size
            and (allow_outlier or left_out is none)
            and accepts(
              sequences[place.sequence][place.start..place.start + size],
              mode,
              left_out,
            ) {
          any each in found {
            each.sequence == place.sequence and each.start == place.start
          }
        }
      }
    }
  }
}

// No two occurrences are of the same stretch.
pub spec fn none_is_repeated(found: [Occurrence]) -> Bool {
  found.all_distinct(each => (each.sequence, each.start))
}

// Each occurrence belongs before all those that follow it.
pub spec fn is_ranked(found: [Occurrence]) -> Bool {
  every i in 0..found.size {
    every j in 0..i { belongs_before(found[j], found[i]) }
  }
}

// The stricter comes first, and those that tie are in order of sequence and then start.
pub spec fn belongs_before(a: Occurrence, b: Occurrence) -> Bool {
  if is_stricter(a, b) or is_stricter(b, a) { return is_stricter(a, b) }
  a.sequence < b.sequence or (a.sequence == b.sequence and a.start < b.start)
}

spec fn is_stricter(a: Occurrence, b: Occurrence) -> Bool {
  if (a.outlier is none) == (b.outlier is none) {
    strictness(a.mode) > strictness(b.mode)
  } else {
    a.outlier is none
  }
}

// There's a NaN at this position, and none before it.
pub spec fn is_first_unordered<T: Ordered>(values: [T], position: Size) -> Bool {
  position < values.size and values[position] != values[position] and is_ordered(values[..position])
}

// The same, among several sequences.
pub spec fn is_first_unordered_in<T: Ordered>(
  sequences: [List<T>],
  sequence: Size,
  position: Size,
) -> Bool {
  sequence < sequences.size
    and (every values in sequences[..sequence] { is_ordered(values) })
    and is_first_unordered(sequences[sequence], position)
}

// A search accepts just these examples.
pub spec fn is_good_example<T: Ordered>(example: [T]) -> Bool {
  not example.is_empty() and is_ordered(example)
}

// The reason that's given for refusing an example is true of it.
pub spec fn is_wrong_with<T: Ordered>(example: [T], problem: BadExample) -> Bool {
  match problem {
    :empty => example.is_empty()
    :unordered_value(position) => is_first_unordered(example, position)
  }
}
