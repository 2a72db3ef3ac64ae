// Finds the strictest way that a stretch matches the example, and ranks those ways.

import ./definitions/guarantees { accepts_integers, accepts_relative, is_strictest }
import ./definitions/rules { is_ordered }
import ./integer { Integer }
import ./matching { Fit, Outlier, Pattern }
import ./updown { Mode, RelativeMode }

// How well a stretch matches.
internal data Grade { mode: Mode, outlier: Outlier? }

// The strictest rank is 0.
internal fn rank(mode: Mode, outlier: Outlier?) -> Int {
  looseness = Int(Mode.intervals) - Int(mode)
  if outlier is none { looseness } else { Mode.all.size + looseness }
}

// Returns the strictest way that a stretch matches, leaving intervals aside.
//
// This and the next aren't `pub`, or each importer's release would have to prove their
// `proved require` lines again for its own types.
internal fn relative_grade<T: Ordered>(
  pattern: Pattern<T>,
  stretch: [T],
  loosest: RelativeMode,
) -> Grade? {
  require stretch.size == pattern.example.size
  proved require is_ordered(stretch)
  claim is_right_grade(
    result,
    pattern,
    (mode, left_out) => accepts_relative(pattern.example, loosest, stretch, mode, left_out),
  )

  by_order = graded(:order, pattern.fit_order(stretch))
  if loosest is not :directions { return by_order }
  better(by_order, graded(:directions, pattern.fit_directions(stretch)))
}

// Returns the strictest way that a stretch of integers matches.
internal fn integer_grade<T: Ordered + Integer>(
  pattern: Pattern<T>,
  stretch: [T],
  loosest: Mode,
) -> Grade? {
  require stretch.size == pattern.example.size
  proved require is_ordered(stretch)
  claim is_right_grade(
    result,
    pattern,
    (mode, left_out) => accepts_integers(pattern.example, loosest, stretch, mode, left_out),
  )

  by_intervals = graded(:intervals, pattern.fit_intervals(stretch))
  if loosest is :intervals { return by_intervals }
  better(by_intervals, relative_grade(pattern, stretch, loosest))
}

fn graded(mode: Mode, fit: Fit?) -> Grade? { Grade { mode, outlier: (try fit).outlier } }

fn better(one: Grade?, other: Grade?) -> Grade? {
  a = one else return other
  b = other else return one
  if rank(a.mode, a.outlier) < rank(b.mode, b.outlier) { a } else { b }
}

// The claims above use this definition, which is never compiled.

spec fn is_right_grade<T: Ordered>(
  grade: Grade?,
  pattern: Pattern<T>,
  accepts: fn(Mode, Size?) -> Bool,
) -> Bool {
  if grade is some(Grade { mode, outlier }) {
    is_strictest(mode, outlier, pattern.example.size, pattern.allow_outlier, accepts)
  } else {
    every mode: Mode {
      every left_out: Size? {
        if pattern.allows(left_out) { not accepts(mode, left_out) }
      }
    }
  }
}
