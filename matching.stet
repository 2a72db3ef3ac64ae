// Compares one stretch with the example.
//
// Each mode has a function that looks for a conflict, while leaving out one offset if it's asked
// to. An outlier has to be one end of any conflict, so there are only two offsets to try leaving
// out.

import ./direction { direction }
import ./integer { Integer }

// The one value that keeps a stretch from matching. Offsets count from the stretch's start.
pub data Outlier {
  offset: Size,

  // A later value that could be blamed instead, as when two have changed places. There's no third.
  other_offset: Size? = none,
}

// How a stretch matches in one mode.
pub data Fit { outlier: Outlier? }

// Two offsets whose values don't relate as the example's do.
type Conflict = (Size, Size)

// An example, prepared for comparing with many stretches.
pub type Pattern<T: Ordered> {
  example: [T],
  allow_outlier: Bool,
  ascending: List<Int>,  // The example's offsets, from its lowest value to its highest.
}

pub fn Pattern.new(example: [T], allow_outlier: Bool) -> Pattern<T> {
  Pattern { example, allow_outlier, ascending: example.sorted_indexes((a, b) => a < b) }
}

pub fn Pattern.fit_directions(self, stretch: [T]) -> Fit? {
  require stretch.size == @example.size

  fit(@allow_outlier, left_out => direction_conflict(@example, stretch, left_out))
}

pub fn Pattern.fit_order(self, stretch: [T]) -> Fit? {
  require stretch.size == @example.size

  fit(@allow_outlier, left_out => @order_conflict(stretch, left_out))
}

pub fn Pattern.fit_intervals<T: Ordered + Integer>(self, stretch: [T]) -> Fit? {
  require stretch.size == @example.size

  fit(@allow_outlier, left_out => interval_conflict(@example, stretch, left_out))
}

fn fit(allow_outlier: Bool, find_conflict: fn(Size?) -> Conflict?) -> Fit? {
  (a, b) = find_conflict(none) else return Fit { outlier: none }
  if not allow_outlier { return none }

  (early, late) = (min(a, b), max(a, b))
  blames_late = find_conflict(late) is none
  if find_conflict(early) is none {
    Fit { outlier: Outlier { offset: early, other_offset: if blames_late { late } else { none } } }
  } else if blames_late {
    Fit { outlier: Outlier { offset: late } }
  } else {
    none
  }
}

fn direction_conflict<T: Ordered>(example: [T], stretch: [T], left_out: Size?) -> Conflict? {
  require stretch.size == example.size

  for at in 1..example.size {
    if left_out == at - 1 or left_out == at { continue }
    if not same_step(example, stretch, at - 1, at) { return (at - 1, at) }
  }

  // A peak or a valley fits between any two neighbors. Any other value only fits if the step
  // across the gap goes the same way as in the example.
  if left_out is some(gap) and 0 < gap < example.size - 1 and not is_turn(example, gap) {
    if not same_step(example, stretch, gap - 1, gap + 1) { return (gap - 1, gap + 1) }
  }

  none
}

// It's enough to compare each value with the next higher one, since order is transitive.
fn Pattern.order_conflict(self, stretch: [T], left_out: Size?) -> Conflict? {
  require stretch.size == @example.size

  var previous: Size? = none
  for at in @ascending {
    if left_out == at { continue }
    if previous is some(lower) and not same_step(@example, stretch, lower, at) {
      return (lower, at)
    }

    previous = at
  }

  none
}

fn interval_conflict<T: Integer>(example: [T], stretch: [T], left_out: Size?) -> Conflict? {
  require stretch.size == example.size

  first: Size = if left_out == 0 { 1 } else { 0 }
  for at in first + 1..example.size {
    if left_out == at { continue }
    if interval(stretch, first, at) != interval(example, first, at) { return (first, at) }
  }

  none
}

fn interval<T: Integer>(values: [T], from: Int, to: Int) -> i128 {
  values[to].widened() - values[from].widened()
}

fn same_step<T: Ordered>(example: [T], stretch: [T], from: Int, to: Int) -> Bool {
  direction(stretch[from], stretch[to]) == direction(example[from], example[to])
}

fn is_turn<T: Ordered>(values: [T], at: Int) -> Bool {
  steps = (direction(values[at - 1], values[at]), direction(values[at], values[at + 1]))
  steps is (:up, :down) | (:down, :up)
}
