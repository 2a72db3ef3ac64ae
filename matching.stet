// Compares one stretch with the example.

import ./direction { direction }
import ./integer { Integer }

// An example, prepared for comparing with many stretches.
pub type Pattern<T: Ordered> {
  example: [T],
  ascending: List<Int>,  // The example's offsets, from its lowest value to its highest.
}

pub fn Pattern.new(example: [T]) -> Pattern<T> {
  Pattern { example, ascending: example.sorted_indexes((a, b) => a < b) }
}

pub fn Pattern.same_directions(self, stretch: [T]) -> Bool {
  require stretch.size == @example.size

  for at in 1..stretch.size {
    if not same_step(@example, stretch, at - 1, at) { return false }
  }

  true
}

// It's enough to compare each value with the next higher one, since order is transitive.
pub fn Pattern.same_order(self, stretch: [T]) -> Bool {
  require stretch.size == @example.size

  for rank in 1..stretch.size {
    if not same_step(@example, stretch, @ascending[rank - 1], @ascending[rank]) { return false }
  }

  true
}

pub fn Pattern.same_intervals<T: Ordered + Integer>(self, stretch: [T]) -> Bool {
  require stretch.size == @example.size

  for at in 1..stretch.size {
    if interval(stretch, at - 1, at) != interval(@example, at - 1, at) { return false }
  }

  true
}

fn interval<T: Integer>(values: [T], from: Int, to: Int) -> i128 {
  values[to].widened() - values[from].widened()
}

fn same_step<T: Ordered>(example: [T], stretch: [T], from: Int, to: Int) -> Bool {
  direction(stretch[from], stretch[to]) == direction(example[from], example[to])
}
