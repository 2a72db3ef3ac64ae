// Compares one stretch with the example.

import ./direction { direction }

pub fn same_directions<T: Ordered>(example: [T], stretch: [T]) -> Bool {
  require stretch.size == example.size

  for at in 1..example.size {
    if direction(stretch[at - 1], stretch[at]) != direction(example[at - 1], example[at]) {
      return false
    }
  }

  true
}
