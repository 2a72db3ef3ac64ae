// A caller's own generic helpers, which can use only what the package exports.

import updown { Index, Integer, Pace, PacedIndex }

type Note = u8 where it <= 127

fn count<T: Integer>(index: Index<T>, example: [T]) -> Size {
  index.find_with_intervals(example).size
}

fn count_at_a_pace<T: Integer>(index: PacedIndex<T>, example: [T]) -> Size {
  index.find_with_intervals(example).size
}

fn counts<T: Integer>(values: List<T>, example: [T]) -> (Size, Size) {
  plain = Index<T>.new([values])
  (count(plain, example), count_at_a_pace(PacedIndex<T>.new([values], Pace.held()), example))
}

test "one helper searches by intervals for every integer type" {
  expect counts<Int>([60, 62, 65, 67], [0, 2]) == (2, 2)
  expect counts<i8>([60, 62, 65, 67], [0, 2]) == (2, 2)
  expect counts<i16>([60, 62, 65, 67], [0, 2]) == (2, 2)
  expect counts<i32>([60, 62, 65, 67], [0, 2]) == (2, 2)
  expect counts<u8>([60, 62, 65, 67], [0, 2]) == (2, 2)
  expect counts<u16>([60, 62, 65, 67], [0, 2]) == (2, 2)
  expect counts<u32>([60, 62, 65, 67], [0, 2]) == (2, 2)
  expect counts<u64>([60, 62, 65, 67], [0, 2]) == (2, 2)
  expect counts<Note>([60, 62, 65, 67], [0, 2]) == (2, 2)
}
