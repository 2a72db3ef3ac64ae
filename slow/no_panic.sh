#!/bin/sh
# A program that must not panic can make every call, with any arguments, for each type that README.md
# names. This takes a few minutes, so the gate leaves it to test/no_panic.sh to try two of them. Run
# it from the project's top.
. test/common/new_importer.sh

cat > src/main.stet <<'END'
must not panic

import scope/updown { Index, Integer, Mode, Pace, PacedIndex, RelativeMode }

// Stands for any search that a caller could make, since a guard has to hold for every argument.
data Search<T: Owned> {
  sequences: List<List<T>>,
  example: List<T>,
  pace: Pace = Pace.held(),
  mode: Mode = :order,
  allow_outlier: Bool = false,
  allow_missing: Bool = false,
}

fn by_order<T: Ordered + Owned + Copy>(search: Search<T>) {
  Search { sequences, example, pace, mode, allow_outlier, allow_missing } = search
  relative = RelativeMode.of(mode) else return
  paced = PacedIndex<T>.new(sequences, pace, allow_missing)
  for found in paced.find(example, relative, allow_outlier) {
    Console.print("{paced.point_positions(found)}")
  }

  Console.print("{Index<T>.new(sequences).find(example, relative, allow_outlier).size}")
}

fn in_every_mode<T: Integer>(search: Search<T>) {
  by_order(search)

  Search { sequences, example, pace, mode, allow_outlier, allow_missing } = search
  paced = PacedIndex<T>.new(sequences, pace, allow_missing)
  Console.print("{paced.find_with_intervals(example, mode, allow_outlier).size}")
  Console.print("{Index<T>.new(sequences).find_with_intervals(example, mode, allow_outlier).size}")
}

fn main() {
  by_order(Search<F32> { sequences: [[1.0, 2.0]], example: [1.0] })
  by_order(Search<F64> { sequences: [[1.0, 2.0]], example: [1.0] })
  in_every_mode(Search<Int> { sequences: [[1, 2]], example: [1] })
  in_every_mode(Search<i8> { sequences: [[1, 2]], example: [1] })
  in_every_mode(Search<i16> { sequences: [[1, 2]], example: [1] })
  in_every_mode(Search<i32> { sequences: [[1, 2]], example: [1] })
  in_every_mode(Search<u8> { sequences: [[1, 2]], example: [1] })
  in_every_mode(Search<u16> { sequences: [[1, 2]], example: [1] })
  in_every_mode(Search<u32> { sequences: [[1, 2]], example: [1] })
  in_every_mode(Search<u64> { sequences: [[1, 2]], example: [1] })
}
END
stet release
out/main
