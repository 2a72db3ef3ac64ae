#!/bin/sh
# A program that declares that it must not panic is released, at either pace.
. test/common/new_importer.sh

cat > src/main.stet <<'END'
must not panic

import scope/updown { Pace, PacedIndex }

fn main() {
  tunes = PacedIndex<Int>.new([[1, 1, 2]], Pace.held())
  for found in tunes.find([5, 6], :order) {
    Console.print("order {found.start} {found.last} {tunes.point_positions(found)}")
  }

  for found in tunes.find_with_intervals([5, 6]) {
    Console.print("intervals {found.start} {found.last} {tunes.point_positions(found)}")
  }

  prices = PacedIndex<F64>.new([[1.0, 0.0 / 0.0, 2.0]], Pace.turns(reach: 2), allow_missing: true)
  for found in prices.find([5.0, 6.0], :order) {
    Console.print("floats {found.start} {found.last} {prices.point_positions(found)}")
  }
}
END
stet release

out/main > found.txt
diff - found.txt <<'END'
order 0 2 [0, 2]
intervals 0 2 [0, 2]
floats 0 2 [0, 2]
END
