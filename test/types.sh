#!/bin/sh
# A pace takes the same types as no pace, and a program that uses them can be released.
. test/common/new_importer.sh

cat > src/main.stet <<'END'
import scope/updown { Pace, PacedIndex }

fn show<T: Ordered + Owned + Copy>(name: Str, low: T, high: T) {
  extents = [Pace.held(), Pace.turns(reach: 2)].map(pace => {
    index = PacedIndex<T>.new([[low, high]], pace)
    index.find([low, high], :order).map(found => (found.start, found.last))
  })

  Console.print("{name} {extents}")
}

fn main() {
  show<List<F64>>("list", [1.0], [2.0])
  show<[F64; 2]>("array", [1.0, 1.0], [1.0, 2.0])
  show<Frozen<Text>>("frozen text", Frozen.of("apple"), Frozen.of("pear"))
  show<Frozen<List<Int>>>("frozen list", Frozen.of([1]), Frozen.of([2]))
}
END
stet release

out/main > found.txt
diff - found.txt <<'END'
list [[(0, 1)], [(0, 1)]]
array [[(0, 1)], [(0, 1)]]
frozen text [[(0, 1)], [(0, 1)]]
frozen list [[(0, 1)], [(0, 1)]]
END
