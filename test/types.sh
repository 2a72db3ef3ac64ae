#!/bin/sh
# A program with no claims of its own can be released with any ordered type. The last few here are
# beyond the prover, so this fails if a release has to prove the package's claims at all.
. test/common/new_importer.sh

cat > src/main.stet <<'END'
must terminate

import scope/updown { Pace, PacedIndex }

data Tree { value: F64, children: List<Tree> = [] }
Tree is Ordered

fn show<T: Ordered + Owned + Copy>(name: Str, low: T, high: T) {
  extents = [Pace.held(), Pace.turns(reach: 2)].map(pace => {
    index = PacedIndex<T>.new([[low, high]], pace)
    index.find([low, high], :order).map(found => (found.start, found.last))
  })

  Console.print("{name} {extents}")
}

fn main() {
  show<List<F64>>("list", [1.0], [2.0])
  show<[F64; 2]>("array", [1.0, 1.0], [1.0, 2.0])
  show<Frozen<Text>>("frozen text", Frozen.of("apple"), Frozen.of("pear"))
  show<Frozen<List<Int>>>("frozen list", Frozen.of([1]), Frozen.of([2]))
  show<List<List<F64>>>("lists", [[1.0]], [[2.0]])
  show<[[F64; 2]; 2]>("arrays", [[1.0; 2]; 2], [[2.0; 2]; 2])
  show<Box<List<F64>>>("box", Box.of([1.0]), Box.of([2.0]))
  show("tree", Tree { value: 1.0 }, Tree { value: 2.0 })
}
END
stet release

out/main > found.txt
diff - found.txt <<'END'
list [[(0, 1)], [(0, 1)]]
array [[(0, 1)], [(0, 1)]]
frozen text [[(0, 1)], [(0, 1)]]
frozen list [[(0, 1)], [(0, 1)]]
lists [[(0, 1)], [(0, 1)]]
arrays [[(0, 1)], [(0, 1)]]
box [[(0, 1)], [(0, 1)]]
tree [[(0, 1)], [(0, 1)]]
END
