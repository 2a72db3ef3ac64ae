#!/bin/sh
# A program with no claims of its own can be released with any ordered type, at a pace or with none,
# even if it must terminate. The package isn't proved for any of these types. The last four are
# beyond the prover, so this fails if a release has to prove the package's claims at all.
. test/common/new_importer.sh

cat > src/main.stet <<'END'
must terminate

import scope/updown { Index, Pace, PacedIndex }

type Note = u8 where it <= 127
type Usd = Decimal(2)

data Version { major: Int, minor: Int }
Version is Ordered

data Tree { value: F64, children: List<Tree> = [] }
Tree is Ordered

// Prints where the values rise with no pace, and then at each pace.
fn show<T: Ordered + Owned + Copy>(name: Str, low: T, high: T) {
  values: List<T> = [low, high, high, low, high]
  plain = Index<T>.new([values]).find([low, high], :order).map(found => found.start)
  paced = [Pace.held(), Pace.turns(reach: 2)].map(pace => {
    index = PacedIndex<T>.new([copy values], pace)
    index.find([low, low, high], :order).map(found => (index.point_positions(found), found.last))
  })

  Console.print("{name} {plain} {paced}")
}

fn main() {
  octaves = Index<Note>.new([[60, 72, 0, 115, 127]]).find_with_intervals([0, 12])
  Console.print("ranged {octaves.map(found => found.start)}")

  held = PacedIndex<Note>.new([[60, 60, 72, 0, 115, 127, 127]], Pace.held())
  Console.print("paced ranged {held.find_with_intervals([0, 12]).map(found => found.last)}")

  quotes: List<(Int, F64)> = [(1, 2.0), (9, 0.0 / 0.0), (1, 2.5)]
  gapped = PacedIndex<(Int, F64)>.new([quotes], Pace.turns(), allow_missing: true)
  Console.print("missing {gapped.find([(0, 0.0), (1, 0.0)], :order).map(found => found.last)}")

  show<Text>("text", "apple", "pear")
  show<Usd>("decimal", 1.25, 1.50)
  show<(Int, F64)>("tuple", (1, 2.0), (1, 2.5))
  show("record", Version { major: 1, minor: 9 }, Version { major: 2, minor: 0 })
  show<List<Int>>("integers", [1], [1, 0])
  show<List<F64>>("floats", [1.0], [2.0])
  show<[F64; 2]>("array", [1.0, 1.0], [1.0, 2.0])
  show<Frozen<Text>>("frozen text", Frozen.of("apple"), Frozen.of("pear"))
  show<Frozen<List<Int>>>("frozen list", Frozen.of([1]), Frozen.of([2]))
  show<List<List<F64>>>("lists", [[1.0]], [[2.0]])
  show<[[F64; 2]; 2]>("arrays", [[1.0; 2]; 2], [[2.0; 2]; 2])
  show<Box<List<F64>>>("box", Box.of([1.0]), Box.of([2.0]))
  show("tree", Tree { value: 1.0 }, Tree { value: 2.0 })
}
END
stet release

rises='[0, 3] [[([0, 1], 2), ([3, 4], 4)], [([0, 1], 2), ([3, 4], 4)]]'
out/main > found.txt
diff - found.txt <<END
ranged [0, 3]
paced ranged [2, 6]
missing [2]
text $rises
decimal $rises
tuple $rises
record $rises
integers $rises
floats $rises
array $rises
frozen text $rises
frozen list $rises
lists $rises
arrays $rises
box $rises
tree $rises
END
