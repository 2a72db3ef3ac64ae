#!/bin/sh
# Releases and runs a program that searches types which the package isn't proved for.
. test/common/new_importer.sh

cat > src/main.stet <<'END'
import scope/updown { Index, Pace, PacedIndex }

type Note = u8 where it <= 127
type Usd = Decimal(2)

data Version { major: Int, minor: Int }
Version is Ordered

fn rises<T: Ordered + Owned + Copy>(low: T, high: T) -> List<Size> {
  Index<T>.new([[low, high, high, low, high]]).find([low, high], :order).map(found => found.start)
}

fn show_paced<T: Ordered + Owned + Copy>(name: Str, low: T, high: T) {
  extents = [Pace.held(), Pace.turns(reach: 2)].flat_map(pace => {
    index = PacedIndex<T>.new([[low, high, high, low, high]], pace)
    index.find([low, low, high], :order).map(found => (index.point_positions(found), found.last))
  })

  Console.print("paced {name} {extents}")
}

fn main() {
  Console.print("text {rises<Text>("apple", "pear")}")
  Console.print("decimal {rises<Usd>(1.25, 1.50)}")
  Console.print("tuple {rises<(Int, F64)>((1, 2.0), (1, 2.5))}")
  Console.print("list {rises<List<Int>>([1], [1, 0])}")
  Console.print("record {rises(Version { major: 1, minor: 9 }, Version { major: 2, minor: 0 })}")

  octaves = Index<Note>.new([[60, 72, 0, 115, 127]]).find_with_intervals([0, 12])
  Console.print("ranged {octaves.map(found => found.start)}")

  show_paced<Text>("text", "apple", "pear")
  show_paced<Usd>("decimal", 1.25, 1.50)
  show_paced<(Int, F64)>("tuple", (1, 2.0), (1, 2.5))
  show_paced<List<Int>>("list", [1], [1, 0])
  show_paced("record", Version { major: 1, minor: 9 }, Version { major: 2, minor: 0 })

  held = PacedIndex<Note>.new([[60, 60, 72, 0, 115, 127, 127]], Pace.held())
  Console.print("paced ranged {held.find_with_intervals([0, 12]).map(found => found.last)}")

  quotes: List<(Int, F64)> = [(1, 2.0), (9, 0.0 / 0.0), (1, 2.5)]
  gapped = PacedIndex<(Int, F64)>.new([quotes], Pace.turns(), allow_missing: true)
  Console.print("missing {gapped.find([(0, 0.0), (1, 0.0)], :order).map(found => found.last)}")
}
END
stet release

out/main > found.txt
diff - found.txt <<'END'
text [0, 3]
decimal [0, 3]
tuple [0, 3]
list [0, 3]
record [0, 3]
ranged [0, 3]
paced text [([0, 1], 2), ([3, 4], 4), ([0, 1], 2), ([3, 4], 4)]
paced decimal [([0, 1], 2), ([3, 4], 4), ([0, 1], 2), ([3, 4], 4)]
paced tuple [([0, 1], 2), ([3, 4], 4), ([0, 1], 2), ([3, 4], 4)]
paced list [([0, 1], 2), ([3, 4], 4), ([0, 1], 2), ([3, 4], 4)]
paced record [([0, 1], 2), ([3, 4], 4), ([0, 1], 2), ([3, 4], 4)]
paced ranged [2, 6]
missing [2]
END
