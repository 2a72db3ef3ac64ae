#!/bin/sh
# If a program has any claim, its release proves the claims of the package's types again for the
# values that it indexes. Those must be provable at a pace for the kinds of type that they are with
# none. This takes a few minutes. Run it from the project's top.
. test/common/new_importer.sh

cat > src/main.stet <<'END'
import scope/updown { Pace, PacedIndex }

type Usd = Decimal(2)

data Sample { name: Frozen<Text>, levels: List<F64>, place: [F64; 2] }
Sample is Ordered

fn search<T: Ordered + Owned + Copy>() {
  index = PacedIndex<T>.new([], Pace.turns(reach: 2))
  for values in index.sequences { Console.print("{index.find(values, :order).size}") }
}

fn doubled(count: u8) -> Int {
  claim result >= count

  2 * Int(count)
}

fn main() {
  Console.print("{doubled(1)}")
  search<Text>()
  search<Usd>()
  search<(Int, F64)>()
  search<List<Int>>()
  search<List<F64>>()
  search<[F64; 2]>()
  search<[F32; 3]>()
  search<Frozen<Text>>()
  search<Frozen<List<Int>>>()
  search<Sample>()
}
END
stet release
