#!/bin/sh
# The trait Integer lets a caller's generic helpers search by intervals, and be released. But no other
# type can be given that trait, since a search relies on a rise being a positive interval.
. test/common/new_importer.sh

cat > src/main.stet <<'END'
import scope/updown { Index, Integer, Pace, PacedIndex }

fn count<T: Integer>(index: Index<T>, example: [T]) -> Size {
  index.find_with_intervals(example).size
}

fn count_at_a_pace<T: Integer>(index: PacedIndex<T>, example: [T]) -> Size {
  index.find_with_intervals(example).size
}

fn main() {
  Console.print("{count(Index<Int>.new([[60, 62, 65, 67]]), [0, 2])}")
  Console.print("{count(Index<u8>.new([[60, 62, 65, 67]]), [0, 2])}")
  Console.print("{count_at_a_pace(PacedIndex<Int>.new([[60, 62, 65, 67]], Pace.held()), [0, 2])}")
  Console.print("{count_at_a_pace(PacedIndex<u8>.new([[60, 62, 65, 67]], Pace.held()), [0, 2])}")
}
END
stet release
test "$(out/main | tr '\n' ' ')" = "2 2 2 2 "

# Takes the code of the error that's expected, a type, and any declarations that it needs.
expect_refusal() {
  cat > src/main.stet <<END
import scope/updown { Index, Integer }

${3-}

fn count<T: Integer>() -> Size { Index<T>.new([]).sequences.size }

fn main() { Console.print("{count<$2>()}") }
END
  if stet check > report.txt 2>&1; then echo "$2 was given intervals"; exit 1; fi
  grep "error: $1" report.txt || { cat report.txt; exit 1; }
}

expect_refusal unmet-trait F64
expect_refusal unmet-trait i128
expect_refusal unmet-trait Cents 'type Cents = distinct Int'
expect_refusal unmet-trait Cents 'type Cents = distinct Int
Cents is Integer {}'
expect_refusal unmet-trait Cents 'type Cents = distinct Int
Cents is Integer {
  spec fn number(self) -> Int { Int(self) }
  fn interval_to(self, other: Cents) -> i128 { i128(other) - i128(self) }
}'
