// What the benchmarks share. Each takes one argument, which is how many values to index.

import random

// Is none unless the program was given just that argument.
pub fn size_argument() -> Size? {
  [argument] = Env.args() else return none
  Size.of(try argument.to_int())
}

// Says how to run a benchmark, and returns its exit code.
pub fn usage() -> u8 {
  Log.line("give the number of values to index, such as 10000000")
  2
}

// Each value is within 6 of the one before.
pub fn random_walk(edit rng: random.Rng, size: Size) -> List<Int> {
  var value = 0
  List.filled_by(size, _ => {
    value += rng.below(13) - 6
    value
  })
}
