// Times indexing one long sequence with missing values. The argument is how long it is.

import random
import updown { Pace, PacedIndex }
import ./common { random_walk, size_argument, usage }

const nan = 0.0 / 0.0

fn time_pace(label: Str, values: List<F64>, pace: Pace) {
  began = Clock.monotonic()
  index = PacedIndex<F64>.new([values], pace, allow_missing: true)
  elapsed = Clock.monotonic() - began
  count = index.find([2.0, 5.0, 3.0, 7.0, 4.0, 6.0, 1.0], :order).size
  Console.print("  {label}: indexed in {elapsed}, and has {count} heads and shoulders")
}

fn time_paces(title: Str, prices: [F64], is_missing: fn(Size) -> Bool) {
  values = List.filled_by(prices.size, at => if is_missing(at) { nan } else { prices[at] })
  Console.print(title)
  time_pace("held", values, Pace.held())
  time_pace("turns with a reach of 10", values, Pace.turns(reach: 10))
}

fn main() -> u8 {
  size = size_argument() else return usage()

  var rng = random.new(1)
  walk = random_walk(edit rng, size).map(price => F64(price))
  time_paces("none missing", walk, _ => false)
  time_paces("half missing, at random", walk, _ => rng.below(2) == 0)
  time_paces("all missing but the middle one", walk, at => at != size / 2)
  time_paces("all missing", walk, _ => true)
  0
}
