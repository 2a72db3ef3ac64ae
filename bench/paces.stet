// Times indexing and searching one long sequence at each pace. The argument is how long it is.

import random
import updown { Pace, PacedIndex }
import ./common { random_walk, size_argument, usage }

const head_and_shoulders: List<Int> = [2, 5, 3, 7, 4, 6, 1]

fn time_pace(label: Str, values: List<Int>, pace: Pace) {
  began = Clock.monotonic()
  index = PacedIndex<Int>.new([values], pace)
  Console.print("  {label}: indexed in {Clock.monotonic() - began}")
  for allow_outlier in [false, true] {
    began_search = Clock.monotonic()
    count = index.find(head_and_shoulders, :order, allow_outlier).size
    kind = if allow_outlier { "order with an outlier" } else { "order" }
    Console.print("    {kind}: {count} in {Clock.monotonic() - began_search}")
  }
}

fn time_paces(title: Str, values: List<Int>) {
  Console.print(title)
  time_pace("held", values, Pace.held())
  for reach in [0, 10, Int.max_value()] {
    time_pace("turns with a reach of {reach}", values, Pace.turns(reach))
  }
}

fn main() -> u8 {
  size = size_argument() else return usage()

  var rng = random.new(1)
  time_paces("a random walk", random_walk(edit rng, size))

  // Each peak is the highest so far and each valley the lowest, so a scan would go all the way
  // back.
  time_paces("a widening zigzag", List.filled_by(size, at => if at % 2 == 0 { at } else { -at }))
  0
}
