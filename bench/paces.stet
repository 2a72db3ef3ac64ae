// Times indexing and searching one long sequence at each pace. The argument is how long it is.

import random
import updown { Pace, PacedIndex }

const head_and_shoulders: List<Int> = [2, 5, 3, 7, 4, 6, 1]

fn time_pace(label: Str, values: List<Int>, pace: Pace) {
  began = Clock.monotonic()
  index = PacedIndex<Int>.new([values], pace)
  Console.print("  {label}: indexed in {Clock.monotonic() - began}")
  for allow_outlier in [false, true] {
    began_search = Clock.monotonic()
    count = index.find(head_and_shoulders, :order, allow_outlier).size
    kind = if allow_outlier { "order with an outlier" } else { "order" }
    Console.print("    {kind}: {count} in {Clock.monotonic() - began_search}")
  }
}

fn time_paces(title: Str, values: List<Int>) {
  Console.print(title)
  time_pace("held", values, Pace.held())
  for reach in [0, 10, Int.max_value()] {
    time_pace("turns with a reach of {reach}", values, Pace.turns(reach))
  }
}

fn main() -> u8 {
  [argument] = Env.args() else return usage()
  size = Size.of(argument.to_int() else return usage()) else return usage()

  var rng = random.new(1), price = 0
  time_paces("a random walk", List.filled_by(size, _ => {
    price += rng.below(13) - 6
    price
  }))

  // Each peak is the highest so far and each valley the lowest, so a scan would go all the way
  // back.
  time_paces("a widening zigzag", List.filled_by(size, at => if at % 2 == 0 { at } else { -at }))
  0
}

fn usage() -> u8 {
  Log.line("give the number of values to index, such as 10000000")
  2
}
