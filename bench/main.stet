// Times the package on random walks, and checks each count of exact matches against a plain scan.
// The argument is how many values to index.

import random
import updown { Index, Mode }
import ./common { random_walk, size_argument, usage }

const sequence_size = 10_000

fn count_by_scanning(sequences: [List<Int>], example: [Int]) -> Int {
  var count = 0
  for values in sequences {
    for start in 0..values.size - example.size + 1 {
      var at = 1
      while at < example.size
          and (values[start + at] - values[start + at - 1]).sign()
            == (example[at] - example[at - 1]).sign() {
        at += 1
      }

      if at == example.size { count += 1 }
    }
  }

  count
}

fn time_searches(index: Index<Int>, example: [Int]) {
  began_scan = Clock.monotonic()
  scanned = count_by_scanning(index.sequences, example)
  Console.print("{example.size} values, for which a scan takes {Clock.monotonic() - began_scan}")
  if index.find(example, :directions).size != scanned { panic("the index and the scan disagree") }

  for allow_outlier in [false, true] {
    for mode in Mode.all {
      began = Clock.monotonic()
      count = index.find_with_intervals(example, mode, allow_outlier).size
      label = if allow_outlier { "{mode.name} with an outlier" } else { "{mode.name}" }
      Console.print("  {label}: {count} in {Clock.monotonic() - began}")
    }
  }
}

fn main() -> u8 {
  total = size_argument() else return usage()
  if total == 0 { return usage() }

  var rng = random.new(1)
  sequences =
    List.filled_by(total.ceil_div(sequence_size), _ => random_walk(edit rng, sequence_size))
  began = Clock.monotonic()
  index = Index<Int>.new(sequences)
  Console.print("indexed in {Clock.monotonic() - began}")
  for size in [5, 8, 12, 24] { time_searches(index, index.sequences[0][..size]) }
  0
}
