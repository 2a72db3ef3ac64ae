// Compares the package with a slow model, which is written from the spec and has no index.

import random
import updown { Index, Mode, Occurrence, RelativeMode }

fn compares_alike(example: [Int], stretch: [Int], i: Int, j: Int) -> Bool {
  (example[i] < example[j]) == (stretch[i] < stretch[j])
    and (example[i] == example[j]) == (stretch[i] == stretch[j])
}

fn matches(example: [Int], stretch: [Int], mode: Mode) -> Bool {
  for i in 0..example.size {
    for j in 0..i {
      agrees = match mode {
        :directions => j != i - 1 or compares_alike(example, stretch, i, j)
        :order => compares_alike(example, stretch, i, j)
        :intervals => i128(stretch[i]) - i128(example[i]) == i128(stretch[j]) - i128(example[j])
      }

      if not agrees { return false }
    }
  }

  true
}

// The modes are listed from the strictest to the loosest that's wanted.
fn model(sequences: [List<Int>], example: [Int], modes: [Mode]) -> List<Occurrence> {
  var found = List<Occurrence>(), seen = Set<(Int, Int)>()
  for mode in modes {
    for sequence, values in sequences {
      for start in 0..values.size - example.size + 1 {
        if seen.has((sequence, start)) { continue }
        if matches(example, values[start..start + example.size], mode) {
          found.push(Occurrence { sequence, start, mode })
          seen.add((sequence, start))
        }
      }
    }
  }

  found
}

fn expect_agreement(index: Index<Int>, example: [Int]) {
  sequences = index.sequences
  expect index.find(example, :order) == model(sequences, example, [:order])
  expect index.find(example, :directions) == model(sequences, example, [:order, :directions])

  modes: List<Mode> = [:intervals, :order, :directions]
  for at, mode in modes {
    expect index.find_with_intervals(example, mode) == model(sequences, example, modes[..at + 1])
  }
}

// Every list of the given size whose values are below the base.
fn all_lists(size: Int, base: Int) -> List<List<Int>> {
  List.filled_by(base.pow(size), n => List.filled_by(size, digit => n / base.pow(digit) % base))
}

test "every short example agrees with the model on every short sequence" {
  set_time_limit(120s)
  size = each(1..=4)
  index = Index<Int>.new(all_lists(size, size))
  for example in all_lists(size, size) { expect_agreement(index, example) }
}

type Small = Int where 0 <= it <= 4

test "generated sequences agree with the model" (lists: List<List<Small>>, example: List<Small>) {
  if example.is_empty() { return }
  index = Index<Int>.new(lists.map(values => values.map(value => Int(value))))
  expect_agreement(index, example.map(value => Int(value)))
}

test "integers of any size agree with the model" (values: List<Int>, example: List<Int>) {
  if example.is_empty() { return }
  expect_agreement(Index<Int>.new([values, example]), example)
}

// A long example seldom occurs by chance, so these sequences are made of altered copies of it.
test "altered copies of a long example agree with the model" {
  set_time_limit(120s)
  size = each(5, 9, 16, 17, 18, 19, 24)
  var rng = random.new(u64(size))
  range = each(3, 30)
  example = List.filled_by(size, _ => Int(rng.below(range)))
  var sequences = List<List<Int>>()
  for at in 0..size {
    var values = List<Int>()
    for changes in 0..=2 {
      scale = 1 + rng.below(2)
      var altered = example.map(value => value * scale + at)
      if changes >= 1 { altered[at] += rng.below(61) - 30 }
      if changes >= 2 { altered[rng.below(size)] += rng.below(7) - 3 }
      values.append(altered)
    }

    sequences.push(values)
  }

  expect_agreement(Index<Int>.new(sequences), example)
}

fn stretched(value: Small) -> F64 { F64(value).exp() - 20.0 }

test "an increasing transformation changes nothing" (values: List<Small>, example: List<Small>) {
  if example.is_empty() { return }
  mode: RelativeMode = each(:directions, :order)
  plain = Index<Small>.new([values]).find(example, mode)
  expect Index<F64>.new([values.map(stretched)]).find(example.map(v => F64(v)), mode) == plain
  expect Index<Text>.new([values.map(v => "{v}")]).find(example.map(v => "x{v}"), mode) == plain
}
