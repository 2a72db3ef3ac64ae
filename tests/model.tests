// Compares an Index's searches with the slow model in models/plain.tests, and checks that an
// increasing transformation changes nothing.

import random
import updown { BadExample, Index, Mode, Occurrence, RelativeMode }
import ./helpers { Small, all_lists, exponential, widened }
import ./models/plain { model }

fn expect_agreement(index: Index<Int>, example: [Int]) {
  for allow_outlier in [false, true] {
    expect index.find(example, :order, allow_outlier)
      == model(index, example, [:order], allow_outlier)
    expect index.find(example, :directions, allow_outlier)
      == model(index, example, [:order, :directions], allow_outlier)

    modes: List<Mode> = [:intervals, :order, :directions]
    for at, mode in modes {
      expect index.find_with_intervals(example, mode, allow_outlier)
        == model(index, example, modes[..at + 1], allow_outlier)
    }
  }
}

test "every short example agrees with the model on every short sequence" {
  set_time_limit(120s)
  size = each(1..=4)
  index = Index<Int>.new(all_lists(size, size))
  for example in all_lists(size, size) { expect_agreement(index, example) }
}

test "generated sequences agree with the model" (lists: List<List<Small>>, example: List<Small>) {
  if example.is_empty() { return }
  expect_agreement(Index<Int>.new(lists.map(values => widened(values))), widened(example))
}

test "integers of any size agree with the model" (values: List<Int>, example: List<Int>) {
  if example.is_empty() { return }
  expect_agreement(Index<Int>.new([values, example]), example)
}

// A long example seldom occurs by chance, so these sequences are made of altered copies of it.
test "altered copies of a long example agree with the model" {
  set_time_limit(120s)
  size = each(5, 9, 16, 17, 18, 19, 24)
  var rng = random.new(u64(size))
  range = each(3, 30)
  example = List.filled_by(size, _ => Int(rng.below(range)))
  var sequences = List<List<Int>>()
  for at in 0..size {
    var values = List<Int>()
    for changes in 0..=2 {
      scale = 1 + rng.below(2)
      var altered = example.map(value => value * scale + at)
      if changes >= 1 { altered[at] += rng.below(61) - 30 }
      if changes >= 2 { altered[rng.below(size)] += rng.below(7) - 3 }
      values.append(altered)
    }

    sequences.push(values)
  }

  expect_agreement(Index<Int>.new(sequences), example)
}

test "an increasing transformation changes nothing" (values: List<Small>, example: List<Small>) {
  if example.is_empty() { return }
  mode: RelativeMode = each(:directions, :order)
  allow_outlier = each(false, true)
  plain = Index<Small>.new([values]).find(example, mode, allow_outlier)
  expect Index<F64>.new([values.map(exponential)])
      .find(example.map(v => F64(v)), mode, allow_outlier)
    == plain
  expect Index<Text>.new([values.map(v => "{v}")])
      .find(example.map(v => "x{v}"), mode, allow_outlier)
    == plain
}

// Awkward floats, each with an integer that compares with the others as it does.
const ranked_floats: List<(F64, Int)> = [
  (-F64.infinity(), 0),
  (-0.0, 1),
  (0.0, 1),
  (F64.from_bits(1), 2),
  (1.0, 3),
  (1.0 + F64.epsilon(), 4),
  (F64.max_value(), 5),
  (F64.infinity(), 6),
]

test "floats tie only if they're equal, however close or large they are" {
  lists = all_lists(3, ranked_floats.size)
  floats = Index<F64>.new(lists.map(picks => picks.map(at => ranked_floats[at].0)))
  ranks = Index<Int>.new(lists.map(picks => picks.map(at => ranked_floats[at].1)))
  for example in all_lists(3, 3) {
    expect floats.find(example.map(value => F64(value)), :directions, allow_outlier: true)
      == model(ranks, example, [:order, :directions], allow_outlier: true)
  }
}

// Tries the values at the ends and the middle of a type's range, whose intervals would be confused
// if they wrapped. The model gets the same values, transposed so that even a u64's fit in an Int.
fn expect_exact<T: Ordered + Owned>(
  low: i128,
  high: i128,
  convert: fn(i128) -> T,
  search: fn(Index<T>, [T], Mode, Bool) -> List<Occurrence> fails BadExample,
) {
  middle = low + (high - low) / 2
  values = [low, low + 1, middle, middle + 1, high - 1, high]
  transposed = values.map(value => Int(value - low + Int.min_value()))
  lists = all_lists(3, values.size)
  index = Index<T>.new(lists.map(picks => picks.map(at => convert(values[at]))))
  ints = Index<Int>.new(lists.map(picks => picks.map(at => transposed[at])))

  examples: List<List<Int>> = [[0, 5], [1, 0], [0, 3], [4, 0, 2], [2, 2, 5]]
  for picks in examples {
    expect search(index, picks.map(at => convert(values[at])), :directions, true)
      == model(ints, picks.map(at => transposed[at]), [:intervals, :order, :directions], true)
  }
}

test "each integer type agrees with the model across its range" {
  set_time_limit(120s)
  expect_exact(Int.min_value(), Int.max_value(), n => Int(n), Index<Int>.find_with_intervals)
  expect_exact(i8.min_value(), i8.max_value(), n => i8(n), Index<i8>.find_with_intervals)
  expect_exact(i16.min_value(), i16.max_value(), n => i16(n), Index<i16>.find_with_intervals)
  expect_exact(i32.min_value(), i32.max_value(), n => i32(n), Index<i32>.find_with_intervals)
  expect_exact(u8.min_value(), u8.max_value(), n => u8(n), Index<u8>.find_with_intervals)
  expect_exact(u16.min_value(), u16.max_value(), n => u16(n), Index<u16>.find_with_intervals)
  expect_exact(u32.min_value(), u32.max_value(), n => u32(n), Index<u32>.find_with_intervals)
  expect_exact(u64.min_value(), u64.max_value(), n => u64(n), Index<u64>.find_with_intervals)
}
