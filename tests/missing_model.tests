// Compares searches across missing values with the slow model in models/missing.tests. Then tries
// the rules that must hold, without the model.

import random
import updown { Mode, PacedIndex }
import ./helpers { Small, all_lists, each_pace, marked, nan, widened }
import ./models/missing { missing_model }
import ./models/paced { Marked, ModelPace }

fn floats(values: [Int?]) -> List<F64> { values.map(value => value.map(v => F64(v)) else nan) }

fn widened_where_known(values: [Small?]) -> List<Int?> {
  values.map(value => value.map(v => Int(v)))
}

fn expect_agreement(sequences: [List<Int?>], pace: ModelPace, example: [Int]) {
  index =
    PacedIndex<F64>.new(sequences.map(values => floats(values)), pace.real(), allow_missing: true)
  modes: List<Mode> = [:order, :directions]
  for allow_outlier in [false, true] {
    for at, mode in modes {
      expected = missing_model(sequences, pace, example, modes[..at + 1], allow_outlier)
      expect marked(index, index.find(example.map(v => F64(v)), mode, allow_outlier)) == expected
    }
  }
}

// An example of one value is found at every point, so that compares the points themselves.
test "every short sequence with gaps agrees with the model" {
  set_time_limit(120s)
  choices: List<Int?> = [none, 1, 2, 3]
  sequences = all_lists(each(0..=5), choices.size).map(picks => picks.map(at => choices[at]))
  pace = each_pace()
  expect_agreement(sequences, pace, [0])
  expect_agreement(sequences, pace, [1, 3, 2])
}

test "generated sequences with gaps agree with the model" (
  lists: List<List<Small?>>,
  example: List<Small>,
) {
  if example.is_empty() { return }
  expect_agreement(lists.map(values => widened_where_known(values)), each_pace(), widened(example))
}

test "random walks with short and long gaps agree with the model" {
  set_time_limit(120s)
  longest_gap = each(1, 40)
  var rng = random.new(u64(longest_gap)), walk = List<Int?>(), price = 0
  for _ in 0..200 {
    price += rng.below(5) - 2
    walk.push(price)
    walk.grow_by(rng.below(longest_gap + 1), none)
  }

  expect_agreement([walk, walk.reversed()], each_pace(), [2, 5, 3, 7, 4])
}

fn loosest_search(values: List<F64>, pace: ModelPace, example: [Small]) -> List<Marked> {
  index = PacedIndex<F64>.new([values], pace.real(), allow_missing: true)
  marked(index, index.find(example.map(v => F64(v)), :directions, allow_outlier: true))
}

test "no position in a result is that of a missing value" (
  values: List<Small?>,
  example: List<Small>,
) {
  if example.is_empty() { return }
  for (found, positions) in loosest_search(
    floats(widened_where_known(values)),
    each_pace(),
    example,
  ) {
    offsets = [found.outlier?.offset, found.outlier?.other_offset].filter_map(offset => offset)
    expect offsets.all(offset => values[found.start + offset] is not none)
    expect (positions + [found.start, found.last]).all(at => values[at] is not none)
  }
}

test "an increasing transformation changes nothing across gaps" (
  small: List<Small?>,
  example: List<Small>,
) {
  if example.is_empty() { return }
  values = floats(widened_where_known(small))
  pace = each_pace()
  expect loosest_search(values.map(value => value.exp() - 20.0), pace, example)
    == loosest_search(values, pace, example)
}

test "allowing missing values changes nothing for a type with no NaN" (
  lists: List<List<Small>>,
  example: List<Small>,
) {
  if example.is_empty() { return }
  pace = each_pace().real()
  plain = PacedIndex<Small>.new(lists, pace)
  allowing = PacedIndex<Small>.new(lists, pace, allow_missing: true)
  expect marked(allowing, allowing.find_with_intervals(example, :directions, allow_outlier: true))
    == marked(plain, plain.find_with_intervals(example, :directions, allow_outlier: true))
}
