// Compares the package with a slow model, which is written from the spec and has no index.

import random
import updown { BadExample, Index, Mode, Occurrence, Outlier, RelativeMode }

fn compares_alike(example: [i128], stretch: [i128], i: Int, j: Int) -> Bool {
  (example[i] < example[j]) == (stretch[i] < stretch[j])
    and (example[i] == example[j]) == (stretch[i] == stretch[j])
}

fn matches(example: [i128], stretch: [i128], mode: Mode) -> Bool {
  for i in 0..example.size {
    for j in 0..i {
      agrees = match mode {
        :directions => j != i - 1 or compares_alike(example, stretch, i, j)
        :order => compares_alike(example, stretch, i, j)
        :intervals => stretch[i] - example[i] == stretch[j] - example[j]
      }

      if not agrees { return false }
    }
  }

  true
}

// Whether some other value at the offset would make the stretch match. It tries every value that
// could matter: each of the stretch's own, one on either side of those, and those that have the
// example's intervals. Doubling everything first leaves room between any two values.
fn can_mend(example: [i128], stretch: [i128], mode: Mode, offset: Int) -> Bool {
  wanted = example.map(value => 2 * value)
  doubled = stretch.map(value => 2 * value)
  var mended = copy doubled
  for at, value in doubled {
    for replacement in [value - 1, value, value + 1, value + wanted[offset] - wanted[at]] {
      mended[offset] = replacement
      if matches(wanted, mended, mode) { return true }
    }
  }

  false
}

fn blame(example: [i128], stretch: [i128], mode: Mode) -> Outlier? {
  var offsets = List<Size>()
  for offset in 0..example.size {
    if can_mend(example, stretch, mode, offset) { offsets.push(offset) }
  }

  expect offsets.size <= 2
  Outlier { offset: try offsets.first(), other_offset: offsets.get(1) }
}

// The modes are listed from the strictest to the loosest that's wanted.
pub fn model(
  index: Index<Int>,
  example: [Int],
  modes: [Mode],
  allow_outlier: Bool,
) -> List<Occurrence> {
  wanted = example.map(value => i128(value))
  var found = List<Occurrence>(), seen = Set<(Int, Int)>()
  for exceptions in 0..=Int(allow_outlier) {
    for mode in modes {
      for sequence, values in index.sequences {
        for start in 0..values.size - example.size + 1 {
          if seen.has((sequence, start)) { continue }
          stretch = values[start..start + example.size].map(value => i128(value))
          outlier = if exceptions == 0 { none } else { blame(wanted, stretch, mode) }
          if outlier is none and not matches(wanted, stretch, mode) { continue }
          found.push(Occurrence { sequence, start, mode, outlier })
          seen.add((sequence, start))
        }
      }
    }
  }

  found
}

fn expect_agreement(index: Index<Int>, example: [Int]) {
  for allow_outlier in [false, true] {
    expect index.find(example, :order, allow_outlier)
      == model(index, example, [:order], allow_outlier)
    expect index.find(example, :directions, allow_outlier)
      == model(index, example, [:order, :directions], allow_outlier)

    modes: List<Mode> = [:intervals, :order, :directions]
    for at, mode in modes {
      expect index.find_with_intervals(example, mode, allow_outlier)
        == model(index, example, modes[..at + 1], allow_outlier)
    }
  }
}

// Every list of the given size whose values are below the base.
pub fn all_lists(size: Int, base: Int) -> List<List<Int>> {
  List.filled_by(base.pow(size), n => List.filled_by(size, digit => n / base.pow(digit) % base))
}

test "every short example agrees with the model on every short sequence" {
  set_time_limit(120s)
  size = each(1..=4)
  index = Index<Int>.new(all_lists(size, size))
  for example in all_lists(size, size) { expect_agreement(index, example) }
}

pub type Small = Int where 0 <= it <= 4

test "generated sequences agree with the model" (lists: List<List<Small>>, example: List<Small>) {
  if example.is_empty() { return }
  index = Index<Int>.new(lists.map(values => values.map(value => Int(value))))
  expect_agreement(index, example.map(value => Int(value)))
}

test "integers of any size agree with the model" (values: List<Int>, example: List<Int>) {
  if example.is_empty() { return }
  expect_agreement(Index<Int>.new([values, example]), example)
}

// A long example seldom occurs by chance, so these sequences are made of altered copies of it.
test "altered copies of a long example agree with the model" {
  set_time_limit(120s)
  size = each(5, 9, 16, 17, 18, 19, 24)
  var rng = random.new(u64(size))
  range = each(3, 30)
  example = List.filled_by(size, _ => Int(rng.below(range)))
  var sequences = List<List<Int>>()
  for at in 0..size {
    var values = List<Int>()
    for changes in 0..=2 {
      scale = 1 + rng.below(2)
      var altered = example.map(value => value * scale + at)
      if changes >= 1 { altered[at] += rng.below(61) - 30 }
      if changes >= 2 { altered[rng.below(size)] += rng.below(7) - 3 }
      values.append(altered)
    }

    sequences.push(values)
  }

  expect_agreement(Index<Int>.new(sequences), example)
}

pub fn stretched(value: Small) -> F64 { F64(value).exp() - 20.0 }

test "an increasing transformation changes nothing" (values: List<Small>, example: List<Small>) {
  if example.is_empty() { return }
  mode: RelativeMode = each(:directions, :order)
  allow_outlier = each(false, true)
  plain = Index<Small>.new([values]).find(example, mode, allow_outlier)
  expect Index<F64>.new([values.map(stretched)]).find(example.map(v => F64(v)), mode, allow_outlier)
    == plain
  expect Index<Text>.new([values.map(v => "{v}")])
      .find(example.map(v => "x{v}"), mode, allow_outlier)
    == plain
}

// Awkward floats, each with an integer that compares with the others as it does.
const ranked_floats: List<(F64, Int)> = [
  (-F64.infinity(), 0),
  (-0.0, 1),
  (0.0, 1),
  (F64.from_bits(1), 2),
  (1.0, 3),
  (1.0 + F64.epsilon(), 4),
  (F64.max_value(), 5),
  (F64.infinity(), 6),
]

test "floats tie only if they're equal, however close or large they are" {
  lists = all_lists(3, ranked_floats.size)
  floats = Index<F64>.new(lists.map(picks => picks.map(at => ranked_floats[at].0)))
  ranks = Index<Int>.new(lists.map(picks => picks.map(at => ranked_floats[at].1)))
  for example in all_lists(3, 3) {
    expect floats.find(example.map(value => F64(value)), :directions, allow_outlier: true)
      == model(ranks, example, [:order, :directions], allow_outlier: true)
  }
}

// Tries the values at the ends and the middle of a type's range, whose intervals would be confused
// if they wrapped. The model gets the same values, transposed so that even a u64's fit in an Int.
fn expect_exact<T: Ordered + Owned>(
  low: i128,
  high: i128,
  convert: fn(i128) -> T,
  search: fn(Index<T>, [T], Mode, Bool) -> List<Occurrence> fails BadExample,
) {
  middle = low + (high - low) / 2
  values = [low, low + 1, middle, middle + 1, high - 1, high]
  transposed = values.map(value => Int(value - low + Int.min_value()))
  lists = all_lists(3, values.size)
  index = Index<T>.new(lists.map(picks => picks.map(at => convert(values[at]))))
  ints = Index<Int>.new(lists.map(picks => picks.map(at => transposed[at])))

  examples: List<List<Int>> = [[0, 5], [1, 0], [0, 3], [4, 0, 2], [2, 2, 5]]
  for picks in examples {
    expect search(index, picks.map(at => convert(values[at])), :directions, true)
      == model(ints, picks.map(at => transposed[at]), [:intervals, :order, :directions], true)
  }
}

test "each integer type agrees with the model across its range" {
  set_time_limit(120s)
  expect_exact(Int.min_value(), Int.max_value(), n => Int(n), Index<Int>.find_with_intervals)
  expect_exact(i8.min_value(), i8.max_value(), n => i8(n), Index<i8>.find_with_intervals)
  expect_exact(i16.min_value(), i16.max_value(), n => i16(n), Index<i16>.find_with_intervals)
  expect_exact(i32.min_value(), i32.max_value(), n => i32(n), Index<i32>.find_with_intervals)
  expect_exact(u8.min_value(), u8.max_value(), n => u8(n), Index<u8>.find_with_intervals)
  expect_exact(u16.min_value(), u16.max_value(), n => u16(n), Index<u16>.find_with_intervals)
  expect_exact(u32.min_value(), u32.max_value(), n => u32(n), Index<u32>.find_with_intervals)
  expect_exact(u64.min_value(), u64.max_value(), n => u64(n), Index<u64>.find_with_intervals)
}
