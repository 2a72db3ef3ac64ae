// Compares searches at a pace with the slow model in models/paced.tests. Then tries the rules that
// must hold at a pace, without the model.

import random
import updown { Mode, Pace, PacedIndex, PacedOccurrence, Reach, RelativeMode }
import ./helpers { Small, all_lists, each_pace, exponential, marked, widened }
import ./models/paced { ModelPace, paced_model }

fn expect_agreement(sequences: List<List<Int>>, pace: ModelPace, example: [Int]) {
  index = PacedIndex<Int>.new(sequences, pace.real())
  expect index.sequences == sequences
  modes: List<Mode> = [:intervals, :order, :directions]
  for allow_outlier in [false, true] {
    for at, mode in modes {
      expect marked(index, index.find_with_intervals(example, mode, allow_outlier))
        == paced_model(sequences, pace, example, modes[..at + 1], allow_outlier)

      relative = RelativeMode.of(mode) else continue
      expect marked(index, index.find(example, relative, allow_outlier))
        == paced_model(sequences, pace, example, modes[1..at + 1], allow_outlier)
    }
  }
}

// An example of one value is found at every point, so this compares the points themselves.
test "every short sequence has the model's points" {
  set_time_limit(120s)
  pace = each_pace()
  sequences = all_lists(each(0..=7), 4)
  index = PacedIndex<Int>.new(sequences, pace.real())
  expect marked(index, index.find([0], :order))
    == paced_model(sequences, pace, [0], [:order], false)
}

test "generated sequences agree with the model" (lists: List<List<Small>>, example: List<Small>) {
  if example.is_empty() { return }
  expect_agreement(lists.map(values => widened(values)), each_pace(), widened(example))
}

test "integers and reaches of any size agree with the model" (
  values: List<Int>,
  example: List<Int>,
  pace: ModelPace,
) {
  if example.is_empty() { return }
  expect_agreement([values, example], pace, example)
}

test "long random walks agree with the model" {
  set_time_limit(120s)
  pace: ModelPace = each(:held, :turns(0), :turns(2), :turns(7), :turns(40))
  size = each(4, 9, 40)
  var rng = random.new(u64(size)), walk: List<Int> = [0]
  for at in 0..300 { walk.push(walk[at] + rng.below(5) - 2) }
  expect_agreement([walk, walk.reversed()], pace, walk[..size])
}

// What's left of a result when its positions are replaced with the values that they point at.
data Sighting { sequence: Size, mode: Mode, values: List<Int>, last: Int, blamed: List<Int> }

fn sightings(values: List<Int>, pace: ModelPace, example: [Int]) -> List<Sighting> {
  index = PacedIndex<Int>.new([values, example.list()], pace.real())
  found = index.find_with_intervals(example, :directions, allow_outlier: true)
  found.map(each => {
    source = index.sequences[each.sequence]
    positions = index.point_positions(each)
    offsets = [each.outlier?.offset, each.outlier?.other_offset].filter_map(offset => offset)
    Sighting {
      sequence: each.sequence,
      mode: each.mode,
      values: positions.map(at => source[at]),
      last: source[each.last],
      blamed: offsets.map(offset => positions.find(each.start + offset) else panic("not a point")),
    }
  })
}

fn with_inserted(values: [Int], at: Size, value: Int) -> List<Int> {
  values[..at] + [value] + values[at..]
}

test "repeating a value changes only the positions" (small: List<Small>, short: List<Small>) {
  if short.is_empty() { return }
  (values, example) = (widened(small), widened(short))
  pace = each_pace()
  before = sightings(values, pace, example)
  for at, value in values {
    expect sightings(with_inserted(values, at, value), pace, example) == before
  }

  for at, value in example {
    expect sightings(values, pace, with_inserted(example, at, value)) == before
  }
}

// Every way to insert one value that lies between its two neighbors, or equals one of them.
fn mid_leg_insertions(values: [Int]) -> List<List<Int>> {
  var longer = List<List<Int>>()
  for at in 1..values.size {
    for value in min(values[at - 1], values[at])..=max(values[at - 1], values[at]) {
      longer.push(with_inserted(values, at, value))
    }
  }

  longer
}

test "at turns, inserting a value in mid-leg changes only the positions" (
  small: List<Small>,
  short: List<Small>,
) {
  if short.is_empty() { return }
  (values, example) = (widened(small), widened(short))
  before = sightings(values, :turns(0), example)
  for longer in mid_leg_insertions(values) {
    expect sightings(longer, :turns(0), example) == before
  }

  for longer in mid_leg_insertions(example) {
    expect sightings(values, :turns(0), longer) == before
  }
}

test "an increasing transformation changes nothing" (values: List<Small>, example: List<Small>) {
  if example.is_empty() { return }
  pace = each_pace().real()
  mode: RelativeMode = each(:directions, :order)
  plain = PacedIndex<Small>.new([values], pace).find(example, mode, allow_outlier: true)
  floats = PacedIndex<F64>.new([values.map(exponential)], pace)
  expect floats.find(example.map(v => F64(v)), mode, allow_outlier: true) == plain

  words = PacedIndex<Text>.new([values.map(v => "{v}")], pace)
  expect words.find(example.map(v => "x{v}"), mode, allow_outlier: true) == plain
}

// Whichever way the points are chosen, a peak has to be one in the caller's own data.
fn expect_true_turns(values: List<Int>, reach: Reach) {
  points = PacedIndex<Int>.new([values], Pace.turns(reach)).find([0], :order)
  for at in 1..points.size - 1 {
    PacedOccurrence { start, last, .. } = points[at]
    before = values[..start + 1].chunks_by(value => value).map(run => run[0])
    after = values[last..].chunks_by(value => value).map(run => run[0])
    nearby = before[..before.size - 1].last_items(reach)
      + values[start..last + 1]
      + after[1..].first_items(reach)

    is_peak = values[start] > values[points[at - 1].start]
    expect values[start] == if is_peak { nearby.max() } else { nearby.min() }
  }
}

test "nothing within its reach is above a peak or below a valley" (
  values: List<Int>,
  reach: Reach,
) {
  expect_true_turns(values, each(reach, 0, 1, 2, 3))
}

test "simulated charts of ten years have no false peak or valley" {
  set_time_limit(120s)
  reach = each(2, 3, 5, 10)
  var rng = random.new(u64(reach)), price = 0
  for _ in 0..20 {
    chart = List.filled_by(2_520, _ => {
      price += (rng.below(7) - 3) * if rng.below(10) == 0 { 5 } else { 1 }
      price
    })

    expect_true_turns(chart, reach)
  }
}
