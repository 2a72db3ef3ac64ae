// Worked examples of searches at a pace, which use the package as its callers do.

import updown { Occurrence, Outlier, Pace, PacedIndex, PacedOccurrence, Reach, UnorderedValue }
import ./helpers {
  each_pace, each_pace_without_reach, extents, nan, noisy_chart, paced_index, plain_index,
}

test "a tune is found however long its notes are held" {
  sung: List<Int> = [55, 67, 67, 69, 71, 71, 71, 60]
  index = paced_index(sung, Pace.held())
  found = index.find_with_intervals([60, 62, 62, 64])
  expect found
    == [PacedOccurrence { sequence: 0, start: 1, last: 6, pace: Pace.held(), mode: :intervals }]
  expect index.point_positions(found[0]) == [1, 3, 4]
  expect index.sequences == [sung]
}

test "a result can be printed, and used as a key" {
  found = paced_index([1, 2], Pace.turns(reach: 2)).find([1, 2], :order)
  expect "{found}".contains("pace: Pace \{ keeps_only_turns: true, reach: 2 }")
  expect Set.of(found).has(found[0])
}

test "a wrong note counts once, however long it's held" {
  index = paced_index([60, 60, 62, 62, 62, 63, 63, 65, 67], Pace.held())
  tune: List<Int> = [50, 52, 54, 55, 57]
  outlier = Outlier { offset: 5 }
  expect index.find_with_intervals(tune, allow_outlier: true) == [
    PacedOccurrence {
      sequence: 0,
      start: 0,
      last: 8,
      pace: Pace.held(),
      mode: :intervals,
      outlier,
    },
  ]
  expect index.find_with_intervals(tune) == []
}

test "both offsets of an outlier count positions from the result's start" {
  index = paced_index([9, 9, 1, 1, 3, 3, 3, 2, 2, 4, 4], Pace.held())
  outlier = Outlier { offset: 2, other_offset: 5 }
  expect index.find([1, 2, 3, 4], :order, allow_outlier: true) == [
    PacedOccurrence { sequence: 0, start: 2, last: 10, pace: Pace.held(), mode: :order, outlier },
  ]
}

test "a wrong note that joins its neighbor is an outlier only with no pace" {
  sung: List<Int> = [60, 62, 62, 65, 67]
  tune: List<Int> = [60, 62, 64, 65, 67]
  expect paced_index(sung, Pace.held()).find_with_intervals(tune, allow_outlier: true) == []
  expect plain_index(sung).find_with_intervals(tune, allow_outlier: true)
    == [Occurrence { sequence: 0, start: 0, mode: :intervals, outlier: Outlier { offset: 2 } }]
}

test "so is a wrong price that removes a turn" {
  prices: List<Int> = [2, 5, 3, 0, 4, 6, 1]
  example: List<Int> = [2, 5, 3, 7, 4, 6, 1]
  expect paced_index(prices, Pace.turns(reach: 0)).find(example, :order, allow_outlier: true) == []
  expect plain_index(prices).find(example, :order, allow_outlier: true)
    == [Occurrence { sequence: 0, start: 0, mode: :order, outlier: Outlier { offset: 3 } }]
}

test "a head and shoulders is found however long its legs are" {
  index = paced_index([10, 12, 15, 13, 16, 18, 20, 20, 17, 14, 17, 11, 9], Pace.turns())
  found = index.find([2, 5, 3, 7, 4, 6, 1], :order)
  expect extents(found) == [(0, 12)]
  expect index.point_positions(found[0]) == [0, 2, 3, 6, 9, 10, 12]
}

test "at turns, the example is reduced too, and results are ranked as usual" {
  index = paced_index([1, 2, 5, 3, 0, 4, 4, 9, 6], Pace.turns())
  found = index.find([1, 2, 3, 2], :directions)
  expect found.map(each => (each.start, each.last, each.mode))
    == [(4, 8, :order), (0, 4, :directions)]
  expect found.map(each => index.point_positions(each)) == [[4, 7, 8], [0, 2, 4]]
}

test "at turns, intervals are those between points, and rank first" {
  sequences: List<List<Int>> = [[60, 62, 64, 63, 62, 65, 67], [50, 54, 52, 57], [0, 8, 4, 14]]
  index = PacedIndex<Int>.new(sequences, Pace.turns(reach: 0))
  found = index.find_with_intervals([0, 4, 2, 7], :order)
  expect found.map(each => (each.sequence, each.start, each.last, each.mode))
    == [(0, 0, 6, :intervals), (1, 0, 3, :intervals), (2, 0, 3, :order)]
  expect index.point_positions(found[0]) == [0, 2, 4, 6]
}

test "a leg is taken whole, so an excerpt that's cut in mid-leg may not match its source" {
  prices: List<Int> = [1, 5, 9, 3]
  expect paced_index(prices, Pace.turns()).find(prices[1..], :order) == []
}

test "a reach says how long a wiggle to ignore" {
  prices: List<Int> = [1, 4, 3, 6, 9, 7, 8, 5, 2]
  expect extents(paced_index(prices, Pace.turns(each(0, 1))).find([1, 3, 2], :order))
    == [(0, 2), (2, 5)]

  index = paced_index(prices, Pace.turns(reach: 2))
  found = index.find([1, 3, 2], :order)
  expect extents(found) == [(0, 8)]
  expect index.point_positions(found[0]) == [0, 4, 8]
}

test "README.md's noisy chart is found with a reach of 2 to 4" {
  reach = each(0..=8)
  index = paced_index(noisy_chart, Pace.turns(reach))
  marks = index.find([2, 5, 3, 7, 4, 6, 1], :order).map(found => index.point_positions(found))
  if 2 <= reach <= 4 { expect marks == [[0, 4, 7, 11, 15, 18, 22]] } else { expect marks == [] }
}

test "a noisy chart finds itself only with no reach, but its points' values find it with one" {
  exact = paced_index(noisy_chart, Pace.turns(reach: 0))
  itself = exact.find(noisy_chart, :order)
  expect extents(itself) == [(0, 22)]
  expect exact.point_positions(itself[0]).size == 15

  index = paced_index(noisy_chart, Pace.turns(reach: 2))
  expect index.find(noisy_chart, :order) == []

  found = index.find([20, 50, 30, 70, 40, 60, 10], :order)
  expect extents(found) == [(0, 22)]
  expect index.point_positions(found[0]) == [0, 4, 7, 11, 15, 18, 22]
}

test "a reach that's longer than a sequence leaves its lowest and highest values" {
  index = paced_index([1, 4, 3, 6, 9, 7, 8, 5, 2], Pace.turns(each(1_000, Int.max_value())))
  expect index.find([1, 3, 2], :order) == []
  expect extents(index.find([0], :order)) == [(0, 0), (4, 4)]
}

test "equal points join when the wiggle between them is dropped" {
  index = paced_index([2, 1, 5, 9, 8, 9, 4, 3], Pace.turns(reach: 2))
  found = index.find([1, 3, 2], :order)
  expect extents(found) == [(1, 7)]
  expect index.point_positions(found[0]) == [1, 3, 7]
  expect extents(index.find([0], :order)) == [(1, 1), (3, 5), (7, 7)]
}

const two_dips: List<Int> = [10, 20, 21, 22, 15, 23, 24, 25, 14, 26, 27]

// An example of one value is found at every point.
fn points(values: [Int], reach: Reach) -> List<(Int, Int)> {
  extents(paced_index(values, Pace.turns(reach)).find([8], :order))
}

test "a reach can drop a sequence's latest values, and its first" {
  expect points([10, 20, 30, 40, 50, 40, 30, 20, 25, 22], 2) == [(0, 0), (4, 4), (7, 7)]
  expect points([25, 27, 22, 30, 40, 50, 40, 30], 2) == [(2, 2), (5, 5), (7, 7)]
}

test "a dip isn't a peak, though the next dip is lower" {
  index = paced_index(two_dips, Pace.turns(each(2, 3)))
  expect index.find([1, 3, 2], :order) == []

  found = index.find([1, 2], :order)
  expect extents(found) == [(0, 10)]
  expect index.point_positions(found[0]) == [0, 10]
}

test "a reach of 0 or 1 keeps every dip" {
  expect points(two_dips, each(0, 1)) == [(0, 0), (3, 3), (4, 4), (7, 7), (8, 8), (10, 10)]
}

test "of several highs or lows in a row, only the highest or lowest stays" {
  expect points([40, 30, 29, 28, 35, 27, 26, 25, 36, 24, 23], 2) == [(0, 0), (10, 10)]
  expect points([30, 25, 13, 20, 21, 22, 15, 23, 24, 25, 12, 26, 27], 2)
    == [(0, 0), (10, 10), (12, 12)]
}

test "the first and last points stay, though a neighbor outdoes them" {
  prices: List<Int> = [15, 20, 21, 22, 14, 23, 24]
  expect points(prices, 2) == [(0, 0), (4, 4), (6, 6)]
  expect points(prices.reversed(), 2) == [(0, 0), (2, 2), (6, 6)]
}

test "lows that tie for lowest all stay, and join" {
  expect points([30, 25, 14, 20, 21, 22, 15, 23, 24, 25, 14, 26, 27], 2)
    == [(0, 0), (2, 10), (12, 12)]
}

test "a reach counts held points, and stops at the end of its sequence" {
  index = PacedIndex<Int>.new([[1, 4, 3, 3, 3, 6], [9, 0]], Pace.turns(reach: 2))
  expect index.find([0], :order).map(each => (each.sequence, each.start))
    == [(0, 0), (0, 5), (1, 0), (1, 1)]
}

test "an example keeps its wiggles, whatever the index's reach" {
  index = paced_index([1, 2, 3, 7, 6, 5, 4, 5, 6, 9], Pace.turns(reach: 2))
  expect extents(index.find([1, 3, 2, 4], :order)) == [(0, 9)]
}

test "an example of one point is found at every point" {
  index = PacedIndex<Int>.new([[4, 4, 7], [], [5, 5, 5]], each_pace().real())
  expect index.find([8, 8], :order).map(each => (each.sequence, each.start, each.last))
    == [(0, 0, 1), (0, 2, 2), (2, 0, 2)]
}

test "a NaN is reported at its position in what the caller gave" {
  pace = each_pace().real()
  expect PacedIndex<F64>.new([[1.0, 1.0, 2.0, 3.0, nan]], pace) fails UnorderedValue {
    sequence: 0,
    position: 4,
  }

  expect PacedIndex<F64>.new([[1.0]], pace).find([1.0, 1.0, nan], :order) fails :unordered_value(2)
}

test "an empty example is refused at a pace too" {
  index = paced_index([1, 2], each_pace().real())
  expect index.find([], :directions) fails :empty
  expect index.find_with_intervals([]) fails :empty
}

test "any ordered values can be searched at a pace" {
  pace = each_pace_without_reach()
  words = PacedIndex<Text>.new([["pear", "pear", "apple", "fig", "fig"]], pace)
  expect extents(words.find(["a", "b"], :order)) == [(2, 4)]

  // A float's two zeros are equal, so they're one point.
  floats = PacedIndex<F64>.new([[0.0, -0.0, F64.infinity(), F64.infinity()]], pace)
  expect extents(floats.find([1.0, 2.0], :order)) == [(0, 3)]
}
