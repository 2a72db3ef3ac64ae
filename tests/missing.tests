// Worked examples of sequences with missing values, which use the package as its callers do.

import updown { Index, Outlier, Pace, PacedIndex, PacedOccurrence, UnorderedValue }
import ./helpers { each_pace, each_pace_without_reach, extents, index_allowing_missing, nan }

test "a note is held across a gap, and its sequence reads back as it was given" {
  sung: List<F64> = [60.0, nan, 62.0, nan, nan, 62.0, 64.0]
  index = index_allowing_missing(sung, Pace.held())
  found = index.find([1.0, 2.0, 3.0], :order)
  expect found
    == [PacedOccurrence { sequence: 0, start: 0, last: 6, pace: Pace.held(), mode: :order }]
  expect index.point_positions(found[0]) == [0, 2, 6]
  expect index.sequences[0].map(value => value.bits()) == sung.map(value => value.bits())
}

test "a head and shoulders is found across missing days" {
  prices = [10.0, 12.0, 15.0, nan, 13.0, 16.0, nan, 20.0, 17.0, 14.0, nan, 17.0, 11.0, 9.0]
  index = index_allowing_missing(prices, Pace.turns())
  found = index.find([2.0, 5.0, 3.0, 7.0, 4.0, 6.0, 1.0], :order)
  expect extents(found) == [(0, 13)]
  expect index.point_positions(found[0]) == [0, 2, 4, 7, 9, 11, 13]
}

test "a gap doesn't use up the outlier" {
  index = index_allowing_missing([1.0, nan, 2.0, nan, 9.0, 4.0, 5.0], Pace.held())
  rising = [1.0, 2.0, 3.0, 4.0, 5.0]
  outlier = Outlier { offset: 4 }
  expect index.find(rising, :order, allow_outlier: true) == [
    PacedOccurrence { sequence: 0, start: 0, last: 6, pace: Pace.held(), mode: :order, outlier },
  ]
  expect index.find(rising, :order) == []
}

test "a gap doesn't use up the reach" {
  prices = [1.0, 4.0, nan, nan, nan, 3.0, 6.0, 9.0, 7.0, 8.0, 5.0, 2.0]
  index = index_allowing_missing(prices, Pace.turns(reach: 2))
  found = index.find([1.0, 3.0, 2.0], :order)
  expect extents(found) == [(0, 11)]
  expect index.point_positions(found[0]) == [0, 7, 11]
}

test "a dip after a gap isn't a peak" {
  prices = [10.0, 20.0, 21.0, 22.0, nan, 15.0, 23.0, 24.0, 25.0, 14.0, 26.0, 27.0, nan]
  index = index_allowing_missing(prices, Pace.turns(reach: 2))
  found = index.find([1.0, 2.0], :order)
  expect extents(found) == [(0, 11)]
  expect index.point_positions(found[0]) == [0, 11]
}

test "a sequence with no known value has no points, and nothing carries over into it" {
  sequences: List<List<F64>> = [[1.0, 2.0], [nan, nan], [3.0, nan, 3.0]]
  index = PacedIndex<F64>.new(sequences, each_pace().real(), allow_missing: true)
  expect index.find([8.0], :order).map(each => (each.sequence, each.start, each.last))
    == [(0, 0, 0), (0, 1, 1), (2, 0, 2)]
}

test "an infinity isn't missing, and a NaN in the example is still refused" {
  index = index_allowing_missing([1.0, nan, F64.infinity(), 2.0], each_pace_without_reach())
  found = index.find([1.0, 3.0, 2.0], :order)
  expect extents(found) == [(0, 3)]
  expect index.point_positions(found[0]) == [0, 2, 3]
  expect index.find([1.0, nan, 2.0], :order) fails :unordered_value(1)
}

test "a NaN in a sequence is refused unless missing values are allowed" {
  sung: List<F64> = [60.0, nan, 62.0, nan, nan, 62.0, 64.0]
  expect PacedIndex<F64>.new([sung], each_pace().real()) fails UnorderedValue {
    sequence: 0,
    position: 1,
  }

  expect Index<F64>.new([sung]) fails UnorderedValue { sequence: 0, position: 1 }
}

test "a result starts and ends on known values" {
  index = index_allowing_missing(
    [nan, nan, 1.0, nan, 3.0, nan, 3.0, nan, 2.0, nan],
    each_pace_without_reach(),
  )
  expect extents(index.find([8.0], :order)) == [(2, 2), (4, 6), (8, 8)]

  found = index.find([1.0, 3.0, 2.0], :order)
  expect extents(found) == [(2, 8)]
  expect index.point_positions(found[0]) == [2, 4, 8]
}

test "a wrong first note is blamed, and not the gap before it" {
  index = index_allowing_missing([nan, nan, 9.0, 2.0, 3.0, 4.0], Pace.held())
  outlier = Outlier { offset: 0 }
  expect index.find([1.0, 2.0, 3.0, 4.0], :order, allow_outlier: true) == [
    PacedOccurrence { sequence: 0, start: 2, last: 5, pace: Pace.held(), mode: :order, outlier },
  ]
}

test "both offsets of an outlier lead across gaps to known values" {
  index = index_allowing_missing([1.0, nan, 3.0, 3.0, nan, 2.0, nan, 4.0, nan], Pace.held())
  found = index.find([1.0, 2.0, 3.0, 4.0], :order, allow_outlier: true)
  outlier = Outlier { offset: 2, other_offset: 5 }
  expect found == [
    PacedOccurrence { sequence: 0, start: 0, last: 7, pace: Pace.held(), mode: :order, outlier },
  ]
  expect index.point_positions(found[0]) == [0, 2, 5, 7]
}

fn rises_across<T: Ordered + Owned + Copy>(
  pace: Pace,
  low: T,
  gap: T,
  high: T,
) -> List<(Int, Int)> {
  index = PacedIndex<T>.new([[gap, low, gap, high, gap]], pace, allow_missing: true)
  extents(index.find([low, high], :order))
}

test "any NaN is missing, and so is a value that holds one" {
  pace = each_pace().real()
  expect rises_across<F64>(pace, -F64.infinity(), F64.from_bits(u64.max_value()), 0.0) == [(1, 3)]
  expect rises_across<F32>(pace, 1.0, 0.0 / 0.0, 2.0) == [(1, 3)]
  expect rises_across<(Int, F64)>(pace, (1, 0.0), (9, nan), (2, 0.0)) == [(1, 3)]
  expect rises_across<List<F64>>(pace, [1.0], [9.0, nan], [2.0]) == [(1, 3)]
}
