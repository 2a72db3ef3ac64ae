// Worked examples, which use the package as its callers do.

import updown { Index, Mode, Occurrence, Outlier, RelativeMode, UnorderedValue }
import ./helpers { nan, plain_index }

fn starts(found: [Occurrence]) -> List<Int> { found.map(each => Int(each.start)) }

test "overlapping occurrences are all found" {
  expect starts(plain_index([1, 5, 2, 6, 3, 7, 4]).find([0, 9, 0], :directions)) == [0, 2, 4]
  expect starts(plain_index([4, 4, 4, 4]).find([0, 0], :directions)) == [0, 1, 2]
}

test "an occurrence never runs from one sequence into the next" {
  index = Index<Int>.new([[3, 2], [], [1, 0], [9, 8, 7]])
  expect index.find([2, 1, 0], :directions).map(each => (each.sequence, each.start)) == [(3, 0)]
}

test "an example that's longer than every sequence is found nowhere" {
  expect plain_index([2, 1]).find([3, 2, 1], :directions) == []
  expect Index<Int>.new([]).find([1], :directions) == []
}

test "an example of one value is found everywhere" {
  expect starts(plain_index([7, 3, 3]).find([0], :directions)) == [0, 1, 2]
}

test "steps past the indexed ones are compared too" {
  rising = List.filled_by(40, i => Int(i))
  expect starts(plain_index(rising + [0] + rising).find(rising, :directions)) == [0, 41]
}

test "any ordered values can be searched" {
  words = Index<Text>.new([["pear", "apple", "fig", "date"]])
  expect starts(words.find(["b", "a"], :directions)) == [0, 2]

  versions = Index<(Int, Int)>.new([[(1, 9), (1, 10), (2, 0), (1, 11)]])
  expect starts(versions.find([(0, 0), (0, 1), (0, 0)], :directions)) == [1]
}

test "the two zeros of a float are level, and infinities are ordered" {
  index = Index<F64>.new([[0.0, -0.0, F64.infinity(), F64.infinity()]])
  expect starts(index.find([1.0, 1.0], :directions)) == [0, 2]
}

test "a NaN is refused, wherever it is" {
  expect Index<F64>.new([[1.0], [2.0, 3.0, nan]]) fails UnorderedValue { sequence: 1, position: 2 }
  expect Index<(Int, F64)>.new([[(1, nan)]]) fails UnorderedValue { sequence: 0, position: 0 }
  expect Index<F64>.new([[1.0]]).find([1.0, nan], :directions) fails :unordered_value(1)
}

data Reading { day: Int, level: F32 }
Reading is Ordered

test "a NaN is refused inside a list, a record or a shared value" {
  expect Index<List<F64>>.new([[[1.0], [2.0, nan]]]) fails UnorderedValue { position: 1, .. }
  expect Index<Reading>.new([[Reading { day: 1, level: F32(nan) }]]) fails UnorderedValue { .. }
  expect Index<Frozen<F64>>.new([[Frozen.of(nan)]]) fails UnorderedValue { .. }
}

test "a mode that's chosen at run time can be checked before it's given to find" {
  expect Mode.all.filter(mode => RelativeMode.of(mode) is not none) == [:directions, :order]
}

test "an empty example is refused" {
  expect plain_index([1, 2]).find([], :directions) fails :empty
  expect plain_index([1, 2]).find_with_intervals([]) fails :empty
}

// What a caller would print if it couldn't make this search.
fn complaint(sequences: List<List<F64>>, example: [F64]) -> Text? {
  _ = Index<F64>.new(sequences).find(example, :order) catch e { return "{e}" }
  none
}

test "a failure's text says what's wrong, and where it first is" {
  expect complaint([[1.0], [2.0, 3.0, nan, nan], [nan]], [1.0])
    == "value 2 of sequence 1 can't be ordered"
  expect complaint([[1.0]], [1.0, 2.0, 3.0, nan, nan]) == "value 3 of the example can't be ordered"
  expect complaint([[1.0]], []) == "the example is empty"
  expect complaint([[1.0]], [1.0]) is none
}

test "order mode compares values that aren't neighbors" {
  index = plain_index([10, 50, 30, 40, 20])
  expect starts(index.find([1, 3, 2], :order)) == [0]
  expect starts(index.find([2, 3, 1], :order)) == [2]
}

test "in order mode, equal values match only equal values" {
  index = plain_index([4, 9, 4, 9, 5, 9, 3])
  expect starts(index.find([1, 2, 1], :order)) == [0]
  expect starts(index.find([1, 3, 2], :order)) == [2]
}

test "order matches are ranked before those that only have the directions" {
  found = plain_index([5, 9, 1, 8, 2, 7, 0]).find([1, 3, 2], :directions)
  expect found.map(each => (each.start, each.mode))
    == [(2, :order), (0, :directions), (4, :directions)]
}

test "interval mode finds a melody in another key, and not at another scale" {
  index = plain_index([60, 64, 62, 10, 18, 14, 67, 71, 69])
  expect starts(index.find_with_intervals([0, 4, 2])) == [0, 6]
}

test "intervals rank above order, and order above directions" {
  found = plain_index([5, 9, 1, 8, 2, 6, 4]).find_with_intervals([0, 4, 2], :directions)
  expect found.map(each => (each.start, each.mode))
    == [(4, :intervals), (2, :order), (0, :directions)]
}

test "find doesn't promote a transposition" {
  expect plain_index([2, 6, 4]).find([0, 4, 2], :order).map(each => each.mode) == [:order]
}

test "intervals neither overflow nor wrap" {
  (low, high) = (Int.min_value(), Int.max_value())
  index = plain_index([low, high, low, high - 1])
  expect starts(index.find_with_intervals([low, high])) == [0]
  expect starts(index.find_with_intervals([low + 1, high])) == [2]
  expect starts(index.find_with_intervals([0, 1])) == []
}

type Note = u8 where it <= 127

test "unsigned and ranged integers have intervals too" {
  notes = Index<Note>.new([[127, 0, 72, 60]])
  expect starts(notes.find_with_intervals([12, 0])) == [2]

  top = u64.max_value()
  expect starts(Index<u64>.new([[top, 0, 1]]).find_with_intervals([top - 1, top])) == [1]
}

fn outliers(found: [Occurrence]) -> List<Outlier?> { found.map(each => each.outlier) }

test "a wrong note is named, wherever it is" {
  tune: List<Int> = [0, 2, 4, 5, 7]
  offset = each(0..5)
  var played = tune.map(note => note + 60)
  played[offset] += 20
  index = plain_index(played)
  expect index.find_with_intervals(tune) == []
  expect outliers(index.find_with_intervals(tune, allow_outlier: true)) == [Outlier { offset }]
}

test "the right value for an outlier may be outside its type's range" {
  found = Index<u8>.new([[250, 255, 0]]).find_with_intervals([0, 5, 10], allow_outlier: true)
  expect outliers(found) == [Outlier { offset: 2 }]

  wide = plain_index([2, 0]).find_with_intervals([Int.min_value() + 5, 3], allow_outlier: true)
  expect outliers(wide) == [Outlier { offset: 0, other_offset: 1 }]
}

test "two wrong values are too many" {
  expect plain_index([9, 2, 3, 4, 0]).find([1, 2, 3, 4, 5], :order, allow_outlier: true) == []
}

test "both are named when either of two values could be the outlier" {
  found = plain_index([1, 3, 2, 4]).find([1, 2, 3, 4], :order, allow_outlier: true)
  expect outliers(found) == [Outlier { offset: 1, other_offset: 2 }]
}

test "the positions that are blamed are those of the mode that's named" {
  index = plain_index([0, 25, 20, 30])
  by_order = index.find([0, 10, 20, 30], :order, allow_outlier: true)
  expect outliers(by_order) == [Outlier { offset: 1, other_offset: 2 }]
  expect index.find_with_intervals([0, 10, 20, 30], :order, allow_outlier: true)
    == [Occurrence { sequence: 0, start: 0, mode: :intervals, outlier: Outlier { offset: 1 } }]
}

test "a broken tie counts as an outlier" {
  found = plain_index([5, 8, 5, 9, 6]).find([1, 2, 1, 3, 1], :order, allow_outlier: true)
  expect outliers(found) == [Outlier { offset: 4 }]
}

test "among directions, an outlier is one value that another could replace" {
  index = Index<Int>.new([[5, 6, 1, 2], [5, 9, 6, 8], [1, 9, 0, 8]])
  expect index.find([1, 2, 3, 4], :directions, allow_outlier: true).map(each => each.sequence)
    == [1]

  // A valley where the peak should be turns two steps around.
  found = plain_index([7, 6, 0, 2, 9]).find([2, 1, 5, 3, 4], :directions, allow_outlier: true)
  expect found
    == [Occurrence { sequence: 0, start: 0, mode: :directions, outlier: Outlier { offset: 2 } }]
}

test "an exact match in a loose mode ranks above a strict one with an outlier" {
  index = Index<Int>.new([[0, 4, 2, 1], [0, 4, -1, 6], [0, 4, 2, 6]])
  found = index.find_with_intervals([0, 4, 2, 6], :directions, allow_outlier: true)
  expect found.map(each => (each.sequence, each.mode))
    == [(2, :intervals), (1, :directions), (0, :intervals)]
  expect outliers(found) == [none, none, Outlier { offset: 3 }]
}
