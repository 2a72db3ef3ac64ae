// Worked examples, which use the package as its callers do.

import updown { Index, Occurrence, UnorderedValue }

fn index_of(values: [Int]) -> Index<Int> { Index<Int>.new([values.list()]) }

fn starts(found: [Occurrence]) -> List<Int> { found.map(each => Int(each.start)) }

test "overlapping occurrences are all found" {
  expect starts(index_of([1, 5, 2, 6, 3, 7, 4]).find([0, 9, 0], :directions)) == [0, 2, 4]
  expect starts(index_of([4, 4, 4, 4]).find([0, 0], :directions)) == [0, 1, 2]
}

test "an occurrence never runs from one sequence into the next" {
  index = Index<Int>.new([[3, 2], [], [1, 0], [9, 8, 7]])
  expect index.find([2, 1, 0], :directions).map(each => (each.sequence, each.start)) == [(3, 0)]
}

test "an example that's longer than every sequence is found nowhere" {
  expect index_of([2, 1]).find([3, 2, 1], :directions) == []
  expect Index<Int>.new([]).find([1], :directions) == []
}

test "an example of one value is found everywhere" {
  expect starts(index_of([7, 3, 3]).find([0], :directions)) == [0, 1, 2]
}

test "steps past the indexed ones are compared too" {
  rising = List.filled_by(40, i => Int(i))
  expect starts(index_of(rising + [0] + rising).find(rising, :directions)) == [0, 41]
}

test "any ordered values can be searched" {
  words = Index<Text>.new([["pear", "apple", "fig", "date"]])
  expect starts(words.find(["b", "a"], :directions)) == [0, 2]

  versions = Index<(Int, Int)>.new([[(1, 9), (1, 10), (2, 0), (1, 11)]])
  expect starts(versions.find([(0, 0), (0, 1), (0, 0)], :directions)) == [1]
}

test "the two zeros of a float are level, and infinities are ordered" {
  index = Index<F64>.new([[0.0, -0.0, F64.infinity(), F64.infinity()]])
  expect starts(index.find([1.0, 1.0], :directions)) == [0, 2]
}

test "a NaN is refused, wherever it is" {
  nan = 0.0 / 0.0
  expect Index<F64>.new([[1.0], [2.0, 3.0, nan]]) fails UnorderedValue { sequence: 1, position: 2 }
  expect Index<(Int, F64)>.new([[(1, nan)]]) fails UnorderedValue { sequence: 0, position: 0 }
  expect Index<F64>.new([[1.0]]).find([1.0, nan], :directions) fails :unordered_value(1)
}

test "an empty example is refused" { expect index_of([1, 2]).find([], :directions) fails :empty }

test "order mode compares values that aren't neighbors" {
  index = index_of([10, 50, 30, 40, 20])
  expect starts(index.find([1, 3, 2], :order)) == [0]
  expect starts(index.find([2, 3, 1], :order)) == [2]
}

test "in order mode, equal values match only equal values" {
  index = index_of([4, 9, 4, 9, 5, 9, 3])
  expect starts(index.find([1, 2, 1], :order)) == [0]
  expect starts(index.find([1, 3, 2], :order)) == [2]
}

test "order matches are ranked before those that only have the directions" {
  found = index_of([5, 9, 1, 8, 2, 7, 0]).find([1, 3, 2], :directions)
  expect found.map(each => (each.start, each.mode))
    == [(2, :order), (0, :directions), (4, :directions)]
}
