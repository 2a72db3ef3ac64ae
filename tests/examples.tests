// Worked examples, which use the package as its callers do.

import updown { Index, Occurrence, UnorderedValue }

fn index_of(values: [Int]) -> Index<Int> { Index<Int>.new([values.list()]) }

fn starts(found: [Occurrence]) -> List<Int> { found.map(each => Int(each.start)) }

test "overlapping occurrences are all found" {
  expect starts(index_of([1, 5, 2, 6, 3, 7, 4]).find([0, 9, 0])) == [0, 2, 4]
  expect starts(index_of([4, 4, 4, 4]).find([0, 0])) == [0, 1, 2]
}

test "an occurrence never runs from one sequence into the next" {
  index = Index<Int>.new([[3, 2], [], [1, 0], [9, 8, 7]])
  expect index.find([2, 1, 0]).map(each => (each.sequence, each.start)) == [(3, 0)]
}

test "an example that's longer than every sequence is found nowhere" {
  expect index_of([2, 1]).find([3, 2, 1]) == []
  expect Index<Int>.new([]).find([1]) == []
}

test "an example of one value is found everywhere" {
  expect starts(index_of([7, 3, 3]).find([0])) == [0, 1, 2]
}

test "steps past the indexed ones are compared too" {
  rising = List.filled_by(40, i => Int(i))
  expect starts(index_of(rising + [0] + rising).find(rising)) == [0, 41]
}

test "any ordered values can be searched" {
  words = Index<Text>.new([["pear", "apple", "fig", "date"]])
  expect starts(words.find(["b", "a"])) == [0, 2]

  versions = Index<(Int, Int)>.new([[(1, 9), (1, 10), (2, 0), (1, 11)]])
  expect starts(versions.find([(0, 0), (0, 1), (0, 0)])) == [1]
}

test "the two zeros of a float are level, and infinities are ordered" {
  index = Index<F64>.new([[0.0, -0.0, F64.infinity(), F64.infinity()]])
  expect starts(index.find([1.0, 1.0])) == [0, 2]
}

test "a NaN is refused, wherever it is" {
  nan = 0.0 / 0.0
  expect Index<F64>.new([[1.0], [2.0, 3.0, nan]]) fails UnorderedValue { sequence: 1, position: 2 }
  expect Index<(Int, F64)>.new([[(1, nan)]]) fails UnorderedValue { sequence: 0, position: 0 }
  expect Index<F64>.new([[1.0]]).find([1.0, nan]) fails :unordered_value(1)
}

test "an empty example is refused" { expect index_of([1, 2]).find([]) fails :empty }
