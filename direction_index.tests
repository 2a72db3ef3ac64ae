fn starts(values: List<Int>, example: [Int]) -> List<Int> {
  DirectionIndex.new([values]).candidates(example).map(place => Int(place.start)).sorted()
}

test "a key has the first step in its highest bits" {
  expect keys_of([1, 5, 5, 2]) == [0xe400_0000, 0x9000_0000, 0x4000_0000, 0]
}

test "only the places with the example's directions are proposed" {
  values: List<Int> = [1, 2, 2, 3, 4, 4, 0, 7]
  expect starts(values, [10, 20]) == [0, 2, 3, 6]
  expect starts(values, [10, 20, 20]) == [0, 3]
  expect starts(values, [10, 10, 10]) == []
}

test "a single value has no steps, so every place is proposed" {
  expect starts([3, 1, 2], [9]) == [0, 1, 2]
}

test "a long example is looked up by the steps that fit in a key" {
  rising = List.filled_by(20, i => Int(i))
  expect starts(rising, rising) == [0, 1, 2, 3]
}

test "a place names its sequence" {
  sequences: List<List<Int>> = [[2, 1], [], [5, 4, 6]]
  expect DirectionIndex.new(sequences).candidates([0, 1]) == [Place { sequence: 2, start: 1 }]
}

test "an outlier may change one step or two adjacent ones, and no more" {
  sequences: List<List<Int>> = [
    [1, 2, 3, 4, 5],
    [9, 2, 3, 4, 5],
    [1, 2, 2, 0, 5],
    [1, 2, 3, 4, 4],
    [9, 2, 3, 0, 5],
    [9, 8, 7, 6, 7],
  ]

  places = DirectionIndex.new(sequences).candidates([1, 2, 3, 4, 5], allow_outlier: true)
  proposed = places.filter(place => place.start == 0).map(place => Int(place.sequence))
  expect proposed.sorted() == [0, 1, 2, 3]
}

test "the end of a sequence isn't taken for a fall, or for an outlier's step" {
  sequences: List<List<Int>> = [[1, 2, 3, 4], [5, 6], [7]]
  index = DirectionIndex.new(sequences)
  allow_outlier = each(false, true)
  expect index.candidates([4, 3, 2, 1], allow_outlier) == []
  expect index.candidates([1, 2, 3, 4, 5], allow_outlier) == []
}

test "no prefix is looked up twice" (key: u32, steps: StepCount) {
  wanted = prefix(key, steps)
  nearby = nearby_prefixes(wanted, steps)
  expect Set.of(nearby).size == nearby.size and not nearby.has(wanted)
}

// This takes under a second. If each lookup scanned the entries, it would be far over its limit.
test "a lookup doesn't scan the index" {
  set_time_limit(30s)
  index = DirectionIndex.new([List.filled(500_000, 7) + [8]])
  for _ in 0..200_000 {
    expect index.candidates([0, 1]) == [Place { sequence: 0, start: 499_999 }]
  }
}
