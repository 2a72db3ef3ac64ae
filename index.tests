// A search that verifies too much still gives the right answer, so these look at what it verifies.
// The tests of its answers are in tests/.

// Returns a start for each time that a stretch is verified, by letting every one pass.
fn verified(values: List<Int>, example: [Int], allow_outlier: Bool) -> List<Int> {
  Index<Int>.new([values])
    .search(Pattern.new(example, allow_outlier), (_, _) => Grade { mode: :order, outlier: none })
    .map(each => Int(each.start))
}

test "an outlier's candidates are verified only if an outlier is allowed" {
  values: List<Int> = [1, 2, 3, 4, 3, 2, 1, 0, 5, 6, 7]
  expect verified(values, [1, 2, 3, 4], allow_outlier: false) == [0, 7]
  expect verified(values, [1, 2, 3, 4], allow_outlier: true) == [0, 1, 2, 5, 6, 7]
}

test "a place that's too near the end of its sequence isn't verified" {
  expect verified([4, 3, 2, 1], [3, 2, 1], allow_outlier: false) == [0, 1]

  // A key is too short to rule out the next two places for this example.
  rising = List.filled_by(20, i => Int(i))
  expect verified(rising, rising[..19], allow_outlier: false) == [0, 1]
}

test "a stretch that goes wrong within 16 steps isn't verified" {
  rising = List.filled_by(20, i => Int(i))
  step = each(1..=16)
  var values = copy rising
  values[step] = -1
  expect verified(values, rising, allow_outlier: false) == []
}
