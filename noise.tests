// Each takes under a second. If a value scanned its reach or its row, it would be far too slow.
test "a long reach takes no longer" {
  set_time_limit(30s)
  size = 500_000
  slope = each(-1, 0, 1)
  is_noise = find_noise(List.filled_by(size, at => at * slope), Int.max_value())
  expect is_noise.count(flag => flag) == if slope == 0 { 0 } else { size - 2 }
}

test "nor does a long row of lows or highs" {
  set_time_limit(30s)
  size = 500_000
  sign = each(-1, 1)

  // A steady rise, with a dip on every fourth day that's deeper than the one before.
  values = List.filled_by(size + 3, at => sign * if at % 4 == 0 { -at } else { at })
  is_noise = find_noise(values, 2)
  expect is_noise.count(flag => not flag) == 3
}
