// This takes under a second. If each value scanned its reach, it would be far over its limit.
test "a long reach takes no longer" {
  set_time_limit(30s)
  size = 500_000
  slope = each(-1, 0, 1)
  wiggles = find_wiggles(List.filled_by(size, at => at * slope), Int.max_value())
  expect wiggles.count(is_wiggle => is_wiggle) == if slope == 0 { 0 } else { size - 2 }
}
