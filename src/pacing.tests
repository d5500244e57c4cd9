import unix { FakeProcess }

with Process = FakeProcess.new()

// Asking for a higher one would keep every builder from starting.
test "many builders get a lower priority than the planner, and none gets a higher one" {
  (own, count, expected) = each((0, 9, 0), (0, 50, 5), (0, 500, 19), (-5, 3, -5), (15, 100, 19))
  Process.niceness = own
  expect priority_for(count) == i8(expected)
}

test "the search gets three quarters of the time, or less if many builders share each core" {
  (cores, count, expected) = each((4, 200, 45s), (1, 200, 45s), (1, 2000, 40s), (1, 9000, 0s))
  Process.processors = cores
  expect search_time(count, 1m) == expected
}
