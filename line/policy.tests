fn Policy.record_thousand(edit self, test: TestId, rejected: Int, nanos_each: Int) {
  @record([Measurement { test, tally: Tally { tested: 1000, rejected, nanos: 1000 * nanos_each } }])
}

// Test 0 is the cheapest and test 1 is the strictest, but test 2 has the lowest cost per rejection.
fn measured(take needs: List<Mask>) -> Policy {
  var policy = Policy.new(Precedence.new(needs))
  policy.record_thousand(0, 10, 1)
  policy.record_thousand(1, 990, 50)
  policy.record_thousand(2, 500, 5)
  policy
}

test "the best test is neither the cheapest nor the strictest" {
  policy = measured([0, 0, 0])
  expect policy.best_test(0b000) == 2
  expect policy.best_test(0b100) == 1
  expect policy.best_test(0b110) == 0
  expect policy.best_test(0b111) is none
}

test "the best test waits for its prerequisite" {
  policy = measured([0, 0, 0b001])
  expect policy.best_test(0b000) == 1
  expect policy.best_test(0b010) == 0
  expect policy.best_test(0b001) == 2
  expect policy.preferred_order() == [1, 0, 2]
}

test "tests that have never run come first, in the plan's order" {
  var policy = Policy.new(Precedence.new([0, 0, 0]))
  expect policy.best_test(0) == 0
  policy.record_thousand(0, 1000, 1)
  expect policy.best_test(0) == 1
}

test "a test that stops rejecting loses its place" {
  var policy = measured([0, 0, 0])
  for _ in 0..30 { policy.record_thousand(2, 0, 5) }
  expect policy.best_test(0) == 1
}
