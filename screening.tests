import ./helpers/candidates { numbers }
import ./helpers/runs { message_of }

fn before(first: Int, then: Int) -> Rule<Int> { Rule { first, then } }

test "a plan says what's wrong with its tests or its rules" {
  expect Plan.new(numbers(64)) succeeds
  expect Plan.new(numbers(65)) fails :too_many_tests(65)
  expect Plan.new([7, 8, 7]) fails :repeated_test(2)
  expect Plan.new([7, 8], [before(7, 8), before(9, 8)]) fails :rule_with_unknown_test(1)
  expect Plan.new([7, 8], [before(7, 9)]) fails :rule_with_unknown_test(0)
  expect Plan.new([7, 8], [before(8, 8)]) fails :test_behind_cycle(1)
  expect Plan.new([7, 8, 9], [before(8, 9), before(9, 8)]) fails :test_behind_cycle(1)
}

test "a rule may be repeated, and may go against the order of the list" {
  plan = Plan.new([7, 8, 9], [before(9, 7), before(8, 7), before(9, 7)])
  expect plan.precedence.needs == [0b110, 0, 0]
}

test "a refused plan has a message" {
  expect "{PlanError.too_many_tests(65)}" == "there are 65 tests, and a plan can have at most 64"
  expect "{PlanError.test_behind_cycle(1)}" == "a cycle in the rules blocks the test at position 1"
  expect message_of(() => { _ = Plan.new([7, 8, 7]) })
    == "the test at position 2 repeats an earlier one"
  expect message_of(() => { _ = Plan.new([7, 8], [before(7, 9)]) })
    == "the rule at position 0 names a test that isn't listed"
}

test "the capacity is the caller's, or else a batch for each test and two for each worker" {
  many = 1_000_000
  expect Options {}.limits(5, 4, many) == Limits { batch_size: 16_384, capacity: 13 * 16_384 }
  expect Options { capacity: 70_000 }.limits(5, 4, many)
    == Limits { batch_size: 16_384, capacity: 70_000 }
  expect Options { batch_size: 1 << 56 }.limits(64, 1, 9) == Limits { batch_size: 9, capacity: 9 }
}

test "batches shrink until there's room, and there are candidates, for every worker" {
  expect Options { capacity: 5000 }.limits(5, 4, 1_000_000)
    == Limits { batch_size: 1250, capacity: 5000 }
  expect Options { capacity: 7 }.limits(5, 1, 1_000_000) == Limits { batch_size: 7, capacity: 7 }
  expect Options { batch_size: 1 << 56 }.limits(64, 256, 9) == Limits { batch_size: 1, capacity: 9 }
}
