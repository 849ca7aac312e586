import random
import ./choices { Choices }
import ./model
import ./paths { with_indirect_needs }

fn Policy.preferred_order(self) -> List<u8> { Choices.new(self).preferred_order(self) }

fn Policy.record_thousand(edit self, test: TestId, rejected: Int, nanos_each: Int) {
  @record([Measurement { test, tally: Tally { tested: 1000, rejected, nanos: 1000 * nanos_each } }])
}

// Test 0 is the cheapest and test 1 is the strictest, but test 2 has the lowest cost per rejection.
fn measured(take needs: List<Mask>, look_ahead: Bool = false) -> Policy {
  var policy = Policy.new(Precedence.new(needs), look_ahead)
  policy.record_thousand(0, 10, 1)
  policy.record_thousand(1, 990, 50)
  policy.record_thousand(2, 500, 5)
  policy
}

test "the best test is neither the cheapest nor the strictest" {
  policy = measured([0, 0, 0])
  expect policy.best_test(0b000) == 2
  expect policy.best_test(0b100) == 1
  expect policy.best_test(0b110) == 0
  expect policy.best_test(0b111) is none
}

test "the best test waits for its prerequisite" {
  policy = measured([0, 0, 0b001])
  expect policy.best_test(0b000) == 1
  expect policy.best_test(0b010) == 0
  expect policy.best_test(0b001) == 2
  expect policy.preferred_order() == [1, 0, 2]
}

test "tests that have never run come first, in the plan's order" {
  var policy = Policy.new(Precedence.new([0, 0, 0]))
  expect policy.best_test(0) == 0
  policy.record_thousand(0, 1000, 1)
  expect policy.best_test(0) == 1
}

test "a test that stops rejecting loses its place" {
  var policy = measured([0, 0, 0])
  for _ in 0..30 { policy.record_thousand(2, 0, 5) }
  expect policy.best_test(0) == 1
}

test "looking ahead, the best test brings its prerequisite forward" {
  expect measured([0, 0, 0b001], look_ahead: true).preferred_order() == [0, 2, 1]
}

test "a path is as hopeful as its tests are, if they have never run" {
  var policy = Policy.new(Precedence.new([0, 0, 0b010]), look_ahead: true)
  expect policy.preferred_order() == [0, 1, 2]

  // Test 2 is taken to reject everyone for nothing, so its path costs what test 1 does.
  policy.record_thousand(0, 1000, 11)
  policy.record_thousand(1, 0, 10)
  expect policy.choose(0) == Choice { test: 1, cost: 10.0 }
}

// Some tests never run, and some have the same measurements as others.
fn Policy.record_at_random(edit self, seed: u32) {
  var rng = random.new(seed)
  for _ in 0..rng.below(6 * @gauges.size) {
    tested = [1, 3, 1000][rng.below(3)]
    rejected = [0, tested, rng.below(tested), rng.below(tested) / 20][rng.below(4)]
    nanos = tested * [10, rng.below(100), rng.below(1_000_000)][rng.below(3)]
    @record([
      Measurement { test: rng.below(@gauges.size), tally: Tally { tested, rejected, nanos } },
    ])
  }
}

test "looking ahead agrees with the slow model, whatever has been passed" (seed: u32) {
  var rng = random.new(seed)
  count = [2, 4, 7, 12, 20, 64][rng.below(6)]

  // Rules only go forward in this order, so a candidate may have passed any of its beginnings.
  var order = List.filled_by(count, test => test), needs = List<Mask>.filled(count, 0)
  rng.shuffle(edit order)
  for _ in 0..rng.below(2 * count) {
    then = rng.between(1, count - 1)
    needs[order[then]] |= bit(order[rng.below(then)])
  }

  var policy = Policy.new(Precedence.new(needs), look_ahead: true), passed: Mask = 0
  policy.record_at_random(seed)
  for at, next in order {
    expect policy.best_test(passed) is some(test)
      and model.starts_a_best_path(policy, test, order[..at])
    passed |= bit(next)
  }

  expect policy.best_test(passed) is none
}

test "looking ahead agrees with the slow model, even on tests that were passed out of order" (
  seed: u32,
  passed: u8,
) {
  var rng = random.new(seed)
  needs = List.filled_by(9, test => if test > 0 { bit(rng.below(test)) } else { 0 })
  var policy = Policy.new(with_indirect_needs(Precedence.new(needs)), look_ahead: true)
  policy.record_at_random(seed)
  earlier = List.filled_by(8, test => test).filter(test => has(passed, test))
  expect policy.best_test(passed) is some(test) and model.starts_a_best_path(policy, test, earlier)
}

test "with no rules, looking ahead changes no choice, even in a tie" (seed: u32, passed: u8) {
  precedence = Precedence.new(List.filled(8, 0))
  var on = Policy.new(precedence, look_ahead: true), off = Policy.new(precedence)
  on.record_at_random(seed)
  off.record_at_random(seed)
  expect on.choose(passed) == off.choose(passed)
}
