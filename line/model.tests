// The rule for looking ahead, as NOTES.md words it, with no thought for speed. It takes only the
// rules and each test's estimates from a policy.

import ../helpers/candidates { numbers }
import ./policy { Policy }
import ./precedence { Mask, bit, has }

// Says that this is the first test of a path whose cost is the lowest, apart from rounding.
pub fn starts_a_best_path(policy: Policy, test: Int, passed: [Int]) -> Bool {
  paths = numbers(policy.gauges.size)
    .filter(goal => not passed.has(goal))
    .map(goal => in_order(policy, path_to(policy, goal, passed)))
  lowest = paths.map(path => cost_per_rejection(policy, path)).min() else return false
  paths.any(path => path[0] == test and cost_per_rejection(policy, path) <= lowest * (1.0 + 1e-9))
}

fn path_to(policy: Policy, goal: Int, passed: [Int]) -> List<Int> {
  var path: List<Int> = [goal], at = 0
  while at < path.size {
    for test in 0..policy.gauges.size {
      if has(policy.precedence.needs[path[at]], test) { path.push_unique(test) }
    }

    at += 1
  }

  // With a record, a test may have been passed while its own prerequisites haven't.
  path.filter(test => not passed.has(test))
}

// Orders just these tests, by the rule that doesn't look ahead.
fn in_order(policy: Policy, tests: [Int]) -> List<Int> {
  var order = List<Int>(), left: Mask = 0
  for test in tests { left |= bit(test) }
  while policy.best_alone(~left) is some(test) {
    order.push(test)
    left &= ~bit(test)
  }

  order
}

fn cost_per_rejection(policy: Policy, path: [Int]) -> F64 {
  var nanos = 0.0, rejected = 0.0
  for test in path {
    reaching = 1.0 - rejected
    nanos += reaching * policy.gauges[test].assumed_nanos()
    rejected += reaching * policy.gauges[test].rejection_rate()
  }

  nanos / rejected
}
