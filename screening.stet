// Screens candidates through pass-or-fail tests on several cores, in whichever order is currently
// rejecting the most for the least work.

pub module

import ./line/precedence { Mask, Precedence, Unreachable, bit }

pub const max_tests = precedence.max_tests

// The tests that a candidate has to pass, and the order that some of them have to come in. A Test
// is whatever you name your tests by, such as a variant or a Text.
pub type Plan<Test: Copy + Owned> { pub readonly tests: List<Test>, precedence: Precedence }

// Requires that no candidate takes `then` until it has passed `first`.
pub data Rule<Test: Copy + Owned> { first: Test, then: Test }

// Why a plan was refused. Apart from the count in `too_many_tests`, each number is a position in
// the list of tests or of rules.
pub type PlanError =
  | too_many_tests(Int)
  | repeated_test(Int)
  | rule_with_unknown_test(Int)
  | test_behind_cycle(Int)

PlanError is Shown {
  fn text(self) -> Text {
    match self {
      :too_many_tests(count) => "there are {count} tests, and a plan can have at most {max_tests}"
      :repeated_test(at) => "the test at position {at} repeats an earlier one"
      :rule_with_unknown_test(at) => "the rule at position {at} names a test that isn't listed"
      :test_behind_cycle(at) => "a cycle in the rules blocks the test at position {at}"
    }
  }
}

pub fn Plan.new<Test: Copy + Owned + Equal>(tests: [Test], rules: [Rule<Test>] = []) -> Plan<Test>
    fails PlanError {
  if tests.size > max_tests { fail :too_many_tests(tests.size) }
  for at, test in tests {
    if tests[..at].has(test) { fail :repeated_test(at) }
  }

  var needs = List<Mask>.filled(tests.size, 0)
  for at, rule in rules {
    first = tests.find(rule.first) else fail :rule_with_unknown_test(at)
    then = tests.find(rule.then) else fail :rule_with_unknown_test(at)
    needs[then] |= bit(first)
  }

  Plan {
    tests: copy tests,
    precedence: Precedence.new(needs) catch Unreachable { test } { fail :test_behind_cycle(test) },
  }
}
