// Says which tests a candidate may take next, given those that it has passed.

pub const max_tests = 64  // A Mask has a bit for each.

// A test's position in the plan.
pub type TestId = Int where 0 <= it < max_tests

// A set of tests, in which bit n stands for test n.
pub type Mask = u64

pub fn bit(test: TestId) -> Mask { u64(1) << test }

pub fn has(mask: Mask, test: TestId) -> Bool { (mask & bit(test)) != 0 }

// The tests of a line, and what each of them needs a candidate to have passed first. It has no
// cycles.
pub type Precedence { pub readonly needs: List<Mask> } where needs.size <= max_tests

// No candidate could ever take this test, as it's in a cycle or comes after one.
pub data Unreachable { test: TestId }

pub fn Precedence.new(take needs: List<Mask>) -> Precedence fails Unreachable {
  require needs.size <= max_tests

  // Each round passes at least one more test, if there's any that can be reached.
  var passed: Mask = 0
  for _ in 0..needs.size {
    for test, needed in needs {
      if (needed & ~passed) == 0 { passed |= bit(test) }
    }
  }

  for test in 0..needs.size {
    if not has(passed, test) { fail Unreachable { test } }
  }

  Precedence { needs }
}

pub fn Precedence.is_eligible(self, test: TestId, passed: Mask) -> Bool {
  test < @needs.size and not has(passed, test) and (@needs[test] & ~passed) == 0
}
