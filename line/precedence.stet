// Says which tests a candidate may take next, given those that it has passed.

pub const max_tests = 64  // A Mask has a bit for each.

// A test's position in the plan.
pub type TestId = Int where 0 <= it < max_tests

// A set of tests, in which bit n stands for test n.
pub type Mask = u64

pub fn bit(test: TestId) -> Mask { u64(1) << test }

pub fn has(mask: Mask, test: TestId) -> Bool { (mask & bit(test)) != 0 }

// The tests of a line, and what each of them needs a candidate to have passed first.
pub type Precedence { pub readonly needs: List<Mask> } where needs.size <= max_tests
  // There's no dead end: a candidate only runs out of tests to take by passing them all.
  claim every passed: Mask {
    if is_exhausted(@needs, passed) {
      every test in 0..@needs.size { has(passed, test) }
    }
  }

// Says that every test whose prerequisites have been passed has been passed too.
pub spec fn is_exhausted(needs: [Mask], passed: Mask) -> Bool {
  every test in 0..min(needs.size, max_tests) {
    if (needs[test] & ~passed) == 0 { has(passed, test) }
  }
}

// No candidate could ever take this test, as it's in a cycle or comes after one.
pub data Unreachable { test: TestId }

pub fn Precedence.new(take needs: List<Mask>) -> Precedence fails Unreachable {
  require needs.size <= max_tests

  // Each round passes at least one more test, if there's any that can be reached.
  var passed: Mask = 0
  for _ in 0..needs.size {
    invariant every other: Mask {
      if is_exhausted(needs, other) { (passed & ~other) == 0 }
    }

    for test, needed in needs {
      if (needed & ~passed) == 0 { passed |= bit(test) }
    }
  }

  for test in 0..needs.size {
    if not has(passed, test) { fail Unreachable { test } }
  }

  Precedence { needs }
}

pub fn Precedence.is_eligible(self, test: TestId, passed: Mask) -> Bool {
  claim result
    == (test < @needs.size and not has(passed, test) and every other in 0..64 {
      if has(@needs[test], other) { has(passed, other) }
    })

  test < @needs.size and not has(passed, test) and (@needs[test] & ~passed) == 0
}
