// Says which tests a candidate may take next, given those that it has passed.

pub const max_tests = 64  // A Mask has a bit for each.

// A test's position in the plan.
pub type TestId = Int where 0 <= it < max_tests

// A set of tests, in which bit n stands for test n.
pub type Mask = u64

pub fn bit(test: TestId) -> Mask { u64(1) << test }

pub fn has(mask: Mask, test: TestId) -> Bool { (mask & bit(test)) != 0 }

// The tests of a line, and what each of them needs a candidate to have passed first.
pub type Precedence { pub readonly needs: List<Mask> } where needs.size <= max_tests
  // There's no dead end: a candidate only runs out of tests to take by passing them all.
  claim every passed: Mask {
    if is_exhausted(@needs, passed) {
      every test in 0..@needs.size { has(passed, test) }
    }
  }

// Says that every test whose prerequisites have been passed has been passed too.
pub spec fn is_exhausted(needs: [Mask], passed: Mask) -> Bool {
  every test in 0..min(needs.size, max_tests) {
    if (needs[test] & ~passed) == 0 { has(passed, test) }
  }
}

// No candidate could ever take this test, as it's in a cycle or comes after one.
pub data Unreachable { test: TestId }

pub fn Precedence.new(take needs: List<Mask>) -> Precedence fails Unreachable {
  require needs.size <= max_tests

  claim if succeeds { result.needs == needs }

  // It only refuses a test that some candidate could run out of tests without taking.
  claim if fails Unreachable { test } {
    test < needs.size and any stuck: Mask { is_exhausted(needs, stuck) and not has(stuck, test) }
  }

  // Each round passes at least one more test, if there's any that can be reached.
  var passed: Mask = 0
  for round in 0..needs.size {
    invariant is_exhausted(needs, passed) or count_passed(passed, needs.size) >= round

    spec before = passed
    for test, needed in needs {
      invariant every other: Mask {
        if is_exhausted(needs, other) { (passed & ~other) == 0 }
      }

      invariant if is_exhausted(needs, before) { passed == before }
      invariant count_passed(passed, needs.size) > count_passed(before, needs.size)
        or (passed == before and is_exhausted(needs[..test], passed))

      proof passing_one_more(passed, test, needs.size)
      if (needed & ~passed) == 0 { passed |= bit(test) }
    }
  }

  for test in 0..needs.size {
    if not has(passed, test) { fail Unreachable { test } }
  }

  Precedence { needs }
}

// How many of the first `count` tests are in the mask.
pub spec fn count_passed(passed: Mask, count: Int) -> Int {
  require 0 <= count <= max_tests

  claim 0 <= result <= count and (passed != 0 or result == 0)
  claim if result == count {
    every test in 0..count { has(passed, test) }
  }

  if count == 0 {
    0
  } else {
    count_passed(passed, count - 1) + Int(has(passed, count - 1))
  }
}

pub proof fn passing_one_more(passed: Mask, test: TestId, count: Int) {
  require 0 <= count <= max_tests

  claim count_passed(passed | bit(test), count)
    == count_passed(passed, count) + Int(test < count and not has(passed, test))
}

pub fn Precedence.is_eligible(self, test: TestId, passed: Mask) -> Bool {
  claim result
    == (test < @needs.size and not has(passed, test) and every other in 0..64 {
      if has(@needs[test], other) { has(passed, other) }
    })

  test < @needs.size and not has(passed, test) and (@needs[test] & ~passed) == 0
}
