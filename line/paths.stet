// Says which tests are on the path to each test: that test, and its prerequisites, direct or
// indirect.

import ./precedence { Mask, Precedence, TestId, bit, has, max_tests }

pub type Paths {
  // For each test, the tests on its path.
  pub readonly to: List<Mask>,
  // For each test, the tests whose paths it's on.
  pub readonly through: List<Mask>,
  // For each test, those that have it as a direct prerequisite.
  pub readonly needed_by: List<Mask>,
} where to.size <= max_tests, through.size == to.size, needed_by.size == to.size

pub spec fn Paths.are_those_of(self, needs: [Mask]) -> Bool {
  @to.size == needs.size
    and (every goal, path in @to { is_path_to(goal, path, needs) })
    and every test in 0..needs.size {
      every other in 0..max_tests {
        has(@through[test], other) == (other < needs.size and has(@to[other], test))
          and has(@needed_by[test], other) == (other < needs.size and has(needs[other], test))
      }
    }
}

// Says that this is the smallest set that has the goal, and every prerequisite of its own tests.
spec fn is_path_to(goal: TestId, path: Mask, needs: [Mask]) -> Bool {
  has(path, goal) and is_complete(path, needs) and has_no_spare(goal, path, needs)
}

spec fn is_complete(set: Mask, needs: [Mask]) -> Bool {
  every test in 0..min(needs.size, max_tests) {
    if has(set, test) { (needs[test] & ~set) == 0 }
  }
}

spec fn has_no_spare(goal: TestId, path: Mask, needs: [Mask]) -> Bool {
  opaque

  every set: Mask {
    if has(set, goal) and is_complete(set, needs) { (path & ~set) == 0 }
  }
}

pub fn Paths.new(needs: [Mask]) -> Paths {
  require needs.size <= max_tests

  claim result.are_those_of(needs)

  to = List.filled_by(needs.size, test => path_to(test, needs))
  through = List.filled_by(needs.size, test => sets_with(test, to))
  Paths { to, through, needed_by: List.filled_by(needs.size, test => sets_with(test, needs)) }
}

// Says that one test is a direct or indirect prerequisite of another.
pub spec fn is_prerequisite(first: TestId, then: TestId, needs: [Mask]) -> Bool {
  opaque

  first != then and every set: Mask {
    if has(set, then) and is_complete(set, needs) { has(set, first) }
  }
}

pub spec fn are_all_needs_of(needs: [Mask], direct: [Mask]) -> Bool {
  needs.size == direct.size and needs.size <= max_tests and every then, needed in needs {
    every first in 0..max_tests { has(needed, first) == is_prerequisite(first, then, direct) }
  }
}

// Makes each test need its indirect prerequisites too. In a fresh run, a candidate that has passed
// the direct ones has passed those. In a record it may not have, after a new rule or a forgotten
// test.
pub fn with_indirect_needs(precedence: Precedence) -> Precedence {
  claim are_all_needs_of(result.needs, precedence.needs)

  direct = precedence.needs
  needs = List.filled_by(direct.size, test => prerequisites(test, direct))
  Precedence.new(needs) catch _ { panic("indirect prerequisites make no new cycle") }
}

fn prerequisites(test: TestId, needs: [Mask]) -> Mask {
  claim every first in 0..max_tests { has(result, first) == is_prerequisite(first, test, needs) }

  path_to(test, needs) & ~bit(test)
}

fn path_to(goal: TestId, needs: [Mask]) -> Mask {
  require needs.size <= max_tests

  claim terminates
  claim is_path_to(goal, result, needs)

  var path = bit(goal)
  loop {
    invariant has(path, goal) and has_no_spare(goal, path, needs)
    decreases u64.max_value() - path

    before = path
    for test, needed in needs {
      invariant (before & ~path) == 0 and has_no_spare(goal, path, needs)
      invariant if path == before { is_complete(path, needs[..test]) }

      if has(path, test) { path |= needed }
    }

    if path == before { return path }
  }
}

// Returns the positions of the sets that have this test.
fn sets_with(test: TestId, sets: [Mask]) -> Mask {
  require sets.size <= max_tests

  claim every at in 0..max_tests { has(result, at) == (at < sets.size and has(sets[at], test)) }

  var found: Mask = 0
  for at, set in sets {
    invariant every each in 0..max_tests {
      has(found, each) == (each < at and has(sets[each], test))
    }

    if has(set, test) { found |= bit(at) }
  }

  found
}
