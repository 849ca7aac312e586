// Says which tests are on the path to each test: that test, and its prerequisites, direct or
// indirect.

import ./precedence { Mask, TestId, bit, has, max_tests }

pub type Paths {
  // For each test, the tests on its path.
  pub readonly to: List<Mask>,
  // For each test, the tests whose paths it's on.
  pub readonly through: List<Mask>,
  // For each test, those that have it as a direct prerequisite.
  pub readonly needed_by: List<Mask>,
} where to.size <= max_tests, through.size == to.size, needed_by.size == to.size

pub fn Paths.new(needs: [Mask]) -> Paths {
  require needs.size <= max_tests

  to = List.filled_by(needs.size, test => path_to(test, needs))
  through = List.filled_by(needs.size, test => sets_with(test, to))
  Paths { to, through, needed_by: List.filled_by(needs.size, test => sets_with(test, needs)) }
}

fn path_to(goal: TestId, needs: [Mask]) -> Mask {
  require needs.size <= max_tests

  var path = bit(goal)
  loop {
    before = path
    for test, needed in needs {
      if has(path, test) { path |= needed }
    }

    if path == before { return path }
  }
}

// Returns the positions of the sets that have this test.
fn sets_with(test: TestId, sets: [Mask]) -> Mask {
  require sets.size <= max_tests

  var found: Mask = 0
  for at, set in sets {
    if has(set, test) { found |= bit(at) }
  }

  found
}
