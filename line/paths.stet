// Says which tests are on the path to each test: that test, and its prerequisites, direct or
// indirect.

import ./precedence { Mask, TestId, bit, has, max_tests }

pub type Paths {
  // For each test, the tests on its path.
  pub readonly to: List<Mask>,
  // For each test, the tests whose paths it's on.
  pub readonly through: List<Mask>,
} where to.size <= max_tests, through.size == to.size

pub fn Paths.new(needs: [Mask]) -> Paths {
  require needs.size <= max_tests

  to = List.filled_by(needs.size, test => path_to(test, needs))
  through = List.filled_by(needs.size, test => paths_through(test, to))
  Paths { to, through }
}

fn path_to(goal: TestId, needs: [Mask]) -> Mask {
  require needs.size <= max_tests

  var path = bit(goal)
  loop {
    before = path
    for test, needed in needs {
      if has(path, test) { path |= needed }
    }

    if path == before { return path }
  }
}

fn paths_through(test: TestId, paths: [Mask]) -> Mask {
  require paths.size <= max_tests

  var goals: Mask = 0
  for goal, path in paths {
    if has(path, test) { goals |= bit(goal) }
  }

  goals
}
