// Ranks a prerequisite together with the tests behind it, by weighing the whole path to each test.

part of policy

// What's expected of one candidate on a path: its time, and its chance of being rejected.
data Outlook { nanos: F64 = 0.0, chance: F64 = 0.0 }

// Returns the outlook for this path followed by another, which a rejected candidate never reaches.
fn Outlook.followed_by(self, rest: Outlook) -> Outlook {
  reach = 1.0 - @chance
  Outlook { nanos: @nanos + reach * rest.nanos, chance: @chance + reach * rest.chance }
}

fn Outlook.of_test(gauge: Gauge) -> Outlook {
  Outlook { nanos: gauge.nanos_per_candidate(), chance: gauge.rejection_rate() }
}

// Returns the first test of the best path. `alone` is the eligible test with the lowest score,
// which wins a tie.
fn Policy.best_path(self, paths: Paths, passed: Mask, alone: TestId) -> Choice? {
  var outlooks = [Outlook {}; max_tests]
  @weigh(paths, passed, edit outlooks)

  var best = alone, lowest = @scores[alone]
  for goal, path in paths.to {
    // A path of one test can't beat `alone`.
    if has(passed, goal) or (path & ~passed) == bit(goal) { continue }
    cost: Score = outlooks[goal].nanos / outlooks[goal].chance
    if cost < lowest { (best, lowest) = (goal, cost) }
  }

  Choice { test: try @best_alone(passed | ~paths.to[best]), cost: lowest }
}

// Finds the outlook for the path to each test, given blank ones.
//
// Each path's order is what's left of the whole plan's when the other tests are struck out. So this
// goes through that order just once, from its end, and puts each test in front of all of its paths.
fn Policy.weigh(self, paths: Paths, passed: Mask, edit outlooks: [Outlook; max_tests]) {
  first = @best_alone(passed) else return
  @weigh(paths, passed | bit(first), edit outlooks)

  step = Outlook.of_test(@gauges[first])
  var goals = paths.through[first]
  while goals != 0 {
    goal = goals.trailing_zeros()
    outlooks[goal] = step.followed_by(outlooks[goal])
    goals &= goals - 1
  }
}
