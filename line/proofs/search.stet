// Why one walk through the tests finds the best path.

part of policy

// Says that each open path has had its tests in `walked`, and that no other path beats the best.
spec fn Search.is_true_to(self, policy: Policy, paths: Paths, passed: Mask, walked: Mask) -> Bool {
  @best < paths.to.size
    and not has(passed, @best)
    and @lowest == policy.path_cost(paths, @best, passed)
    and every goal in 0..max_tests { @is_true_of(goal, policy, paths, passed, walked) }
}

spec fn Search.is_true_of(
  self,
  goal: TestId,
  policy: Policy,
  paths: Paths,
  passed: Mask,
  walked: Mask,
) -> Bool {
  opaque

  if has(@open, goal) {
    goal < paths.to.size
      and not has(walked, goal)
      and not has(passed, goal)
      and not policy.precedence.is_eligible(goal, passed)
      and @outlooks[goal].is_possible()
      and identical(
        policy.outlook_to(goal, @outlooks[goal], walked | ~paths.to[goal]),
        policy.outlook_to(goal, Outlook {}, passed | ~paths.to[goal]),
      )
  } else {
    goal >= paths.to.size
      or has(passed, goal)
      or not (policy.path_cost(paths, goal, passed) < @lowest)
  }
}

spec fn Outlook.follows(self, before: Outlook, gauge: Gauge) -> Bool {
  Nanos.of(gauge.assumed_nanos()) is some(nanos)
    and Chance.of(gauge.rejection_rate()) is some(rejection_rate)
    and identical(self, before.after(nanos, rejection_rate))
}

// Says that this is `before` with a test added to some paths. The path to that test has then ended.
spec fn Search.has_added(self, before: Search, test: TestId, gauge: Gauge, goals: Mask) -> Bool {
  cost = @outlooks[test].cost_per_rejection()
  is_better = has(goals, test) and cost < before.lowest
  @best == (if is_better { test } else { before.best })
    and identical(@lowest, if is_better { cost } else { before.lowest })
    and every goal in 0..max_tests {
      if has(goals, goal) {
        @outlooks[goal].follows(before.outlooks[goal], gauge)
          and has(@open, goal) == not (goal == test or @outlooks[goal].nanos >= before.lowest)
      } else {
        identical(@outlooks[goal], before.outlooks[goal])
          and has(@open, goal) == has(before.open, goal)
      }
    }
}

// A path has all of its tests' prerequisites, so striking out the other tests frees none of them.
proof fn eligible_on_path(policy: Policy, paths: Paths, passed: Mask, goal: TestId) {
  require paths.are_those_of(policy.precedence.needs), goal < paths.to.size

  claim every test in 0..max_tests {
    policy.precedence.is_eligible(test, passed | ~paths.to[goal])
      == (has(paths.to[goal], test) and policy.precedence.is_eligible(test, passed))
  }
}

// The test that comes next in the whole plan also comes next on each path that it's on.
proof fn first_of_its_paths(
  policy: Policy,
  paths: Paths,
  passed: Mask,
  test: TestId,
  goal: TestId,
) {
  require paths.are_those_of(policy.precedence.needs), policy.best_alone(passed) == test
  require goal < paths.to.size, has(paths.to[goal], test)

  claim policy.best_alone(passed | ~paths.to[goal]) == test

  eligible_on_path(policy, paths, passed, goal)
}

proof fn first_in_ranking(policy: Policy, passed: Mask, place: Int) {
  require 0 <= place < policy.ranking.size,
    policy.precedence.is_eligible(policy.ranking[place], passed)
  require every earlier in 0..place {
    not policy.precedence.is_eligible(policy.ranking[earlier], passed)
  }

  claim policy.best_alone(passed) == policy.ranking[place]
}

proof fn eligible_after(precedence: Precedence, passed: Mask, test: TestId) {
  require not has(passed, test)

  claim every other in 0..precedence.needs.size {
    (precedence.is_eligible(other, passed | bit(test)) and not has(precedence.needs[other], test))
      == (precedence.is_eligible(other, passed) and other != test)
  }
}

// An open path ends up with the same outlook, whether it's finished before a step or after it.
proof fn path_goes_on(
  policy: Policy,
  paths: Paths,
  walked: Mask,
  test: TestId,
  goal: TestId,
  before: Outlook,
  after: Outlook,
) {
  require paths.are_those_of(policy.precedence.needs), policy.best_alone(walked) == test
  require goal < paths.to.size, not has(walked, goal)
  require if has(paths.to[goal], test) {
    after.follows(before, policy.gauges[test])
  } else {
    identical(after, before)
  }

  claim identical(
    policy.outlook_to(goal, after, (walked | bit(test)) | ~paths.to[goal]),
    policy.outlook_to(goal, before, walked | ~paths.to[goal]),
  )

  skipped = walked | ~paths.to[goal]
  if has(paths.to[goal], test) {
    first_of_its_paths(policy, paths, walked, test, goal)
    prove ((walked | bit(test)) | ~paths.to[goal]) == (skipped | bit(test))
    prove not has(skipped, goal)
  } else {
    prove ((walked | bit(test)) | ~paths.to[goal]) == skipped
  }
}

spec fn Search.follows(self, before: Search, test: TestId, policy: Policy, paths: Paths) -> Bool {
  paths.through.get(test) is some(through)
    and policy.gauges.get(test) is some(gauge)
    and @has_added(before, test, gauge, through & before.open)
}

proof fn goal_goes_on(
  policy: Policy,
  paths: Paths,
  passed: Mask,
  walked: Mask,
  test: TestId,
  before: Search,
  after: Search,
  goal: TestId,
) {
  require paths.are_those_of(policy.precedence.needs), policy.best_alone(walked) == test
  require before.is_true_of(goal, policy, paths, passed, walked),
    after.follows(before, test, policy, paths)

  claim after.is_true_of(goal, policy, paths, passed, walked | bit(test))
  claim if goal == test and has(before.open, goal) {
    not has(passed, goal)
      and identical(
        policy.path_cost(paths, goal, passed),
        after.outlooks[goal].cost_per_rejection(),
      )
  }

  prove has(paths.through[test] & before.open, goal)
    == (has(before.open, goal) and goal < paths.to.size and has(paths.to[goal], test))

  if has(before.open, goal) {
    path_goes_on(policy, paths, walked, test, goal, before.outlooks[goal], after.outlooks[goal])
    whole = policy.outlook_to(goal, Outlook {}, passed | ~paths.to[goal])
    prove identical(policy.path_cost(paths, goal, passed), whole.cost_per_rejection())
    prove after.outlooks[goal].is_possible()
    prove whole.is_possible() and whole.nanos >= after.outlooks[goal].nanos
    prove if goal == test { identical(whole, after.outlooks[goal]) }
  }
}

proof fn search_goes_on(
  policy: Policy,
  paths: Paths,
  passed: Mask,
  walked: Mask,
  test: TestId,
  before: Search,
  after: Search,
) {
  require paths.are_those_of(policy.precedence.needs), policy.best_alone(walked) == test
  require before.is_true_to(policy, paths, passed, walked),
    after.follows(before, test, policy, paths)

  claim after.is_true_to(policy, paths, passed, walked | bit(test))

  goal_goes_on(policy, paths, passed, walked, test, before, after, test)
  prove every goal in 0..max_tests {
    after.is_true_of(goal, policy, paths, passed, walked | bit(test))
  } by {
    goal_goes_on(policy, paths, passed, walked, test, before, after, goal)
  }
}

proof fn mask_grows(passed: Mask, test: TestId) {
  claim if not has(passed, test) { (passed | bit(test)) > passed }
}

proof fn search_ends(policy: Policy, paths: Paths, passed: Mask, walked: Mask, search: Search) {
  require paths.are_those_of(policy.precedence.needs),
    search.is_true_to(policy, paths, passed, walked),
    search.open == 0

  claim policy.best_alone(passed | ~paths.to[search.best]) is some(test)
    and policy.precedence.is_eligible(test, passed)
    and policy.starts_best_path(paths, test, passed)

  eligible_on_path(policy, paths, passed, search.best)
  prove every other in 0..paths.to.size {
    has(passed, other)
      or not (policy.path_cost(paths, other, passed) < policy.path_cost(paths, search.best, passed))
  } by {
    prove search.is_true_of(other, policy, paths, passed, walked) and not has(search.open, other)
  }
}
