// Ranks a prerequisite together with the tests behind it, by weighing the whole path to each test.
//
// Weighing the paths one at a time would take far longer than a batch of quick tests does. But each
// path's order is what's left of the whole plan's when the other tests are struck out. So a search
// goes through that order just once, and adds each test to all of the paths that it's on.

part of policy

// Says that this is the first test of a path, and that no other path has a lower cost per
// rejection.
spec fn Policy.starts_best_path(self, paths: Paths, test: TestId, passed: Mask) -> Bool {
  opaque

  any best in 0..paths.to.size {
    not has(passed, best)
      and @best_alone(passed | ~paths.to[best]) == test
      and every other in 0..paths.to.size {
        has(passed, other)
          or not (@path_cost(paths, other, passed) < @path_cost(paths, best, passed))
      }
  }
}

// An eligible test's path has only that test.
spec fn Policy.path_cost(self, paths: Paths, goal: TestId, passed: Mask) -> F64 {
  require goal < paths.to.size

  if @precedence.is_eligible(goal, passed) { return @scores[goal] }
  @outlook_to(goal, Outlook {}, skipped: passed | ~paths.to[goal]).cost_per_rejection()
}

// Adds the tests that aren't skipped, in the order that just those have without looking ahead. The
// goal comes last, as it needs all of the others.
spec fn Policy.outlook_to(self, goal: TestId, so_far: Outlook, skipped: Mask) -> Outlook {
  decreases u64.max_value() - skipped

  claim if so_far.is_possible() { result.is_possible() and result.nanos >= so_far.nanos }

  if has(skipped, goal) { return so_far }
  test = @best_alone(skipped) else return so_far

  // A spec needs a value even for an estimate that's out of range, where the code would panic.
  nanos = Nanos.of(@gauges[test].assumed_nanos()) else return so_far
  rejection_rate = Chance.of(@gauges[test].rejection_rate()) else return so_far
  @outlook_to(goal, so_far.after(nanos, rejection_rate), skipped | bit(test))
}

// A candidate's expected time on some tests, and its chance of passing them all.
data Outlook { nanos: F64 = 0.0, surviving: F64 = 1.0 }

spec fn Outlook.is_possible(self) -> Bool { @nanos >= 0.0 and 0.0 <= @surviving <= 1.0 }

// Adds a test, which a candidate that has been rejected never reaches.
fn Outlook.after(self, nanos: Nanos, rejection_rate: Chance) -> Outlook {
  claim if @is_possible() { result.is_possible() and result.nanos >= @nanos }

  Outlook { nanos: @nanos + @surviving * nanos, surviving: @surviving * (1.0 - rejection_rate) }
}

fn Outlook.cost_per_rejection(self) -> F64 {
  claim if @is_possible() { not (result < @nanos) }

  @nanos / (1.0 - @surviving)
}

type Nanos = F64 where 0.0 <= it <= F64.max_value()
type Chance = F64 where 0.0 <= it <= 1.0

// Returns the first test of the best path. `alone` is the best of the paths that have one test, and
// wins a tie.
fn Policy.best_path(self, paths: Paths, passed: Mask, alone: Choice) -> Choice? {
  proved require paths.are_those_of(@precedence.needs)
  proved require @best_alone(passed) == alone.test and alone.cost == @scores[alone.test]

  claim terminates
  claim result is some(choice)
    and @precedence.is_eligible(choice.test, passed)
    and @starts_best_path(paths, choice.test, passed)
  claim if every needed in @precedence.needs { needed == 0 } { result == alone }

  proof first_of_its_paths(self, paths, passed, alone.test, alone.test)

  // Behind strict tests, many have never run, and nothing can beat one of those.
  if alone.cost == 0.0 { return alone }

  var walk = Walk.new(self, passed)
  var search = Search { best: alone.test, lowest: alone.cost, open: walk.blocked }
  while search.open != 0 {
    invariant search.is_true_to(self, paths, passed, walk.passed)
    invariant if every needed in @precedence.needs { needed == 0 } {
      search.open == 0 and search.best == alone.test and search.lowest == alone.cost
    }

    decreases u64.max_value() - walk.passed

    spec (walked, before) = (walk.passed, search)
    test = walk.next(self, paths) else panic("an open path has a test left")
    proof mask_grows(walked, test)
    goals = paths.through[test] & search.open
    if goals != 0 { search.add(test, @gauges[test], goals) }
    proof search_goes_on(self, paths, passed, walked, test, before, search)
  }

  proof search_ends(self, paths, passed, walk.passed, search)
  Choice { test: try @best_alone(passed | ~paths.to[search.best]), cost: search.lowest }
}

// Each path is named by its goal, which is the test that it ends with.
type Search {
  best: TestId,
  lowest: F64,
  // The paths that haven't ended, and may still beat the best.
  open: Mask,
  outlooks: [Outlook; max_tests] = [Outlook {}; max_tests],
}

// Adds a test to these open paths.
fn Search.add(edit self, test: TestId, gauge: Gauge, goals: Mask) {
  proved require every goal in 0..max_tests {
    if has(goals, goal) { has(@open, goal) and @outlooks[goal].is_possible() }
  }

  claim terminates
  claim @has_added(old self, test, gauge, goals)

  nanos: Nanos = gauge.assumed_nanos()
  rejection_rate: Chance = gauge.rejection_rate()
  var left = goals, hopeless: Mask = 0
  while left != 0 {
    invariant (left & ~goals) == 0
    invariant every each in 0..max_tests {
      if has(goals, each) and not has(left, each) {
        identical(@outlooks[each], (old @outlooks)[each].after(nanos, rejection_rate))
          and has(hopeless, each) == (@outlooks[each].nanos >= @lowest)
      } else {
        identical(@outlooks[each], (old @outlooks)[each]) and not has(hopeless, each)
      }
    }

    decreases left

    goal = pop_first(edit left)
    outlook = @outlooks[goal].after(nanos, rejection_rate)
    @outlooks[goal] = outlook

    // Even if the rest of a path rejected everyone for nothing, it would cost this much.
    add_if(edit hopeless, goal, outlook.nanos >= @lowest)
  }

  @open &= ~hopeless
  if has(goals, test) {
    cost = @outlooks[test].cost_per_rejection()
    if cost < @lowest { (@best, @lowest) = (test, cost) }
    @open &= ~bit(test)
  }
}

// Goes through the tests in the order that `best_alone` gives, without scanning the ranking for
// each.
type Walk {
  passed: Mask,
  // The tests that were waiting for a prerequisite when the walk began.
  blocked: Mask,
  // Each test's place in the ranking, and the places of those that are eligible.
  places: [u8; max_tests],
  ready: Mask,
}

spec fn Walk.is_true_to(self, policy: Policy) -> Bool {
  (every place, test in policy.ranking { @places[test] == place }) and every place in 0..max_tests {
    has(@ready, place)
      == (place < policy.ranking.size
        and policy.precedence.is_eligible(policy.ranking[place], @passed))
  }
}

fn Walk.new(policy: Policy, passed: Mask) -> Walk {
  claim result.is_true_to(policy) and result.passed == passed
  claim every test in 0..max_tests {
    has(result.blocked, test)
      == (test < policy.scores.size
        and not has(passed, test)
        and not policy.precedence.is_eligible(test, passed))
  }

  var places = [u8(0); max_tests], ready: Mask = 0, blocked: Mask = 0
  for place, test in policy.ranking {
    invariant every each in 0..place { places[policy.ranking[each]] == each }
    invariant every each in 0..max_tests {
      has(ready, each)
        == (each < place and policy.precedence.is_eligible(policy.ranking[each], passed))
    }

    invariant every each in 0..max_tests {
      has(blocked, each)
        == (policy.ranking[..place].has(each) and (policy.precedence.needs[each] & ~passed) != 0)
    }

    places[test] = u8(place)
    is_left = not has(passed, test)
    is_blocked = (policy.precedence.needs[test] & ~passed) != 0
    add_if(edit ready, place, is_left & (not is_blocked))
    add_if(edit blocked, test, is_blocked)
  }

  Walk { passed, blocked: blocked & ~passed, places, ready }
}

fn Walk.next(edit self, policy: Policy, paths: Paths) -> TestId? {
  proved require @is_true_to(policy) and paths.are_those_of(policy.precedence.needs)

  claim terminates
  claim @is_true_to(policy)
  claim result == policy.best_alone(old @passed)
  claim @passed == if result is some(test) { old @passed | bit(test) } else { old @passed }

  if @ready == 0 { return none }
  first = pop_first(edit @ready)
  test = policy.ranking[first]
  proof first_in_ranking(policy, @passed, first)
  proof eligible_after(policy.precedence, @passed, test)
  @passed |= bit(test)

  var left = paths.needed_by[test] & ~@passed
  while left != 0 {
    invariant every each in 0..max_tests {
      if has(left, each) { each < policy.scores.size and not has(@passed, each) }
    }

    invariant every place in 0..max_tests {
      has(@ready, place)
        == (place < policy.ranking.size
          and policy.precedence.is_eligible(policy.ranking[place], @passed)
          and not has(left, policy.ranking[place]))
    }

    decreases left

    later = pop_first(edit left)
    prove policy.ranking.has(later)
    prove @places[later] < policy.ranking.size and policy.ranking[@places[later]] == later
    prove every place in 0..policy.ranking.size {
      (policy.ranking[place] == later) == (place == @places[later])
    }

    spec was_ready = @ready
    add_if(edit @ready, @places[later], (policy.precedence.needs[later] & ~@passed) == 0)
    prove every place in 0..max_tests {
      has(@ready, place)
        == (has(was_ready, place)
          or (place == @places[later] and policy.precedence.is_eligible(later, @passed)))
    }
  }

  test
}

// Removes a set's lowest bit, and returns its position.
inline fn pop_first(edit set: Mask) -> TestId {
  require set != 0

  claim has(old set, result) and set == (old set & ~bit(result)) and set < old set
  claim every earlier in 0..result { not has(old set, earlier) }

  first = set.trailing_zeros()
  set &= set - 1
  first
}

// Sets a bit or leaves it, without a branch that the processor couldn't predict.
inline fn add_if(edit set: Mask, at: TestId, is_added: Bool) {
  claim every each in 0..max_tests {
    has(set, each) == (has(old set, each) or (is_added and each == at))
  }

  set |= Mask(is_added) << at
}
