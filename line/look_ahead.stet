// Ranks a prerequisite together with the tests behind it, by weighing the whole path to each test.
//
// Weighing the paths one at a time would take far longer than a batch of quick tests does. But each
// path's order is what's left of the whole plan's when the other tests are struck out. So a search
// goes through that order just once, and adds each test to all of the paths that it's on.

part of policy

// A candidate's expected time on some tests, and its chance of passing them all.
data Outlook { nanos: F64 = 0.0, surviving: F64 = 1.0 }

// Adds a test, which a candidate that has been rejected never reaches.
fn Outlook.after(self, nanos: Nanos, rejection_rate: Chance) -> Outlook {
  Outlook { nanos: @nanos + @surviving * nanos, surviving: @surviving * (1.0 - rejection_rate) }
}

fn Outlook.cost_per_rejection(self) -> F64 { @nanos / (1.0 - @surviving) }

type Nanos = F64 where 0.0 <= it <= F64.max_value()
type Chance = F64 where 0.0 <= it <= 1.0

// Returns the first test of the best path. `alone` is the best of the paths that have one test, and
// wins a tie.
fn Policy.best_path(self, paths: Paths, passed: Mask, alone: Choice) -> Choice? {
  // Behind strict tests, many have never run, and nothing can beat one of those.
  if alone.cost == 0.0 { return alone }

  var walk = Walk.new(self, passed)
  var search = Search { best: alone.test, lowest: alone.cost, open: walk.blocked }
  while search.open != 0 and walk.next(self, paths) is some(test) {
    goals = paths.through[test] & search.open
    if goals != 0 { search.add(test, @gauges[test], goals) }
  }

  Choice { test: try @best_alone(passed | ~paths.to[search.best]), cost: search.lowest }
}

// Each path is named by its goal, which is the test that it ends with.
type Search {
  best: TestId,
  lowest: F64,
  // The paths that haven't ended, and may still beat the best.
  open: Mask,
  outlooks: [Outlook; max_tests] = [Outlook {}; max_tests],
}

// Adds a test to these open paths.
fn Search.add(edit self, test: TestId, gauge: Gauge, goals: Mask) {
  nanos: Nanos = gauge.nanos_per_candidate()
  rejection_rate: Chance = gauge.rejection_rate()
  var left = goals, hopeless: Mask = 0
  while left != 0 {
    goal = left.trailing_zeros()
    left &= left - 1
    outlook = @outlooks[goal].after(nanos, rejection_rate)
    @outlooks[goal] = outlook

    // Even if the rest of a path rejected everyone for nothing, it would cost this much.
    hopeless |= Mask(outlook.nanos >= @lowest) << goal
  }

  @open &= ~hopeless
  if has(@open, test) {
    cost = @outlooks[test].cost_per_rejection()
    if cost < @lowest { (@best, @lowest) = (test, cost) }
    @open &= ~bit(test)
  }
}

// Goes through the tests in the order that `best_alone` gives, without scanning the ranking for
// each.
type Walk {
  passed: Mask,
  blocked: Mask,
  // Each test's place in the ranking, and the places of those that are eligible.
  places: [u8; max_tests],
  ready: Mask,
}

fn Walk.new(policy: Policy, passed: Mask) -> Walk {
  var places = [u8(0); max_tests], ready: Mask = 0, blocked: Mask = 0
  for place, test in policy.ranking {
    places[test] = u8(place)
    is_left = not has(passed, test)
    is_blocked = (policy.precedence.needs[test] & ~passed) != 0
    ready |= Mask(is_left & (not is_blocked)) << place
    blocked |= Mask(is_blocked) << test
  }

  Walk { passed, blocked: blocked & ~passed, places, ready }
}

fn Walk.next(edit self, policy: Policy, paths: Paths) -> TestId? {
  if @ready == 0 { return none }
  test = policy.ranking[@ready.trailing_zeros()]
  @ready &= @ready - 1
  @passed |= bit(test)

  var left = paths.needed_by[test] & ~@passed
  while left != 0 {
    later = left.trailing_zeros()
    left &= left - 1
    @ready |= Mask((policy.precedence.needs[later] & ~@passed) == 0) << @places[later]
  }

  test
}
