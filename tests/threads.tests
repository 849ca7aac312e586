// Whole runs that end well, with several workers that the simulator interleaves.

import screening { Options, Plan, Rule }
import sim
import tasks
import ../helpers/call_log { CallLog }
import ../helpers/candidates { numbers, passes }
import ../helpers/runs { indexes }

// The plain version gives each candidate the tests in the order that they're listed.
fn plain_survivors(divisors: [Int], candidates: [Int]) -> List<Int> {
  numbers(candidates.size).filter(at => divisors.all(divisor => passes(divisor, candidates[at])))
}

locked port Calls = CallLog<Int> { add, all, taken_by }

test "racing workers keep every rule, even with room for one candidate"
    with Calls = CallLog<Int>.new() {
  plan = Plan.new([2, 3, 5], [Rule { first: 5, then: 2 }])
  options = Options {
    batch_size: 3,
    capacity: each(1, 4, 30),
    explore_every: 3,
    look_ahead: each(false, true),
  }

  outcome = simulate(only: [], () => plan.screen(numbers(24), options, (divisor, candidate) => {
    Calls.add(candidate, divisor)
    _ = tasks.sleep(1ms * Sim.below(3))
    passes(divisor, candidate)
  }))

  expect indexes(outcome) == [1, 7, 11, 13, 17, 19, 23]
  for candidate in 0..24 {
    taken = Calls.taken_by(candidate)
    expect Set.of(taken).size == taken.size
    expect taken[..taken.size - 1].all(divisor => passes(divisor, candidate))
    if taken.find(2) is some(at) { expect taken[..at].has(5) }
  }

  for survivor in outcome.survivors {
    expect outcome.routes[survivor.route] == Calls.taken_by(survivor.index)
  }

  expect Set.of(outcome.routes).size == outcome.routes.size
  for usage in outcome.usage {
    calls = Calls.all().filter(call => call.1 == usage.test)
    expect usage.tested == calls.size
    expect usage.rejected == calls.count(call => not passes(call.1, call.0))
  }
}

test "any options give the plain version's survivors" (candidates: List<Int>, options: Options) {
  outcome = Plan.new([7, 2, 3]).screen(candidates, options, passes)
  expect indexes(outcome) == plain_survivors([7, 2, 3], candidates)
}

test "with no tests everyone survives, and with no candidates nobody does" {
  expect indexes(Plan<Int>.new([]).screen(numbers(5000), passes: passes)) == numbers(5000)
  expect Plan.new([2]).screen(numbers(0), passes: passes).survivors == []
}

test "a batch may be larger than a parcel" {
  candidates = numbers(300_000)
  outcome = Plan.new([7, 2]).screen(candidates, Options { batch_size: 200_000 }, passes)
  expect indexes(outcome) == plain_survivors([7, 2], candidates)
}

test "a plan with 64 tests uses every bit of the mask" {
  divisors = List.filled_by(64, n => 100 - n)
  outcome = Plan.new(divisors).screen(numbers(300), passes: passes)
  expect indexes(outcome) == plain_survivors(divisors, numbers(300))
}

test "workers share a slow test, unless they're limited to one" {
  sim.set_max_delay(0ms)
  workers = each(1, 4)
  start = Clock.monotonic()
  _ = Plan.new([2]).screen(numbers(40), Options { workers }, (_, _) => tasks.sleep(1s) is :woke)
  expect (Clock.monotonic() - start).seconds() == 40 / workers
}

test "workers that were told to wait are woken to share what the last trip brings back" {
  // Only the last 40 candidates pass the quick test, which one of them holds up for a second.
  sim.set_max_delay(0ms)
  plan = Plan.new([1, 2], [Rule { first: 1, then: 2 }])
  options = Options { workers: 4, batch_size: 100, explore_every: none }
  start = Clock.monotonic()
  _ = plan.screen(numbers(2000), options, (test, candidate) => {
    if test == 2 or candidate == 1999 { _ = tasks.sleep(1s) }
    candidate >= 1960
  })

  expect (Clock.monotonic() - start).seconds() == 1 + 40 / 4
}

test "two tasks can each screen a collection at once" {
  plan = Plan.new([2, 3])
  outcomes = simulate(only: [], () => tasks.map([6, 12], count => {
    plan.screen(numbers(count), Options { batch_size: 2 }, (divisor, candidate) => {
      _ = tasks.sleep(1ms)
      passes(divisor, candidate)
    })
  }))

  expect outcomes.map(indexes) == [[1, 5], [1, 5, 7, 11]]
}
