// Whole runs in which some calls fail, and their candidates are set aside.

import random
import screening { Options, Outcome, Plan, Record, Rule, Verdict }
import sim
import tasks
import ../helpers/call_log { CallLog }
import ../helpers/candidates { numbers }
import ../helpers/runs { indexes, listed, times_given }
import ../helpers/sieves { Sieve, chain, name_of, passes }

data Malformed { sieve: Sieve, candidate: Int }

// Fails for the calls that are listed.
fn give(sieve: Sieve, candidate: Int, broken: [(Int, Sieve)]) -> Bool {
  if broken.has((candidate, sieve)) { fail Malformed { sieve, candidate } }
  passes(sieve, candidate)
}

fn allowing(max_set_aside: Size) -> Options {
  Options { max_set_aside, look_ahead: each(false, true) }
}

fn run_chain(options: Options, broken: [(Int, Sieve)]) -> Outcome<Sieve> {
  chain().screen(numbers(1000), options, (sieve, candidate) => give(sieve, candidate, broken))
}

const bad_at_three: List<(Int, Sieve)> = [(7, :three), (9, :three), (10, :three)]

locked port Calls = CallLog<Sieve> { add, all }

test "a failed call sets its candidate aside, and counts as a rejection" {
  outcome = run_chain(Options { ..allowing(2), capacity: each(none, 1) }, bad_at_three)
  expect listed(outcome) == [(7, :three), (9, :three)] and outcome.survivors.size == 265
  expect times_given(outcome) == [1000, 500, 332]
  expect outcome.usage.map(usage => usage.rejected) == [500, 168, 67]
}

test "a run fails if more calls do than it allows, and by default it allows none" {
  options = each(allowing(1), Options { look_ahead: each(false, true) })
  expect run_chain(options, bad_at_three) fails Malformed { sieve: :three, candidate: 7 | 9 }
}

test "the list is in the candidates' order, and nobody on it takes another test" {
  outcome = run_chain(allowing(10), [(49, :two), (999, :two), (1, :five), (49, :five)])
  expect listed(outcome) == [(1, :five), (49, :two), (999, :two)]
  expect outcome.survivors.size == 264 and times_given(outcome)[1] == 498
}

fn run_with_five_broken(options: Options) -> Outcome<Sieve> {
  chain().screen(numbers(1000), options, (sieve, candidate) => {
    Calls.add(candidate, sieve)
    give(sieve, candidate, [(candidate, :five)])
  })
}

test "a test that's broken for everyone needs an allowance for all that reach it"
    with Calls = CallLog<Sieve>.new() {
  options = allowing(333)
  outcome = run_with_five_broken(options)
  expect outcome.survivors == [] and outcome.set_aside.size == 333
  expect listed(outcome)
    == numbers(1000).filter(n => n % 2 != 0 and n % 3 != 0).map(n => (n, Sieve.five))
  expect run_with_five_broken(Options { ..options, max_set_aside: 332 }) fails Malformed {
    sieve: :five,
    ..,
  }
}

test "a run stops at the first failure beyond its allowance" with Calls = CallLog<Sieve>.new() {
  expect run_with_five_broken(Options { ..allowing(5), workers: 1 }) fails Malformed {
    sieve: :five,
    ..,
  }

  expect Calls.all().count(call => call.1 == :five) == 6
}

test "a candidate is only set aside if it reaches the test that it breaks"
    with Calls = CallLog<Sieve>.new() {
  plan = Plan<Sieve>.new(each([:two, :three, :five], [:five, :three, :two]))
  outcome = plan.screen(numbers(1000), allowing(2), (sieve, candidate) => {
    Calls.add(candidate, sieve)
    give(sieve, candidate, [(7, :three), (14, :three)])
  })

  first = Calls.all().first_where(call => call.0 == 14 and call.1 != :five) else panic("untested")
  expect outcome.survivors.size == 265
  expect listed(outcome)
    == if first.1 == :three { [(7, :three), (14, :three)] } else { [(7, :three)] }
}

test "if no call fails, nobody is set aside" {
  outcome = run_chain(allowing(10), [])
  expect outcome.survivors.size == 266 and outcome.set_aside == []
}

test "racing workers share one allowance, and each candidate has just one fate" (seed: u32)
    with Calls = CallLog<Sieve>.new() {
  var rng = random.new(seed)
  sieves = chain().tests
  broken = List.filled_by(rng.below(16), _ => (rng.below(24), sieves[rng.below(3)]))
  options = Options {
    workers: 4,
    batch_size: 3,
    capacity: [1, 4, 30][rng.below(3)],
    explore_every: [1, 3, 16][rng.below(3)],
    look_ahead: rng.below(2) == 0,
    max_set_aside: rng.below(8),
  }

  plan = Plan<Sieve>.new(sieves, [Rule { first: :five, then: :two }])
  ended = simulate(only: [], () => {
    some(plan.screen(numbers(24), options, (sieve, candidate) => {
      _ = tasks.sleep(1ms * Sim.below(3))
      Calls.add(candidate, sieve)
      give(sieve, candidate, broken)
    })) catch Malformed(failure) {
      expect Calls.all().has((failure.candidate, failure.sieve))
      none
    }
  })

  calls = Calls.all()
  failed = calls.filter(call => broken.has(call))
  outcome = ended else {
    expect options.max_set_aside < failed.size <= options.max_set_aside + 4
    return
  }

  expect failed.size <= options.max_set_aside
  expect listed(outcome) == failed.sorted_by(call => call.0)
  survivors = indexes(outcome)
  expect survivors == numbers(24).filter(n => n.gcd(30) == 1 and broken.all(call => call.0 != n))

  dropped = calls.filter(call => broken.has(call) or call.0 % call.1.divisor == 0)
  expect (survivors + dropped.map(call => call.0)).sorted() == numbers(24)
  expect dropped.all(drop => calls.last_where(call => call.0 == drop.0) == drop)
  for usage in outcome.usage {
    expect usage.tested == calls.count(call => call.1 == usage.test)
    expect usage.rejected == dropped.count(call => call.1 == usage.test)
  }
}

fn fail_if_interrupted(sieve: Sieve, candidate: Int) -> Bool {
  if tasks.sleep(1s) is not :woke { fail Malformed { sieve, candidate } }
  true
}

test "a run whose deadline makes calls fail is late, whatever its allowance" {
  candidates = numbers(each(1, 100))
  options = allowing(each(0, 1, 1000))
  _ = tasks.within(500ms, () => {
    expect chain()
      .screen(candidates, options, fail_if_interrupted) fails tasks.CancelReason.timed_out
  })
}

test "a test may set its own time limit, and have those that exceed it set aside" {
  outcome = chain().screen(numbers(30), allowing(1), (sieve, candidate) => {
    if candidate == 7 and tasks.limit_waits(1s, () => tasks.sleep(1h)) is not :woke {
      fail tasks.CancelReason.timed_out
    }

    give(sieve, candidate, [])
  })

  expect listed(outcome) == [(7, :two)] and outcome.survivors.size == 7
}

fn carry_on(edit record: Record, options: Options, broken: [(Int, Sieve)]) -> Outcome<Sieve> {
  chain().screen_with_record(
    numbers(1000),
    edit record,
    options,
    name_of,
    (sieve, candidate) => give(sieve, candidate, broken),
  )
}

test "a record has no verdict for a failed call, so the next run makes it again" {
  options = allowing(2)
  var record = Record.new(1000)
  first = carry_on(edit record, options, bad_at_three)
  expect listed(first) == [(7, :three), (9, :three)] and first.survivors.size == 265
  expect times_given(first) == [1000, 500, 332]
  expect [7, 9].all(index => record.verdicts(index) == [Verdict { test: "two", passed: true }])

  record = Record.from_bytes(record.to_bytes())
  again = carry_on(edit record, options, bad_at_three)
  expect times_given(again) == [0, 2, 0]
  expect again.set_aside == first.set_aside and again.survivors == first.survivors
  expect carry_on(
    edit record,
    Options { ..options, max_set_aside: 1 },
    bad_at_three,
  ) fails Malformed { .. }

  mended = carry_on(edit record, options, [])
  expect times_given(mended) == [0, 2, 1]
    and mended.set_aside == []
    and mended.survivors.size == 266
}
