// Checks every rule of a record through a generated series of runs, stops, saves and changes of
// plan, against a log of every call and a plain loop.

import random
import screening { Options, Plan, Record, Rule, Verdict }
import sim
import tasks
import ../helpers/call_log { CallLog }
import ../helpers/candidates { numbers }
import ../helpers/runs { indexes, name_of }

data Jammed {}

// What the tests have really said, noted apart from the record.
locked port Calls = CallLog<Verdict> { add_and_count, take_all }

// The calls that failed after a cancel or a deadline, by their tests' names.
locked port LateCalls = CallLog<Text> { add, take_all }

const collection_size = 24
const batch_size = 3

// One run of a generated campaign. A candidate fails test n if it's a multiple of `divisors[n]`.
data Run {
  divisors: List<Int>,
  // The calls that always fail, each as a candidate and a test's name.
  broken: List<(Int, Text)>,
  tests: List<Int>,
  rules: List<Rule<Int>>,
  options: Options,
  stop: Stop,
}

type Stop = none_at_all | failure_at_call(Int) | deadline(Duration)

fn Run.draw(edit rng: random.Rng, take divisors: List<Int>, take broken: List<(Int, Text)>) -> Run {
  var tests = numbers(divisors.size).filter(_ => rng.below(4) > 0), rules = List<Rule<Int>>()
  rng.shuffle(edit tests)
  for at in 1..tests.size {
    if rng.below(3) > 0 {
      rules.push(Rule { first: tests[rng.below(at)], then: tests[at] })
    }
  }

  rng.shuffle(edit tests)
  var options = Options {
    workers: rng.between(1, 4),
    batch_size,
    capacity: [1, 4, 30][rng.below(3)],
    explore_every: [1, 3, 16][rng.below(3)],
    look_ahead: rng.below(2) == 0,
  }

  stop: Stop = match rng.below(3) {
    0 => :none_at_all
    1 => :failure_at_call(rng.between(1, 40))
    else => :deadline(1ms * rng.below(30))
  }

  if stop is not :failure_at_call(_) { options.max_set_aside = rng.below(5) }
  Run { divisors, broken, tests, rules, options, stop }
}

fn Run.passes(self, test: Int, candidate: Int) -> Bool {
  candidate % @divisors[test] != 0 and not @breaks(candidate, name_of(test))
}

fn Run.breaks(self, candidate: Int, name: Str) -> Bool { @broken.has((candidate, name)) }

fn Run.has(self, verdict: Verdict) -> Bool { @tests.any(test => name_of(test) == verdict.test) }

fn Run.has_prerequisites(self, earlier: [Verdict], name: Str) -> Bool {
  @rules.filter(rule => name_of(rule.then) == name).all(rule => {
    first = name_of(rule.first)
    earlier.has(Verdict { test: first, passed: true }) and @has_prerequisites(earlier, first)
  })
}

fn Run.may_give(self, earlier: [Verdict], name: Str) -> Bool {
  earlier.all(verdict => verdict.test != name and (verdict.passed or not @has(verdict)))
    and @has_prerequisites(earlier, name)
}

fn Run.screen(self, edit record: Record) -> screening.Outcome<Int> {
  plan = Plan.new(@tests, @rules)
  tasks.limit_waits(if @stop is :deadline(limit) { limit } else { 1h }, () => {
    plan.screen_with_record(
      numbers(collection_size),
      edit record,
      @options,
      name_of,
      (test, candidate) => {
        passed = @passes(test, candidate)
        if tasks.sleep(1ms * Sim.below(3)) is not :woke { return not passed }
        calls = Calls.add_and_count(candidate, Verdict { test: name_of(test), passed })
        if @stop == :failure_at_call(calls) or @breaks(candidate, name_of(test)) {
          if tasks.is_canceled() { LateCalls.add(candidate, name_of(test)) }
          fail Jammed {}
        }

        passed
      },
    )
  })
}

// Finds a record's marks by the list of a run in which no call fails.
fn Run.marks_in(self, take record: Record) -> List<(Int, Text)> {
  options = Options { workers: 1, max_set_aside: collection_size }
  Plan.new(@tests)
    .screen_with_record(
      numbers(collection_size),
      edit record,
      options,
      name_of,
      (_, _) => false,
    ).set_aside
    .map(entry => (entry.index, name_of(entry.test)))
}

// Returns the marks that this run doesn't drop at its start.
fn Run.heeded(self, marks: [(Int, Text)], record: Record) -> List<(Int, Text)> {
  left = marks.filter(((candidate, name)) => {
    @tests.map(name_of).has(name)
      and record.verdicts(candidate).all(verdict => verdict.passed or not @has(verdict))
  })

  if left.size > @options.max_set_aside { [] } else { left }
}

// Compares a run with its own calls, and with a plain loop. `marks` is those that the record should
// have.
fn Run.check(self, edit record: Record, edit marks: List<(Int, Text)>) {
  before = List.filled_by(collection_size, index => record.verdicts(index))
  heeded = @heeded(marks.take(), record)
  (outcome, is_stopped) = (some(@screen(edit record)), false) catch failure {
    (none, failure is tasks.CancelReason.timed_out)
  }

  calls = Calls.take_all()
  expect calls.all(call => heeded.all(mark => mark.0 != call.0))
  var given = copy before
  for (candidate, verdict) in calls {
    expect @may_give(given[candidate], verdict.test)
    given[candidate].push(verdict)
  }

  // A call that failed ends its candidate's run, but is no verdict.
  failed = calls.filter(call => @breaks(call.0, call.1.test)).map(call => (call.0, call.1.test))
  for (candidate, _) in failed { _ = given[candidate].pop() }

  late = LateCalls.take_all()
  if is_stopped {
    due = heeded + failed.filter(call => not late.has(call))
    marks = @marks_in(record)
    expect heeded.all(mark => marks.has(mark)) and marks.all(mark => due.has(mark))
    expect marks.size == min(due.size, @options.max_set_aside)
  }

  var lost = 0
  for index, verdicts in given {
    kept = record.verdicts(index)
    expect kept.size >= before[index].size and kept == verdicts.first_items(kept.size)
    lost += verdicts.size - kept.size
  }

  ended = outcome else {
    expect @stop is not :none_at_all or heeded.size + failed.size > @options.max_set_aside
    expect @options.workers is some(workers) and lost <= workers * batch_size
    return
  }

  expect lost == 0 and ended.usage.sum(usage => usage.tested) == calls.size
  expect heeded.size + failed.size <= @options.max_set_aside
  expect ended.set_aside.map(entry => (entry.index, name_of(entry.test)))
    == (heeded + failed).sorted()
  expect ended.history.is_empty() == calls.is_empty()
  expect indexes(ended)
    == numbers(collection_size).filter(candidate => @tests.all(test => @passes(test, candidate)))
  expect Set.of(ended.survivors.map(each => ended.routes[each.route])).size == ended.routes.size
  for survivor in ended.survivors {
    expect ended.routes[survivor.route].map(name_of)
      == given[survivor.index].filter(verdict => @has(verdict)).map(verdict => verdict.test)
  }
}

test "every rule holds through any runs, stops, saves and changes" (seed: u32)
    with Calls = CallLog<Verdict>.new(), LateCalls = CallLog<Text>.new() {
  simulate(only: [], () => {
    var rng = random.new(seed), record = Record.new(collection_size)
    var divisors = List.filled_by(5, _ => rng.between(2, 9))
    broken = List.filled_by(
      [0, 0, 3, 8][rng.below(4)],
      _ => (rng.below(collection_size), name_of(rng.below(divisors.size))),
    )
    var marks = List<(Int, Text)>()
    for _ in 0..6 {
      Run.draw(edit rng, divisors, broken).check(edit record, edit marks)
      if rng.below(2) == 0 { record = Record.from_bytes(record.to_bytes()) }
      if rng.below(2) == 0 {
        changed = rng.below(divisors.size)
        divisors[changed] = rng.between(2, 9)
        left = List.filled_by(collection_size, index => {
          record.verdicts(index).filter(verdict => verdict.test != name_of(changed))
        })

        record.forget(name_of(changed))
        marks.retain(mark => mark.1 != name_of(changed))
        expect List.filled_by(collection_size, index => record.verdicts(index)) == left
      }
    }
  })
}
