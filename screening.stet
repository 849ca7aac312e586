// Screens candidates through pass-or-fail tests on several cores, in whichever order is currently
// rejecting the most for the least work.

pub module

part screening/outcome, screening/recording, screening/rules, screening/setup

import clock { FineClock }
import tasks
import ./line/precedence { Mask, Precedence, Unreachable, bit, has }
import ./line/recorder { NoRecord, Recorder }
import ./line/running { Job }
import ./line/survivors
import ./line/workers
import ./record as records

pub const max_tests = precedence.max_tests

// The tests that a candidate has to pass, and the order that some of them have to come in. A Test
// is whatever you name your tests by, such as a variant or a Text.
pub type Plan<Test: Copy + Owned> { pub readonly tests: List<Test>, precedence: Precedence }
  claim @precedence.needs.size == @tests.size

// Requires that no candidate takes `then` until it has passed `first`.
pub data Rule<Test: Copy + Owned> { first: Test, then: Test }

// Why a plan was refused. Apart from the count in `too_many_tests`, each number is a position in
// the list of tests or of rules.
pub type PlanError =
  | too_many_tests(Int)
  | repeated_test(Int)
  | rule_with_unknown_test(Int)
  | test_behind_cycle(Int)

PlanError is Shown {
  fn text(self) -> Text {
    match self {
      :too_many_tests(count) => "there are {count} tests, and a plan can have at most {max_tests}"
      :repeated_test(at) => "the test at position {at} repeats an earlier one"
      :rule_with_unknown_test(at) => "the rule at position {at} names a test that isn't listed"
      :test_behind_cycle(at) => "a cycle in the rules blocks the test at position {at}"
    }
  }
}

pub fn Plan.new<Test: Copy + Owned + Equal>(tests: [Test], rules: [Rule<Test>] = []) -> Plan<Test>
    fails PlanError {
  claim if succeeds {
    identical(result.tests, tests) and are_needs_of(result.precedence.needs, tests, rules)
  }

  claim if succeeds {
    every at, test in tests { not tests[..at].has(test) }
  }

  // A plan is only refused for a fault that it really has.
  claim if fails :too_many_tests(count) { count == tests.size and count > 64 }
  claim if fails :repeated_test(at) { 0 <= at < tests.size and tests[..at].has(tests[at]) }
  claim if fails :rule_with_unknown_test(at) {
    rules.get(at) is some(rule) and not (tests.has(rule.first) and tests.has(rule.then))
  }

  claim if fails :test_behind_cycle(at) {
    any reached: Mask {
      0 <= at < tests.size and is_dead_end(reached, tests, rules) and not has(reached, at)
    }
  }

  if tests.size > max_tests { fail :too_many_tests(tests.size) }
  for at, test in tests {
    if tests[..at].has(test) { fail :repeated_test(at) }
  }

  var needs = List<Mask>.filled(tests.size, 0)
  for at, rule in rules {
    invariant are_needs_of(needs, tests, rules[..at])

    first = tests.find(rule.first) else fail :rule_with_unknown_test(at)
    then = tests.find(rule.then) else fail :rule_with_unknown_test(at)
    needs[then] |= bit(first)
  }

  Plan {
    tests: copy tests,
    precedence: Precedence.new(needs) catch Unreachable { test } { fail :test_behind_cycle(test) },
  }
}

pub type Count = Size where it >= 1

pub data Options {
  // The most threads to use. There's never more than one for each core, which is the default.
  workers: Count? = none,
  // The most candidates in a batch. A slow test gets fewer, so that a batch takes about 1 ms.
  batch_size: Count = 16_384,
  // The most candidates in the queues and with the workers, all together. The default leaves room
  // for a batch in each queue and two for each worker. Less is safe, but makes thinner batches.
  capacity: Count? = none,
  // One batch in this many is exploratory, and those take about that share of the time at most,
  // apart from each test's latest. None turns exploration off.
  explore_every: Count? = 16,
  // Ranks a prerequisite together with the tests behind it, and not just by its own rejections.
  // Turn it on if a strict test has to follow a lenient one.
  look_ahead: Bool = false,
  // How many candidates the whole run may set aside because a call of `passes` failed for them. One
  // more failure than that stops the run.
  max_set_aside: Size = 0,
}

// A candidate that passed every test. `index` is its position among the candidates, and `route` is
// the position in the outcome's `routes` of the order in which it took the tests.
pub type Survivor = survivors.Survivor

// The order that the router had chosen for the next candidates to be rejected or to survive, once
// `decided` had been.
pub data Preference<Test: Copy + Owned> { decided: Int, order: List<Test> }

// What one test did over a whole run. `rejected` includes those that were set aside at it, and
// `nanos` is the time that it took on all workers together.
pub data Usage<Test: Copy + Owned> { test: Test, tested: Int, rejected: Int, nanos: Int }

// A candidate for which a call of this test failed. `index` is its position among the candidates.
pub data SetAside<Test: Copy + Owned> { index: Int, test: Test }

pub data Outcome<Test: Copy + Owned> {
  // These are in the candidates' order.
  survivors: List<Survivor>,
  // Each order of the tests that some survivor took, listed once.
  routes: List<List<Test>>,
  // The candidates that are set aside, in their order. With a record, that includes those whose
  // marks kept them out of this run.
  set_aside: List<SetAside<Test>>,
  // The changes in the router's preferred order, which is sampled for every thousandth of the
  // candidates. The last is what it preferred at the end.
  history: List<Preference<Test>>,
  // These are in the plan's order.
  usage: List<Usage<Test>>,
  // How many batches were run, and how many of those were exploratory.
  batches: Int,
  exploratory_batches: Int,
}

// Finds the candidates that pass every test. `passes` gives one test to one candidate, and is
// called from several threads at once. Its verdict shouldn't depend on when it's asked.
//
// If `passes` fails, the run stops and fails in the same way, unless `max_set_aside` still allows
// that candidate to be set aside. If the caller is canceled or reaches its deadline, the run fails
// with the reason.
pub fn Plan.screen<Test: Copy + Owned, Candidate, E: Copy>(
  self,
  candidates: [Candidate],
  options: Options = Options {},
  passes: concurrent fn(Test, Candidate) -> Bool fails E,
) -> Outcome<Test> fails E | tasks.CancelReason uses tasks, FineClock {
  // The workers are given the caller's plan, collection and options.
  claim before workers.run<Test, Candidate>(router, crew, job, _) {
    @is_set_up(router, options, candidates.size)
      and (if options.workers is some(most) { crew.size <= most })
      and crew.explore_every == options.explore_every
      and crew.max_set_aside == options.max_set_aside
      and identical(job.tests, @tests)
      and identical(job.candidates, candidates)
  } except [passes]

  // The outcome is that of a router that has decided every candidate.
  claim if succeeds {
    any workers.run<Test, Candidate>(_, _, _, _) returned ended {
      ended.router.is_finished() and @is_outcome_of(result, ended)
    }
  } except [passes]

  claim if succeeds { result.set_aside.size <= options.max_set_aside }

  crew = options.crew(marked: 0)
  router = @router(options, crew.size, candidates.size)
  job = Job { tests: @tests, candidates }
  results = with Recorder = NoRecord {} { workers.run(router, crew, job, passes) }
  @outcome(results)
}

// The verdicts for one collection, which `Plan.screen_with_record` adds to and carries on from.
pub type Record = records.Record
pub type Verdict = records.Verdict
pub type DamagedRecord = records.DamagedRecord

// Why a run with a record was refused. `wrong_size` has the collection's size and then the
// record's.
pub type RecordError = wrong_size(Int, Int) | repeated_name(Text)

RecordError is Shown {
  fn text(self) -> Text {
    match self {
      :wrong_size(size, recorded) => "there are {size} candidates, and the record is for {recorded}"
      :repeated_name(name) => "two tests are named \"{name}\""
    }
  }
}

// Like `screen`, but each candidate carries on from its verdicts in the record, which knows a test
// by the name that `name_of` gives it. The record gets this run's verdicts even if the run fails,
// apart from those of one batch for each worker at most.
//
// A call that failed is no verdict. But if a cancel or a deadline stops the run, it leaves marks of
// who was set aside. The next run lists those candidates and counts them against its allowance,
// without testing them, unless they outnumber it. A run that ends in any other way leaves no marks.
//
// The outcome has the whole collection's survivors and their routes. Its history, usage and batches
// cover this run alone.
pub fn Plan.screen_with_record<Test: Copy + Owned, Candidate, E: Copy>(
  self,
  candidates: [Candidate],
  edit record: Record,
  options: Options = Options {},
  name_of: fn(Test) -> Text,
  passes: concurrent fn(Test, Candidate) -> Bool fails E,
) -> Outcome<Test> fails E | RecordError | tasks.CancelReason uses tasks, FineClock {
  // The workers only start if the record fits, and are given those who carry on from it.
  claim before workers.run<Test, Candidate>(router, crew, job, _) {
    enroll returned _
      and (any Roster.backlog(_, _, _, _) returned backlog {
        @is_set_up_for(backlog, router, options)
      })
      and (if options.workers is some(most) { crew.size <= most })
      and crew.explore_every == options.explore_every
      and (any records.Record.take_marks(_, _, _, _) returned marks {
        marks.calls.size + crew.max_set_aside == options.max_set_aside
      })
      and identical(job.tests, @tests)
      and identical(job.candidates, candidates)
  } except [passes, name_of]

  // There's only an outcome once all of those have been decided.
  claim if succeeds {
    any workers.run<Test, Candidate>(_, _, _, _) returned ended {
      ended.router.is_finished() and any records.Record.take_marks(_, _, _, _) returned marks {
        @lists(result.set_aside, marks.calls + ended.failed_calls)
      }
    }
  } except [passes, name_of]

  // It has the survivors of the record as the run leaves it.
  claim if succeeds {
    any Roster.survivors(used, _, _) returned listed {
      (any enroll(_, _, _) returned enrolled { identical(enrolled, used) })
        and used.is_listing(result.survivors, listed.1, record.pages, record.size)
        and result.routes.size == listed.1.size
        and every at, route in result.routes { @names(route, listed.1[at]) }
    }
  } except [passes, name_of]

  claim if succeeds { result.set_aside.size <= options.max_set_aside }

  names = @tests.map(name_of)
  roster = enroll(edit record, names, candidates.size)
  marks = record.take_marks(roster, names, options.max_set_aside)
  undecided = roster.backlog(record.pages, record.size, marks.candidates)
  crew = options.crew(marked: marks.calls.size)
  router = @router_for_backlog(options, crew.size, undecided)
  job = Job { tests: @tests, candidates }
  recording = Recording { roster, names, heeded: marks.calls }
  results = recording.run(edit record, router, crew, job, passes)
  @outcome_with(roster.survivors(record.pages, record.size), marks.calls, results)
}
