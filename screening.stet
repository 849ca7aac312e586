// Screens candidates through pass-or-fail tests on several cores, in whichever order is currently
// rejecting the most for the least work.

pub module

import clock { FineClock }
import cores
import tasks
import ./line/explorer
import ./line/failed_call { FailedCall, count_for }
import ./line/paths { are_all_needs_of, with_indirect_needs }
import ./line/precedence { Mask, Precedence, Unreachable, bit, has }
import ./line/queue { Queue }
import ./line/recorder { NoRecord, Recorder }
import ./line/router { Limits, Router }
import ./line/running { Job }
import ./line/survivors
import ./line/verdicts { Verdicts }
import ./line/workers { Crew, Results }
import ./record as records
import ./record/roster { Roster }

pub const max_tests = precedence.max_tests

// The tests that a candidate has to pass, and the order that some of them have to come in. A Test
// is whatever you name your tests by, such as a variant or a Text.
pub type Plan<Test: Copy + Owned> { pub readonly tests: List<Test>, precedence: Precedence }
  claim @precedence.needs.size == @tests.size

// Each test's prerequisites, which `Plan.new` claims to be just those in the rules.
internal spec fn Plan.needs(self) -> [Mask] { @precedence.needs }

// Requires that no candidate takes `then` until it has passed `first`.
pub data Rule<Test: Copy + Owned> { first: Test, then: Test }

// Why a plan was refused. Apart from the count in `too_many_tests`, each number is a position in
// the list of tests or of rules.
pub type PlanError =
  | too_many_tests(Int)
  | repeated_test(Int)
  | rule_with_unknown_test(Int)
  | test_behind_cycle(Int)

PlanError is Shown {
  fn text(self) -> Text {
    match self {
      :too_many_tests(count) => "there are {count} tests, and a plan can have at most {max_tests}"
      :repeated_test(at) => "the test at position {at} repeats an earlier one"
      :rule_with_unknown_test(at) => "the rule at position {at} names a test that isn't listed"
      :test_behind_cycle(at) => "a cycle in the rules blocks the test at position {at}"
    }
  }
}

pub fn Plan.new<Test: Copy + Owned + Equal>(tests: [Test], rules: [Rule<Test>] = []) -> Plan<Test>
    fails PlanError {
  claim if succeeds {
    identical(result.tests, tests) and are_needs_of(result.precedence.needs, tests, rules)
  }

  claim if succeeds {
    every at, test in tests { not tests[..at].has(test) }
  }

  // A plan is only refused for a fault that it really has.
  claim if fails :too_many_tests(count) { count == tests.size and count > 64 }
  claim if fails :repeated_test(at) { 0 <= at < tests.size and tests[..at].has(tests[at]) }
  claim if fails :rule_with_unknown_test(at) {
    rules.get(at) is some(rule) and not (tests.has(rule.first) and tests.has(rule.then))
  }

  claim if fails :test_behind_cycle(at) {
    any reached: Mask {
      0 <= at < tests.size and is_dead_end(reached, tests, rules) and not has(reached, at)
    }
  }

  if tests.size > max_tests { fail :too_many_tests(tests.size) }
  for at, test in tests {
    if tests[..at].has(test) { fail :repeated_test(at) }
  }

  var needs = List<Mask>.filled(tests.size, 0)
  for at, rule in rules {
    invariant are_needs_of(needs, tests, rules[..at])

    first = tests.find(rule.first) else fail :rule_with_unknown_test(at)
    then = tests.find(rule.then) else fail :rule_with_unknown_test(at)
    needs[then] |= bit(first)
  }

  Plan {
    tests: copy tests,
    precedence: Precedence.new(needs) catch Unreachable { test } { fail :test_behind_cycle(test) },
  }
}

// Says that each test needs those that the rules put before it, and no others.
spec fn are_needs_of<Test: Copy + Owned + Equal>(
  needs: [Mask],
  tests: [Test],
  rules: [Rule<Test>],
) -> Bool {
  needs.size == tests.size
    and tests.size <= max_tests
    and (every rule in rules {
      tests.find(rule.first) is some(first)
        and tests.find(rule.then) is some(then)
        and has(needs[then], first)
    })
    and every then, needed in needs {
      every first in 0..max_tests {
        if has(needed, first) {
          any rule in rules {
            tests.find(rule.first) == first and tests.find(rule.then) == then
          }
        }
      }
    }
}

// Says that each test outside `reached` has to come after another that's outside it too, which
// takes a cycle.
spec fn is_dead_end<Test: Copy + Owned + Equal>(
  reached: Mask,
  tests: [Test],
  rules: [Rule<Test>],
) -> Bool {
  tests.size <= max_tests and every then in 0..tests.size {
    has(reached, then) or any rule in rules {
      tests.find(rule.then) == then
        and tests.find(rule.first) is some(first)
        and not has(reached, first)
    }
  }
}

pub type Count = Size where it >= 1

pub data Options {
  // The most threads to use. There's never more than one for each core, which is the default.
  workers: Count? = none,
  // The most candidates in a batch. A slow test gets fewer, so that a batch takes about 1 ms.
  batch_size: Count = 16_384,
  // The most candidates in the queues and with the workers, all together. The default leaves room
  // for a batch in each queue and two for each worker. Less is safe, but makes thinner batches.
  capacity: Count? = none,
  // One batch in this many is exploratory, and those take about that share of the time at most,
  // apart from each test's latest. None turns exploration off.
  explore_every: Count? = 16,
  // Ranks a prerequisite together with the tests behind it, and not just by its own rejections.
  // Turn it on if a strict test has to follow a lenient one.
  look_ahead: Bool = false,
  // How many candidates the whole run may set aside because a call of `passes` failed for them. One
  // more failure than that stops the run.
  max_set_aside: Size = 0,
}

// A candidate that passed every test. `index` is its position among the candidates, and `route` is
// the position in the outcome's `routes` of the order in which it took the tests.
pub type Survivor = survivors.Survivor

// The order that the router had chosen for the next candidates to be rejected or to survive, once
// `decided` had been.
pub data Preference<Test: Copy + Owned> { decided: Int, order: List<Test> }

// What one test did over a whole run. `rejected` includes those that were set aside at it, and
// `nanos` is the time that it took on all workers together.
pub data Usage<Test: Copy + Owned> { test: Test, tested: Int, rejected: Int, nanos: Int }

// A candidate for which a call of this test failed. `index` is its position among the candidates.
pub data SetAside<Test: Copy + Owned> { index: Int, test: Test }

pub data Outcome<Test: Copy + Owned> {
  // These are in the candidates' order.
  survivors: List<Survivor>,
  // Each order of the tests that some survivor took, listed once.
  routes: List<List<Test>>,
  // The candidates that this run set aside, in their order.
  set_aside: List<SetAside<Test>>,
  // The changes in the router's preferred order, which is sampled for every thousandth of the
  // candidates. The last is what it preferred at the end.
  history: List<Preference<Test>>,
  // These are in the plan's order.
  usage: List<Usage<Test>>,
  // How many batches were run, and how many of those were exploratory.
  batches: Int,
  exploratory_batches: Int,
}

// Finds the candidates that pass every test. `passes` gives one test to one candidate, and is
// called from several threads at once. Its verdict shouldn't depend on when it's asked.
//
// If `passes` fails, the run stops and fails in the same way, unless `max_set_aside` still allows
// that candidate to be set aside. If the caller is canceled or reaches its deadline, the run fails
// with the reason.
pub fn Plan.screen<Test: Copy + Owned, Candidate, E: Copy>(
  self,
  candidates: [Candidate],
  options: Options = Options {},
  passes: concurrent fn(Test, Candidate) -> Bool fails E,
) -> Outcome<Test> fails E | tasks.CancelReason uses tasks, FineClock {
  // The workers are given the caller's plan, collection and options.
  claim before workers.run<Test, Candidate>(router, crew, job, _) {
    @is_set_up(router, options, candidates.size)
      and (if options.workers is some(most) { crew.size <= most })
      and crew.explore_every == options.explore_every
      and crew.max_set_aside == options.max_set_aside
      and identical(job.tests, @tests)
      and identical(job.candidates, candidates)
  } except [passes]

  // The outcome is that of a router that has decided every candidate.
  claim if succeeds {
    any workers.run<Test, Candidate>(_, _, _, _) returned ended {
      ended.router.is_finished() and @is_outcome_of(result, ended)
    }
  } except [passes]

  claim if succeeds { result.set_aside.size <= options.max_set_aside }

  crew = options.crew(marked: 0)
  router = @router(options, crew.size, candidates.size)
  job = Job { tests: @tests, candidates }
  results = with Recorder = NoRecord {} { workers.run(router, crew, job, passes) }
  @outcome(results)
}

// The verdicts for one collection, which `Plan.screen_with_record` adds to and carries on from.
pub type Record = records.Record
pub type Verdict = records.Verdict
pub type DamagedRecord = records.DamagedRecord

// Why a run with a record was refused. `wrong_size` has the collection's size and then the
// record's.
pub type RecordError = wrong_size(Int, Int) | repeated_name(Text)

RecordError is Shown {
  fn text(self) -> Text {
    match self {
      :wrong_size(size, recorded) => "there are {size} candidates, and the record is for {recorded}"
      :repeated_name(name) => "two tests are named \"{name}\""
    }
  }
}

// The record has a lock of its own, so that adding to it doesn't hold up the router.
locked type SharedRecord {
  record: Record,
  roster: Roster,
  names: List<Text>,
  heeded: List<FailedCall>,
}

SharedRecord is Recorder {
  fn is_on(self) -> Bool { true }

  fn keep(edit self, batch: [Verdicts]) { @record.keep(@roster, batch) }

  fn mark(edit self, calls: [FailedCall]) { @record.add_marks(@names, @heeded + calls) }
}

// Like `screen`, but each candidate carries on from its verdicts in the record, which knows a test
// by the name that `name_of` gives it. The record gets this run's verdicts even if the run fails,
// apart from those of one batch for each worker at most.
//
// A call that failed is no verdict. But if a cancel or a deadline stops the run, it leaves marks of
// who was set aside. The next run lists those candidates and counts them against its allowance,
// without testing them, unless they outnumber it. A run that ends in any other way leaves no marks.
//
// The outcome has the whole collection's survivors and their routes. Its history, usage and batches
// cover this run alone.
pub fn Plan.screen_with_record<Test: Copy + Owned, Candidate, E: Copy>(
  self,
  candidates: [Candidate],
  edit record: Record,
  options: Options = Options {},
  name_of: fn(Test) -> Text,
  passes: concurrent fn(Test, Candidate) -> Bool fails E,
) -> Outcome<Test> fails E | RecordError | tasks.CancelReason uses tasks, FineClock {
  // The workers only start if the record fits, and are given those who carry on from it.
  claim before workers.run<Test, Candidate>(router, crew, job, _) {
    enroll returned _
      and (any Roster.backlog(_, _, _, _) returned backlog {
        @is_set_up_for(backlog, router, options)
      })
      and (if options.workers is some(most) { crew.size <= most })
      and crew.explore_every == options.explore_every
      and (any records.Record.take_marks(_, _, _, _) returned marks {
        marks.calls.size + crew.max_set_aside == options.max_set_aside
      })
      and identical(job.tests, @tests)
      and identical(job.candidates, candidates)
  } except [passes, name_of]

  // There's only an outcome once all of those have been decided.
  claim if succeeds {
    any workers.run<Test, Candidate>(_, _, _, _) returned ended {
      ended.router.is_finished() and any records.Record.take_marks(_, _, _, _) returned marks {
        @lists(result.set_aside, marks.calls + ended.failed_calls)
      }
    }
  } except [passes, name_of]

  // It has the survivors of the record as the run leaves it.
  claim if succeeds {
    any Roster.survivors(used, _, _) returned listed {
      (any enroll(_, _, _) returned enrolled { identical(enrolled, used) })
        and used.is_listing(result.survivors, listed.1, record.pages, record.size)
        and result.routes.size == listed.1.size
        and every at, route in result.routes { @names(route, listed.1[at]) }
    }
  } except [passes, name_of]

  claim if succeeds { result.set_aside.size <= options.max_set_aside }

  names = @tests.map(name_of)
  roster = enroll(edit record, names, candidates.size)
  marks = record.take_marks(roster, names, options.max_set_aside)
  undecided = roster.backlog(record.pages, record.size, marks.candidates)
  crew = options.crew(marked: marks.calls.size)
  router = @router_for_backlog(options, crew.size, undecided)
  var shared = SharedRecord {
    record: replace(edit record, Record.new(0)),
    roster,
    names,
    heeded: marks.calls,
  }

  results = with Recorder = edit shared {
    workers.run(router, crew, Job { tests: @tests, candidates }, passes)
  } catch failure {
    record = take shared.record
    fail failure
  }

  record = take shared.record
  @outcome_with(roster.survivors(record.pages, record.size), marks.calls, results)
}

internal fn enroll(edit record: Record, names: [Text], candidate_count: Size) -> Roster
    fails RecordError {
  // A run is only refused for a fault that it has, and the record is then unchanged.
  claim fails == (candidate_count != old record.size or not records.are_distinct(names))
  claim if fails { identical(record, old record) }

  claim if succeeds {
    record.size == candidate_count and record.has_roster(result, names)
  }

  claim if (old record).is_sound() {
    record.is_sound() and every index: Int { record.told(index) == (old record).told(index) }
  }

  claim every index: Int {
    every name: Text {
      record.is_marked(index, name) == (old record).is_marked(index, name)
    }
  }

  if candidate_count != record.size { fail :wrong_size(candidate_count, record.size) }
  for at, name in names {
    if names[..at].has(name) { fail :repeated_name(name) }
  }

  record.enroll(names)
}

// `marked` is how many places of the allowance are taken already.
fn Options.crew(self, marked: Size) -> Crew {
  Crew {
    size: min(@workers else cores.count(), cores.count()),
    explore_every: @explore_every,
    max_set_aside: @max_set_aside - marked,
  }
}

internal fn Plan.router_for_backlog(
  self,
  options: Options,
  worker_count: Count,
  take backlog: Queue,
) -> Router {
  claim @is_set_up_for(backlog, result, options)

  count = backlog.size
  limits = options.limits(@tests.size, worker_count, count)
  Router.new(with_indirect_needs(@precedence), count, limits, options.look_ahead, backlog)
}

internal fn Plan.router(
  self,
  options: Options,
  worker_count: Count,
  candidate_count: Size,
) -> Router {
  claim @is_set_up(result, options, candidate_count)

  limits = options.limits(@tests.size, worker_count, candidate_count)
  Router.new(@precedence, candidate_count, limits, options.look_ahead)
}

spec fn Plan.is_set_up(self, router: Router, options: Options, candidate_count: Int) -> Bool {
  router.is_new(candidate_count, none)
    and router.policy.precedence.needs == @precedence.needs
    and options.are_kept_by(router)
}

spec fn Plan.is_set_up_for(self, backlog: Queue, router: Router, options: Options) -> Bool {
  router.is_new(backlog.size, backlog)
    and are_all_needs_of(router.policy.precedence.needs, @precedence.needs)
    and options.are_kept_by(router)
}

spec fn Options.are_kept_by(self, router: Router) -> Bool {
  router.policy.looks_ahead() == @look_ahead
    and router.limits.batch_size <= @batch_size
    and if @capacity is some(capacity) { router.limits.capacity == capacity }
}

fn Options.limits(self, test_count: Size, worker_count: Count, candidate_count: Size) -> Limits {
  claim never panics
  claim result.capacity
    == (@capacity
      else min(result.batch_size * (test_count + 2 * worker_count), max(candidate_count, 1)))

  // The batch size is only lowered if some worker would otherwise go without a batch.
  claim result.batch_size <= @batch_size
  claim if @batch_size * worker_count <= min(candidate_count, @capacity else candidate_count) {
    result.batch_size == @batch_size
  }

  // The line has no use for more room than all of the candidates would take.
  enough = max(candidate_count, 1)
  room = min(@capacity else enough, enough)

  // One batch mustn't fill the line, and leave the other workers idle.
  batch_size = min(@batch_size, max(room / worker_count, 1))
  usual = Int(min(i128(batch_size) * (test_count + 2 * worker_count), enough))
  Limits { batch_size, capacity: @capacity else usual }
}

// Says that the outcome has the run's survivors, their routes and its failed calls, in the
// plan's own terms.
spec fn Plan.is_outcome_of(self, outcome: Outcome<Test>, results: Results) -> Bool {
  router = results.router
  (every survivor in outcome.survivors {
    any parcel in router.survivors {
      parcel.source.holds(survivor.index)
        and outcome.routes.get(survivor.route) is some(route)
        and @names(route, parcel.source.route)
    }
  })
    and @lists(outcome.set_aside, results.failed_calls)
    and survivors.has_every_member(outcome.survivors, router.survivors)
    and if survivors.are_apart(router.survivors) { survivors.is_in_order(outcome.survivors) }
}

// Says that these are the tests at those positions in the plan.
internal spec fn Plan.names(self, tests: [Test], order: [u8]) -> Bool {
  tests.size == order.size
    and every at, test in order { test < @tests.size and identical(tests[at], @tests[test]) }
}

internal fn Plan.outcome(self, results: Results) -> Outcome<Test> {
  claim @is_outcome_of(result, results)

  @outcome_with(survivors.collect(results.router.survivors), [], results)
}

// `listed` is the survivors and their routes, and `failed_earlier` is the calls of earlier runs
// whose candidates are still set aside.
internal fn Plan.outcome_with(
  self,
  take listed: (List<Survivor>, List<List<u8>>),
  failed_earlier: [FailedCall],
  results: Results,
) -> Outcome<Test> {
  (in_order, routes) = take listed
  usage = List.filled_by(@tests.size, at => {
    total = results.router.policy.gauges[at].total
    Usage { test: @tests[at], tested: total.tested, rejected: total.rejected, nanos: total.nanos }
  })

  Outcome {
    survivors: in_order,
    routes: routes.map(route => @tests_in(route)),
    set_aside: @set_aside(failed_earlier + results.failed_calls),
    history: results.router.history.entries.map(entry => Preference {
      decided: entry.decided,
      order: @tests_in(entry.order),
    }),
    usage,
    batches: results.explorers.sum(explorer => explorer.batches),
    exploratory_batches: results.explorers.sum(explorer => explorer.exploratory_batches),
  }
}

fn Plan.set_aside(self, calls: [FailedCall]) -> List<SetAside<Test>> {
  claim @lists(result, calls)

  calls
    .sorted_by(call => call.index)
    .map(call => SetAside { index: call.index, test: @tests[call.test] })
}

// Says that there's an entry for each of these calls, in the candidates' order.
internal spec fn Plan.lists(self, set_aside: [SetAside<Test>], calls: [FailedCall]) -> Bool {
  set_aside.size == calls.size
    and (every at in 1..set_aside.size { set_aside[at - 1].index <= set_aside[at].index })
    and (every position: Int {
      set_aside.count(entry => entry.index == position) == count_for(position, calls)
    })
    and every entry in set_aside {
      any call in calls {
        call.index == entry.index
          and call.test < @tests.size
          and identical(entry.test, @tests[call.test])
      }
    }
}

fn Plan.tests_in(self, order: [u8]) -> List<Test> {
  claim @names(result, order)

  order.map(test => @tests[test])
}
