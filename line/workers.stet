// Runs a router's batches on several cores. A worker takes the router's lock twice for each trip,
// and never holds it during a test.

import clock { FineClock }
import cores
import tasks
import ./batch { Batch, all_follow }
import ./explorer { Explorer, Period }
import ./failed_call { FailedCall }
import ./ledger { Quantity, in_parcels, is_kept }
import ./parcel { Answer, Parcel }
import ./policy { has_recorded }
import ./router { Router, Turn }
import ./trip { Report, Trip }
import ./verdicts { Verdicts, are_verdicts_of }

port Line {
  next() -> Turn
  give_back(take report: Report)
  abandon(failed_calls: [FailedCall])
}

// `changed` is woken whenever a worker that was told to wait might get another answer.
locked type SharedRouter {
  router: Router,
  changed: tasks.Notify,
  has_waiters: Bool = false,
  // The failed calls of the trips that will never come back.
  abandoned: List<FailedCall> = [],
}
  claim @router.is_balanced()
  // While anyone waits, some trip has yet to come back.
  claim if @has_waiters { @router.with_workers > 0 }

SharedRouter is Line {
  fn next(edit self) -> Turn {
    claim @has_waiters == (old @has_waiters or result is :wait)

    turn = @router.next()
    if turn is :wait { @has_waiters = true }
    turn
  }

  fn give_back(edit self, take report: Report) {
    claim has_recorded(@router.policy.gauges, old @router.policy.gauges, report.measurements)
    claim if old @has_waiters { wake(@changed) called }

    @router.give_back(report)
    if replace(edit @has_waiters, false) { wake(@changed) }
  }

  fn abandon(edit self, failed_calls: [FailedCall]) { @abandoned.extend(failed_calls) }
}

locked port Allowance = Places { take_one }

// How many more candidates may be set aside, by all of the workers together.
type Places { left: Size }

fn Places.take_one(edit self) -> Bool {
  claim result == (old @left > 0) and @left == old @left - Int(result)

  if @left == 0 { return false }
  @left -= 1
  true
}

// Claims can name the calls of these two, but not those of `tasks`.
fn wake(changed: tasks.Notify) { changed.wake_all() }

fn fail_if_canceled() fails tasks.CancelReason {
  if tasks.cancel_reason() is some(reason) { fail reason }
}

// Nor can they name a closure's.
fn call_keep(batch: [Verdicts], keep: fn([Verdicts])) { keep(batch) }

// Lets in any cancel that came due while this thread was computing. The task that sends it may be
// on this thread, and then needs a turn first.
fn receive_cancel() {
  for _ in 0..2 { _ = tasks.sleep(0s) }
}

// Returns the router once it has finished, and each worker's explorer. If the run is recorded,
// `keep` is given each batch's verdicts before its worker starts another. If a cancel or a deadline
// stops the run, `on_stop` is given the calls whose candidates it had set aside.
pub fn run<Test, Candidate, E: Copy>(
  take router: Router,
  worker_count: Size,
  explore_every: Period?,
  max_set_aside: Size,
  tests: [Test],
  candidates: [Candidate],
  passes: concurrent fn(Test, Candidate) -> Bool fails E,
  keep: concurrent fn([Verdicts]),
  on_stop: fn([FailedCall]),
) -> (Router, List<Explorer>) fails E | tasks.CancelReason {
  require worker_count >= 1
  proved require router.is_balanced()

  claim before Explorer.new(period, test_count) {
    period == explore_every and test_count == tests.size
  } except [passes]

  claim if succeeds { result.0.is_finished() and result.1.size == worker_count }
  claim if succeeds { result.0.failed_calls.size <= max_set_aside }

  changed = tasks.Notify.new()
  is_recorded = router.is_recorded()
  var shared = SharedRouter { router, changed }

  // Unlike cores.each, a map can be called from any task. If it can't have the cores, the workers
  // run one after another. The first then does everything, and never has to wait.
  explorers = with Line = edit shared, Allowance = Places { left: max_set_aside } {
    cores.map(List.filled(worker_count, ()), _ => {
      // Even unused, a catch in the sifts' loops makes the quickest tests up to a fifth slower.
      if max_set_aside == 0 {
        work(
          changed,
          explore_every,
          is_recorded,
          tests,
          candidates,
          (test, candidate) => some(passes(test, candidate)),
          keep,
        )
      } else {
        work(
          changed,
          explore_every,
          is_recorded,
          tests,
          candidates,
          (test, candidate) => answer(test, candidate, passes),
          keep,
        )
      }
    })
  } catch tasks.CancelReason(reason) {
    // A test's own failure isn't caught here, even if it's a timeout.
    on_stop(shared.router.failed_calls + shared.abandoned)

    // The first worker to meet the caller's deadline cancels the others, which give that reason.
    fail tasks.cancel_reason() else reason
  }

  // A proof can't see that the workers' waits only end early for a cancel, or follow the allowance
  // across its lock.
  if not shared.router.is_finished() { panic("the workers stopped with candidates undecided") }
  if shared.router.failed_calls.size > max_set_aside { panic("too many candidates were set aside") }
  (take shared.router, explorers)
}

// Gives one candidate a test. If the call fails, that only ends the run once the allowance is
// spent.
inline fn answer<Test, Candidate, E>(
  test: Test,
  candidate: Candidate,
  passes: fn(Test, Candidate) -> Bool fails E,
) -> Answer fails E | tasks.CancelReason {
  claim if succeeds {
    result == (some(passes(test, candidate)) catch _ { none })
  }

  // Each candidate that's set aside takes one place of the allowance.
  claim Allowance.take_one.calls.size <= 1 except [passes]
  claim if succeeds { (result is none) == (Allowance.take_one returned true) } except [passes]

  some(passes(test, candidate)) catch failure {
    // A call that was only interrupted says nothing about its candidate.
    fail_if_canceled()
    if not Allowance.take_one() { fail failure }
    none
  }
}

fn work<Test, Candidate, E: Copy>(
  changed: tasks.Notify,
  explore_every: Period?,
  is_recorded: Bool,
  tests: [Test],
  candidates: [Candidate],
  passes: concurrent fn(Test, Candidate) -> Answer fails E,
  keep: concurrent fn([Verdicts]),
) -> Explorer fails E | tasks.CancelReason {
  // A worker gives each trip back before it asks for another, and so before it can be told to wait.
  claim before Line.next() { has_returned_every_trip() } except [passes]
  claim if succeeds {
    after travel returned _ { Line.give_back called }
  } except [passes]

  // A worker that was cut short fails.
  claim if succeeds { fail_if_canceled returned _ } except [passes]
  claim if succeeds {
    after Line.give_back returned _ { fail_if_canceled returned _ }
  } except [passes]

  var explorer = Explorer.new(explore_every, tests.size), scratch = List<u16>()
  while take changed.wait_for_item(next_turn) is :ok(:run(trip)) {
    report = travel(trip, edit explorer, edit scratch, is_recorded, tests, candidates, passes, keep)
    Line.give_back(report)
  }

  // Even if every batch was run, a cancel may have interrupted a test and spoiled its verdict.
  fail_if_canceled()
  explorer
}

spec fn has_returned_every_trip() -> Bool {
  after Line.next() returned :run(_) { Line.give_back called }
}

fn travel<Test, Candidate, E: Copy>(
  take trip: Trip,
  edit explorer: Explorer,
  edit scratch: List<u16>,
  is_recorded: Bool,
  tests: [Test],
  candidates: [Candidate],
  passes: concurrent fn(Test, Candidate) -> Answer fails E,
  keep: concurrent fn([Verdicts]),
) -> Report fails E | tasks.CancelReason {
  claim if succeeds and trip.is_ready() { result.measurements.size > 0 }

  // The explorer only earns turns from batches that were really run.
  claim if succeeds {
    explorer.continues(old explorer)
      and explorer.batches - old explorer.batches
        == result.measurements.size - trip.measurements.size
  }

  // Verdicts are only kept if there was still no cancel once they had been given. Each batch's are
  // kept before the next begins, so a worker that's stopped loses those of one batch at most.
  claim before call_keep(_, _) {
    after run_batch returned _ { fail_if_canceled returned _ }
  } except [passes, keep]

  claim before run_batch<Test, Candidate>(_, _, _, _, _, _, _, _) {
    if is_recorded {
      after run_batch returned _ { call_keep called }
    }
  } except [passes, keep]

  claim if succeeds and is_recorded {
    after run_batch returned _ { call_keep called }
  } except [passes, keep]

  {
    while take trip.next(edit explorer) is some(batch) {
      (verdicts, _, _) = run_batch(
        batch,
        edit trip,
        edit explorer,
        edit scratch,
        is_recorded,
        tests,
        candidates,
        passes,
      )
      if verdicts is some(given) {
        // A cancel or a deadline may have interrupted the test, and spoiled a verdict.
        fail_if_canceled()
        call_keep(given, keep)
      }

      // A cancel, such as the one for another worker's failure, only arrives at a wait.
      if not tasks.yield_now() { fail_if_canceled() }
    }
  } catch failure {
    Line.abandon(trip.failed_calls)

    // A call may only have failed because it was interrupted.
    receive_cancel()
    fail_if_canceled()
    fail failure
  }

  trip.end()
}

// Gives a batch its test, and hands what's left back to its trip. Returns its verdicts if the run
// is recorded, and shows proofs what was left and who was set aside.
pub fn run_batch<Test, Candidate, E: Copy>(
  take batch: Batch,
  edit trip: Trip,
  edit explorer: Explorer,
  edit scratch: List<u16>,
  is_recorded: Bool,
  tests: [Test],
  candidates: [Candidate],
  passes: concurrent fn(Test, Candidate) -> Answer fails E,
) -> (List<Verdicts>?, ProofOnly<List<Parcel>>, ProofOnly<Set<Int>>) fails E {
  claim if succeeds { all_follow(result.1, batch.parcels, batch.test) }
  claim if succeeds {
    result.1.size == batch.parcels.size and every at, parcel in batch.parcels {
      every member in parcel.members {
        result.1[at].members.has(member)
          == is_passed(batch.test, parcel.origin + member, tests, candidates, passes)
      }
    }
  }

  claim if succeeds {
    every quantity: Quantity {
      is_kept(
        quantity,
        trip.amount(quantity),
        (old trip).amount(quantity) + in_parcels(quantity, result.1),
      )
    }
  }

  claim if succeeds {
    every position: Int {
      result.2.has(position)
        == ((any parcel in batch.parcels { parcel.holds(position) })
          and is_set_aside(batch.test, position, tests, candidates, passes))
    }
  }

  claim if succeeds {
    failed_call.has_added(trip.failed_calls, old trip.failed_calls, batch.test, result.2)
  }

  claim if succeeds { (result.0 is not none) == is_recorded }
  claim if succeeds and result.0 is some(verdicts) {
    are_verdicts_of(verdicts, batch.test, batch.parcels, result.1, result.2)
  }

  claim if succeeds { trip.measurements.size == old trip.measurements.size + 1 }
  claim if succeeds {
    explorer.batches == old explorer.batches + 1 and explorer.continues(old explorer)
  }

  claim trip.load == old trip.load and identical(trip.policy, old trip.policy)

  // The trip is told the time between a reading of the clock before the test, and one after it.
  claim before Batch.sift(_, _, _, _, _) { FineClock.nanos.calls.size == 1 } except [passes]
  claim before Trip.give_back(_, _, nanos, _) {
    FineClock.nanos.calls.size == 2
      and FineClock.nanos.calls[0].result is some(began)
      and FineClock.nanos.calls[1].result is some(ended)
      and nanos == ended - began
      and after Batch.sift returned _ { FineClock.nanos called }
  } except [passes]

  test_id = batch.test
  test = tests[test_id]
  var unanswered = Set<Int>()
  tested: List<Parcel>? = if is_recorded { batch.parcels } else { none }
  start = FineClock.nanos()
  sifted = batch.sift(candidates, edit scratch, edit unanswered, candidate => {
    passes(test, candidate)
  }) catch failure {
    trip.lose_batch(test_id, unanswered)
    fail failure
  }

  nanos = FineClock.nanos() - start
  verdicts = tested.map(before => {
    List.filled_by(
      before.size,
      at => Verdicts.new(sifted.test, before[at], sifted.parcels[at], sifted.set_aside),
    )
  })

  spec (left, set_aside) = (sifted.parcels, sifted.set_aside)
  trip.give_back(sifted, nanos, edit explorer)
  (verdicts, proof_only(left), proof_only(set_aside))
}

// Says that the candidate at this position passes the test at that one.
pub spec fn is_passed<Test, Candidate, E>(
  test: Int,
  position: Int,
  tests: [Test],
  candidates: [Candidate],
  passes: fn(Test, Candidate) -> Answer fails E,
) -> Bool {
  0 <= test < tests.size
    and 0 <= position < candidates.size
    and (passes(tests[test], candidates[position]) catch _ { none }) == true
}

// Says that it gets no answer from that test.
pub spec fn is_set_aside<Test, Candidate, E>(
  test: Int,
  position: Int,
  tests: [Test],
  candidates: [Candidate],
  passes: fn(Test, Candidate) -> Answer fails E,
) -> Bool {
  0 <= test < tests.size
    and 0 <= position < candidates.size
    and (passes(tests[test], candidates[position]) catch _ { false }) is none
}

fn next_turn() -> Turn? {
  turn = Line.next()
  if turn is :wait { none } else { turn }
}
