// Runs a router's batches on several cores. A worker takes the router's lock twice for each trip,
// or three times if calls failed, and never holds it during a test.

import cores
import tasks
import ./allowance { Allowance, Places, answer }
import ./cancels { fail_if_canceled, receive_cancel }
import ./explorer { Explorer, Period }
import ./failed_call { FailedCall }
import ./parcel { Answer }
import ./policy { has_recorded }
import ./recorder { Recorder }
import ./router { Router, Turn }
import ./running { Job, Worker, run_batch }
import ./trip { Report, Trip }

// How many workers there are, and the options that they go by.
pub data Crew { size: Size, explore_every: Period?, max_set_aside: Size }

// What a run that ends well leaves. The failed calls are those whose candidates it set aside.
pub data Results { router: Router, explorers: List<Explorer>, failed_calls: List<FailedCall> }

port Line {
  next() -> Turn
  give_back(take report: Report)
  hand_in(calls: [FailedCall])
}

// `changed` is woken whenever a worker that was told to wait might get another answer.
locked type SharedRouter {
  router: Router,
  changed: tasks.Notify,
  has_waiters: Bool = false,
  // Those of every trip that has ended, even if a failure or a cancel ended it.
  failed_calls: List<FailedCall> = [],
}
  claim @router.is_balanced()
  // While anyone waits, some trip has yet to come back.
  claim if @has_waiters { @router.with_workers > 0 }

SharedRouter is Line {
  fn next(edit self) -> Turn {
    claim @has_waiters == (old @has_waiters or result is :wait)

    turn = @router.next()
    if turn is :wait { @has_waiters = true }
    turn
  }

  fn give_back(edit self, take report: Report) {
    claim has_recorded(@router.policy.gauges, old @router.policy.gauges, report.measurements)
    claim if old @has_waiters { wake(@changed) called }

    @router.give_back(report)
    if replace(edit @has_waiters, false) { wake(@changed) }
  }

  fn hand_in(edit self, calls: [FailedCall]) {
    claim @failed_calls == old @failed_calls + calls

    @failed_calls.extend(calls)
  }
}

// Claims can name the calls of this, but not those of `tasks`.
fn wake(changed: tasks.Notify) { changed.wake_all() }

// Returns once the router has finished.
pub fn run<Test, Candidate, E: Copy>(
  take router: Router,
  crew: Crew,
  job: Job<Test, Candidate>,
  passes: concurrent fn(Test, Candidate) -> Bool fails E,
) -> Results fails E | tasks.CancelReason {
  require crew.size >= 1
  proved require router.is_balanced()

  claim before Explorer.new(period, test_count) {
    period == crew.explore_every and test_count == job.tests.size
  } except [passes]

  claim if succeeds {
    result.router.is_finished() and result.explorers.size == crew.size
  }

  claim if succeeds { result.failed_calls.size <= crew.max_set_aside }

  changed = tasks.Notify.new()
  is_recording = Recorder.is_on()
  var shared = SharedRouter { router, changed }

  // Unlike cores.each, a map can be called from any task. If it can't have the cores, the workers
  // run one after another. The first then does everything, and never has to wait.
  explorers = with Line = edit shared, Allowance = Places { left: crew.max_set_aside } {
    cores.map(List.filled(crew.size, ()), _ => {
      worker = Worker { explorer: Explorer.new(crew.explore_every, job.tests.size), is_recording }

      // Even unused, a catch in the sifts' loops makes the quickest tests up to a fifth slower.
      if crew.max_set_aside == 0 {
        work(worker, changed, job, (test, candidate) => some(passes(test, candidate)))
      } else {
        work(worker, changed, job, (test, candidate) => answer(test, candidate, passes))
      }
    })
  } catch tasks.CancelReason(reason) {
    // A test's own failure isn't caught here, even if it's a timeout.
    Recorder.mark(shared.failed_calls)

    // The first worker to meet the caller's deadline cancels the others, which give that reason.
    fail tasks.cancel_reason() else reason
  }

  // A proof can't see that the workers' waits only end early for a cancel, or follow the allowance
  // across its lock.
  if not shared.router.is_finished() { panic("the workers stopped with candidates undecided") }
  if shared.failed_calls.size > crew.max_set_aside { panic("too many candidates were set aside") }

  Results { router: take shared.router, explorers, failed_calls: take shared.failed_calls }
}

fn work<Test, Candidate, E: Copy>(
  take worker: Worker,
  changed: tasks.Notify,
  job: Job<Test, Candidate>,
  passes: concurrent fn(Test, Candidate) -> Answer fails E,
) -> Explorer fails E | tasks.CancelReason {
  // A worker gives each trip back before it asks for another, and so before it can be told to wait.
  claim before Line.next() { has_returned_every_trip() } except [passes]
  claim if succeeds {
    after travel returned _ { Line.give_back called }
  } except [passes]

  // However a trip ends, its failed calls are handed in.
  claim after travel returned _ { hand_in_failed_calls called } except [passes]
  claim after travel failed { hand_in_failed_calls called } except [passes]

  // A worker that was cut short fails.
  claim if succeeds { fail_if_canceled returned _ } except [passes]
  claim if succeeds {
    after Line.give_back returned _ { fail_if_canceled returned _ }
  } except [passes]

  while take changed.wait_for_item(next_turn) is :ok(:run(trip)) {
    report = travel(edit worker, trip, job, passes) catch failure {
      hand_in_failed_calls(edit worker)

      // A call may only have failed because it was interrupted.
      receive_cancel()
      fail_if_canceled()
      fail failure
    }

    hand_in_failed_calls(edit worker)
    Line.give_back(report)
  }

  // Even if every batch was run, a cancel may have interrupted a test and spoiled its verdict.
  fail_if_canceled()
  take worker.explorer
}

// Most trips have none, and then needn't take the lock for them.
fn hand_in_failed_calls(edit worker: Worker) {
  claim worker.failed_calls == []
  claim if old worker.failed_calls != [] { Line.hand_in(old worker.failed_calls) called }

  if worker.failed_calls.is_empty() { return }
  Line.hand_in(worker.failed_calls)
  worker.failed_calls.clear()
}

spec fn has_returned_every_trip() -> Bool {
  after Line.next() returned :run(_) { Line.give_back called }
}

fn travel<Test, Candidate, E: Copy>(
  edit worker: Worker,
  take trip: Trip,
  job: Job<Test, Candidate>,
  passes: concurrent fn(Test, Candidate) -> Answer fails E,
) -> Report fails E | tasks.CancelReason {
  claim if succeeds and trip.is_ready() { result.measurements.size > 0 }

  // The explorer only earns turns from batches that were really run.
  claim if succeeds {
    worker.explorer.continues(old worker.explorer)
      and worker.explorer.batches - old worker.explorer.batches
        == result.measurements.size - trip.measurements.size
  }

  claim (old worker.failed_calls).is_prefix_of(worker.failed_calls)

  // Verdicts are only kept if there was still no cancel once they had been given. Each batch's are
  // kept before the next begins, so a worker that's stopped loses those of one batch at most.
  claim before Recorder.keep(_) {
    after run_batch returned _ { fail_if_canceled returned _ }
  } except [passes]

  claim before run_batch<Test, Candidate>(_, _, _, _, _) {
    if old worker.is_recording {
      after run_batch returned _ { Recorder.keep called }
    }
  } except [passes]

  claim if succeeds and old worker.is_recording {
    after run_batch returned _ { Recorder.keep called }
  } except [passes]

  while take trip.next(edit worker.explorer) is some(batch) {
    (verdicts, _, _) = run_batch(edit worker, batch, edit trip, job, passes)
    if verdicts is some(given) {
      // A cancel or a deadline may have interrupted the test, and spoiled a verdict.
      fail_if_canceled()
      Recorder.keep(given)
    }

    // A cancel, such as the one for another worker's failure, only arrives at a wait.
    if not tasks.yield_now() { fail_if_canceled() }
  }

  trip.end()
}

fn next_turn() -> Turn? {
  turn = Line.next()
  if turn is :wait { none } else { turn }
}
