// Runs a router's batches on several cores. A worker takes the router's lock twice for each trip,
// and never holds it during a test.

import clock { FineClock }
import cores
import tasks
import ./batch { Batch }
import ./explorer { Explorer, Period }
import ./router { Router, Turn }
import ./trip { Report, Trip }

port Line {
  next() -> Turn
  give_back(take report: Report)
}

// `changed` is woken whenever a worker that was told to wait might get another answer.
locked type SharedRouter { router: Router, changed: tasks.Notify, has_waiters: Bool = false }
  claim @router.is_balanced()

SharedRouter is Line {
  fn next(edit self) -> Turn {
    turn = @router.next()
    if turn is :wait { @has_waiters = true }
    turn
  }

  fn give_back(edit self, take report: Report) {
    @router.give_back(report)
    if replace(edit @has_waiters, false) { @changed.wake_all() }
  }
}

// Returns the router once it has finished, and each worker's explorer.
pub fn run<Test, Candidate, E: Copy>(
  take router: Router,
  worker_count: Size,
  explore_every: Period?,
  tests: [Test],
  candidates: [Candidate],
  passes: concurrent fn(Test, Candidate) -> Bool fails E,
) -> (Router, List<Explorer>) fails E | tasks.CancelReason {
  require worker_count >= 1
  proved require router.is_balanced()

  claim before Explorer.new(period, test_count) {
    period == explore_every and test_count == tests.size
  } except [passes]

  claim if succeeds { result.1.size == worker_count }

  changed = tasks.Notify.new()
  var shared = SharedRouter { router, changed }

  // Unlike cores.each, a map can be called from any task. If it can't have the cores, the workers
  // run one after another. The first then does everything, and never has to wait.
  explorers = with Line = edit shared {
    cores.map(
      List.filled(worker_count, ()),
      _ => work(changed, explore_every, tests, candidates, passes),
    )
  }

  (take shared.router, explorers)
}

fn work<Test, Candidate, E: Copy>(
  changed: tasks.Notify,
  explore_every: Period?,
  tests: [Test],
  candidates: [Candidate],
  passes: concurrent fn(Test, Candidate) -> Bool fails E,
) -> Explorer fails E | tasks.CancelReason {
  var explorer = Explorer.new(explore_every, tests.size), scratch = List<u16>()
  while take changed.wait_for_item(next_turn) is :ok(:run(trip)) {
    Line.give_back(travel(trip, edit explorer, edit scratch, tests, candidates, passes))
  }

  // Even if every batch was run, a cancel may have interrupted a test and spoiled its verdict.
  if tasks.cancel_reason() is some(reason) { fail reason }
  explorer
}

fn travel<Test, Candidate, E: Copy>(
  take trip: Trip,
  edit explorer: Explorer,
  edit scratch: List<u16>,
  tests: [Test],
  candidates: [Candidate],
  passes: concurrent fn(Test, Candidate) -> Bool fails E,
) -> Report fails E | tasks.CancelReason {
  while take trip.next(edit explorer) is some(batch) {
    run_batch(batch, edit trip, edit explorer, edit scratch, tests, candidates, passes)

    // A cancel, such as the one for another worker's failure, only arrives at a wait.
    if not tasks.yield_now() and tasks.cancel_reason() is some(reason) { fail reason }
  }

  trip.end()
}

// Gives a batch its test, and hands what's left back to its trip.
pub fn run_batch<Test, Candidate, E: Copy>(
  take batch: Batch,
  edit trip: Trip,
  edit explorer: Explorer,
  edit scratch: List<u16>,
  tests: [Test],
  candidates: [Candidate],
  passes: concurrent fn(Test, Candidate) -> Bool fails E,
) fails E {
  // The trip is told the time between a reading of the clock before the test, and one after it.
  claim before Batch.sift(_, _, _, _) { FineClock.nanos.calls.size == 1 } except [passes]
  claim before Trip.give_back(_, _, nanos, _) {
    FineClock.nanos.calls.size == 2
      and FineClock.nanos.calls[0].result is some(began)
      and FineClock.nanos.calls[1].result is some(ended)
      and nanos == ended - began
      and after Batch.sift returned _ { FineClock.nanos called }
  } except [passes]

  test = tests[batch.test]
  start = FineClock.nanos()
  sifted = batch.sift(candidates, edit scratch, candidate => passes(test, candidate))
  trip.give_back(sifted, FineClock.nanos() - start, edit explorer)
}

fn next_turn() -> Turn? {
  turn = Line.next()
  if turn is :wait { none } else { turn }
}
