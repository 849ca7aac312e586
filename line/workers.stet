// Runs a router's batches on several cores. A worker takes the router's lock twice for each batch,
// and never holds it during a test.

import clock { FineClock }
import cores
import tasks
import ./batch { Sifted }
import ./router { Router, Turn }

port Line {
  next() -> Turn
  give_back(take sifted: Sifted, nanos: Int)
}

// `changed` is woken whenever a worker that was told to wait might get another answer.
locked type SharedRouter { router: Router, changed: tasks.Notify, has_waiters: Bool = false }

SharedRouter is Line {
  fn next(edit self) -> Turn {
    turn = @router.next()
    if turn is :wait { @has_waiters = true }
    turn
  }

  fn give_back(edit self, take sifted: Sifted, nanos: Int) {
    @router.give_back(sifted, nanos)
    if replace(edit @has_waiters, false) { @changed.wake_all() }
  }
}

// Returns the router once it has finished.
pub fn run<Test, Candidate, E: Copy>(
  take router: Router,
  worker_count: Size,
  tests: [Test],
  candidates: [Candidate],
  passes: concurrent fn(Test, Candidate) -> Bool fails E,
) -> Router fails E | tasks.CancelReason {
  require worker_count >= 1

  changed = tasks.Notify.new()
  var shared = SharedRouter { router, changed }

  // Unlike cores.each, a map can be called from any task. If it can't have the cores, the workers
  // run one after another. The first then does everything, and never has to wait.
  with Line = edit shared {
    _ = cores.map(List.filled(worker_count, ()), _ => work(changed, tests, candidates, passes))
  }

  take shared.router
}

fn work<Test, Candidate, E: Copy>(
  changed: tasks.Notify,
  tests: [Test],
  candidates: [Candidate],
  passes: concurrent fn(Test, Candidate) -> Bool fails E,
) fails E | tasks.CancelReason {
  var scratch = List<u16>()
  while take changed.wait_for_item(next_turn) is :ok(:run(batch)) {
    test = tests[batch.test]
    start = FineClock.nanos()
    sifted = batch.sift(candidates, edit scratch, candidate => passes(test, candidate))
    Line.give_back(sifted, FineClock.nanos() - start)

    // A cancel, such as the one for another worker's failure, only arrives at a wait.
    if not tasks.yield_now() { break }
  }

  // Even if every batch was run, a cancel may have interrupted a test and spoiled its verdict.
  if tasks.cancel_reason() is some(reason) { fail reason }
}

fn next_turn() -> Turn? {
  turn = Line.next()
  if turn is :wait { none } else { turn }
}
