// Runs that a failure, a cancel or a deadline cuts short, with and without a record. They have
// several workers, which the simulator interleaves.

import random
import screening { Options, Plan, Record }
import sim
import tasks
import ../helpers/call_log { CallLog }
import ../helpers/candidates { numbers, passes }
import ../helpers/runs { name_of }

data Jammed {}

locked port Calls = CallLog<Int> { add, all }

data Unreadable { candidate: Int }

test "a test's failure ends the run, and wakes the workers that are waiting" {
  options = Options { batch_size: 2, capacity: each(1, 8) }
  simulate(only: [], () => {
    expect Plan.new([2, 3]).screen(numbers(30), options, (divisor, candidate) => {
      _ = tasks.sleep(1ms)
      if candidate == 13 { fail Unreadable { candidate } }
      passes(divisor, candidate)
    }) fails Unreadable { candidate: 13 }
  })
}

test "a run that reaches its deadline fails, even if that's in its last test" {
  count = each(1, 100)
  _ = tasks.within(500ms, () => {
    expect Plan.new([2]).screen(
      numbers(count),
      passes: (_, _) => tasks.sleep(1s) is :woke,
    ) fails tasks.CancelReason.timed_out
  })
}

test "after a failure, the other workers don't finish the collection"
    with Calls = CallLog<Int>.new() {
  simulate(only: [], () => {
    expect Plan.new([2]).screen(numbers(2000), Options { batch_size: 2 }, (divisor, candidate) => {
      Calls.add(candidate, divisor)
      if candidate == 13 { fail Unreadable { candidate } }

      // Some orders don't let the worker that's about to fail go on until the others all wait.
      if candidate >= 100 { _ = tasks.sleep(1s) }
      passes(divisor, candidate)
    }) fails Unreadable { candidate: 13 }
  })

  expect Calls.all().size < 1000
}

test "once a failure has reached the other workers, each finishes one batch at most"
    with Calls = CallLog<Int>.new() {
  options = Options { workers: 4, batch_size: 2 }
  simulate(only: [], () => {
    expect Plan.new([2]).screen(numbers(100), options, (divisor, candidate) => {
      if tasks.is_canceled() { Calls.add(candidate, divisor) }
      if candidate == 13 { fail Unreadable { candidate } }
      passes(divisor, candidate)
    }) fails Unreadable { candidate: 13 }
  })

  expect Calls.all().size <= 3 * 2
}

test "a run in slices of time records no verdict that its deadline interrupted" {
  options = Options { workers: 4, look_ahead: each(false, true) }
  var record = Record.new(1000), slices = 0
  loop {
    slices += 1
    expect slices < 100
    outcome = tasks.limit_waits(50ms, () => {
      some(
        Plan.new([0]).screen_with_record(
          numbers(1000),
          edit record,
          options,
          name_of,
          (_, _) => tasks.sleep(1ms) is :woke,
        )
      )
    }) catch tasks.CancelReason.timed_out {
      none
    }

    expect numbers(1000).all(index => record.verdicts(index).all(verdict => verdict.passed))
    if outcome is some(ended) {
      expect ended.survivors.size == 1000 and slices >= 5
      return
    }
  }
}

test "a verdict that was interrupted by another worker's failure, or a cancel, isn't kept" {
  is_canceled = each(false, true)
  simulate(only: [], () => {
    var record = Record.new(4)
    _ = tasks.cancel_when(
      () => {
        expect Plan.new([0])
          .screen_with_record(
            numbers(4),
            edit record,
            Options { workers: 4 },
            name_of,
            (_, candidate) => {
              if candidate == 0 and not is_canceled {
                _ = tasks.sleep(1s)
                fail Jammed {}
              }

              tasks.sleep(1h) is :woke
            },
          ) fails _
      },
      () => { _ = tasks.sleep(1m) },
    )

    expect numbers(4).all(index => record.verdicts(index) == [])
  })
}

data Interrupted {}

// What a call does when a cancel or a deadline ends its wait.
type Reaction = fail_at_once | fail_much_later | time_out | reject

fn Reaction.answer(self) -> Bool {
  match self {
    :fail_at_once => fail Interrupted {}
    :fail_much_later => {
      _ = as_cleanup(() => tasks.sleep(1s))
      fail Interrupted {}
    }
    :time_out => fail tasks.CancelReason.timed_out
    :reject => false
  }
}

// Each call takes 10 ms, and those for the broken candidates then fail, and are noted.
fn jams_or_passes(candidate: Int, broken: [Int], reaction: Reaction) -> Bool {
  if tasks.sleep(10ms) is not :woke { return reaction.answer() }
  if not broken.has(candidate) { return true }
  Calls.add(candidate, 0)
  fail Jammed {}
}

fn screen_forty(options: Options, is_recorded: Bool, broken: [Int], reaction: Reaction) {
  plan = Plan.new([0])
  var record = Record.new(40)
  _ = if is_recorded {
    plan.screen_with_record(numbers(40), edit record, options, name_of, (_, candidate) => {
      jams_or_passes(candidate, broken, reaction)
    })
  } else {
    plan.screen(numbers(40), options, (_, candidate) => jams_or_passes(candidate, broken, reaction))
  }
}

test "a run fails with whatever stopped it first, and not with what that interrupted" (
  seed: u32,
  reaction: Reaction,
  is_recorded: Bool,
  is_deadline: Bool,
) with Calls = CallLog<Int>.new() {
  sim.set_max_delay(0ms)
  var rng = random.new(seed)
  broken = List.filled_by(rng.below(12), _ => rng.below(40))
  options = Options { workers: rng.between(1, 4), max_set_aside: rng.below(3) }
  stop = 5ms + 10ms * rng.below(10)
  tasks.cancel_when(
    () => tasks.limit_waits(if is_deadline { stop } else { 1h }, () => {
      screen_forty(options, is_recorded, broken, reaction) catch failure {
        if Calls.all().size > options.max_set_aside {
          expect failure is Jammed {}
        } else {
          expect failure is tasks.CancelReason(reason) and reason == tasks.cancel_reason()
        }

        return
      }

      panic("the run ended well")
    }),
    () => {
      _ = tasks.sleep(if is_deadline { 1h } else { stop })
    },
  )
}
