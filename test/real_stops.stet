// Cuts short runs that keep a record, on real threads and by the real clock.

import screening { Options, Plan, Record, Rule }
import tasks
import /helpers/candidates { numbers }
import /helpers/checks { Broken, check }
import /helpers/runs { name_of }

locked port Calls = Counts { count, total }

type Counts { by_divisor: [Int; 6] = [0; 6] }

// Returns how many calls this test has had.
fn Counts.count(edit self, divisor: Int) -> Int {
  @by_divisor[divisor] += 1
  @by_divisor[divisor]
}

fn Counts.total(self) -> Int { @by_divisor.sum() }

data Jammed {}

fn passes_or_jams(divisor: Int, candidate: Int) -> Bool {
  if Calls.count(divisor) == 200_000 and divisor == 5 { fail Jammed {} }
  candidate % divisor != 0
}

fn carry_on_after_a_failure(look_ahead: Bool) {
  candidates = numbers(1_000_000)
  plan = Plan.new([2, 3, 5], [Rule { first: 2, then: 3 }, Rule { first: 3, then: 5 }])
  options = Options { workers: 4, batch_size: 100, look_ahead }
  var record = Record.new(candidates.size)
  with Calls = Counts {} {
    first = some(
      plan.screen_with_record(candidates, edit record, options, name_of, passes_or_jams)
    ) catch Jammed {} {
      none
    }

    check(first is none, "the first run fails")

    second = plan.screen_with_record(candidates, edit record, options, name_of, passes_or_jams)
    check(second.survivors.size == 266_666, "the survivors are exact")
    check(Calls.total() <= 1_833_333 + 400, "each worker loses one batch at most")
  }
}

fn carry_on_after_deadlines(look_ahead: Bool) {
  candidates = numbers(1000)
  options = Options { workers: 4, look_ahead }
  var record = Record.new(candidates.size)
  for slice in 1..=1000 {
    outcome = tasks.limit_waits(50ms, () => {
      some(
        Plan.new([2]).screen_with_record(
          candidates,
          edit record,
          options,
          name_of,
          (_, _) => tasks.sleep(1ms) is :woke,
        )
      )
    }) catch tasks.CancelReason.timed_out {
      none
    }

    check(
      candidates.all(index => record.verdicts(index).all(verdict => verdict.passed)),
      "an interrupted wait is no verdict",
    )
    if outcome is some(ended) {
      check(ended.survivors.size == 1000 and slice >= 5, "everyone survives in the end")
      return
    }
  }

  fail Broken { rule: "slices make progress" }
}

// The call never waits, so nothing has brought the cancel to its thread by the time that it fails.
fn fail_after_a_cancel(workers: screening.Count) {
  is_canceled = tasks.cancel_when(
    () => {
      _ = Plan.new([2]).screen([0], Options { workers }, (_, _) => {
        end = Clock.monotonic() + 500ms
        while Clock.monotonic() < end {}
        fail Jammed {}
      }) catch failure {
        return failure is tasks.CancelReason.by_sibling
      }

      false
    },
    () => { _ = tasks.sleep(50ms) },
  )

  check(is_canceled, "a call that fails after a cancel ends the run with the cancel's reason")
}

fn main() {
  fail_after_a_cancel(workers: 1)
  fail_after_a_cancel(workers: 4)
  for look_ahead in [false, true] {
    carry_on_after_a_failure(look_ahead)
    carry_on_after_deadlines(look_ahead)
  }
}
