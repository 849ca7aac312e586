// Decides which failed calls a run gets past, and gathers those calls from its workers.

import tasks
import ./cancels { fail_if_canceled }
import ./failed_call { FailedCall }
import ./parcel { Answer }

pub port Allowance {
  take_one() -> Bool
  hand_in(calls: [FailedCall])
}

pub locked data Places {
  // How many more candidates may be set aside, by all of the workers together.
  left: Size,
  // The calls that have taken a place. A worker hands in its own after each trip.
  failed_calls: List<FailedCall> = [],
}

pub Places is Allowance {
  fn take_one(edit self) -> Bool {
    claim result == (old @left > 0) and @left == old @left - Int(result)
    claim @failed_calls == old @failed_calls

    if @left == 0 { return false }
    @left -= 1
    true
  }

  fn hand_in(edit self, calls: [FailedCall]) {
    claim @failed_calls == old @failed_calls + calls and @left == old @left

    @failed_calls.extend(calls)
  }
}

// Gives one candidate a test. If the call fails, that only ends the run once the allowance is
// spent.
pub inline fn answer<Test, Candidate, E>(
  test: Test,
  candidate: Candidate,
  passes: fn(Test, Candidate) -> Bool fails E,
) -> Answer fails E | tasks.CancelReason {
  claim if succeeds {
    result == (some(passes(test, candidate)) catch _ { none })
  }

  // Each candidate that's set aside takes one place of the allowance.
  claim Allowance.take_one.calls.size <= 1 except [passes]
  claim if succeeds { (result is none) == (Allowance.take_one returned true) } except [passes]

  some(passes(test, candidate)) catch failure {
    // A call that was only interrupted says nothing about its candidate.
    fail_if_canceled()
    if not Allowance.take_one() { fail failure }
    none
  }
}
