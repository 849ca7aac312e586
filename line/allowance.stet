// Decides which failed calls a run gets past.

import tasks
import ./cancels { fail_if_canceled }
import ./parcel { Answer }

pub locked port Allowance = Places { take_one }

// How many more candidates may be set aside, by all of the workers together.
pub data Places { left: Size }

pub fn Places.take_one(edit self) -> Bool {
  claim result == (old @left > 0) and @left == old @left - Int(result)

  if @left == 0 { return false }
  @left -= 1
  true
}

// Gives one candidate a test. If the call fails, that only ends the run once the allowance is
// spent.
pub inline fn answer<Test, Candidate, E>(
  test: Test,
  candidate: Candidate,
  passes: fn(Test, Candidate) -> Bool fails E,
) -> Answer fails E | tasks.CancelReason {
  claim if succeeds {
    result == (some(passes(test, candidate)) catch _ { none })
  }

  // Each candidate that's set aside takes one place of the allowance.
  claim Allowance.take_one.calls.size <= 1 except [passes]
  claim if succeeds { (result is none) == (Allowance.take_one returned true) } except [passes]

  some(passes(test, candidate)) catch failure {
    // A call that was only interrupted says nothing about its candidate.
    fail_if_canceled()
    if not Allowance.take_one() { fail failure }
    none
  }
}
