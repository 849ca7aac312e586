// Runs the line on real threads and the real clock, which the other tests only simulate.

import screening { Options, Outcome, Plan, Record, Rule }
import tasks
import /helpers/call_log { CallLog }
import /helpers/candidates { numbers }
import /helpers/checks { Broken, check }
import /helpers/runs { indexes, name_of }

// A candidate fails test n if it's a multiple of n.
const divisors: List<Int> = [13, 11, 7, 5, 3, 2]
const product = 30_030

locked port Calls = CallLog<Int> { add, taken_by }

fn plan() -> Plan<Int> { Plan.new(divisors, [Rule { first: 7, then: 2 }]) }

fn check_survivors(outcome: Outcome<Int>, candidates: [Int]) {
  expected = candidates.filter(candidate => candidate.gcd(product) == 1)
  check(indexes(outcome) == expected, "the survivors are exact")
}

fn screen_millions(look_ahead: Bool) {
  candidates = numbers(10_000_000)
  outcome = plan()
    .screen(candidates, Options { look_ahead }, (divisor, candidate) => candidate % divisor != 0)
  check_survivors(outcome, candidates)
}

fn give(divisor: Int, candidate: Int) -> Bool {
  Calls.add(candidate, divisor)
  candidate % divisor != 0
}

// Small queues keep the workers waiting for each other, so a lost wakeup would hang this.
fn screen_in_tight_queues(capacity: Int, look_ahead: Bool, is_recorded: Bool) {
  candidates = numbers(20_000)
  options = Options { batch_size: 4, capacity, explore_every: 3, look_ahead }
  with Calls = CallLog<Int>.new() {
    outcome = if is_recorded {
      var record = Record.new(candidates.size)
      _ = Plan.new([3, 13]).screen_with_record(candidates, edit record, options, name_of, give)
      plan().screen_with_record(candidates, edit record, options, name_of, give)
    } else {
      plan().screen(candidates, options, give)
    }

    check_survivors(outcome, candidates)
    for candidate in candidates {
      taken = Calls.taken_by(candidate)
      check(Set.of(taken).size == taken.size, "nobody takes a test twice")
      if taken.find(2) is some(at) { check(taken[..at].has(7), "prerequisites come first") }
    }

    for survivor in outcome.survivors {
      check(outcome.routes[survivor.route] == Calls.taken_by(survivor.index), "routes are true")
    }
  }
}

// Any worker may be the first to meet the deadline.
fn screen_past_a_deadline() {
  _ = tasks.limit_waits(5ms, () => {
    plan().screen(List.filled(1000, 0), passes: (_, _) => tasks.sleep(1ms) is :woke)
  }) catch reason {
    check(reason is tasks.CancelReason.timed_out, "a late run fails with its deadline")
    return
  }

  fail Broken { rule: "a late run fails" }
}

fn main() {
  for _ in 0..20 { screen_past_a_deadline() }
  for look_ahead in [false, true] {
    screen_millions(look_ahead)
    for capacity in [1, 2, 5, 16, 100] {
      for is_recorded in [false, true] { screen_in_tight_queues(capacity, look_ahead, is_recorded) }
    }
  }
}
