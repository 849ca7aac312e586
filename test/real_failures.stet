// Sets candidates aside on real threads, which share one allowance.

import screening { Options, Outcome, Plan, Rule, SetAside }
import /helpers/candidates { numbers }
import /helpers/checks { Broken, check }

data Malformed {}

// Five fails for one candidate in every `period`. Returns none if that stops the run.
fn screen(candidates: [Int], options: Options, period: Int) -> Outcome<Int>? {
  plan = Plan.new([2, 3, 5], [Rule { first: 2, then: 3 }, Rule { first: 3, then: 5 }])
  some(plan.screen(candidates, options, (divisor, candidate) => {
    if divisor == 5 and candidate % period == 1 { fail Malformed {} }
    candidate % divisor != 0
  })) catch Malformed {} {
    none
  }
}

fn screen_a_million(look_ahead: Bool, period: Int, failures: Size, survivors: Size) {
  candidates = numbers(1_000_000)
  options = Options { workers: 4, look_ahead, max_set_aside: failures }
  outcome = screen(candidates, options, period) else fail Broken { rule: "the allowance is enough" }
  check(outcome.survivors.size == survivors, "the survivors are exact")
  check(
    outcome.set_aside == List.filled_by(failures, n => SetAside { index: n * period + 1, test: 5 }),
    "the list is exact, and in order",
  )
  check(
    screen(candidates, Options { ..options, max_set_aside: failures - 1 }, period) is none,
    "one failure too many stops the run",
  )
}

fn main() {
  for _ in 0..20 {
    for look_ahead in [false, true] {
      screen_a_million(look_ahead, period: 30_000, failures: 34, survivors: 266_632)

      // Here the workers are always competing for the allowance.
      screen_a_million(look_ahead, period: 30, failures: 33_334, survivors: 233_332)
    }
  }
}
