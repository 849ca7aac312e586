// Shows how much of the workers' time is spent in the tests, with `look_ahead` off and on, for
// plans of 64 quick tests with many rules.

import random
import screening { Count, Options, Plan, Rule }

pub type Shape = chain | two_chains | layers | tree | funnel | sparse | tangled | dense | every_pair

// Says whether there's a rule between two tests, of which `first` is the lower.
fn Shape.has_rule(self, first: Int, then: Int, edit rng: random.Rng) -> Bool {
  match self {
    :chain => then == first + 1
    :two_chains => then == first + 2
    :layers => then / 16 == first / 16 + 1
    :tree => first == (then - 1) / 2
    :funnel => then == 32 + first / 2
    :sparse => rng.below(20) == 0
    :tangled => rng.below(8) == 0
    :dense => rng.below(3) == 0
    :every_pair => true
  }
}

fn Shape.plan(self) -> Plan<Int> {
  var rng = random.new(1), rules = List<Rule<Int>>()
  for then in 0..64 {
    for first in 0..then {
      if @has_rule(first, then, edit rng) { rules.push(Rule { first, then }) }
    }
  }

  Plan.new(List.filled_by(64, test => test), rules)
}

// A test takes up to 16 multiplications, and rejects up to `strictest` candidates in a thousand.
fn passes(test: Int, candidate: u64, strictest: Int) -> Bool {
  var state = (candidate ^ (u64(test) *% 0xd6e8_feb8_6659_fd93)) *% 0x9e37_79b9_7f4a_7c15
  for _ in 0..1 + test * 7 % 16 { state = (state ^ (state >> 29)) *% 0xbf58_476d_1ce4_e5b9 }
  Int(state.mul_high(1000)) >= strictest * (test * 37 % 64) / 64
}

pub fn collection(size: Size) -> List<u64> {
  List.filled_by(size, n => u64(n) *% 0x2545_f491_4f6c_dd1d)
}

// The rest of the workers' time includes choosing, routing and waiting for each other.
pub fn Shape.percent_in_tests(
  self,
  candidates: [u64],
  strictest: Int,
  workers: Count,
  look_ahead: Bool,
) -> Int {
  plan = @plan()
  options = Options { workers, look_ahead }
  start = Clock.monotonic()
  outcome = plan.screen(candidates, options, (test, each) => passes(test, each, strictest))
  nanos = 1000 * (Clock.monotonic() - start).micros()
  100 * outcome.usage.sum(usage => usage.nanos) / (workers * nanos)
}

fn main() {
  candidates = collection(10_000_000)
  for shape in Shape.all {
    for strictest in [40, 200, 400, 1000] {
      for workers in [1, 4] {
        off = shape.percent_in_tests(candidates, strictest, workers, look_ahead: false)
        on = shape.percent_in_tests(candidates, strictest, workers, look_ahead: true)
        Console.print(
          "{shape.name}, rejecting up to {strictest / 10}%, {workers.with_noun("worker", "workers")}: {off}% off, {on}% on"
        )
      }
    }
  }
}
