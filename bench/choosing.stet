// Shows how much of one worker's time is spent in the tests, with `look_ahead` off and on, for
// plans of 64 quick tests with many rules.

import random
import screening { Options, Plan, Rule }

type Shape = chain | two_chains | layers | tree | funnel | sparse | tangled | dense | every_pair

// Says whether there's a rule between two tests, of which `first` is the lower.
fn Shape.has_rule(self, first: Int, then: Int, edit rng: random.Rng) -> Bool {
  match self {
    :chain => then == first + 1
    :two_chains => then == first + 2
    :layers => then / 16 == first / 16 + 1
    :tree => first == (then - 1) / 2
    :funnel => then == 32 + first / 2
    :sparse => rng.below(20) == 0
    :tangled => rng.below(8) == 0
    :dense => rng.below(3) == 0
    :every_pair => true
  }
}

fn Shape.plan(self) -> Plan<Int> {
  var rng = random.new(1), rules = List<Rule<Int>>()
  for then in 0..64 {
    for first in 0..then {
      if @has_rule(first, then, edit rng) { rules.push(Rule { first, then }) }
    }
  }

  Plan.new(List.filled_by(64, test => test), rules)
}

// A test takes up to four multiplications, and rejects up to `strictest` candidates in a thousand.
fn passes(test: Int, candidate: u64, strictest: Int) -> Bool {
  var state = (candidate ^ (u64(test) *% 0xd6e8_feb8_6659_fd93)) *% 0x9e37_79b9_7f4a_7c15
  for _ in 0..1 + test * 7 % 4 { state = (state ^ (state >> 29)) *% 0xbf58_476d_1ce4_e5b9 }
  Int(state.mul_high(1000)) >= strictest * (test * 37 % 64) / 64
}

fn main() {
  candidates = List.filled_by(4_000_000, n => u64(n) *% 0x2545_f491_4f6c_dd1d)
  for shape in Shape.all {
    plan = shape.plan()
    for strictest in [40, 200, 1000] {
      var line = "{shape.name}, rejecting up to {strictest / 10}%:"
      for look_ahead in [false, true] {
        options = Options { workers: 1, look_ahead }
        start = Clock.monotonic()
        outcome = plan.screen(candidates, options, (test, each) => passes(test, each, strictest))
        micros = (Clock.monotonic() - start).micros()
        percent = outcome.usage.sum(usage => usage.nanos) / 10 / micros
        line.add(
          " {if look_ahead { "on" } else { "off" }} {micros / 1000} ms, {percent}% in tests, {outcome.batches} batches."
        )
      }

      Console.print(line)
    }
  }
}
