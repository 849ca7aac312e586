// Compares whole runs with a plain loop, on generated plans that are large enough for long trips.

import clock { FineClock }
import random
import screening { Options, Plan, Record, Rule }
import ../helpers/call_log { CallLog }
import ../helpers/candidates { numbers }
import ../helpers/lab { FakeLab, Lab }
import ../helpers/runs { indexes, name_of }

locked port Calls = CallLog<Int> { add, taken_by }

// A test rejects the multiples of its divisor.
data Assay { divisor: Int, nanos: Int }

fn one_of(edit rng: random.Rng, choices: [Int]) -> Int { choices[rng.below(choices.size)] }

fn give(assays: [Assay], test: Int, candidate: Int) -> Bool {
  Calls.add(candidate, test)
  Lab.spend(assays[test].nanos)
  candidate % assays[test].divisor != 0
}

test "generated plans find a plain loop's survivors, by the routes that they report" (seed: u32) {
  var rng = random.new(seed), rules = List<Rule<Int>>()
  assays = List.filled_by(one_of(edit rng, [1, 4, 12, 64]), _ => Assay {
    divisor: rng.between(2, 200),
    nanos: one_of(edit rng, [2, 3, 5, 9, 20, 500, 10_000]),
  })

  for then in 1..assays.size {
    if rng.below(4) == 0 { rules.push(Rule { first: rng.below(then), then }) }
  }

  candidates = numbers(rng.below(2000))
  options = Options {
    batch_size: one_of(edit rng, [70, 300, 16_384]),
    explore_every: one_of(edit rng, [1, 3, 16]),
    look_ahead: each(false, true),
  }

  with Lab, FineClock = FakeLab {}, Calls = CallLog<Int>.new() {
    plan = Plan.new(numbers(assays.size), rules)
    outcome = if each(false, true) {
      // A record carries on from a run of the first few tests, which need no later ones.
      var record = Record.new(candidates.size)
      few = rng.below(assays.size + 1)
      _ = Plan.new(numbers(few), rules.filter(rule => rule.then < few)).screen_with_record(
        candidates,
        edit record,
        options,
        name_of,
        (test, n) => give(assays, test, n),
      )
      plan.screen_with_record(
        candidates,
        edit record,
        options,
        name_of,
        (test, n) => give(assays, test, n),
      )
    } else {
      plan.screen(candidates, options, (test, n) => give(assays, test, n))
    }

    expected = candidates.filter(candidate => assays.all(assay => candidate % assay.divisor != 0))
    expect indexes(outcome) == expected
    expect outcome.survivors.all(
      survivor => outcome.routes[survivor.route] == Calls.taken_by(survivor.index)
    )
    for candidate in candidates {
      taken = Calls.taken_by(candidate)
      expect Set.of(taken).size == taken.size
      expect taken[..taken.size - 1].all(test => candidate % assays[test].divisor != 0)
      for rule in rules {
        if taken.find(rule.then) is some(at) { expect taken[..at].has(rule.first) }
      }
    }
  }
}
