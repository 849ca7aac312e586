// The rules of a whole run. Nothing imports this, and it's only here to be proved.

import ./line/proofs/rehearsal { Faults, Rehearsal, Step, is_fair, passes }
import ./line/survivors { is_in_order }
import ./screening { Count, Options, Outcome, Plan }

pub data Story {
  // The tests that the watched candidate was given, by their positions in the plan.
  taken: List<u8>,
  // This is none if the steps ran out before the router finished.
  outcome: Outcome<Int>?,
  is_deadlocked: Bool,
  batches_run: Size,
  trips_ended: Size,
}

// Does what `Plan.screen` does, by the same calls, but with the workers' steps in a given order and
// not on threads. It watches the candidate at one position, which may be any, so each claim about
// that one holds for them all.
pub fn rehearse(
  plan: Plan<Int>,
  candidates: [Faults],
  options: Options,
  worker_count: Count,
  steps: [Step],
  watched: Int,
) -> Story {
  // The survivors are exactly those that pass every test, each listed once and in order.
  claim if result.outcome is some(outcome) {
    (any survivor in outcome.survivors { survivor.index == watched })
      == (candidates.get(watched) is some(candidate)
        and every test in plan.tests { passes(test, candidate) })
  }

  claim if result.outcome is some(outcome) { is_in_order(outcome.survivors) }

  // A survivor's route is the order in which it was really given the tests.
  claim if result.outcome is some(outcome) {
    every survivor in outcome.survivors {
      if survivor.index == watched {
        outcome.routes.get(survivor.route) is some(route) and plan.names(route, result.taken)
      }
    }
  }

  // Nobody takes a test twice, or before its prerequisites, or after failing another.
  claim if candidates.get(watched) is some(candidate) {
    is_fair(result.taken, plan.needs(), plan.tests, candidate)
  }

  // Some worker can always take a step, and only so many steps can be taken.
  claim not result.is_deadlocked
  claim result.trips_ended <= result.batches_run <= candidates.size * plan.tests.size

  var line = Rehearsal.new(
    plan.router(options, worker_count, candidates.size),
    plan.tests,
    candidates,
    watched,
  )
  var progress = rehearsal.Progress.going
  for step in steps {
    // After every step, the line agrees with what has happened to the watched candidate.
    invariant line.is_sound() and progress is :going
    invariant line.tests == plan.tests
      and identical(line.candidates, candidates)
      and line.witness.position == watched
    invariant line.router.policy.precedence.needs == plan.needs()

    match step {
      :ask => progress = line.ask()
      :advance(at, explorer) => line.advance(at, explorer)
    }

    if progress is not :going { break }
  }

  proof if progress is :finished { rehearsal.at_the_end(line) }
  Story {
    taken: line.witness.taken,
    outcome: if progress is :finished { plan.outcome(line.router, []) } else { none },
    is_deadlocked: progress is :deadlocked,
    batches_run: line.batches_run,
    trips_ended: line.trips_ended,
  }
}
