// The rules of a whole run. Nothing imports this, and it's only here to be proved.

import ./line/failed_call { count_for }
import ./line/proofs/carrying { are_up_to_date, is_fair_after, is_rejected, true_verdicts }
import ./line/proofs/rehearsal {
  Faults, Progress, Rehearsal, Step, answer, ends_in_failure, is_fair, passes,
}
import ./line/survivors { is_in_order }
import ./record as records { Record, places_among }
import ./record/page { listed_in }
import ./screening { Count, Options, Outcome, Plan, RecordError }

pub data Story {
  // The tests that the watched candidate was given, by their positions in the plan.
  taken: List<u8>,
  // The test at which it was set aside in an earlier run, if a mark kept it out of this one.
  marked_at: u8? = none,
  // This is none if the steps ran out before the router finished.
  outcome: Outcome<Int>?,
  is_deadlocked: Bool,
  batches_run: Size,
  trips_ended: Size,
}

fn Story.new(line: Rehearsal, progress: Progress, take outcome: Outcome<Int>?) -> Story {
  Story {
    taken: line.witness.taken,
    marked_at: line.witness.marked_at,
    outcome,
    is_deadlocked: progress is :deadlocked,
    batches_run: line.batches_run,
    trips_ended: line.trips_ended,
  }
}

spec fn has_survived(watched: Int, outcome: Outcome<Int>) -> Bool {
  any survivor in outcome.survivors { survivor.index == watched }
}

spec fn times_set_aside(watched: Int, outcome: Outcome<Int>) -> Int {
  outcome.set_aside.count(entry => entry.index == watched)
}

// The test whose call really failed for the watched candidate, or that its mark names.
spec fn Story.failed_test(self, watched: Int, plan: Plan<Int>, candidates: [Faults]) -> u8? {
  candidate = try candidates.get(watched)
  if ends_in_failure(@taken, plan.tests, candidate) { @taken.last() } else { @marked_at }
}

// Says that the list is in order, and that the watched candidate is on it just if it has a failed
// test, once and with that test.
spec fn is_listed_truly(
  outcome: Outcome<Int>,
  watched: Int,
  failed_test: u8?,
  plan: Plan<Int>,
) -> Bool {
  listed = outcome.set_aside
  (every at in 1..listed.size { listed[at - 1].index <= listed[at].index })
    and times_set_aside(watched, outcome) == Int(failed_test is not none)
    and every entry in listed {
      if entry.index == watched { failed_test is some(at) and plan.tests.get(at) == entry.test }
    }
}

// Does what `Plan.screen` does, by the same calls, but with the workers' steps in a given order and
// not on threads. It watches the candidate at one position, which may be any, so each claim about
// that one holds for them all.
pub fn rehearse(
  plan: Plan<Int>,
  candidates: [Faults],
  options: Options,
  worker_count: Count,
  steps: [Step],
  watched: Int,
) -> Story {
  // The survivors are exactly those that pass every test, each listed once and in order.
  claim if result.outcome is some(outcome) {
    has_survived(watched, outcome)
      == (candidates.get(watched) is some(candidate)
        and every test in plan.tests { passes(test, candidate) })
  }

  claim if result.outcome is some(outcome) { is_in_order(outcome.survivors) }

  // A survivor's route is the order in which it was really given the tests.
  claim if result.outcome is some(outcome) {
    every survivor in outcome.survivors {
      if survivor.index == watched {
        outcome.routes.get(survivor.route) is some(route) and plan.names(route, result.taken)
      }
    }
  }

  claim result.marked_at is none
  claim if result.outcome is some(outcome) {
    is_listed_truly(outcome, watched, result.failed_test(watched, plan, candidates), plan)
  }

  // Each candidate survived, was rejected or is listed as set aside, and just one of these.
  claim if result.outcome is some(outcome) and candidates.get(watched) is some(candidate) {
    was_rejected = any at in result.taken {
      plan.tests.get(at) is some(test) and answer(test, candidate) == false
    }

    Int(has_survived(watched, outcome)) + Int(was_rejected) + times_set_aside(watched, outcome) == 1
  }

  // Nobody takes a test twice, or before its prerequisites, or after being rejected or set aside.
  claim if candidates.get(watched) is some(candidate) {
    is_fair(result.taken, 0, plan.needs(), plan.tests, candidate)
  }

  // Some worker can always take a step, and only so many steps can be taken.
  claim not result.is_deadlocked
  claim result.trips_ended <= result.batches_run <= candidates.size * plan.tests.size

  var line = Rehearsal.new(
    plan.router(options, worker_count, candidates.size),
    plan.tests,
    candidates,
    watched,
  )
  spec start = line
  var progress = Progress.going
  for step in steps {
    // After every step, the line agrees with what has happened to the watched candidate.
    invariant line.is_sound() and progress is :going
    invariant line.has_settings_of(start)

    match step {
      :ask => progress = line.ask()
      :advance(at, explorer) => _ = line.advance(at, explorer)
    }

    if progress is not :going { break }
  }

  proof if progress is :finished { rehearsal.at_the_end(line) }
  outcome = if progress is :finished { some(plan.outcome(line.results())) } else { none }
  Story.new(line, progress, outcome)
}

// Does the same for `Plan.screen_with_record`, where the plan's tests have these names. Steps that
// run out early stand for a run that a cancel or a deadline stops.
pub fn rehearse_with_record(
  plan: Plan<Int>,
  candidates: [Faults],
  edit record: Record,
  names: [Text],
  options: Options,
  worker_count: Count,
  steps: [Step],
  watched: Size,
) -> Story fails RecordError {
  require names.size == plan.tests.size, watched < candidates.size
  proved require record.is_sound()

  spec earlier = (old record).told(watched)
  spec candidate = candidates[watched]

  // The record keeps what it had, and gains just the verdicts that were given, in their order. A
  // call that failed isn't one.
  claim if succeeds {
    record.told(watched) == earlier + true_verdicts(result.taken, names, plan, candidate)
  }

  // Nobody takes a test whose verdict is known, or before its prerequisites, or after failing one.
  claim if succeeds { is_fair_after(earlier, result.taken, names, plan, candidate) }

  // Only a mark keeps a candidate out of a run, and it then takes no test.
  claim if succeeds and result.marked_at is some(at) {
    names.get(at) is some(name) and (old record).is_marked(watched, name) and result.taken == []
  }

  // A run that's stopped marks just those whom it would have listed, and one that ends marks
  // nobody.
  claim if succeeds {
    every name: Text {
      record.is_marked(watched, name)
        == (result.outcome is none
          and result.failed_test(watched, plan, candidates) is some(at)
          and names.get(at) == name)
    }
  }

  // Unless a changed test wasn't forgotten, the survivors are exactly those that pass every test,
  // and aren't kept out by a mark.
  claim if succeeds
      and result.outcome is some(outcome)
      and are_up_to_date(earlier, names, plan, candidate) {
    has_survived(watched, outcome)
      == (result.marked_at is none and every test in plan.tests { passes(test, candidate) })
  }

  // So marks lose no survivor, unless their test has been mended since.
  claim if succeeds
      and result.outcome is some(outcome)
      and are_up_to_date(earlier, names, plan, candidate)
      and (every at, name in names {
        if (old record).is_marked(watched, name) { rehearsal.breaks(at, plan.tests, candidate) }
      }) {
    has_survived(watched, outcome) == every test in plan.tests { passes(test, candidate) }
  }

  claim if succeeds and result.outcome is some(outcome) {
    is_in_order(outcome.survivors)
      and every survivor in outcome.survivors { 0 <= survivor.index < candidates.size }
  }

  // A survivor's route is the plan's tests in the order of its verdicts.
  claim if succeeds and result.outcome is some(outcome) {
    every survivor in outcome.survivors {
      if survivor.index == watched {
        outcome.routes.get(survivor.route) is some(route)
          and plan.names(route, places_among(names, record.told(watched)))
      }
    }
  }

  claim if succeeds and result.outcome is some(outcome) {
    is_listed_truly(outcome, watched, result.failed_test(watched, plan, candidates), plan)
  }

  // Each candidate survived, has a rejection in the record or is listed, and just one of these.
  claim if succeeds and result.outcome is some(outcome) {
    Int(has_survived(watched, outcome))
        + Int(is_rejected(record.told(watched), names))
        + times_set_aside(watched, outcome)
      == 1
  }

  claim if succeeds { not result.is_deadlocked }
  claim if succeeds {
    result.trips_ended <= result.batches_run <= candidates.size * plan.tests.size
  }

  claim fails == (candidates.size != old record.size or not records.are_distinct(names))

  roster = screening.enroll(edit record, names, candidates.size)
  marks = record.take_marks(roster, names, options.max_set_aside)
  backlog = roster.backlog(record.pages, record.size, marks.candidates)
  router = plan.router_for_backlog(options, worker_count, backlog)
  witness = carrying.witness_in(record, roster, names, marks, watched)
  var line = Rehearsal.carrying_on(router, backlog, plan.tests, candidates, witness)
  spec start = record
  progress = carrying.play(edit line, steps, edit record, roster)

  spec later = record.told(watched)
  proof carrying.verdicts_are_kept(line, record, start, roster, names, plan)
  proof carrying.tests_are_fair(line, earlier, names, plan)
  proof carrying.is_listed_once(line, marks.calls, earlier, names)
  if progress is not :finished {
    calls = marks.calls + line.failed_calls
    prove if line.failed_test() is some(at) {
      any call in calls { call.index == watched and call.test == at }
    }

    record.add_marks(names, calls)
    return Story.new(line, progress, none)
  }

  proof carrying.stands_by_name(record, roster, names, watched)
  proof carrying.at_the_end(line, earlier, later, names, plan)
  proof carrying.has_one_fate(line, earlier, later, names, plan)
  outcome =
    plan.outcome_with(roster.survivors(record.pages, record.size), marks.calls, line.results())
  prove times_set_aside(watched, outcome) == count_for(watched, marks.calls + line.failed_calls)
  prove has_survived(watched, outcome) == roster.is_cleared(listed_in(record.pages, watched))
  Story.new(line, progress, outcome)
}
