// What a rehearsal means for a candidate that carries on from a record.

import /line/failed_call { FailedCall }
import /line/paths { are_all_needs_of, is_prerequisite }
import /line/precedence { Mask, has, max_tests }
import /record { Marks, Record, Verdict, places_among }
import /record/page { listed_in }
import /record/roster { Roster }
import /screening { Plan }
import ./rehearsal { Faults, Progress, Rehearsal, Step, Witness, answered, has_just, passes }

// What the test at this position in the plan says of the candidate.
spec fn true_verdict(test: Int, names: [Text], plan: Plan<Int>, candidate: Faults) -> Verdict {
  Verdict {
    test: names.get(test) else "",
    passed: plan.tests.get(test) is some(given) and passes(given, candidate),
  }
}

// Says that none of the plan's tests would now give a different verdict.
pub spec fn are_up_to_date(
  verdicts: [Verdict],
  names: [Text],
  plan: Plan<Int>,
  candidate: Faults,
) -> Bool {
  every test, name in names {
    not verdicts.has(Verdict {
      test: name,
      passed: not true_verdict(test, names, plan, candidate).passed,
    })
  }
}

pub spec fn is_fair_after(
  earlier: [Verdict],
  taken: [u8],
  names: [Text],
  plan: Plan<Int>,
  candidate: Faults,
) -> Bool {
  every at, test in taken {
    test < min(names.size, max_tests)
      and not earlier.has(Verdict { test: names[test], passed: true })
      and (every name in names { not earlier.has(Verdict { test: name, passed: false }) })
      and (every other in taken[..at] {
        other != test and true_verdict(other, names, plan, candidate).passed
      })
      and every first in 0..min(names.size, max_tests) {
        if is_prerequisite(first, test, plan.needs()) {
          earlier.has(Verdict { test: names[first], passed: true }) or taken[..at].has(u8(first))
        }
      }
  }
}

pub spec fn true_verdicts(
  taken: [u8],
  names: [Text],
  plan: Plan<Int>,
  candidate: Faults,
) -> [Verdict] {
  answered(taken, plan.tests, candidate).map(test => true_verdict(test, names, plan, candidate))
}

// Says that the test of each name was passed, and that none rejected the candidate.
spec fn is_cleared(verdicts: [Verdict], names: [Text]) -> Bool {
  every name in names {
    verdicts.has(Verdict { test: name, passed: true })
      and not verdicts.has(Verdict { test: name, passed: false })
  }
}

pub spec fn is_rejected(verdicts: [Verdict], names: [Text]) -> Bool {
  any name in names { verdicts.has(Verdict { test: name, passed: false }) }
}

// Says that this is what a candidate has passed, or none if it's decided already.
spec fn is_carried(carried: Mask?, earlier: [Verdict], names: [Text]) -> Bool {
  mask = carried else return is_rejected(earlier, names) or is_cleared(earlier, names)
  not is_rejected(earlier, names) and every test in 0..max_tests {
    has(mask, test)
      == (test < names.size and earlier.has(Verdict { test: names[test], passed: true }))
  }
}

// Says that the witness starts from these verdicts. A mark only keeps out one that's undecided.
spec fn starts_from(witness: Witness, earlier: [Verdict], names: [Text]) -> Bool {
  if witness.marked_at is none { return is_carried(witness.carried, earlier, names) }
  witness.carried is none and not is_rejected(earlier, names) and not is_cleared(earlier, names)
}

// Returns the witness of the candidate at this position, in a run that heeds these marks.
pub fn witness_in(
  kept: Record,
  roster: Roster,
  names: [Text],
  marks: Marks,
  position: Size,
) -> Witness {
  proved require kept.is_sound() and kept.has_roster(roster, names) and position < kept.size
  proved require every call in marks.calls {
    roster.carried_of(listed_in(kept.pages, call.index)) is not none
  }

  claim result.position == position and result.taken == [] and not result.is_dropped
  claim starts_from(result, kept.told(position), names)
  claim has_just(marks.calls, position, result.marked_at)
  claim result.carried
    == if marks.candidates.has(position) {
      none
    } else {
      roster.carried_of(listed_in(kept.pages, position))
    }

  proof stands_by_name(kept, roster, names, position)
  if marks.calls.first_where(call => call.index == position) is some(mark) {
    Witness { position, carried: none, marked_at: u8(mark.test) }
  } else {
    Witness { position, carried: roster.carried(kept.packed_verdicts(position)) }
  }
}

// Takes the steps until the router finishes, and keeps each batch's verdicts as a worker does.
pub fn play(edit line: Rehearsal, steps: [Step], edit kept: Record, roster: Roster) -> Progress {
  proved require line.is_sound() and line.is_recording and line.witness.taken == []
  proved require kept.is_sound() and 0 <= line.witness.position < kept.size

  claim has_played(line, old line, kept, old kept, roster)
  claim result is not :deadlocked and if result is :finished { line.has_only_survivors() }

  for step in steps {
    invariant has_played(line, old line, kept, old kept, roster)

    match step {
      :ask => {
        progress = line.ask()
        if progress is not :going { return progress }
      }
      :advance(at, explorer) => kept.keep(roster, line.advance(at, explorer))
    }
  }

  :going
}

// Says that the line is still sound, and that the record has gained just what the witness was told.
spec fn has_played(
  line: Rehearsal,
  start: Rehearsal,
  after: Record,
  before: Record,
  roster: Roster,
) -> Bool {
  position = line.witness.position
  line.is_sound()
    and line.has_settings_of(start)
    and after.is_sound()
    and after.names == before.names
    and after.size == before.size
    and (every name: Text {
      after.is_marked(position, name) == before.is_marked(position, name)
    })
    and listed_in(after.pages, position)
      == listed_in(before.pages, position) + roster.packed_for(line.said())
}

pub proof fn stands_by_name(kept: Record, roster: Roster, names: [Text], index: Int) {
  require kept.is_sound(), kept.has_roster(roster, names)

  spec packed = listed_in(kept.pages, index)

  claim roster.is_cleared(packed) == is_cleared(kept.told(index), names)
  claim is_carried(roster.carried_of(packed), kept.told(index), names)
  claim roster.route_of(packed) == places_among(names, kept.told(index))

  record.reads_by_name(kept, roster, names, index)
  prove every test, name in names {
    roster.finds(packed, test, true) == kept.told(index).has(Verdict { test: name, passed: true })
      and roster.finds(packed, test, false)
        == kept.told(index).has(Verdict { test: name, passed: false })
  }
}

spec fn is_about(line: Rehearsal, names: [Text], plan: Plan<Int>) -> Bool {
  line.is_witness_true()
    and line.tests == plan.tests
    and names.size == plan.tests.size
    and are_all_needs_of(line.router.policy.precedence.needs, plan.needs())
    and 0 <= line.witness.position < line.candidates.size
}

pub proof fn verdicts_are_kept(
  line: Rehearsal,
  after: Record,
  before: Record,
  roster: Roster,
  names: [Text],
  plan: Plan<Int>,
) {
  require is_about(line, names, plan), before.has_roster(roster, names), after.names == before.names
  require listed_in(after.pages, line.witness.position)
    == listed_in(before.pages, line.witness.position) + roster.packed_for(line.said())

  spec position = line.witness.position
  spec given = true_verdicts(line.witness.taken, names, plan, line.candidates[position])

  claim after.told(position) == before.told(position) + given

  packed = roster.packed_for(line.said())
  prove every at, test in answered(line.witness.taken, plan.tests, line.candidates[position]) {
    line.said()[at].0 == test
      and line.said()[at].1 == given[at].passed
      and packed[at].test == roster.numbers[test]
      and packed[at].passed == given[at].passed
  }
}

pub proof fn tests_are_fair(line: Rehearsal, earlier: [Verdict], names: [Text], plan: Plan<Int>) {
  require is_about(line, names, plan), starts_from(line.witness, earlier, names)

  claim is_fair_after(
    earlier,
    line.witness.taken,
    names,
    plan,
    line.candidates[line.witness.position],
  )
}

// At the end, a candidate has passed every test just if it would pass them afresh and has no mark.
pub proof fn at_the_end(
  line: Rehearsal,
  earlier: [Verdict],
  later: [Verdict],
  names: [Text],
  plan: Plan<Int>,
) {
  require line.is_sound(), line.has_only_survivors(), record.are_distinct(names)
  require is_about(line, names, plan), starts_from(line.witness, earlier, names)
  require later
    == earlier
      + true_verdicts(line.witness.taken, names, plan, line.candidates[line.witness.position])

  spec candidate = line.candidates[line.witness.position]

  claim if are_up_to_date(earlier, names, plan, candidate) {
    is_cleared(later, names)
      == (line.witness.marked_at is none and every test in plan.tests { passes(test, candidate) })
  }

  rehearsal.at_the_end(line)
  prove every test in answered(line.witness.taken, plan.tests, candidate) {
    later.has(true_verdict(test, names, plan, candidate))
  }

  if are_up_to_date(earlier, names, plan, candidate)
      and every test in plan.tests { passes(test, candidate) } {
    prove every name in names { not later.has(Verdict { test: name, passed: false }) }
  }
}

// At the end, a candidate has passed every test, been rejected or been set aside, and just one.
pub proof fn has_one_fate(
  line: Rehearsal,
  earlier: [Verdict],
  later: [Verdict],
  names: [Text],
  plan: Plan<Int>,
) {
  require line.is_sound(), line.has_only_survivors(), record.are_distinct(names)
  require is_about(line, names, plan), starts_from(line.witness, earlier, names)
  require later
    == earlier
      + true_verdicts(line.witness.taken, names, plan, line.candidates[line.witness.position])

  spec candidate = line.candidates[line.witness.position]

  claim Int(is_cleared(later, names))
      + Int(is_rejected(later, names))
      + Int(line.failed_test() is not none)
    == 1

  rehearsal.at_the_end(line)
  prove every test in answered(line.witness.taken, plan.tests, candidate) {
    later.has(true_verdict(test, names, plan, candidate))
  }
}

// The marks and the run's own failed calls together have the witness's failed test, and no other.
pub proof fn is_listed_once(
  line: Rehearsal,
  heeded: [FailedCall],
  earlier: [Verdict],
  names: [Text],
) {
  require line.is_sound(), starts_from(line.witness, earlier, names)
  require has_just(heeded, line.witness.position, line.witness.marked_at)

  claim has_just(heeded + line.failed_calls, line.witness.position, line.failed_test())
}
