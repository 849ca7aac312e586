// What a rehearsal means for a candidate that carries on from a record.

import /line/paths { are_all_needs_of, is_prerequisite }
import /line/precedence { Mask, has, max_tests }
import /record { Record, Verdict, places_among }
import /record/page { listed_in }
import /record/roster { Roster }
import /screening { Plan }
import ./rehearsal { Faults, Rehearsal, answered, passes }

// What the test at this position in the plan says of the candidate.
spec fn true_verdict(test: Int, names: [Text], plan: Plan<Int>, candidate: Faults) -> Verdict {
  Verdict {
    test: names.get(test) else "",
    passed: plan.tests.get(test) is some(given) and passes(given, candidate),
  }
}

// Says that none of the plan's tests would now give a different verdict.
pub spec fn are_up_to_date(
  verdicts: [Verdict],
  names: [Text],
  plan: Plan<Int>,
  candidate: Faults,
) -> Bool {
  every test, name in names {
    not verdicts.has(Verdict {
      test: name,
      passed: not true_verdict(test, names, plan, candidate).passed,
    })
  }
}

pub spec fn is_fair_after(
  earlier: [Verdict],
  taken: [u8],
  names: [Text],
  plan: Plan<Int>,
  candidate: Faults,
) -> Bool {
  every at, test in taken {
    test < min(names.size, max_tests)
      and not earlier.has(Verdict { test: names[test], passed: true })
      and (every name in names { not earlier.has(Verdict { test: name, passed: false }) })
      and (every other in taken[..at] {
        other != test and true_verdict(other, names, plan, candidate).passed
      })
      and every first in 0..min(names.size, max_tests) {
        if is_prerequisite(first, test, plan.needs()) {
          earlier.has(Verdict { test: names[first], passed: true }) or taken[..at].has(u8(first))
        }
      }
  }
}

pub spec fn true_verdicts(
  taken: [u8],
  names: [Text],
  plan: Plan<Int>,
  candidate: Faults,
) -> [Verdict] {
  answered(taken, plan.tests, candidate).map(test => true_verdict(test, names, plan, candidate))
}

// Says that the test of each name was passed, and that none rejected the candidate.
spec fn is_cleared(verdicts: [Verdict], names: [Text]) -> Bool {
  every name in names {
    verdicts.has(Verdict { test: name, passed: true })
      and not verdicts.has(Verdict { test: name, passed: false })
  }
}

pub spec fn is_rejected(verdicts: [Verdict], names: [Text]) -> Bool {
  any name in names { verdicts.has(Verdict { test: name, passed: false }) }
}

// Says that this is what a candidate has passed, or none if it's decided already.
pub spec fn is_carried(carried: Mask?, earlier: [Verdict], names: [Text]) -> Bool {
  mask = carried else return is_rejected(earlier, names) or is_cleared(earlier, names)
  not is_rejected(earlier, names) and every test in 0..max_tests {
    has(mask, test)
      == (test < names.size and earlier.has(Verdict { test: names[test], passed: true }))
  }
}

pub proof fn stands_by_name(kept: Record, roster: Roster, names: [Text], index: Int) {
  require kept.is_sound(), kept.has_roster(roster, names)

  spec packed = listed_in(kept.pages, index)

  claim roster.is_cleared(packed) == is_cleared(kept.told(index), names)
  claim is_carried(roster.carried_of(packed), kept.told(index), names)
  claim roster.route_of(packed) == places_among(names, kept.told(index))

  record.reads_by_name(kept, roster, names, index)
  prove every test, name in names {
    roster.finds(packed, test, true) == kept.told(index).has(Verdict { test: name, passed: true })
      and roster.finds(packed, test, false)
        == kept.told(index).has(Verdict { test: name, passed: false })
  }
}

spec fn is_about(line: Rehearsal, names: [Text], plan: Plan<Int>) -> Bool {
  line.is_witness_true()
    and line.tests == plan.tests
    and names.size == plan.tests.size
    and are_all_needs_of(line.router.policy.precedence.needs, plan.needs())
    and 0 <= line.witness.position < line.candidates.size
}

pub proof fn verdicts_are_kept(
  line: Rehearsal,
  after: Record,
  before: Record,
  roster: Roster,
  names: [Text],
  plan: Plan<Int>,
) {
  require is_about(line, names, plan), before.has_roster(roster, names), after.names == before.names
  require listed_in(after.pages, line.witness.position)
    == listed_in(before.pages, line.witness.position) + roster.packed_for(line.said())

  spec position = line.witness.position
  spec given = true_verdicts(line.witness.taken, names, plan, line.candidates[position])

  claim after.told(position) == before.told(position) + given

  packed = roster.packed_for(line.said())
  prove every at, test in answered(line.witness.taken, plan.tests, line.candidates[position]) {
    line.said()[at].0 == test
      and line.said()[at].1 == given[at].passed
      and packed[at].test == roster.numbers[test]
      and packed[at].passed == given[at].passed
  }
}

pub proof fn tests_are_fair(line: Rehearsal, earlier: [Verdict], names: [Text], plan: Plan<Int>) {
  require is_about(line, names, plan), is_carried(line.witness.carried, earlier, names)

  claim is_fair_after(
    earlier,
    line.witness.taken,
    names,
    plan,
    line.candidates[line.witness.position],
  )
}

pub proof fn at_the_end(
  line: Rehearsal,
  earlier: [Verdict],
  later: [Verdict],
  names: [Text],
  plan: Plan<Int>,
) {
  require line.is_sound(), line.has_only_survivors(), record.are_distinct(names)
  require is_about(line, names, plan), is_carried(line.witness.carried, earlier, names)
  require are_up_to_date(earlier, names, plan, line.candidates[line.witness.position])
  require later
    == earlier
      + true_verdicts(line.witness.taken, names, plan, line.candidates[line.witness.position])

  spec candidate = line.candidates[line.witness.position]

  claim is_cleared(later, names) == every test in plan.tests { passes(test, candidate) }

  rehearsal.at_the_end(line)
  prove every test in answered(line.witness.taken, plan.tests, candidate) {
    later.has(true_verdict(test, names, plan, candidate))
  }

  if every test in plan.tests { passes(test, candidate) } {
    prove every name in names { not later.has(Verdict { test: name, passed: false }) }
  }
}

// At the end, a candidate has passed every test, been rejected or been set aside, and just one.
pub proof fn has_one_fate(
  line: Rehearsal,
  earlier: [Verdict],
  later: [Verdict],
  names: [Text],
  plan: Plan<Int>,
) {
  require line.is_sound(), line.has_only_survivors(), record.are_distinct(names)
  require is_about(line, names, plan), is_carried(line.witness.carried, earlier, names)
  require later
    == earlier
      + true_verdicts(line.witness.taken, names, plan, line.candidates[line.witness.position])

  spec candidate = line.candidates[line.witness.position]

  claim Int(is_cleared(later, names)) + Int(is_rejected(later, names)) + Int(line.is_set_aside())
    == 1

  rehearsal.at_the_end(line)
  prove every test in answered(line.witness.taken, plan.tests, candidate) {
    later.has(true_verdict(test, names, plan, candidate))
  }
}
