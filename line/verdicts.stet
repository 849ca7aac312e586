// What a batch found, for a run that keeps a record.

import ./parcel { Parcel, is_ascending }
import ./precedence { TestId }
import ./survivors { is_among }

// One test's verdicts on one parcel. Its members are counted from `origin`.
pub type Verdicts {
  pub readonly test: TestId,
  pub readonly origin: Size,
  pub readonly passed: List<u16>,
  pub readonly rejected: List<u16>,
}
  claim is_ascending(@passed) and is_ascending(@rejected)

// Each test that a batch's verdicts have for the candidate at this position, and whether it passed.
pub spec fn said_of(batch: [Verdicts], position: Int) -> [(TestId, Bool)] {
  last = batch.last() else return []
  said_of(batch[..batch.size - 1], position)
    + (if is_among(position - last.origin, last.passed) { [(last.test, true)] } else { [] })
    + if is_among(position - last.origin, last.rejected) { [(last.test, false)] } else { [] }
}

// Says that those who are left have passed, and that the rest were rejected or set aside.
spec fn Verdicts.are_those_of(
  self,
  test: TestId,
  before: Parcel,
  after: Parcel,
  set_aside: Set<Int>,
) -> Bool {
  @test == test and every position: Int {
    is_among(position - @origin, @passed) == after.holds(position)
      and is_among(position - @origin, @rejected)
        == (before.holds(position) and not after.holds(position) and not set_aside.has(position))
  }
}

pub spec fn are_verdicts_of(
  batch: [Verdicts],
  test: TestId,
  before: [Parcel],
  after: [Parcel],
  set_aside: Set<Int>,
) -> Bool {
  batch.size == before.size and batch.size == after.size and every at, verdicts in batch {
    verdicts.are_those_of(test, before[at], after[at], set_aside)
  }
}

// Works them out from a parcel before and after its test, so that sifting costs no more for a run
// that keeps no record. A call that failed is no verdict, so those in `set_aside` get none.
pub fn Verdicts.new(test: TestId, before: Parcel, after: Parcel, set_aside: Set<Int>) -> Verdicts {
  claim if after.origin == before.origin { result.are_those_of(test, before, after, set_aside) }

  var rejected = missing_from(after.members, before.members)
  if not set_aside.is_empty() {
    rejected.retain(member => not set_aside.has(before.origin + member))
  }

  Verdicts { test, origin: before.origin, passed: after.members, rejected }
}

// `kept` has some of the members.
fn missing_from(kept: [u16], members: [u16]) -> List<u16> {
  proved require is_ascending(members)

  claim is_ascending(result)
  claim every number: Int {
    is_among(number, result) == (is_among(number, members) and not is_among(number, kept))
  }

  first = members.first() else return []

  // This is quicker than merging the two, where each step has to wait for the one before.
  var is_kept = List.filled(members[members.size - 1] - Int(first) + 1, false)
  for at, member in kept {
    invariant every offset, is_set in is_kept { is_set == is_among(first + offset, kept[..at]) }

    is_kept[member - first] = true
  }

  members.filter(member => not is_kept[member - first])
}
