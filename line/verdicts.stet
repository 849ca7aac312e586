// What a batch found, for a run that keeps a record.

import ./parcel { Parcel }
import ./precedence { TestId }

// One test's verdicts on one parcel. Its members are counted from `origin`.
pub data Verdicts { test: TestId, origin: Size, passed: List<u16>, rejected: List<u16> }

// Works them out from a parcel before and after its test, so that sifting costs no more for a run
// that keeps no record.
pub fn Verdicts.new(test: TestId, before: Parcel, after: Parcel) -> Verdicts {
  rejected = missing_from(after.members, before.members)
  Verdicts { test, origin: before.origin, passed: after.members, rejected }
}

// The members are in order, and `kept` has some of them.
fn missing_from(kept: [u16], members: [u16]) -> List<u16> {
  first = members.first() else return []

  // This is quicker than merging the two, where each step has to wait for the one before.
  var is_kept = List.filled(members[members.size - 1] - Int(first) + 1, false)
  for member in kept { is_kept[member - first] = true }
  members.filter(member => not is_kept[member - first])
}
