// What a batch found, for a run that keeps a record.

import ./parcel { Parcel }
import ./precedence { TestId }

// One test's verdicts on one parcel. Its members are counted from `origin`.
pub data Verdicts { test: TestId, origin: Size, passed: List<u16>, rejected: List<u16> }

// Works them out from a parcel before and after its test, so that sifting costs no more for a run
// that keeps no record.
pub fn Verdicts.new(test: TestId, before: Parcel, after: Parcel) -> Verdicts {
  rejected = missing_from(after.members, before.members)
  Verdicts { test, origin: before.origin, passed: after.members, rejected }
}

// `kept` has some of the members, in their order.
fn missing_from(kept: [u16], members: [u16]) -> List<u16> {
  var missing = List<u16>.filled(members.size, 0), seen = 0, found = 0
  while found < kept.size {
    // This doesn't branch on a verdict, which the processor couldn't predict.
    missing[seen - found] = members[seen]
    found += Int(kept[found] == members[seen])
    seen += 1
  }

  missing.truncate(seen - found)
  missing.extend(members[seen..])
  missing
}
