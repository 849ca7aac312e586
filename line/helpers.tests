// In these tests, a candidate is its own position.

import ../helpers/candidates { numbers }
import ./batch { Batch, Sifted }
import ./parcel { Answer, Parcel }
import ./precedence { TestId, has }

pub fn positions(parcel: Parcel) -> List<Int> {
  parcel.members.map(member => parcel.origin + member)
}

pub fn sift(edit parcel: Parcel, test: TestId, passes: fn(Int) -> Bool) {
  require not has(parcel.passed, test)

  var scratch = List<u16>(), set_aside = Set<Int>()
  parcel.sift(
    test,
    numbers((positions(parcel).last() else parcel.origin) + 1),
    edit scratch,
    edit set_aside,
    position => passes(position),
  )
}

pub fn sift_batch(take batch: Batch, candidates: [Int], passes: fn(Int) -> Answer) -> Sifted {
  var scratch = List<u16>(), set_aside = Set<Int>()
  batch.sift(candidates, edit scratch, edit set_aside, passes)
}
