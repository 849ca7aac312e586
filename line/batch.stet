// A piece of work for one worker.

import ./parcel { Parcel }
import ./precedence { TestId, has }

// A loop's last few candidates can't be run side by side, and take several times as long as the
// others. So parcels that average fewer members than this are tested in one loop.
const thin_parcel = 128

// Parcels that are about to take one test. A copy would have them take it twice, so it's unique.
pub unique type Batch {
  pub readonly test: TestId,
  // An exploratory batch's test is eligible, but needn't be the best.
  pub readonly is_exploratory: Bool,
  pub readonly parcels: List<Parcel> = [],
  pub readonly size: Size = 0,
}
  // Nobody in it has passed its test before.
  claim every parcel in @parcels { not has(parcel.passed, @test) }
  claim @size == @parcels.sum(parcel => parcel.members.size)

// What's left of a batch after its test. Some of the parcels may be empty.
pub unique data Sifted { test: TestId, is_exploratory: Bool, parcels: List<Parcel>, tested: Size }
  where parcels.sum(parcel => parcel.members.size) <= tested

pub fn Batch.new(test: TestId, is_exploratory: Bool) -> Batch { Batch { test, is_exploratory } }

pub fn Batch.add(edit self, take parcel: Parcel) {
  proved require not has(parcel.passed, @test)

  @size += parcel.members.size
  @parcels.push(parcel)
}

pub fn Batch.sift<Candidate, E>(
  take self,
  candidates: [Candidate],
  edit scratch: List<u16>,
  passes: fn(Candidate) -> Bool fails E,
) -> Sifted fails E {
  var parcels = take @parcels
  if parcels.size > 1 and @size / parcels.size < thin_parcel {
    verdicts = test_together(parcels, candidates, passes)
    var start = 0
    for edit parcel in parcels {
      end = start + parcel.members.size
      parcel.apply(@test, verdicts[start..end])
      start = end
    }
  } else {
    for edit parcel in parcels { parcel.sift(@test, candidates, edit scratch, passes) }
  }

  // allow(slow-guard): it adds up parcels, and not candidates.
  Sifted { test: @test, is_exploratory: @is_exploratory, parcels, tested: @size }
}

// Returns the verdict on each member of each parcel, in order.
fn test_together<Candidate, E>(
  parcels: [Parcel],
  candidates: [Candidate],
  passes: fn(Candidate) -> Bool fails E,
) -> List<Bool> fails E {
  var positions = List<Int>()
  for parcel in parcels {
    for member in parcel.members { positions.push(parcel.origin + member) }
  }

  var verdicts = List.filled(positions.size, false)
  for at, position in positions { verdicts[at] = passes(candidates[position]) }
  verdicts
}
