import ../helpers/candidates { numbers }
import ./helpers { sift_batch }

test "each parcel keeps its own members, whether it's tested alone or with others" {
  size = each(1, 7, thin_parcel - 1, thin_parcel)
  origins = [2000, 0, 1000]
  var batch = Batch.new(3, is_exploratory: false), asked = List<Int>()
  for origin in origins { batch.add(Parcel.new(origin, size)) }

  sifted = sift_batch(batch, numbers(3000), candidate => {
    asked.push(candidate)
    candidate % 3 != 0
  })

  expect asked == origins.flat_map(origin => List.filled_by(size, n => origin + n))
  for at, parcel in sifted.parcels {
    everyone = List.filled_by(size, n => origins[at] + n)
    expect helpers.positions(parcel) == everyone.filter(candidate => candidate % 3 != 0)
    expect parcel.passed == 0b1000 and parcel.route == [3]
  }
}

test "those that get no answer are set aside, and the rest of the batch carries on" {
  size = each(1, 7, thin_parcel - 1, thin_parcel)
  origins = [2000, 0, 1000]
  var batch = Batch.new(3, is_exploratory: false), scratch = List<u16>(), set_aside = Set<Int>()
  for origin in origins { batch.add(Parcel.new(origin, size)) }

  sifted = batch.sift(numbers(3000), edit scratch, edit set_aside, candidate => {
    if candidate % 3 == 0 { none } else { candidate % 3 == 1 }
  })

  everyone = origins.flat_map(origin => List.filled_by(size, n => origin + n))
  expect set_aside == Set.of(everyone.filter(candidate => candidate % 3 == 0))
  expect sifted.parcels.flat_map(helpers.positions)
    == everyone.filter(candidate => candidate % 3 == 1)
}

data Jammed {}

test "a batch that fails still tells who it had set aside" {
  size = each(7, thin_parcel)
  var batch = Batch.new(3, is_exploratory: false), scratch = List<u16>(), set_aside = Set<Int>()
  for origin in [0, 1000] { batch.add(Parcel.new(origin, size)) }

  expect batch.sift(numbers(2000), edit scratch, edit set_aside, candidate => {
    if candidate == 1004 { fail Jammed {} }
    if [2, 1001, 1005].has(candidate) { none } else { true }
  }) fails Jammed {}

  expect set_aside == Set.of([2, 1001])
}
