import ./helpers { numbers }

test "each parcel keeps its own members, whether it's tested alone or with others" {
  size = each(1, 7, thin_parcel - 1, thin_parcel)
  origins = [2000, 0, 1000]
  var batch = Batch.new(3, is_exploratory: false), scratch = List<u16>(), asked = List<Int>()
  for origin in origins { batch.add(Parcel.new(origin, size)) }

  sifted = batch.sift(numbers(3000), edit scratch, candidate => {
    asked.push(candidate)
    candidate % 3 != 0
  })

  expect asked == origins.flat_map(origin => List.filled_by(size, n => origin + n))
  for at, parcel in sifted.parcels {
    everyone = List.filled_by(size, n => origins[at] + n)
    expect helpers.positions(parcel) == everyone.filter(candidate => candidate % 3 != 0)
    expect parcel.passed == 0b1000 and parcel.route == [3]
  }
}

test "those that get no answer are set aside, and the rest of the batch carries on" {
  size = each(1, 7, thin_parcel - 1, thin_parcel)
  origins = [2000, 0, 1000]
  var batch = Batch.new(3, is_exploratory: false), scratch = List<u16>()
  for origin in origins { batch.add(Parcel.new(origin, size)) }

  sifted = batch.sift(numbers(3000), edit scratch, candidate => {
    if candidate % 3 == 0 { none } else { candidate % 3 == 1 }
  })

  everyone = origins.flat_map(origin => List.filled_by(size, n => origin + n))
  expect sifted.set_aside == Set.of(everyone.filter(candidate => candidate % 3 == 0))
  expect sifted.parcels.flat_map(helpers.positions)
    == everyone.filter(candidate => candidate % 3 == 1)
}
