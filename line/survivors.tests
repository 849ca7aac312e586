import ./helpers { sift }

type Fate = Int where 0 <= it < 4

test "survivors come out in order, each with its own route" (pattern: List<Fate>, repeats: Fate) {
  // A candidate with fate 3 is rejected, and the others take the test of that number.
  fates = pattern.repeat(1 + 20 * repeats)
  var parcels = List<Parcel>()
  for test in [2, 0, 1] {
    var parcel = Parcel.new(0, fates.size)
    sift(edit parcel, test, index => fates[index] == test)
    parcels.push(parcel.split_off(parcel.members.size / 2))
    parcels.push(parcel)
  }

  (survivors, routes) = collect(parcels, fates.size)
  expect survivors.map(survivor => survivor.index)
    == List.filled_by(fates.size, index => index).filter(index => fates[index] < 3)
  expect survivors.all(survivor => routes[survivor.route] == [u8(fates[survivor.index])])
  expect routes.size == 3
}
