import ./helpers { positions, sift }

test "sifting asks about each member once, and keeps those that pass" (verdicts: List<Bool>) {
  var parcel = Parcel.new(10, verdicts.size), asked = List<Int>()
  everyone = positions(parcel)
  sift(edit parcel, 5, member => {
    asked.push(member)
    verdicts[member - 10]
  })

  expect asked == everyone
  expect positions(parcel) == everyone.filter(member => verdicts[member - 10])
}

test "a parcel remembers its tests and its place through a split" {
  var parcel = Parcel.new(10, 5)
  sift(edit parcel, 63, _ => true)
  sift(edit parcel, 1, member => member != 12)

  rest = parcel.split_off(3)
  expect positions(parcel) == [10] and positions(rest) == [11, 13, 14]
  expect rest.passed == 0x8000_0000_0000_0002 and rest.route == [63, 1]
}
