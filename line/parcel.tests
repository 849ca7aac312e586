test "sifting asks about each member once, and keeps those that pass" (verdicts: List<Bool>) {
  var parcel = Parcel.new(10, verdicts.size), asked = List<Int>()
  everyone = copy parcel.members
  parcel.sift(5, member => {
    asked.push(member)
    verdicts[member - 10]
  })

  expect asked == everyone
  expect parcel.members == everyone.filter(member => verdicts[member - 10])
}

test "a parcel remembers its tests through a split and a merge" {
  var parcel = Parcel.new(0, 5)
  parcel.sift(63, _ => true)
  parcel.sift(1, member => member != 2)

  rest = parcel.split_off(3)
  expect parcel.members == [0] and rest.members == [1, 3, 4]
  expect rest.passed == 0x8000_0000_0000_0002 and rest.route == [63, 1]

  parcel.merge(rest)
  expect parcel.members == [0, 1, 3, 4]
}
