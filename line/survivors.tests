import ../helpers/candidates { numbers }
import ./helpers { sift }
import ./parcel { max_span }

type Repeats = Int where 0 <= it < 4

test "survivors come out in order, each with its own route" (
  pattern: List<Bool>,
  repeats: Repeats,
) {
  // Each third of the candidates takes the test of its own number.
  verdicts = pattern.repeat(1 + 20 * repeats)
  third = verdicts.size / 3 + 1
  var parcels = List<Cleared>()
  for test in [2, 0, 1] {
    var parcel = Parcel.new(test * third, third)
    sift(edit parcel, test, index => index < verdicts.size and verdicts[index])
    if parcel.members.size > 1 {
      parcels.push(Cleared.new(parcel.split_off(parcel.members.size / 2)))
    }

    if parcel.members.size > 0 { parcels.push(Cleared.new(parcel)) }
  }

  (survivors, routes) = collect(parcels)
  expected = numbers(verdicts.size).filter(index => verdicts[index])
  expect survivors.map(survivor => survivor.index) == expected
  expect survivors.all(survivor => routes[survivor.route] == [u8(survivor.index / third)])
  expect routes.size == Set.of(expected.map(index => index / third)).size
}

test "the two ends of the widest parcel are kept" {
  var parcel = Parcel.new(5, max_span)
  sift(edit parcel, 0, index => index == 5 or index == max_span + 4)
  (survivors, _) = collect([Cleared.new(parcel)])
  expect survivors.map(survivor => survivor.index) == [5, max_span + 4]
}
