// What proofs add up over parcels, to show that no candidate is lost, copied or mixed up with
// another. Nothing here runs.
//
// Only a sift changes these amounts. Whatever else handles parcels claims to conserve every one.

import ./parcel { Parcel, Stretch, head_count }
import ./precedence { Mask, count_passed, max_tests }
import ./survivors { Cleared }

pub type TestCount = Int where 0 <= it <= max_tests

pub spec type Quantity =
  // The parcels whose stretches have this position.
  | covering(Int)
  // The parcels that have this candidate as a member.
  | holding(Int)
  // Those of them that didn't carry in just these tests, and then come by this route.
  | off_route(Int, Mask, List<u8>)
  // The tests that members have yet to take, in a plan with this many.
  | tests_left(TestCount)

pub spec fn in_parcel(quantity: Quantity, parcel: Parcel) -> Int {
  opaque

  claim result >= 0

  match quantity {
    :covering(position) => Int(parcel.stretch.has(position))
    :holding(position) => Int(parcel.holds(position))
    :off_route(position, carried, route) =>
      Int(parcel.holds(position) and (parcel.carried != carried or parcel.route != route))
    :tests_left(count) => parcel.members.size * (count - count_passed(parcel.passed, count))
  }
}

pub spec fn in_parcels(quantity: Quantity, parcels: [Parcel]) -> Int {
  claim result >= 0

  parcels.sum(parcel => in_parcel(quantity, parcel))
}

pub spec fn in_cleared(quantity: Quantity, parcels: [Cleared]) -> Int {
  claim result >= 0

  parcels.sum(parcel => in_parcel(quantity, parcel.source))
}

// The amount for a stretch's candidates, if they're all there and have taken no tests.
pub spec fn in_untested(quantity: Quantity, stretch: Stretch) -> Int {
  claim result >= 0

  match quantity {
    :covering(position) | :holding(position) => Int(stretch.has(position))
    :off_route(position, carried, route) =>
      Int(stretch.has(position) and (carried != 0 or route.size > 0))
    :tests_left(count) => max(stretch.end - stretch.start, 0) * count
  }
}

// Says that the amount is what it was, except that an empty parcel's stretch may have been dropped.
pub spec fn is_kept(quantity: Quantity, amount: Int, before: Int) -> Bool {
  if quantity is :covering(_) { amount <= before } else { amount == before }
}

pub proof fn empty_parcel(parcel: Parcel) {
  require parcel.members.size == 0

  claim every quantity: Quantity { is_kept(quantity, 0, in_parcel(quantity, parcel)) }
}

pub proof fn most_tests_left(parcels: [Parcel], count: TestCount) {
  claim in_parcels(:tests_left(count), parcels) <= head_count(parcels) * count

  if parcels.size > 0 { most_tests_left(parcels[..parcels.size - 1], count) }
}
