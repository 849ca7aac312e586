// What sifting a batch does to the ledger's amounts.

import ../batch { all_follow }
import ../ledger { TestCount, in_parcel, in_parcels }
import ../parcel { Parcel, head_count }
import ../precedence { Mask, TestId, count_passed, has, max_tests }
import ../verdicts { Verdicts, are_verdicts_of, said_of }

pub proof fn stretches_stay(after: [Parcel], before: [Parcel], test: TestId) {
  require all_follow(after, before, test)

  claim every position: Int {
    in_parcels(:covering(position), after) == in_parcels(:covering(position), before)
  }

  if after.size > 0 {
    stretches_stay(after[..after.size - 1], before[..after.size - 1], test)
  }
}

pub proof fn tests_left_fall(after: [Parcel], before: [Parcel], test: TestId, count: TestCount) {
  require all_follow(after, before, test), test < count
  require every parcel in before { not has(parcel.passed, test) }

  claim in_parcels(:tests_left(count), after)
    <= in_parcels(:tests_left(count), before) - head_count(before)

  if after.size > 0 {
    last = after.size - 1
    tests_left_fall(after[..last], before[..last], test, count)
    one_more_passed(after[last].passed, before[last].passed, test, count)
    prove in_parcel(:tests_left(count), after[last])
      <= in_parcel(:tests_left(count), before[last]) - before[last].members.size
  }
}

proof fn one_more_passed(after: Mask, before: Mask, test: TestId, count: TestCount) {
  require not has(before, test)
  require every each in 0..max_tests { has(after, each) == (has(before, each) or each == test) }

  claim count_passed(after, count) == count_passed(before, count) + Int(test < count)
}

// Says that just one of the parcels has the candidate, and that it entered with `carried` and has
// come by the route `taken`, or if it isn't present, that none of them has it.
pub spec fn have_candidate(
  parcels: [Parcel],
  position: Int,
  is_present: Bool,
  carried: Mask,
  taken: [u8],
) -> Bool {
  in_parcels(:holding(position), parcels) == Int(is_present) and every mask: Mask {
    every route: List<u8> {
      in_parcels(:off_route(position, mask, route), parcels)
        == Int(is_present and (mask != carried or route != taken))
    }
  }
}

pub proof fn absent(parcels: [Parcel], position: Int) {
  require every parcel in parcels { not parcel.holds(position) }

  claim have_candidate(parcels, position, false, 0, [])

  if parcels.size > 0 { absent(parcels[..parcels.size - 1], position) }
}

// If no other parcel has the candidate, the one at `at` decides the amounts.
pub proof fn only_at(parcels: [Parcel], position: Int, at: Int) {
  require 0 <= at < parcels.size
  require every other, parcel in parcels { other == at or not parcel.holds(position) }

  claim have_candidate(
    parcels,
    position,
    parcels[at].holds(position),
    parcels[at].carried,
    parcels[at].route,
  )

  last = parcels.size - 1
  if at < last { only_at(parcels[..last], position, at) }
}

// A total is no less than any one of its parts, or any two.
pub proof fn parts_of_total(quantity: ledger.Quantity, parcels: [Parcel]) {
  claim every a in 0..parcels.size {
    in_parcel(quantity, parcels[a]) <= in_parcels(quantity, parcels)
  }

  claim every a in 0..parcels.size {
    every b in 0..parcels.size {
      a == b
        or in_parcel(quantity, parcels[a]) + in_parcel(quantity, parcels[b])
          <= in_parcels(quantity, parcels)
    }
  }

  if parcels.size > 0 { parts_of_total(quantity, parcels[..parcels.size - 1]) }
}

// A candidate who's in the batch stays if its verdict is true, and then has the test on its route.
pub proof fn candidate_is_sifted(
  after: [Parcel],
  before: [Parcel],
  test: TestId,
  position: Int,
  carried: Mask,
  taken: [u8],
  verdict: Bool,
) {
  require all_follow(after, before, test)
  require in_parcels(:holding(position), before) <= 1
  require in_parcels(:off_route(position, carried, taken), before) == 0
  require every at, parcel in before {
    if parcel.holds(position) { after[at].holds(position) == verdict }
  }

  spec is_present = any parcel in before { parcel.holds(position) }

  claim have_candidate(before, position, is_present, carried, taken)
  claim have_candidate(after, position, is_present and verdict, carried, taken + [u8(test)])
  claim if is_present {
    any parcel in before { parcel.carried == carried and parcel.route == taken }
  }

  prove every at, parcel in after {
    if parcel.holds(position) { before[at].holds(position) }
  }

  if before.find_where(parcel => parcel.holds(position)) is some(at) {
    only_at(before, position, at)
    only_at(after, position, at)
  }
}

// A batch's verdicts have just one for a candidate who's in it and wasn't set aside, and none for
// any other.
pub proof fn candidate_is_noted(
  verdicts: [Verdicts],
  after: [Parcel],
  before: [Parcel],
  test: TestId,
  set_aside: Set<Int>,
  position: Int,
  verdict: Bool,
) {
  require are_verdicts_of(verdicts, test, before, after, set_aside), all_follow(after, before, test)
  require not (verdict and set_aside.has(position))
  require in_parcels(:holding(position), before) <= 1
  require every at, parcel in before {
    if parcel.holds(position) { after[at].holds(position) == verdict }
  }

  claim said_of(verdicts, position)
    == if in_parcels(:holding(position), before) == 1 and not set_aside.has(position) {
      [(test, verdict)]
    } else {
      []
    }

  if before.size > 0 {
    last = before.size - 1
    candidate_is_noted(
      verdicts[..last],
      after[..last],
      before[..last],
      test,
      set_aside,
      position,
      verdict,
    )
  }
}
