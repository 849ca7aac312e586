// Candidates on their way through the line.

import ./precedence { Mask, TestId, bit, has, max_tests }

// Candidates that have passed the same tests in the same order, and so share one mask and one
// route. Each member is a position in the caller's collection, as candidates are never moved.
pub type Parcel {
  pub readonly passed: Mask,
  pub readonly route: List<u8>,
  pub readonly members: List<Int>,
}
  // The mask has just the tests on the route, and none of them is there twice.
  claim every test in 0..max_tests { has(@passed, test) == @route.has(u8(test)) }
  claim every a in 0..@route.size {
    every b in 0..a { @route[a] != @route[b] }
  }

// Returns the `count` candidates that begin at `first`, who have taken no tests.
pub fn Parcel.new(first: Int, count: Size) -> Parcel {
  Parcel { passed: 0, route: [], members: List.filled_by(count, n => first + n) }
}

// Gives each member the test, and keeps those that pass it.
pub fn Parcel.sift<E>(edit self, test: TestId, passes: fn(Int) -> Bool fails E) fails E {
  proved require not has(@passed, test)

  claim if succeeds { @route == old @route + [u8(test)] }

  kept = move_passing_to_front(edit @members, passes)
  @members.truncate(kept)
  @passed |= bit(test)
  @route.push(u8(test))
}

// Returns how many passed. It doesn't branch on a verdict, which the processor couldn't predict.
fn move_passing_to_front<E>(edit members: [Int], passes: fn(Int) -> Bool fails E) -> Size fails E {
  var kept = 0
  for at in 0..members.size {
    member = members[at]
    members[kept] = member
    kept += Int(passes(member))
  }

  kept
}

// Moves the last `count` members to a parcel of their own.
pub fn Parcel.split_off(edit self, count: Size) -> Parcel {
  require count <= @members.size

  claim @members + result.members == old @members and result.members.size == count
  claim result.route == old @route and @route == old @route

  Parcel { passed: @passed, route: @route, members: @members.split_off(@members.size - count) }
}

pub fn Parcel.merge(edit self, take other: Parcel) {
  proved require other.route == @route

  claim @members == old @members + old other.members and @route == old @route

  @members.extend(other.members)
}

// Frees the room that rejected members have left.
pub fn Parcel.shrink(edit self) { @members.shrink_to_fit() }
