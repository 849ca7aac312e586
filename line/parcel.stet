// Candidates on their way through the line.

import ./precedence { Mask, TestId, bit, has, max_tests }

// A parcel's members are all within this many positions, so that a u16 tells them apart. A larger
// batch just has several parcels.
pub const max_span = 1 << 16

// Neighboring candidates that have passed the same tests in the same order, and so share one mask
// and one route. Parcels are split but never mixed, so each has a stretch of the collection to
// itself.
pub type Parcel {
  pub readonly passed: Mask,
  pub readonly route: List<u8>,
  pub readonly origin: Size,
  // Candidates are never moved, so these are their positions, counted from `origin`, in order.
  pub readonly members: List<u16>,
}
  // The mask has just the tests on the route, and none of them is there twice.
  claim every test in 0..max_tests { has(@passed, test) == @route.has(u8(test)) }
  claim every a in 0..@route.size {
    every b in 0..a { @route[a] != @route[b] }
  }

// Returns the `count` candidates that begin at `origin`, who have taken no tests.
pub fn Parcel.new(origin: Size, count: Size) -> Parcel {
  require count <= max_span

  Parcel { passed: 0, route: [], origin, members: List.filled_by(count, n => u16(n)) }
}

// Gives each member the test, and keeps those that pass it.
pub fn Parcel.sift<Candidate, E>(
  edit self,
  test: TestId,
  candidates: [Candidate],
  edit scratch: List<u16>,
  passes: fn(Candidate) -> Bool fails E,
) fails E {
  proved require not has(@passed, test)

  claim if succeeds { @route == old @route + [u8(test)] }

  scratch.grow_to(@members.size, 0)
  kept = copy_passing(@members, edit scratch[..@members.size], candidates[@origin..], passes)
  @members.truncate(kept)
  @members.copy_from(scratch[..kept])
  @passed |= bit(test)
  @route.push(u8(test))
}

// Returns how many passed. Nearly all of a run's time is spent here, so its shape matters.
//
// It doesn't branch on a verdict, which the processor couldn't predict. And as it doesn't write to
// the list that it reads, the compiler can run several candidates through a test's own loop side by
// side, which is up to four times as fast. Sifting in place, or in a `simd fn`, loses that.
fn copy_passing<Candidate, E>(
  members: [u16],
  edit passing: [u16],
  candidates: [Candidate],
  passes: fn(Candidate) -> Bool fails E,
) -> Size fails E {
  require passing.size == members.size

  var kept = 0
  for member in members {
    passing[kept] = member
    kept += Int(passes(candidates[member]))
  }

  kept
}

// Like `sift`, for a test that has been given already. There's a verdict for each member.
pub fn Parcel.apply(edit self, test: TestId, verdicts: [Bool]) {
  require verdicts.size == @members.size
  proved require not has(@passed, test)

  claim @route == old @route + [u8(test)]

  var kept = 0
  for at, verdict in verdicts {
    @members[kept] = @members[at]
    kept += Int(verdict)
  }

  @members.truncate(kept)
  @passed |= bit(test)
  @route.push(u8(test))
}

// Moves the last `count` members to a parcel of their own.
pub fn Parcel.split_off(edit self, count: Size) -> Parcel {
  require count <= @members.size

  claim @members + result.members == old @members and result.members.size == count
  claim result.route == old @route and @route == old @route
  claim result.origin == old @origin and @origin == old @origin

  members = @members.split_off(@members.size - count)
  Parcel { passed: @passed, route: @route, origin: @origin, members }
}

// Frees the room that rejected members have left.
pub fn Parcel.shrink(edit self) { @members.shrink_to_fit() }
