// Candidates on their way through the line.

import ./ledger { Quantity, in_parcel, in_untested }
import ./precedence { Mask, TestId, bit, has, max_tests }
import ./survivors { is_among }

// A parcel's members are all within this many positions, so that a u16 tells them apart. A larger
// batch just has several parcels.
pub const max_span = 1 << 16

// Whether a candidate passed a test, or none if the call failed and the candidate is set aside.
pub type Answer = Bool?

// The positions from `start` up to `end`.
pub spec data Stretch { start: Int, end: Int }

pub spec fn Stretch.has(self, position: Int) -> Bool { @start <= position < @end }

// Neighboring candidates that have passed the same tests, and this run's in the same order, and so
// share one mask and one route. Parcels are split but never mixed, so unless they carry on from a
// record, each has a stretch of the collection to itself.
pub type Parcel {
  pub readonly passed: Mask,
  // The tests that were passed in earlier runs, which aren't on the route.
  pub readonly carried: ProofOnly<Mask>,
  pub readonly route: List<u8>,
  pub readonly origin: Size,
  // Candidates are never moved, so these are their positions, counted from `origin`, in order.
  pub readonly members: List<u16>,
  pub readonly stretch: ProofOnly<Stretch>,
}
  claim is_ascending(@members)
  claim 0 <= @stretch.start <= @stretch.end <= @origin + max_span
  claim every member in @members { @stretch.has(@origin + member) }
  // The mask has just the carried tests and those on the route, and none is on the route twice.
  claim every test in 0..max_tests {
    has(@passed, test) == (has(@carried, test) or @route.has(u8(test)))
  }
  claim every a in 0..@route.size {
    every b in 0..a { @route[a] != @route[b] }
  }

pub spec fn is_ascending(members: [u16]) -> Bool {
  every later in 0..members.size {
    every earlier in 0..later { members[earlier] < members[later] }
  }
}

// Says that the candidate at this position in the collection is a member.
pub spec fn Parcel.holds(self, position: Int) -> Bool {
  any member in @members { @origin + member == position }
}

pub spec fn head_count(parcels: [Parcel]) -> Int { parcels.sum(parcel => parcel.members.size) }

// Says that this is `before` with one more test behind it, and doesn't say who passed.
pub spec fn Parcel.follows(self, before: Parcel, test: TestId) -> Bool {
  @route == before.route + [u8(test)]
    and @carried == before.carried
    and @origin == before.origin
    and @stretch == before.stretch
    and @members.size <= before.members.size
    and every member in @members { before.members.has(member) }
}

// Says that of the members that it had `before`, it has exactly those that pass.
pub spec fn Parcel.has_those_passing<Candidate, E>(
  self,
  before: Parcel,
  candidates: [Candidate],
  passes: fn(Candidate) -> Answer fails E,
) -> Bool {
  opaque

  every member in before.members {
    @members.has(member) == is_passing(before.origin + member, candidates, passes)
  }
}

// Says that there's a candidate at this position, and that `passes` returns true for it.
pub spec fn is_passing<Candidate, E>(
  position: Int,
  candidates: [Candidate],
  passes: fn(Candidate) -> Answer fails E,
) -> Bool {
  opaque

  0 <= position < candidates.size and (passes(candidates[position]) catch _ { none }) == true
}

// Says that there's a candidate at this position, and that `passes` returns none for it.
pub spec fn is_unanswered<Candidate, E>(
  position: Int,
  candidates: [Candidate],
  passes: fn(Candidate) -> Answer fails E,
) -> Bool {
  opaque

  0 <= position < candidates.size and (passes(candidates[position]) catch _ { false }) is none
}

// Returns the `count` candidates that begin at `origin`, who have taken no tests.
pub fn Parcel.new(origin: Size, count: Size) -> Parcel {
  require count <= max_span

  claim every quantity: Quantity {
    in_parcel(quantity, result)
      == in_untested(quantity, Stretch { start: origin, end: origin + count })
  }

  members = List.filled_by(count, n => u16(n))
  Parcel {
    passed: 0,
    carried: proof_only(0),
    route: [],
    origin,
    members,
    stretch: proof_only(Stretch { start: origin, end: origin + count }),
  }
}

// Returns candidates that passed these tests in earlier runs.
pub fn Parcel.carrying_on(origin: Size, take members: List<u16>, passed: Mask) -> Parcel {
  proved require is_ascending(members)

  Parcel {
    passed,
    carried: proof_only(passed),
    route: [],
    origin,
    members,
    stretch: proof_only(Stretch { start: origin, end: origin + max_span }),
  }
}

// Gives each member the test, and keeps those that pass it. Adds the positions of any that get no
// answer to `set_aside`.
pub fn Parcel.sift<Candidate, E>(
  edit self,
  test: TestId,
  candidates: [Candidate],
  edit scratch: List<u16>,
  edit set_aside: Set<Int>,
  passes: fn(Candidate) -> Answer fails E,
) fails E {
  proved require not has(@passed, test)

  claim if succeeds { @follows(old self, test) }
  claim if succeeds { ask.calls.size == old @members.size } except [passes]
  claim if succeeds { @has_those_passing(old self, candidates, passes) }
  claim if succeeds {
    every position: Int {
      set_aside.has(position)
        == ((old set_aside).has(position)
          or ((old self).holds(position) and is_unanswered(position, candidates, passes)))
    }
  }

  scratch.grow_to(@members.size, 0)
  kept = copy_passing(
    @members,
    edit scratch[..@members.size],
    edit set_aside,
    @origin,
    candidates[@origin..],
    passes,
  )
  @members.truncate(kept)
  @members.copy_from(scratch[..kept])
  @passed |= bit(test)
  @route.push(u8(test))
}

// Returns how many passed. Nearly all of a run's time is spent here, so its shape matters.
//
// It doesn't branch on a verdict, which the processor couldn't predict. And as it doesn't write to
// the list that it reads, the compiler can run several candidates through a test's own loop side by
// side, which is up to four times as fast. Sifting in place, or in a `simd fn`, loses that.
fn copy_passing<Candidate, E>(
  members: [u16],
  edit passing: [u16],
  edit set_aside: Set<Int>,
  origin: Size,
  candidates: [Candidate],
  passes: fn(Candidate) -> Answer fails E,
) -> Size fails E {
  require passing.size == members.size
  proved require is_ascending(members)

  claim if succeeds {
    every member in members {
      passing[..result].has(member) == is_passing(member, candidates, passes)
    }
  }

  claim if succeeds {
    every position: Int {
      set_aside.has(position)
        == ((old set_aside).has(position)
          or (is_among(position - origin, members)
            and is_unanswered(position - origin, candidates, passes)))
    }
  }

  // These hold even if `passes` has effects, which a claim that calls it doesn't cover.
  claim if succeeds { ask.calls.size == members.size } except [passes]
  claim if succeeds { result <= members.size }
  claim if succeeds { is_ascending(passing[..result]) }
  claim if succeeds {
    every member in passing[..result] { members.has(member) }
  }

  var kept = 0
  for at, member in members {
    // Of the members that have been asked, just those that passed are kept.
    invariant 0 <= kept <= at and every done in 0..at {
      passing[..kept].has(members[done]) == is_passing(members[done], candidates, passes)
    }

    invariant every each in passing[..kept] { members[..at].has(each) }

    passing[kept] = member
    answer = ask(candidates[member], passes)
    if answer is none { set_aside.add(origin + member) }
    kept += Int(answer == true)
  }

  kept
}

// Gives one candidate the test. Claims can count a function's calls, but not a closure's.
pub inline fn ask<Candidate, E>(
  candidate: Candidate,
  passes: fn(Candidate) -> Answer fails E,
) -> Answer fails E {
  passes(candidate)
}

// Like `sift`, for a test that has been given already. There's a verdict for each member.
pub fn Parcel.apply(edit self, test: TestId, verdicts: [Bool]) {
  require verdicts.size == @members.size
  proved require not has(@passed, test)

  claim @follows(old self, test)
  claim every at, member in old @members { @members.has(member) == verdicts[at] }

  var kept = 0
  for at, verdict in verdicts {
    invariant @members[at..] == (old @members)[at..]
    invariant every each in @members[..kept] { (old @members)[..at].has(each) }
    invariant is_ascending(@members[..kept])

    @members[kept] = @members[at]
    kept += Int(verdict)
  }

  @members.truncate(kept)
  @passed |= bit(test)
  @route.push(u8(test))
}

// Moves the last `count` members to a parcel of their own.
pub fn Parcel.split_off(edit self, count: Size) -> Parcel {
  require count <= @members.size

  claim @members + result.members == old @members and result.members.size == count
  claim result.route == old @route and @route == old @route
  claim result.origin == old @origin and @origin == old @origin
  claim every quantity: Quantity {
    in_parcel(quantity, self) + in_parcel(quantity, result) == in_parcel(quantity, old self)
  }

  members = @members.split_off(@members.size - count)
  spec whole = @stretch
  spec cut = if count > 0 { @origin + members[0] } else { whole.end }
  @stretch = proof_only(Stretch { ..whole, end: cut })
  Parcel {
    passed: @passed,
    carried: @carried,
    route: @route,
    origin: @origin,
    members,
    stretch: proof_only(Stretch { ..whole, start: cut }),
  }
}

// Frees the room that rejected members have left.
pub fn Parcel.shrink(edit self) {
  claim identical(self, old self)

  @members.shrink_to_fit()
}
