// A piece of work for one worker.

import ./parcel { Answer, Parcel, ask, head_count, is_passing, is_unanswered }
import ./precedence { TestId, has }

// A loop's last few candidates can't be run side by side, and take several times as long as the
// others. So parcels that average fewer members than this are tested in one loop.
const thin_parcel = 128

// Parcels that are about to take one test. A copy would have them take it twice, so it's unique.
pub unique type Batch {
  pub readonly test: TestId,
  // An exploratory batch's test is eligible, but needn't be the best.
  pub readonly is_exploratory: Bool,
  pub readonly parcels: List<Parcel> = [],
  pub readonly size: Size = 0,
}
  // Nobody in it has passed its test before.
  claim every parcel in @parcels { not has(parcel.passed, @test) }
  claim @size == @parcels.sum(parcel => parcel.members.size)

// What's left of a batch after its test. Some of the parcels may be empty.
pub unique data Sifted { test: TestId, is_exploratory: Bool, parcels: List<Parcel>, tested: Size }
  where parcels.sum(parcel => parcel.members.size) <= tested

pub fn Batch.new(test: TestId, is_exploratory: Bool) -> Batch { Batch { test, is_exploratory } }

pub fn Batch.add(edit self, take parcel: Parcel) {
  proved require not has(parcel.passed, @test)

  @size += parcel.members.size
  @parcels.push(parcel)
}

// Those that get no answer leave their parcels as the rejected do. Their positions go in
// `set_aside`, which has them even if a later call makes this fail.
pub fn Batch.sift<Candidate, E>(
  take self,
  candidates: [Candidate],
  edit scratch: List<u16>,
  edit set_aside: Set<Int>,
  passes: fn(Candidate) -> Answer fails E,
) -> Sifted fails E {
  proved require set_aside.is_empty()

  claim if succeeds {
    result.test == @test and result.is_exploratory == @is_exploratory and result.tested == @size
  }

  // Every member takes the test once, and each parcel keeps exactly those that pass.
  claim if succeeds { ask.calls.size == @size } except [passes]
  claim if succeeds { all_follow(result.parcels, @parcels, @test) }
  claim if succeeds {
    all_have_those_passing(result.parcels, @parcels, candidates, passes)
  }

  // Just those that get no answer are set aside.
  claim if succeeds {
    every position: Int {
      set_aside.has(position) == is_unanswered_in(@parcels, position, candidates, passes)
    }
  }

  var parcels = take @parcels
  if parcels.size > 1 and @size / parcels.size < thin_parcel {
    sift_together(edit parcels, @test, candidates, edit set_aside, passes)
  } else {
    sift_each(edit parcels, @test, candidates, edit scratch, edit set_aside, passes)
  }

  // allow(slow-guard): it adds up parcels, and not candidates.
  Sifted { test: @test, is_exploratory: @is_exploratory, parcels, tested: @size }
}

pub spec fn all_follow(after: [Parcel], before: [Parcel], test: TestId) -> Bool {
  after.size == before.size and every at in 0..after.size { after[at].follows(before[at], test) }
}

pub spec fn all_have_those_passing<Candidate, E>(
  after: [Parcel],
  before: [Parcel],
  candidates: [Candidate],
  passes: fn(Candidate) -> Answer fails E,
) -> Bool {
  after.size == before.size
    and every at in 0..after.size { after[at].has_those_passing(before[at], candidates, passes) }
}

spec fn is_unanswered_in<Candidate, E>(
  parcels: [Parcel],
  position: Int,
  candidates: [Candidate],
  passes: fn(Candidate) -> Answer fails E,
) -> Bool {
  (any parcel in parcels { parcel.holds(position) }) and is_unanswered(position, candidates, passes)
}

fn sift_each<Candidate, E>(
  edit parcels: [Parcel],
  test: TestId,
  candidates: [Candidate],
  edit scratch: List<u16>,
  edit set_aside: Set<Int>,
  passes: fn(Candidate) -> Answer fails E,
) fails E {
  proved require every parcel in parcels { not has(parcel.passed, test) }

  claim if succeeds { ask.calls.size == head_count(old parcels) } except [passes]
  claim if succeeds { all_follow(parcels, old parcels, test) }
  claim if succeeds {
    all_have_those_passing(parcels, old parcels, candidates, passes)
  }

  claim if succeeds {
    every position: Int {
      set_aside.has(position)
        == ((old set_aside).has(position)
          or is_unanswered_in(old parcels, position, candidates, passes))
    }
  }

  spec given = parcels
  for at, edit parcel in parcels {
    invariant ask.calls.size == head_count(given[..at])

    parcel.sift(test, candidates, edit scratch, edit set_aside, passes)
  }
}

fn sift_together<Candidate, E>(
  edit parcels: [Parcel],
  test: TestId,
  candidates: [Candidate],
  edit set_aside: Set<Int>,
  passes: fn(Candidate) -> Answer fails E,
) fails E {
  proved require every parcel in parcels { not has(parcel.passed, test) }

  claim if succeeds { ask.calls.size == head_count(old parcels) } except [passes]
  claim if succeeds { all_follow(parcels, old parcels, test) }
  claim if succeeds {
    all_have_those_passing(parcels, old parcels, candidates, passes)
  }

  claim if succeeds {
    every position: Int {
      set_aside.has(position)
        == ((old set_aside).has(position)
          or is_unanswered_in(old parcels, position, candidates, passes))
    }
  }

  verdicts = test_together(positions_of(parcels), candidates, edit set_aside, passes)
  apply_all(edit parcels, test, verdicts)
}

// Returns the position of each member of each parcel, in order.
fn positions_of(parcels: [Parcel]) -> List<Int> {
  claim result.size == head_count(parcels)
  claim every at, parcel in parcels {
    every n, member in parcel.members { result.get(slot(parcels, at, n)) == parcel.origin + member }
  }

  claim every position: Int {
    result.has(position) == any parcel in parcels { parcel.holds(position) }
  }

  var positions = List<Int>()
  for at, parcel in parcels {
    invariant positions.size == head_count(parcels[..at])

    for member in parcel.members { positions.push(parcel.origin + member) }
  }

  positions
}

// Where member `n` of the parcel at `at` comes, among the members of them all.
spec fn slot(parcels: [Parcel], at: Int, n: Int) -> Int {
  require 0 <= at <= parcels.size

  head_count(parcels[..at]) + n
}

fn test_together<Candidate, E>(
  positions: [Int],
  candidates: [Candidate],
  edit set_aside: Set<Int>,
  passes: fn(Candidate) -> Answer fails E,
) -> List<Bool> fails E {
  claim if succeeds { ask.calls.size == positions.size } except [passes]
  claim if succeeds { result.size == positions.size }
  claim if succeeds {
    every at, position in positions { result.get(at) == is_passing(position, candidates, passes) }
  }

  claim if succeeds {
    every position: Int {
      set_aside.has(position)
        == ((old set_aside).has(position)
          or (positions.has(position) and is_unanswered(position, candidates, passes)))
    }
  }

  var verdicts = List.filled(positions.size, false)
  for at, position in positions {
    answer = ask(candidates[position], passes)
    if answer is none { set_aside.add(position) }
    verdicts[at] = answer == true
  }

  verdicts
}

// Shares out a verdict for each member of each parcel.
fn apply_all(edit parcels: [Parcel], test: TestId, verdicts: [Bool]) {
  proved require every parcel in parcels { not has(parcel.passed, test) }

  claim all_follow(parcels, old parcels, test)
  claim every at, parcel in old parcels {
    every n, member in parcel.members {
      verdicts.get(slot(old parcels, at, n)) == parcels[at].members.has(member)
    }
  }

  spec given = parcels
  var start = 0
  for at, edit parcel in parcels {
    invariant start == head_count(given[..at])

    end = start + parcel.members.size
    parcel.apply(test, verdicts[start..end])
    start = end
  }
}
