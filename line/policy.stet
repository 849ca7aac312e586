// Decides which test comes next, from what has been measured so far.

part look_ahead, proofs/search

import ./gauge { Gauge, Tally }
import ./parcel { Parcel }
import ./paths { Paths }
import ./precedence { Mask, Precedence, TestId, bit, has, max_tests }

// A measurement loses half of its weight once the line has run this many batches for each test.
const memory_in_batches = 4

pub type Policy {
  pub readonly precedence: Precedence,
  // This is none unless the policy looks ahead.
  paths: Box<Paths>?,
  pub readonly gauges: List<Gauge>,
  // Each gauge's cost per rejection, which is read far more often than it changes.
  pub readonly scores: List<Score>,
  // Every test, from the lowest score up. Tests that are tied keep their places.
  ranking: List<TestId>,
  batches_measured: Int = 0,
  nanos_measured: Int = 0,
  // The value of `batches_measured` at each test's latest batch.
  last_measured: List<Int>,
}
  where gauges.size == precedence.needs.size,
    scores.size == gauges.size,
    last_measured.size == gauges.size
  // No score is ever behind its gauge.
  claim every test, gauge in @gauges { @scores[test] == gauge.cost_per_rejection() }
  claim if @paths is some(paths) { paths.are_those_of(@precedence.needs) }
  claim @ranking.size == @scores.size and @ranking.all_distinct(test => test)
  claim every test in @ranking { test < @scores.size }
  claim every test in 0..@scores.size { @ranking.has(test) }
  claim every a in 0..@ranking.size {
    every b in a..@ranking.size { @scores[@ranking[a]] <= @scores[@ranking[b]] }
  }
  claim every batch in @last_measured { 0 <= batch <= @batches_measured }

// What a test did in one batch.
pub data Measurement { test: TestId, tally: Tally }

// The range rules out NaN, which couldn't be ranked.
pub type Score = F64 where it >= 0.0

// A candidate's next test, and the cost per rejection that it was chosen for.
pub data Choice { test: TestId, cost: Score }

// Says that this test is one that the policy's rule allows next.
pub spec fn Policy.is_best(self, test: TestId, passed: Mask) -> Bool {
  @precedence.is_eligible(test, passed)
    and if @paths is some(paths) {
      @starts_best_path(paths, test, passed)
    } else {
      @is_best_alone(test, passed)
    }
}

// Says that a candidate may take this test, and that none it may take has a lower score.
pub spec fn Policy.is_best_alone(self, test: TestId, passed: Mask) -> Bool {
  @precedence.is_eligible(test, passed) and every other in 0..@scores.size {
    if @precedence.is_eligible(other, passed) { @scores[test] <= @scores[other] }
  }
}

pub fn Policy.new(take precedence: Precedence, look_ahead: Bool = false) -> Policy {
  claim identical(result.precedence, precedence) and result.looks_ahead() == look_ahead

  count = precedence.needs.size
  Policy {
    paths: if look_ahead { Box.of(Paths.new(precedence.needs)) } else { none },
    precedence,
    gauges: List.filled(count, Gauge.new()),
    scores: List.filled(count, 0.0),
    ranking: List.filled_by(count, test => test),
    last_measured: List.filled(count, 0),
  }
}

pub fn Policy.looks_ahead(self) -> Bool { @paths is not none }

// Returns none if every test has been passed.
pub fn Policy.choose(self, passed: Mask) -> Choice? {
  claim terminates
  claim if result is some(choice) { @is_best(choice.test, passed) }
  claim (result is none) == every test in 0..@scores.size { has(passed, test) }

  // With no rules, looking ahead changes no choice.
  claim if not @looks_ahead() or every needed in @precedence.needs { needed == 0 } {
    result?.test == @best_alone(passed)
      and if result is some(choice) { choice.cost == @scores[choice.test] }
  }

  test = try @best_alone(passed)
  alone = Choice { test, cost: @scores[test] }
  if @paths is some(paths) { @best_path(paths, passed, alone) } else { alone }
}

pub fn Policy.best_test(self, passed: Mask) -> TestId? { @choose(passed)?.test }

// Returns the eligible test whose own cost per rejection is lowest, or none if every test has been
// passed.
pub fn Policy.best_alone(self, passed: Mask) -> TestId? {
  claim if result is some(test) { @is_best_alone(test, passed) }
  claim (result is none) == every test in 0..@scores.size { has(passed, test) }
  claim result == @ranking.first_where(test => @precedence.is_eligible(test, passed))

  for test in @ranking {
    if @precedence.is_eligible(test, passed) { return test }
  }

  none
}

// Says whether one choice has a lower cost than another. The ranking settles a tie.
pub fn Policy.prefers(self, choice: Choice, other: Choice) -> Bool {
  if choice.cost != other.cost { return choice.cost < other.cost }
  choice.test != other.test
    and @ranking.first_where(test => test == choice.test or test == other.test) == choice.test
}

// Returns the test with the lowest score, of those that some parcel may take.
pub fn Policy.best_test_for_any(self, parcels: [Parcel]) -> TestId? {
  claim if result is some(test) {
    every parcel in parcels {
      if @precedence.is_eligible(test, parcel.passed) { @is_best_alone(test, parcel.passed) }
    }
  }

  claim if result is some(test) {
    any parcel in parcels { @best_alone(parcel.passed) == test }
  } else {
    every parcel in parcels { @best_alone(parcel.passed) is none }
  }

  var passed_by_all = ~Mask(0)
  for at, parcel in parcels {
    invariant every seen in parcels[..at] { (passed_by_all & ~seen.passed) == 0 }

    passed_by_all &= parcel.passed
  }

  for place, test in @ranking {
    invariant every better in @ranking[..place] {
      every parcel in parcels { not @precedence.is_eligible(better, parcel.passed) }
    }

    if has(passed_by_all, test) { continue }
    if parcels.any(parcel => @precedence.is_eligible(test, parcel.passed)) { return test }
  }

  none
}

// Says that each measurement has gone to its own test's gauge, once, since they were `before`.
pub spec fn has_recorded(gauges: [Gauge], before: [Gauge], measurements: [Measurement]) -> Bool {
  gauges.size == before.size and every test, gauge in gauges {
    was = before[test].total
    gauge.total.tested == was.tested + measurements.sum(each => each.tally_for(test).tested)
      and gauge.total.rejected
        == was.rejected + measurements.sum(each => each.tally_for(test).rejected)
      and gauge.total.nanos == was.nanos + measurements.sum(each => each.tally_for(test).nanos)
  }
}

spec fn Measurement.tally_for(self, test: Int) -> Tally {
  if @test == test { @tally } else { Tally {} }
}

pub fn Policy.record(edit self, measurements: [Measurement]) {
  claim has_recorded(@gauges, old @gauges, measurements)
  claim identical(@precedence, old @precedence) and identical(@paths, old @paths)

  memory = memory_in_batches * @gauges.size
  for at, Measurement { test, tally } in measurements {
    invariant has_recorded(@gauges, old @gauges, measurements[..at])

    // Fading by age lets a test that's seldom run be judged mostly on its latest batch.
    @batches_measured += 1
    age = @batches_measured - @last_measured[test]
    @last_measured[test] = @batches_measured

    @nanos_measured += tally.nanos
    @gauges[test].record(tally, weight_left(memory, age), @nanos_measured)
    @scores[test] = @gauges[test].cost_per_rejection()
  }

  @ranking.sort_by(ranked => @scores[ranked])
}

// Returns how much of its weight a measurement keeps after `age` batches.
fn weight_left(memory: Int, age: Int) -> F64 {
  claim if 1 <= memory <= 1_000_000 and age >= 1 { 0.0 <= result < 1.0 }

  F64(memory) / F64(memory + age)
}
