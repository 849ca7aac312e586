// Rations one worker's exploratory batches. Without them, a test that once looked poor might never
// see enough candidates to show that it has improved.
//
// The tests take turns at a fixed share of the batches. That alone would let one very slow test
// take most of the run's time, so each also has to save up for its sample: together they earn the
// same share of the time that has been spent on testing. A sample may cost far more than expected,
// as it has candidates that other tests would have removed. Its test then has a debt to work off.

import ./gauge { Gauge, Tally }
import ./precedence { Mask, TestId, bit, has }

// Most samples only confirm the estimate, so they're no larger than this until one doesn't.
const small_sample = 256

// A sample's parcel stays apart for the rest of its way, and many tiny ones would swamp a worker.
// So a test that can afford a sample at all may spend this long on a small one, partly on credit.
const worthwhile_nanos = 20_000.0

pub type Explorer {
  // The share is one batch in this many, and none turns exploration off.
  pub readonly period: Period?,
  pub readonly batches: Size = 0,
  pub readonly exploratory_batches: Size = 0,
  // The tests whose turn has come, and which are waiting for suitable candidates.
  pub readonly waiting: List<TestId> = [],
  // The tests whose last sample did far better than their estimate.
  promising: Mask = 0,
  // The tests' turns begin with this one, modulo their number.
  first_in_line: Size = 0,
  // The time that all of the batches have taken, and that each test's samples have.
  pub readonly nanos_spent: Int = 0,
  pub readonly nanos_sampled: List<Int>,
}
  // There's at most one turn in each period, and every exploratory batch uses one up.
  claim if @period is some(period) {
    @exploratory_batches + @waiting.size <= @batches / period
  } else {
    @exploratory_batches + @waiting.size == 0
  }
  // No test can save up more than one turn.
  claim @waiting.all_distinct(test => test) and every test in @waiting { test < @test_count() }
  // A turn that nobody could take is never made up for later.
  claim every pub method { @continues(old self) }

pub type Period = Size where it >= 1

pub spec fn Explorer.test_count(self) -> Int { @nanos_sampled.size }

// How many periods have ended without giving any test a turn.
spec fn Explorer.lost_turns(self) -> Int {
  periods = if @period is some(period) { @batches / period } else { 0 }
  periods - @exploratory_batches - @waiting.size
}

// Says that this could be a later state of the same explorer.
pub spec fn Explorer.continues(self, earlier: Explorer) -> Bool {
  @period == earlier.period
    and @test_count() == earlier.test_count()
    and @lost_turns() >= earlier.lost_turns()
}

// However long a worker has gone without exploring, any part of its run explores at most once for
// each period that ends in it, and once more for each test.
pub proof fn bursts_are_bounded(earlier: Explorer, later: Explorer, period: Period) {
  require later.continues(earlier), earlier.period == period

  claim later.exploratory_batches - earlier.exploratory_batches
    <= later.batches / period - earlier.batches / period + earlier.test_count()

  pigeonhole_in_range(earlier.waiting, test => test, 0, earlier.test_count())
}

// Says that a test's samples have taken no more than its share of the time, by the clock.
pub spec fn Explorer.is_within_share(self, test: Int) -> Bool {
  @period is some(period)
    and @nanos_sampled.get(test) is some(sampled)
    and sampled <= @nanos_spent / period / @test_count()
}

// Says that a test has earned the time for one candidate, beyond what its samples have taken.
pub spec fn Explorer.can_afford(self, test: Int, gauge: Gauge) -> Bool {
  @period is some(period)
    and @nanos_sampled.get(test) is some(sampled)
    and (@nanos_spent / period / @test_count()).checked_sub(sampled) is some(savings)
    and savings >= 0
    and gauge.is_one_within(F64(savings))
}

pub fn Explorer.new(period: Period?, test_count: Size) -> Explorer {
  claim result.period == period and result.test_count() == test_count and result.batches == 0

  Explorer { period, nanos_sampled: List.filled(test_count, 0) }
}

// Says whether every test is waiting, so that the next turn would be lost.
pub fn Explorer.is_backed_up(self) -> Bool { @waiting.size == @nanos_sampled.size }

// Returns how many candidates a test should sample, up to `limit`, or 0 if it can't afford one.
pub fn Explorer.sample_size(self, test: TestId, gauge: Gauge, limit: Size) -> Size {
  claim result <= limit and (result > 0) == (limit > 0 and @can_afford(test, gauge))
  claim if result > 0 { @is_within_share(test) }

  period = @period else return 0
  savings = @nanos_spent / period / @nanos_sampled.size - @nanos_sampled[test]
  small = min(limit, small_sample)
  most = if has(@promising, test) { limit } else { small }
  affordable = gauge.candidates_within(F64(savings), most)
  if savings < 0 or affordable == 0 { return 0 }

  max(affordable, gauge.candidates_within(worthwhile_nanos, small))
}

// Spends the turn at this position in `waiting`.
pub fn Explorer.take_turn(edit self, at: Size) {
  require at < @waiting.size

  claim @waiting == (old @waiting).without(at)
    and @exploratory_batches == old @exploratory_batches + 1

  @waiting.remove(at)
  @exploratory_batches += 1
}

// Charges a test for the time that its sample really took.
pub fn Explorer.charge(edit self, test: TestId, nanos: Int) { @nanos_sampled[test] += nanos }

// A test whose sample cost less than half of its estimate for each rejection gets a full one next.
pub fn Explorer.judge_sample(edit self, test: TestId, sample: Tally, estimate: F64) {
  claim identical(self, Explorer { ..old self, promising: @promising })

  is_promising = 2.0 * F64(sample.nanos) < estimate * F64(sample.rejected)
  @promising = if is_promising { @promising | bit(test) } else { @promising & ~bit(test) }
}

// Counts a batch of either kind, once it has been run.
pub fn Explorer.count_batch(edit self, nanos: Int, gauges: [Gauge]) {
  claim @batches == old @batches + 1 and @nanos_spent == old @nanos_spent + nanos

  // A turn comes at the end of every period, unless no test could take it, and at no other time.
  spec is_due = old @period is some(period) and (old @batches + 1) % period == 0
  claim (old @waiting).is_prefix_of(@waiting)
  claim @waiting.size
    == old @waiting.size + Int(
      is_due and any test, gauge in gauges {
        not (any each in old @waiting { each == test }) and @can_afford(test, gauge)
      }
    )

  @batches += 1
  @nanos_spent += nanos
  if @period is some(period) and @batches % period == 0 and @next_in_line(gauges) is some(test) {
    @waiting.push(test)
  }
}

// Moves along the line to the first test that isn't waiting already, and can afford a sample.
fn Explorer.next_in_line(edit self, gauges: [Gauge]) -> TestId? {
  claim if result is some(test) {
    test < gauges.size and @wants_turn(test, gauges) and @first_in_line == test + 1
  }

  // No test that wants a turn is passed over.
  claim every other in 0..gauges.size {
    if @wants_turn(other, gauges) {
      result is some(test)
        and places_after(old @first_in_line, test, gauges.size)
          <= places_after(old @first_in_line, other, gauges.size)
    }
  }

  for place in 0..gauges.size {
    invariant every other in 0..gauges.size {
      if @wants_turn(other, gauges) { places_after(@first_in_line, other, gauges.size) >= place }
    }

    test = TestId((@first_in_line + place) % gauges.size)
    if not @waiting.has(test) and @sample_size(test, gauges[test], 1) > 0 {
      @first_in_line = test + 1
      return test
    }
  }

  none
}

spec fn Explorer.wants_turn(self, test: Int, gauges: [Gauge]) -> Bool {
  gauges.get(test) is some(gauge)
    and @can_afford(test, gauge)
    and every each in @waiting { each != test }
}

// How far `test` is from `first`, going round a circle of `count` tests.
pub spec fn places_after(first: Int, test: Int, count: Int) -> Int {
  require count > 0

  start = first % count
  if test >= start { test - start } else { test + count - start }
}

pub proof fn one_test_at_each_place(first: Int, place: Int, count: Int) {
  require first >= 0, 0 <= place < count

  claim every test in 0..count {
    (places_after(first, test, count) == place) == (test == (first + place) % count)
  }
}
