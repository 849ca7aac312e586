// Rations one worker's exploratory batches. Without them, a test that once looked poor might never
// see enough candidates to show that it has improved.
//
// The tests take turns at a fixed share of the batches. That alone would let one very slow test
// take most of the run's time, so each also has to save up for its sample: together they earn the
// same share of the time that has been spent on testing.

import ./gauge { Gauge, Tally }
import ./precedence { Mask, TestId, bit, has }

// Most samples only confirm the estimate, so they're no larger than this until one doesn't.
const small_sample = 256

pub type Explorer {
  // The share is one batch in this many, and none turns exploration off.
  pub readonly period: Period?,
  pub readonly batches: Size = 0,
  pub readonly exploratory_batches: Size = 0,
  // The tests whose turn has come, and which are waiting for suitable candidates.
  pub readonly waiting: List<TestId> = [],
  // The tests whose last sample did far better than their estimate.
  promising: Mask = 0,
  // The tests' turns begin with this one, modulo their number.
  first_in_line: Size = 0,
  nanos_spent: Int = 0,
  // The value of `nanos_spent` when each test last had a sample.
  saving_since: List<Int>,
}
  // There's at most one turn in each period, and every exploratory batch uses one up.
  claim if @period is some(period) {
    @exploratory_batches + @waiting.size <= @batches / period
  } else {
    @exploratory_batches + @waiting.size == 0
  }

pub type Period = Size where it >= 1

pub fn Explorer.new(period: Period?, test_count: Size) -> Explorer {
  Explorer { period, saving_since: List.filled(test_count, 0) }
}

// Says whether every test is waiting, so that the next turn would be lost.
pub fn Explorer.is_backed_up(self) -> Bool { @waiting.size == @saving_since.size }

// Returns how many candidates a test can afford to sample, up to `limit`.
pub fn Explorer.sample_size(self, test: TestId, gauge: Gauge, limit: Size) -> Size {
  period = @period else return 0
  savings = F64(@nanos_spent - @saving_since[test]) / F64(period) / F64(@saving_since.size)
  gauge.candidates_within(
    savings,
    if has(@promising, test) { limit } else { min(limit, small_sample) },
  )
}

// Spends the turn at this position in `waiting` on a test, which needn't be the one that had it.
pub fn Explorer.take_turn(edit self, at: Size, test: TestId) {
  require at < @waiting.size

  @waiting.remove(at)
  @exploratory_batches += 1
  @saving_since[test] = @nanos_spent
}

// A test whose sample cost less than half of its estimate for each rejection gets a full one next.
pub fn Explorer.judge_sample(edit self, test: TestId, sample: Tally, estimate: F64) {
  is_promising = 2.0 * F64(sample.nanos) < estimate * F64(sample.rejected)
  @promising = if is_promising { @promising | bit(test) } else { @promising & ~bit(test) }
}

// Counts a batch of either kind, once it has been run.
pub fn Explorer.count_batch(edit self, nanos: Int, gauges: [Gauge]) {
  @batches += 1
  @nanos_spent += nanos
  if @period is some(period) and @batches % period == 0 and @next_in_line(gauges) is some(test) {
    @waiting.push(test)
  }
}

// Moves along the line to the first test that isn't waiting already, and can afford a sample.
fn Explorer.next_in_line(edit self, gauges: [Gauge]) -> TestId? {
  for place in 0..gauges.size {
    test = TestId((@first_in_line + place) % gauges.size)
    if not @waiting.has(test) and @sample_size(test, gauges[test], 1) > 0 {
      @first_in_line = test + 1
      return test
    }
  }

  none
}
