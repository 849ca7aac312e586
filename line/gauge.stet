// Estimates one test's cost and rejection rate from its recent batches.

import ./fading_mean { FadingMean }
import ./overruns { Overruns }

// A batch is sized to take no longer than this. So slow tests are shared evenly among the workers,
// and little time is lost when the router has misjudged one.
pub const batch_nanos = 1e6

// A rejection rate is taken from at least this many candidates, however old they are. A slow test
// sees only one or two in a batch, and a few batches of those say little about its rate.
const min_evidence = 256.0

// A batch is an overrun if it takes this many times as long as it was sized to.
const overrun_factor = 4.0

// What a test did with some candidates.
pub data Tally { tested: Int = 0, rejected: Int = 0, nanos: Int = 0 }

pub type Gauge {
  pub readonly total: Tally = Tally {},
  cost: FadingMean = FadingMean.new(),
  rejections: FadingMean = FadingMean.new(),
  overruns: Overruns = Overruns.new(),
}

pub fn Gauge.new() -> Gauge { Gauge {} }

// Adds a batch's results. `keep`, from 0 to 1, is how much of their weight the earlier ones retain.
// `line_nanos` is the time that all of the tests have taken so far.
pub fn Gauge.record(edit self, batch: Tally, keep: F64, line_nanos: Int) {
  // With a `keep` of 1, an estimate would never get over its past.
  proved require 0.0 <= keep < 1.0

  claim @total.tested == old @total.tested + batch.tested
  claim @total.rejected == old @total.rejected + batch.rejected
  claim @total.nanos == old @total.nanos + batch.nanos

  // What goes into the totals goes into the estimate too.
  claim @cost.has_added(old @cost, batch.nanos, batch.tested, keep)
  claim @rejections.has_added(
    old @rejections,
    batch.rejected,
    batch.tested,
    max(keep, 256.0 / max(old @rejections.count, 256.0)),
  )

  @total.tested += batch.tested
  @total.rejected += batch.rejected
  @total.nanos += batch.nanos
  if F64(batch.nanos) > overrun_factor * max(batch_nanos, @cost.mean()) {
    @overruns.add(batch, F64(line_nanos))
  } else {
    @overruns.add_ordinary_batch(batch.tested, F64(line_nanos))
  }

  @cost.add(batch.nanos, batch.tested, keep)

  keep_for_evidence = min_evidence / max(@rejections.count, min_evidence)
  @rejections.add(batch.rejected, batch.tested, max(keep, keep_for_evidence))
}

// Returns the expected nanoseconds of testing for each candidate that's rejected. That's by
// `assumed_nanos`, so recent overruns may raise it.
//
// The estimate is hopeful where there's little to go on. A test that has never run costs nothing,
// and every test is credited with one extra rejection. So a test has to show that it's a poor
// choice, and has to show it again as that evidence fades.
pub fn Gauge.cost_per_rejection(self) -> F64 {
  @assumed_nanos() * (@rejections.count + 1.0) / (@rejections.sum + 1.0)
}

// Returns how many candidates make a full batch for this test. That starts at one and grows with
// what has been measured, since a single candidate may take minutes. Recent overruns cap it.
pub fn Gauge.batch_size(self, limit: Int) -> Int {
  require limit >= 1

  claim 1 <= result <= limit

  most = @overruns.capped_size(min(limit, 2 * @total.tested + 1))
  max(1, @candidates_within(batch_nanos, most))
}

// Returns how many candidates this test should get through in `nanos`, up to `limit`.
pub fn Gauge.candidates_within(self, nanos: F64, limit: Int) -> Int {
  require limit >= 0

  claim 0 <= result <= limit and (result > 0) == (limit > 0 and @is_one_within(nanos))

  cost = @assumed_nanos()
  if cost > 0.0 { (nanos / cost).to_int_clamped(0, limit) } else { limit }
}

// Says that one candidate is expected to take no longer than this.
pub spec fn Gauge.is_one_within(self, nanos: F64) -> Bool {
  opaque

  cost = @assumed_nanos()
  if cost > 0.0 { nanos / cost >= 1.0 }
}

// Returns the chance that a candidate is rejected, with the same credit as `cost_per_rejection`.
pub fn Gauge.rejection_rate(self) -> F64 { (@rejections.sum + 1.0) / (@rejections.count + 1.0) }

// Returns what one candidate is taken to cost. That's the mean of the recent batches, unless
// overruns have put a higher floor under it.
pub fn Gauge.assumed_nanos(self) -> F64 { max(@cost.mean(), @overruns.least_cost()) }
