// Remembers a test's overruns, which are the batches that took far longer than they were sized to.
//
// If a test's slow calls are rare, its recent batches mostly have none, and it would keep looking
// cheap. So its overruns put a cap on the size of its batches, and a floor under its cost.

import ./fading_mean { FadingMean }
import ./gauge { Tally, batch_nanos }

// How long the cap and the floor last, as a multiple of the candidates that it took to meet the
// overruns, and of their time.
const memory = 4.0

// How much of their weight the earlier batches retain at each overrun. The cost is then that of the
// last four or so. The gaps between rare calls vary too much to go by just one, and a longer
// history would be slow to follow a change.
const keep_at_overrun = 0.75

pub type Overruns {
  // The overruns' time, shared among all of the candidates that the test has seen.
  cost: FadingMean = FadingMean.new(),
  cap: SizeCap = SizeCap {},
  floor: CostFloor = CostFloor {},
}

pub fn Overruns.new() -> Overruns { Overruns {} }

// `line_nanos` is the time that all of the tests have taken so far.
pub fn Overruns.add(edit self, overrun: Tally, line_nanos: F64) {
  @cost.add(overrun.nanos, overrun.tested, keep_at_overrun)
  @cap.renew(memory * @cost.count)

  // A large batch may just have met a slow part of the collection, where a smaller one is the cure.
  // So only the share of its time that a small one would have taken counts.
  share = F64(@capped_size(overrun.tested)) / F64(overrun.tested)
  @floor.extend(memory * share * F64(overrun.nanos), line_nanos)
}

// An ordinary batch spreads the overruns' time over more candidates, but doesn't make it fade.
pub fn Overruns.add_ordinary_batch(edit self, tested: Int, line_nanos: F64) {
  @cost.add(0, tested, keep: 1.0)
  @cap.count_down(tested)

  // Once the cap has run out, the slow calls are taken to have stopped.
  if not @cap.is_on() or @floor.has_expired(line_nanos) { @floor.lift() }
}

// Returns `size`, or while the cap is on, as many of those as make a batch at the overruns' cost.
pub fn Overruns.capped_size(self, size: Int) -> Int {
  if not @cap.is_on() { return size }
  max(1, (batch_nanos / @cost.mean()).to_int_clamped(0, size))
}

// Returns the least that one candidate is taken to cost.
pub fn Overruns.least_cost(self) -> F64 {
  if @floor.is_on() { @cost.mean() } else { 0.0 }
}

// The cap is on until the test has gone far longer than usual without an overrun.
type SizeCap { candidates_left: F64 = 0.0 }

fn SizeCap.is_on(self) -> Bool { @candidates_left > 0.0 }

fn SizeCap.renew(edit self, candidates: F64) { @candidates_left = candidates }

fn SizeCap.count_down(edit self, tested: Int) { @candidates_left -= F64(tested) }

// The floor is on until the line has done enough other testing to afford another try. It goes by
// the line's testing time, since a test that looks costly sees few candidates.
type CostFloor { until: F64? = none }

fn CostFloor.is_on(self) -> Bool { @until is not none }

fn CostFloor.extend(edit self, nanos: F64, line_nanos: F64) {
  @until = max(@until else line_nanos, line_nanos) + nanos
}

fn CostFloor.has_expired(self, line_nanos: F64) -> Bool { @until is some(end) and line_nanos > end }

fn CostFloor.lift(edit self) { @until = none }
