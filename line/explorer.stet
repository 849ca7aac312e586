// Rations exploratory batches. Without them, a test that once looked poor might never see enough
// candidates to show that it has improved.
//
// The tests take turns at a fixed share of the batches. That alone would let one very slow test
// take most of the run's time, so each also has to save up for its sample: together they earn the
// same share of the time that has been spent on testing.

import ./precedence { TestId }

pub type Explorer {
  // The share is one batch in this many, and none turns exploration off.
  pub readonly period: Period?,
  pub readonly batches: Size = 0,
  pub readonly exploratory_batches: Size = 0,
  // The tests' turns begin with this one, modulo their number.
  first_in_line: Size = 0,
  nanos_spent: Int = 0,
  // The value of `nanos_spent` when each test last had a turn.
  saving_since: List<Int>,
}

pub type Period = Size where it >= 1

pub fn Explorer.new(period: Period?, test_count: Size) -> Explorer {
  Explorer { period, saving_since: List.filled(test_count, 0) }
}

// Says whether the next batch is one of those that are set aside for exploring.
pub fn Explorer.is_due(self) -> Bool { @period is some(period) and (@batches + 1) % period == 0 }

// Returns the test that has `place` others ahead of it for a turn.
pub fn Explorer.in_line(self, place: Size) -> TestId {
  (@first_in_line + place) % @saving_since.size
}

// Returns how many nanoseconds a test may spend on a sample.
pub fn Explorer.savings(self, test: TestId) -> F64 {
  period = @period else return 0.0
  F64(@nanos_spent - @saving_since[test]) / F64(period) / F64(@saving_since.size)
}

pub fn Explorer.count_batch(edit self, test: TestId, is_exploratory: Bool) {
  @batches += 1
  if is_exploratory {
    @exploratory_batches += 1
    @first_in_line = test + 1
    @saving_since[test] = @nanos_spent
  }
}

pub fn Explorer.count_time(edit self, nanos: Int) { @nanos_spent += nanos }
