// Helpers for tests and scripts that make whole runs.

import ../screening { Outcome }

// The name that a record knows a numbered test by.
pub fn name_of(test: Int) -> Text { "test {test}" }

// The survivors' positions.
pub fn indexes<Test: Copy + Owned>(outcome: Outcome<Test>) -> List<Int> {
  outcome.survivors.map(survivor => survivor.index)
}

// How many times each of the plan's tests was given.
pub fn times_given<Test: Copy + Owned>(outcome: Outcome<Test>) -> List<Int> {
  outcome.usage.map(usage => usage.tested)
}

// Each candidate that was set aside, and its test.
pub fn listed<Test: Copy + Owned>(outcome: Outcome<Test>) -> List<(Int, Test)> {
  outcome.set_aside.map(entry => (entry.index, entry.test))
}

// Returns what a user would be told of a failure.
pub fn message_of<E: Shown>(work: fn() fails E) -> Text {
  work() catch failure { return "{failure}" }
  panic("it didn't fail")
}
