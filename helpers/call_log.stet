// Notes each call of a run's tests, apart from anything that the package keeps. A test makes a port
// of it, as in `locked port Calls = CallLog<Int> { add, all }`.

// A `Test` is whatever a call is to be known by.
pub type CallLog<Test: Copy + Owned> {
  calls: List<(Int, Test)> = [],
  by_candidate: Map<Int, List<Test>> = Map(),
}

pub fn CallLog.new() -> CallLog<Test> { CallLog {} }

pub fn CallLog.add(edit self, candidate: Int, test: Test) {
  @calls.push((candidate, test))
  @by_candidate.get_or_insert(candidate, []).push(test)
}

// Each call's candidate and test, in the order that they were made.
pub fn CallLog.all(self) -> List<(Int, Test)> { @calls }

pub fn CallLog.taken_by(self, candidate: Int) -> List<Test> { @by_candidate.get(candidate) else [] }

// Like `add`, and returns how many calls there have been.
pub fn CallLog.add_and_count(edit self, candidate: Int, test: Test) -> Int {
  @add(candidate, test)
  @calls.size
}

// Like `all`, and starts the log afresh.
pub fn CallLog.take_all(edit self) -> List<(Int, Test)> {
  @by_candidate = Map()
  @calls.take()
}
