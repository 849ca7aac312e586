// The calls whose candidates were set aside.

import ./precedence { TestId }

// `index` is the candidate's position in the collection.
pub data FailedCall { index: Int, test: TestId }

// How many of the calls were for the candidate at this position, leaving out any of one test.
pub spec fn count_for(position: Int, left_out: TestId?, calls: [FailedCall]) -> Int {
  calls.count(call => call.index == position and left_out != call.test)
}

// Says that there's one more call of this test for each of these candidates, and no other.
pub spec fn has_added(
  calls: [FailedCall],
  before: [FailedCall],
  test: TestId,
  set_aside: Set<Int>,
) -> Bool {
  every position: Int {
    every left_out: TestId? {
      count_for(position, left_out, calls)
        == count_for(position, left_out, before) + Int(set_aside.has(position) and left_out != test)
    }
  }
}

pub fn add_all(edit calls: List<FailedCall>, test: TestId, set_aside: Set<Int>) {
  claim has_added(calls, old calls, test, set_aside)

  for index in set_aside { calls.push(FailedCall { index, test }) }
}
