// The calls whose candidates were set aside.

import ./precedence { TestId }

// `index` is the candidate's position in the collection.
pub data FailedCall { index: Int, test: TestId }

// How many of the calls were for the candidate at this position.
pub spec fn count_for(position: Int, calls: [FailedCall]) -> Int {
  calls.count(call => call.index == position)
}

// Says that there's one more call of this test for each of these candidates, and no other.
pub spec fn has_added(
  calls: [FailedCall],
  before: [FailedCall],
  test: TestId,
  set_aside: Set<Int>,
) -> Bool {
  before.is_prefix_of(calls)
    and (every at in before.size..calls.size {
      calls[at].test == test and set_aside.has(calls[at].index)
    })
    and every position: Int {
      count_for(position, calls) == count_for(position, before) + Int(set_aside.has(position))
    }
}

pub fn add_all(edit calls: List<FailedCall>, test: TestId, set_aside: Set<Int>) {
  claim has_added(calls, old calls, test, set_aside)

  for index in set_aside { calls.push(FailedCall { index, test }) }
}
