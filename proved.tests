// The claims in proved.stet say nothing of a rehearsal that panics, and little of one that doesn't
// finish. These show that they're about something.

import ./line/explorer { Explorer }
import ./screening { Rule }

type Few = Int where 0 <= it < 4
type Candidates = List<(List<Few>, List<Few>)> where it.size <= 12
type Workers = List<Few> where it.size <= 8

// In each round, every worker that's listed asks for a trip and moves one on, as does worker 0.
fn rounds(count: Size, workers: [Few]) -> List<Step> {
  var steps = List<Step>()
  for _ in 0..count {
    for worker in workers + [0] {
      steps.push(:ask)
      steps.push(:advance(worker, Explorer.new(none, 3)))
    }
  }

  steps
}

fn chain() -> Plan<Int> {
  Plan.new([1, 2, 3], [Rule { first: 3, then: 1 }, Rule { first: 1, then: 2 }])
}

test "a rehearsal tells the watched candidate's story" {
  candidates = [Faults {}, Faults { rejected_by: [1, 2] }, Faults { rejected_by: [0] }]
  story = rehearse(chain(), candidates, Options {}, 2, rounds(20, [1]), watched: 1)
  expect story.taken == [2, 0]

  outcome = story.outcome else panic("it didn't finish")
  expect outcome.survivors.map(survivor => survivor.index) == [0, 2]
  expect outcome.routes == [[3, 1, 2]]
}

test "a rehearsal finishes, given a step for each batch and trip that it may need" (
  faults: Candidates,
  options: Options,
  workers: Workers,
) {
  candidates = faults.map(((rejected_by, breaks)) => Faults {
    rejected_by: rejected_by.map(test => Int(test)),
    breaks: breaks.map(test => Int(test)),
  })

  steps = rounds(2 * 3 * candidates.size + 1, workers)
  expect rehearse(chain(), candidates, options, 4, steps, watched: 0).outcome is not none
}

test "a rehearsal that's cut short carries on from its record" {
  candidates = [Faults {}, Faults { rejected_by: [2] }, Faults { rejected_by: [0] }]
  names: List<Text> = ["a", "b", "c"]
  var record = Record.new(3)
  first = rehearse_with_record(
    chain(),
    candidates,
    edit record,
    names,
    Options {},
    2,
    rounds(each(0..12), [1]),
    watched: 1,
  )
  second = rehearse_with_record(
    chain(),
    candidates,
    edit record,
    names,
    Options {},
    2,
    rounds(20, [1]),
    watched: 1,
  )
  expect first.taken + second.taken == [2, 0, 1]

  outcome = second.outcome else panic("it didn't finish")
  expect outcome.survivors.map(survivor => survivor.index) == [0, 2]
  expect outcome.routes == [[3, 1, 2]]
}

test "a rehearsal sets aside a candidate that breaks a test" {
  candidates = [Faults {}, Faults { breaks: [1, 2] }, Faults { rejected_by: [3], breaks: [1] }]
  story = rehearse(chain(), candidates, Options {}, 2, rounds(20, [1]), watched: 1)
  expect story.taken == [2, 0]

  outcome = story.outcome else panic("it didn't finish")
  expect outcome.survivors.map(survivor => survivor.index) == [0]
  expect outcome.set_aside.map(entry => (entry.index, entry.test)) == [(1, 1)]
}

test "a rehearsal that's stopped leaves a mark, which keeps its candidate out of the next" {
  candidates = [Faults { breaks: [3] }]
  names: List<Text> = ["a", "b", "c"]
  options = Options { max_set_aside: 1 }
  var record = Record.new(1)
  first =
    rehearse_with_record(chain(), candidates, edit record, names, options, 1, rounds(1, []), 0)
  expect first.taken == [2] and first.outcome is none

  next = rehearse_with_record(chain(), candidates, edit record, names, options, 1, rounds(1, []), 0)
  outcome = next.outcome else panic("it didn't finish")
  expect next.taken == [] and next.marked_at == 2
  expect outcome.set_aside.map(entry => (entry.index, entry.test)) == [(0, 3)]
}
