import ./gauge { Tally }
import ./policy { Measurement }
import ./precedence { Precedence }

fn preferring(test: Int) -> Policy {
  var policy = Policy.new(Precedence.new([0, 0]))
  policy.record([Measurement { test: 1 - test, tally: Tally { tested: 1, rejected: 0, nanos: 1 } }])
  policy
}

test "only changes are listed, including one at the very end" {
  var history = History.new(10_000)
  for (before, after) in [(0, 1), (1, 5000), (5000, 10_000)] {
    history.observe(before, after, preferring(1), Choices.new(preferring(1)))
  }

  history.add(10_000, preferring(0), Choices.new(preferring(0)))
  expect history.entries
    == [Entry { decided: 0, order: [1, 0] }, Entry { decided: 10_000, order: [0, 1] }]
}

test "an order that never settles doesn't fill the history" {
  var history = History.new(3000)
  for decided in 1..=3000 {
    history.observe(
      decided - 1,
      decided,
      preferring(decided % 2),
      Choices.new(preferring(decided % 2)),
    )
  }

  expect history.entries.size == 1000
}
