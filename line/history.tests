import ./gauge { Tally }
import ./policy { Measurement }
import ./precedence { Precedence }

fn preferring(test: Int) -> Policy {
  var policy = Policy.new(Precedence.new([0, 0]))
  policy.record([Measurement { test: 1 - test, tally: Tally { tested: 1, rejected: 0, nanos: 1 } }])
  policy
}

test "only changes are listed, including one at the very end" {
  var history = History.new(10_000)
  for decided in [1, 5000, 9999] { history.observe(decided, preferring(1)) }
  history.observe(10_000, preferring(0))
  expect history.entries
    == [Entry { decided: 1, order: [1, 0] }, Entry { decided: 10_000, order: [0, 1] }]
}

test "an order that never settles doesn't fill the history" {
  var history = History.new(3000)
  for decided in 1..=3000 { history.observe(decided, preferring(decided % 2)) }
  expect history.entries.size == 1000
}
