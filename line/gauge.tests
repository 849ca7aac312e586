fn measured(tested: Int, rejected: Int, nanos: Int) -> Gauge {
  var gauge = Gauge.new()
  gauge.record(Tally { tested, rejected, nanos }, 0.5, line_nanos: 0)
  gauge
}

test "cost per rejection is time over rejections, with one rejection of credit" {
  expect Gauge.new().cost_per_rejection() == 0.0
  expect measured(999, 249, 9990).cost_per_rejection() == 40.0
  expect measured(999, 0, 9990).cost_per_rejection() == 10_000.0
}

test "old batches fade from the estimate, but not from the totals" {
  var gauge = measured(1000, 1000, 1_000_000)
  for _ in 0..20 {
    gauge.record(Tally { tested: 1000, rejected: 500, nanos: 10_000 }, 0.5, line_nanos: 0)
  }

  expect 19.9 < gauge.cost_per_rejection() < 20.1
  expect gauge.total == Tally { tested: 21_000, rejected: 11_000, nanos: 1_200_000 }
}

test "batches of one candidate add up to a steady rejection rate" {
  var gauge = Gauge.new()
  for n in 0..1000 {
    gauge.record(Tally { tested: 1, rejected: Int(n % 10 == 0), nanos: 100 }, 0.5, line_nanos: 0)
    if n > 500 { expect 900.0 < gauge.cost_per_rejection() < 1100.0 }
  }
}

test "batches start at one candidate, and grow to the limit or to a millisecond" {
  expect Gauge.new().batch_size(4096) == 1
  expect measured(1, 0, 10).batch_size(4096) == 3
  expect measured(9000, 0, 90_000).batch_size(4096) == 4096
  expect measured(9000, 0, 90_000_000).batch_size(4096) == 100
  expect measured(9, 0, 90_000_000_000).batch_size(4096) == 1
}

test "a test that's too quick for the clock gets full batches" {
  expect measured(9000, 0, 0).batch_size(4096) == 4096
}

test "the rejection rate has the same credit as the cost per rejection" {
  expect Gauge.new().rejection_rate() == 1.0
  expect measured(999, 249, 9990).rejection_rate() == 0.25
  expect measured(999, 0, 9990).rejection_rate() == 0.001
}

// Each quick call takes a microsecond, and the slow one takes a second. Once the quick ones have
// faded, that counts as one in a thousand.
fn Gauge.meet_slow_call(edit self, batch_size: Int) {
  @run_quickly((1000 - batch_size) * 4 / 3, line_nanos: 0)
  @record(Tally { tested: batch_size, nanos: 1_000_000_000 }, 0.0, line_nanos: 0)
}

fn Gauge.run_quickly(edit self, tested: Int, line_nanos: Int) {
  @record(Tally { tested, nanos: 1000 * tested }, 0.0, line_nanos)
}

test "a rare slow call stays in the cost until the line has tested for four times as long" {
  var gauge = Gauge.new()
  gauge.meet_slow_call(batch_size: 1)
  gauge.run_quickly(1000, line_nanos: 4_000_000_000)
  expect gauge.assumed_nanos() == 500_000.0

  gauge.run_quickly(1000, line_nanos: 4_000_000_001)
  expect gauge.assumed_nanos() == 1000.0 and gauge.batch_size(4096) == 3
}

test "a slow call is forgotten once four times as many candidates have had none" {
  var gauge = Gauge.new()
  gauge.meet_slow_call(batch_size: 1)
  gauge.run_quickly(4000, line_nanos: 0)
  expect gauge.assumed_nanos() == 1000.0 and gauge.batch_size(4096) == 1000
}

test "a large batch that overruns does little but make the next ones small" {
  var gauge = Gauge.new()
  gauge.meet_slow_call(batch_size: 700)
  gauge.run_quickly(1000, line_nanos: 10_000_000)
  expect gauge.assumed_nanos() == 1000.0 and gauge.batch_size(4096) == 2
}
