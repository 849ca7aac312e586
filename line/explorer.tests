fn costing(nanos: Int) -> Gauge {
  var gauge = Gauge.new()
  gauge.record(Tally { tested: 1, nanos }, 0.5, line_nanos: 0)
  gauge
}

test "turns go round the tests, and pass over one that can't afford a candidate yet" {
  gauges = [costing(1), costing(150), costing(1)]
  var explorer = Explorer.new(3, 3), turns = List<(Int, Int)>()
  for batch in 1..=21 {
    explorer.count_batch(100, gauges)
    if explorer.waiting.first() is some(test) {
      turns.push((batch, test))
      explorer.take_turn(0)
    }
  }

  // Each test earns a ninth of a period's 300 ns, so test 1 has enough after the fifth.
  expect turns == [(3, 0), (6, 2), (9, 0), (12, 2), (15, 0), (18, 1), (21, 2)]
}

test "a long wait saves up only one turn for each test" {
  gauges = [costing(1), costing(1)]
  var explorer = Explorer.new(4, 2)
  for _ in 0..400 { explorer.count_batch(100, gauges) }
  expect explorer.waiting == [0, 1]

  for _ in 0..2 { explorer.take_turn(0) }
  for _ in 0..3 { explorer.count_batch(100, gauges) }
  expect explorer.waiting == []
}

test "a sample is small, unless the last one cost less than half of the estimate" {
  gauge = costing(1)
  var explorer = Explorer.new(1, 1)
  explorer.count_batch(1_000_000, [gauge])
  expect explorer.sample_size(0, gauge, 5000) == 256

  explorer.judge_sample(0, Tally { tested: 256, rejected: 10, nanos: 499 }, 100.0)
  expect explorer.sample_size(0, gauge, 5000) == 5000

  explorer.judge_sample(0, Tally { tested: 256, rejected: 10, nanos: 500 }, 100.0)
  expect explorer.sample_size(0, gauge, 5000) == 256
}

test "a sample is as large as its savings allow, but never too short to be worthwhile" {
  gauge = costing(1000)
  var explorer = Explorer.new(2, 1)
  explorer.count_batch(200_000, [gauge])
  expect explorer.sample_size(0, gauge, 5000) == 100

  explorer.charge(0, 99_000)
  expect explorer.sample_size(0, gauge, 5000) == 20

  explorer.charge(0, 1)
  expect explorer.sample_size(0, gauge, 5000) == 0
}
