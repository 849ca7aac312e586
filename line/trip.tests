import ../helpers/candidates { numbers }
import ./helpers { sift, sift_batch }
import ./precedence { Mask, Precedence }

// Sets out with 1,000 candidates. Test n has been measured at `costs[n]`, and rejecting half.
fn set_out(costs: [Int], take needs: List<Mask>) -> Trip {
  var policy = Policy.new(Precedence.new(needs))
  for test, cost in costs {
    policy.record([
      Measurement { test, tally: Tally { tested: 1000, rejected: 500, nanos: 1000 * cost } },
    ])
  }

  Trip.new(policy, Choices.new(policy), 1000, false, [Parcel.new(0, 1000)])
}

// Returns each batch's test and size. Every batch takes `nanos`, and passes those below
// `pass_below`.
fn Trip.play(edit self, edit explorer: Explorer, nanos: Int, pass_below: Int) -> List<(Int, Int)> {
  var batches = List<(Int, Int)>()
  while take @next(edit explorer) is some(batch) {
    batches.push((batch.test, batch.size))
    @give_back(sift_batch(batch, numbers(1000), n => n < pass_below), nanos, edit explorer)
  }

  batches
}

fn unexplored(costs: [Int], nanos: Int, pass_below: Int) -> List<(Int, Int)> {
  var trip = set_out(costs, List.filled(costs.size, 0)), explorer = Explorer.new(none, costs.size)
  trip.play(edit explorer, nanos, pass_below)
}

test "a load goes through quick tests in one trip, from the best to the worst" {
  expect unexplored([3, 1, 2], 1000, 500) == [(1, 1000), (2, 500), (0, 500)]
}

test "a trip ends when its load is thin, or too much for a slow test, or its time is up" {
  expect unexplored([3, 1, 2], 1000, 63) == [(1, 1000)]
  expect unexplored([10_000, 1, 2], 1000, 500) == [(1, 1000), (2, 500)]
  expect unexplored([3, 1, 2], 5_000_000, 500) == [(1, 1000)]
}

test "a trip's time adds up over its batches, and ends it at exactly 5 ms" {
  expect unexplored([3, 1, 2], 2_499_999, 500).size == 3
  expect unexplored([3, 1, 2], 2_500_000, 500).size == 2
}

test "a sample is drawn as soon as it's eligible, and then rejoins the load" {
  var trip = set_out([1, 2, 3], [0, 0, 0b001]), explorer = Explorer.new(10, 3)
  for _ in 0..30 { explorer.count_batch(300, trip.policy.gauges) }
  for _ in 0..2 { explorer.take_turn(0) }
  expect explorer.waiting == [2]

  expect trip.play(edit explorer, 0, 1000) == [(0, 1000), (2, 256), (1, 1000), (2, 744)]
}

test "a turn waits for fresh candidates, unless it would be lost" {
  var trip = set_out([1, 2, 3], [0, 0, 0]), explorer = Explorer.new(10, 3)
  first = trip.next(edit explorer) else panic("a trip has a batch")
  trip.give_back(sift_batch(first, numbers(1000), _ => true), 1_000_000, edit explorer)

  for _ in 0..20 { explorer.count_batch(0, trip.policy.gauges) }
  expect explorer.waiting == [0, 1] and trip.exploratory_batch(edit explorer) is none

  if each(true, false) {
    trip.is_closing = true
  } else {
    for _ in 0..10 { explorer.count_batch(0, trip.policy.gauges) }
  }

  // Everyone has passed test 0, so its turn goes to the next.
  expect trip.exploratory_batch(edit explorer)?.test == 1
  expect explorer.waiting[0] == 1
}

// Sets out with 100 new candidates, and 200 more that have passed one test.
fn set_out_apart(take policy: Policy, passed: TestId) -> Trip {
  var ahead = Parcel.new(100, 200)
  sift(edit ahead, passed, _ => true)
  Trip.new(policy, Choices.new(policy), 1000, false, [ahead, Parcel.new(0, 100)])
}

test "looking ahead, a parcel stays out of a batch that it may take, if its best path is elsewhere" {
  // Test 2 needs tests 0 and 1. The path to it starts with test 0, unless that has been passed.
  var policy = Policy.new(Precedence.new([0, 0, 0b011, 0]), look_ahead: true)
  for test, rejected in [100, 0, 900, 200] {
    policy.record([Measurement { test, tally: Tally { tested: 1000, rejected, nanos: 1000 } }])
  }

  var trip = set_out_apart(policy, passed: 0), explorer = Explorer.new(none, 4)
  expect trip.play(edit explorer, 0, 1000)
    == [(1, 200), (2, 200), (0, 100), (1, 100), (2, 100), (3, 300)]
}

test "with no rules, tied tests are batched in the same order whether or not a trip looks ahead" {
  var policy = Policy.new(Precedence.new([0, 0]), look_ahead: each(false, true))
  for test in 0..2 {
    policy.record([Measurement { test, tally: Tally { tested: 1000, rejected: 1, nanos: 1000 } }])
  }

  // Test 1 went ahead while it had yet to be measured, and keeps its place in the tie.
  var trip = set_out_apart(policy, passed: 1), explorer = Explorer.new(none, 2)
  expect trip.play(edit explorer, 0, 1000) == [(1, 100), (0, 300)]
}
