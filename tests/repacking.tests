// Checks that workers get batches that are worth running. Each batch has its own overhead, so a run
// of tiny ones is slow even though its tests take no longer.

import clock { FineClock }
import screening { Count, Options, Plan, Record, Rule }
import ../helpers/candidates { numbers }
import ../helpers/lab { FakeLab, Lab }
import ../helpers/runs { name_of }

// Like a real clock, this takes time to read, which makes a small batch's candidates look costly.
fn slow_to_read() -> FakeLab { FakeLab { nanos_to_read: 40 } }

// Test n takes `costs[n]` nanoseconds, and rejects about one candidate in a hundred.
fn mean_batch_size(
  costs: [Int],
  rules: [Rule<Int>],
  explore_every: Count,
  look_ahead: Bool,
) -> Int {
  plan = Plan.new(numbers(costs.size), rules)
  options = Options { workers: 1, batch_size: 4096, explore_every, look_ahead }
  outcome = with Lab, FineClock = slow_to_read() {
    plan.screen(numbers(20_000), options, (test, candidate) => {
      Lab.spend(costs[test])
      candidate % (100 + test) != 0
    })
  }

  outcome.usage.sum(usage => usage.tested) / outcome.batches
}

test "frequent exploration doesn't cut the batches to shreds" {
  look_ahead = each(false, true)
  after_the_first = List.filled_by(15, n => Rule { first: 0, then: n + 1 })
  expect mean_batch_size(
    List.filled(16, 2),
    after_the_first,
    explore_every: 1,
    look_ahead: look_ahead,
  ) >= 64

  chain = List.filled_by(63, n => Rule { first: n, then: n + 1 })
  expect mean_batch_size(List.filled(64, 2), chain, explore_every: 1, look_ahead: look_ahead) >= 64
}

test "scattered candidates that carry on take no more batches than a collection of their own" {
  candidates = numbers(200_000)
  options = Options {
    workers: 1,
    batch_size: 50,
    capacity: each(50, 1000),
    explore_every: none,
    look_ahead: each(false, true),
  }

  with Lab, FineClock = slow_to_read() {
    var record = Record.new(candidates.size)
    _ = Plan.new([0])
      .screen_with_record(candidates, edit record, Options {}, name_of, (_, n) => n % 1000 == 0)

    scattered =
      Plan.new([0, 1]).screen_with_record(candidates, edit record, options, name_of, (_, _) => true)
    together = Plan.new([1]).screen(numbers(200), options, (_, _) => true)
    expect scattered.usage[1].tested == 200 and scattered.batches == together.batches
  }
}
