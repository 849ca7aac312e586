// Compares the time spent on testing with that of the best fixed order. The clock only moves by the
// tests' stated costs, so these runs are exact and repeatable.

import clock { FineClock }
import random
import screening { Options, Outcome, Plan, Rule }
import sim
import tasks
import ../helpers/candidates { numbers }
import ../helpers/lab { FakeLab, Lab }

// What a test costs for each candidate, and how many in a thousand it rejects.
data Assay { nanos: Int, rejects: Int }

// A candidate is the set of tests that it would fail, and the part of the collection that it's in.
data Candidate { faults: Int, part: Int }

// Each part has its own costs and strictness for the same tests.
data Collection { parts: List<List<Assay>>, candidates: List<Candidate> }

fn assay(nanos: Int, rejects: Int) -> Assay { Assay { nanos, rejects } }

fn Collection.new(parts: List<List<Assay>>, part_size: Size) -> Collection {
  var rng = random.new(1), candidates = List<Candidate>()
  for part, assays in parts {
    for _ in 0..part_size {
      var faults = 0
      for test, assay in assays { faults |= Int(rng.below(1000) < assay.rejects) << test }
      candidates.push(Candidate { faults, part })
    }
  }

  Collection { parts, candidates }
}

fn Candidate.passes(self, test: Int) -> Bool { (@faults >> test) % 2 == 0 }

fn Collection.screen(
  self,
  rules: [Rule<Int>] = [],
  explore_every: Size? = 16,
  batch_size: Size = 128,
) -> Outcome<Int> {
  plan = Plan.new(numbers(@parts[0].size), rules)
  options = Options { workers: 1, batch_size, explore_every }
  with Lab, FineClock = FakeLab {} {
    plan.screen(@candidates, options, (test, candidate) => {
      Lab.spend(@parts[candidate.part][test].nanos)
      candidate.passes(test)
    })
  }
}

// Returns an outcome's time as a percentage of what these orders, one for each part, would take.
fn Collection.percent_of(self, outcome: Outcome<Int>, orders: List<List<Int>>) -> Int {
  var nanos = 0
  for candidate in @candidates {
    for test in orders[candidate.part] {
      nanos += @parts[candidate.part][test].nanos
      if not candidate.passes(test) { break }
    }
  }

  100 * outcome.usage.sum(usage => usage.nanos) / nanos
}

test "a steady collection costs little more than in the best order" {
  assays = [assay(2000, 900), assay(10, 5), assay(300, 500), assay(40, 600), assay(100, 800)]
  collection = Collection.new([assays.list()], 50_000)
  outcome = collection.screen()
  expect collection.percent_of(outcome, [[3, 4, 2, 1, 0]]) <= 110
  expect outcome.exploratory_batches == outcome.batches / 16
}

test "tests that are slow enough for batches of one are ordered as well" {
  assays = [assay(9_000_000, 700), assay(1_000_000, 50), assay(2_000_000, 600)]
  collection = Collection.new([assays.list()], 5000)
  expect collection.percent_of(collection.screen(), [[2, 0, 1]]) <= 110
}

test "neither the start nor exploration wastes time on a test that's a million times slower" {
  assays = [assay(10_000_000, 500), assay(10, 990), assay(10, 980)]
  collection = Collection.new([assays.list()], 100_000)
  expect collection.percent_of(collection.screen(), [[1, 2, 0]]) <= 110
}

test "exploration finds a test that has become the best, though no candidate was reaching it" {
  collection = Collection.new(
    [[assay(100, 1000), assay(500, 100)], [assay(100, 1000), assay(10, 1000)]],
    50_000,
  )

  expect collection.percent_of(collection.screen(), [[0, 1], [1, 0]]) <= 125

  unexplored = collection.screen(explore_every: none)
  expect unexplored.exploratory_batches == 0
  expect collection.percent_of(unexplored, [[0, 1], [1, 0]]) >= 180
}

test "exploration also reaches a test that has a prerequisite" {
  collection = Collection.new(
    [
      [assay(1, 100), assay(100, 1000), assay(500, 100)],
      [assay(1, 100), assay(100, 1000), assay(10, 1000)],
    ],
    50_000,
  )

  outcome = collection.screen([Rule { first: 0, then: 2 }])
  expect collection.percent_of(outcome, [[0, 1, 2], [0, 2, 1]]) <= 125
}

test "the order follows strictness that changes partway through" {
  collection =
    Collection.new([[assay(100, 950), assay(100, 50)], [assay(100, 50), assay(100, 950)]], 50_000)

  outcome = collection.screen()
  expect collection.percent_of(outcome, [[0, 1], [1, 0]]) <= 110

  // The history ends with one change of order, soon after the second part began.
  [before, after] = outcome.history.last_items(2) else panic("the order never changed")
  expect before.order == [0, 1] and before.decided < 1000
  expect after.order == [1, 0] and 50_000 < after.decided < 53_000
}

test "a cheap test comes first, even if a costly one would have rejected the same candidates" {
  var collection = Collection.new([[assay(100, 900), assay(10, 0)]], 50_000)
  for edit candidate in collection.candidates { candidate.faults *= 0b11 }
  expect collection.percent_of(collection.screen(), [[1, 0]]) <= 115
}

test "with large batches too, a cheap test that starts to reject overtakes a costly one" {
  // In the second part both reject the same candidates, so only a sample can show the change.
  var collection =
    Collection.new([[assay(100, 900), assay(10, 0)], [assay(100, 900), assay(10, 0)]], 800_000)
  for edit candidate in collection.candidates {
    if candidate.part == 1 { candidate.faults *= 0b11 }
  }

  outcome = collection.screen(batch_size: 8192)
  [before, after] = outcome.history.last_items(2) else panic("the order never changed")
  expect before.order == [0, 1] and before.decided < 800_000
  expect after.order == [1, 0] and 800_000 < after.decided < 1_200_000
}

test "a test that no candidate needs gets no more than its share of the time" {
  collection = Collection.new([[assay(10, 1000), assay(2000, 500)]], 100_000)
  expect collection.percent_of(collection.screen(), [[0, 1]]) <= 107
}

test "samples keep to their share of the time, even if they cost far more than the estimate" {
  // Test 0 rejects the heavy compounds, which take test 1 a hundred times as long as the others.
  var collection = Collection.new([[assay(10, 500), assay(1000, 500)]], 1_000_000)
  collection.parts.push([assay(10, 500), assay(100_000, 500)])
  for edit candidate in collection.candidates { candidate.part = Int(not candidate.passes(0)) }

  expect collection.percent_of(collection.screen(), [[0, 1], [0, 1]]) <= 107
}

test "the history shows the order that most candidates took, even if it never lasted for long" {
  // Test 0 looks good after each small sample, and loses its place again after one full batch.
  collection = Collection.new([[assay(10, 0), assay(10, 990), assay(10_000, 500)]], 500_000)
  outcome = collection.screen([Rule { first: 0, then: 1 }], batch_size: 16_384)

  takers = outcome.survivors.count(survivor => outcome.routes[survivor.route] == [0, 1, 2])
  expect takers > outcome.survivors.size / 2

  var shown = 0
  for at in 1..outcome.history.size {
    (entry, next) = (outcome.history[at - 1], outcome.history[at])
    if entry.order == [0, 1, 2] { shown += next.decided - entry.decided }
  }

  expect shown > collection.candidates.size / 2
}

// In these, test 0 is a filter and test 1 is docking, which is far slower for a few candidates.
fn with_rare_slow_calls(
  filter: Assay,
  docking: Assay,
  slowest: Int,
  period: Size,
  size: Size,
) -> Collection {
  var collection = Collection.new([[filter, docking]], size), rng = random.new(period)
  collection.parts.push([filter, assay(slowest, docking.rejects)])
  for edit candidate in collection.candidates { candidate.part = Int(rng.below(period) == 0) }
  collection
}

test "a test with rare slow calls doesn't keep being put first" {
  collection =
    with_rare_slow_calls(assay(10_000, 999), assay(1000, 909), 300_000_000, 997, 1_000_000)
  expect collection.percent_of(collection.screen(batch_size: 16_384), [[0, 1], [0, 1]]) <= 200
}

test "however rare and slow a test's worst calls are, they add at most half, and a few such calls" {
  set_time_limit(120s)
  nanos = each(10_000, 1_000_000)
  period = Size(each(20, 300, 3000))
  slowest = nanos * period * each(3, 10, 30)
  size = 150_000
  collection =
    with_rare_slow_calls(assay(nanos, 999), assay(nanos / 10, 909), slowest, period, size)
  outcome = collection.screen(batch_size: each(16, 16_384))
  expect collection.percent_of(outcome, [[0, 1], [0, 1]])
    <= 150 + 100 * 4 * slowest / (nanos * size)
}

test "workers that each meet a rare slow call don't keep going back for more" {
  // In the best order, the filter takes 20 s and docking meets no slow call.
  sim.set_max_delay(0ms)
  outcome = Plan.new([0, 1]).screen(numbers(20_000), Options { workers: 4 }, (test, candidate) => {
    if test == 0 { return tasks.sleep(1ms) is :woke and candidate % 100 == 0 }
    if candidate % 100 == 99 { _ = tasks.sleep(500ms) }
    candidate % 11 == 0
  })

  expect outcome.survivors.size == 19
  expect outcome.usage.sum(usage => usage.nanos) <= 40_000_000_000
}

test "the order follows a test that's slow for just part of a collection, always or rarely" {
  (slowest, period) = each((100_000, 1), (3_000_000, 1), (100_000_000, 1), (100_000_000, 300))
  var collection =
    with_rare_slow_calls(assay(10_000, 990), assay(1000, 909), slowest, Size(period), 1_500_000)
  collection.parts.push(collection.parts[0])
  for at, edit candidate in collection.candidates {
    if at / 500_000 != 1 { candidate.part = 2 }
  }

  outcome = collection.screen(batch_size: 16_384)
  expect collection.percent_of(outcome, [[0, 1], [0, 1], [1, 0]]) <= 130

  // Slow calls that come among quick ones look rare, so the filter may keep its place for the time
  // of a few dozen.
  latest = 1_050_000 + 36 * slowest / 10_000
  expect outcome.history.last() is some(last) and last.order == [1, 0] and last.decided < latest
}

test "one stall, however long, doesn't cost the best test its place" {
  var collection = Collection.new([[assay(10_000, 999), assay(1000, 909)]], 1_000_000)
  collection.parts.push([assay(10_000, 999), assay(each(10_000_000, 1_000_000_000), 909)])
  collection.candidates[each(5, 16_382, 300_000)].part = 1
  expect collection.percent_of(collection.screen(batch_size: 16_384), [[1, 0], [1, 0]]) <= 110
}
