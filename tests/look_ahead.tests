// The orders that the router settles on with `look_ahead` on and off, and their time over a million
// candidates. The clock only moves by the tests' stated costs.

import clock { FineClock }
import random
import screening { Options, Outcome, Plan, Rule }
import tasks
import ../helpers/call_log { CallLog }
import ../helpers/candidates { numbers }
import ../helpers/lab { FakeLab, Lab }
import ../helpers/runs { indexes }

// A test's cost for one candidate, the percentage that it rejects, and the tests that come first.
data Assay { name: Text, micros: Int, percent: Int, after: List<Int> }

fn assay(name: Str, micros: Int, percent: Int, take after: List<Int> = []) -> Assay {
  Assay { name, micros, percent, after }
}

// A candidate is the set of tests that it would fail, each of which is drawn independently.
fn draw(assays: [Assay], count: Size) -> List<Int> {
  var rng = random.new(1)
  List.filled_by(count, _ => {
    var faults = 0
    for test, assay in assays { faults |= Int(rng.below(100) < assay.percent) << test }
    faults
  })
}

fn passes(test: Int, faults: Int) -> Bool { (faults >> test) % 2 == 0 }

fn plan(assays: [Assay]) -> Plan<Int> {
  var rules = List<Rule<Int>>()
  for then, assay in assays {
    for first in assay.after { rules.push(Rule { first, then }) }
  }

  Plan.new(numbers(assays.size), rules)
}

fn expect_exact_survivors(outcome: Outcome<Int>, candidates: [Int]) {
  expect indexes(outcome) == numbers(candidates.size).filter(at => candidates[at] == 0)
}

fn screen(assays: [Assay], candidates: [Int], look_ahead: Bool) -> Outcome<Int> {
  outcome = with Lab, FineClock = FakeLab {} {
    plan(assays).screen(candidates, Options { workers: 1, look_ahead }, (test, faults) => {
      Lab.spend(1000 * assays[test].micros)
      passes(test, faults)
    })
  }

  expect_exact_survivors(outcome, candidates)
  outcome
}

fn names(assays: [Assay], order: [Int]) -> Text { order.map(test => assays[test].name).join(", ") }

// `micros` is that order's time for one candidate, which the run may exceed by a quarter.
fn expect_order(assays: [Assay], look_ahead: Bool, order: Str, micros: F64) {
  candidates = draw(assays, 1_000_000)
  outcome = screen(assays, candidates, look_ahead)
  expect outcome.history.last() is some(last) and names(assays, last.order) == order

  nanos = outcome.usage.sum(usage => usage.nanos)
  expect F64(nanos) / F64(candidates.size) <= 1.25 * 1000.0 * micros
}

fn shape_fit_docking(shape_micros: Int = 10, fit_percent: Int = 99) -> List<Assay> {
  [
    assay("shape", shape_micros, 0),
    assay("fit", 5, fit_percent, after: [0]),
    assay("docking", 500, 30),
  ]
}

fn two_prerequisites() -> List<Assay> {
  [assay("A", 10, 0), assay("B", 10, 10), assay("C", 10, 90, after: [0, 1]), assay("D", 200, 50)]
}

expect not Options {}.look_ahead

test "a cheap, lenient step comes first for the sake of the strict filter behind it" {
  expect_order(shape_fit_docking(), look_ahead: true, order: "shape, fit, docking", micros: 20.0)
  expect_order(shape_fit_docking(), look_ahead: false, order: "docking, shape, fit", micros: 510.5)
}

test "a costly step doesn't" {
  assays = shape_fit_docking(shape_micros: 5000)
  expect_order(assays, look_ahead: each(true, false), order: "docking, shape, fit", micros: 4003.5)
}

test "a path takes in indirect prerequisites" {
  assays = [
    assay("A", 10, 0),
    assay("B", 10, 0, after: [0]),
    assay("C", 10, 90, after: [1]),
    assay("D", 200, 50),
  ]
  expect_order(assays, look_ahead: true, order: "A, B, C, D", micros: 50.0)
  expect_order(assays, look_ahead: false, order: "D, A, B, C", micros: 215.0)
}

test "a path's prerequisites are ordered by their own costs per rejection" {
  expect_order(two_prerequisites(), look_ahead: true, order: "B, A, C, D", micros: 46.0)
  expect_order(two_prerequisites(), look_ahead: false, order: "B, D, A, C", micros: 199.0)
}

test "a prerequisite that has been passed no longer counts against the tests behind it" {
  assays = [
    assay("A", 100, 0),
    assay("B", 10, 80, after: [0]),
    assay("C", 20, 50, after: [0]),
    assay("D", 100, 50),
  ]
  expect_order(assays, look_ahead: true, order: "A, B, C, D", micros: 124.0)
  expect_order(assays, look_ahead: false, order: "D, A, B, C", micros: 157.0)
}

test "a path loses its place when its filter stops rejecting" {
  assays = shape_fit_docking()
  candidates = draw(assays, 500_000) + draw(shape_fit_docking(fit_percent: 0), 500_000)
  outcome = screen(assays, candidates, look_ahead: true)
  orders = List.filled_by(1000, thousandth => {
    entry = outcome.history.last_where(each => each.decided <= 1000 * thousandth)
      else panic("the history starts at 0")
    names(assays, entry.order)
  })

  // Candidates come in 16,384 at a time, and those either side of the middle may go in any order.
  expect orders[..491].all(order => order == "shape, fit, docking")

  // The path is tried again now and then, since a test's estimate is hopeful as its evidence fades.
  expect orders[510..].count(order => order != "docking, shape, fit") <= 10
  expect outcome.history.last() is some(last) and names(assays, last.order) == "docking, shape, fit"
  expect F64(outcome.usage.sum(usage => usage.nanos)) <= 1.25 * 500_000.0 * (20_000.0 + 510_500.0)
}

test "with no rules, the option makes no difference" {
  assays = [assay("X", 10, 10), assay("Y", 20, 50), assay("Z", 300, 90)]
  expect_order(assays, look_ahead: each(true, false), order: "Y, X, Z", micros: 160.0)

  candidates = draw(assays, 20_000)
  expect screen(assays, candidates, look_ahead: true)
    == screen(assays, candidates, look_ahead: false)
}

locked port Calls = CallLog<Int> { add, taken_by }

test "four workers that always explore keep the rules, with room for one candidate" {
  assays = two_prerequisites()
  candidates = draw(assays, 1000)
  positions = numbers(candidates.size)
  options = Options { workers: 4, capacity: 1, explore_every: 1, look_ahead: true }
  with Calls = CallLog<Int>.new() {
    outcome = plan(assays).screen(positions, options, (test, at) => {
      Calls.add(at, test)
      _ = tasks.sleep(1us * assays[test].micros)
      passes(test, candidates[at])
    })

    expect_exact_survivors(outcome, candidates)
    for at in positions {
      taken = Calls.taken_by(at)
      if taken.find(2) is some(place) { expect taken[..place].has(0) and taken[..place].has(1) }
    }
  }
}
