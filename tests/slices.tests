// Screens that set candidates aside, and are run in slices of simulated time.

import screening { Options, Outcome, Plan, Record, SetAside }
import sim
import tasks
import ../helpers/candidates { numbers }
import ../helpers/lab { compute }
import ../helpers/runs { indexes }

type Assay = filter | docking

data Malformed {}

table Screen     | size: Size | workers: screening.Count | slice: Duration {
  quick_failures | 200_000    | 1                        | 100ms
  slow_failures  | 20_000     | 4                        | 200ms
  mended         | 20_000     | 4                        | 200ms
}

fn Screen.passes(self, assay: Assay, compound: Int) -> Bool {
  if assay == :filter { return self != :quick_failures or compound % 100 == 0 }

  match self {
    :quick_failures => {
      if compound % 1000 == 0 { fail Malformed {} }
      compute(1ms)
    }
    :slow_failures if compound % 100 == 0 => {
      compute(20ms)
      fail Malformed {}
    }
    else => {}
  }

  compound % 3 == 0
}

fn Screen.run(
  self,
  edit record: Record,
  max_set_aside: Size,
  tests: [Assay] = Assay.all,
) -> Outcome<Assay> {
  sim.set_max_delay(0ms)
  Plan.new(tests).screen_with_record(
    numbers(@size),
    edit record,
    Options { workers: @workers, max_set_aside },
    assay => assay.name,
    (assay, compound) => @passes(assay, compound),
  )
}

// Returns none if the screen is unfinished after that many slices.
fn Screen.run_slices(
  self,
  count: Size,
  edit record: Record,
  max_set_aside: Size,
) -> Outcome<Assay>? {
  is_saved = each(false, true)
  for _ in 0..count {
    return tasks.limit_waits(
      @slice,
      () => @run(edit record, max_set_aside),
    ) catch tasks.CancelReason.timed_out {
      if is_saved { record = Record.from_bytes(record.to_bytes()) }
      continue
    }
  }

  none
}

test "slices take at most twice an unbroken run's time, whether calls fail quickly or slowly" {
  (screen, survivors) = each((Screen.quick_failures, 600), (Screen.slow_failures, 6600))
  var whole = Record.new(screen.size), sliced = Record.new(screen.size)
  start = Clock.monotonic()
  unbroken = screen.run(edit whole, 200)
  middle = Clock.monotonic()
  outcome = screen.run_slices(50, edit sliced, 200) else panic("it stalled")
  expect Clock.monotonic() - middle <= (middle - start) * 2
  expect outcome.survivors.size == survivors
  expect indexes(outcome) == indexes(unbroken)
  expect outcome.set_aside
    == List.filled_by(200, n => SetAside { index: n * screen.size / 200, test: Assay.docking })
}

test "once the slices have ended, well or with a failure, a mended test gets its turn" {
  var record = Record.new(20_000)
  if each(false, true) {
    expect Screen.slow_failures.run_slices(50, edit record, 200) is not none
  } else {
    expect Screen.slow_failures.run_slices(50, edit record, 199) fails Malformed {}
  }

  outcome = Screen.mended.run(edit record, 200)
  expect outcome.survivors.size == 6667 and outcome.set_aside == []
}

fn after_two_slices() -> Record {
  var record = Record.new(20_000)
  expect Screen.slow_failures.run_slices(2, edit record, 200) is none
  record
}

fn verdict_count(record: Record) -> Int {
  numbers(record.size).sum(index => record.verdicts(index).size)
}

test "the next run lists those who are marked, and only the one after that tests them" {
  before = after_two_slices()
  var record = copy before
  outcome = Screen.mended.run(edit record, 200)
  expect outcome.set_aside.size > 0
  for SetAside { index, test } in outcome.set_aside {
    expect index % 100 == 0 and test == :docking
    expect record.verdicts(index) == before.verdicts(index)
  }

  expect outcome.survivors.size == 6667 - outcome.set_aside.count(entry => entry.index % 3 == 0)
  expect outcome.usage.sum(usage => usage.tested) == verdict_count(record) - verdict_count(before)

  again = Screen.mended.run(edit record, 200)
  expect again.survivors.size == 6667 and again.set_aside == []
}

test "marks are dropped if their test is forgotten or left out, or there's no allowance" {
  marked = after_two_slices()
  var forgetful = copy marked, strict = copy marked, shorter = copy marked
  forgetful.forget("docking")
  outcomes = [
    Screen.mended.run(edit forgetful, 200),
    Screen.mended.run(edit strict, 0),
    Screen.mended.run(edit shorter, 200, [:filter]),
  ]

  expect outcomes.map(outcome => outcome.survivors.size) == [6667, 6667, 20_000]
  expect outcomes.all(outcome => outcome.set_aside == [])
}

test "a cancel marks the calls that failed before it, even in the batch that it cuts short" {
  var record = Record.new(100)
  sim.set_max_delay(0ms)
  plan = Plan<Assay>.new([:docking])
  options = Options { workers: 1, max_set_aside: 2 }
  tasks.cancel_when(
    () => {
      // The batches are sized for calls that take no time, so these two share one.
      expect plan.screen_with_record(
        numbers(100),
        edit record,
        options,
        assay => assay.name,
        (_, compound) => {
          if compound == 21 { _ = tasks.sleep(1h) }
          if compound is 20 | 21 { fail Malformed {} }
          true
        },
      ) fails tasks.CancelReason.by_sibling
    },
    () => { _ = tasks.sleep(1m) },
  )

  expect record.verdicts(19) == []
  outcome =
    plan.screen_with_record(numbers(100), edit record, options, assay => assay.name, (_, _) => true)
  expect outcome.set_aside == [SetAside { index: 20, test: Assay.docking }]
  expect outcome.survivors.size == 99
}

test "a test's own timeout is a failure like any other, and drops the marks" {
  var record = after_two_slices()
  expect Plan.new(Assay.all).screen_with_record(
    numbers(record.size),
    edit record,
    Options { max_set_aside: 200 },
    assay => assay.name,
    (assay, _) => if assay == :docking { fail tasks.CancelReason.timed_out } else { true },
  ) fails _
  expect Screen.mended.run(edit record, 200).set_aside == []
}
