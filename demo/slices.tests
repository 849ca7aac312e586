// README.md's loop of slices, with a simulated disk and clock. Weight is the filter.

import sim
import system { FakeDisk }
import /helpers/candidates { numbers }
import /helpers/lab { compute }
import /helpers/runs { indexes, message_of }

with Fs, Disk, FileInfo, FileControl = FakeDisk.new()

const saved_at: Path = "screen.record"
const readme: [u8] = embed "../README.md"
const source: [u8] = embed "slices.stet"

fn run_loop<E: Copy>(
  count: Size,
  max_set_aside: Size,
  slice: Duration,
  passes: concurrent fn(Assay, Int) -> Bool fails E | tasks.CancelReason,
) -> Outcome<Assay> {
  sim.set_max_delay(0ms)
  options = Options { workers: 4, max_set_aside }
  screen_in_slices(
    Plan.new([:weight, :docking]),
    numbers(count),
    options,
    saved_at,
    slice,
    passes,
  ).0
}

fn saved_record() -> Record { Record.from_bytes(io.read(saved_at)) }

fn passes_sixths(assay: Assay, compound: Int) -> Bool {
  compound % (if assay == :docking { 3 } else { 2 }) == 0
}

test "README.md has the loop that's tested here" {
  expect source.find_bytes("pub type Assay") is some(at) and readme.contains(source[at..])
}

test "the loop carries on from slice to slice, and saves at the end" {
  outcome = run_loop(300, 0, 20ms, (assay, compound) => {
    tasks.sleep(2ms) is :woke and passes_sixths(assay, compound)
  })

  record = saved_record()
  expect outcome.survivors.size == 50 and outcome.usage.sum(usage => usage.tested) <= 40
  expect numbers(300).all(index => record.verdicts(index).size > 0)
}

test "the loop finds the same survivors in the file that it left, and calls no test" {
  first = run_loop(1000, 0, 10m, passes_sixths)
  again = run_loop(1000, 0, 10m, (_, _) => panic("a test was given"))
  expect first.survivors.size == 167 and indexes(again) == indexes(first)
}

test "the loop refuses a file that's for another size or was cut short, and leaves it as it was" {
  _ = run_loop(1000, 0, 10m, passes_sixths)
  whole = io.read(saved_at)
  expect message_of(() => { _ = run_loop(999, 0, 10m, passes_sixths) })
    == "there are 999 candidates, and the record is for 1000"
  expect io.read(saved_at) == whole

  cut = whole[..whole.size - 1]
  io.save(saved_at, cut)
  expect message_of(() => { _ = run_loop(1000, 0, 10m, passes_sixths) })
    == "these bytes aren't a saved record, or were cut short or damaged"
  expect io.read(saved_at) == cut
}

data Stopped {}

test "the loop carries on if the end of a slice makes calls fail" {
  outcome = run_loop(3000, 0, 200ms, (assay, compound) => {
    if assay == :docking and tasks.sleep(2ms) is not :woke { fail Stopped {} }
    passes_sixths(assay, compound)
  })

  expect outcome.survivors.size == 500 and outcome.set_aside == []
}

locked port Tally = Counter { count, total }

type Counter { so_far: Int = 0 }

// Returns how many there have been.
fn Counter.count(edit self) -> Int {
  @so_far += 1
  @so_far
}

fn Counter.total(self) -> Int { @so_far }

fn times_out_for_six(assay: Assay, compound: Int) -> Bool {
  if assay == :docking and compound == 6 {
    expect Tally.count() == 1
    fail tasks.CancelReason.timed_out
  }

  passes_sixths(assay, compound)
}

test "the loop makes one run, saves and fails, if a test has a timeout of its own"
    with Tally = Counter {} {
  expect run_loop(1000, 0, 10m, times_out_for_six) fails tasks.CancelReason.timed_out
  expect saved_record().verdicts(6).all(verdict => verdict.test != "docking")
}

test "an allowance covers a test's own timeout" with Tally = Counter {} {
  outcome = run_loop(1000, 1, 10m, times_out_for_six)
  expect outcome.survivors.size == 166
  expect outcome.set_aside == [screening.SetAside { index: 6, test: Assay.docking }]
}

// A cancel or a deadline from outside the loop.
data Stop { is_deadline: Bool, after: Duration }

fn Stop.limit<E>(self, work: fn() fails E) fails E {
  if @is_deadline { return tasks.limit_waits(@after, work) }
  tasks.cancel_when(work, () => { _ = tasks.sleep(@after) })
}

test "the loop goes round just if its slice ran out, and otherwise ends as its run did" (
  broken: u8,
  own_failure: tasks.CancelReason?,
  slice_ms: u8,
  is_deadline: Bool,
  stop_ms: u8,
) with Tally = Counter {} {
  Stop { is_deadline, after: 1ms * stop_ms }.limit(() => {
    outcome = run_loop(60, 0, 5ms + 1ms * slice_ms, (assay, compound) => {
      if tasks.sleep(2ms) is not :woke or tasks.is_canceled() { fail Stopped {} }
      if compound != broken { return passes_sixths(assay, compound) }
      expect Tally.count() == 1
      if own_failure is some(reason) { fail reason }
      fail Stopped {}
    }) catch failure {
      reason = if failure is tasks.CancelReason(given) { some(given) } else { none }
      if Tally.total() > 0 {
        expect reason == own_failure
      } else {
        expect tasks.is_canceled() and reason == tasks.cancel_reason()
      }

      return
    }

    expect broken >= 60 and outcome.survivors.size == 10
  })
}

test "the loop saves at a cancel, though a call has 7 s to go" {
  Stop { is_deadline: false, after: 1s }.limit(() => {
    expect run_loop(1000, 0, 10m, (assay, compound) => {
      if assay == :docking and compound == 6 { compute(8s) }
      passes_sixths(assay, compound)
    }) fails tasks.CancelReason.by_sibling
  })

  expect io.exists(saved_at)
  record = saved_record()
  expect numbers(1000).count(index => record.verdicts(index).size > 0) >= 750
}

test "the saved record has every verdict from before a stop, however long the calls take" (
  seconds: u8,
  is_deadline: Bool,
  stop_seconds: u16,
) with Tally = Counter {} {
  Stop { is_deadline, after: 500ms + 1s * (stop_seconds % 1000) }.limit(() => {
    _ = run_loop(20, 0, 10m, (assay, compound) => {
      compute(1s + 1s * seconds)
      if not tasks.is_canceled() { _ = Tally.count() }
      passes_sixths(assay, compound)
    }) catch failure {
      expect failure is tasks.CancelReason(reason) and reason == tasks.cancel_reason()
    }
  })

  record = saved_record()
  expect numbers(20).sum(index => record.verdicts(index).size) == Tally.total()
}
