// Runs a long screen in slices of time, and saves its record after each. README.md shows this.

import io
import screening { Options, Outcome, Plan, Record }
import tasks

pub type Assay = docking | solubility | weight

fn run_assay(assay: Assay, compound: Int) -> Bool {
  match assay {
    :docking => compound % 101 > 95
    :solubility => compound % 7 < 5
    :weight => compound % 1000 < 500
  }
}

pub fn screen_in_slices<E: Copy>(
  plan: Plan<Assay>,
  compounds: [Int],
  options: Options,
  file: Path,
  slice: Duration,
  passes: concurrent fn(Assay, Int) -> Bool fails E | tasks.CancelReason,
) -> (Outcome<Assay>, Record) {
  var record = if io.exists(file) {
    Record.from_bytes(io.read(file))
  } else {
    Record.new(compounds.size)
  }

  loop {
    end = Clock.monotonic() + slice
    outcome = tasks.limit_waits(slice, () => {
      plan.screen_with_record(compounds, edit record, options, assay => assay.name, passes)
    }) catch failure {
      // However the slice ended, the record has its verdicts.
      save(record, file)

      // A test's own timeout is the same failure, but comes before the slice's end.
      is_slice_over = failure is tasks.CancelReason.timed_out and Clock.monotonic() >= end
      if not is_slice_over { fail failure }
      if tasks.cancel_reason() is some(reason) { fail reason }
      continue
    }

    save(record, file)
    return (outcome, record)
  }
}

// This works however long ago a cancel came. `as_cleanup` would give up after 5 s.
fn save(record: Record, file: Path) {
  tasks.uncanceled(forever, () => io.save(file, record.to_bytes()))
}

fn main() {
  compounds = List.filled_by(1_000_000, n => n)
  plan = Plan.new(Assay.all)
  (outcome, record) = screen_in_slices(plan, compounds, Options {}, "screen.record", 10m, run_assay)
  Console.print("{outcome.survivors.size} survivors")
  Console.print("compound 7: {record.verdicts(7)}")
}
