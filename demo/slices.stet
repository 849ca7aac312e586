// Runs a long screen in slices of time, and saves its record after each. README.md shows this.

import io
import screening { Plan, Record }
import tasks

type Assay = docking | solubility | weight

const file: Path = "screen.record"

fn passes(assay: Assay, compound: Int) -> Bool {
  match assay {
    :docking => compound % 101 > 95
    :solubility => compound % 7 < 5
    :weight => compound % 1000 < 500
  }
}

fn main() {
  compounds = List.filled_by(1_000_000, n => n)
  plan = Plan.new(Assay.all)
  var record = if io.exists(file) {
    Record.from_bytes(io.read(file))
  } else {
    Record.new(compounds.size)
  }

  loop {
    outcome = tasks.limit_waits(10m, () => {
      plan.screen_with_record(compounds, edit record, name_of: assay => assay.name, passes: passes)
    }) catch failure {
      // However the slice ended, the record has its verdicts. A cleanup can save after a cancel.
      as_cleanup(() => io.save(file, record.to_bytes()))
      if failure is tasks.CancelReason.timed_out and not tasks.is_canceled() { continue }
      fail failure
    }

    io.save(file, record.to_bytes())
    Console.print("{outcome.survivors.size} survivors")
    Console.print("compound 7: {record.verdicts(7)}")
    return
  }
}
