// Runs README.md's loop of slices with real threads, programs and files. Weight is the filter.

import exec
import io
import screening { Options, Outcome, Plan, Record }
import tasks
import /demo/slices { Assay, screen_in_slices }
import /helpers/candidates { numbers }
import /helpers/checks { check }

// Weight passes the even numbers, and docking passes the multiples of three once `dock` returns.
fn run_loop<E: Copy>(
  count: Size,
  file: Path,
  slice: Duration,
  dock: concurrent fn(Int) fails E,
) -> Outcome<Assay> {
  plan = Plan<Assay>.new([:weight, :docking])
  compounds = numbers(count)
  screen_in_slices(plan, compounds, Options { workers: 4 }, file, slice, (assay, compound) => {
    if assay != :docking { return compound % 2 == 0 }
    dock(compound)
    compound % 3 == 0
  }).0
}

fn dock_by_a_program(file: Path) {
  outcome = run_loop(3000, file, 200ms, _ => { _ = exec.run("sleep 0.002") })
  check(outcome.survivors.size == 500 and outcome.set_aside == [], "the survivors are exact")
}

fn cancel_a_slow_call(file: Path) {
  is_canceled = tasks.cancel_when(
    () => {
      _ = run_loop(1000, file, 10m, compound => {
        if compound == 6 { _ = tasks.uncanceled(forever, () => tasks.sleep(8s)) }
      }) catch failure {
        return failure is tasks.CancelReason.by_sibling
      }

      false
    },
    () => { _ = tasks.sleep(1s) },
  )

  check(is_canceled, "the loop ends with the cancel's reason")
  record = Record.from_bytes(io.read(file))
  tested = List.filled_by(1000, index => record.verdicts(index)).count(given => given.size > 0)
  check(tested >= 750, "the saved record lacks one batch at most")
}

fn main() {
  io.with_temp_folder(folder => {
    dock_by_a_program("{folder}/program.record")
    cancel_a_slow_call("{folder}/slow.record")
  })
}
