// Checks what a record costs for 20 million candidates and 12 tests, by the real clock.

import screening { Options }
import /bench/record { Costs, Panel }

data TooCostly { costs: Costs }

fn main() {
  size = 20_000_000

  // A busy machine can spoil one run's times, so the best of three counts.
  for tries_left in reverse 0..3 {
    costs = Panel { percent: 5, steps: 2 }.costs(size, Options {})
    if costs.saved_bytes > 8 * size { fail TooCostly { costs } }

    added = [costs.recorded_run - costs.plain_run, costs.saving, costs.reading]
    if added.all(time => time <= 1.5s) { return }
    if tries_left == 0 { fail TooCostly { costs } }
  }
}
