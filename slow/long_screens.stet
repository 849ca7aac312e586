// Times long screens on real threads, with tests that compute. It takes over a minute, and needs
// four cores to itself: `stet build slow/long_screens.stet -o tmp/long && tmp/long`.

import clock { FineClock }
import io
import screening { Count, Options, Plan, Rule }
import /demo/slices { Assay, screen_in_slices }
import /helpers/candidates { numbers }
import /helpers/checks { check }
import /helpers/runs { indexes }

data Malformed {}

fn compute(time: Duration) {
  end = FineClock.nanos() + 1000 * time.micros()
  while FineClock.nanos() < end {}
}

// Weight passes one compound in `light`. Docking fails for one in `bad` after `failing`, and takes
// `docking` for the others.
table Sliced | size: Size | workers: Count | slice: Duration | light: Int | bad: Count
    | failing: Duration | docking: Duration {
  quick_failures | 200_000   | 1 | 100ms | 100 | 1000 | 0ms  | 1ms
  slow_failures  | 20_000    | 4 | 200ms | 1   | 100  | 20ms | 0ms
  a_million      | 1_000_000 | 1 | 200ms | 100 | 1000 | 0ms  | 2ms
}

fn Sliced.passes(self, assay: Assay, compound: Int) -> Bool {
  if assay != :docking { return compound % @light == 0 }
  if compound % @bad == 0 {
    compute(@failing)
    fail Malformed {}
  }

  compute(@docking)
  compound % 3 == 0
}

fn Sliced.compare(self, file: Path) {
  plan = Plan<Assay>.new([:weight, :docking])
  compounds = numbers(@size)
  options = Options { workers: @workers, max_set_aside: @size / @bad }
  start = Clock.monotonic()
  unbroken = plan.screen(compounds, options, (assay, compound) => @passes(assay, compound))
  middle = Clock.monotonic()
  (sliced, _) = screen_in_slices(plan, compounds, options, file, @slice, (assay, compound) => {
    @passes(assay, compound)
  })

  (unbroken_time, sliced_time) = (middle - start, Clock.monotonic() - middle)
  Console.print("{@name}: {unbroken_time.ms()} ms unbroken, {sliced_time.ms()} ms in slices")
  check(indexes(sliced) == indexes(unbroken), "the survivors are the same")
  check(sliced.set_aside == unbroken.set_aside, "the lists are the same")
  check(sliced_time <= unbroken_time * 2, "slices take at most twice as long")
}

// Weight takes 10 microseconds. Docking takes one, or `slowest` for one compound in 997.
fn compare_with_the_best_order(size: Size, slowest: Duration, survivors: Size) {
  rule_sets: List<List<Rule<Assay>>> = [[], [Rule { first: :weight, then: :docking }]]
  times = rule_sets.map(rules => {
    plan = Plan<Assay>.new([:weight, :docking], rules)
    outcome = plan.screen(numbers(size), Options { workers: 4 }, (assay, compound) => {
      if assay != :docking {
        compute(10us)
        return compound % 1000 == 0
      }

      compute(if compound % 997 == 996 { slowest } else { 1us })
      compound % 11 == 0
    })

    check(outcome.survivors.size == survivors, "the survivors are exact")
    outcome.usage.sum(usage => usage.nanos) / 1_000_000
  })

  Console.print("rare calls of {slowest}: {times[0]} ms of testing, and {times[1]} ms with a rule")
  check(times[0] <= 3 * times[1], "testing takes at most three times the best order's time")
}

fn main() {
  compare_with_the_best_order(1_000_000, 300ms, survivors: 91)
  compare_with_the_best_order(3_000_000, 1s, survivors: 273)
  io.with_temp_folder(folder => {
    for screen in Sliced.all { screen.compare("{folder}/{screen.name}") }
  })
}
