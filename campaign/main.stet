// Times a chemist's campaign: ten collections, each screened by three plans with the default
// options. What it found goes to standard output, which is the same in every run, and the times go
// to standard error.

import parallel
import random
import screening { Outcome, Plan, Rule }

const collections = 10
const compounds_in_a_collection = 20_000_000
const alert_count = 60

// A collection has one or two series, and each test's cost and strictness depend on the series.
data Compound { structure: u64, daltons: F64, log_p: F64, series: Int }

// A test takes `steps` multiplications, of about a nanosecond each when it runs by itself, and
// rejects the compounds that score below `cutoff`.
data Setting { salt: u64, steps: Int, cutoff: u64 }

// Each list has a setting for each of a plan's tests.
data Series { funnel: List<Setting>, panel: List<Setting>, clean_up: List<Setting> }

data Collection { series: List<Series>, compounds: List<Compound> }

type Stage =
  | docking
  | toxicophore
  | pharmacophore
  | scaffold
  | weight
  | greasiness
  | donors
  | acceptors
  | polar_area
  | flexibility
  | rings
  | charge

type Flaw = salt | isotope | valence | mixture

// The steps and the share that's rejected are each drawn from a range.
fn Setting.draw(edit rng: random.Rng, steps: (Int, Int), share: (F64, F64)) -> Setting {
  rejected = share.0 + (share.1 - share.0) * rng.float()
  Setting {
    salt: rng.next(),
    steps: rng.between(steps.0, steps.1),
    cutoff: u64((rejected * 65_536.0).to_int_clamped(0, 65_535)) << 48,
  }
}

fn Series.draw(edit rng: random.Rng) -> Series {
  Series {
    funnel: Stage.all.map(stage => match stage {
      :docking => Setting.draw(edit rng, (6000, 9000), (0.5, 0.7))
      :toxicophore | :pharmacophore | :scaffold => Setting.draw(edit rng, (70, 400), (0.35, 0.65))
      else => Setting.draw(edit rng, (2, 6), (0.1, 0.65))
    }),
    panel: List.filled_by(alert_count, _ => Setting.draw(edit rng, (1, 26), (0.01, 0.07))),
    clean_up: Flaw.all.map(_ => Setting.draw(edit rng, (2, 6), (0.01, 0.04))),
  }
}

fn scramble(seed: u64, steps: Int) -> u64 {
  var state = seed
  for _ in 0..steps { state = (state ^ (state >> 29)) *% 0xbf58_476d_1ce4_e5b9 }
  state
}

// Every other collection shifts to its second series partway through.
fn Collection.new(number: Int, size: Size) -> Collection {
  var rng = random.new(number)
  series = List.filled_by(2, _ => Series.draw(edit rng))
  shift = if number % 2 == 1 { size * rng.between(30, 70) / 100 } else { size }
  seed = rng.next()
  compounds = parallel.filled_by(size, at => {
    structure = scramble(seed +% u64(at), 3)
    Compound {
      structure,
      daltons: 150.0 + F64(structure & 0xffff) / 128.0,
      log_p: F64((structure >> 16) & 0xffff) / 8192.0,
      series: Int(at >= shift),
    }
  })

  Collection { series, compounds }
}

// Stands in for a real calculation.
fn Setting.accepts(self, compound: Compound) -> Bool {
  scramble(compound.structure ^ @salt, @steps) >= @cutoff
}

fn Collection.passes_stage(self, stage: Stage, compound: Compound) -> Bool {
  setting = @series[compound.series].funnel[Int(stage)]
  match stage {
    :weight => compound.daltons >= 150.0 + F64(setting.cutoff >> 48) / 128.0
    :greasiness => compound.log_p < 8.0 - F64(setting.cutoff >> 48) / 8192.0
    else => setting.accepts(compound)
  }
}

// One plan's totals over the campaign.
data Totals {
  survivors: Int = 0,
  checksum: Int = 0,
  routes: Int = 0,
  calls: Int = 0,
  nanos_in_tests: Int = 0,
  screening: Duration = 0s,
  reading: Duration = 0s,
}

// Screens a collection, and then reads every survivor and the whole of its route.
fn Totals.add<Test: Copy + Owned, E>(
  edit self,
  number: fn(Test) -> Int,
  screen: fn() -> Outcome<Test> fails E,
) fails E {
  start = Clock.monotonic()
  outcome = screen()
  screened = Clock.monotonic()

  var checksum = 0
  for survivor in outcome.survivors {
    checksum += survivor.index
    for test in outcome.routes[survivor.route] { checksum += number(test) }
  }

  @screening += screened - start
  @reading += Clock.monotonic() - screened
  @checksum += checksum
  @survivors += outcome.survivors.size
  @routes += outcome.routes.size
  @calls += outcome.usage.sum(usage => usage.tested)
  @nanos_in_tests += outcome.usage.sum(usage => usage.nanos)
}

fn Totals.print(self, name: Str) {
  Console.print("{name}: {@survivors.with_commas()} survivors, checksum {@checksum}")
  Log.line(
    "  screening {@screening.ms()} ms, reading {@reading.ms()} ms, {@calls / 1_000_000} million tests in {@nanos_in_tests / 1_000_000} ms, {@routes} routes"
  )
}

fn run_campaign(size: Size) {
  funnel_plan = Plan.new(Stage.all, [
    Rule { first: :rings, then: :scaffold },
    Rule { first: :weight, then: :polar_area },
    Rule { first: :pharmacophore, then: :docking },
  ])
  panel_plan = Plan.new(List.filled_by(alert_count, alert => alert))
  clean_up_plan = Plan.new(Flaw.all)

  var funnel = Totals {}, panel = Totals {}, clean_up = Totals {}
  for number in 0..collections {
    collection = Collection.new(number, size)
    funnel.add(
      stage => Int(stage),
      () => funnel_plan.screen(collection.compounds, passes: (stage, compound) => {
        collection.passes_stage(stage, compound)
      }),
    )

    panel.add(
      alert => alert,
      () => panel_plan.screen(collection.compounds, passes: (alert, compound) => {
        collection.series[compound.series].panel[alert].accepts(compound)
      }),
    )

    clean_up.add(
      flaw => Int(flaw),
      () => clean_up_plan.screen(collection.compounds, passes: (flaw, compound) => {
        collection.series[compound.series].clean_up[Int(flaw)].accepts(compound)
      }),
    )
  }

  funnel.print("funnel")
  panel.print("panel")
  clean_up.print("clean-up")
}

fn main() { run_campaign(compounds_in_a_collection) }
