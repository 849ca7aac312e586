// Screens two collections of made-up plant compounds with the same plan. Each is best screened in
// a different order, which the line finds by itself.

import random
import screening { Outcome, Plan, Rule }

const compounds_in_a_collection = 2_000_000

type Assay = docking | toxicity | shape | solubility | weight

data Compound { daltons: Int, log_p: F64, atoms: Int, structure: u64 }

fn passes(assay: Assay, compound: Compound) -> Bool {
  match assay {
    :docking => simulated_score(compound.structure, 100 * compound.atoms) < 20
    :toxicity => simulated_score(compound.structure +% 1, 2 * compound.atoms) < 30
    :shape => simulated_score(compound.structure +% 2, 60) < 10
    :solubility => compound.log_p < 5.0
    :weight => compound.daltons < 500
  }
}

// Stands in for a real calculation. It returns 0 to 99, after work that grows with `steps`.
fn simulated_score(structure: u64, steps: Int) -> Int {
  var state = structure
  for _ in 0..steps { state = (state ^ (state >> 29)) *% 0xbf58_476d_1ce4_e5b9 }
  Int((state >> 32) % 100)
}

fn collection(size: Size, usual_atoms: Int, usual_log_p: F64) -> List<Compound> {
  var rng = random.new(1)
  List.filled_by(size, _ => {
    atoms = rng.between(usual_atoms / 2, usual_atoms * 3 / 2)
    Compound {
      daltons: 14 * atoms,
      log_p: usual_log_p + rng.normal(),
      atoms,
      structure: rng.next(),
    }
  })
}

fn names(order: [Assay]) -> Text { order.map(assay => assay.name).join(" > ") }

fn print_outcome(title: Str, outcome: Outcome<Assay>) {
  Console.print("{title}: {outcome.survivors.size.with_commas()} survivors")
  for usage in outcome.usage {
    tested = usage.tested.with_commas().pad_start(9)
    rejected = usage.rejected.with_commas().pad_start(9)
    millis = (F64(usage.nanos) / 1e6).to_fixed(1).pad_start(6)
    Console.print("  {usage.test.name.pad_end(10)} {tested} tested {rejected} rejected {millis} ms")
  }

  if outcome.survivors.first() is some(first) {
    Console.print("  Compound {first.index} took {names(outcome.routes[first.route])}")
  }

  for entry in outcome.history.last_items(3) {
    Console.print(
      "  After {entry.decided.with_commas()}, the router preferred {names(entry.order)}"
    )
  }
}

fn screen_both(size: Size) {
  // Docking only makes sense for a compound that has the right shape.
  plan = Plan.new(Assay.all, [Rule { first: :shape, then: :docking }])

  print_outcome("Small, oily terpenes", plan.screen(collection(size, 16, 6.0), passes: passes))
  print_outcome("Large, soluble saponins", plan.screen(collection(size, 60, 2.0), passes: passes))
}

fn main() { screen_both(compounds_in_a_collection) }
