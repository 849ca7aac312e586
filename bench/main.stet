// Times the line on millions of candidates, beside a plain loop on one core that's given the best
// fixed order. It fails if the two ever find different survivors.

import screening { Options, Outcome, Plan }

// A test that takes `steps` multiplications, and rejects `rejects` candidates in a thousand.
data Assay { salt: u64, steps: Int, rejects: Int }

// `assays` has each test's steps and rejects.
data Workload { name: Text, candidates: Size, assays: List<(Int, Int)> }

data WrongSurvivors { workload: Text }

fn workloads() -> List<Workload> {
  [
    Workload {
      name: "mixed costs",
      candidates: 10_000_000,
      assays: [(2000, 900), (4, 5), (300, 500), (20, 600), (60, 800)],
    },
    Workload {
      name: "tiny tests",
      candidates: 20_000_000,
      assays: [(1, 100), (1, 500), (1, 900), (1, 700)],
    },
    Workload {
      name: "one very slow test",
      candidates: 10_000_000,
      assays: [(2_000_000, 500), (4, 999), (4, 990)],
    },
    Workload {
      name: "64 lenient tests",
      candidates: 2_000_000,
      assays: List.filled_by(64, n => (1 + n * 7 % 16, 10 + n)),
    },
    Workload {
      name: "everyone survives",
      candidates: 10_000_000,
      assays: [(4, 0), (4, 0), (4, 0)],
    },
  ]
}

fn passes(assay: Assay, candidate: u64) -> Bool {
  var state = (candidate ^ assay.salt) *% 0x9e37_79b9_7f4a_7c15
  for _ in 0..assay.steps { state = (state ^ (state >> 29)) *% 0xbf58_476d_1ce4_e5b9 }
  Int(state.mul_high(1000)) >= assay.rejects
}

fn plain_survivors(assays: [Assay], candidates: [u64]) -> List<Int> {
  var survivors = List<Int>()
  for index, candidate in candidates {
    if assays.all(assay => passes(assay, candidate)) { survivors.push(index) }
  }

  survivors
}

// Returns the steps that were taken, as a multiple of the plain loop's expected number.
fn work_ratio(outcome: Outcome<Assay>, best_order: [Assay], candidates: Size) -> F64 {
  var left = F64(candidates), least = 0.0
  for assay in best_order {
    least += left * F64(assay.steps)
    left *= 1.0 - F64(assay.rejects) / 1000.0
  }

  F64(outcome.usage.sum(usage => usage.tested * usage.test.steps)) / least
}

fn timed<T: Owned, E>(work: fn() -> T fails E) -> (T, Text) fails E {
  start = Clock.monotonic()
  result = work()
  (result, "{(Clock.monotonic() - start).ms()} ms")
}

fn compare(workload: Workload) {
  candidates = List.filled_by(workload.candidates, n => u64(n) *% 0x2545_f491_4f6c_dd1d)
  assays = List.filled_by(workload.assays.size, at => {
    (steps, rejects) = workload.assays[at]
    Assay { salt: u64(at) *% 0xd6e8_feb8_6659_fd93, steps, rejects }
  })

  best_order = assays.sorted_by(assay => F64(assay.steps) / F64(assay.rejects))
  (expected, plain_time) = timed(() => plain_survivors(best_order, candidates))
  Console.print(
    "{workload.name}, {candidates.size.with_commas()} candidates: plain loop {plain_time}"
  )

  plan = Plan.new(assays)
  for workers in [1, 4] {
    (outcome, time) = timed(() => plan.screen(candidates, Options { workers }, passes))
    if outcome.survivors.map(survivor => survivor.index) != expected {
      fail WrongSurvivors { workload: workload.name }
    }

    testing = outcome.usage.sum(usage => usage.nanos) / 1_000_000
    work = work_ratio(outcome, best_order, candidates.size).to_fixed(2)
    Console.print(
      "  {workers.with_noun("worker", "workers")}: {time}, with {testing} ms in tests, {work} times the least work, {outcome.batches} batches"
    )
  }
}

fn main() {
  for workload in workloads() { compare(workload) }
}
