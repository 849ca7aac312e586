// Measures what a record of 12 tests costs, in time and in bytes.

import screening { Options, Outcome, Plan, Record }

pub data Costs {
  plain_run: Duration,
  recorded_run: Duration,
  saving: Duration,
  reading: Duration,
  one_more_test: Duration,
  forgetting: Duration,
  saved_bytes: Int,
}

data WrongSurvivors {}

// Each test rejects `percent` of the candidates, and takes `steps` multiplications.
pub data Panel { percent: Int, steps: Int }

fn Panel.passes(self, test: Int, candidate: u32) -> Bool {
  var state = (u64(candidate) ^ (u64(test) << 40)) *% 0x9e37_79b9_7f4a_7c15
  for _ in 0..@steps { state = (state ^ (state >> 29)) *% 0xbf58_476d_1ce4_e5b9 }
  Int(state.mul_high(100)) >= @percent
}

fn plan_of(test_count: Size) -> Plan<Int> { Plan.new(List.filled_by(test_count, test => test)) }

fn Panel.screen(
  self,
  test_count: Size,
  candidates: [u32],
  edit record: Record,
  options: Options,
) -> Outcome<Int> {
  plan_of(test_count).screen_with_record(
    candidates,
    edit record,
    options,
    test => "test {test}",
    (test, candidate) => @passes(test, candidate),
  )
}

fn checksum(outcome: Outcome<Int>) -> Int { outcome.survivors.sum(survivor => survivor.index) }

fn timed<T: Owned, E>(work: fn() -> T fails E) -> (T, Duration) fails E {
  start = Clock.monotonic()
  result = work()
  (result, Clock.monotonic() - start)
}

// Fails if the record changes the survivors.
pub fn Panel.costs(self, size: Size, options: Options) -> Costs {
  candidates = List.filled_by(size, n => u32(n))
  (expected, plain_run) = timed(() => {
    checksum(plan_of(12).screen(candidates, options, (test, candidate) => @passes(test, candidate)))
  })

  var first = Record.new(size)
  (found, recorded_run) = timed(() => checksum(@screen(12, candidates, edit first, options)))
  (saved, saving) = timed(() => first.to_bytes())
  (read_back, reading) = timed(() => Record.from_bytes(saved))

  var record = read_back
  (_, one_more_test) = timed(() => checksum(@screen(13, candidates, edit record, options)))
  (_, forgetting) = timed(() => record.forget("test 3"))
  if found != expected or checksum(@screen(12, candidates, edit record, options)) != expected {
    fail WrongSurvivors {}
  }

  Costs {
    plain_run,
    recorded_run,
    saving,
    reading,
    one_more_test,
    forgetting,
    saved_bytes: saved.size,
  }
}

fn main() {
  size = 20_000_000
  for percent in [0, 5, 40] {
    for workers in [1, 4] {
      costs = Panel { percent, steps: 2 }.costs(size, Options { workers })
      bytes = (F64(costs.saved_bytes) / F64(size)).to_fixed(2)
      Console.print(
        "rejecting {percent}% each, {workers.with_noun("worker", "workers")}: {bytes} bytes a candidate"
      )
      Console.print("  run {costs.plain_run.ms()} ms, with a record {costs.recorded_run.ms()} ms")
      Console.print("  saving {costs.saving.ms()} ms, reading {costs.reading.ms()} ms")
      Console.print(
        "  a 13th test {costs.one_more_test.ms()} ms, forgetting {costs.forgetting.ms()} ms"
      )
    }
  }
}
