// Simulated time for the tests that a run is given.

import clock { FineClock }
import tasks

pub port Lab {
  spend(nanos: Int)
}

// A clock that only moves by what the tests say that they cost, so that a run's timings are exact
// and repeatable. Provide it by `with Lab, FineClock = FakeLab {}`. `nanos_to_read` is how long
// each reading of the clock takes.
pub locked data FakeLab { now: Int = 0, nanos_to_read: Int = 0 }

pub FakeLab is Lab {
  fn spend(edit self, nanos: Int) { @now += nanos }
}

pub FakeLab is FineClock {
  fn nanos(edit self) -> Int {
    @now += @nanos_to_read
    @now
  }
}

// Takes this long whatever happens, as a call that only computes does.
pub fn compute(time: Duration) { _ = tasks.uncanceled(forever, () => tasks.sleep(time)) }
