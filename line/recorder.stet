// Where a run's verdicts and marks go. A run is recorded just if its provider of this port is on.

import ./failed_call { FailedCall }
import ./verdicts { Verdicts }

pub port Recorder {
  is_on() -> Bool

  // Is given each batch's verdicts before its worker starts another.
  keep(batch: [Verdicts])

  // Is given the run's failed calls, if a cancel or a deadline stops it.
  mark(calls: [FailedCall])
}

pub data NoRecord {}

pub NoRecord is Recorder {
  fn is_on(self) -> Bool { false }

  fn keep(self, _batch: [Verdicts]) {}

  fn mark(self, _calls: [FailedCall]) {}
}
