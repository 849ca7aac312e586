// Lends a record to the workers of a run.

part of screening

import ../line/verdicts { Verdicts }
import ../record/roster { Roster }

// Checks that a run fits the record, and returns its roster.
internal fn enroll(edit record: Record, names: [Text], candidate_count: Size) -> Roster
    fails RecordError {
  // A run is only refused for a fault that it has, and the record is then unchanged.
  claim fails == (candidate_count != old record.size or not records.are_distinct(names))
  claim if fails { identical(record, old record) }

  claim if succeeds {
    record.size == candidate_count and record.has_roster(result, names)
  }

  claim if (old record).is_sound() {
    record.is_sound() and every index: Int { record.told(index) == (old record).told(index) }
  }

  claim every index: Int {
    every name: Text {
      record.is_marked(index, name) == (old record).is_marked(index, name)
    }
  }

  if candidate_count != record.size { fail :wrong_size(candidate_count, record.size) }
  for at, name in names {
    if names[..at].has(name) { fail :repeated_name(name) }
  }

  record.enroll(names)
}

// What a run needs in order to add to its record.
type Recording {
  roster: Roster,
  // Those of the plan's tests.
  names: List<Text>,
  // The calls of the marks that the run heeds, which it leaves again if it's stopped.
  heeded: List<FailedCall>,
}

// Runs the workers, who add to the record. The caller has it back however they end.
fn Recording.run<Test, Candidate, E: Copy>(
  take self,
  edit record: Record,
  take router: Router,
  crew: Crew,
  job: Job<Test, Candidate>,
  passes: concurrent fn(Test, Candidate) -> Bool fails E,
) -> Results fails E | tasks.CancelReason {
  proved require router.is_balanced()

  var shared = SharedRecord { record: replace(edit record, Record.new(0)), recording: self }
  results = with Recorder = edit shared { workers.run(router, crew, job, passes) } catch failure {
    record = take shared.record
    fail failure
  }

  record = take shared.record
  results
}

// The record has a lock of its own, so that adding to it doesn't hold up the router.
locked type SharedRecord { record: Record, recording: Recording }

SharedRecord is Recorder {
  fn is_on(self) -> Bool { true }

  fn keep(edit self, batch: [Verdicts]) { @record.keep(@recording.roster, batch) }

  fn mark(edit self, calls: [FailedCall]) {
    @record.add_marks(@recording.names, @recording.heeded)
    @record.add_marks(@recording.names, calls)
  }
}
