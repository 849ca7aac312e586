// What one worker does with a batch. This takes no lock, so proved.stet can run it too.

import clock { FineClock }
import ./batch { Batch, all_follow }
import ./explorer { Explorer }
import ./failed_call { FailedCall }
import ./ledger { Quantity, in_parcels, is_kept }
import ./parcel { Answer, Parcel }
import ./trip { Trip }
import ./verdicts { Verdicts, are_verdicts_of }

// What a run screens. The line only knows these by their positions.
pub data Job<Test, Candidate> { tests: [Test], candidates: [Candidate] }

// What a worker keeps from one batch to the next.
pub data Worker {
  explorer: Explorer,
  // Whether it works out each batch's verdicts, which costs a copy of the batch.
  is_recording: Bool,
  scratch: List<u16> = [],
  // The calls whose candidates it has set aside on this trip, even in a batch that then failed.
  failed_calls: List<FailedCall> = [],
}

// Gives a batch its test, and hands what's left back to its trip. Returns its verdicts if the
// worker is recording, and shows proofs what was left and who was set aside.
pub fn run_batch<Test, Candidate, E: Copy>(
  edit worker: Worker,
  take batch: Batch,
  edit trip: Trip,
  job: Job<Test, Candidate>,
  passes: concurrent fn(Test, Candidate) -> Answer fails E,
) -> (List<Verdicts>?, ProofOnly<List<Parcel>>, ProofOnly<Set<Int>>) fails E {
  claim if succeeds { all_follow(result.1, batch.parcels, batch.test) }
  claim if succeeds {
    result.1.size == batch.parcels.size and every at, parcel in batch.parcels {
      every member in parcel.members {
        result.1[at].members.has(member)
          == is_passed(batch.test, parcel.origin + member, job.tests, job.candidates, passes)
      }
    }
  }

  claim if succeeds {
    every quantity: Quantity {
      is_kept(
        quantity,
        trip.amount(quantity),
        (old trip).amount(quantity) + in_parcels(quantity, result.1),
      )
    }
  }

  claim if succeeds {
    every position: Int {
      result.2.has(position)
        == ((any parcel in batch.parcels { parcel.holds(position) })
          and is_set_aside(batch.test, position, job.tests, job.candidates, passes))
    }
  }

  claim if succeeds {
    failed_call.has_added(worker.failed_calls, old worker.failed_calls, batch.test, result.2)
  }

  claim if succeeds { (result.0 is not none) == worker.is_recording }
  claim if succeeds and result.0 is some(verdicts) {
    are_verdicts_of(verdicts, batch.test, batch.parcels, result.1, result.2)
  }

  claim if succeeds { trip.measurements.size == old trip.measurements.size + 1 }
  claim if succeeds {
    worker.explorer.batches == old worker.explorer.batches + 1
      and worker.explorer.continues(old worker.explorer)
  }

  claim (old worker.failed_calls).is_prefix_of(worker.failed_calls)
  claim worker.is_recording == old worker.is_recording
  claim trip.load == old trip.load and identical(trip.policy, old trip.policy)

  // The trip is told the time between a reading of the clock before the test, and one after it.
  claim before Batch.sift(_, _, _, _, _) { FineClock.nanos.calls.size == 1 } except [passes]
  claim before Trip.give_back(_, _, nanos, _) {
    FineClock.nanos.calls.size == 2
      and FineClock.nanos.calls[0].result is some(began)
      and FineClock.nanos.calls[1].result is some(ended)
      and nanos == ended - began
      and after Batch.sift returned _ { FineClock.nanos called }
  } except [passes]

  test_id = batch.test
  test = job.tests[test_id]
  var set_aside = Set<Int>()
  tested: List<Parcel>? = if worker.is_recording { batch.parcels } else { none }
  start = FineClock.nanos()
  sifted = batch.sift(job.candidates, edit worker.scratch, edit set_aside, candidate => {
    passes(test, candidate)
  }) catch failure {
    failed_call.add_all(edit worker.failed_calls, test_id, set_aside)
    fail failure
  }

  nanos = FineClock.nanos() - start
  failed_call.add_all(edit worker.failed_calls, test_id, set_aside)
  verdicts = tested.map(before => {
    List.filled_by(
      before.size,
      at => Verdicts.new(sifted.test, before[at], sifted.parcels[at], set_aside),
    )
  })

  spec left = sifted.parcels
  trip.give_back(sifted, nanos, edit worker.explorer)
  (verdicts, proof_only(left), proof_only(set_aside))
}

// Says that the candidate at this position passes the test at that one.
pub spec fn is_passed<Test, Candidate, E>(
  test: Int,
  position: Int,
  tests: [Test],
  candidates: [Candidate],
  passes: fn(Test, Candidate) -> Answer fails E,
) -> Bool {
  0 <= test < tests.size
    and 0 <= position < candidates.size
    and (passes(tests[test], candidates[position]) catch _ { none }) == true
}

// Says that it gets no answer from that test.
pub spec fn is_set_aside<Test, Candidate, E>(
  test: Int,
  position: Int,
  tests: [Test],
  candidates: [Candidate],
  passes: fn(Test, Candidate) -> Answer fails E,
) -> Bool {
  0 <= test < tests.size
    and 0 <= position < candidates.size
    and (passes(tests[test], candidates[position]) catch _ { false }) is none
}
