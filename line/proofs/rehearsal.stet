// Plays any number of workers on one thread, so that a proof can follow a whole run. A proof can't
// follow the router across its lock, but as the lock lets in one worker at a time, every real run
// is some order of these steps.

import /line/batch { Batch }
import /line/explorer { Explorer }
import /line/failed_call { FailedCall, count_for }
import /line/ledger { Quantity, in_cleared, in_parcels, is_kept }
import /line/parcel { Answer, Parcel }
import /line/precedence { Mask, Precedence, TestId, has, max_tests }
import /line/queue { Queue }
import /line/router { Router }
import /line/running { Job, Worker }
import /line/survivors { Cleared, are_apart }
import /line/trip { Trip }
import /line/verdicts { Verdicts, said_of }
import /line/workers { Results }
import ./sifting

// A candidate is the tests that would reject it and those whose calls would fail, which can stand
// for any answers.
pub data Faults { rejected_by: List<Int> = [], breaks: List<Int> = [] }

// Every failure is allowed, since a run that has one too many just stops there.
pub fn answer(test: Int, candidate: Faults) -> Answer {
  if candidate.breaks.has(test) { none } else { not candidate.rejected_by.has(test) }
}

pub spec fn passes(test: Int, candidate: Faults) -> Bool { answer(test, candidate) == true }

// Says that the call fails, for the test at this position in the plan.
pub spec fn breaks(at: Int, tests: [Int], candidate: Faults) -> Bool {
  tests.get(at) is some(test) and answer(test, candidate) is none
}

// Those of the tests taken that gave a verdict.
pub spec fn answered(taken: [u8], tests: [Int], candidate: Faults) -> [u8] {
  taken.filter(test => not breaks(test, tests, candidate))
}

// Says that the last of the tests taken is one whose call failed.
pub spec fn ends_in_failure(taken: [u8], tests: [Int], candidate: Faults) -> Bool {
  taken.last() is some(last) and breaks(last, tests, candidate)
}

// Either a worker asks for a trip, or one of those that have a trip moves it on. That worker's
// explorer may be in any state.
pub type Step = ask | advance(Size, Explorer)

// What has really happened in this run to the candidate at one position, noted outside the line.
pub data Witness {
  position: Int,
  // The tests that it passed in earlier runs, or none if it isn't to enter the line.
  carried: Mask?,
  // The test that its mark names, if a mark keeps it out of the line.
  marked_at: u8? = none,
  taken: List<u8> = [],
  // Whether it has been rejected or set aside.
  is_dropped: Bool = false,
}

pub spec fn Witness.is_in(self) -> Bool { @carried is not none and not @is_dropped }

pub unique type Rehearsal {
  pub readonly tests: List<Int>,
  pub readonly candidates: List<Faults>,
  pub readonly router: Router,
  pub readonly witness: Witness,
  pub readonly is_recording: Bool,
  trips: List<Trip> = [],
  // All of the workers' together. Real ones keep their own until a trip ends.
  pub readonly failed_calls: List<FailedCall> = [],
  pub readonly batches_run: Size = 0,
  pub readonly trips_ended: Size = 0,
}
  claim every method { @has_settings_of(old self) }

// Says that it's the same run, with the same witness.
pub spec fn Rehearsal.has_settings_of(self, other: Rehearsal) -> Bool {
  @tests == other.tests
    and identical(@candidates, other.candidates)
    and @is_recording == other.is_recording
    and @witness.position == other.witness.position
    and @witness.carried == other.witness.carried
    and @witness.marked_at == other.witness.marked_at
    and @router.has_settings_of(other.router)
}

// Says that no test is taken twice, before its prerequisites, or after one that wasn't passed. The
// candidate passed those in `carried` before it took any of these.
pub spec fn is_fair(
  taken: [u8],
  carried: Mask,
  needs: [Mask],
  tests: [Int],
  candidate: Faults,
) -> Bool {
  every at, test in taken {
    test < min(needs.size, max_tests)
      and not has(carried, test)
      and (every earlier in taken[..at] {
        earlier != test and earlier < tests.size and passes(tests[earlier], candidate)
      })
      and every first in 0..max_tests {
        if has(needs[test], first) { has(carried, first) or taken[..at].has(u8(first)) }
      }
  }
}

// Holds between steps.
pub spec fn Rehearsal.is_sound(self) -> Bool {
  @is_in_step()
    and @is_witness_true()
    and @is_ledger_true([])
    and @is_list_true()
    and @trips_ended + @trips_begun() <= @batches_run
    and every trip in @trips { trip.is_ready() or trip.measurements.size > 0 }
}

spec fn Rehearsal.trips_begun(self) -> Int { @trips.sum(trip => Int(trip.measurements.size > 0)) }

// Says that the trips are those that the router is waiting for.
spec fn Rehearsal.is_in_step(self) -> Bool {
  @router.is_balanced()
    and @router.policy.scores.size == @tests.size
    and @router.with_workers == @trips.sum(trip => trip.load)
    and every trip in @trips {
      trip.load > 0 and identical(trip.policy.precedence, @router.policy.precedence)
    }
}

pub spec fn Rehearsal.is_witness_true(self) -> Bool {
  carried = @witness.carried else return @witness.taken == []
  candidate = @candidates.get(@witness.position) else return false
  is_fair(@witness.taken, carried, @router.policy.precedence.needs, @tests, candidate)
    and @witness.is_dropped
      == any test in @witness.taken { test < @tests.size and not passes(@tests[test], candidate) }
}

// Says that the line has a failed call for the witness just if its last was one, and has no other.
pub spec fn Rehearsal.is_list_true(self) -> Bool {
  has_just(
    @failed_calls,
    @witness.position,
    if @is_set_aside() { @witness.taken.last() } else { none },
  )
}

// Says that the only call for this candidate is of this test, or that there's none.
pub spec fn has_just(calls: [FailedCall], position: Int, test: u8?) -> Bool {
  count_for(position, calls) == Int(test is not none) and every call in calls {
    if call.index == position { test == u8(call.test) }
  }
}

// The test whose call failed for the witness, in this run or in the one that marked it.
pub spec fn Rehearsal.failed_test(self) -> u8? {
  if @is_set_aside() { @witness.taken.last() } else { @witness.marked_at }
}

pub spec fn Rehearsal.is_set_aside(self) -> Bool {
  @candidates.get(@witness.position) is some(candidate)
    and ends_in_failure(@witness.taken, @tests, candidate)
}

spec fn Rehearsal.amount(self, quantity: Quantity) -> Int {
  opaque

  claim result >= 0

  @router.amount(quantity) + @trips.sum(trip => trip.amount(quantity))
}

// Says that the line agrees with the witness. `tested` is the parcels of a batch that's being run.
spec fn Rehearsal.is_ledger_true(self, tested: [Parcel]) -> Bool {
  @has_no_overlap(tested) and @has_witness(tested) and @is_within_work(tested)
}

spec fn Rehearsal.total(self, quantity: Quantity, tested: [Parcel]) -> Int {
  @amount(quantity) + in_parcels(quantity, tested)
}

// A backlog's parcels may overlap, but then the survivors are listed from the record.
spec fn Rehearsal.has_no_overlap(self, tested: [Parcel]) -> Bool {
  @router.has_backlog() or every position: Int { @total(:covering(position), tested) <= 1 }
}

spec fn Rehearsal.has_witness(self, tested: [Parcel]) -> Bool {
  is_in = @witness.is_in()
  @total(:holding(@witness.position), tested) == Int(is_in) and every mask: Mask {
    every route: List<u8> {
      @total(:off_route(@witness.position, mask, route), tested)
        == Int(is_in and (@witness.carried != mask or route != @witness.taken))
    }
  }
}

spec fn Rehearsal.is_within_work(self, tested: [Parcel]) -> Bool {
  @tests.size <= max_tests
    and @batches_run + @total(:tests_left(@tests.size), tested) <= @candidates.size * @tests.size
}

pub fn Rehearsal.new(
  take router: Router,
  tests: [Int],
  candidates: [Faults],
  position: Int,
) -> Rehearsal {
  proved require router.is_new(candidates.size, none) and router.policy.scores.size == tests.size

  claim result.is_sound()

  witness = Witness { position, carried: if 0 <= position < candidates.size { 0 } else { none } }

  Rehearsal { tests: copy tests, candidates: copy candidates, router, witness, is_recording: false }
}

pub fn Rehearsal.carrying_on(
  take router: Router,
  backlog: Queue,
  tests: [Int],
  candidates: [Faults],
  take witness: Witness,
) -> Rehearsal {
  proved require router.is_new(backlog.size, backlog) and router.policy.scores.size == tests.size
  proved require backlog.size <= candidates.size
    and backlog.brings_in(witness.position, witness.carried)
  proved require witness.carried is none or 0 <= witness.position < candidates.size
  proved require witness.taken == [] and not witness.is_dropped

  claim result.is_sound()

  proof queue.work_is_bounded(backlog, tests.size)
  Rehearsal { tests: copy tests, candidates: copy candidates, router, witness, is_recording: true }
}

// Each test that has given the witness a verdict, and whether it passed.
pub spec fn Rehearsal.said(self) -> [(TestId, Bool)] {
  candidate = @candidates.get(@witness.position) else return []
  answered(@witness.taken, @tests, candidate).map(
    test => (
      TestId(test % max_tests),
      running.is_passed(test, @witness.position, @tests, @candidates, answer),
    )
  )
}

// What `workers.run` would return, apart from the explorers.
pub fn Rehearsal.results(self) -> Results {
  Results { router: @router, explorers: [], failed_calls: @failed_calls }
}

pub type Progress = going | finished | deadlocked

pub fn Rehearsal.ask(edit self) -> Progress {
  proved require @is_sound()

  claim @is_sound() and result is not :deadlocked
  claim if result is :finished { @has_only_survivors() }
  claim if result is :going { @trips.size > 0 }

  match take @router.next() {
    :run(trip) => {
      @trips.push(trip)
      prove every quantity: Quantity { @amount(quantity) == (old self).amount(quantity) }
      :going
    }
    :wait => if @trips.is_empty() { :deadlocked } else { :going }
    :finished => :finished
  }
}

pub spec fn Rehearsal.has_only_survivors(self) -> Bool {
  @trips.size == 0
    and every quantity: Quantity { @amount(quantity) == in_cleared(quantity, @router.survivors) }
}

// Runs a trip's next batch, or else gives it back to the router. Returns any verdicts to keep.
pub fn Rehearsal.advance(edit self, at: Size, take explorer: Explorer) -> List<Verdicts> {
  proved require @is_sound()

  claim @is_sound()
  claim @batches_run + @trips_ended
    == old @batches_run + old @trips_ended + Int(at < old @trips.size)
  claim if @is_recording {
    @said() == (old self).said() + said_of(result, @witness.position)
  }

  if at >= @trips.size { return [] }
  if take @trips[at].next(edit explorer) is some(batch) {
    prove every quantity: Quantity {
      @total(quantity, batch.parcels) == (old self).amount(quantity)
    }

    @run(at, batch, explorer)
  } else {
    @router.give_back(@trips.remove(at).end())
    @trips_ended += 1
    prove every quantity: Quantity { @amount(quantity) == (old self).amount(quantity) }
    []
  }
}

fn Rehearsal.run(
  edit self,
  at: Size,
  take batch: Batch,
  take explorer: Explorer,
) -> List<Verdicts> {
  proved require at < @trips.size and batch.size > 0
  proved require @is_in_step() and @is_witness_true() and @is_ledger_true(batch.parcels)
  proved require @is_list_true()
  proved require every parcel in batch.parcels {
    @router.policy.precedence.is_eligible(batch.test, parcel.passed)
  }

  claim @is_in_step()
  claim @is_witness_true()
  claim @is_ledger_true([])
  claim @is_list_true()
  claim @batches_run == old @batches_run + 1 and @trips_begun() <= (old self).trips_begun() + 1
  claim @trips.size == old @trips.size and @trips[at].measurements.size > 0
  claim every other, trip in @trips { other == at or identical(trip, (old @trips)[other]) }
  claim if @is_recording {
    @said() == (old self).said() + said_of(result, @witness.position)
  }

  (test, position) = (batch.test, @witness.position)
  is_present = includes(batch.parcels, position)
  spec (before, taken) = (batch.parcels, @witness.taken)
  spec carried = @witness.carried else 0
  prove before.size > 0 and test < @tests.size
  prove @total(:off_route(position, carried, taken), before) == 0

  var worker = Worker { explorer, is_recording: @is_recording, failed_calls: @failed_calls.take() }

  job = Job { tests: @tests, candidates: @candidates }
  (given, after, set_aside) = running.run_batch(edit worker, batch, edit @trips[at], job, answer)
  @failed_calls = take worker.failed_calls
  @batches_run += 1
  verdict = @candidates.get(position) is some(candidate) and answer(@tests[test], candidate) == true
  if is_present {
    @witness.taken.push(u8(test))
    @witness.is_dropped = not verdict
  }

  prove every quantity: Quantity {
    is_kept(quantity, @amount(quantity), (old self).total(quantity, after))
  }

  proof sifting.stretches_stay(after, before, test)
  proof sifting.tests_left_fall(after, before, test, @tests.size)
  proof sifting.candidate_is_sifted(after, before, test, position, carried, taken, verdict)
  prove if is_present { (old @witness).is_in() }
  proof if is_present {
    fair_to_take(
      test,
      before,
      taken,
      carried,
      @router.policy.precedence,
      @tests,
      @candidates[position],
    )
  }

  proof if given is some(noted) {
    sifting.candidate_is_noted(noted, after, before, test, set_aside, position, verdict)
  }

  given else []
}

proof fn fair_to_take(
  test: TestId,
  parcels: [Parcel],
  taken: [u8],
  carried: Mask,
  precedence: Precedence,
  tests: [Int],
  candidate: Faults,
) {
  require is_fair(taken, carried, precedence.needs, tests, candidate)
  require every earlier in taken { earlier < tests.size and passes(tests[earlier], candidate) }
  require any parcel in parcels {
    parcel.carried == carried
      and parcel.route == taken
      and precedence.is_eligible(test, parcel.passed)
  }

  claim is_fair(taken + [u8(test)], carried, precedence.needs, tests, candidate)
}

fn includes(parcels: [Parcel], position: Int) -> Bool {
  claim result == any parcel in parcels { parcel.holds(position) }

  parcels.any(parcel => parcel.members.any(member => parcel.origin + member == position))
}

// At the end, the witness is among the survivors just if it entered the line, and would pass
// every test that it had left.
pub proof fn at_the_end(line: Rehearsal) {
  require line.is_sound(), line.has_only_survivors()

  spec witness = line.witness
  spec cleared = line.router.survivors

  claim line.router.has_backlog() or are_apart(cleared)
  claim every parcel in cleared {
    if parcel.source.holds(witness.position) { parcel.source.route == witness.taken }
  }

  claim (any parcel in cleared { parcel.source.holds(witness.position) })
    == (witness.carried is some(carried)
      and line.candidates.get(witness.position) is some(candidate)
      and every at, test in line.tests { has(carried, at) or passes(test, candidate) })

  claim if witness.carried is some(carried) and not witness.is_dropped {
    every test in 0..line.tests.size { has(carried, test) or witness.taken.has(u8(test)) }
  }

  parcels = cleared.map(parcel => parcel.source)
  if not line.router.has_backlog() { no_overlap(cleared, parcels) }

  sifting.parts_of_total(:holding(witness.position), parcels)
  sifting.parts_of_total(
    :off_route(witness.position, witness.carried else 0, witness.taken),
    parcels,
  )
  prove line.total(:off_route(witness.position, witness.carried else 0, witness.taken), []) == 0
  if parcels.first_where(parcel => parcel.holds(witness.position)) is some(found) {
    prove found.route == witness.taken and found.carried == witness.carried and witness.is_in()
    prove every test in 0..line.tests.size {
      has(found.passed, test) and (has(found.carried, test) or witness.taken.has(u8(test)))
    }
  } else {
    sifting.absent(parcels, witness.position)
  }
}

proof fn no_overlap(cleared: [Cleared], parcels: [Parcel]) {
  require parcels.size == cleared.size
    and every at, parcel in cleared { identical(parcels[at], parcel.source) }
  require every position: Int { in_parcels(:covering(position), parcels) <= 1 }

  claim are_apart(cleared)

  // If two stretches overlapped, one of them would have the other's start.
  prove every a in 0..parcels.size {
    every b in 0..parcels.size {
      a == b or not parcels[b].stretch.has(parcels[a].stretch.start)
    }
  } by {
    sifting.parts_of_total(:covering(parcels[a].stretch.start), parcels)
  }
}
