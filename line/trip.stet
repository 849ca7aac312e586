// Steers one load of candidates from test to test, while a worker has it.
//
// A quick test gets through a batch in microseconds. Going back to the router each time would have
// the workers queueing for its lock, and the candidates moving from one core's cache to another's.
// So the router sends a copy of its policy along, and the worker carries on by that for a while.

import ./batch { Batch, Sifted }
import ./choices { Choices }
import ./explorer { Explorer, one_test_at_each_place, places_after }
import ./gauge { Tally }
import ./ledger { Quantity, in_cleared, in_parcels, is_kept }
import ./parcel { Parcel, head_count }
import ./policy { Choice, Measurement, Policy }
import ./precedence { Mask, TestId, has }
import ./survivors { Cleared }

// A trip starts no more batches after this long, so that its policy is never far out of date.
const trip_nanos = 5_000_000

// A load that's down to fewer candidates than this, and isn't a full batch, goes back for
// repacking.
const thin_load = 64

pub unique type Trip {
  pub readonly policy: Policy,
  choices: Choices,
  pub readonly batch_size: Size,
  // Whether every candidate has entered the line, so that no fresh ones will follow.
  pub readonly is_closing: Bool,
  // How many candidates set out.
  pub readonly load: Size,
  // Those that have tests left to take.
  pub readonly parcels: List<Parcel>,
  survivors: List<Cleared> = [],
  // This counts those that were set aside too.
  rejected: Size = 0,
  pub readonly measurements: List<Measurement> = [],
  nanos: Int = 0,
} where batch_size >= 1
  claim @choices.are_those_of(@policy)
  claim every parcel in @parcels { parcel.members.size > 0 }
  claim @nanos == @measurements.sum(each => each.tally.nanos)
  claim every parcel in @survivors {
    every test in 0..@policy.scores.size { has(parcel.passed, test) }
  }

// What a worker brings back to the router.
pub unique data Report {
  // The policy that the trip went by, and the choices that it made.
  policy: Policy,
  choices: Choices,
  load: Size,
  rejected: Size,
  survivors: List<Cleared>,
  unfinished: List<Parcel>,
  measurements: List<Measurement>,
}
  where load
    == rejected
      + survivors.sum(parcel => parcel.count)
      + unfinished.sum(parcel => parcel.members.size)

// This leaves out a batch that's being tested.
pub spec fn Trip.amount(self, quantity: Quantity) -> Int {
  in_parcels(quantity, @parcels) + in_cleared(quantity, @survivors)
}

spec fn in_batch(quantity: Quantity, batch: Batch?) -> Int {
  if batch is some(given) { in_parcels(quantity, given.parcels) } else { 0 }
}

pub spec fn Report.amount(self, quantity: Quantity) -> Int {
  in_parcels(quantity, @unfinished) + in_cleared(quantity, @survivors)
}

pub fn Trip.new(
  take policy: Policy,
  take choices: Choices,
  batch_size: Size,
  is_closing: Bool,
  take parcels: List<Parcel>,
) -> Trip {
  require batch_size >= 1
  proved require choices.are_those_of(policy)
  proved require every parcel in parcels { parcel.members.size > 0 }

  Trip {
    policy,
    choices,
    batch_size,
    is_closing,
    load: parcels.sum(parcel => parcel.members.size),
    parcels,
  }
}

// Says that the trip hasn't begun, and that its load is one batch for everyone's best test.
pub spec fn Trip.is_ready(self) -> Bool {
  @measurements.size == 0
    and @parcels.size > 0
    and any test in 0..@policy.gauges.size { is_batch_for(test, @parcels, @policy, @batch_size) }
}

pub spec fn is_batch_for(
  test: TestId,
  parcels: [Parcel],
  policy: Policy,
  batch_size: Size,
) -> Bool {
  test < policy.gauges.size
    and batch_size >= 1
    and head_count(parcels) <= policy.gauges[test].batch_size(batch_size)
    and every parcel in parcels {
      parcel.members.size > 0 and policy.best_test(parcel.passed) == test
    }
}

// Returns none once it's time to go back to the router.
pub fn Trip.next(edit self, edit explorer: Explorer) -> Batch? {
  claim if result is some(batch) { @may_run(batch) }
  claim explorer.exploratory_batches
    == old explorer.exploratory_batches + Int(result?.is_exploratory else false)
  claim explorer.batches == old explorer.batches and explorer.continues(old explorer)
  claim identical(@policy, old @policy) and @measurements == old @measurements
  claim every quantity: Quantity {
    @amount(quantity) == (old self).amount(quantity) - in_batch(quantity, result)
  }

  // No trip comes back without having run a batch.
  claim if (old self).is_ready() { result is not none }

  // A trip starts no batch after 5 ms of testing.
  claim if @measurements.sum(each => each.tally.nanos) >= 5_000_000 { result is none }

  // Until then, a turn to explore is taken as soon as it can be.
  claim if @nanos < trip_nanos and (old self).owes_sample(old explorer) {
    result is some(batch) and batch.is_exploratory
  }

  // However wrong its estimate, a test that has had more than its share of the time gets no sample.
  claim if result is some(batch) and batch.is_exploratory { explorer.is_within_share(batch.test) }
  claim explorer.nanos_spent == old explorer.nanos_spent
    and explorer.nanos_sampled == old explorer.nanos_sampled

  claim if result is some(batch) { @has_cut_no_shred(batch, old @parcels) }

  if @nanos >= trip_nanos { return none }
  @exploratory_batch(edit explorer) else @ordinary_batch()
}

spec fn Trip.may_run(self, batch: Batch) -> Bool {
  1 <= batch.size <= @batch_size and every parcel in batch.parcels {
    @policy.precedence.is_eligible(batch.test, parcel.passed)
      and (batch.is_exploratory or @policy.is_best(batch.test, parcel.passed))
  }
}

// Parcels are never joined again. So this says that if one was cut to make the batch, that has 256
// candidates, or 20 microseconds of work, or as many as its test may have.
spec fn Trip.has_cut_no_shred(self, batch: Batch, before: [Parcel]) -> Bool {
  @parcels.size + batch.parcels.size == before.size
    or (@policy.gauges.get(batch.test) is some(gauge)
      and batch.size >= gauge.candidates_within(20_000.0, min(256, gauge.batch_size(@batch_size))))
}

spec fn Trip.owes_sample(self, explorer: Explorer) -> Bool {
  is_last_chance =
    explorer.waiting.size > 0 and (@is_closing or explorer.waiting.size == explorer.test_count())
  (any test in explorer.waiting { @can_sample(test, explorer, only_fresh: true) })
    or (is_last_chance
      and any test in 0..@policy.gauges.size { @can_sample(test, explorer, only_fresh: false) })
}

spec fn Trip.can_sample(self, test: TestId, explorer: Explorer, only_fresh: Bool) -> Bool {
  opaque

  @policy.gauges.get(test) is some(gauge)
    and explorer.can_afford(test, gauge)
    and any parcel in @parcels {
      @policy.precedence.is_eligible(test, parcel.passed)
        and (not only_fresh or @is_fresh(parcel, test))
    }
}

// Takes back a batch that came from `next`.
pub fn Trip.give_back(edit self, take sifted: Sifted, nanos: Int, edit explorer: Explorer) {
  claim explorer.batches == old explorer.batches + 1 and explorer.continues(old explorer)
  claim explorer.exploratory_batches == old explorer.exploratory_batches
  claim before Explorer.count_batch(_, counted, gauges) {
    counted == nanos and identical(gauges, old @policy.gauges)
  }

  claim identical(@policy, old @policy)

  claim every quantity: Quantity {
    is_kept(
      quantity,
      @amount(quantity),
      (old self).amount(quantity) + in_parcels(quantity, sifted.parcels),
    )
  }

  // A sample's time counts against its own test's share.
  claim explorer.nanos_spent == old explorer.nanos_spent + nanos
  claim every test, sampled in old explorer.nanos_sampled {
    explorer.nanos_sampled.get(test) is some(total)
      and total == sampled + if sifted.is_exploratory and test == sifted.test { nanos } else { 0 }
  }

  // The batch is measured as it was run.
  claim @measurements.size == old @measurements.size + 1
    and (old @measurements).is_prefix_of(@measurements)
  claim @measurements.last() is some(Measurement { test, tally })
    and test == sifted.test
    and tally.tested == sifted.tested
    and tally.rejected == sifted.tested - head_count(sifted.parcels)
    and tally.nanos == nanos

  rejected = sifted.tested - sifted.parcels.sum(parcel => parcel.members.size)
  tally = Tally { tested: sifted.tested, rejected, nanos }
  @measurements.push(Measurement { test: sifted.test, tally })
  @rejected += rejected
  @nanos += nanos
  if sifted.is_exploratory {
    explorer.charge(sifted.test, nanos)
    explorer.judge_sample(sifted.test, tally, @policy.scores[sifted.test])
  }

  explorer.count_batch(nanos, @policy.gauges)
  spec returned = sifted.parcels
  for at, parcel in take sifted.parcels {
    invariant every quantity: Quantity {
      is_kept(
        quantity,
        @amount(quantity),
        (old self).amount(quantity) + in_parcels(quantity, returned[..at]),
      )
    }

    proof if parcel.members.is_empty() { ledger.empty_parcel(parcel) }
    if parcel.members.is_empty() { continue }
    if @policy.best_alone(parcel.passed) is none {
      @survivors.push(Cleared.new(parcel))
    } else {
      @parcels.push(parcel)
    }
  }
}

pub fn Trip.end(take self) -> Report {
  claim result.measurements == @measurements and result.load == @load
  claim every quantity: Quantity { result.amount(quantity) == @amount(quantity) }

  for edit parcel in @parcels { parcel.shrink() }

  // allow(slow-guard): it adds up parcels, and not candidates.
  Report {
    policy: take @policy,
    choices: take @choices,
    load: @load,
    rejected: @rejected,
    survivors: take @survivors,
    unfinished: take @parcels,
    measurements: take @measurements,
  }
}

// Batches the parcels that are bound for the best test that any of them is. So those that are
// behind catch up, and then they all go on together.
fn Trip.ordinary_batch(edit self) -> Batch? {
  claim if result is some(batch) { @may_run(batch) and not batch.is_exploratory }
  claim if result is some(batch) { @parcels.size + batch.parcels.size == old @parcels.size }
  claim every quantity: Quantity {
    @amount(quantity) == (old self).amount(quantity) - in_batch(quantity, result)
  }

  claim if (old self).is_ready() { result is not none }

  test = try next_test(@parcels, @policy, edit @choices)
  full_size = @policy.gauges[test].batch_size(@batch_size)
  left = @parcels.sum(parcel => parcel.members.size)
  takers = count_takers(@parcels, test, @policy, @choices)

  // The router shares out a load that's too much for a slow test, and repacks one that has thinned.
  is_thinned = @measurements.size > 0 and left < min(full_size, thin_load)
  if takers > full_size or is_thinned { return none }

  var batch = Batch.new(test, is_exploratory: false)
  spec given = @parcels
  for at, parcel in take @parcels.take() {
    invariant every quantity: Quantity {
      in_parcels(quantity, @parcels) + in_parcels(quantity, batch.parcels)
        == in_parcels(quantity, given[..at])
    }

    invariant batch.size
      == given[..at].sum(each => if is_bound_for(test, each.passed, @policy, @choices) {
        each.members.size
      } else {
        0
      })

    if is_bound_for(test, parcel.passed, @policy, @choices) {
      batch.add(parcel)
    } else {
      @parcels.push(parcel)
    }
  }

  batch
}

fn next_test(parcels: [Parcel], policy: Policy, edit choices: Choices) -> TestId? {
  proved require choices.are_those_of(policy)

  claim choices.are_those_of(policy)
  claim if result is some(test) {
    every parcel in parcels {
      if is_bound_for(test, parcel.passed, policy, choices) {
        policy.is_best(test, parcel.passed)
      } else {
        policy.best_test(parcel.passed) != test
      }
    }
  }

  claim if result is some(test) {
    any parcel in parcels { policy.best_test(parcel.passed) == test }
  } else {
    every parcel in parcels { policy.best_test(parcel.passed) is none }
  }

  if not policy.looks_ahead() { return policy.best_test_for_any(parcels) }

  var best: Choice? = none
  for at, parcel in parcels {
    invariant if best is some(found) {
      any seen in parcels[..at] { policy.best_test(seen.passed) == found.test }
    } else {
      every seen in parcels[..at] { policy.best_test(seen.passed) is none }
    }

    choice = choices.choose(policy, parcel.passed) else continue
    if best is some(other) and not policy.prefers(choice, other) { continue }
    best = choice
  }

  best?.test
}

// Says whether a parcel's best test is this one, which has to come from `next_test`. Without
// looking ahead, that's the best for every parcel that may take it.
fn is_bound_for(test: TestId, passed: Mask, policy: Policy, choices: Choices) -> Bool {
  policy.precedence.is_eligible(test, passed)
    and (not policy.looks_ahead() or choices.best_test(policy, passed) == test)
}

fn count_takers(parcels: [Parcel], test: TestId, policy: Policy, choices: Choices) -> Int {
  claim result <= head_count(parcels)
  claim every parcel in parcels {
    if is_bound_for(test, parcel.passed, policy, choices) { result >= parcel.members.size }
  }

  parcels.sum(parcel => if is_bound_for(test, parcel.passed, policy, choices) {
    parcel.members.size
  } else {
    0
  })
}

// A test whose turn has come waits for candidates that have only just become eligible for it,
// because another test may remove those that this one would reject. If the turn would be lost that
// way, any eligible candidates will do, and failing those it passes to the next test.
fn Trip.exploratory_batch(edit self, edit explorer: Explorer) -> Batch? {
  claim if result is some(batch) { @may_run(batch) and batch.is_exploratory }
  claim if result is some(batch) { explorer.is_within_share(batch.test) }
  claim if result is some(batch) { @has_cut_no_shred(batch, old @parcels) }
  claim if result is none { identical(self, old self) and not @owes_sample(old explorer) }
  claim explorer.exploratory_batches == old explorer.exploratory_batches + Int(result is not none)
  claim every quantity: Quantity {
    @amount(quantity) == (old self).amount(quantity) - in_batch(quantity, result)
  }

  for turn in 0..explorer.waiting.size {
    invariant identical(self, old self) and identical(explorer, old explorer)
    invariant every test in explorer.waiting[..turn] {
      not @can_sample(test, explorer, only_fresh: true)
    }

    test = explorer.waiting[turn]
    if take @sample(test, explorer, only_fresh: true) is some(batch) {
      explorer.take_turn(turn)
      return batch
    }
  }

  if explorer.waiting.is_empty() or not (@is_closing or explorer.is_backed_up()) { return none }
  for place in 0..@policy.gauges.size {
    invariant identical(self, old self) and identical(explorer, old explorer)
    invariant every test in 0..@policy.gauges.size {
      if @can_sample(test, explorer, only_fresh: false) {
        places_after(explorer.waiting[0], test, @policy.gauges.size) >= place
      }
    }

    proof one_test_at_each_place(explorer.waiting[0], place, @policy.gauges.size)
    test = (explorer.waiting[0] + place) % @policy.gauges.size
    if take @sample(test, explorer, only_fresh: false) is some(batch) {
      explorer.take_turn(0)
      return batch
    }
  }

  none
}

// Returns none if the test has no candidates to draw on, or can't afford any.
fn Trip.sample(edit self, test: TestId, explorer: Explorer, only_fresh: Bool) -> Batch? {
  claim if result is some(batch) { @may_run(batch) and batch.is_exploratory }
  claim if result is some(batch) { explorer.is_within_share(batch.test) }
  claim if result is some(batch) { @has_cut_no_shred(batch, old @parcels) }
  claim if result is none {
    identical(self, old self) and not @can_sample(test, explorer, only_fresh)
  }

  claim every quantity: Quantity {
    @amount(quantity) == (old self).amount(quantity) - in_batch(quantity, result)
  }

  at = try @parcels.find_where(parcel => {
    @policy.precedence.is_eligible(test, parcel.passed)
      and (not only_fresh or @is_fresh(parcel, test))
  })

  gauge = @policy.gauges[test]
  size = explorer.sample_size(test, gauge, gauge.batch_size(@batch_size))
  if size == 0 { return none }

  var batch = Batch.new(test, is_exploratory: true)
  is_split = @parcels[at].members.size > size
  batch.add(if is_split { @parcels[at].split_off(size) } else { @parcels.swap_remove(at) })
  batch
}

// Says whether a parcel has taken no other test in this run since this one's last prerequisite.
fn Trip.is_fresh(self, parcel: Parcel, test: TestId) -> Bool {
  last = parcel.route.last() else return true
  has(@policy.precedence.needs[test], last)
}
