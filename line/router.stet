// Steers candidates among the tests' queues. It has no threads and no clock: workers ask it for a
// batch, take that on a trip through one test or more, and give back what's left with their
// timings.
//
// A line whose stages feed each other deadlocks when each waits for room in the next one's queue.
// So here the queues share one capacity, and a candidate holds its place in that from when it's
// admitted until it's rejected or survives. A batch that comes back always has room.

import ./choices { Choices }
import ./history { History }
import ./ledger { Quantity, in_cleared, in_parcel, in_parcels, in_untested }
import ./parcel { Parcel, Stretch, max_span }
import ./policy { Policy, has_recorded }
import ./precedence { Precedence, TestId, has }
import ./queue { Queue }
import ./survivors { Cleared }
import ./trip { Report, Trip, is_batch_for }

pub data Limits {
  // The most candidates in a batch.
  batch_size: Size,
  // The most candidates in all of the queues and the workers' batches together.
  capacity: Size,
} where 1 <= batch_size <= capacity

// What a worker should do. It's only told to wait while another worker has a batch.
pub type Turn = run(Trip) | wait | finished

pub type Router {
  pub readonly limits: Limits,
  pub readonly policy: Policy,
  choices: Choices,
  pub readonly history: History,
  // How many candidates this run has to decide, and how many of them have entered the line.
  pub readonly candidate_count: Size,
  admitted: Size = 0,
  // Those who carry on from a record, and have yet to enter. With no record, the whole collection
  // enters in order.
  backlog: Queue?,
  queues: List<Queue>,
  // How many candidates are on trips that haven't come back.
  pub readonly with_workers: Size = 0,
  // How many candidates have been rejected or have survived.
  decided: Size = 0,
  pub readonly survivors: List<Cleared> = [],
}
  claim @choices.are_those_of(@policy)
  claim if @backlog is some(backlog) { backlog.size == @candidate_count - @admitted }
  claim every parcel in @survivors {
    every test in 0..@policy.scores.size { has(parcel.passed, test) }
  }
  claim every pub method {
    if (old self).is_balanced() { @is_balanced() }
  }
  claim every pub method { @has_settings_of(old self) }

// Says that it has the same rules, options and collection.
pub spec fn Router.has_settings_of(self, other: Router) -> Bool {
  identical(@policy.precedence, other.policy.precedence)
    and @policy.looks_ahead() == other.policy.looks_ahead()
    and @limits == other.limits
    and @candidate_count == other.candidate_count
    and @has_backlog() == other.has_backlog()
}

// Says that every candidate who came in is accounted for, and that the line isn't overfull.
pub spec fn Router.is_balanced(self) -> Bool { @in_hand() == 0 and @is_within_bounds() }

spec fn Router.is_within_bounds(self) -> Bool {
  @admitted <= @candidate_count and @admitted - @decided <= @limits.capacity
}

spec fn Router.queued(self) -> Int { @queues.sum(queue => queue.size) }

// How many candidates the router is moving from one place to another, partway through a call.
spec fn Router.in_hand(self) -> Int { @admitted - @decided - @queued() - @with_workers }

// This covers everyone who hasn't been rejected, and isn't on a trip.
pub spec fn Router.amount(self, quantity: Quantity) -> Int {
  opaque

  claim result >= 0

  in_arrivals(quantity, @backlog, Stretch { start: @admitted, end: @candidate_count })
    + @queues.sum(queue => queue.amount(quantity))
    + in_cleared(quantity, @survivors)
}

spec fn in_arrivals(quantity: Quantity, backlog: Queue?, untested: Stretch) -> Int {
  if backlog is some(queue) { queue.amount(quantity) } else { in_untested(quantity, untested) }
}

// Says that it has this many candidates ahead of it, who are the backlog or a whole collection.
pub spec fn Router.is_new(self, candidate_count: Int, backlog: Queue?) -> Bool {
  @is_balanced()
    and @with_workers == 0
    and @candidate_count == candidate_count
    and @has_backlog() == (backlog is not none)
    and every quantity: Quantity {
      @amount(quantity)
        == in_arrivals(quantity, backlog, Stretch { start: 0, end: candidate_count })
    }
}

pub fn Router.new(
  take precedence: Precedence,
  candidate_count: Size,
  limits: Limits,
  look_ahead: Bool,
  take backlog: Queue? = none,
) -> Router {
  require (backlog?.size else candidate_count) == candidate_count

  claim result.is_new(candidate_count, backlog)
  claim identical(result.policy.precedence, precedence)
  claim result.limits == limits and result.policy.looks_ahead() == look_ahead

  history = History.new(candidate_count)
  queues = List.filled(precedence.needs.size, Queue.new())
  policy = Policy.new(precedence, look_ahead)
  Router { limits, choices: Choices.new(policy), policy, history, candidate_count, backlog, queues }
}

pub spec fn Router.has_backlog(self) -> Bool { @backlog is not none }

// Says whether every candidate has been rejected or has survived.
pub fn Router.is_finished(self) -> Bool { @decided == @candidate_count }

pub fn Router.next(edit self) -> Turn {
  claim terminates
  claim if result is :run(trip) {
    1 <= trip.load <= @limits.batch_size and identical(trip.policy, @policy)
  }

  claim if result is :run(trip) {
    trip.batch_size == @limits.batch_size and trip.is_closing == (@admitted == @candidate_count)
  }

  claim identical(@policy, old @policy)

  // There's no deadlock. If no worker has a batch, there's one to run, or everyone is decided.
  claim @with_workers == old @with_workers + if result is :run(trip) { trip.load } else { 0 }
  claim if result is :run(trip) { trip.is_ready() }
  claim if result is :wait { @with_workers > 0 }
  claim if result is :finished and (old self).is_balanced() { @decided == @candidate_count }
  claim if (old self).is_balanced() { @queued() + @with_workers <= @limits.capacity }

  // A trip has just the candidates that left the router, and at the end only survivors are left.
  claim every quantity: Quantity {
    @amount(quantity)
      == (old self).amount(quantity) - if result is :run(trip) { trip.amount(quantity) } else { 0 }
  }

  claim if result is :finished and (old self).is_balanced() {
    @with_workers == 0
      and every quantity: Quantity { @amount(quantity) == in_cleared(quantity, @survivors) }
  }

  parcels = @next_load() else {
    return if @with_workers > 0 { :wait } else { :finished }
  }

  trip = Trip.new(@policy, @choices, @limits.batch_size, @admitted == @candidate_count, parcels)
  @with_workers += trip.load
  :run(trip)
}

// Takes back what's left of a trip that came from `next`.
pub fn Router.give_back(edit self, take report: Report) {
  require every parcel in report.survivors {
    every test in 0..@policy.scores.size { has(parcel.passed, test) }
  }

  claim terminates
  claim @with_workers == old @with_workers - old report.load
  claim has_recorded(@policy.gauges, old @policy.gauges, report.measurements)
  claim every quantity: Quantity {
    @amount(quantity) == (old self).amount(quantity) + report.amount(quantity)
  }

  Report { policy, choices, load, rejected, survivors, unfinished, measurements } = take report
  @policy.record(measurements)
  @choices = Choices.new(@policy)
  @with_workers -= load
  decided_before = @decided
  @decided += rejected + survivors.sum(parcel => parcel.count)
  @survivors.append(survivors)
  spec (returned, before) = (unfinished, self)
  for at, parcel in take unfinished {
    invariant every quantity: Quantity {
      @amount(quantity) == before.amount(quantity) + in_parcels(quantity, returned[..at])
    }

    invariant if (old self).is_balanced() {
      @is_within_bounds() and @in_hand() == returned[at..].sum(each => each.members.size)
    }

    @steer(parcel)
  }

  // The trip's own measurements may have overturned the order that it was given.
  @history.observe(decided_before, @decided, policy, choices)
  if @is_finished() { @history.add(@decided, @policy, @choices) }
}

// Returns none if the queues are empty and no candidate can come in. A thin batch is a last resort.
fn Router.next_load(edit self) -> List<Parcel>? {
  claim if result is some(parcels) {
    1 <= parcels.sum(parcel => parcel.members.size) <= @limits.batch_size
  }

  claim terminates
  claim if result is some(parcels) {
    any test in 0..@policy.gauges.size { is_batch_for(test, parcels, @policy, @limits.batch_size) }
  }

  claim @has_backlog() == (old self).has_backlog()
  claim if result is none { @queued() == 0 and not @can_admit(@limits.batch_size) }
  claim @in_hand()
    == (old self).in_hand()
      + if result is some(parcels) { parcels.sum(parcel => parcel.members.size) } else { 0 }
  claim if (old self).is_within_bounds() { @is_within_bounds() }
  claim every quantity: Quantity {
    @amount(quantity)
      == (old self).amount(quantity)
        - if result is some(parcels) { in_parcels(quantity, parcels) } else { 0 }
  }

  loop {
    invariant every quantity: Quantity { @amount(quantity) == (old self).amount(quantity) }
    invariant @in_hand() == (old self).in_hand()
    invariant if (old self).is_within_bounds() { @is_within_bounds() }
    invariant @has_backlog() == (old self).has_backlog()
    decreases (max(@candidate_count - @admitted, 0), @stale_queues())

    full = @full_queue()
    if full is none and @can_admit(@limits.batch_size) {
      @admit(@limits.batch_size)
      continue
    }

    parcels = @pack(try (full else @longest_queue()))
    if parcels.size > 0 { return parcels }
  }
}

fn Router.can_admit(self, count: Size) -> Bool {
  waiting = @candidate_count - @admitted
  waiting > 0 and @admitted - @decided + min(count, waiting) <= @limits.capacity
}

// Lets in the next `count` candidates, or as many as are left. With no backlog, they're one parcel,
// so there may only be room for fewer.
fn Router.admit(edit self, count: Size) {
  proved require count > 0 and @can_admit(count)

  claim terminates
  claim @has_backlog() == (old self).has_backlog()
  claim @admitted > old @admitted and @in_hand() == (old self).in_hand()
  claim if (old self).is_within_bounds() { @is_within_bounds() }
  claim every quantity: Quantity { @amount(quantity) == (old self).amount(quantity) }

  most = if @backlog is none { min(count, max_span) } else { count }
  end = min(@admitted + most, @candidate_count)
  while @admitted < end {
    invariant old @admitted <= @admitted <= end and @decided >= old @decided
    decreases end - @admitted

    @steer(@next_arrival(end - @admitted))
  }
}

fn Router.next_arrival(edit self, limit: Size) -> Parcel {
  proved require 0 < limit <= @candidate_count - @admitted

  claim @has_backlog() == (old self).has_backlog()
  claim 0 < result.members.size <= limit and @admitted == old @admitted + result.members.size
  claim every quantity: Quantity {
    @amount(quantity) == (old self).amount(quantity) - in_parcel(quantity, result)
  }

  parcel = if edit @backlog is some(backlog) {
    backlog.pop(limit)
  } else {
    Parcel.new(@admitted, limit)
  }

  @admitted += parcel.members.size
  parcel
}

// Puts a parcel in the queue for its best test, or with the survivors if it has passed them all.
fn Router.steer(edit self, take parcel: Parcel) {
  claim @in_hand() == (old self).in_hand() - old parcel.members.size
  claim every quantity: Quantity {
    @amount(quantity) == (old self).amount(quantity) + in_parcel(quantity, parcel)
  }

  claim @decided >= old @decided
  claim @queues.size == old @queues.size and every test in 0..@queues.size {
    @is_stale(test) == (old self).is_stale(test)
      and (@policy.best_test(parcel.passed) == test
        or identical(@queues[test], (old @queues)[test]))
  }

  if @choices.choose(@policy, parcel.passed)?.test is some(test) {
    @queues[test].push(parcel)
  } else {
    @decided += parcel.members.size
    @survivors.push(Cleared.new(parcel))
  }
}

// Fills a batch from a test's queue. Measurements may have changed while a parcel waited, so one
// that now has a better test is moved to that queue. The batch is empty if all of them were.
fn Router.pack(edit self, test: TestId) -> List<Parcel> {
  claim result.size <= result.sum(parcel => parcel.members.size) <= @limits.batch_size
  claim @in_hand() == (old self).in_hand() + result.sum(parcel => parcel.members.size)
  claim @decided >= old @decided
  claim terminates
  claim every quantity: Quantity {
    @amount(quantity) == (old self).amount(quantity) - in_parcels(quantity, result)
  }

  claim is_batch_for(test, result, @policy, @limits.batch_size)
  claim if result.size == 0 and (old @queues)[test].size > 0 {
    @stale_queues() < (old self).stale_queues()
  }

  full_size = @batch_size(test)
  var parcels = List<Parcel>(), size = 0
  while size < full_size and @queues[test].first_mask() is some(passed) {
    invariant every quantity: Quantity {
      @amount(quantity) == (old self).amount(quantity) - in_parcels(quantity, parcels)
    }

    invariant @queues.size == old @queues.size
    invariant every other in 0..@queues.size {
      other == test or @is_stale(other) == (old self).is_stale(other)
    }

    invariant parcels.size > 0 or (old self).is_stale(test) or identical(@queues, old @queues)
    decreases @queues.get(test)?.size else 0

    if @choices.choose(@policy, passed)?.test == test {
      parcel = @queues[test].pop(full_size - size)
      size += parcel.members.size
      parcels.push(parcel)
    } else {
      @steer(@queues[test].pop(@limits.batch_size))
    }
  }

  parcels
}

// Says that the first parcel in a test's queue now has a better test.
spec fn Router.is_stale(self, test: Int) -> Bool {
  @queues.get(test) is some(queue)
    and queue.first_mask() is some(passed)
    and @policy.best_test(passed) != test
}

spec fn Router.stale_queues(self) -> Int {
  claim result >= 0

  range_list(0, @queues.size).sum(each => Int(@is_stale(each)))
}

fn Router.batch_size(self, test: TestId) -> Size {
  @policy.gauges[test].batch_size(@limits.batch_size)
}

fn Router.full_queue(self) -> TestId? {
  for test, queue in @queues {
    if queue.size > 0 and queue.size >= @batch_size(test) { return test }
  }

  none
}

// Returns none if every queue is empty.
fn Router.longest_queue(self) -> TestId? {
  test = try @queues.find_max_by(queue => queue.size)
  if @queues[test].size > 0 { test } else { none }
}
