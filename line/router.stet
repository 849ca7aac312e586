// Steers candidates among the tests' queues. It has no threads and no clock: workers ask it for a
// batch, and give back what's left with the time that it took.
//
// A line whose stages feed each other deadlocks when each waits for room in the next one's queue.
// So here the queues share one capacity, and a candidate holds its place in that from when it's
// admitted until it's rejected or survives. A batch that comes back always has room.

import ./batch { Batch, Sifted }
import ./explorer { Explorer, Period }
import ./gauge { Tally }
import ./history { History }
import ./parcel { Parcel, max_span }
import ./policy { Policy }
import ./precedence { Precedence, TestId, has }
import ./queue { Queue }

pub data Limits {
  // The most candidates in a batch.
  batch_size: Size,
  // The most candidates in all of the queues and the workers' batches together.
  capacity: Size,
} where 1 <= batch_size <= capacity

// What a worker should do. It's only told to wait while another worker has a batch.
pub type Turn = run(Batch) | wait | finished

pub type Router {
  limits: Limits,
  pub readonly policy: Policy,
  pub readonly explorer: Explorer,
  pub readonly history: History,
  pub readonly candidate_count: Size,
  // The candidates at positions below this have entered the line.
  admitted: Size = 0,
  queues: List<Queue>,
  // How many candidates are in batches that haven't come back.
  with_workers: Size = 0,
  // How many candidates have been rejected or have survived.
  decided: Size = 0,
  pub readonly survivors: List<Parcel> = [],
}
  claim every parcel in @survivors {
    every test in 0..@policy.scores.size { has(parcel.passed, test) }
  }
  claim every pub method {
    if (old self).is_balanced() { @is_balanced() }
  }

// Says that every candidate who came in is accounted for, and that the line isn't overfull.
pub spec fn Router.is_balanced(self) -> Bool { @in_hand() == 0 and @is_within_bounds() }

spec fn Router.is_within_bounds(self) -> Bool {
  @admitted <= @candidate_count and @admitted - @decided <= @limits.capacity
}

spec fn Router.queued(self) -> Int { @queues.sum(queue => queue.size) }

// How many candidates the router is moving from one place to another, partway through a call.
spec fn Router.in_hand(self) -> Int { @admitted - @decided - @queued() - @with_workers }

pub fn Router.new(
  take precedence: Precedence,
  candidate_count: Size,
  limits: Limits,
  explore_every: Period?,
) -> Router {
  claim result.is_balanced()

  explorer = Explorer.new(explore_every, precedence.needs.size)
  history = History.new(candidate_count)
  queues = List.filled(precedence.needs.size, Queue.new())
  Router { limits, policy: Policy.new(precedence), explorer, history, candidate_count, queues }
}

pub fn Router.next(edit self) -> Turn {
  claim if result is :run(batch) { @may_run(batch) }
  claim if result is :run(batch) and batch.is_exploratory {
    old @explorer.period is some(period) and @explorer.batches % period == 0
  }

  claim @explorer.batches == old @explorer.batches + Int(result is :run(_))

  // There's no deadlock. If no worker has a batch, there's one to run, or everyone is decided.
  claim @with_workers == old @with_workers + if result is :run(batch) { batch.size } else { 0 }
  claim if result is :wait { @with_workers > 0 }
  claim if result is :finished and (old self).is_balanced() { @decided == @candidate_count }
  claim if (old self).is_balanced() { @queued() + @with_workers <= @limits.capacity }

  sample = if @explorer.is_due() { @exploratory_batch() } else { none }
  batch = (sample else @ordinary_batch()) else {
    return if @with_workers > 0 { :wait } else { :finished }
  }

  @explorer.count_batch(batch.test, batch.is_exploratory)
  @with_workers += batch.size
  :run(batch)
}

spec fn Router.may_run(self, batch: Batch) -> Bool {
  1 <= batch.size <= @limits.batch_size and every parcel in batch.parcels {
    @policy.precedence.is_eligible(batch.test, parcel.passed)
      and (batch.is_exploratory or @policy.is_best(batch.test, parcel.passed))
  }
}

// Takes back a batch that came from `next`.
pub fn Router.give_back(edit self, take sifted: Sifted, nanos: Int) {
  claim @with_workers == old @with_workers - old sifted.tested

  rejected = sifted.tested - sifted.parcels.sum(parcel => parcel.members.size)
  @policy.record(sifted.test, Tally { tested: sifted.tested, rejected, nanos })
  @explorer.count_time(nanos)
  @with_workers -= sifted.tested
  @decided += rejected
  spec returned = sifted.parcels
  for at, parcel in take sifted.parcels {
    invariant if (old self).is_balanced() {
      @is_within_bounds() and @in_hand() == returned[at..].sum(each => each.members.size)
    }

    if parcel.members.size > 0 { @steer(parcel) }
  }

  @history.observe(@decided, @policy)
}

// Returns none if the queues are empty and no candidate can come in. A thin batch is a last resort.
fn Router.ordinary_batch(edit self) -> Batch? {
  claim if result is some(batch) { @may_run(batch) and not batch.is_exploratory }
  claim if result is none { @queued() == 0 and not @can_admit(@limits.batch_size) }
  claim @in_hand() == (old self).in_hand() + (result?.size else 0)
  claim if (old self).is_within_bounds() { @is_within_bounds() }

  loop {
    invariant @in_hand() == (old self).in_hand()
    invariant if (old self).is_within_bounds() { @is_within_bounds() }

    full = @full_queue()
    if full is none and @can_admit(@limits.batch_size) {
      @steer(@admit(@limits.batch_size))
      continue
    }

    batch = @pack(try (full else @longest_queue()))
    if batch.size > 0 { return batch }
  }
}

// Returns a sample for the first test in line that can afford one and has candidates to draw on.
fn Router.exploratory_batch(edit self) -> Batch? {
  claim if result is some(batch) { @may_run(batch) }
  claim @in_hand() == (old self).in_hand() + (result?.size else 0)
  claim if (old self).is_within_bounds() { @is_within_bounds() }

  for place in 0..@queues.size {
    test = @explorer.in_line(place)
    size = @policy.gauges[test].candidates_within(@explorer.savings(test), @batch_size(test))
    if size > 0 and take @draw_sample(test, size) is some(parcel) {
      var batch = Batch.new(test, is_exploratory: true)
      batch.add(parcel)
      return batch
    }
  }

  none
}

// Takes up to `size` candidates that are eligible for a test. New ones are preferred, because an
// earlier test may already have removed those that this one would reject.
fn Router.draw_sample(edit self, test: TestId, size: Size) -> Parcel? {
  require size > 0

  claim if result is some(parcel) {
    @policy.precedence.is_eligible(test, parcel.passed) and 1 <= parcel.members.size <= size
  } else {
    identical(self, old self)
  }

  claim @in_hand() == (old self).in_hand() + (result?.members.size else 0)
  claim if (old self).is_within_bounds() { @is_within_bounds() }

  if @policy.precedence.is_eligible(test, 0) and @can_admit(size) { return @admit(size) }

  for at in 0..@queues.size {
    if @queues[at].first_mask() is some(passed) and @policy.precedence.is_eligible(test, passed) {
      return @queues[at].pop(size)
    }
  }

  none
}

fn Router.can_admit(self, count: Size) -> Bool {
  waiting = @candidate_count - @admitted
  waiting > 0 and @admitted - @decided + min(count, waiting) <= @limits.capacity
}

// Lets in the next `count` candidates, or as many as are left or fit in a parcel.
fn Router.admit(edit self, count: Size) -> Parcel {
  parcel = Parcel.new(@admitted, min(min(count, max_span), @candidate_count - @admitted))
  @admitted += parcel.members.size
  parcel
}

// Puts a parcel in the queue for its best test, or with the survivors if it has passed them all.
fn Router.steer(edit self, take parcel: Parcel) {
  claim @in_hand() == (old self).in_hand() - old parcel.members.size
  claim @decided >= old @decided

  if @policy.best_test(parcel.passed) is some(test) {
    @queues[test].push(parcel)
  } else {
    @decided += parcel.members.size
    parcel.shrink()
    @survivors.push(parcel)
  }
}

// Fills a batch from a test's queue. Measurements may have changed while a parcel waited, so one
// that now has a better test is moved to that queue. The batch is empty if all of them were.
fn Router.pack(edit self, test: TestId) -> Batch {
  claim not result.is_exploratory and (result.size == 0 or @may_run(result))
  claim @in_hand() == (old self).in_hand() + result.size
  claim @decided >= old @decided

  full_size = @batch_size(test)
  var batch = Batch.new(test, is_exploratory: false)
  while batch.size < full_size and @queues[test].first_mask() is some(passed) {
    invariant every parcel in batch.parcels { @policy.is_best(test, parcel.passed) }

    if @policy.best_test(passed) == test {
      batch.add(@queues[test].pop(full_size - batch.size))
    } else {
      @steer(@queues[test].pop(@limits.batch_size))
    }
  }

  batch
}

fn Router.batch_size(self, test: TestId) -> Size {
  @policy.gauges[test].batch_size(@limits.batch_size)
}

fn Router.full_queue(self) -> TestId? {
  for test, queue in @queues {
    if queue.size > 0 and queue.size >= @batch_size(test) { return test }
  }

  none
}

// Returns none if every queue is empty.
fn Router.longest_queue(self) -> TestId? {
  test = try @queues.find_max_by(queue => queue.size)
  if @queues[test].size > 0 { test } else { none }
}
