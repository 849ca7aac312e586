import ../helpers/candidates { numbers }
import ./batch { Batch, Sifted }
import ./explorer { Explorer }
import ./helpers { positions, sift_batch }
import ./model
import ./precedence { Mask }
import ./running { Job, Worker, run_batch }
import ./survivors { collect }

// A generated line has up to four tests. A candidate is the set of those that it would fail.
type Nibble = Int where 0 <= it < 16
type Needs = List<Nibble> where it.size <= 4
type Candidates = List<Nibble> where it.size <= 60
type Small = Int where 0 <= it < 6
type Often = Int where 1 <= it <= 4

data World {
  needs: Needs,
  candidates: Candidates,
  extra_batch: Small,
  extra_capacity: Small,
  explore_every: Often?,
}

// One worker asks for a trip, or one of those that are on a trip runs a batch in some time.
type Step = ask | advance(Small, u32)

fn includes(set: Int, test: Int) -> Bool { (set >> test) % 2 == 1 }

// A test only needs later ones, so there's no cycle.
fn World.prerequisites(self, test: Int) -> List<Int> {
  List
    .filled_by(@needs.size, n => n)
    .filter(other => other > test and includes(@needs[test], other))
}

fn World.router(self, look_ahead: Bool) -> Router {
  needs = List.filled_by(@needs.size, test => Mask(@prerequisites(test).sum(other => 1 << other)))
  batch_size = 1 + @extra_batch
  limits = Limits { batch_size, capacity: batch_size + @extra_capacity }
  Router.new(Precedence.new(needs), @candidates.size, limits, look_ahead)
}

// Plays the workers, and keeps its own record of the tests that each candidate has taken.
type Referee {
  world: World,
  look_ahead: Bool,
  router: Router,
  taken: List<List<Int>>,
  explorer: Explorer,
  out: List<Trip> = [],
  // For each candidate in the order that they were decided, the order chosen for its last trip.
  chosen: List<List<u8>> = [],
  batches: Int = 0,
  exploratory_batches: Int = 0,
}

fn Referee.may_take(self, candidate: Int, test: Int) -> Bool {
  taken = @taken[candidate]
  not taken.has(test)
    and @world.prerequisites(test).all(needed => taken.has(needed))
    and taken.all(earlier => not includes(@world.candidates[candidate], earlier))
}

fn Referee.is_best(self, candidate: Int, test: Int, policy: Policy) -> Bool {
  if @look_ahead {
    return model.starts_a_best_path(policy, test, @taken[candidate])
  }

  scores = policy.scores
  numbers(scores.size)
    .all(other => not @may_take(candidate, other) or scores[test] <= scores[other])
}

// Returns false once the router says that it has finished.
fn Referee.ask(edit self) -> Bool {
  match take @router.next() {
    :run(trip) => {
      expect trip.policy.scores == @router.policy.scores
      @out.push(trip)
    }
    :wait => expect @out.size > 0
    :finished => {
      expect @out.size == 0
      return false
    }
  }

  true
}

// Runs a trip's next batch, or else gives it back to the router.
fn Referee.advance(edit self, take trip: Trip, nanos: Int) {
  if take trip.next(edit @explorer) is some(batch) {
    sifted = @run(batch, trip.policy)
    trip.give_back(sifted, nanos, edit @explorer)
    @out.push(trip)
  } else {
    order = Choices.new(trip.policy).preferred_order(trip.policy)
    report = trip.end()
    expect report.measurements.size > 0
    @router.give_back(report)
    @chosen.grow_to(@router.decided, order)
  }
}

fn Referee.run(edit self, take batch: Batch, policy: Policy) -> Sifted {
  expect 1 <= batch.size <= @router.limits.batch_size
  @batches += 1
  if batch.is_exploratory {
    @exploratory_batches += 1
    expect @world.explore_every is some(period) and @exploratory_batches <= @batches / period
  }

  test = batch.test
  for parcel in batch.parcels {
    for candidate in positions(parcel) {
      expect @may_take(candidate, test)
      expect batch.is_exploratory or @is_best(candidate, test, policy)
      @taken[candidate].push(test)
    }
  }

  sift_batch(
    batch,
    numbers(@taken.size),
    candidate => not includes(@world.candidates[candidate], test),
  )
}

fn Referee.take_step(edit self, step: Step) -> Bool {
  var is_running = true
  match step {
    :ask => is_running = @ask()
    :advance(worker, nanos) => if @out.size > 0 { @advance(@out.remove(worker % @out.size), nanos) }
  }

  in_line = @router.queues.sum(queue => queue.size) + @out.sum(trip => trip.load)
  expect in_line <= @router.limits.capacity
  is_running
}

test "every rule holds, however the workers interleave and whatever they measure" (
  world: World,
  steps: List<Step>,
) {
  taken = List.filled(world.candidates.size, List<Int>())
  explorer = Explorer.new(world.explore_every, world.needs.size)
  look_ahead = each(false, true)
  var referee = Referee { world, look_ahead, router: world.router(look_ahead), taken, explorer }

  // Each round runs a batch or ends a trip that ran one, and no candidate needs more than four.
  var rounds = 0
  while referee.take_step(:ask) {
    for step in steps { _ = referee.take_step(step) }
    _ = referee.take_step(:advance(0, 1000))
    rounds += 1
    expect rounds <= 2 * 4 * world.candidates.size
  }

  // With fewer than a thousand candidates, the history has to be right for every one.
  for decided, order in referee.chosen {
    expect referee.router.history.entries.last_where(entry => entry.decided <= decided)?.order
      == order
  }

  (survivors, routes) = collect(referee.router.survivors)
  expect routes.all(route => route.size == world.needs.size)
  expect survivors.all(survivor => referee.taken[survivor.index] == routes[survivor.route].map(Int))

  everyone = List.filled_by(world.candidates.size, n => n)
  expect survivors.map(survivor => survivor.index)
    == everyone.filter(n => world.candidates[n] % (1 << world.needs.size) == 0)
}

test "thinned batches are repacked into full ones" {
  limits = Limits { batch_size: 100, capacity: 400 }
  var router = Router.new(Precedence.new([0, 0b01]), 100_000, limits, look_ahead: each(false, true))
  var explorer = Explorer.new(none, 2), sizes = List<Int>()
  candidates = numbers(100_000)
  while take router.next() is :run(given) {
    var trip = given
    while take trip.next(edit explorer) is some(batch) {
      if batch.test == 1 { sizes.push(batch.size) }
      sifted = sift_batch(batch, candidates, candidate => candidate % 30 == 0)
      trip.give_back(sifted, 1000, edit explorer)
    }

    router.give_back(trip.end())
  }

  // The first few are small because the test is new, and the last has what's left.
  expect sizes[..5] == [1, 3, 9, 27, 81]
  expect sizes[5..sizes.size - 1].all(size => size == 100)
  expect sizes.sum() == 3334
}

test "a backlog of thin parcels is packed into full batches, even with room for only one" {
  var backlog = Queue.new()
  for n in 0..1000 {
    backlog.push(Parcel.carrying_on(100 * n, [1, 50, 99], passed: 0b01))
  }

  limits = Limits { batch_size: 100, capacity: each(100, 400) }
  var router = Router.new(Precedence.new([0, 0b01]), 3000, limits, each(false, true), backlog)
  var explorer = Explorer.new(none, 2), sizes = List<Int>()
  candidates = numbers(100_000)
  while take router.next() is :run(given) {
    var trip = given
    while take trip.next(edit explorer) is some(batch) {
      expect batch.test == 1
      sizes.push(batch.size)
      trip.give_back(sift_batch(batch, candidates, _ => true), 1000, edit explorer)
    }

    router.give_back(trip.end())
  }

  // The first few are small because the test is new. More only come in when a whole batch can.
  expect sizes
    == if limits.capacity == 100 {
      [1, 3, 9, 27, 60] + List.filled(29, 100)
    } else {
      [1, 3, 9, 27, 81] + List.filled(28, 100) + [79]
    }
}

test "a worker keeps its failed calls, which count as their test's rejections" {
  var router =
    Router.new(Precedence.new([0b10, 0]), 9, Limits { batch_size: 4, capacity: 8 }, false)
  var worker = Worker { explorer: Explorer.new(none, 2), is_recording: false }
  (divisors, candidates) = ([2, 3], numbers(9))
  job = Job { tests: divisors[..], candidates: candidates[..] }
  while take router.next() is :run(given) {
    var trip = given
    while take trip.next(edit worker.explorer) is some(batch) {
      _ = run_batch(edit worker, batch, edit trip, job, (divisor, n) => {
        if n % divisor == 0 { none } else { true }
      })
    }

    router.give_back(trip.end())
  }

  expect router.is_finished()
  expect worker.failed_calls.map(call => (call.index, Int(call.test))).sorted()
    == [(0, 1), (2, 0), (3, 1), (4, 0), (6, 1), (8, 0)]
  expect router.policy.gauges.map(gauge => (gauge.total.tested, gauge.total.rejected))
    == [(6, 3), (9, 3)]
}
