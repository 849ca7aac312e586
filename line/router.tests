import ./helpers { numbers, positions }
import ./precedence { Mask }

// A generated line has up to four tests. A candidate is the set of those that it would fail.
type Nibble = Int where 0 <= it < 16
type Needs = List<Nibble> where it.size <= 4
type Candidates = List<Nibble> where it.size <= 60
type Small = Int where 0 <= it < 6
type Often = Int where 1 <= it <= 4

data World {
  needs: Needs,
  candidates: Candidates,
  extra_batch: Small,
  extra_capacity: Small,
  explore_every: Often?,
}

// One worker asks for a batch, or one of those that have a batch gives it back after some time.
type Step = ask | give_back(Small, u32)

fn includes(set: Int, test: Int) -> Bool { (set >> test) % 2 == 1 }

// A test only needs later ones, so there's no cycle.
fn World.prerequisites(self, test: Int) -> List<Int> {
  List
    .filled_by(@needs.size, n => n)
    .filter(other => other > test and includes(@needs[test], other))
}

fn World.router(self) -> Router {
  needs = List.filled_by(@needs.size, test => Mask(@prerequisites(test).sum(other => 1 << other)))
  batch_size = 1 + @extra_batch
  limits = Limits { batch_size, capacity: batch_size + @extra_capacity }
  Router.new(Precedence.new(needs), @candidates.size, limits, @explore_every)
}

// Plays the workers, and keeps its own record of the tests that each candidate has taken.
type Referee {
  world: World,
  router: Router,
  taken: List<List<Int>>,
  out: List<Sifted> = [],
  batches: Int = 0,
}

fn Referee.may_take(self, candidate: Int, test: Int) -> Bool {
  taken = @taken[candidate]
  not taken.has(test)
    and @world.prerequisites(test).all(needed => taken.has(needed))
    and taken.all(earlier => not includes(@world.candidates[candidate], earlier))
}

// Returns false once the router says that it has finished.
fn Referee.ask(edit self) -> Bool {
  match take @router.next() {
    :run(batch) => @run(batch)
    :wait => expect @out.size > 0
    :finished => {
      expect @out.size == 0
      return false
    }
  }

  true
}

fn Referee.run(edit self, take batch: Batch) {
  expect 1 <= batch.size <= @router.limits.batch_size
  @batches += 1
  if batch.is_exploratory {
    expect @world.explore_every is some(period) and @batches % period == 0
  }

  test = batch.test
  scores = @router.policy.scores
  for parcel in batch.parcels {
    for candidate in positions(parcel) {
      expect @may_take(candidate, test)
      for other, score in scores {
        expect batch.is_exploratory or not @may_take(candidate, other) or scores[test] <= score
      }

      @taken[candidate].push(test)
    }
  }

  var scratch = List<u16>()
  sifted = batch.sift(
    numbers(@taken.size),
    edit scratch,
    candidate => not includes(@world.candidates[candidate], test),
  )
  @out.push(sifted)
}

fn Referee.take_step(edit self, step: Step) -> Bool {
  var is_running = true
  match step {
    :ask => is_running = @ask()
    :give_back(worker, nanos) => if @out.size > 0 {
      @router.give_back(@out.remove(worker % @out.size), nanos)
    }
  }

  in_line = @router.queues.sum(queue => queue.size) + @out.sum(sifted => sifted.tested)
  expect in_line <= @router.limits.capacity
  is_running
}

test "every rule holds, however the workers interleave and whatever they measure" (
  world: World,
  steps: List<Step>,
) {
  taken = List.filled(world.candidates.size, List<Int>())
  var referee = Referee { world, router: world.router(), taken }

  // Each round finishes a batch, and no candidate needs more than four.
  var rounds = 0
  while referee.take_step(:ask) {
    for step in steps { _ = referee.take_step(step) }
    _ = referee.take_step(:give_back(0, 1000))
    rounds += 1
    expect rounds <= 4 * world.candidates.size
  }

  var survivors = List<Int>()
  for parcel in referee.router.survivors {
    survivors.extend(positions(parcel))
    expect parcel.route.size == world.needs.size
    expect positions(parcel).all(member => referee.taken[member] == parcel.route.map(Int))
  }

  everyone = List.filled_by(world.candidates.size, n => n)
  expect survivors.sorted()
    == everyone.filter(n => world.candidates[n] % (1 << world.needs.size) == 0)
}

test "thinned batches are repacked into full ones" {
  limits = Limits { batch_size: 100, capacity: 400 }
  var router = Router.new(Precedence.new([0, 0b01]), 100_000, limits, none), sizes = List<Int>()
  var scratch = List<u16>()
  candidates = numbers(100_000)
  while take router.next() is :run(batch) {
    if batch.test == 1 { sizes.push(batch.size) }
    router.give_back(batch.sift(candidates, edit scratch, candidate => candidate % 30 == 0), 1000)
  }

  // The first few are small because the test is new, and the last has what's left.
  expect sizes[..5] == [1, 3, 9, 27, 81]
  expect sizes[5..sizes.size - 1].all(size => size == 100)
  expect sizes.sum() == 3334
}
