# screening
This Stet package finds the candidates that pass all of your tests, when there are millions of them and the tests differ in cost. It was written for chemists who screen made-up compounds. It runs the tests on several cores and times them as it goes, and it sends each batch of candidates to whichever test is rejecting the most for the least time. You get the survivors, and the orders that it chose.

## Running a screen
Add the package with `stet add PATH/TO/THIS/FOLDER lab/screening`, and put `trusted` at the end of its entry in your package.stet. Stet only lets a trusted package start threads. This one uses nothing but tasks and a clock.

Then make a *plan*, which lists your tests and any rules about their order. Give it your candidates, and a function `passes` that gives one test to one candidate.

```stet
import lab/screening { Plan, Rule }

type Assay = docking | solubility | weight

data Compound { daltons: Int, log_p: F64, affinity: Int }

fn main() {
  compounds = List.filled_by(1_000_000, n => {
    Compound { daltons: n % 1000, log_p: F64(n % 7), affinity: n % 101 }
  })

  // The router may use any order in which solubility comes before docking.
  plan = Plan.new(Assay.all, [Rule { first: :solubility, then: :docking }])
  outcome = plan.screen(compounds, passes: (assay, compound) => match assay {
    :docking => compound.affinity > 95
    :solubility => compound.log_p < 5.0
    :weight => compound.daltons < 500
  })

  Console.print("{outcome.survivors.size} survivors")
  for survivor in outcome.survivors.first_items(3) {
    Console.print("compound {survivor.index} took {outcome.routes[survivor.route]}")
  }
}
```

This finds 17,685 survivors, of which the first three are 98, 99 and 100.

- A plan can have up to 64 tests. `Plan.new` fails if there are more, if a test is repeated, if a rule names an unknown test, or if the rules form a cycle.
- `passes` is called from several threads at once, and it may wait or fail. Its failure ends the run, unless you allow for some candidates to be [set aside](docs/guide.md#setting-candidates-aside).
- A cancel or a deadline ends the run too, though [not at once](docs/guide.md#how-long-stopping-takes).
- Call `screen` from main's own task, since anywhere else it runs on one core.

## What's proved, and what's only tested
These are proved for any plan and options, of workers that take their steps in any order on one thread:
- The survivors are exactly the candidates that pass every test.
- No candidate takes a test twice, or before a test that a rule puts first, or after being rejected.
- The workers never deadlock, and a run can't go on forever.
- A run that carries on from a *record* of earlier verdicts keeps those verdicts, and doesn't give their tests again.

It's also proved that, apart from a fixed share of exploratory batches, each batch goes to the best test by the package's own estimates.

It's only tested that real threads take the same steps, that each answer comes from just one call of `passes`, and that the estimates are good enough to make a screen quick. Stopping a run and refusing a damaged record are only tested too. No proof here rules out a panic, or a `passes` that never returns. [The full list](#the-proofs-and-tests-in-full) is at the end of this page.

## Running a long screen in slices
A `Record` holds one collection's verdicts, so that a run which is stopped can be carried on later. This program runs a screen in slices of ten minutes, and saves the record after each. It finds the same 17,685 survivors. If your package.stet has limits, as a new project's does, run `stet needs src/main.stet --fix` to let the program save its file.

```stet
import io
import lab/screening { Options, Outcome, Plan, Record }
import tasks

pub type Assay = docking | solubility | weight

fn run_assay(assay: Assay, compound: Int) -> Bool {
  match assay {
    :docking => compound % 101 > 95
    :solubility => compound % 7 < 5
    :weight => compound % 1000 < 500
  }
}

pub fn screen_in_slices<E: Copy>(
  plan: Plan<Assay>,
  compounds: [Int],
  options: Options,
  file: Path,
  slice: Duration,
  passes: concurrent fn(Assay, Int) -> Bool fails E | tasks.CancelReason,
) -> (Outcome<Assay>, Record) {
  var record = if io.exists(file) {
    Record.from_bytes(io.read(file))
  } else {
    Record.new(compounds.size)
  }

  loop {
    end = Clock.monotonic() + slice
    outcome = tasks.limit_waits(slice, () => {
      plan.screen_with_record(compounds, edit record, options, assay => assay.name, passes)
    }) catch failure {
      // However the slice ended, the record has its verdicts.
      save(record, file)

      // A test's own timeout is the same failure, but comes before the slice's end.
      is_slice_over = failure is tasks.CancelReason.timed_out and Clock.monotonic() >= end
      if not is_slice_over { fail failure }
      if tasks.cancel_reason() is some(reason) { fail reason }
      continue
    }

    save(record, file)
    return (outcome, record)
  }
}

// This works however long ago a cancel came. `as_cleanup` would give up after 5 s.
fn save(record: Record, file: Path) {
  tasks.uncanceled(forever, () => io.save(file, record.to_bytes()))
}

fn main() {
  compounds = List.filled_by(1_000_000, n => n)
  plan = Plan.new(Assay.all)
  (outcome, record) = screen_in_slices(plan, compounds, Options {}, "screen.record", 10m, run_assay)
  Console.print("{outcome.survivors.size} survivors")
  Console.print("compound 7: {record.verdicts(7)}")
}
```

**A record can't tell that a compound or a test has changed.** Read [how to keep the verdicts](docs/guide.md#keeping-the-verdicts) before you use one again after a change.

## Where to read more
- [The guide](docs/guide.md) covers the outcome, the options, failed calls, records, stopping and `look_ahead`.
- [The page on speed](docs/speed.md) says how the package works, where it's slow, and what was measured.
- [NOTES.md](NOTES.md) has the rules that must always hold, and the finer points of its behavior.
- demo/main.stet is a longer example. To run it, use `stet build demo/main.stet -o tmp/demo && tmp/demo`.

## The proofs and tests in full
### What's proved of a whole run
proved.stet plays any number of workers on one thread, taking their steps in any order. It calls the real code that routes, tests and lists the candidates. It has no limit on failed calls, and sets each one's candidate aside. For any plan, options, verdicts, failed calls and timings:
- The survivors are exactly the candidates that pass every test, each listed once and in order.
- Each survivor's route is the order in which it really took the tests.
- Each candidate survived, was rejected or is listed as set aside, and just one of these.
- `set_aside` lists exactly the candidates for which a call failed, each once, in order and with that call's test.
- No candidate takes a test twice, or before its prerequisites, or after being rejected or set aside.
- A worker is only told to wait while another is on a trip. Every trip runs a batch, and there's at most one batch for each candidate and test, so nothing goes round forever.

### What's proved of a whole run with a record
proved.stet plays that too, from any record, and calls the real code that reads and adds to it. It may stop between any two batches. A real run can also lose the batches that are in progress when it stops.
- The record keeps every verdict that it had, and gains just those that were given, in their order. A failed call adds none.
- Nobody takes a test whose verdict the record holds, or takes one before passing its direct and indirect prerequisites.
- Nobody takes a test after being rejected by one of the plan's tests, or after being set aside in this run.
- In a run that ends, each candidate survived, has a rejection by one of the plan's tests in the record, or is listed as set aside, and just one of these. The list has just those for which a call failed in this run, and those that a mark kept out of it, each once and with that test.
- A candidate that's kept out had a mark for one of the plan's tests, and takes no test. A run that stops marks just those whom it would have listed so far, and one that ends leaves no marks. That a run heeds every mark that it should is only tested.
- If the plan's tests would still give their recorded verdicts, and fail for their marked candidates, a run that ends has exactly the candidates that pass them all, each listed once and in order. A route is the plan's tests in the order of the survivor's verdicts.
- There's no deadlock, and nothing goes round forever within one run. It isn't proved that a series of slices ever finishes.
- A run is refused just if the sizes differ or a name is repeated, and the record is then unchanged.

### What's proved of each step
These hold on real threads too.
- A batch asks for as many answers as it has candidates. If `passes` has no side effects and there's no allowance, the batch keeps exactly those whose answer is "passed".
- With an allowance, each call that the run carries on from without a verdict uses up one place of it. A call with a verdict uses none, and no place is given once none is left. If `passes` has no side effects, only a failed call goes without a verdict, and a verdict is passed on unchanged.
- A worker hands in the failed calls that it holds after each trip, even one that a failure or a cancel ends.
- The workers' allowance is your `max_set_aside`, less the candidates that marks keep out.
- A plan's prerequisites are just those in your rules, and a plan is only refused for a fault that it has. The router starts with those prerequisites (and the indirect ones, if there's a record) and your `capacity` and `look_ahead`, and they never change. Each worker gets your `explore_every`, and `workers` and `batch_size` are never exceeded.
- The queues and the workers never hold more candidates than the capacity, and every call of the router ends.
- Unless a batch is exploratory, its test is the best for each of its candidates, by the router's estimates when its trip set out. With `look_ahead` off, it has the lowest cost per rejection of those that they may take. With it on, it's the first test of a path, and no other path has a lower cost per rejection. The arithmetic for those costs is only tested.
- A path has just its own test and the direct and indirect prerequisites that haven't been passed, and its cost takes them in the order that they'd have with `look_ahead` off.
- In a plan with no rules, the same estimates give a candidate the same next test, with `look_ahead` on or off.
- A trip starts no batch once its batches have taken 5 ms by the clock. When it comes back, each batch's time and counts go into its own test's estimate, once, and the router's scores are those estimates.
- A worker gets an exploratory turn after every `explore_every` batches, and at no other time, provided that some test which isn't already waiting has earned the time for one candidate. A trip that has time left takes a turn as soon as it has fresh candidates for a waiting test that can afford one. If every test is waiting, or every candidate has entered the line, any eligible candidates and any test that can afford one will do.
- At most one in `explore_every` of a worker's batches is exploratory. Turns can be saved up and spent in a row, but only one for each test. So no part of a run has more exploratory batches than its own turns, plus the number of tests.
- A worker gives a test no sample while that test's samples have taken more than its share of the worker's testing time, by the clock. The tests share one part in `explore_every` equally. Nothing limits how far a single sample may go over.
- A trip only cuts a parcel for a batch that has 256 candidates, or about 20 microseconds of work by its test's estimate, or that's a full batch for that test.
- A worker gives each trip back before it asks for another, and a trip that comes back wakes the workers if any was told to wait.
- With a record, a worker only hands over verdicts once it has checked for a cancel or a deadline since its batch ended, and starts no other batch until it has handed them over.
- A new record has no verdicts. Forgetting a test drops just its verdicts and marks, and leaves the others in their order.
- If `from_bytes` accepts what `to_bytes` wrote, it returns the same record. That it does accept it is only tested.

### Where the proofs stop
A proof can't follow the workers across their locks. So in a real run, these are only tested:
- The threads take the same steps as proved.stet does, and a waiting worker is really woken.
- A failed call's candidate is set aside and listed while there's room in your `max_set_aside`, and the next failure stops the run.
- Your record comes back with its old verdicts and the new ones, even if the run fails.
- A cancel or a deadline leaves a mark for each candidate that was set aside before it, and for no call that it interrupted. A test's failure leaves none.

Generic code is proved for the types and closures that this package gives it. In proved.stet a test is a number, and a candidate lists the tests that would reject it and those that it would break. That stands for any `passes` whose answers don't change.

### What's checked on every run
A run panics if one of these is false.
- Each batch and trip that comes back accounts for all of its candidates, and a trip's survivors have every test in their masks.
- Every candidate has been rejected or set aside or has survived, before a run returns an outcome.
- The list of those set aside is no longer than the allowance.

### What's only tested
- Whole runs on simulated and real threads, against a plain loop and a log of every call, with capacities down to one candidate.
- That each answer which a batch asks for is the result of one call of your `passes`, and that nothing else calls it, since a claim can't count a closure's calls. "No test twice" and the exact survivors rest on this.
- That `look_ahead` settles on the expected orders, that it leaves most of the time for testing, and which parcels go first when a trip's are bound for different tests.
- The formulas for a test's and a path's cost per rejection and for how many candidates fit in a given time, how quickly the estimates follow real costs and rates, and that testing takes little longer than in the best order, or what rare slow calls add to that.
- That batches are repacked until they're full, that a slow test's are smaller, and that every worker gets a share.
- The order of the exploratory turns, which candidates count as fresh, and how large a sample may be.
- The history, the usage, stopping at a failure, a cancel or a deadline, and which of those the run then fails with.
- That both of this page's programs build and find their survivors, in a project that adds the package.
- The loop of slices, that it saves however it ends, and that slices take little longer than an unbroken run. How long a signal takes to stop a run was measured by hand.
- That racing workers use the whole allowance and no more, which failure a run then ends with, and that the usage counts a failed call as a rejection.
- Series of runs with one record, through failures, candidates set aside, deadlines, saves, forgotten tests and changes of plan, against a log of every call. An interrupted call leaves no verdict, and each worker loses one batch at most.
- That saved bytes which were cut short or damaged are refused. That rests on a CRC-32, which catches any one changed byte and all but one in four billion of other accidents, but not a forgery.
- A record's saved size and the time that it adds, and that scattered candidates fill their batches. Its size in memory was measured by hand.
