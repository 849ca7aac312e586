# screening
A Stet package that runs candidates through pass-or-fail tests on several cores. It measures each test as it goes, and sends each batch to whichever eligible test is rejecting the most for the least time. You get the survivors, and the orders that were chosen.

## Using it
Add it with `stet add PATH/TO/THIS/FOLDER lab/screening`, and put `trusted` at the end of its entry in your package.stet. Stet only lets a trusted package start threads. This one uses nothing but tasks and a clock.

```stet
import lab/screening { Plan, Rule }

type Assay = docking | solubility | weight

data Compound { daltons: Int, log_p: F64, affinity: Int }

fn main() {
  compounds = List.filled_by(1_000_000, n => {
    Compound { daltons: n % 1000, log_p: F64(n % 7), affinity: n % 101 }
  })

  // The router may use any order in which solubility comes before docking.
  plan = Plan.new(Assay.all, [Rule { first: :solubility, then: :docking }])
  outcome = plan.screen(compounds, passes: (assay, compound) => match assay {
    :docking => compound.affinity > 95
    :solubility => compound.log_p < 5.0
    :weight => compound.daltons < 500
  })

  Console.print("{outcome.survivors.size} survivors")
  for survivor in outcome.survivors.first_items(3) {
    Console.print("compound {survivor.index} took {outcome.routes[survivor.route]}")
  }
}
```

`Plan.new` fails for a repeated test, a rule that names an unknown one, a cycle, or more than 64 tests. `passes` is called from several threads at once. It may wait or fail, and its failure ends the run unless you [allow for it](#setting-candidates-aside). So does a cancel or a deadline, though [not at once](#how-long-stopping-takes). Call `screen` from main's own task, since anywhere else it runs on one core.

| The outcome has | Which is |
|-|-|
| `survivors` | Each survivor's position and route, in the candidates' order |
| `routes` | Each order of the tests that some survivor took |
| `set_aside` | The position of each candidate that was set aside, and the test whose call failed, in the candidates' order |
| `history` | The changes in the router's preferred order, sampled for each thousandth of the candidates |
| `usage` | How many candidates each test saw and rejected, and the time that it took |
| `batches`, `exploratory_batches` | How many were run |

To change these, pass a `screening.Options` after the candidates.

| Option | Default | What it sets |
|-|-|-|
| `workers` | One for each core | The most threads to use |
| `batch_size` | 16,384 | The most candidates in a batch |
| `capacity` | A batch for each test, and two for each worker | The most candidates in all of the queues and batches together |
| `explore_every` | 16 | One batch in this many is exploratory. `none` turns that off |
| `look_ahead` | Off | Whether a prerequisite is ranked together with the tests behind it |
| `max_set_aside` | 0 | How many failed calls the whole run may get past, by setting their candidates aside |

demo/main.stet is a longer example, and bench/main.stet, bench/choosing.stet, bench/record.stet and campaign/main.stet time the line. slow/long_screens.stet checks the time of slices and of rare slow calls. To run one, `stet build demo/main.stet -o tmp/demo && tmp/demo`.

## Setting candidates aside
A big collection has a few malformed compounds, on which some test fails with an error. Give the run an allowance for those, with or without a record.

```stet
outcome = plan.screen(compounds, screening.Options { max_set_aside: 100 }, passes)
for entry in outcome.set_aside {
  Console.print("compound {entry.index} broke {entry.test}")
}
```

When a call fails, its candidate is *set aside*. It takes no more tests and isn't a survivor, and the rest of its batch carries on. The usage and the router's estimates count that call as a rejection by its test. The failure itself isn't kept, so call the test again to see it.

- **The allowance is for the whole run,** and not for each worker or test. If more calls fail, the run stops, and fails with the failure of one of them. So a test that's broken for everyone still stops the screen early.
- **The list may depend on the order chosen.** A candidate that's rejected before it reaches the test that it would break is just rejected. So the list may differ from one run to the next, and so may whether the allowance is enough. The survivors of a run that ends well are always the same.
- **A record has no verdict for a failed call.** The candidate keeps its earlier verdicts. After a run that ends well or with a test's failure, the next one carries on from those, so a mended test gets its turn.
- **A run that a cancel or a deadline stops leaves *marks* in its record,** of who was set aside and at which test. They're saved with it. The next run gives those candidates no test. It lists them and counts them against its allowance, but not in its usage. So the slices of a screen share one allowance and one list.
- **A mark is dropped** if its test is forgotten or isn't in a run's plan, or if a test in the plan has rejected its candidate. The rest are all dropped if they outnumber a run's allowance at its start, and once a run ends well or with a test's failure. So if you mend a test partway through a screen, run once more after it ends.
- **A cancel or a deadline sets nobody aside.** If a call fails after one, the run fails with the cancel's reason, with or without an allowance. A panic isn't a failure, and no allowance covers it.

A run with no allowance costs what it would without the option. With one, a test of a nanosecond or so that can fail takes up to a fifth longer, and each failure takes about 150 ns, and up to 50 bytes.

## Keeping the verdicts
A `Record` holds one collection's verdicts: which tests each candidate passed or was rejected by, in order. `screen_with_record` has each candidate carry on from those, and adds its own, even if it then fails, is canceled or reaches its deadline. Such a run loses one batch's verdicts for each worker, at most. This runs a long screen in slices of ten minutes, and saves after each. demo/slices.stet has the whole program.

```stet
import io
import lab/screening { Options, Outcome, Plan, Record }
import tasks

pub fn screen_in_slices<E: Copy>(
  plan: Plan<Assay>,
  compounds: [Int],
  options: Options,
  file: Path,
  slice: Duration,
  passes: concurrent fn(Assay, Int) -> Bool fails E | tasks.CancelReason,
) -> (Outcome<Assay>, Record) {
  var record = if io.exists(file) {
    Record.from_bytes(io.read(file))
  } else {
    Record.new(compounds.size)
  }

  loop {
    end = Clock.monotonic() + slice
    outcome = tasks.limit_waits(slice, () => {
      plan.screen_with_record(compounds, edit record, options, assay => assay.name, passes)
    }) catch failure {
      // However the slice ended, the record has its verdicts.
      save(record, file)

      // A test's own timeout is the same failure, but comes before the slice's end.
      is_slice_over = failure is tasks.CancelReason.timed_out and Clock.monotonic() >= end
      if not is_slice_over { fail failure }
      if tasks.cancel_reason() is some(reason) { fail reason }
      continue
    }

    save(record, file)
    return (outcome, record)
  }
}

// This works however long ago a cancel came. `as_cleanup` would give up after 5 s.
fn save(record: Record, file: Path) {
  tasks.uncanceled(forever, () => io.save(file, record.to_bytes()))
}

fn main() {
  compounds = List.filled_by(1_000_000, n => n)
  plan = Plan.new(Assay.all)
  (outcome, record) = screen_in_slices(plan, compounds, Options {}, "screen.record", 10m, run_assay)
  Console.print("{outcome.survivors.size} survivors")
  Console.print("compound 7: {record.verdicts(7)}")
}
```

| Call | What it does |
|-|-|
| `Record.new(size)` | Makes an empty record for a collection of that size |
| `plan.screen_with_record(candidates, edit record, options, name_of, passes)` | Runs the plan. `name_of` gives the name that the record knows a test by. It fails with a `RecordError`, before any test or change, if the sizes differ or two tests have the same name |
| `record.verdicts(index)` | Lists one candidate's verdicts, each with its `test` and whether it `passed` |
| `record.forget(name)` | Drops one test's verdicts and marks, and keeps the others in their order |
| `record.to_bytes()`, `Record.from_bytes(bytes)` | Saves it, and reads it back. Bytes that were cut short or damaged fail with `DamagedRecord` |

**A record can't tell that a compound or a test has changed.** It only knows positions and names. If you change a test, even just its threshold, `forget` it or give it a new name. If you change or reorder the compounds, start a new record. Otherwise the old verdicts stand, and the survivors may be wrong.

- The plan and the options may change between runs, and a record may hold more than 64 tests. Verdicts of tests outside the plan are kept but don't count, so dropping a test brings back those that it rejected.
- A new rule leaves old verdicts standing, but no test is given until all of its prerequisites, direct or indirect, have been passed.
- The outcome has the whole collection's survivors, and a route is the plan's tests in the order of their verdicts. The usage, the batch counts and the history cover this run alone, and the estimates start afresh.
- A batch that ends after the deadline isn't kept, since its test may have been interrupted. So make a slice much longer than your slowest call, or it may get nowhere.

## How long stopping takes
A cancel or a deadline ends a test's waits, but nothing interrupts a batch that's computing. A batch is about a millisecond of calls, or one call if that's longer. It can take far longer if its calls are [slower than expected](#where-its-slow), and at worst it's `batch_size` of the slowest.
- **A deadline** stops the run once the batches in progress have ended.
- **A cancel, a caught signal or another worker's failure can take several batches more.** A thread that's computing only hears of one between batches, and not after every batch, and a cancel has to pass through main's thread first. On four workers, a signal took up to five batches to stop a run, which is 40 s with calls of 8 s.
- **An uncaught signal loses the slice in progress.** The loop above catches none, so Ctrl-C ends it at once, and the file stays as the last slice left it. To save first, run the loop inside `sockets.until_signal([:int, :term], grace, …)`. Make `grace` long enough to stop and save, since the program is killed when that runs out, or at a second Ctrl-C.

## When to turn on `look_ahead`
Turn it on if a `Rule` puts a lenient step before a strict filter, as when a 3D shape has to be made before its fit can be tested. Otherwise the step is ranked by its own few rejections, and both come last. Say that shape takes 10 µs and rejects nobody, fit takes 5 µs and rejects 99%, and docking takes 500 µs and rejects 30%.

| Options | Order | Time for each candidate |
|-|-|-:|
| `Options {}` | docking, shape, fit | 510 µs |
| `Options { look_ahead: true }` | shape, fit, docking | 20 µs |

With it on, each test that a candidate has yet to pass has a *path*: that test and its unpassed prerequisites, direct or indirect, in the order that they'd have with it off. The candidate goes to the first test of the path with the lowest cost per rejection, and the choice is made again after each test. The survivors are the same either way. A plan with no rules gains nothing, so leave it off there.

## How it works
- Candidates stay in your list. Their positions travel in *parcels*, whose members share a bit mask of the tests that they've passed.
- Each test has a queue, where thinned parcels are repacked into full batches. A slow test's batches are smaller, so that each takes about a millisecond.
- A worker takes its batch on a *trip* from test to test, by a copy of the router's estimates, so the candidates stay in one core's cache. What's left goes back to the queues once it's thin, too much for a slow test, or 5 ms old.
- The queues share one capacity, and a candidate keeps its place in that until it's rejected or survives. So a batch that comes back never waits for room.
- Old measurements fade, so the order follows a collection that changes partway through. The tests take turns at the exploratory batches, and pay for them out of the same share of the time. One whose sample was slower than expected waits until it has made that up. A test's samples are small until one does much better than its estimate.
- A batch that takes over four times as long as it was sized to is an *overrun*, and fades more slowly. Its test gets smaller batches. If those overrun too, it has rare slow calls, and they stay in its cost until the line has tested for four times as long as they took.
- Survivors are kept as bitmaps until the end. So a run needs little memory beyond its outcome, which takes 16 bytes for each survivor. A survivor that came through in a batch of one needs about 130 more until then.
- A record has a *page* for each 32,768 candidates, in which those with the same verdicts share one list of them. If most differ, each has its own, at five bits a verdict for 12 tests. A run first puts those who carry on into parcels by their masks, and the router packs those like any others. Workers add each batch's verdicts as it ends, and the survivors are read from the record.

## Where it's slow
A test has one cost and one rejection rate, wherever it comes in the order, and a batch is never interrupted. None of these affects the survivors.
- **One test rejects the candidates that another is slowest on.** The second then looks cheap, and keeps being tried first. Add a `Rule` to keep it behind.
- **A strict test has a lenient prerequisite,** even a cheap one. The prerequisite is ranked by its own rejections, so both come late. Turn on `look_ahead`. That weighs one path at a time, so a shared step only comes forward if some one path through it is worth its cost.
- **Tests reject much the same candidates.** Whichever comes second looks lenient, and may stay there though it's the cheaper. Add a `Rule` to put it first.
- **A quick test suddenly becomes slow,** as it may in a sorted collection. The batch that meets the change was sized for the old cost, so it holds up its worker, and any deadline. Lower `batch_size`, or shuffle the collection.
- **A test has rare slow calls.** The router only learns of them by meeting them, and tries again now and then in case they've stopped. That adds up to a third to the best order's testing time, and a few slow batches for each worker in each run or slice. So it can take over three times the best order's if the whole screen is only as long as a few such batches for each worker. Slow calls are also missed if their batch takes under 4 ms, as it may with a low `batch_size`. If they do stop, the test may stay behind for four times as long as they took. Add a `Rule` to keep it behind from the start.
- **`explore_every` is 1.** Nearly every batch is then a small sample, which makes a plan of many quick tests up to ten times slower.
- **`look_ahead` is on, and there's very little testing between choices.** With 64 tests, a choice can take a microsecond. If they take a few nanoseconds each, a `batch_size` of 1,000 or so, or a run of only 10 ms on four workers, can spend less than half of its time in the tests. Keep the default `batch_size`.
- **A record is kept of very many batches, or of neighbors that differ widely.** Its cost grows with both. For 20 million candidates, 12 lenient tests that are tied at 10 µs add about 4 s to half an hour of testing, and at 1 ms about 40 s to two days. The last record also adds about 3 s to each later run. Those are scaled up from a million candidates. If 12 tests that reject 40% are each run on everyone, the last run takes 2 to 3 s.

## Speed
campaign/main.stet screens ten collections of 20 million compounds with each of three plans. These are the totals on four cores. Its peak is about 950 MB, of which one collection and its survivors are 890.

| Plan | Survivors | Time |
|-|-:|-:|
| A funnel of 12 tests, from a few nanoseconds to 10 microseconds | 0.1% | 0.85 s |
| A panel of 60 quick, lenient alerts | 9% | 5.2 s |
| A clean-up of four quick tests | 91% | 0.83 s |

The next are from bench/main.stet. The plain loop has one core, and is given the best fixed order, which the line has to find.

| Workload | Candidates | Plain loop | 1 worker | 4 workers | Work, against the best order |
|-|-:|-:|-:|-:|-:|
| Five tests of mixed cost | 10 million | 2.2 s | 0.47 s | 0.13 s | 1.02 |
| One test that's 500,000 times the others' cost | 10 million | 0.34 s | 0.33 s | 0.09 s | 1.00 |
| Four tests of a few nanoseconds | 20 million | 0.15 s | 0.04 s | 0.014 s | 1.01 |
| 64 quick, lenient tests | 2 million | 0.20 s | 0.12 s | 0.034 s | 1.06 |
| Three quick tests that everyone passes | 10 million | 0.10 s | 0.10 s | 0.026 s | 1.00 |

One worker can beat the plain loop because the compiler runs several of a batch's candidates side by side, if a test's loop has the same length for each. These benchmarks' tests are like that, and others gain less.

bench/choosing.stet gives 10 million candidates 64 tests of a few nanoseconds each, under nine sets of about 60 to 2,000 rules. This is the share of the workers' time that's spent in the tests, with one worker or four.

| Each test rejects up to | `look_ahead` off | On |
|-|-:|-:|
| 4% | 91 to 97% | 89 to 94% |
| 20% | 85 to 94% | 71 to 89% |
| 40% | 79 to 93% | 60 to 88% |
| Nearly everyone | 70 to 93% | 54 to 91% |

bench/record.stet gives 20 million candidates 12 tests of a few nanoseconds each. The record takes about 2 bytes a candidate in memory and 1 saved, and 7.5 if every candidate has its own order. During a run, each candidate that has yet to enter the line takes 2 more. Saving it, reading it back and forgetting a test each take about 20 ms at most. A mark takes 2 bytes, and adds about 20 ns to each slice.

| Each test rejects | 1 worker | With a record | 4 workers | With a record |
|-|-:|-:|-:|-:|
| Nobody | 0.44 s | 1.1 s | 0.13 s | 0.39 s |
| 5% | 0.33 s | 1.0 s | 0.09 s | 0.44 s |
| 40% | 0.09 s | 0.28 s | 0.03 s | 0.13 s |

## What's proved
No proof here rules out a panic, or a `passes` that never returns.

**Of a whole run.** proved.stet plays any number of workers on one thread, taking their steps in any order. It calls the real code that routes, tests and lists the candidates. It has no limit on failed calls, and sets each one's candidate aside. For any plan, options, verdicts, failed calls and timings:
- The survivors are exactly the candidates that pass every test, each listed once and in order.
- Each survivor's route is the order in which it really took the tests.
- Each candidate survived, was rejected or is listed as set aside, and just one of these.
- `set_aside` lists exactly the candidates for which a call failed, each once, in order and with that call's test.
- No candidate takes a test twice, or before its prerequisites, or after being rejected or set aside.
- A worker is only told to wait while another is on a trip. Every trip runs a batch, and there's at most one batch for each candidate and test, so nothing goes round forever.

**Of a whole run with a record.** proved.stet plays that too, from any record, and calls the real code that reads and adds to it. It may stop between any two batches. A real run can also lose the batches that are in progress when it stops.
- The record keeps every verdict that it had, and gains just those that were given, in their order. A failed call adds none.
- Nobody takes a test whose verdict the record holds, or takes one before passing its direct and indirect prerequisites.
- Nobody takes a test after being rejected by one of the plan's tests, or after being set aside in this run.
- In a run that ends, each candidate survived, has a rejection by one of the plan's tests in the record, or is listed as set aside, and just one of these. The list has just those for which a call failed in this run, and those that a mark kept out of it, each once and with that test.
- A candidate that's kept out had a mark for one of the plan's tests, and takes no test. A run that stops marks just those whom it would have listed so far, and one that ends leaves no marks. That a run heeds every mark that it should is only tested.
- If the plan's tests would still give their recorded verdicts, and fail for their marked candidates, a run that ends has exactly the candidates that pass them all, each listed once and in order. A route is the plan's tests in the order of the survivor's verdicts.
- There's no deadlock, and nothing goes round forever within one run. It isn't proved that a series of slices ever finishes.
- A run is refused just if the sizes differ or a name is repeated, and the record is then unchanged.

**Of each step,** on real threads too:
- A batch asks for as many answers as it has candidates. If `passes` has no side effects and there's no allowance, the batch keeps exactly those whose answer is "passed".
- With an allowance, each call that the run carries on from without a verdict uses up one place of it. A call with a verdict uses none, and no place is given once none is left. If `passes` has no side effects, only a failed call goes without a verdict, and a verdict is passed on unchanged.
- The workers' allowance is your `max_set_aside`, less the candidates that marks keep out.
- A plan's prerequisites are just those in your rules, and a plan is only refused for a fault that it has. The router starts with those prerequisites (and the indirect ones, if there's a record) and your `capacity` and `look_ahead`, and they never change. Each worker gets your `explore_every`, and `workers` and `batch_size` are never exceeded.
- The queues and the workers never hold more candidates than the capacity, and every call of the router ends.
- Unless a batch is exploratory, its test is the best for each of its candidates, by the router's estimates when its trip set out. With `look_ahead` off, it has the lowest cost per rejection of those that they may take. With it on, it's the first test of a path, and no other path has a lower cost per rejection. The arithmetic for those costs is only tested.
- A path has just its own test and the direct and indirect prerequisites that haven't been passed, and its cost takes them in the order that they'd have with `look_ahead` off.
- In a plan with no rules, the same estimates give a candidate the same next test, with `look_ahead` on or off.
- A trip starts no batch once its batches have taken 5 ms by the clock. When it comes back, each batch's time and counts go into its own test's estimate, once, and the router's scores are those estimates.
- A worker gets an exploratory turn after every `explore_every` batches, and at no other time, provided that some test which isn't already waiting has earned the time for one candidate. A trip that has time left takes a turn as soon as it has fresh candidates for a waiting test that can afford one. If every test is waiting, or every candidate has entered the line, any eligible candidates and any test that can afford one will do.
- At most one in `explore_every` of a worker's batches is exploratory. Turns can be saved up and spent in a row, but only one for each test. So no part of a run has more exploratory batches than its own turns, plus the number of tests.
- A worker gives a test no sample while that test's samples have taken more than its share of the worker's testing time, by the clock. The tests share one part in `explore_every` equally. Nothing limits how far a single sample may go over.
- A trip only cuts a parcel for a batch that has 256 candidates, or about 20 microseconds of work by its test's estimate, or that's a full batch for that test.
- A worker gives each trip back before it asks for another, and a trip that comes back wakes the workers if any was told to wait.
- With a record, a worker only hands over verdicts once it has checked for a cancel or a deadline since its batch ended, and starts no other batch until it has handed them over.
- A new record has no verdicts. Forgetting a test drops just its verdicts and marks, and leaves the others in their order.
- If `from_bytes` accepts what `to_bytes` wrote, it returns the same record. That it does accept it is only tested.

**Where the proofs stop.** A proof can't follow the workers across their locks. So in a real run, these are only tested:
- The threads take the same steps as proved.stet does, and a waiting worker is really woken.
- A failed call's candidate is set aside and listed while there's room in your `max_set_aside`, and the next failure stops the run.
- Your record comes back with its old verdicts and the new ones, even if the run fails.
- A cancel or a deadline leaves a mark for each candidate that was set aside before it, and for no call that it interrupted. A test's failure leaves none.

Generic code is proved for the types and closures that this package gives it. In proved.stet a test is a number, and a candidate lists the tests that would reject it and those that it would break. That stands for any `passes` whose answers don't change.

## What's checked on every run
A run panics if one of these is false.
- Each batch and trip that comes back accounts for all of its candidates, and a trip's survivors have every test in their masks.
- Every candidate has been rejected or set aside or has survived, before a run returns an outcome.
- The list of those set aside is no longer than the allowance.

## What's only tested
- Whole runs on simulated and real threads, against a plain loop and a log of every call, with capacities down to one candidate.
- That each answer which a batch asks for is the result of one call of your `passes`, and that nothing else calls it, since a claim can't count a closure's calls. "No test twice" and the exact survivors rest on this.
- That `look_ahead` settles on the expected orders, that it leaves most of the time for testing, and which parcels go first when a trip's are bound for different tests.
- The formulas for a test's and a path's cost per rejection and for how many candidates fit in a given time, how quickly the estimates follow real costs and rates, and that testing takes little longer than in the best order, or what rare slow calls add to that.
- That batches are repacked until they're full, that a slow test's are smaller, and that every worker gets a share.
- The order of the exploratory turns, which candidates count as fresh, and how large a sample may be.
- The history, the usage, stopping at a failure, a cancel or a deadline, and which of those the run then fails with.
- The loop of slices, that it saves however it ends, and that slices take little longer than an unbroken run. How long a signal takes to stop a run was measured by hand.
- That racing workers use the whole allowance and no more, which failure a run then ends with, and that the usage counts a failed call as a rejection.
- Series of runs with one record, through failures, candidates set aside, deadlines, saves, forgotten tests and changes of plan, against a log of every call. An interrupted call leaves no verdict, and each worker loses one batch at most.
- That saved bytes which were cut short or damaged are refused. That rests on a CRC-32, which catches any one changed byte and all but one in four billion of other accidents, but not a forgery.
- A record's saved size and the time that it adds, and that scattered candidates fill their batches. Its size in memory was measured by hand.
