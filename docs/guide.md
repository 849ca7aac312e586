# A guide to screening
This page goes on from [README.md](../README.md), which shows how to run a screen.

## The outcome
A run that ends well returns an `Outcome`. A survivor's *route* is the order in which it took the tests, and the *router* is the part of the package that chooses those orders.

| The outcome has | Which is |
|-|-|
| `survivors` | Each survivor's position and route, in the candidates' order |
| `routes` | Each order of the tests that some survivor took |
| `set_aside` | The position of each candidate that was set aside, and the test whose call failed, in the candidates' order |
| `history` | The changes in the router's preferred order, sampled for each thousandth of the candidates |
| `usage` | How many candidates each test saw and rejected, and the time that it took |
| `batches`, `exploratory_batches` | How many were run |

## The options
To change these, pass a `screening.Options` after the candidates.

| Option | Default | What it sets |
|-|-|-|
| `workers` | One for each core | The most threads to use |
| `batch_size` | 16,384 | The most candidates in a batch |
| `capacity` | A batch for each test, and two for each worker | The most candidates in all of the queues and batches together |
| `explore_every` | 16 | One batch in this many is exploratory. `none` turns that off |
| `look_ahead` | Off | Whether a prerequisite is ranked together with the tests behind it |
| `max_set_aside` | 0 | How many failed calls the whole run may get past, by setting their candidates aside |

## Setting candidates aside
A big collection has a few malformed compounds, on which some test fails with an error. Give the run an allowance for those, with or without a record.

```stet
outcome = plan.screen(compounds, screening.Options { max_set_aside: 100 }, passes)
for entry in outcome.set_aside {
  Console.print("compound {entry.index} broke {entry.test}")
}
```

When a call fails, its candidate is *set aside*. It takes no more tests and isn't a survivor, and the rest of its batch carries on. The usage and the router's estimates count that call as a rejection by its test. The failure itself isn't kept, so call the test again to see it.

- **The allowance is for the whole run,** and not for each worker or test. If more calls fail, the run stops, and fails with the failure of one of them. So a test that's broken for everyone stops the screen early, but only if more candidates reach it than the allowance. Otherwise the run ends well, with no survivors, and lists those that reached it.
- **The list may depend on the order chosen.** A candidate that's rejected before it reaches the test that it would break is just rejected. So the list may differ from one run to the next, and so may whether the allowance is enough. The survivors of a run that ends well are always the same.
- **A record has no verdict for a failed call.** The candidate keeps its earlier verdicts. After a run that ends well or with a test's failure, the next one carries on from those, so a mended test gets its turn.
- **A run that a cancel or a deadline stops leaves *marks* in its record,** of who was set aside and at which test. They're saved with it. The next run gives those candidates no test. It lists them and counts them against its allowance, but not in its usage. So the slices of a screen share one allowance and one list.
- **A mark is dropped** if its test is forgotten or isn't in a run's plan, or if a test in the plan has rejected its candidate. The rest are all dropped if they outnumber a run's allowance at its start, and once a run ends well or with a test's failure. So if you mend a test partway through a screen, run once more after it ends.
- **A cancel or a deadline sets nobody aside.** If a call fails after one, the run fails with the cancel's reason, with or without an allowance. A panic isn't a failure, and no allowance covers it.

A run with no allowance costs what it would without the option. With one, a test of a nanosecond or so that can fail takes up to a fifth longer, and each failure takes about 150 ns, and up to 50 bytes.

## Keeping the verdicts
A `Record` holds one collection's verdicts: which tests each candidate passed or was rejected by, in order. `screen_with_record` has each candidate carry on from those, and adds its own, even if it then fails, is canceled or reaches its deadline. Such a run loses one batch's verdicts for each worker, at most. README.md has [a program](../README.md#running-a-long-screen-in-slices) that uses this to run a long screen in slices.

| Call | What it does |
|-|-|
| `Record.new(size)` | Makes an empty record for a collection of that size |
| `plan.screen_with_record(candidates, edit record, options, name_of, passes)` | Runs the plan. `name_of` gives the name that the record knows a test by. It fails with a `RecordError`, before any test or change, if the sizes differ or two tests have the same name |
| `record.verdicts(index)` | Lists one candidate's verdicts, each with its `test` and whether it `passed` |
| `record.forget(name)` | Drops one test's verdicts and marks, and keeps the others in their order |
| `record.to_bytes()`, `Record.from_bytes(bytes)` | Saves it, and reads it back. Bytes that were cut short or damaged fail with `DamagedRecord` |

**A record can't tell that a compound or a test has changed.** It only knows positions and names. If you change a test, even just its threshold, `forget` it or give it a new name. If you change or reorder the compounds, start a new record. Otherwise the old verdicts stand, and the survivors may be wrong.

- The plan and the options may change between runs, and a record may hold more than 64 tests. Verdicts of tests outside the plan are kept but don't count, so dropping a test brings back those that it rejected.
- A new rule leaves old verdicts standing, but no test is given until all of its prerequisites, direct or indirect, have been passed.
- The outcome has the whole collection's survivors, and a route is the plan's tests in the order of their verdicts. The usage, the batch counts and the history cover this run alone, and the estimates start afresh.
- A batch that ends after the deadline isn't kept, since its test may have been interrupted. So make a slice much longer than your slowest call, or it may get nowhere.

## How long stopping takes
A cancel or a deadline ends a test's waits, but nothing interrupts a batch that's computing. A batch is about a millisecond of calls, or one call if that's longer. It can take far longer if its calls are [slower than expected](speed.md#where-its-slow), and at worst it's `batch_size` of the slowest.
- **A deadline** stops the run once the batches in progress have ended.
- **A cancel, a caught signal or another worker's failure can take several batches more.** A thread that's computing only hears of one between batches, and not after every batch, and a cancel has to pass through main's thread first. On four workers, a signal took up to five batches to stop a run, which is 40 s with calls of 8 s.
- **An uncaught signal loses the slice in progress.** README.md's loop of slices catches none, so Ctrl-C ends it at once, and the file stays as the last slice left it. To save first, run the loop inside `sockets.until_signal([:int, :term], grace, …)`. Make `grace` long enough to stop and save, since the program is killed when that runs out, or at a second Ctrl-C.

## When to turn on `look_ahead`
Turn it on if a `Rule` puts a lenient step before a strict filter, as when a 3D shape has to be made before its fit can be tested. Otherwise the step is ranked by its own few rejections, and both come last. Say that shape takes 10 µs and rejects nobody, fit takes 5 µs and rejects 99%, and docking takes 500 µs and rejects 30%.

| Options | Order | Time for each candidate |
|-|-|-:|
| `Options {}` | docking, shape, fit | 510 µs |
| `Options { look_ahead: true }` | shape, fit, docking | 20 µs |

With it on, each test that a candidate has yet to pass has a *path*: that test and its unpassed prerequisites, direct or indirect, in the order that they'd have with it off. The candidate goes to the first test of the path with the lowest cost per rejection, and the choice is made again after each test. The survivors are the same either way. A plan with no rules gains nothing, so leave it off there.
