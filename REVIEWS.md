# Reviews

## 2027-01-08, at dd05fda
I called the package from a scratch project, on four real threads. These all gave the right answers:
- The ticket's seven cases, with looking ahead on and off.
- 4,000 generated runs, against a plain loop and a log of every call. They had up to 70,001 candidates and 64 tests, allowances from 0 to 2^55, extreme options, and records that were saved, partly forgotten and used with other plans.
- 40,000 runs in which workers raced to fail, and 400 in which a test reached its own time limit. Each ended with a call's own failure.
- Setting aside all of 20 million candidates, which took 3.1 s and 48 bytes each.
- A saved record that was cut at every length, changed at every byte, or written twice over.

### Bug: a screen that's run in slices stalls once it has set candidates aside
**Input.** The compounds are 0 to 999,999, and the plan is `[weight, docking]` with no rules. Weight passes the multiples of K. Docking fails at once for the multiples of 1,000. For any other it computes for a time T, and passes the multiples of 3. Run README.md's loop of slices with one record and `max_set_aside: 1001`, so the allowance is never spent.

**The right answer.** It should end in about the time of one unbroken run, with 1,000 set aside. README.md asks that a slice be much longer than the slowest call, and long enough to repeat the failed calls. Here it's 100 or 200 times the slowest call, and all of the failed calls together take under a millisecond. SPEC.md says that the total testing time must be small.

**What it did.**

| K | T | Slice | Workers | One unbroken run | In slices, if docking rejects those compounds | In slices, as above |
|-|-|-|-|-|-|-|
| 100 | 2 ms | 200 ms | 1 | 18 s | 22 s | Stalled from slice 14, about 13% of the way |
| 100 | 2 ms | 200 ms | 4 | Not run | 5.5 s | 168 s |
| 500 | 100 ms | 20 s | 4 | 26 s | 26 s | Unfinished when I stopped it at 300 s |

In the first row, slices 14 to 38 each took 467 ms and added just one verdict to the record, none of them docking's. I stopped it there. In the last, the second slice took 86 s and added four verdicts. Each slice ends with an ordinary `timed_out`, so the loop goes on with no warning.

This resembles README.md's "A quick test suddenly becomes slow", but the malformed compounds are spread evenly, one in a thousand, and an unbroken run has no trouble. With `batch_size: 16`, the first row ends in 25 s.

### For the owner to decide
I saw each of these. README.md or NOTES.md names the gap behind the first three.
1. **Slow failures stop a sliced screen for good.** Of 100,000 compounds, every hundredth fails after 20 ms, and a slice is 200 ms. The record had 3,928 verdicts after 50 slices, and the same after 100. This bears on the open question in NOTES.md.
2. **A record gives wrong survivors for a reordered collection, with no warning.** I screened 0 to 999 by two and three, and then the reversed list with the same record. All 333 survivors were wrong.
3. **A deadline can be far overrun.** Where a quick test took 1 ms for compounds 50,000 to 69,999 of 100,000, a deadline of 200 ms ended the run after 8 s.
4. **README.md's loop of slices takes a test's own timeout for the end of a slice.** If `passes` fails with `tasks.CancelReason.timed_out` for one compound, as one in tests/set_aside.tests does, and no allowance covers it, the loop retries forever. I stopped it after 1,000 rounds of 5 ms. Each run fails as it should.
5. **A test that's broken for everyone doesn't always stop the screen,** though README.md and the ticket say so. If it fails slowly it's ranked last, and fewer may reach it than the allowance. With a million compounds, a filter that passes 50, a test that always fails after 10 ms and an allowance of 100, the run ended well with no survivors and 54 set aside. The ticket's case 4 permits that.

## 2027-01-08, a second review, at e19749b
I called the package from a scratch project on four real threads, and looked where the review above didn't. I saw no wrong survivor. These all went well:
- Sorted and clustered collections, a test that rejects everyone, and a `batch_size` of 2^50. Each took about as long as in the best order. A test whose first call takes a second cost one more second at most.
- 64 tied tests, and 63 quick ones behind a slow one.
- Records of 1 to 300 million candidates that were saved, read back, partly forgotten and run again.
- A screen inside another's test, three of those at once, the same on one core, and empty or accented names.
- An importer's `stet release`, of that program and of demo/slices.stet.

### Bug 1: a test with rare slow calls keeps being put first, and the screen takes ten times as long
**Input.** The compounds are 0 to 2,999,999, and the plan is `[filter, docking]`, with no rules, no record and the default options. Filter computes for 10 µs, and passes one in 1,000. Docking passes one in 10. It computes for 1 s on one compound in 1,000, and for 1 µs on the others. Three independent hashes of the compound decide those things, so the collection is the same throughout, and the tests are unrelated. No call fails.

**The right answer.** Filter should come first, for a run of about 8 s. It costs 10 µs for each rejection, and docking costs 1.1 ms. SPEC.md says that the total testing time must be small, and README.md that "testing takes little longer than in the best order".

**What it did.** It gave docking a tenth of the collection, and the history had over 150 changes of order. Each run that ended had 273 survivors.

| Run | Elapsed | Testing time | Calls of docking |
|-|-:|-:|-:|
| As above, twice | 78 s, 84 s | 308 s, 333 s | 295,067, 306,320 |
| With a `Rule` that puts filter first | 8.0 s | 32 s | 2,921 |
| With no rule, if docking always takes its mean of 1 ms | 8.7 s | 35 s | 3,995 |
| As above, with `batch_size: 16` | Stopped at 200 s | | |

README.md's "Where it's slow" doesn't list this. The nearest case is "A quick test suddenly becomes slow", but the slow compounds are already scattered, and a lower `batch_size` made it worse.

With 300,000 compounds and one worker, it took 32 s against 3 s with the rule. A milder spread shows it too: if one docking call in 20 takes 100 ms, 300,000 compounds had 21 s of testing against 4 s.

### Bug 2: README.md's loop of slices loses a whole slice at a cancel, if a call takes over 5 s
**Input.** Run README.md's loop, with its ten-minute slices, on the compounds 0 to 999. The tests are those of demo/slices.stet, but docking first computes for 8 s. Put `sockets.until_signal([:int, :term], 60s, …)` around the loop, so that a signal cancels it, and send SIGTERM after 41 s.

**The right answer.** screen.record should have the verdicts so far. README.md says that a canceled run "loses one batch's verdicts for each worker, at most", and its loop says "A cleanup can save after a cancel". The slice is 75 times the slowest call.

**What it did.** The run came back 31 s after the signal, with 1,081 verdicts in memory. The save then failed: it logged that `as_cleanup` "ran out of time", and ended with `"screen.record": it was stopped`. No file was written. That happened in two more runs, with 100 compounds and two workers. With calls of 2 s, the record was saved, and so it was at an ordinary end of a slice with calls of 8 s.

### Bug 3: README.md's loop of slices quits after one slice, if a test runs a program or reads a file
**Input.** Run README.md's loop with no allowance, as it's written there, on the compounds 0 to 9,999 in slices of 1 s. The tests are those of demo/slices.stet, but docking first calls `exec.run("sleep 0.002")`, which stands for a docking program.

**The right answer.** It should carry on, and end with 175 survivors, as one unbroken run does in 2 s. README.md says that `passes` "may wait or fail", and that the loop runs a long screen in slices. The comment on `Plan.screen` says that at a deadline "the run fails with the reason".

**What it did.** In all 11 runs, it exited with 1 and `error: "sleep": it was stopped`, and gave no survivors. The record is saved, but someone has to start the program again for each slice. The same happened where docking read a small file with `io.read`, on 5 million compounds in slices of 200 ms. With `max_set_aside: 1`, both ended with the right number of survivors and nobody set aside.

NOTES.md has the rule behind this ("With no allowance, a call that fails after a cancel or a deadline ends the run with its own failure"), and a test pins it. So the owner should decide whether that rule or README.md's loop is wrong.

### For the owner to decide
1. **Ctrl-C loses the slice in progress.** README.md's loop catches no signal, so SIGINT after 5 s left no file. With its slices, that can be ten minutes of verdicts, and README.md doesn't say so.
2. **A caught signal is slow to stop tests that only compute.** In bug 2, it took 31 s with calls of 8 s, and 7 s with calls of 2 s. README.md says that a cancel ends the run "once the batches in progress have ended". I didn't find out how much of that passed before the signal became a cancel.
