# The speed of a screen
This page goes on from [README.md](../README.md) and [the guide](guide.md).

## How it works
- Candidates stay in your list. Their positions travel in *parcels*, whose members share a bit mask of the tests that they've passed. A batch may hold parcels with different masks.
- Each test has a queue, where thinned parcels are repacked into full batches. A slow test's batches are smaller, so that each takes about a millisecond.
- A worker takes its batch on a *trip* from test to test, by a copy of the router's estimates, so the candidates stay in one core's cache. What's left goes back to the queues once it's thin, too much for a slow test, or 5 ms old.
- The queues share one capacity, and a candidate keeps its place in that until it's rejected or survives. So a batch that comes back never waits for room.
- Old measurements fade, so the order follows a collection that changes partway through. The tests take turns at the exploratory batches, and pay for them out of the same share of the time. One whose sample was slower than expected waits until it has made that up. A test's samples are small until one does much better than its estimate.
- A batch that takes over four times as long as it was sized to is an *overrun*, and fades more slowly. Its test gets smaller batches. If those overrun too, it has rare slow calls, and they stay in its cost until the line has tested for four times as long as they took.
- Survivors are kept as bitmaps until the end. So a run needs little memory beyond its outcome, which takes 16 bytes for each survivor. A survivor that came through in a batch of one needs about 130 more until then.
- A record has a *page* for each 32,768 candidates, in which those with the same verdicts share one list of them. If most differ, each has its own, at five bits a verdict for 12 tests. A run first puts those who carry on into parcels by their masks, and the router packs those like any others. Workers add each batch's verdicts as it ends, and the survivors are read from the record.

## Where it's slow
A test has one cost and one rejection rate, wherever it comes in the order, and a batch is never interrupted. None of these affects the survivors.
- **One test rejects the candidates that another is slowest on.** The second then looks cheap, and keeps being tried first. Add a `Rule` to keep it behind.
- **A strict test has a lenient prerequisite,** even a cheap one. The prerequisite is ranked by its own rejections, so both come late. Turn on [`look_ahead`](guide.md#when-to-turn-on-look_ahead). That weighs one path at a time, so a shared step only comes forward if some one path through it is worth its cost.
- **Tests reject much the same candidates.** Whichever comes second looks lenient, and may stay there though it's the cheaper. Add a `Rule` to put it first.
- **A quick test suddenly becomes slow,** as it may in a sorted collection. The batch that meets the change was sized for the old cost, so it holds up its worker, and any deadline. Lower `batch_size`, or shuffle the collection.
- **A test has rare slow calls.** The router only learns of them by meeting them, and tries again now and then in case they've stopped. That adds up to a third to the best order's testing time, and a few slow batches for each worker in each run or slice. So it can take over three times the best order's if the whole screen is only as long as a few such batches for each worker. Slow calls are also missed if their batch takes under 4 ms, as it may with a low `batch_size`. If they do stop, the test may stay behind for four times as long as they took. Add a `Rule` to keep it behind from the start.
- **`explore_every` is 1.** Nearly every batch is then a small sample, which makes a plan of many quick tests up to ten times slower.
- **`look_ahead` is on, and there's very little testing between choices.** With 64 tests, a choice can take a microsecond. If they take a few nanoseconds each, a `batch_size` of 1,000 or so, or a run of only 10 ms on four workers, can spend less than half of its time in the tests. Keep the default `batch_size`.
- **A record is kept of very many batches, or of neighbors that differ widely.** Its cost grows with both. For 20 million candidates, 12 lenient tests that are tied at 10 µs add about 4 s to half an hour of testing, and at 1 ms about 40 s to two days. The last record also adds about 3 s to each later run. Those are scaled up from a million candidates. If 12 tests that reject 40% are each run on everyone, the last run takes 2 to 3 s.

## Measurements
To run one of these programs, use a line such as `stet build bench/main.stet -o tmp/bench && tmp/bench`. slow/long_screens.stet also checks the time of slices and of rare slow calls.

campaign/main.stet screens ten collections of 20 million compounds with each of three plans. These are the totals on four cores. Its peak is about 950 MB, of which one collection and its survivors are 890.

| Plan | Survivors | Time |
|-|-:|-:|
| A funnel of 12 tests, from a few nanoseconds to 10 microseconds | 0.1% | 0.85 s |
| A panel of 60 quick, lenient alerts | 9% | 5.2 s |
| A clean-up of four quick tests | 91% | 0.83 s |

The next are from bench/main.stet. The plain loop has one core, and is given the best fixed order, which the line has to find.

| Workload | Candidates | Plain loop | 1 worker | 4 workers | Work, against the best order |
|-|-:|-:|-:|-:|-:|
| Five tests of mixed cost | 10 million | 2.2 s | 0.47 s | 0.13 s | 1.02 |
| One test that's 500,000 times the others' cost | 10 million | 0.34 s | 0.33 s | 0.09 s | 1.00 |
| Four tests of a few nanoseconds | 20 million | 0.15 s | 0.04 s | 0.014 s | 1.01 |
| 64 quick, lenient tests | 2 million | 0.20 s | 0.12 s | 0.034 s | 1.06 |
| Three quick tests that everyone passes | 10 million | 0.10 s | 0.10 s | 0.026 s | 1.00 |

One worker can beat the plain loop because the compiler runs several of a batch's candidates side by side, if a test's loop has the same length for each. These benchmarks' tests are like that, and others gain less.

bench/choosing.stet gives 10 million candidates 64 tests of a few nanoseconds each, under nine sets of about 60 to 2,000 rules. This is the share of the workers' time that's spent in the tests, with one worker or four.

| Each test rejects up to | `look_ahead` off | On |
|-|-:|-:|
| 4% | 91 to 97% | 89 to 94% |
| 20% | 85 to 94% | 71 to 89% |
| 40% | 79 to 93% | 60 to 88% |
| Nearly everyone | 70 to 93% | 54 to 91% |

bench/record.stet gives 20 million candidates 12 tests of a few nanoseconds each. The record takes about 2 bytes a candidate in memory and 1 saved, and 7.5 if every candidate has its own order. During a run, each candidate that has yet to enter the line takes 2 more. Saving it, reading it back and forgetting a test each take about 20 ms at most. A mark takes 2 bytes, and adds about 20 ns to each slice.

| Each test rejects | 1 worker | With a record | 4 workers | With a record |
|-|-:|-:|-:|-:|
| Nobody | 0.44 s | 1.1 s | 0.13 s | 0.39 s |
| 5% | 0.33 s | 1.0 s | 0.09 s | 0.44 s |
| 40% | 0.09 s | 0.28 s | 0.03 s | 0.13 s |
