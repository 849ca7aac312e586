# screening
A Stet package that runs candidates through pass-or-fail tests on several cores. It measures each test as it goes, and sends each batch to whichever eligible test is rejecting the most for the least time. You get the survivors, and the orders that were chosen.

## Using it
Add it with `stet add PATH/TO/THIS/FOLDER lab/screening`, and put `trusted` at the end of its entry in your package.stet. Stet only lets a trusted package start threads. This one uses nothing but tasks and a clock.

```stet
import lab/screening { Plan, Rule }

type Assay = docking | solubility | weight

data Compound { daltons: Int, log_p: F64, affinity: Int }

fn main() {
  compounds = List.filled_by(1_000_000, n => {
    Compound { daltons: n % 1000, log_p: F64(n % 7), affinity: n % 101 }
  })

  // The router may use any order in which solubility comes before docking.
  plan = Plan.new(Assay.all, [Rule { first: :solubility, then: :docking }])
  outcome = plan.screen(compounds, passes: (assay, compound) => match assay {
    :docking => compound.affinity > 95
    :solubility => compound.log_p < 5.0
    :weight => compound.daltons < 500
  })

  Console.print("{outcome.survivors.size} survivors")
  for survivor in outcome.survivors.first_items(3) {
    Console.print("compound {survivor.index} took {outcome.routes[survivor.route]}")
  }
}
```

`Plan.new` fails for a repeated test, a rule that names an unknown one, a cycle, or more than 64 tests. `passes` is called from several threads at once. It may wait or fail, and its failure ends the run. So does a cancel or a deadline. Call `screen` from main's own task, since anywhere else it runs on one core.

| The outcome has | Which is |
|-|-|
| `survivors` | Each survivor's position and route, in the candidates' order |
| `routes` | Each order of the tests that some survivor took |
| `history` | The changes in the router's preferred order, sampled after each thousandth of the candidates |
| `usage` | How many candidates each test saw and rejected, and the time that it took |
| `batches`, `exploratory_batches` | How many were run |

To change these, pass a `screening.Options` after the candidates.

| Option | Default | What it sets |
|-|-|-|
| `workers` | One for each core | The most threads to use |
| `batch_size` | 16,384 | The most candidates in a batch |
| `capacity` | A batch for each test, and two for each worker | The most candidates in all of the queues and batches together |
| `explore_every` | 16 | One batch in this many is exploratory. `none` turns that off |

demo/main.stet is a longer example, and bench/main.stet and campaign/main.stet time the line. To run one, `stet build demo/main.stet -o tmp/demo && tmp/demo`.

## How it works
- Candidates stay in your list. Their positions travel in *parcels*, whose members share a bit mask of the tests that they've passed.
- Each test has a queue, where thinned parcels are repacked into full batches. A slow test's batches are smaller, so that each takes about a millisecond.
- A worker takes its batch on a *trip* from test to test, by a copy of the router's estimates, so the candidates stay in one core's cache. What's left goes back to the queues once it's thin, too much for a slow test, or 5 ms old.
- The queues share one capacity, and a candidate keeps its place in that until it's rejected or survives. So a batch that comes back never waits for room.
- Old measurements fade, so the order follows a collection that changes partway through. The tests take turns at the exploratory batches, whose sizes keep them within about the same share of the time. A test's samples are small until one does much better than its estimate.
- Survivors are kept as bitmaps until the end. So a run needs little memory beyond its outcome, which takes 16 bytes for each survivor.

A test has one cost and one rejection rate, wherever it comes in the order. So the order may not be the best if tests reject much the same candidates, or if a strict test has a costly prerequisite.

## Speed
campaign/main.stet screens ten collections of 20 million compounds with each of three plans. These are the totals on four cores. Its peak is about 950 MB, of which one collection and its survivors are 890.

| Plan | Survivors | Time |
|-|-:|-:|
| A funnel of 12 tests, from a few nanoseconds to 10 microseconds | 0.1% | 0.85 s |
| A panel of 60 quick, lenient alerts | 9% | 5.2 s |
| A clean-up of four quick tests | 91% | 0.83 s |

The next are from bench/main.stet. The plain loop has one core, and is given the best fixed order, which the line has to find.

| Workload | Candidates | Plain loop | 1 worker | 4 workers | Work, against the best order |
|-|-:|-:|-:|-:|-:|
| Five tests of mixed cost | 10 million | 2.2 s | 0.47 s | 0.13 s | 1.02 |
| One test that's 500,000 times the others' cost | 10 million | 0.34 s | 0.33 s | 0.09 s | 1.00 |
| Four tests of a few nanoseconds | 20 million | 0.15 s | 0.04 s | 0.014 s | 1.01 |
| 64 quick, lenient tests | 2 million | 0.20 s | 0.12 s | 0.034 s | 1.06 |
| Three quick tests that everyone passes | 10 million | 0.10 s | 0.10 s | 0.026 s | 1.00 |

One worker can beat the plain loop because the compiler runs several of a batch's candidates side by side, if a test's loop has the same length for each. These benchmarks' tests are like that, and others gain less.

## What's proved
These hold for each call of the router or a trip that returns.
- A batch only has parcels that haven't passed its test, and have passed all of that test's prerequisites. No route has a test twice.
- Unless a batch is exploratory, its test has the lowest cost per rejection of those that its parcels may take, by the router's estimates when its trip set out. At most one in `explore_every` of a worker's batches is exploratory.
- A parcel is only put with the survivors once its mask has every test, and no accepted plan can leave a parcel with no test to take before that.
- The queues and the workers never hold more candidates than the capacity.
- The router only tells a worker to wait while another is on a trip, and only says that it has finished when the numbers rejected and surviving add up to the collection's size. That a batch or a trip accounts for all of its candidates is checked each time one comes back.

## What's only tested
- That the survivors are exactly those that pass every test, and that no candidate takes one twice. The proofs are about parcels and counts. That a parcel keeps the right members, and that the result lists them, is tested against a plain loop and a log of every call.
- That a run ends: the router's own loops finish, each trip runs at least one batch, and a waiting worker is woken. Simulated and real threads try this with capacities down to one candidate.
- That the rules and the options reach the router as given, that the estimates follow real costs and rates, and that testing takes little longer than in the best order.
- The history, and stopping at a failure or a deadline.
