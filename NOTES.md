# Notes

## Open questions
- **How many tests may a line have?** SPEC.md gives no limit, but asks for a bit mask. The mask is one 64-bit word, so a plan with more than 64 tests is refused.
- **Does each candidate need a mask of its own?** Here, candidates that have passed the same tests in the same order travel in one parcel and share its mask, so routing costs nothing for each candidate. A batch may hold parcels with different masks.
- **What is the "history of the chosen orders"?** It could be each survivor's own order, or how the router's preference changed over the run. The result has both.
- **What does a "required ordering" require?** It's read as pairs: no candidate takes one test until it has passed the other. The router still goes by each test's own cost per rejection, as SPEC.md says, so it doesn't hurry through a lenient test to reach a strict one behind it. That conflicts with "total testing time must be small": one such plan took 33 times as long as in its best order. Ranking a prerequisite together with the tests behind it would mend that, but would change SPEC.md's rule.
- **Should a test's estimate depend on what came before it?** It's read as no. Where a filter removed the 1% of candidates that another test was very slow on, a run took 22 times as long as in the best order, unless a rule put the filter first. With two slow tests that rejected the same candidates, it took 1.7 times as long. An estimate for each pair of tests could see both, but would need far more samples.
- **Must a batch stop early if its test has become much slower?** SPEC.md only has costs varying between collections, so it's read as no. When a test went from 10 ns to 1 ms partway through, one batch took 10 s, and a deadline would have had to wait for it. The alternative is to read the clock inside a batch and hand back the rest, at some cost to quick tests.
- **How fresh is "currently"?** A worker runs several batches in a row by one copy of the router's estimates, which can be about 5 ms of testing old. Asking the router before every batch made quick tests up to three times slower.
- **Must the "fixed share" of exploratory batches be evenly spaced?** It's read as no. A turn comes after every Nth batch, but waits for fresh candidates, and those mostly come at the start of a trip. So a worker may explore several times in a row, on the turns that it has saved. With 64 tests, 67 in a row have been seen. Spacing them out would lose most turns on long trips, or sample candidates that other tests had already thinned.

## Rules that must always hold
1. The survivors are exactly the candidates that pass every test, each listed once.
2. Nobody takes a test twice, and nobody takes another after failing one.
3. Nobody takes a test before passing those that are required first.
4. Apart from a fixed share of exploratory batches, candidates go to their eligible test with the lowest cost per rejection, as measured when their trip left the router. A trip starts no batch after 5 ms of testing.
5. The line never holds more candidates than its capacity, and never deadlocks.
6. A run that's cut short fails. It never passes off some of the survivors as all of them.
7. A survivor's history is the order in which it really took the tests.
8. A worker gets an exploratory turn only after every Nth batch, and always does if a test can take it. No test saves up more than one turn.
9. The tests share an Nth of a worker's testing time equally, for their samples. A test that's over its share gets no sample.

## Other rules that a user would notice
- A test that has never run counts as the best, so each gets an early trial. Its first batch has one candidate, and later ones grow from there.
- Cost is elapsed time, so it includes a test's waits, and time when its thread wasn't running.
- Every test is credited with one extra rejection, so of those that reject nobody, the ones that are cheaper or have lately seen fewer candidates come first.
- A test skips its exploratory turn until it has earned the time for one candidate, beyond what its samples have really taken. So after a sample that was far slower than expected, it may go a long time without one. If no test can take a turn, that batch is routed as usual.
- Each worker has its own exploratory turns. A turn waits for candidates that have just become eligible for its test, so a few may be unused at the end of a run.
- An exploratory batch has at most 256 candidates, unless that test's last one cost less than half of its estimate for each rejection. A lack of savings doesn't make it smaller than 20 microseconds of work.
- The survivors are the same in every run, but the routes, the history and the usage depend on timing.
- The history samples the order that a trip set out with, when that trip comes back. So it starts with the order from before any measurement, and with several workers it may go back and forth around a change.
- If the capacity or the collection is too small to give every worker a batch, the batch size is lowered.
- With no tests, every candidate survives. With no tests or no candidates, the history is empty.
- After a failure or a cancel, the other workers finish the batches that they have, and start no more.
