# Notes

## Rules that must always hold

### The outcome
1. A run that ends well has as its survivors exactly the candidates for which every test answers "passed", each listed once. That holds whatever the order and the options, and however many runs, stops, saves and changes of plan came before, provided that every changed test was forgotten. A test that was only mended needn't be, once its marks have been dropped.
2. A survivor's route is the order in which it really took the plan's tests, in this run or in its record's earlier ones.
3. In a run that ends well, each candidate survived, was rejected or is listed as set aside, and just one of these. The list is in the candidates' order, and names the test whose call failed. The usage and the estimates count that call as a rejection by that test.
4. The list is never longer than the allowance, which is for the whole run. The first failed call beyond it stops the run, which fails with the failure of one of those calls.
5. A run that's cut short fails, and never passes off some of the survivors as all of them. A call that fails after a cancel or a deadline ends the run with the cancel's reason, with or without an allowance.

### The line
6. Nobody takes a test twice, or before passing all of its direct and indirect prerequisites, or after being rejected or set aside. A record's verdicts of the plan's tests count for this, even under a new rule. Its other verdicts don't, and a call that failed in an earlier run only does while its mark stands.
7. Apart from a fixed share of exploratory batches, candidates are routed afresh after each test, by the estimates that their trip set out with. A trip starts no batch after 5 ms of testing.
   - With `look_ahead` off, they go to their eligible test with the lowest cost per rejection.
   - With it on, they go to the first test of a path with the lowest cost per rejection. Each test that they haven't passed has a *path*: that test and its direct or indirect prerequisites that they haven't passed, in the order that the rule for "off" would give to just those tests.
   - A path's cost per rejection is the time that a candidate is expected to spend on it, stopping at a rejection, over the chance that it rejects the candidate. The tests are taken as independent. A path of one test has that test's cost per rejection.
   - In a plan with no rules, `look_ahead` changes no choice.
8. A worker gets an exploratory turn only after every Nth batch, and always does if a test can take it. No test saves up more than one turn. The tests share an Nth of the worker's testing time equally for their samples, and one that's over its share gets no sample.
9. The line never holds more candidates than its capacity, and never deadlocks.

### The record
10. A record holds only verdicts that were really given, in the order given. A call that failed is no verdict, but a run that a cancel or a deadline stops leaves a *mark* for everyone who is set aside, with the test whose call failed. That includes those in a batch whose verdicts are lost. A call that the cancel or the deadline may have interrupted leaves neither a verdict nor a mark.
11. A record keeps its verdicts until it's told to forget their test. A run that's cut short loses those of one batch for each worker, at most.
12. A run gives a marked candidate no test. It lists the candidate and counts it against its allowance, but not in its usage. So a screen in slices lists everyone whom it set aside, once.
13. A mark is dropped if its test is forgotten. A run drops one at its start if its test isn't in the plan, or a test in the plan has rejected its candidate, and then drops the rest if they outnumber its allowance. A run that ends well, or with a test's failure, leaves none.
14. A run is refused, before any test and with its record unchanged, if the collection's size isn't the record's, or two of its tests have the same name.
15. A saved record opens with its verdicts and its marks, even if an earlier version saved it. One that was cut short or damaged is refused with an error, never a crash.
16. A record of 20 million candidates and 12 tests takes at most 8 bytes a candidate, in memory or saved. Each mark's 2 bytes may come on top of that.

## Other rules that a user would notice
SPEC.md, README.md and its pages in docs/ give the rest.
- A test that has never run counts as the best, so each gets an early trial. Its first batch has one candidate, and later ones grow from there.
- Cost is elapsed time, so it includes a test's waits, and time when its thread wasn't running.
- A batch that takes over 4 ms, and over four times its test's recent cost for one candidate, is an *overrun*. The test's batches are then sized by its overruns' time for each candidate, until it has gone without one for four times as many candidates as it took to meet them.
- Until then, that time is also the least that the test is taken to cost, but only until the line has tested for four times as long as the overruns took. For a batch that was larger than the new size, just that size's share of its time counts.
- Every test is credited with one extra rejection, so of those that reject nobody, the ones that are cheaper or have lately seen fewer candidates come first.
- A path's cost uses the same hopeful estimates. So a test that has never run is taken to reject everyone at no cost, and a path's tests each bring their extra rejection. A path that has stopped rejecting may therefore come first again for a moment, and the history can show that.
- With `look_ahead` on, the test that would have been chosen without it keeps its place unless some path is strictly better than that test alone.
- A test skips its exploratory turn until it has earned the time for one candidate, beyond what its samples have really taken. So after a sample that was far slower than expected, it may go a long time without one. If no test can take a turn, that batch is routed as usual.
- Each worker has its own exploratory turns. A turn waits for candidates that have just become eligible for its test, so a few may be unused at the end of a run.
- An exploratory batch has at most 256 candidates, unless that test's last one cost less than half of its estimate for each rejection. A lack of savings doesn't make it smaller than 20 microseconds of work.
- The routes, the history and the usage depend on timing, so they may differ between runs that have the same survivors.
- The history samples the order that a trip set out with, when that trip comes back. So it starts with the order from before any measurement, and with several workers it may go back and forth around a change.
- If the capacity or the collection is too small to give every worker a batch, the batch size is lowered. With a record, only the candidates that carry on count for that.
- With no tests, every candidate survives. With no tests or no candidates, the history is empty.
- Once a cancel or another worker's failure has reached a worker, it finishes the batch that it has, and starts no more.
- The history counts a candidate that's set aside as decided, and leaves out one that's marked.
- With a record, a batch whose failed call stops the run loses all of its verdicts. So does one that ends after a cancel or a deadline, even if its test never waits.
- With a record, the history counts and samples only the candidates that carry on, so its `decided` starts at 0. Its orders still list the whole plan, and a test that nobody needs ranks as one that has never run.
- For an exploratory turn, a candidate that carries on counts as just eligible until it takes a test in this run.
- Names are compared exactly, and any text is a name, even an empty one.
- Looking up a position that's outside a record's collection panics, as it does for a list.
- If a test's own timeout stops a run, but the other workers only finish after the slice's end, README.md's loop goes round again, and ends when it next meets that failure.
