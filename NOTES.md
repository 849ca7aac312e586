# Notes

## Open questions
- **How many tests may a line have?** SPEC.md gives no limit, but asks for a bit mask. The mask is one 64-bit word, so a plan with more than 64 tests is refused.
- **Does each candidate need a mask of its own?** Here, candidates that have passed the same tests in the same order travel in one parcel and share its mask, so routing costs nothing for each candidate. A batch may hold parcels with different masks.
- **What is the "history of the chosen orders"?** It could be each survivor's own order, or how the router's preference changed over the run. The result has both.
- **What does a "required ordering" require?** It's read as pairs: no candidate takes one test until it has passed the other. The router still goes by each test's own cost per rejection, as SPEC.md says, so it doesn't hurry through a lenient test to reach a strict one behind it.

## Rules that must always hold
1. The survivors are exactly the candidates that pass every test, each listed once.
2. Nobody takes a test twice, and nobody takes another after failing one.
3. Nobody takes a test before passing those that are required first.
4. Apart from a fixed share of exploratory batches, candidates go to their eligible test with the lowest measured cost per rejection.
5. The line never holds more candidates than its capacity, and never deadlocks.
6. A run that's cut short fails. It never passes off some of the survivors as all of them.
7. A survivor's history is the order in which it really took the tests.
