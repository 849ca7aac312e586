# Reviews

## 2027-01-08, at dd05fda
I called the package from a scratch project, on four real threads. These all gave the right answers:
- The ticket's seven cases, with looking ahead on and off.
- 4,000 generated runs, against a plain loop and a log of every call. They had up to 70,001 candidates and 64 tests, allowances from 0 to 2^55, extreme options, and records that were saved, partly forgotten and used with other plans.
- 40,000 runs in which workers raced to fail, and 400 in which a test reached its own time limit. Each ended with a call's own failure.
- Setting aside all of 20 million candidates, which took 3.1 s and 48 bytes each.
- A saved record that was cut at every length, changed at every byte, or written twice over.

### Bug: a screen that's run in slices stalls once it has set candidates aside
**Input.** The compounds are 0 to 999,999, and the plan is `[weight, docking]` with no rules. Weight passes the multiples of K. Docking fails at once for the multiples of 1,000. For any other it computes for a time T, and passes the multiples of 3. Run README.md's loop of slices with one record and `max_set_aside: 1001`, so the allowance is never spent.

**The right answer.** It should end in about the time of one unbroken run, with 1,000 set aside. README.md asks that a slice be much longer than the slowest call, and long enough to repeat the failed calls. Here it's 100 or 200 times the slowest call, and all of the failed calls together take under a millisecond. SPEC.md says that the total testing time must be small.

**What it did.**

| K | T | Slice | Workers | One unbroken run | In slices, if docking rejects those compounds | In slices, as above |
|-|-|-|-|-|-|-|
| 100 | 2 ms | 200 ms | 1 | 18 s | 22 s | Stalled from slice 14, about 13% of the way |
| 100 | 2 ms | 200 ms | 4 | Not run | 5.5 s | 168 s |
| 500 | 100 ms | 20 s | 4 | 26 s | 26 s | Unfinished when I stopped it at 300 s |

In the first row, slices 14 to 38 each took 467 ms and added just one verdict to the record, none of them docking's. I stopped it there. In the last, the second slice took 86 s and added four verdicts. Each slice ends with an ordinary `timed_out`, so the loop goes on with no warning.

This resembles README.md's "A quick test suddenly becomes slow", but the malformed compounds are spread evenly, one in a thousand, and an unbroken run has no trouble. With `batch_size: 16`, the first row ends in 25 s.

### For the owner to decide
I saw each of these. README.md or NOTES.md names the gap behind the first three.
1. **Slow failures stop a sliced screen for good.** Of 100,000 compounds, every hundredth fails after 20 ms, and a slice is 200 ms. The record had 3,928 verdicts after 50 slices, and the same after 100. This bears on the open question in NOTES.md.
2. **A record gives wrong survivors for a reordered collection, with no warning.** I screened 0 to 999 by two and three, and then the reversed list with the same record. All 333 survivors were wrong.
3. **A deadline can be far overrun.** Where a quick test took 1 ms for compounds 50,000 to 69,999 of 100,000, a deadline of 200 ms ended the run after 8 s.
4. **README.md's loop of slices takes a test's own timeout for the end of a slice.** If `passes` fails with `tasks.CancelReason.timed_out` for one compound, as one in tests/set_aside.tests does, and no allowance covers it, the loop retries forever. I stopped it after 1,000 rounds of 5 ms. Each run fails as it should.
5. **A test that's broken for everyone doesn't always stop the screen,** though README.md and the ticket say so. If it fails slowly it's ranked last, and fewer may reach it than the allowance. With a million compounds, a filter that passes 50, a test that always fails after 10 ms and an allowance of 100, the run ended well with no survivors and 54 set aside. The ticket's case 4 permits that.
