// Builds an outcome from what the workers leave, in the plan's own terms.

part of screening

import ../line/failed_call { FailedCall, count_for }
import ../line/workers { Results }

// Says that the outcome has the run's survivors, their routes and its failed calls.
spec fn Plan.is_outcome_of(self, outcome: Outcome<Test>, results: Results) -> Bool {
  router = results.router
  (every survivor in outcome.survivors {
    any parcel in router.survivors {
      parcel.source.holds(survivor.index)
        and outcome.routes.get(survivor.route) is some(route)
        and @names(route, parcel.source.route)
    }
  })
    and @lists(outcome.set_aside, results.failed_calls)
    and survivors.has_every_member(outcome.survivors, router.survivors)
    and if survivors.are_apart(router.survivors) { survivors.is_in_order(outcome.survivors) }
}

// Says that these are the tests at those positions in the plan.
internal spec fn Plan.names(self, tests: [Test], order: [u8]) -> Bool {
  tests.size == order.size
    and every at, test in order { test < @tests.size and identical(tests[at], @tests[test]) }
}

internal fn Plan.outcome(self, results: Results) -> Outcome<Test> {
  claim @is_outcome_of(result, results)

  @outcome_with(survivors.collect(results.router.survivors), [], results)
}

// `listed` is the survivors and their routes, and `heeded` is the calls of the marks that kept
// candidates out of the run.
internal fn Plan.outcome_with(
  self,
  take listed: (List<Survivor>, List<List<u8>>),
  heeded: [FailedCall],
  results: Results,
) -> Outcome<Test> {
  (in_order, routes) = take listed
  usage = List.filled_by(@tests.size, at => {
    total = results.router.policy.gauges[at].total
    Usage { test: @tests[at], tested: total.tested, rejected: total.rejected, nanos: total.nanos }
  })

  Outcome {
    survivors: in_order,
    routes: routes.map(route => @tests_in(route)),
    set_aside: @set_aside(heeded + results.failed_calls),
    history: results.router.history.entries.map(entry => Preference {
      decided: entry.decided,
      order: @tests_in(entry.order),
    }),
    usage,
    batches: results.explorers.sum(explorer => explorer.batches),
    exploratory_batches: results.explorers.sum(explorer => explorer.exploratory_batches),
  }
}

fn Plan.set_aside(self, calls: [FailedCall]) -> List<SetAside<Test>> {
  claim @lists(result, calls)

  calls
    .sorted_by(call => call.index)
    .map(call => SetAside { index: call.index, test: @tests[call.test] })
}

// Says that there's an entry for each of these calls, in the candidates' order.
internal spec fn Plan.lists(self, set_aside: [SetAside<Test>], calls: [FailedCall]) -> Bool {
  set_aside.size == calls.size
    and (every at in 1..set_aside.size { set_aside[at - 1].index <= set_aside[at].index })
    and (every position: Int {
      set_aside.count(entry => entry.index == position) == count_for(position, calls)
    })
    and every entry in set_aside {
      any call in calls {
        call.index == entry.index
          and call.test < @tests.size
          and identical(entry.test, @tests[call.test])
      }
    }
}

fn Plan.tests_in(self, order: [u8]) -> List<Test> {
  claim @names(result, order)

  order.map(test => @tests[test])
}
