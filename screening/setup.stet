// Sizes the crew and the router of a run, from its options.

part of screening

import cores
import ../line/paths { are_all_needs_of, with_indirect_needs }
import ../line/queue { Queue }
import ../line/router { Limits, Router }
import ../line/workers { Crew }

// `marked` is how many places of the allowance are taken already.
fn Options.crew(self, marked: Size) -> Crew {
  Crew {
    size: min(@workers else cores.count(), cores.count()),
    explore_every: @explore_every,
    max_set_aside: @max_set_aside - marked,
  }
}

internal fn Plan.router_for_backlog(
  self,
  options: Options,
  worker_count: Count,
  take backlog: Queue,
) -> Router {
  claim @is_set_up_for(backlog, result, options)

  count = backlog.size
  limits = options.limits(@tests.size, worker_count, count)
  Router.new(with_indirect_needs(@precedence), count, limits, options.look_ahead, backlog)
}

internal fn Plan.router(
  self,
  options: Options,
  worker_count: Count,
  candidate_count: Size,
) -> Router {
  claim @is_set_up(result, options, candidate_count)

  limits = options.limits(@tests.size, worker_count, candidate_count)
  Router.new(@precedence, candidate_count, limits, options.look_ahead)
}

spec fn Plan.is_set_up(self, router: Router, options: Options, candidate_count: Int) -> Bool {
  router.is_new(candidate_count, none)
    and router.policy.precedence.needs == @precedence.needs
    and options.are_kept_by(router)
}

spec fn Plan.is_set_up_for(self, backlog: Queue, router: Router, options: Options) -> Bool {
  router.is_new(backlog.size, backlog)
    and are_all_needs_of(router.policy.precedence.needs, @precedence.needs)
    and options.are_kept_by(router)
}

spec fn Options.are_kept_by(self, router: Router) -> Bool {
  router.policy.looks_ahead() == @look_ahead
    and router.limits.batch_size <= @batch_size
    and if @capacity is some(capacity) { router.limits.capacity == capacity }
}

fn Options.limits(self, test_count: Size, worker_count: Count, candidate_count: Size) -> Limits {
  claim never panics
  claim result.capacity
    == (@capacity
      else min(result.batch_size * (test_count + 2 * worker_count), max(candidate_count, 1)))

  // The batch size is only lowered if some worker would otherwise go without a batch.
  claim result.batch_size <= @batch_size
  claim if @batch_size * worker_count <= min(candidate_count, @capacity else candidate_count) {
    result.batch_size == @batch_size
  }

  // The line has no use for more room than all of the candidates would take.
  enough = max(candidate_count, 1)
  room = min(@capacity else enough, enough)

  // One batch mustn't fill the line, and leave the other workers idle.
  batch_size = min(@batch_size, max(room / worker_count, 1))
  usual = Int(min(i128(batch_size) * (test_count + 2 * worker_count), enough))
  Limits { batch_size, capacity: @capacity else usual }
}
