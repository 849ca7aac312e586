// Records how the router's preferred order changes over a run.

import ./choices { Choices }
import ./policy { Policy }

// Two tests that are nearly tied may change places at every batch. So the order is sampled this
// many times in a run, which keeps the history's size and cost from growing with the collection.
const samples_in_a_run = 1000

// The order that was in use once `decided` candidates had been rejected or had survived.
pub data Entry { decided: Size, order: List<u8> }

pub type History {
  pub readonly entries: List<Entry> = [],
  candidate_count: Size,
  next_sample: Size = 0,
}

pub fn History.new(candidate_count: Size) -> History { History { candidate_count } }

// Samples the policy that a trip went by, if it decided the first candidate of some thousandth.
// `before` and `after` are how many had been decided without that trip, and with it.
pub fn History.observe(edit self, before: Size, after: Size, policy: Policy, choices: Choices) {
  if after <= @next_sample { return }
  @next_sample = after.round_up(@candidate_count.ceil_div(samples_in_a_run))
  @add(before, policy, choices)
}

// Adds an entry, if the order has changed.
pub fn History.add(edit self, decided: Size, policy: Policy, choices: Choices) {
  order = choices.preferred_order(policy)
  if @entries.last() is some(last) and last.order == order { return }
  @entries.push(Entry { decided, order })
}
