// Records how the router's preferred order changes over a run.

import ./policy { Policy }

// Two tests that are nearly tied may change places at every batch. So the order is sampled this
// many times in a run, which keeps the history's size and cost from growing with the collection.
const samples_in_a_run = 1000

// The order that was preferred once `decided` candidates had been rejected or had survived.
pub data Entry { decided: Size, order: List<u8> }

pub type History {
  pub readonly entries: List<Entry> = [],
  candidate_count: Size,
  next_sample: Size = 1,
}

pub fn History.new(candidate_count: Size) -> History { History { candidate_count } }

// Adds an entry if a sample is due and the order has changed. One is always due at the end.
pub fn History.observe(edit self, decided: Size, policy: Policy) {
  if decided < @next_sample { return }
  @next_sample = min(decided + @candidate_count.ceil_div(samples_in_a_run), @candidate_count)

  order = policy.preferred_order()
  if @entries.last() is some(last) and last.order == order { return }
  @entries.push(Entry { decided, order })
}
