// Keeps a policy's choice for each mask that it has been asked about, until the policy changes.
//
// Looking ahead can take longer than testing a thin parcel does, and the router does it while other
// workers wait. So the router, its trips and the history share the choices that they make. Those of
// a policy that doesn't look ahead are quicker to make again.

import ./policy { Choice, Policy }
import ./precedence { Mask, TestId, bit }

// The box keeps this small, since every trip carries one whether or not it's used.
pub type Choices { known: Box<Map<Mask, Choice?>>? }

// Says that no choice that's kept is stale.
pub spec fn Choices.are_those_of(self, policy: Policy) -> Bool {
  opaque

  if @known is some(known) {
    every passed, choice in known.value {
      policy.choose(passed) returns _ and identical(choice, policy.choose(passed))
    }
  }
}

pub fn Choices.new(policy: Policy) -> Choices {
  claim result.are_those_of(policy)

  Choices { known: if policy.looks_ahead() { Box.of(Map()) } else { none } }
}

pub fn Choices.choose(edit self, policy: Policy, passed: Mask) -> Choice? {
  proved require @are_those_of(policy)

  claim policy.choose(passed) returns _ and identical(result, policy.choose(passed))
  claim @are_those_of(policy)

  edit known = @known else return policy.choose(passed)
  known.get_or_insert_by(passed, () => policy.choose(passed))
}

// Unlike `choose`, this doesn't keep a choice that's new.
pub fn Choices.best_test(self, policy: Policy, passed: Mask) -> TestId? {
  claim if @are_those_of(policy) { result == policy.best_test(passed) }

  if @known is some(known) and known.get(passed) is some(choice) { return choice?.test }
  policy.best_test(passed)
}

// Returns the order in which a new candidate would take the tests, if no measurement changed.
pub fn Choices.preferred_order(self, policy: Policy) -> List<u8> {
  var order = List<u8>(), passed: Mask = 0
  for _ in 0..policy.gauges.size {
    test = @best_test(policy, passed)
      else panic("a candidate only runs out of tests by passing them all")
    order.push(u8(test))
    passed |= bit(test)
  }

  order
}
