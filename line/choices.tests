import ./precedence { Precedence }

test "a choice is kept once for each mask, and only by a policy that looks ahead" {
  look_ahead = each(false, true)
  policy = Policy.new(Precedence.new([0b10, 0]), look_ahead)
  var choices = Choices.new(policy)
  for passed in [Mask(0), 0b10, 0, 0b11, 0b10] {
    expect choices.choose(policy, passed) == policy.choose(passed)
  }

  expect (choices.known?.size else 0) == if look_ahead { 3 } else { 0 }
  expect choices.preferred_order(policy) == [1, 0]
}
