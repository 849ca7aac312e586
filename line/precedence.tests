test "a test is eligible once its prerequisites are passed, and until it's passed itself" {
  precedence = Precedence.new([0b110, 0, 0])
  expect not precedence.is_eligible(0, 0b000)
  expect not precedence.is_eligible(0, 0b010)
  expect precedence.is_eligible(0, 0b110)
  expect not precedence.is_eligible(0, 0b111)
  expect precedence.is_eligible(1, 0b100)
  expect not precedence.is_eligible(3, 0b111)
}

test "a chain of 64 tests that's listed backward has no cycle" {
  precedence = Precedence.new(List.filled_by(64, test => if test < 63 { bit(test + 1) } else { 0 }))
  expect precedence.is_eligible(63, 0)
  expect precedence.is_eligible(0, bit(1))
}

expect Precedence.new([0, 0b100, 0b010]) fails Unreachable { test: 1 }
expect Precedence.new([0b1]) fails Unreachable { test: 0 }
