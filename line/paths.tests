test "a path has its test and every prerequisite, however indirect" {
  // Test 3 is before tests 1 and 2, which are both before test 0. Test 4 is free.
  paths = Paths.new([0b00110, 0b01000, 0b01000, 0, 0])
  expect paths.to == [0b01111, 0b01010, 0b01100, 0b01000, 0b10000]
  expect paths.through == [0b00001, 0b00011, 0b00101, 0b01111, 0b10000]
  expect paths.needed_by == [0, 0b00001, 0b00001, 0b00110, 0]
}

test "a chain of 64 tests is one path, whichever way it's listed" {
  forward = Paths.new(List.filled_by(64, test => if test > 0 { bit(test - 1) } else { 0 }))
  expect forward.to[63] == ~Mask(0) and forward.through[0] == ~Mask(0)

  backward = Paths.new(List.filled_by(64, test => if test < 63 { bit(test + 1) } else { 0 }))
  expect backward.to[0] == ~Mask(0) and backward.through[63] == ~Mask(0)
}

test "with its indirect needs, a test waits for one that's behind a test that has been passed" {
  precedence = with_indirect_needs(Precedence.new([0b0010, 0b0100, 0, 0]))
  expect precedence.needs == [0b0110, 0b0100, 0, 0]
  expect not precedence.is_eligible(0, 0b0010)
}
