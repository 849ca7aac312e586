import codec

fn Record.give(edit self, index: Size, test: Str, passed: Bool) {
  verdict = PackedVerdict { test: @enroll([test]).numbers[0], passed }
  @add(index - index % page_size, [u16(index % page_size)], verdict)
}

// Writes a candidate's verdicts as in "+two -three".
fn Record.story(self, index: Int) -> Text {
  @verdicts(index)
    .map(verdict => "{if verdict.passed { "+" } else { "-" }}{verdict.test}")
    .join(" ")
}

fn sample() -> Record {
  var record = Record.new(3)
  for test in ["a", "b", "c"] { record.give(0, test, passed: true) }
  record.give(2, "c", passed: true)
  record.give(2, "b", passed: false)
  record.mark(1, "a")
  record.mark(2, "d")
  record
}

fn Record.mark(edit self, index: Size, test: Str) {
  @add_marks([test], [FailedCall { index, test: 0 }])
}

// Starts a run of these tests, and writes the marks that it heeds as in "7 at two, 9 at three".
fn Record.start(edit self, tests: [Text], allowance: Size) -> Text {
  roster = @enroll(tests)
  @take_marks(roster, tests, allowance).calls
    .map(call => "{call.index} at {tests[call.test]}")
    .join(", ")
}

test "each candidate has its own verdicts, on either side of a page's end" {
  var record = Record.new(page_size + 1)
  record.give(page_size - 1, "a", passed: true)
  record.give(page_size, "b", passed: true)
  record.give(page_size, "a", passed: false)
  expect [0, page_size - 1, page_size].map(index => record.story(index)) == ["", "+a", "+b -a"]
}

test "a record may hold far more than 64 tests" {
  var record = Record.new(8)
  given = List.filled_by(300, n => Verdict { test: "test {n}", passed: n % 3 == 0 })
  for verdict in given { record.give(5, verdict.test, verdict.passed) }
  expect record.verdicts(5) == given
}

test "forgetting a test leaves the others in their order, and lets it come again" {
  var record = sample()
  record.forget("b")
  expect record.story(0) == "+a +c" and record.story(2) == "+c"

  record.give(0, "b", passed: false)
  expect record.story(0) == "+a +c -b"
}

test "forgetting an unknown test changes nothing" {
  var record = sample()
  record.forget(each("B", "b ", ""))
  expect record == sample()
}

test "a run heeds the marks of its tests, unless one of its tests has rejected their candidates" {
  var both = sample(), one = sample(), rejecting = sample()
  expect both.start(["a", "d"], 2) == "1 at a, 2 at d"
  expect one.start(["d", "c"], 1) == "2 at d"
  expect rejecting.start(["d", "b", "a"], 1) == "1 at a"
}

test "no marks are heeded if they outnumber the allowance, then or later" {
  var record = sample()
  expect record.start(["a", "d"], 1) == ""
  expect record.start(["a", "d"], 2) == ""
}

test "forgetting a test drops just its own marks" {
  var record = sample()
  record.forget("a")
  expect record.start(["a", "d"], 2) == "2 at d"
}

test "marks are saved in two bytes each, on either side of a page's end" {
  var record = Record.new(page_size + 1000)
  empty_size = record.to_bytes().size
  calls = List.filled_by(2000, n => FailedCall { index: page_size - 1000 + n, test: 0 })
  record.add_marks(["a"], calls)
  expect record.to_bytes().size <= empty_size + 2 * calls.size + 100

  record = Record.from_bytes(record.to_bytes())
  roster = record.enroll(["a"])
  expect record.take_marks(roster, ["a"], 2000).calls == calls
}

test "a saved record reads back as it was" {
  var wide = Record.new(page_size + 1)
  for n in 0..70 { wide.give(page_size - n % 2, "tést {n}", passed: n % 3 == 0) }
  for record in [Record.new(0), Record.new(1), sample(), wide] {
    expect Record.from_bytes(record.to_bytes()) == record
  }
}

test "other bytes are refused, even after a whole record" (other: List<u8>, extra: u8) {
  expect Record.from_bytes(other) fails DamagedRecord {}
  expect Record.from_bytes(sample().to_bytes() + [extra] + other) fails DamagedRecord {}
}

test "damage that comes with the right checksum causes no panic" (at: u16, byte: u8) {
  var original = Record.new(each(3, 20))
  for test in ["a", "b", "c", "d"] { original.give(1, test, passed: true) }
  original.mark(2, "b")
  var saved = bytes.encode(original)
  saved[at % saved.size] = byte
  saved.put_le32(crc.crc32(0, saved))

  var record = Record.from_bytes(saved) catch DamagedRecord {} { return }
  _ = record.start(["a", "b"], 100)
  for index in 0..record.size { record.give(index, "new test", passed: true) }
  record.forget("a")
  for index in 0..record.size { expect record.story(index).ends_with("+new test") }
}

// saved/ only guards the saved types' fields, and not how verdicts are packed into them.
test "a record that the first version saved still opens" {
  saved = codec.from_base64(
    "gy8+apf8+qECGXGvmVQAAQACAAEAAQACAAEAAQACAAEAAYOPkEXkmPtiQtoA6QIoAQAAAwNiQ3R3b0V0aHJlZRTTcATa"
  )
  record = Record.from_bytes(saved else panic("that's base64"))
  expect record.size == 20 and record.story(10) == "-two" and record.story(19) == "+two +three"
  expect "{record.verdicts(9)}" == "[passed two, rejected by three]"
}
