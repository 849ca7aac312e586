// Runs on a record that an earlier version saved with marks. It's for 0 to 19, and everyone has a
// verdict of two. Of three, 11, 13, 17 and 19 have a pass and 15 a rejection, and 7 and 9 have
// marks.

import codec
import screening { Options, Outcome, Plan, Record, Verdict }
import ../helpers/call_log { CallLog }
import ../helpers/candidates { numbers }
import ../helpers/runs { indexes, listed, message_of }
import ../helpers/sieves { Sieve, name_of, passes }

locked port Calls = CallLog<Sieve> { add, take_all }

with Calls = CallLog<Sieve>.new()

fn saved_bytes() -> List<u8> {
  codec.from_base64(
    "hHwILz5ql/z6YkV0aHJlZYHIiGFCCQehAhlxr5lUAAEAAQABAAEAAQAGAAUABAADAAKDj5BF5Jj7YuoC2rYNAAAAAADqAkDLFgAAAAAABwNiQ3R3b0V0aHJlZRRCjkDB"
  ) else panic("that's base64")
}

fn give(sieve: Sieve, candidate: Int) -> Bool {
  Calls.add(candidate, sieve)
  passes(sieve, candidate)
}

fn run(sieves: [Sieve], edit record: Record, size: Size = 20) -> Outcome<Sieve> {
  options = Options { max_set_aside: 2 }
  Plan.new(sieves).screen_with_record(numbers(size), edit record, options, name_of, give)
}

fn expect_marks_heeded(outcome: Outcome<Sieve>) {
  expect indexes(outcome) == [1, 5, 11, 13, 17, 19]
  expect listed(outcome) == [(7, :three), (9, :three)]
}

test "one run lists those who are marked, and the next tests them" {
  var record = Record.from_bytes(saved_bytes())
  expect_marks_heeded(run([:two, :three], edit record))
  expect Calls.take_all().sorted_by(call => call.0) == [(1, :three), (3, :three), (5, :three)]

  again = run([:two, :three], edit record)
  expect Calls.take_all().sorted_by(call => call.0) == [(7, :three), (9, :three)]
  expect indexes(again) == [1, 5, 7, 11, 13, 17, 19] and again.set_aside == []
}

test "a mark goes by its test's name, and keeps its candidate from a new test too" {
  var record = Record.from_bytes(saved_bytes())
  expect_marks_heeded(run([:seven, :three, :two], edit record))
  expect Calls.take_all().all(call => call.0 != 7)
  expect record.verdicts(7) == [Verdict { test: "two", passed: true }]
}

test "a refused run leaves the marks, and the record saves the bytes that it was read from" {
  var record = Record.from_bytes(saved_bytes())
  expect message_of(() => { _ = run([:two, :three], edit record, size: 19) })
    == "there are 19 candidates, and the record is for 20"

  plan = Plan<Sieve>.new([:five, :seven])
  expect message_of(() => {
    _ = plan.screen_with_record(numbers(20), edit record, Options {}, _ => "seven", give)
  }) == `two tests are named "seven"`

  expect Calls.take_all() == [] and record.to_bytes() == saved_bytes()
  expect_marks_heeded(run([:two, :three], edit record))
}
