// Whole runs that keep a record, and carry on from it.

import screening { DamagedRecord, Options, Outcome, Plan, Record, RecordError }
import ../helpers/candidates { numbers }
import ../helpers/runs { indexes, times_given }
import ../helpers/sieves { Sieve, chain, in_a_row, name_of, passes }

fn either_way() -> Options { Options { look_ahead: each(false, true) } }

fn run(plan: Plan<Sieve>, edit record: Record, options: Options) -> Outcome<Sieve> {
  plan.screen_with_record(numbers(1000), edit record, options, name_of, passes)
}

fn after_the_chain(options: Options) -> Record {
  var record = Record.new(1000)
  _ = run(chain(), edit record, options)
  record
}

fn survivors_by(outcome: Outcome<Sieve>, route: [Sieve]) -> List<Int> {
  outcome.survivors.filter(each => outcome.routes[each.route] == route).map(each => each.index)
}

// Writes a candidate's verdicts as in "+two -three".
fn story(record: Record, index: Int) -> Text {
  record.verdicts(index).map(each => "{if each.passed { "+" } else { "-" }}{each.test}").join(" ")
}

test "a record says why each candidate was dropped" {
  var record = Record.new(1000)
  outcome = run(chain(), edit record, either_way())
  expect times_given(outcome) == [1000, 500, 333] and outcome.survivors.size == 266
  expect story(record, 10) == "-two"
  expect story(record, 9) == "+two -three"
  expect story(record, 49) == "+two +three +five"
}

test "a record that's read back leaves nothing to do, however the plan lists its tests" {
  options = either_way()
  var record = Record.from_bytes(after_the_chain(options).to_bytes())
  outcome = run(Plan.new([:five, :three, :two]), edit record, options)
  expect times_given(outcome) == [0, 0, 0] and outcome.batches == 0 and outcome.history == []
  expect outcome.survivors == chain().screen(numbers(1000), options, passes).survivors
  expect outcome.survivors.size == 266 and outcome.routes == [[:two, :three, :five]]
}

test "a run is refused for the wrong size or a repeated name, and changes nothing" {
  options = either_way()
  var record = after_the_chain(options)
  saved = record.to_bytes()
  plan = Plan<Sieve>.new([:seven, :two])
  expect plan.screen_with_record(
    numbers(999),
    edit record,
    options,
    name_of,
    is_never_given,
  ) fails RecordError.wrong_size(999, 1000)
  expect plan.screen_with_record(
    numbers(1000),
    edit record,
    options,
    _ => "new",
    is_never_given,
  ) fails RecordError.repeated_name("new")
  expect record.to_bytes() == saved
}

fn is_never_given(_sieve: Sieve, _candidate: Int) -> Bool { panic("a test was given") }

test "saved bytes are refused if they're cut short anywhere, or any one is changed" {
  var saved = after_the_chain(either_way()).to_bytes()
  for at in 0..saved.size {
    expect Record.from_bytes(saved[..at]) fails DamagedRecord {}
    for flips in [u8(1), 0x80, 0xff] {
      saved[at] ^= flips
      expect Record.from_bytes(saved) fails DamagedRecord {}
      saved[at] ^= flips
    }
  }
}

test "a new test is only given to the survivors, even if a new rule puts it first" {
  options = either_way()
  var record = after_the_chain(options)
  outcome = run(in_a_row([:seven, :two, :three, :five]), edit record, options)
  expect times_given(outcome) == [266, 0, 0, 0]
  expect outcome.survivors.size == 228 and outcome.routes == [[:two, :three, :five, :seven]]
  expect outcome.history.map(preference => preference.decided) == [0]
}

test "dropping a test brings back those that it rejected, and its verdicts are kept" {
  options = either_way()
  var record = after_the_chain(options)
  outcome = run(Plan.new([:two, :five]), edit record, options)
  expect times_given(outcome) == [0, 167]
  expect outcome.survivors.size == 400 and outcome.routes == [[:two, :five]]
  expect story(record, 15) == "+two -three -five"

  again = run(chain(), edit record, options)
  expect times_given(again) == [0, 0, 0] and again.survivors.size == 266
}

test "a forgotten test is given again, to those that no other has rejected" {
  options = either_way()
  var record = after_the_chain(options)
  record.forget("three")
  outcome = chain().screen_with_record(numbers(1000), edit record, options, name_of, (sieve, n) => {
    if sieve == :three { n % 9 != 0 } else { passes(sieve, n) }
  })

  expect times_given(outcome) == [0, 433, 111] and outcome.survivors.size == 355
  kept = survivors_by(outcome, [:two, :five, :three])
  brought_back = survivors_by(outcome, [:two, :three, :five])
  expect kept.size == 266 and kept.has(49)
  expect brought_back.size == 89 and brought_back.has(3)
}

test "a test waits for an indirect prerequisite that was forgotten" {
  options = Options { ..either_way(), explore_every: 1 }
  var record = after_the_chain(options)
  record.forget("two")
  outcome = run(in_a_row([:two, :three, :five, :seven]), edit record, options)
  expect times_given(outcome) == [766, 0, 0, 266]
  expect outcome.survivors.size == 228 and outcome.routes == [[:three, :five, :two, :seven]]
  expect story(record, 14) == "-two" and story(record, 7) == "+three +five +two -seven"
}

test "with no tests everyone survives, and with no candidates nobody does" {
  options = either_way()
  var record = after_the_chain(options), empty = Record.new(0)
  outcome = run(Plan.new([]), edit record, options)
  expect survivors_by(outcome, []) == numbers(1000) and outcome.history == []
  expect chain().screen_with_record(numbers(0), edit empty, options, name_of, passes).survivors
    == []
}

fn odd_name(sieve: Sieve) -> Text { ["", "é", "É"][Int(sieve)] }

test "a name may be empty, and names that differ only in case are different tests" {
  options = either_way()
  var record = Record.new(30)
  first = chain().screen_with_record(numbers(30), edit record, options, odd_name, passes)
  expect times_given(first) == [30, 15, 10] and first.survivors.size == 8

  record = Record.from_bytes(record.to_bytes())
  record.forget("")
  again = chain().screen_with_record(numbers(30), edit record, options, odd_name, passes)
  expect times_given(again) == [23, 0, 0] and indexes(again) == indexes(first)
}
