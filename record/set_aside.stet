// Who was set aside and at which test, from a run that was stopped to the start of the next.
// README.md calls these marks. They aren't verdicts, as a row's `Mark` is.

part of record

import bitset { BitSet }
import ../line/failed_call { FailedCall, count_for }

// The candidates that a run lists without testing them, and the call that once failed for each.
internal type StillAside {
  internal readonly calls: List<FailedCall> = [],
  internal readonly candidates: BitSet = BitSet.new(),
}
  claim every index: Int {
    count_for(index, none, @calls) == Int(@candidates.has(index))
  }

fn StillAside.add(edit self, call: FailedCall) {
  if @candidates.add(call.index) { @calls.push(call) }
}

internal spec fn Record.is_set_aside(self, index: Int, test: Str) -> Bool {
  @set_aside.get(test) is some(positions) and positions.has(index)
}

// `names` is those of the plan's tests.
internal fn Record.keep_set_aside(edit self, names: [Text], calls: [FailedCall]) {
  require every call in calls { 0 <= call.index < @size }

  for call in calls {
    @set_aside.get_or_insert(names[call.test], Positions.new()).add(call.index)
  }
}

// Takes them all out of the record, and returns those that a run of this plan leaves aside.
internal fn Record.take_set_aside(
  edit self,
  roster: Roster,
  names: [Text],
  allowance: Size,
) -> StillAside {
  var aside = StillAside {}
  for test, name in names {
    positions = @set_aside.get(name) else continue
    for index in positions.list() {
      if roster.carried(@marks(index)) is not none { aside.add(FailedCall { index, test }) }
    }
  }

  @set_aside = Map()
  if aside.calls.size > allowance { StillAside {} } else { aside }
}
