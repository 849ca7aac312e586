// Who was set aside and at which test, from a run that was stopped to the start of the next.
// README.md calls these marks. They aren't verdicts, so they aren't in the rows.

part of record

import bitset { BitSet }
import ../line/failed_call { FailedCall, count_for }

// The candidates that a run lists without testing them, and the call that once failed for each.
internal type StillAside {
  internal readonly calls: List<FailedCall> = [],
  internal readonly candidates: BitSet = BitSet.new(),
}
  claim every index: Int {
    count_for(index, none, @calls) == Int(@candidates.has(index))
  }
  claim @calls.all_distinct(call => call.index)

fn StillAside.add(edit self, call: FailedCall) {
  if @candidates.add(call.index) { @calls.push(call) }
}

internal spec fn Record.is_set_aside(self, index: Int, test: Str) -> Bool {
  @set_aside.get(test) is some(positions) and positions.has(index)
}

// `names` is those of the plan's tests.
internal fn Record.keep_set_aside(edit self, names: [Text], calls: [FailedCall]) {
  require every call in calls { 0 <= call.index < @size }

  claim every index: Int {
    every name: Text {
      @is_set_aside(index, name)
        == ((old self).is_set_aside(index, name)
          or any call in calls { call.index == index and names.get(call.test) == name })
    }
  }

  claim identical(self, Record { ..old self, set_aside: @set_aside })

  for call in calls {
    @set_aside.get_or_insert(names[call.test], Positions.new()).add(call.index)
  }
}

// Takes them all out of the record, and returns those that a run of this plan leaves aside.
internal fn Record.take_set_aside(
  edit self,
  roster: Roster,
  names: [Text],
  allowance: Size,
) -> StillAside {
  claim every index: Int {
    every name: Text { not @is_set_aside(index, name) }
  }

  claim result.calls.size <= allowance
  claim every call in result.calls { (old self).may_leave_aside(call, roster, names) }

  var aside = StillAside {}
  for test, name in names {
    invariant every call in aside.calls { @may_leave_aside(call, roster, names) }

    positions = @set_aside.get(name) else continue
    for index in positions.list() {
      if roster.carried(@packed_verdicts(index)) is not none {
        aside.add(FailedCall { index, test })
      }
    }
  }

  @set_aside = Map()
  if aside.calls.size > allowance { StillAside {} } else { aside }
}

// Says that the record has this failed call, and that the plan's tests haven't decided its
// candidate.
internal spec fn Record.may_leave_aside(
  self,
  call: FailedCall,
  roster: Roster,
  names: [Text],
) -> Bool {
  0 <= call.index < @size
    and names.get(call.test) is some(name)
    and @is_set_aside(call.index, name)
    and roster.carried_of(listed_in(@pages, call.index)) is not none
}
