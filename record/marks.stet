// A mark says who was set aside and at which test. It lasts from a run that a cancel or a deadline
// stopped to the start of the next.

part of record

import bitset { BitSet }
import ../line/failed_call { FailedCall, count_for }

// The marks that a run heeds. It lists these candidates without testing them, each with the call
// that once failed for it.
internal type Marks {
  internal readonly calls: List<FailedCall> = [],
  internal readonly candidates: BitSet = BitSet.new(),
}
  claim every index: Int { count_for(index, @calls) == Int(@candidates.has(index)) }
  claim @calls.all_distinct(call => call.index)

fn Marks.add(edit self, call: FailedCall) {
  if @candidates.add(call.index) { @calls.push(call) }
}

internal spec fn Record.is_marked(self, index: Int, test: Str) -> Bool {
  @marks.get(test) is some(positions) and positions.has(index)
}

// Marks the candidates of these calls. `names` is those of the plan's tests.
internal fn Record.add_marks(edit self, names: [Text], calls: [FailedCall]) {
  require every call in calls { 0 <= call.index < @size }

  claim every index: Int {
    every name: Text {
      @is_marked(index, name)
        == ((old self).is_marked(index, name)
          or any call in calls { call.index == index and names.get(call.test) == name })
    }
  }

  claim identical(self, Record { ..old self, marks: @marks })

  for call in calls {
    @marks.get_or_insert(names[call.test], Positions.new()).add(call.index)
  }
}

// Takes every mark out of the record, and returns those that a run of this plan heeds.
internal fn Record.take_marks(edit self, roster: Roster, names: [Text], allowance: Size) -> Marks {
  claim every index: Int {
    every name: Text { not @is_marked(index, name) }
  }

  claim result.calls.size <= allowance
  claim every call in result.calls { (old self).may_heed(call, roster, names) }

  var marks = Marks {}
  for test, name in names {
    invariant every call in marks.calls { @may_heed(call, roster, names) }

    positions = @marks.get(name) else continue
    for index in positions.list() {
      if roster.carried(@packed_verdicts(index)) is not none {
        marks.add(FailedCall { index, test })
      }
    }
  }

  @marks = Map()
  if marks.calls.size > allowance { Marks {} } else { marks }
}

// Says that the record has a mark for this call, and that the plan's tests haven't decided its
// candidate.
internal spec fn Record.may_heed(self, call: FailedCall, roster: Roster, names: [Text]) -> Bool {
  0 <= call.index < @size
    and names.get(call.test) is some(name)
    and @is_marked(call.index, name)
    and roster.carried_of(listed_in(@pages, call.index)) is not none
}
