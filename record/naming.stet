// The lemmas that turn facts about a record's packed verdicts into facts about its named ones.

part of record

spec fn have_names(packed: [PackedVerdict], names: [Text]) -> Bool {
  every verdict in packed { verdict.test < names.size }
}

spec fn named(packed: [PackedVerdict], names: [Text]) -> [Verdict] {
  packed.map(verdict => Verdict { test: names.get(verdict.test) else "", passed: verdict.passed })
}

proof fn none_to_forget(record: Record, test: Str) {
  require record.is_sound(), every name in record.names { name != test }

  claim every index: Int {
    record.told(index) == record.told(index).filter(verdict => verdict.test != test)
  }
}

proof fn all_forgotten(after: Record, before: Record, forgotten: Size) {
  require before.is_sound(),
    forgotten < before.names.size,
    after.names == before.names.without(forgotten)
  require every index: Int {
    listed_in(after.pages, index)
      == listed_in(before.pages, index).filter_map(verdict => without_test(forgotten, verdict))
  }

  claim every index: Int {
    have_names(listed_in(after.pages, index), after.names)
      and after.told(index)
        == before.told(index).filter(verdict => verdict.test != before.names[forgotten])
  } by {
    forgotten_by_one(listed_in(before.pages, index), before.names, forgotten)
  }
}

proof fn forgotten_by_one(packed: [PackedVerdict], names: [Text], forgotten: Size) {
  require have_names(packed, names), are_distinct(names), forgotten < names.size

  spec left = packed.filter_map(verdict => without_test(forgotten, verdict))

  claim have_names(left, names.without(forgotten))
  claim named(left, names.without(forgotten))
    == named(packed, names).filter(verdict => verdict.test != names[forgotten])

  if packed.size > 0 {
    forgotten_by_one(packed[..packed.size - 1], names, forgotten)
  }
}

// The positions among `names` of the verdicts' tests, leaving out any that aren't there.
internal spec fn places_among(names: [Text], verdicts: [Verdict]) -> [u8] {
  verdicts.filter_map(verdict => u8.of(try names.find(verdict.test)))
}

// A roster reads a candidate's packed verdicts just as its tests' names would read the named ones.
internal proof fn reads_by_name(record: Record, roster: Roster, names: [Text], index: Int) {
  require record.is_sound(), record.has_roster(roster, names)

  spec packed = listed_in(record.pages, index)

  claim every test, name in names {
    every passed: Bool {
      roster.finds(packed, test, passed) == record.told(index).has(Verdict { test: name, passed })
    }
  }

  claim roster.route_of(packed) == places_among(names, record.told(index))

  route_by_name(record, roster, names, packed)
}

proof fn route_by_name(record: Record, roster: Roster, names: [Text], packed: [PackedVerdict]) {
  require have_names(packed, record.names), record.has_roster(roster, names)

  claim roster.route_of(packed) == places_among(names, named(packed, record.names))

  if packed.last() is some(last) {
    route_by_name(record, roster, names, packed[..packed.size - 1])
    prove roster.numbers.find(last.test) == names.find(record.names[last.test])
  }
}
