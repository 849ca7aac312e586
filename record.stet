// Keeps a collection's verdicts from one run to the next. It's beside screening.stet so that only
// this package can add to them.

part record/naming, record/marks

import bytes { Bytes }
import crc
import parallel
import ./line/parcel { is_ascending }
import ./line/survivors { is_among }
import ./line/verdicts { Verdicts, said_of }
import ./record/page { Page, are_pages_for, listed_in, page_size }
import ./record/positions { Positions }
import ./record/roster { Roster }
import ./record/rows { PackedVerdict, TestNumber, width_for }

pub type Record {
  // How many candidates its collection has.
  pub readonly size: Size,
  // A packed verdict's test is a position in this list.
  internal readonly names: List<Text> = [],
  internal readonly pages: List<Page>,
  // Those who are marked, by the name of the test whose call failed.
  marks: Map<Text, Positions> = Map(),
}
  // allow(slow-guard): it compares tests, and not candidates.
  claim are_distinct(@names)
  claim are_pages_for(@pages, @size)
  claim every _, positions in @marks { positions.are_below(@size) }
  claim every method {
    @size == old @size and if (old self).is_sound() { @is_sound() }
  }

// Saved records know the marks by this name.
Record is Bytes { marks as "set_aside" }

// Says that a candidate passed the test of this name, or was rejected by it.
pub data Verdict { test: Text, passed: Bool }

Verdict is Shown {
  fn text(self) -> Text {
    if @passed { "passed {@test}" } else { "rejected by {@test}" }
  }
}

// The bytes aren't a saved record, or they were cut short or damaged.
pub data DamagedRecord {}

DamagedRecord is Shown {
  fn text(self) -> Text {
    "these bytes aren't a saved record, or were cut short or damaged"
  }
}

internal spec fn are_distinct(names: [Text]) -> Bool {
  every later in 0..names.size {
    every earlier in 0..later { names[earlier] != names[later] }
  }
}

// Says that every packed verdict's test has a name. That's true of every record, but as a claim on
// the type it would be slow to test when one is read back.
internal spec fn Record.is_sound(self) -> Bool {
  every index: Int { have_names(listed_in(@pages, index), @names) }
}

// What `verdicts` returns.
internal spec fn Record.told(self, index: Int) -> [Verdict] {
  named(listed_in(@pages, index), @names)
}

// Returns a record with no verdicts, for a collection of this size.
pub fn Record.new(size: Size) -> Record {
  claim result.size == size and result.is_sound()
  claim every index: Int { result.told(index) == [] }

  pages = List.filled_by(size.ceil_div(page_size), at => {
    Page.new(min(page_size, size - at * page_size))
  })

  Record { size, pages }
}

// Returns the verdicts of the candidate at this position, in the order that they were given.
pub fn Record.verdicts(self, index: Int) -> List<Verdict> {
  require 0 <= index < @size

  claim if @is_sound() { result == @told(index) }

  @packed_verdicts(index).map(each => Verdict { test: @names[each.test], passed: each.passed })
}

internal fn Record.packed_verdicts(self, index: Size) -> List<PackedVerdict> {
  claim result == listed_in(@pages, index)

  @pages[index / page_size].verdicts(index % page_size)
}

// Drops the verdicts and the marks of the test of this name, so that a later run gives it again.
pub fn Record.forget(edit self, test: Str) {
  claim if (old self).is_sound() {
    every index: Int {
      @told(index) == (old self).told(index).filter(verdict => verdict.test != test)
    }
  }

  claim every index: Int {
    every name: Text {
      @is_marked(index, name) == (name != test and (old self).is_marked(index, name))
    }
  }

  _ = @marks.swap_remove(test)
  proof if @is_sound() and not any name in @names { name == test } { none_to_forget(self, test) }
  forgotten = @names.find_where(name => name == test) else return
  @names.remove(forgotten)
  width = width_for(@names.size)
  edit pages = @pages[..]
  parallel.each_index(pages.size, at => {
    pages[at] = pages[at].rewritten(width, verdict => without_test(forgotten, verdict))
  })

  prove every index: Int {
    listed_in(@pages, index)
      == listed_in(old @pages, index).filter_map(verdict => without_test(forgotten, verdict))
  }

  proof if (old self).is_sound() { all_forgotten(self, old self, forgotten) }
}

// The later tests move down to fill the gap.
fn without_test(forgotten: Size, verdict: PackedVerdict) -> PackedVerdict? {
  if verdict.test == forgotten { return none }
  PackedVerdict { ..verdict, test: verdict.test - Int(verdict.test > forgotten) }
}

// Returns bytes that `Record.from_bytes` reads back. They end with a checksum.
pub fn Record.to_bytes(self) -> List<u8> {
  claim result.size >= 4 and bytes.spells(result[..result.size - 4], self)

  var saved = bytes.encode(self)
  saved.put_le32(crc.crc32(0, saved))
  saved
}

pub fn Record.from_bytes(saved: [u8]) -> Record fails DamagedRecord {
  claim if succeeds { result.is_sound() }

  // Whatever is read back is the record that was saved.
  claim if succeeds {
    saved.size >= 4 and every original: Record {
      if bytes.spells(saved[..saved.size - 4], original) { identical(result, original) }
    }
  }

  proof maps_go_by_entries()
  body = saved.slice(0, saved.size - 4) else fail DamagedRecord {}
  if saved.le32(body.size) != crc.crc32(0, body) { fail DamagedRecord {} }

  // Bytes may have the right checksum and still be wrong, and nothing should panic on them later.
  record = bytes.try_decode<Record>(body) else fail DamagedRecord {}
  if parallel.find_where(record.pages, page => not page.is_whole(record.names.size)) is not none {
    fail DamagedRecord {}
  }

  record
}

// Returns the roster of a plan whose tests have these names, after adding those that are new.
internal fn Record.enroll(edit self, names: [Text]) -> Roster {
  proved require are_distinct(names)

  claim @has_roster(result, names)
  claim if (old self).is_sound() {
    every index: Int { @told(index) == (old self).told(index) }
  }

  var numbers = List<TestNumber>()
  for at, name in names {
    invariant numbers.size == at
      and every done, number in numbers { @names.get(number) == names[done] }

    numbers.push(@names.find(name) else @names.size)
    @names.push_unique(name)
  }

  width = width_for(@names.size)
  edit pages = @pages[..]
  parallel.each_index(pages.size, at => pages[at].widen(width))
  Roster.new(numbers, @names.size)
}

// Says that the roster's tests have these names.
internal spec fn Record.has_roster(self, roster: Roster, names: [Text]) -> Bool {
  roster.numbers.size == names.size
    and every test, number in roster.numbers { @names.get(number) == names[test] }
}

// Adds a batch's verdicts.
internal fn Record.keep(edit self, roster: Roster, batch: [Verdicts]) {
  claim @names == old @names and @has_kept(old self, roster, batch)

  for at, verdicts in batch {
    invariant @names == old @names
      and @size == old @size
      and if (old self).is_sound() { @is_sound() }
    invariant @has_kept(old self, roster, batch[..at])

    test = roster.numbers[verdicts.test]
    @add(verdicts.origin, verdicts.passed, PackedVerdict { test, passed: true })
    @add(verdicts.origin, verdicts.rejected, PackedVerdict { test, passed: false })
  }
}

spec fn Record.has_kept(self, before: Record, roster: Roster, batch: [Verdicts]) -> Bool {
  every index in 0..@size {
    listed_in(@pages, index)
      == listed_in(before.pages, index) + roster.packed_for(said_of(batch, index))
  }
}

// Gives a verdict to some candidates, who are counted from the start of their page.
fn Record.add(edit self, origin: Size, members: [u16], verdict: PackedVerdict) {
  require origin % page_size == 0, verdict.test < @names.size
  proved require is_ascending(members)

  claim @names == old @names and every index: Int {
    before = listed_in(old @pages, index)
    listed_in(@pages, index)
      == if 0 <= index < @size and is_among(index - origin, members) {
        before + [verdict]
      } else {
        before
      }
  }

  @pages[origin / page_size].add(members, verdict)
}
