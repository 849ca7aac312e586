// Keeps a collection's verdicts from one run to the next. It's beside screening.stet so that only
// this package can add to them.

import bytes { Bytes }
import crc
import parallel
import ./line/verdicts { Verdicts }
import ./record/page { Page, page_size }
import ./record/roster { Roster }
import ./record/rows { Mark, TestNumber, width_for }

pub type Record {
  // How many candidates its collection has.
  pub readonly size: Size,
  // A mark's test is a position in this list.
  names: List<Text> = [],
  internal readonly pages: List<Page>,
}
  claim @names.all_distinct(name => name)
  claim @pages.size == @size.ceil_div(page_size)
  claim every at, page in @pages { page.size() == min(page_size, @size - at * page_size) }

Record is Bytes

// Says that a candidate passed the test of this name, or was rejected by it.
pub data Verdict { test: Text, passed: Bool }

// The bytes aren't a saved record, or they were cut short or damaged.
pub data DamagedRecord {}

DamagedRecord is Shown {
  fn text(self) -> Text {
    "these bytes aren't a saved record, or were cut short or damaged"
  }
}

// Returns a record with no verdicts, for a collection of this size.
pub fn Record.new(size: Size) -> Record {
  pages = List.filled_by(size.ceil_div(page_size), at => {
    Page.new(min(page_size, size - at * page_size))
  })

  Record { size, pages }
}

// Returns the verdicts of the candidate at this position, in the order that they were given.
pub fn Record.verdicts(self, index: Int) -> List<Verdict> {
  require 0 <= index < @size

  @pages[index / page_size].marks(index % page_size)
    .map(mark => Verdict { test: @names[mark.test], passed: mark.passed })
}

// Drops every verdict of the test of this name, so that a later run gives it again.
pub fn Record.forget(edit self, test: Str) {
  forgotten = @names.find_where(name => name == test) else return
  @names.remove(forgotten)
  width = width_for(@names.size)
  edit pages = @pages[..]
  parallel.each_index(pages.size, at => {
    pages[at] = pages[at].rewritten(width, mark => without_test(forgotten, mark))
  })
}

// The later tests move down to fill the gap.
fn without_test(forgotten: Size, mark: Mark) -> Mark? {
  if mark.test == forgotten { return none }
  Mark { ..mark, test: mark.test - Int(mark.test > forgotten) }
}

// Returns bytes that `Record.from_bytes` reads back. They end with a checksum.
pub fn Record.to_bytes(self) -> List<u8> {
  var saved = bytes.encode(self)
  saved.put_le32(crc.crc32(0, saved))
  saved
}

pub fn Record.from_bytes(saved: [u8]) -> Record fails DamagedRecord {
  body = saved.slice(0, saved.size - 4) else fail DamagedRecord {}
  if saved.le32(body.size) != crc.crc32(0, body) { fail DamagedRecord {} }

  // Bytes may have the right checksum and still be wrong, and nothing should panic on them later.
  record = bytes.try_decode<Record>(body) else fail DamagedRecord {}
  if parallel.find_where(record.pages, page => not page.is_whole(record.names.size)) is not none {
    fail DamagedRecord {}
  }

  record
}

// Returns the roster of a plan whose tests have these names, after adding those that are new.
internal fn Record.enroll(edit self, names: [Text]) -> Roster {
  var numbers = List<TestNumber>()
  for name in names {
    numbers.push(@names.find(name) else @names.size)
    @names.push_unique(name)
  }

  width = width_for(@names.size)
  edit pages = @pages[..]
  parallel.each_index(pages.size, at => pages[at].widen(width))
  Roster.new(numbers, @names.size)
}

// Adds a batch's verdicts.
internal fn Record.keep(edit self, roster: Roster, batch: [Verdicts]) {
  for verdicts in batch {
    test = roster.numbers[verdicts.test]
    @add(verdicts.origin, verdicts.passed, Mark { test, passed: true })
    @add(verdicts.origin, verdicts.rejected, Mark { test, passed: false })
  }
}

// Gives a mark to some candidates, who are counted from the start of their page.
fn Record.add(edit self, origin: Size, members: [u16], mark: Mark) {
  require origin % page_size == 0, mark.test < @names.size

  @pages[origin / page_size].add(members, mark)
}
