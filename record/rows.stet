// Lists of verdicts, in as few bits as their tests' numbers need. With 12 tests, a verdict takes
// five.

import bytes { Bytes }
import ./packing { Width, make_room, number_at, pack, unpack, words_for, zeros }

// A test's position among a record's names. A verdict has to fit in 32 bits.
pub type TestNumber = Int where 0 <= it < (1 << 31) - 1

// One verdict as a row holds it, of a test that's known by its number.
pub data PackedVerdict { test: TestNumber, passed: Bool }

pub type Rows {
  pub readonly width: Width,
  pub readonly count: Size,
  // Column n has the code of each row's nth verdict. A row ends at its first 0.
  columns: List<List<u64>> = [],
}

pub Rows is Bytes

// Returns the width that the verdicts of this many tests need.
pub fn width_for(test_count: Size) -> Width { 64 - u64(2 * test_count + 1).leading_zeros() }

fn PackedVerdict.code(self) -> u64 { u64(2 * (@test + 1) + Int(@passed)) }

fn PackedVerdict.of(code: u64) -> PackedVerdict? {
  if code < 2 {
    none
  } else {
    PackedVerdict { test: Int(code / 2) - 1, passed: code % 2 == 1 }
  }
}

spec fn Rows.verdict_at(self, row: Size, column: Int) -> PackedVerdict? {
  PackedVerdict.of(number_at(try @columns.get(column), @width, row))
}

// Says that a row has these verdicts, and then ends.
spec fn Rows.spells(self, row: Size, verdicts: [PackedVerdict]) -> Bool {
  @verdict_at(row, verdicts.size) is none
    and every column, verdict in verdicts { @verdict_at(row, column) == verdict }
}

// What `verdicts` returns.
pub spec fn Rows.listed(self, row: Size) -> [PackedVerdict] {
  opaque

  claim @spells(row, result)

  @listed_from(row, 0)
}

spec fn Rows.listed_from(self, row: Size, from: Int) -> [PackedVerdict] {
  decreases @columns.size - from

  claim @verdict_at(row, from + result.size) is none
  claim every at, verdict in result { @verdict_at(row, from + at) == verdict }

  first = @verdict_at(row, from) else return []
  [first] + @listed_from(row, from + 1)
}

proof fn one_spelling(rows: Rows, row: Size, verdicts: [PackedVerdict]) {
  require rows.spells(row, verdicts)

  claim rows.listed(row) == verdicts
}

// Returns this many empty rows.
pub fn Rows.new(width: Width, count: Size) -> Rows {
  claim result.count == count and every row: Size { result.listed(row) == [] }

  Rows { width, count }
}

pub fn Rows.verdicts(self, row: Size) -> List<PackedVerdict> {
  require row < @count

  claim result == @listed(row)

  var verdicts = List<PackedVerdict>()
  verdicts.reserve(@columns.size)
  for at, column in @columns {
    invariant verdicts.size == at
      and every done, verdict in verdicts { @verdict_at(row, done) == verdict }

    verdicts.push(PackedVerdict.of(unpack(column, @width, row)) else break)
  }

  proof one_spelling(self, row, verdicts)
  verdicts
}

// Adds verdicts to the end of a row.
pub fn Rows.extend(edit self, row: Size, verdicts: [PackedVerdict]) {
  require row < @count

  claim @count == old @count and @listed(row) == (old self).listed(row) + verdicts
  claim @has_other_rows_of(old self, row)

  end = @columns.find_where(column => PackedVerdict.of(unpack(column, @width, row)) is none)
  @end_with(row, end else @columns.size, verdicts)
}

// Adds a row, and returns its number.
pub fn Rows.push(edit self, verdicts: [PackedVerdict]) -> Size {
  claim result == old @count and @count == old @count + 1
  claim @listed(result) == verdicts and @has_other_rows_of(old self, result)

  row = @count
  @count += 1
  for edit column in @columns { make_room(edit column, @width, @count) }
  prove every other: Size { @listed(other) == (old self).listed(other) }

  @end_with(row, 0, verdicts)
  row
}

spec fn Rows.has_other_rows_of(self, before: Rows, row: Size) -> Bool {
  every other: Size { other == row or @listed(other) == before.listed(other) }
}

// Keeps a row's first verdicts, and puts these in place of the rest.
fn Rows.end_with(edit self, row: Size, kept: Size, verdicts: [PackedVerdict]) {
  proved require kept <= @listed(row).size

  claim @count == old @count and @listed(row) == (old self).listed(row)[..kept] + verdicts
  claim @has_other_rows_of(old self, row)

  for at, verdict in verdicts {
    invariant every other: Size {
      every column: Int {
        @verdict_at(other, column)
          == if other == row and kept <= column < kept + at {
            verdicts[column - kept]
          } else {
            (old self).verdict_at(other, column)
          }
      }
    }

    @write(row, kept + at, verdict)
  }

  if kept + verdicts.size < @columns.size { @write(row, kept + verdicts.size, none) }
  proof one_spelling(self, row, (old self).listed(row)[..kept] + verdicts)
  prove every other: Size { other == row or @listed(other) == (old self).listed(other) } by {
    if other != row { one_spelling(self, other, (old self).listed(other)) }
  }
}

fn Rows.write(edit self, row: Size, column: Size, verdict: PackedVerdict?) {
  claim every other: Size {
    every each: Int {
      @verdict_at(other, each)
        == if other == row and each == column {
          verdict
        } else {
          (old self).verdict_at(other, each)
        }
    }
  }

  if column == @columns.size { @columns.push(zeros(@width, @count)) }
  pack(edit @columns[column], @width, row, verdict?.code() else 0)
}

// Checks rows that were read from bytes: each is there in full, and has only these tests' verdicts.
pub fn Rows.are_whole(self, test_count: Size) -> Bool {
  claim if result {
    every row in 0..@count {
      every verdict in @listed(row) { verdict.test < test_count }
    }
  }

  for at, column in @columns {
    invariant every row in 0..@count {
      every done in 0..at {
        if @verdict_at(row, done) is some(verdict) { verdict.test < test_count }
      }
    }

    if column.size != words_for(@count, @width) { return false }
    for row in 0..@count {
      if PackedVerdict.of(unpack(column, @width, row)) is some(verdict)
          and verdict.test >= test_count {
        return false
      }
    }
  }

  true
}
