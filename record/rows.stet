// Lists of verdicts, in as few bits as their tests' numbers need. With 12 tests, a verdict takes
// five.

import bytes { Bytes }
import ./packing { Width, make_room, number_at, pack, unpack, words_for, zeros }

// A test's position among a record's names. A mark has to fit in 32 bits.
pub type TestNumber = Int where 0 <= it < (1 << 31) - 1

// One verdict, of a test that's known by its number.
pub data Mark { test: TestNumber, passed: Bool }

pub type Rows {
  pub readonly width: Width,
  pub readonly count: Size,
  // Column n has the code of each row's nth mark. A row ends at its first 0.
  columns: List<List<u64>> = [],
}

pub Rows is Bytes

// Returns the width that the marks of this many tests need.
pub fn width_for(test_count: Size) -> Width { 64 - u64(2 * test_count + 1).leading_zeros() }

fn Mark.code(self) -> u64 { u64(2 * (@test + 1) + Int(@passed)) }

fn Mark.of(code: u64) -> Mark? {
  if code < 2 { none } else { Mark { test: Int(code / 2) - 1, passed: code % 2 == 1 } }
}

spec fn Rows.mark_at(self, row: Size, column: Int) -> Mark? {
  Mark.of(number_at(try @columns.get(column), @width, row))
}

// Says that a row has these marks, and then ends.
spec fn Rows.spells(self, row: Size, marks: [Mark]) -> Bool {
  @mark_at(row, marks.size) is none
    and every column, mark in marks { @mark_at(row, column) == mark }
}

// What `marks` returns.
pub spec fn Rows.listed(self, row: Size) -> [Mark] {
  opaque

  claim @spells(row, result)

  @listed_from(row, 0)
}

spec fn Rows.listed_from(self, row: Size, from: Int) -> [Mark] {
  decreases @columns.size - from

  claim @mark_at(row, from + result.size) is none
  claim every at, mark in result { @mark_at(row, from + at) == mark }

  first = @mark_at(row, from) else return []
  [first] + @listed_from(row, from + 1)
}

proof fn one_spelling(rows: Rows, row: Size, marks: [Mark]) {
  require rows.spells(row, marks)

  claim rows.listed(row) == marks
}

// Returns this many empty rows.
pub fn Rows.new(width: Width, count: Size) -> Rows {
  claim result.count == count and every row: Size { result.listed(row) == [] }

  Rows { width, count }
}

pub fn Rows.marks(self, row: Size) -> List<Mark> {
  require row < @count

  claim result == @listed(row)

  var marks = List<Mark>()
  marks.reserve(@columns.size)
  for at, column in @columns {
    invariant marks.size == at and every done, mark in marks { @mark_at(row, done) == mark }

    marks.push(Mark.of(unpack(column, @width, row)) else break)
  }

  proof one_spelling(self, row, marks)
  marks
}

// Adds marks to the end of a row.
pub fn Rows.extend(edit self, row: Size, marks: [Mark]) {
  require row < @count

  claim @count == old @count and @listed(row) == (old self).listed(row) + marks
  claim @has_other_rows_of(old self, row)

  end = @columns.find_where(column => Mark.of(unpack(column, @width, row)) is none)
  @end_with(row, end else @columns.size, marks)
}

// Adds a row, and returns its number.
pub fn Rows.push(edit self, marks: [Mark]) -> Size {
  claim result == old @count and @count == old @count + 1
  claim @listed(result) == marks and @has_other_rows_of(old self, result)

  row = @count
  @count += 1
  for edit column in @columns { make_room(edit column, @width, @count) }
  prove every other: Size { @listed(other) == (old self).listed(other) }

  @end_with(row, 0, marks)
  row
}

spec fn Rows.has_other_rows_of(self, before: Rows, row: Size) -> Bool {
  every other: Size { other == row or @listed(other) == before.listed(other) }
}

// Keeps a row's first marks, and puts these in place of the rest.
fn Rows.end_with(edit self, row: Size, kept: Size, marks: [Mark]) {
  proved require kept <= @listed(row).size

  claim @count == old @count and @listed(row) == (old self).listed(row)[..kept] + marks
  claim @has_other_rows_of(old self, row)

  for at, mark in marks {
    invariant every other: Size {
      every column: Int {
        @mark_at(other, column)
          == if other == row and kept <= column < kept + at {
            marks[column - kept]
          } else {
            (old self).mark_at(other, column)
          }
      }
    }

    @write(row, kept + at, mark)
  }

  if kept + marks.size < @columns.size { @write(row, kept + marks.size, none) }
  proof one_spelling(self, row, (old self).listed(row)[..kept] + marks)
  prove every other: Size { other == row or @listed(other) == (old self).listed(other) } by {
    if other != row { one_spelling(self, other, (old self).listed(other)) }
  }
}

fn Rows.write(edit self, row: Size, column: Size, mark: Mark?) {
  claim every other: Size {
    every each: Int {
      @mark_at(other, each)
        == if other == row and each == column { mark } else { (old self).mark_at(other, each) }
    }
  }

  if column == @columns.size { @columns.push(zeros(@width, @count)) }
  pack(edit @columns[column], @width, row, mark?.code() else 0)
}

// Checks rows that were read from bytes: each is there in full, and has only these tests' marks.
pub fn Rows.are_whole(self, test_count: Size) -> Bool {
  claim if result {
    every row in 0..@count {
      every mark in @listed(row) { mark.test < test_count }
    }
  }

  for at, column in @columns {
    invariant every row in 0..@count {
      every done in 0..at {
        if @mark_at(row, done) is some(mark) { mark.test < test_count }
      }
    }

    if column.size != words_for(@count, @width) { return false }
    for row in 0..@count {
      if Mark.of(unpack(column, @width, row)) is some(mark) and mark.test >= test_count {
        return false
      }
    }
  }

  true
}
