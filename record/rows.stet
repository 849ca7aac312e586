// Lists of verdicts, in as few bits as their tests' numbers need. With 12 tests, a verdict takes
// five.

import bytes { Bytes }
import ./packing { Width, pack, unpack, words_for }

// A test's position among a record's names. A mark has to fit in 32 bits.
pub type TestNumber = Int where 0 <= it < (1 << 31) - 1

// One verdict, of a test that's known by its number.
pub data Mark { test: TestNumber, passed: Bool }

pub type Rows {
  pub readonly width: Width,
  pub readonly count: Size,
  // Column n has the code of each row's nth mark. A row ends at its first 0.
  columns: List<List<u64>> = [],
}

pub Rows is Bytes

// Returns the width that the marks of this many tests need.
pub fn width_for(test_count: Size) -> Width { 64 - u64(2 * test_count + 1).leading_zeros() }

fn Mark.code(self) -> u64 { u64(2 * (@test + 1) + Int(@passed)) }

fn Mark.of(code: u64) -> Mark? {
  if code < 2 { none } else { Mark { test: Int(code / 2) - 1, passed: code % 2 == 1 } }
}

// Returns this many empty rows.
pub fn Rows.new(width: Width, count: Size) -> Rows { Rows { width, count } }

pub fn Rows.marks(self, row: Size) -> List<Mark> {
  require row < @count

  var marks = List<Mark>()
  marks.reserve(@columns.size)
  for column in @columns { marks.push(Mark.of(unpack(column, @width, row)) else break) }

  marks
}

// Adds marks to the end of a row.
pub fn Rows.extend(edit self, row: Size, marks: [Mark]) {
  require row < @count

  end = @columns.find_where(column => Mark.of(unpack(column, @width, row)) is none)
  @end_with(row, end else @columns.size, marks)
}

// Adds a row, and returns its number.
pub fn Rows.push(edit self, marks: [Mark]) -> Size {
  row = @count
  @count += 1
  for edit column in @columns { column.grow_to(words_for(@count, @width), 0) }
  @end_with(row, 0, marks)
  row
}

// Keeps a row's first marks, and puts these in place of the rest.
fn Rows.end_with(edit self, row: Size, kept: Size, marks: [Mark]) {
  for at, mark in marks { @write(row, kept + at, mark.code()) }
  if kept + marks.size < @columns.size { @write(row, kept + marks.size, 0) }
}

fn Rows.write(edit self, row: Size, column: Size, code: u64) {
  if column == @columns.size { @columns.push(List.filled(words_for(@count, @width), 0)) }
  pack(edit @columns[column], @width, row, code)
}

// Checks rows that were read from bytes: each is there in full, and has only these tests' marks.
pub fn Rows.are_whole(self, test_count: Size) -> Bool {
  for column in @columns {
    if column.size != words_for(@count, @width) { return false }
    for row in 0..@count {
      if Mark.of(unpack(column, @width, row)) is some(mark) and mark.test >= test_count {
        return false
      }
    }
  }

  true
}
