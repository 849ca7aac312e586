// The verdicts of a stretch of neighboring candidates.
//
// Neighbors mostly take the tests in the same order, so they share a few rows, and each has just
// its row's number. But slow tests that are nearly tied can give almost everyone a different order.
// The numbers would then only add to the size, so such a page gives each candidate its own row.

import bytes { Bytes }
import ./packing { Width }
import ./rows { Mark, Rows }

// This leaves room in a u16 for a page's row numbers.
pub const page_size = 1 << 15

pub type Page {
  pub readonly rows: Rows,
  // Each candidate's row. If this is none, candidate n has row n.
  picks: List<u16>?,
}
  claim if @picks is some(picks) {
    every row in picks { row < @rows.count }
  }

pub Page is Bytes

// Returns a page for this many candidates, who have no verdicts.
pub fn Page.new(size: Size) -> Page {
  require size <= page_size

  Page { rows: Rows.new(1, 1), picks: List.filled(size, 0) }
}

pub fn Page.size(self) -> Size { @picks?.size else @rows.count }

pub fn Page.row(self, candidate: Size) -> Size {
  if @picks is some(picks) { picks[candidate] } else { candidate }
}

pub fn Page.marks(self, candidate: Size) -> List<Mark> { @rows.marks(@row(candidate)) }

// Gives each of these candidates one more mark.
pub fn Page.add(edit self, members: [u16], mark: Mark) {
  if members.is_empty() { return }

  if edit @picks is some(picks) {
    move_to_new_rows(edit picks, edit @rows, members, mark)

    // Tidying leaves at most two rows for eight candidates, so it's seldom needed again.
    if @rows.count > picks.size * 3 / 8 { self = @rewritten(@rows.width, same => same) }
  } else {
    for member in members { @rows.extend(member, [mark]) }
  }
}

// Members that shared a row share a longer one. Their old row stays, since others may have it too.
fn move_to_new_rows(edit picks: [u16], edit rows: Rows, members: [u16], mark: Mark) {
  var longer = List<u16?>.filled(rows.count, none)
  for member in members {
    row = picks[member]
    picks[member] = longer[row] else {
      var marks = rows.marks(row)
      marks.push(mark)
      added = u16(rows.push(marks))
      longer[row] = added
      added
    }
  }
}

// Makes room for marks of this width.
pub fn Page.widen(edit self, width: Width) {
  if width > @rows.width { self = @rewritten(width, same => same) }
}

// Returns the page with each mark changed, or dropped if that gives none. Rows that nobody has are
// left out, and equal ones are merged.
pub fn Page.rewritten(self, width: Width, change: pure fn(Mark) -> Mark?) -> Page {
  @with_shared_rows(width, change) else @with_own_rows(width, change)
}

// Returns none if there would be more than a row for every four candidates.
fn Page.with_shared_rows(self, width: Width, change: pure fn(Mark) -> Mark?) -> Page? {
  var rows = Rows.new(width, 0), picks = List<u16>.filled(@size(), 0)
  var moved_to = List<u16?>.filled(@rows.count, none), numbers = Map<List<Mark>, u16>()
  for candidate in 0..@size() {
    row = @row(candidate)
    picks[candidate] = moved_to[row] else {
      marks = @rows.marks(row).filter_map(change)
      number = numbers.get_or_insert_by(marks, () => u16(rows.push(marks)))
      if rows.count > @size() / 4 { return none }
      moved_to[row] = number
      number
    }
  }

  Page { rows, picks }
}

fn Page.with_own_rows(self, width: Width, change: pure fn(Mark) -> Mark?) -> Page {
  var rows = Rows.new(width, @size())
  for candidate in 0..@size() { rows.extend(candidate, @marks(candidate).filter_map(change)) }

  Page { rows, picks: none }
}

// Checks a page that was read from bytes.
pub fn Page.is_whole(self, test_count: Size) -> Bool {
  @rows.count <= page_size and @rows.are_whole(test_count)
}
