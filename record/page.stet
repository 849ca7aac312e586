// The verdicts of a stretch of neighboring candidates.
//
// Neighbors mostly take the tests in the same order, so they share a few rows, and each has just
// its row's number. But slow tests that are nearly tied can give almost everyone a different order.
// The numbers would then only add to the size, so such a page gives each candidate its own row.

import bytes { Bytes }
import ../line/parcel { is_ascending }
import ../line/survivors { is_among }
import ./packing { Width }
import ./rows { PackedVerdict, Rows }

// This leaves room in a u16 for a page's row numbers.
pub const page_size = 1 << 15

pub type Page {
  pub readonly rows: Rows,
  // Each candidate's row. If this is none, candidate n has row n.
  picks: List<u16>?,
}
  claim if @picks is some(picks) {
    every row in picks { row < @rows.count }
  }

pub Page is Bytes

// Says that these are the pages of a collection of this size.
pub spec fn are_pages_for(pages: [Page], size: Size) -> Bool {
  pages.size == size.ceil_div(page_size)
    and every at, page in pages { page.size() == min(page_size, size - at * page_size) }
}

// The verdicts of the candidate at this position in the collection.
pub spec fn listed_in(pages: [Page], position: Int) -> [PackedVerdict] {
  if position >= 0 and pages.get(position / page_size) is some(page) {
    page.listed(position % page_size)
  } else {
    []
  }
}

// Returns a page for this many candidates, who have no verdicts.
pub fn Page.new(size: Size) -> Page {
  require size <= page_size

  claim result.size() == size and every candidate in 0..size { result.listed(candidate) == [] }

  Page { rows: Rows.new(1, 1), picks: List.filled(size, 0) }
}

pub fn Page.size(self) -> Size { @picks?.size else @rows.count }

pub fn Page.row(self, candidate: Size) -> Size {
  if @picks is some(picks) { picks[candidate] } else { candidate }
}

// What `verdicts` returns.
pub spec fn Page.listed(self, candidate: Int) -> [PackedVerdict] {
  if 0 <= candidate < @size() { @rows.listed(@row(candidate)) } else { [] }
}

pub fn Page.verdicts(self, candidate: Size) -> List<PackedVerdict> {
  claim result == @listed(candidate)

  @rows.verdicts(@row(candidate))
}

// Gives each of these candidates one more verdict.
pub fn Page.add(edit self, members: [u16], verdict: PackedVerdict) {
  require if members.last() is some(last) { last < @size() }
  proved require is_ascending(members)

  claim @size() == (old self).size() and @has_added(old self, members, verdict)

  if members.is_empty() { return }

  if edit @picks is some(picks) {
    move_to_new_rows(edit picks, edit @rows, members, verdict)

    // Tidying leaves at most two rows for eight candidates, so it's seldom needed again.
    if @rows.count > picks.size * 3 / 8 { self = @rewritten(@rows.width, same => same) }
  } else {
    for member in members { @rows.extend(member, [verdict]) }
  }
}

pub spec fn Page.has_added(self, before: Page, members: [u16], verdict: PackedVerdict) -> Bool {
  every candidate in 0..@size() {
    @listed(candidate)
      == if is_among(candidate, members) {
        before.listed(candidate) + [verdict]
      } else {
        before.listed(candidate)
      }
  }
}

// Members that shared a row share a longer one. Their old row stays, since others may have it too.
fn move_to_new_rows(edit picks: [u16], edit rows: Rows, members: [u16], verdict: PackedVerdict) {
  proved require is_ascending(members) and every row in picks { row < rows.count }

  claim have_moved(picks, rows, old picks, old rows, members, verdict)

  var longer = List<u16?>.filled(rows.count, none)
  for at, member in members {
    invariant rows.count >= old rows.count and longer.size == old rows.count
    invariant every row, moved in longer {
      rows.listed(row) == (old rows).listed(row)
        and if moved is some(added) {
          added < rows.count and rows.listed(added) == (old rows).listed(row) + [verdict]
        }
    }

    // The members so far have moved, and nobody else has.
    invariant have_moved(picks, rows, old picks, old rows, members[..at], verdict)

    row = picks[member]
    picks[member] = longer[row] else {
      var verdicts = rows.verdicts(row)
      verdicts.push(verdict)
      added = u16(rows.push(verdicts))
      longer[row] = added
      added
    }
  }
}

spec fn have_moved(
  picks: [u16],
  rows: Rows,
  old_picks: [u16],
  old_rows: Rows,
  members: [u16],
  verdict: PackedVerdict,
) -> Bool {
  picks.size == old_picks.size and every candidate, row in picks {
    row < rows.count
      and if is_among(candidate, members) {
        rows.listed(row) == old_rows.listed(old_picks[candidate]) + [verdict]
      } else {
        row == old_picks[candidate] and rows.listed(row) == old_rows.listed(row)
      }
  }
}

// Makes room for verdicts of this width.
pub fn Page.widen(edit self, width: Width) {
  claim @size() == (old self).size()
  claim every candidate: Int { @listed(candidate) == (old self).listed(candidate) }

  if width > @rows.width { self = @rewritten(width, same => same) }
}

// Returns the page with each verdict changed, or dropped if that gives none. Rows that nobody has
// are left out, and equal ones are merged.
pub fn Page.rewritten(
  self,
  width: Width,
  change: pure fn(PackedVerdict) -> PackedVerdict?,
) -> Page {
  claim result.size() == @size() and every candidate in 0..@size() {
    result.listed(candidate) == @listed(candidate).filter_map(change)
  }

  @with_shared_rows(width, change) else @with_own_rows(width, change)
}

// Returns none if there would be more than a row for every four candidates.
fn Page.with_shared_rows(
  self,
  width: Width,
  change: pure fn(PackedVerdict) -> PackedVerdict?,
) -> Page? {
  claim if result is some(page) {
    page.size() == @size() and every candidate in 0..@size() {
      page.listed(candidate) == @listed(candidate).filter_map(change)
    }
  }

  var rows = Rows.new(width, 0), picks = List<u16>.filled(@size(), 0)
  var moved_to = List<u16?>.filled(@rows.count, none), numbers = Map<List<PackedVerdict>, u16>()
  for candidate in 0..@size() {
    invariant every verdicts, number in numbers {
      number < rows.count and rows.listed(number) == verdicts
    }

    invariant every row, moved in moved_to {
      if moved is some(number) {
        number < rows.count and rows.listed(number) == @rows.listed(row).filter_map(change)
      }
    }

    invariant every done in 0..candidate {
      picks[done] < rows.count and rows.listed(picks[done]) == @listed(done).filter_map(change)
    }

    row = @row(candidate)
    picks[candidate] = moved_to[row] else {
      verdicts = @rows.verdicts(row).filter_map(change)
      number = numbers.get_or_insert_by(verdicts, () => u16(rows.push(verdicts)))
      if rows.count > @size() / 4 { return none }
      moved_to[row] = number
      number
    }
  }

  Page { rows, picks }
}

fn Page.with_own_rows(
  self,
  width: Width,
  change: pure fn(PackedVerdict) -> PackedVerdict?,
) -> Page {
  claim result.size() == @size() and every candidate in 0..@size() {
    result.listed(candidate) == @listed(candidate).filter_map(change)
  }

  var rows = Rows.new(width, @size())
  for candidate in 0..@size() {
    invariant rows.count == @size() and every row in 0..@size() {
      rows.listed(row) == if row < candidate { @listed(row).filter_map(change) } else { [] }
    }

    rows.extend(candidate, @verdicts(candidate).filter_map(change))
  }

  Page { rows, picks: none }
}

// Checks a page that was read from bytes.
pub fn Page.is_whole(self, test_count: Size) -> Bool {
  claim if result {
    every candidate: Int {
      every verdict in @listed(candidate) { verdict.test < test_count }
    }
  }

  @rows.count <= page_size and @rows.are_whole(test_count)
}
