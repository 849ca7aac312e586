import ../line/helpers { positions }
import ./rows { width_for }

// The plan has the record's tests 2 and 0, in that order, and leaves out test 1.
fn roster() -> Roster { Roster.new([2, 0], known: 3) }

// The first page's candidates were all rejected.
fn pages(size: Size) -> List<Page> {
  var first = Page.new(page_size), second = Page.new(size - page_size)
  first.widen(width_for(3))
  first.add(List.filled_by(page_size, n => u16(n)), PackedVerdict { test: 0, passed: false })

  second.widen(width_for(3))
  second.add([1], PackedVerdict { test: 1, passed: false })
  second.add([1, 2, 3, 4], PackedVerdict { test: 0, passed: true })
  second.add([2, 5], PackedVerdict { test: 2, passed: true })
  second.add([4], PackedVerdict { test: 2, passed: false })
  second.add([5], PackedVerdict { test: 1, passed: false })
  second.add([5], PackedVerdict { test: 0, passed: true })
  second.add(List.filled_by(second.size() - 7, n => u16(n + 7)), PackedVerdict {
    test: 2,
    passed: false,
  })

  [first, second]
}

test "the backlog has a parcel for each mask, whatever tests outside the plan said" {
  size = page_size + each(7, 100)
  var backlog = roster().backlog(pages(size), size, BitSet.new()), found = List<(Mask, List<Int>)>()
  while backlog.size > 0 {
    parcel = backlog.pop(100)
    found.push((parcel.passed, positions(parcel).map(position => position - page_size)))
  }

  expect found == [(0b00, [0, 6]), (0b10, [1, 3])]
}

test "the backlog leaves out those who are marked" {
  size = page_size + 7
  var backlog = roster().backlog(pages(size), size, BitSet.of([page_size, page_size + 1, size - 1]))
  expect backlog.size == 1 and positions(backlog.pop(100)) == [page_size + 3]
}

test "a survivor's route has the plan's tests in the order of its verdicts" {
  size = page_size + each(7, 100)
  (survivors, routes) = roster().survivors(pages(size), size)
  expect survivors.map(survivor => (survivor.index - page_size, survivor.route)) == [(2, 0), (5, 1)]
  expect routes == [[1, 0], [0, 1]]
}
