// Reads a record in one plan's terms: who has tests left to take, and who has survived.

import parallel
import /line/parcel { Parcel }
import /line/precedence { Mask, TestId, bit, max_tests }
import /line/queue { Queue }
import /line/survivors { Survivor }
import ./page { Page, page_size }
import ./rows { Mark, TestNumber }

// Which of a record's tests are in a plan.
pub type Roster {
  // The record's number for each of the plan's tests.
  pub readonly numbers: List<TestNumber>,
  // The position in the plan, if any, of each of the record's tests.
  places: List<TestId?>,
  every_test: Mask,
}

// `known` is how many tests the record has.
pub fn Roster.new(take numbers: List<TestNumber>, known: Size) -> Roster {
  require numbers.size <= max_tests

  var every_test: Mask = 0
  for test in 0..numbers.size { every_test |= bit(test) }

  places = List<TestId?>.filled_by(known, number => numbers.find(TestNumber(number)))
  Roster { numbers, places, every_test }
}

// Returns the plan's tests that a candidate has passed, or none if one of them rejected it.
fn Roster.standing(self, marks: [Mark]) -> Mask? {
  var passed: Mask = 0
  for mark in marks {
    test = @places[mark.test] else continue
    if not mark.passed { return none }
    passed |= bit(test)
  }

  passed
}

fn Roster.standing_of_each_row(self, page: Page) -> List<Mask?> {
  List.filled_by(page.rows.count, row => @standing(page.rows.marks(row)))
}

fn Roster.route(self, marks: [Mark]) -> List<u8> {
  marks.filter_map(mark => u8(try @places[mark.test]))
}

// Returns the candidates that haven't been rejected, and have tests left to take.
pub fn Roster.backlog(self, pages: [Page]) -> Queue {
  var backlog = Queue.new()
  for parcels in take parallel.filled_by(pages.size, at => @undecided(pages[at], at * page_size)) {
    for parcel in take parcels { backlog.push(parcel) }
  }

  backlog
}

// Those that have passed the same tests share a parcel, whatever order they took them in.
fn Roster.undecided(self, page: Page, origin: Size) -> List<Parcel> {
  standings = @standing_of_each_row(page)
  var groups = Map<Mask, List<u16>>()
  for candidate in 0..page.size() {
    if standings[page.row(candidate)] is some(passed) and passed != @every_test {
      groups.get_or_insert(passed, []).push(u16(candidate))
    }
  }

  groups.map((passed, members) => Parcel.carrying_on(origin, members, passed))
}

// Returns the candidates that have passed every test, in order, and each of their routes once.
pub fn Roster.survivors(self, pages: [Page]) -> (List<Survivor>, List<List<u8>>) {
  var survivors = List<Survivor>(), route_numbers = Map<List<u8>, Int>()
  for at, page in pages {
    standings = @standing_of_each_row(page)
    var routes = List<Int?>.filled(page.rows.count, none)
    for candidate in 0..page.size() {
      row = page.row(candidate)
      if standings[row] != @every_test { continue }
      route = routes[row]
        else route_numbers.get_or_insert(@route(page.rows.marks(row)), route_numbers.size)
      routes[row] = route
      survivors.push(Survivor { index: at * page_size + candidate, route })
    }
  }

  (survivors, route_numbers.keys())
}
