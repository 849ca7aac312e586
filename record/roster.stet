// Reads a record in one plan's terms: who has tests left to take, and who has survived.

import bitset { BitSet }
import parallel
import ../line/parcel { Parcel, head_count, is_ascending }
import ../line/precedence { Mask, TestId, bit, has, max_tests }
import ../line/proofs/sifting { have_candidate }
import ../line/queue { Queue }
import ../line/survivors { Survivor, is_among, is_in_order }
import ./page { Page, are_pages_for, listed_in, page_size }
import ./rows { PackedVerdict, TestNumber }

// Which of a record's tests are in a plan.
pub type Roster {
  // The record's number for each of the plan's tests.
  pub readonly numbers: List<TestNumber>,
  // The position in the plan, if any, of each of the record's tests.
  places: List<TestId?>,
  every_test: Mask,
}
  claim @numbers.size <= max_tests and @numbers.all_distinct(number => number)
  claim every number, place in @places { place == @numbers.find_where(each => each == number) }
  claim every test in 0..max_tests { has(@every_test, test) == (test < @numbers.size) }

// Says that the test at this position in the plan gave this verdict.
pub spec fn Roster.finds(self, verdicts: [PackedVerdict], test: Int, passed: Bool) -> Bool {
  @numbers.get(test) is some(number) and verdicts.has(PackedVerdict { test: number, passed })
}

// What `standing` returns.
spec fn Roster.standing_of(self, verdicts: [PackedVerdict]) -> Mask? {
  opaque

  claim (result is none) == any test in 0..@numbers.size { @finds(verdicts, test, false) }
  claim if result is some(passed) {
    every test in 0..max_tests { has(passed, test) == @finds(verdicts, test, true) }
  }

  last = verdicts.last() else return 0
  earlier = try @standing_of(verdicts[..verdicts.size - 1])
  test = @numbers.find(last.test) else return earlier
  if last.passed { earlier | bit(test) } else { none }
}

// Says that every one of the plan's tests was passed, and that none rejected the candidate.
pub spec fn Roster.is_cleared(self, verdicts: [PackedVerdict]) -> Bool {
  opaque

  claim result == every test in 0..@numbers.size {
    @finds(verdicts, test, true) and not @finds(verdicts, test, false)
  }

  @standing_of(verdicts) == @every_test
}

// What `carried` returns.
pub spec fn Roster.carried_of(self, verdicts: [PackedVerdict]) -> Mask? {
  if @is_cleared(verdicts) { none } else { @standing_of(verdicts) }
}

// What a record holds for some verdicts of the plan's tests.
pub spec fn Roster.packed_for(self, said: [(TestId, Bool)]) -> [PackedVerdict] {
  said.map(verdict => PackedVerdict { test: @numbers.get(verdict.0) else 0, passed: verdict.1 })
}

// What `route` returns.
pub spec fn Roster.route_of(self, verdicts: [PackedVerdict]) -> [u8] {
  verdicts.filter_map(verdict => u8(try @numbers.find(verdict.test)))
}

// `known` is how many tests the record has.
pub fn Roster.new(take numbers: List<TestNumber>, known: Size) -> Roster {
  require numbers.size <= max_tests
  proved require numbers.all_distinct(number => number)

  claim result.numbers == numbers

  var every_test: Mask = 0
  for test in 0..numbers.size { every_test |= bit(test) }

  places = List<TestId?>.filled_by(known, number => numbers.find(TestNumber(number)))
  Roster { numbers, places, every_test }
}

// Returns the plan's tests that a candidate has passed, or none if one of them rejected it.
fn Roster.standing(self, verdicts: [PackedVerdict]) -> Mask? {
  claim result == @standing_of(verdicts)

  var passed: Mask = 0
  for at, verdict in verdicts {
    invariant @standing_of(verdicts[..at]) == passed

    test = @places[verdict.test] else continue
    if not verdict.passed { return none }
    passed |= bit(test)
  }

  passed
}

// Returns the tests that a candidate carries into the line, or none if it's decided already.
pub fn Roster.carried(self, verdicts: [PackedVerdict]) -> Mask? {
  claim result == @carried_of(verdicts)

  passed = try @standing(verdicts)
  if passed == @every_test { none } else { passed }
}

fn Roster.route(self, verdicts: [PackedVerdict]) -> List<u8> {
  claim result == @route_of(verdicts)

  verdicts.filter_map(verdict => u8(try @places[verdict.test]))
}

// Returns the candidates that haven't been rejected, and have tests left to take, apart from those
// who are `marked`.
pub fn Roster.backlog(self, pages: [Page], size: Size, marked: BitSet) -> Queue {
  proved require are_pages_for(pages, size)

  claim @is_backlog(result, pages, size, marked)

  found = parallel.filled_by(pages.size, at => @undecided(pages[at], at * page_size, marked))
  var backlog = Queue.new()
  for at, parcels in take found {
    invariant @is_backlog(backlog, pages, min(at * page_size, size), marked)

    prove @are_undecided(parcels, pages[at], at * page_size, marked)
    backlog.append(parcels)
  }

  backlog
}

// Says that it has just those who carry on, of the candidates before `end`.
pub spec fn Roster.is_backlog(
  self,
  backlog: Queue,
  pages: [Page],
  end: Int,
  marked: BitSet,
) -> Bool {
  backlog.size <= end and every position: Int {
    backlog.brings_in(
      position,
      if 0 <= position < end and not marked.has(position) {
        @carried_of(listed_in(pages, position))
      } else {
        none
      },
    )
  }
}

// Those that have passed the same tests share a parcel, whatever order they took them in.
fn Roster.undecided(self, page: Page, origin: Size, marked: BitSet) -> List<Parcel> {
  claim @are_undecided(result, page, origin, marked)

  carried = List.filled_by(page.rows.count, row => @carried(page.rows.verdicts(row)))
  var groups = Map<Mask, List<u16>>()
  for candidate in 0..page.size() {
    invariant groups.values().sum(members => members.size) <= candidate
    invariant every passed, members in groups {
      is_ascending(members) and every member in members {
        member < candidate
          and not marked.has(origin + member)
          and @carried_of(page.listed(member)) == passed
      }
    }

    invariant every done in 0..candidate {
      if @carried_of(page.listed(done)) is some(passed) and not marked.has(origin + done) {
        groups.get(passed) is some(members) and is_among(done, members)
      }
    }

    if carried[page.row(candidate)] is some(passed) and not marked.has(origin + candidate) {
      groups.get_or_insert(passed, []).push(u16(candidate))
    }
  }

  // With a closure here, an importer's release can't prove that the members are in order.
  var parcels = List<Parcel>()
  for passed, members in groups { parcels.push(Parcel.carrying_on(origin, members, passed)) }

  proof groups_are_undecided(self, parcels, page, origin, marked)
  parcels
}

spec fn Roster.are_undecided(
  self,
  parcels: [Parcel],
  page: Page,
  origin: Int,
  marked: BitSet,
) -> Bool {
  head_count(parcels) <= page.size()
    and every position: Int { @has_if_undecided(parcels, page, origin, marked, position) }
}

spec fn Roster.has_if_undecided(
  self,
  parcels: [Parcel],
  page: Page,
  origin: Int,
  marked: BitSet,
  position: Int,
) -> Bool {
  carried = if 0 <= position - origin < page.size() and not marked.has(position) {
    @carried_of(page.listed(position - origin))
  } else {
    none
  }

  have_candidate(parcels, position, carried is not none, carried else 0, [])
}

proof fn groups_are_undecided(
  roster: Roster,
  parcels: [Parcel],
  page: Page,
  origin: Int,
  marked: BitSet,
) {
  require parcels.all_distinct(parcel => parcel.passed)
  require every parcel in parcels {
    parcel.origin == origin
      and parcel.route == []
      and parcel.carried == parcel.passed
      and every member in parcel.members {
        member < page.size()
          and not marked.has(origin + member)
          and roster.carried_of(page.listed(member)) == parcel.passed
      }
  }

  require every candidate in 0..page.size() {
    roster.carried_of(page.listed(candidate)) is none
      or marked.has(origin + candidate)
      or any parcel in parcels { is_among(candidate, parcel.members) }
  }

  claim every position: Int {
    roster.has_if_undecided(parcels, page, origin, marked, position)
  } by {
    if parcels.find_where(parcel => parcel.holds(position)) is some(at) {
      sifting.only_at(parcels, position, at)
    }
  }
}

// Returns the candidates that have passed every test, in order, and each of their routes once.
pub fn Roster.survivors(self, pages: [Page], size: Size) -> (List<Survivor>, List<List<u8>>) {
  proved require are_pages_for(pages, size)

  claim @is_listing(result.0, result.1, pages, size)
  claim result.1.all_distinct(route => route)

  var survivors = List<Survivor>(), routes = Routes {}
  for at in 0..pages.size {
    invariant @is_listing(survivors, routes.numbers.keys(), pages, min(at * page_size, size))

    @list_page(pages, at, edit survivors, edit routes)
  }

  (survivors, routes.numbers.keys())
}

// Says that these are just the survivors before `end`, in order, and that each has its own route.
pub spec fn Roster.is_listing(
  self,
  survivors: [Survivor],
  routes: [List<u8>],
  pages: [Page],
  end: Int,
) -> Bool {
  is_in_order(survivors)
    and (every survivor in survivors {
      verdicts = listed_in(pages, survivor.index)
      0 <= survivor.index < end
        and @is_cleared(verdicts)
        and routes.get(survivor.route) == @route_of(verdicts)
    })
    and every position in 0..end {
      if @is_cleared(listed_in(pages, position)) {
        any survivor in survivors { survivor.index == position }
      }
    }
}

fn Roster.list_page(
  self,
  pages: [Page],
  at: Size,
  edit survivors: List<Survivor>,
  edit routes: Routes,
) {
  proved require at < pages.size and pages[at].size() <= page_size
  proved require @is_listing(survivors, routes.numbers.keys(), pages, at * page_size)

  claim @is_listing(survivors, routes.numbers.keys(), pages, at * page_size + pages[at].size())

  page = pages[at]
  is_cleared =
    List.filled_by(page.rows.count, row => @standing(page.rows.verdicts(row)) == @every_test)
  var numbers = List<Int?>.filled(page.rows.count, none)
  for candidate in 0..page.size() {
    invariant @is_listing(survivors, routes.numbers.keys(), pages, at * page_size + candidate)
    invariant every row, number in numbers {
      if number is some(known) {
        routes.numbers.keys().get(known) == @route_of(page.rows.listed(row))
      }
    }

    row = page.row(candidate)
    prove listed_in(pages, at * page_size + candidate) == page.rows.listed(row)
    if not is_cleared[row] { continue }
    route = numbers[row] else routes.number(@route(page.rows.verdicts(row)))
    numbers[row] = route
    survivors.push(Survivor { index: at * page_size + candidate, route })
  }
}

// Numbers routes in the order that they're first seen.
type Routes { numbers: Map<List<u8>, Int> = Map() }
  claim every number, entry in @numbers.entry_list() { entry.value == number }

fn Routes.number(edit self, route: [u8]) -> Int {
  claim @numbers.keys().get(result) == route and (old @numbers).keys().is_prefix_of(@numbers.keys())

  @numbers.get_or_insert(route, @numbers.size)
}
