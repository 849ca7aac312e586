import random
import ./rows { width_for }

fn everyone(size: Size) -> List<u16> { List.filled_by(size, n => u16(n)) }

fn Page.all_verdicts(self) -> List<List<PackedVerdict>> {
  List.filled_by(@size(), n => @verdicts(n))
}

fn without(test: Int, verdict: PackedVerdict) -> PackedVerdict? {
  if verdict.test == test { none } else { verdict }
}

test "a page reads back as plain lists do, whether or not its rows are shared" (seed: u32) {
  var rng = random.new(seed)
  size = [1, 5, 40, 300][rng.below(4)]
  var page = Page.new(size), plain = List.filled(size, List<PackedVerdict>())
  for test in 0..rng.below(20) {
    page.widen(width_for(test + 1))
    verdict = PackedVerdict { test, passed: rng.below(2) == 0 }
    one_in = [1, 2, 30][rng.below(3)]
    members = everyone(size).filter(_ => rng.below(one_in) == 0)
    page.add(members, verdict)
    for member in members { plain[member].push(verdict) }

    if rng.below(4) == 0 {
      dropped = rng.below(test + 1)
      page = page.rewritten(width_for(test + 1), each => without(dropped, each))
      plain = plain.map(verdicts => verdicts.filter(each => each.test != dropped))
    }
  }

  expect page.all_verdicts() == plain
}

test "candidates that take the same tests one at a time still share their rows" {
  var page = Page.new(400)
  page.widen(width_for(3))
  for member in everyone(400) {
    for test in 0..3 {
      page.add([member], PackedVerdict { test, passed: true })
      expect page.picks is not none and page.rows.count <= 150
    }
  }
}

test "candidates that nearly all differ get their own rows, until they're alike again" {
  var page = Page.new(256)
  page.widen(width_for(8))
  for test in 0..8 {
    page.add(everyone(256).filter(member => (member >> test) % 2 == 1), PackedVerdict {
      test,
      passed: true,
    })
  }

  expect page.picks is none and page.rows.count == 256
  alike = page.rewritten(width_for(8), verdict => if verdict.test < 2 { verdict } else { none })
  expect alike.picks is not none and alike.rows.count == 4
}

test "12 tests take under 8 bytes a candidate, even if everyone has a different order" {
  var rng = random.new(1), page = Page.new(page_size / 8), order = List.filled_by(12, test => test)
  page.widen(width_for(12))
  for member in everyone(page.size()) {
    rng.shuffle(edit order)
    for test in order {
      page.add([member], PackedVerdict { test, passed: rng.below(2) == 0 })
    }

    if member % 32 == 31 { expect bytes.encode(page).size < 8 * page.size() }
  }
}
