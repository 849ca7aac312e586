// Keeps the candidates that came through, and lists them in their original order.

part proofs/survivors

import parallel
import ./parcel { Parcel, is_ascending }
import ./precedence { Mask }

// A candidate that passed every test. `index` is its position among the candidates, and `route` is
// the position, in a list of routes, of the order in which it took the tests.
pub data Survivor { index: Int, route: Int }

// A parcel that has left the line. It's kept as a bitmap, so that even if nearly everyone survives,
// they take next to no memory until they're listed.
pub type Cleared {
  pub readonly passed: Mask,
  route: List<u8>,
  pub readonly count: Size,
  // The first member's position, which the first bit stands for.
  first: Size,
  words: List<u64>,
  // The parcel that this was made from.
  pub readonly source: ProofOnly<Parcel>,
}
  claim @passed == @source.passed and @route == @source.route and @count == @source.members.size
  claim @source.members.size > 0 and @first == @source.origin + @source.members[0]
  claim is_bitmap_of(@words, @source.members)

// Says that there's a bit for each member, counted from the first, and that no other bit is set.
spec fn is_bitmap_of(words: [u64], members: [u16]) -> Bool {
  opaque

  members.size > 0
    and members[members.size - 1] - members[0] < 64 * words.size
    and has_bits_for(words, members, members[0])
}

spec fn has_bits_for(words: [u64], members: [u16], first: Int) -> Bool {
  every at in 0..words.size {
    every bit in 0..64 {
      has_bit(words[at], bit) == is_among(first + 64 * at + bit, members)
    }
  }
}

pub spec fn is_among(number: Int, members: [u16]) -> Bool {
  any member in members { member == number }
}

pub fn Cleared.new(parcel: Parcel) -> Cleared {
  require parcel.members.size > 0

  claim result.passed == parcel.passed and result.count == parcel.members.size
  claim identical(result.source, parcel)

  members = parcel.members[..]
  Cleared {
    passed: parcel.passed,
    route: parcel.route,
    count: members.size,
    first: parcel.origin + members[0],
    words: bitmap(members),
    source: proof_only(parcel),
  }
}

fn bitmap(members: [u16]) -> List<u64> {
  require members.size > 0
  proved require is_ascending(members)

  claim is_bitmap_of(result, members)

  first = Int(members[0])
  var words = List<u64>.filled((members[members.size - 1] - first) / 64 + 1, 0)
  for member in members {
    offset = member - first
    words[offset >> 6] |= u64(1) << (offset & 63)
  }

  words
}

// Says that no two of the parcels' stretches overlap.
pub spec fn are_apart(parcels: [Cleared]) -> Bool {
  every a in 0..parcels.size {
    every b in 0..parcels.size {
      a == b
        or parcels[a].source.stretch.end <= parcels[b].source.stretch.start
        or parcels[b].source.stretch.end <= parcels[a].source.stretch.start
    }
  }
}

// Says that the survivors are in the candidates' order, with nobody twice.
pub spec fn is_in_order(survivors: [Survivor]) -> Bool {
  every later in 0..survivors.size {
    every earlier in 0..later { survivors[earlier].index < survivors[later].index }
  }
}

pub spec fn has_every_member(survivors: [Survivor], parcels: [Cleared]) -> Bool {
  every parcel in parcels {
    every member in parcel.source.members {
      any survivor in survivors { survivor.index == parcel.source.origin + member }
    }
  }
}

// Returns the parcels' members in order, and each of their routes once.
pub fn collect(parcels: [Cleared]) -> (List<Survivor>, List<List<u8>>) {
  // Everyone who's listed is a member of some parcel, and has that parcel's route.
  claim every survivor in result.0 {
    any parcel in parcels {
      parcel.source.holds(survivor.index) and result.1.get(survivor.route) == parcel.source.route
    }
  }

  claim has_every_member(result.0, parcels)
  claim if are_apart(parcels) { is_in_order(result.0) }
  claim result.1.all_distinct(route => route)

  var order = List.filled_by(parcels.size, at => at)
  spec unsorted = order
  order.sort_by_int(at => parcels[at].first)
  proof permutation_distinct(order, unsorted, at => at)
  prove every at in order { 0 <= at < parcels.size }
  prove every at in 0..parcels.size { unsorted[at] == at and order.has(at) }

  var route_numbers = Map<List<u8>, Int>(), routes = List<Int>(), bounds: List<Int> = [0]
  for place, at in order {
    invariant routes.size == place and bounds.size == place + 1 and bounds[0] == 0
    invariant every number, entry in route_numbers.entry_list() { entry.value == number }
    invariant every done in 0..place {
      bounds[done + 1] == bounds[done] + parcels[order[done]].count
    }

    invariant every done in 0..place {
      0 <= routes[done] < route_numbers.size
        and route_numbers.entry_list()[routes[done]].key == parcels[order[done]].route
    }

    parcel = parcels[at]
    routes.push(route_numbers.get_or_insert(parcel.route, route_numbers.size))
    bounds.push(bounds[place] + parcel.count)
  }

  survivors = list_all(parcels, order, routes, bounds)
  proof listed_are_members(survivors, parcels, order, routes, bounds)
  proof members_are_listed(survivors, parcels, order, routes, bounds)
  proof if are_apart(parcels) {
    prove every place in 1..order.size {
      order[place - 1] != order[place]
        and parcels[order[place - 1]].first <= parcels[order[place]].first
    }

    listed_in_order(survivors, parcels, order, routes, bounds)
  }

  (survivors, route_numbers.keys())
}

// Lists the parcel at each place in `order` between that place's bounds, on every core.
fn list_all(parcels: [Cleared], order: [Int], routes: [Int], bounds: [Int]) -> List<Survivor> {
  proved require is_layout(parcels, order, routes, bounds)

  claim is_listing(result, parcels, order, routes, bounds)

  proof bounds_rise(parcels, order, routes, bounds)
  var survivors = List.filled(bounds[order.size], Survivor { index: 0, route: 0 })
  parallel.parts(edit survivors, bounds, (place, edit part) => {
    invariant every done in 0..place {
      parcels[order[done]].is_listed_at(survivors, bounds[done], routes[done])
    }

    parcels[order[place]].list(routes[place], edit part)
  })

  survivors
}

fn Cleared.list(self, route: Int, edit survivors: [Survivor]) {
  spec members = @source.members

  claim if survivors.size == @count {
    every n in 0..@count {
      survivors[n].index == @source.origin + members[n] and survivors[n].route == route
    }
  }

  var count = 0
  for at, word in @words {
    invariant 0 <= count <= members.size and count <= survivors.size
    invariant every n in 0..members.size { (n < count) == (members[n] < members[0] + 64 * at) }
    invariant every n in 0..count {
      survivors[n].index == @source.origin + members[n] and survivors[n].route == route
    }

    spec base = members[0] + 64 * at
    start = @first + 64 * at
    var left = word
    while left != 0 {
      invariant every n in 0..count { members[n] < base + 64 }
      invariant every n in count..members.size { members[n] >= base }
      invariant every bit in 0..64 { has_bit(left, bit) == is_among(base + bit, members[count..]) }

      // The members so far have been listed.
      invariant every n in 0..count {
        survivors[n].index == @source.origin + members[n] and survivors[n].route == route
      }

      proof lowest_bit(left)
      prove has_bit(left, members[count] - base)

      // The lowest bit that's left stands for the next member.
      prove members[count] == base + left.trailing_zeros()
      survivors[count] = Survivor { index: start + left.trailing_zeros(), route }
      count += 1
      left &= left - 1
    }
  }
}
