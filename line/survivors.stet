// Keeps the candidates that came through, and lists them in their original order.

import parallel
import ./parcel { Parcel }
import ./precedence { Mask }

// A candidate that passed every test. `index` is its position among the candidates, and `route` is
// the position, in a list of routes, of the order in which it took the tests.
pub data Survivor { index: Int, route: Int }

// A parcel that has left the line. It's kept as a bitmap, so that even if nearly everyone survives,
// they take next to no memory until they're listed.
pub type Cleared {
  pub readonly passed: Mask,
  route: List<u8>,
  pub readonly count: Size,
  // The first member's position, which the first bit stands for.
  first: Size,
  words: List<u64>,
}

pub fn Cleared.new(parcel: Parcel) -> Cleared {
  require parcel.members.size > 0

  claim result.passed == parcel.passed and result.count == parcel.members.size

  members = parcel.members[..]
  Cleared {
    passed: parcel.passed,
    route: parcel.route,
    count: members.size,
    first: parcel.origin + members[0],
    words: bitmap(members),
  }
}

fn bitmap(members: [u16]) -> List<u64> {
  require members.size > 0

  first = Int(members[0])
  var words = List<u64>.filled((members[members.size - 1] - first) / 64 + 1, 0)
  for member in members {
    offset = member - first
    words[offset >> 6] |= u64(1) << (offset & 63)
  }

  words
}

// Returns the parcels' members in order, and each of their routes once.
pub fn collect(parcels: [Cleared]) -> (List<Survivor>, List<List<u8>>) {
  // No two parcels' stretches overlap, so putting them in order puts their members in order.
  var order = List.filled_by(parcels.size, at => at)
  order.sort_by_int(at => parcels[at].first)
  var route_numbers = Map<List<u8>, Int>(), routes = List<Int>(), bounds: List<Int> = [0]
  for place, at in order {
    parcel = parcels[at]
    routes.push(route_numbers.get_or_insert(parcel.route, route_numbers.size))
    bounds.push(bounds[place] + parcel.count)
  }

  var survivors = List.filled(bounds[parcels.size], Survivor { index: 0, route: 0 })
  parallel.parts(
    edit survivors,
    bounds,
    (place, edit part) => parcels[order[place]].list(routes[place], edit part),
  )
  (survivors, route_numbers.keys())
}

fn Cleared.list(self, route: Int, edit survivors: [Survivor]) {
  var count = 0
  for at, word in @words {
    start = @first + 64 * at
    var left = word
    while left != 0 {
      survivors[count] = Survivor { index: start + left.trailing_zeros(), route }
      count += 1
      left &= left - 1
    }
  }
}
