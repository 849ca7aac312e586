// Lists the candidates that came through, in their original order.

import ./parcel { Parcel }

// A candidate that passed every test. `index` is its position among the candidates, and `route` is
// the position, in a list of routes, of the order in which it took the tests.
pub data Survivor { index: Int, route: Int }

// Returns the parcels' members in order, and each of their routes once.
pub fn collect(parcels: [Parcel], candidate_count: Size) -> (List<Survivor>, List<List<u8>>) {
  ranks = Ranks.new(parcels, candidate_count)
  var survivors = List.filled(ranks.count, Survivor { index: 0, route: 0 })
  var route_numbers = Map<List<u8>, Int>()
  for parcel in parcels {
    route = route_numbers.get_or_insert(parcel.route, route_numbers.size)
    for member in parcel.members {
      index = parcel.origin + member
      survivors[ranks.of(index)] = Survivor { index, route }
    }
  }

  (survivors, route_numbers.keys())
}

// A bitmap of the survivors, which gives each its place in the result. When most of the candidates
// survive, a sort would take longer than their tests.
type Ranks { words: List<u64>, survivors_before: List<Int>, count: Size }

fn Ranks.new(parcels: [Parcel], candidate_count: Size) -> Ranks {
  var words = List<u64>.filled(candidate_count.ceil_div(64), 0)
  for parcel in parcels {
    for member in parcel.members {
      index = parcel.origin + member
      words[index >> 6] |= u64(1) << (index & 63)
    }
  }

  var survivors_before = List<Int>(), count = 0
  for word in words {
    survivors_before.push(count)
    count += word.count_ones()
  }

  Ranks { words, survivors_before, count }
}

// Returns how many survivors come before this one.
fn Ranks.of(self, index: Int) -> Int {
  earlier_bits = (u64(1) << (index & 63)) - 1
  @survivors_before[index >> 6] + (@words[index >> 6] & earlier_bits).count_ones()
}
