// The lemmas behind the claims on `collect`.

part of survivors

proof fn lowest_bit(word: u64) {
  require word != 0

  spec lowest = word.trailing_zeros()

  claim has_bit(word, lowest)
  claim every bit in 0..64 {
    if has_bit(word, bit) { bit >= lowest }
  }

  claim every bit in 0..64 {
    has_bit(word & (word - 1), bit) == (has_bit(word, bit) and bit != lowest)
  }
}

// Says that each place has a parcel, a route number, and just the room for that parcel's members.
spec fn is_layout(parcels: [Cleared], order: [Int], routes: [Int], bounds: [Int]) -> Bool {
  routes.size == order.size
    and bounds.size == order.size + 1
    and bounds[0] == 0
    and every place, at in order {
      0 <= at < parcels.size and bounds[place + 1] == bounds[place] + parcels[at].count
    }
}

spec fn Cleared.is_listed_at(self, survivors: [Survivor], start: Int, route: Int) -> Bool {
  0 <= start and start + @count <= survivors.size and every slot in start..start + @count {
    survivors[slot].index == @source.origin + @source.members[slot - start]
      and survivors[slot].route == route
  }
}

spec fn is_listing(
  survivors: [Survivor],
  parcels: [Cleared],
  order: [Int],
  routes: [Int],
  bounds: [Int],
) -> Bool {
  is_layout(parcels, order, routes, bounds)
    and survivors.size == bounds[order.size]
    and every place, at in order {
      parcels[at].is_listed_at(survivors, bounds[place], routes[place])
    }
}

proof fn bounds_rise(parcels: [Cleared], order: [Int], routes: [Int], bounds: [Int]) {
  require is_layout(parcels, order, routes, bounds)

  claim every later in 0..bounds.size {
    every earlier in 0..later { 0 <= bounds[earlier] < bounds[later] }
  }
}

// The place whose part of the list has this slot.
spec fn place_of(slot: Int, bounds: [Int], places: Int) -> Int {
  require 0 <= places < bounds.size, bounds[0] <= slot < bounds[places]

  claim 0 <= result < places and bounds[result] <= slot < bounds[result + 1]

  if bounds[places - 1] <= slot { places - 1 } else { place_of(slot, bounds, places - 1) }
}

proof fn listed_are_members(
  survivors: [Survivor],
  parcels: [Cleared],
  order: [Int],
  routes: [Int],
  bounds: [Int],
) {
  require is_listing(survivors, parcels, order, routes, bounds)

  claim every slot, survivor in survivors {
    any place, at in order {
      parcels[at].source.holds(survivor.index) and survivor.route == routes[place]
    }
  } by {
    place = place_of(slot, bounds, order.size)
    prove parcels[order[place]].source.holds(survivor.index) and survivor.route == routes[place]
  }
}

proof fn members_are_listed(
  survivors: [Survivor],
  parcels: [Cleared],
  order: [Int],
  routes: [Int],
  bounds: [Int],
) {
  require is_listing(survivors, parcels, order, routes, bounds)

  claim every at in order {
    every member in parcels[at].source.members {
      any survivor in survivors { survivor.index == parcels[at].source.origin + member }
    }
  }
}

proof fn listed_in_order(
  survivors: [Survivor],
  parcels: [Cleared],
  order: [Int],
  routes: [Int],
  bounds: [Int],
) {
  require is_listing(survivors, parcels, order, routes, bounds)
  require every place in 1..order.size {
    parcels[order[place - 1]].source.stretch.end <= parcels[order[place]].source.stretch.start
  }

  claim is_in_order(survivors)

  prove every slot in 1..survivors.size { survivors[slot - 1].index < survivors[slot].index } by {
    place = place_of(slot, bounds, order.size)
    if slot == bounds[place] {
      prove parcels[order[place - 1]].source.stretch.has(survivors[slot - 1].index)
      prove parcels[order[place]].source.stretch.has(survivors[slot].index)
    }
  }

  neighbors_in_order(survivors)
}

proof fn neighbors_in_order(survivors: [Survivor]) {
  require every slot in 1..survivors.size { survivors[slot - 1].index < survivors[slot].index }

  claim every later in 0..survivors.size {
    every earlier in 0..later { survivors[earlier].index < survivors[later].index }
  }
}
