// Some of a collection's candidates, at two bytes each. A test that's broken may set aside
// millions.

import bytes { Bytes }
import ./page { page_size }

// Each candidate is counted from the start of its page.
pub type Positions { by_page: List<List<u16>> = [] }

pub Positions is Bytes

pub spec fn Positions.has(self, position: Int) -> Bool {
  any page, members in @by_page {
    any member in members { page * page_size + member == position }
  }
}

pub spec fn Positions.are_below(self, end: Int) -> Bool {
  every page, members in @by_page {
    every member in members { page * page_size + member < end }
  }
}

pub fn Positions.new() -> Positions { Positions {} }

pub fn Positions.add(edit self, added: Size) {
  claim every position: Int {
    @has(position) == (position == added or (old self).has(position))
  }

  page = added / page_size
  @by_page.grow_to(page + 1, [])
  @by_page[page].push(u16(added % page_size))
}

pub fn Positions.list(self) -> List<Size> {
  claim every position: Int {
    (any each in result { each == position }) == @has(position)
  }

  var positions = List<Size>()
  for page, members in @by_page {
    for member in members { positions.push(page * page_size + member) }
  }

  positions
}
