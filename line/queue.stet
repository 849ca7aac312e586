// The candidates that are waiting for one test. Thinned parcels gather here until they fill a
// batch.

import ./ledger { Quantity, TestCount, in_parcel, in_parcels }
import ./parcel { Parcel, head_count }
import ./precedence { Mask }

// `size` counts candidates, and not parcels.
pub type Queue { parcels: Deque<Parcel> = Deque(), pub readonly size: Size = 0 }
  claim every parcel in @parcels { parcel.members.size > 0 }
  claim @size == @parcels.map(parcel => parcel.members.size).sum()

pub spec fn Queue.amount(self, quantity: Quantity) -> Int {
  claim result >= 0 and (@size > 0 or result == 0)

  in_parcels(quantity, @parcels.items())
}

// Says that the candidate is here once, with these tests carried in and no other taken, or if
// that's none, that it isn't here.
pub spec fn Queue.brings_in(self, position: Int, carried: Mask?) -> Bool {
  @amount(:holding(position)) == Int(carried is not none) and every mask: Mask {
    every route: List<u8> {
      @amount(:off_route(position, mask, route))
        == Int(carried is not none and (carried != mask or route.size > 0))
    }
  }
}

pub proof fn work_is_bounded(queue: Queue, count: TestCount) {
  claim queue.amount(:tests_left(count)) <= queue.size * count

  ledger.most_tests_left(queue.parcels.items(), count)
}

pub fn Queue.new() -> Queue { Queue {} }

pub fn Queue.push(edit self, take parcel: Parcel) {
  require parcel.members.size > 0

  claim @size == old @size + old parcel.members.size
  claim @first_mask() == ((old self).first_mask() else parcel.passed)
  claim every quantity: Quantity {
    @amount(quantity) == (old self).amount(quantity) + in_parcel(quantity, parcel)
  }

  @size += parcel.members.size
  @parcels.push_back(parcel)
}

pub fn Queue.append(edit self, take parcels: List<Parcel>) {
  claim @size == old @size + head_count(parcels)
  claim every quantity: Quantity {
    @amount(quantity) == (old self).amount(quantity) + in_parcels(quantity, parcels)
  }

  for parcel in take parcels { @push(parcel) }
}

// Returns the tests that the first parcel has passed, or none if the queue is empty.
pub fn Queue.first_mask(self) -> Mask? {
  claim (result is none) == (@size == 0)

  @parcels.first()?.passed
}

// Removes the first parcel, or just `limit` of its members if it has more.
pub fn Queue.pop(edit self, limit: Size) -> Parcel {
  require limit > 0, @size > 0

  claim result.passed == (old self).first_mask()
  claim 1 <= result.members.size <= limit
  claim @size == old @size - result.members.size
  claim every quantity: Quantity {
    @amount(quantity) == (old self).amount(quantity) - in_parcel(quantity, result)
  }

  parcel = if @parcels[0].members.size > limit {
    @parcels[0].split_off(limit)
  } else {
    @parcels.remove(0)
  }

  @size -= parcel.members.size
  parcel
}
