import ./helpers { positions, sift }

fn after(tests: [u8], first: Size, count: Size) -> Parcel {
  var parcel = Parcel.new(first, count)
  for test in tests { sift(edit parcel, Int(test), _ => true) }
  parcel
}

test "thin parcels gather, and leave in the order that they came" {
  var queue = Queue.new()
  for first in [0, 10, 20] { queue.push(after([1], first, 2)) }
  expect queue.size == 6
  for first in [0, 10, 20] { expect positions(queue.pop(9)) == [first, first + 1] }
  expect queue.size == 0 and queue.first_mask() is none
}

test "parcels that passed the same tests in another order stay apart" {
  var queue = Queue.new()
  queue.push(after([1, 2], 0, 1))
  queue.push(after([2, 1], 1, 1))
  expect queue.pop(4).route == [1, 2]
  expect queue.pop(4).route == [2, 1]
}

test "a large parcel is taken in parts" {
  var queue = Queue.new()
  queue.push(after([3], 0, 5))
  expect queue.pop(2).members == [3, 4]
  expect queue.size == 3 and queue.first_mask() == 0b1000
}
