fn after(tests: [u8], first: Int, count: Size) -> Parcel {
  var parcel = Parcel.new(first, count)
  for test in tests { parcel.sift(Int(test), _ => true) }
  parcel
}

test "thin parcels that came the same way are merged, up to a batch" {
  var queue = Queue.new()
  for first in [0, 10, 20] { queue.push(after([1], first, 2), 4) }
  expect queue.size == 6
  expect queue.pop(9).members == [0, 1, 10, 11]
  expect queue.pop(9).members == [20, 21]
  expect queue.size == 0 and queue.first_mask() is none
}

test "parcels that passed the same tests in another order stay apart" {
  var queue = Queue.new()
  queue.push(after([1, 2], 0, 1), 4)
  queue.push(after([2, 1], 1, 1), 4)
  expect queue.pop(4).route == [1, 2]
  expect queue.pop(4).route == [2, 1]
}

test "a large parcel is taken in parts" {
  var queue = Queue.new()
  queue.push(after([3], 0, 5), 8)
  expect queue.pop(2).members == [3, 4]
  expect queue.size == 3 and queue.first_mask() == 0b1000
}
