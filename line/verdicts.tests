import ./helpers { sift }

test "each member of a parcel has either passed or been rejected" (passes: List<Bool>) {
  before = Parcel.new(10, passes.size)
  var after = copy before
  sift(edit after, 5, position => passes[position - 10])
  expect Verdicts.new(5, before, after, Set()) == Verdicts {
    test: 5,
    origin: 10,
    passed: before.members.filter(member => passes[member]),
    rejected: before.members.filter(member => not passes[member]),
  }
}

test "a member that was set aside has no verdict" {
  before = Parcel.new(10, 5)
  var after = copy before
  sift(edit after, 5, position => position == 12)
  expect Verdicts.new(5, before, after, Set.of([14, 10, 3]))
    == Verdicts { test: 5, origin: 10, passed: [2], rejected: [1, 3] }
}
