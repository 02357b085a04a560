test "an item is in the group that its leader met, however many joins lie between" {
  var forest = Forest.new(4, [Tally {}, Tally {}])
  expect forest.join(1, 0) == 1 and forest.join(1, 3) == 3
  expect forest.join(3, 5) == 5 and forest.join(4, 2) == 4
  expect forest.groups() == [1, 1, 0, 1]
}
