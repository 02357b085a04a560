fn empty(group_count: Int) -> List<Tally> { List.filled(group_count, Tally {}) }

test "each weight goes to the lightest group, or to the first of those that tie" {
  expect choose_groups([8, 7, 6, 5, 4], empty(2)) == [0, 1, 1, 0, 0]
  expect choose_groups([9, 3, 3, 3, 1], empty(3)) == [0, 1, 2, 1, 2]
}

test "what a group holds already counts toward its load" {
  expect choose_groups([4, 3, 2], [Tally { load: 6, count: 1 }, Tally {}]) == [1, 1, 0]
}
