fn empty(group_count: Int) -> List<Tally> { List.filled(group_count, Tally {}) }

test "each weight goes to the lightest group, or to the first of those that tie" {
  expect choose_groups([8, 7, 6, 5, 4], empty(2), false) == [0, 1, 1, 0, 0]
  expect choose_groups([9, 3, 3, 3, 1], empty(3), false) == [0, 1, 2, 1, 2]
}

test "what a group holds already counts toward its load" {
  expect choose_groups([4, 3, 2], [Tally { load: 6, count: 1 }, Tally {}], false) == [1, 1, 0]
}

test "with equal counts, a full group is passed over however light it is" {
  expect choose_groups([9, 1, 1, 1], empty(2), true) == [0, 1, 1, 0]
  expect choose_groups([9, 1, 1, 1, 1], empty(2), true) == [0, 1, 1, 1, 0]
}
