import ./tests/helpers { loads, weighing }

test "a division lists each group's items and load, and each item's group" {
  expect divide(weighing([2, 9, 4, 3]), 2, :greedy) == Division {
    groups: [Group { items: [1], load: 9 }, Group { items: [0, 2, 3], load: 9 }],
    group_of: [1, 0, 1, 1],
    gap: 0,
    excess: 0,
  }
}

// In these three, no move or swap improves either method's first placement, so the loads are the
// ones that the method gives by hand.
test "the method that's asked for is the one that runs, and the default is differencing" {
  items = weighing([18, 5, 20, 3, 11, 18])
  expect loads(divide(items, 2, :greedy)).sorted() == [36, 39]
  expect loads(divide(items, 2, :differencing)).sorted() == [37, 38]
  expect divide(items, 2) == divide(items, 2, :differencing, equal_counts: false)
}

test "the method that's asked for runs with equal counts too" {
  items = weighing([20, 12, 3, 15, 8, 12, 14])
  expect loads(divide(items, 2, :greedy, equal_counts: true)).sorted() == [41, 43]
  expect loads(divide(items, 2, :differencing, equal_counts: true)) == [42, 42]
  expect loads(divide(items, 2, equal_counts: true)) == [42, 42]
}

test "the method that's asked for runs with pins too" {
  items = [Item { weight: 9, pin: 1 }] + weighing([1, 14, 10, 10])
  expect loads(divide(items, 2, :greedy)) == [24, 20]
  expect loads(divide(items, 2, :differencing)) == [21, 23]
}

test "the gap is to the lightest group, and the excess is over an even share" {
  division = divide(weighing([10, 2, 1]), 3)
  expect division.gap == 9 and division.excess == 5
}

test "groups are left empty when there are too few items" {
  expect loads(divide(weighing([5]), 3)).sorted() == [0, 0, 5]
  expect loads(divide([], 2)) == [0, 0]
}

test "items that weigh nothing are spread out" {
  division = divide(weighing([0, 0, 0, 0, 0, 0]), 3, each(Method.all))
  expect division.groups.all(group => group.items.size == 2)
}

test "items that weigh nothing are spread out around the pinned ones" {
  items = List.filled(2, Item { weight: 0, pin: 0 }) + weighing([0, 0])
  expect divide(items, 2, each(Method.all)).group_of == [0, 0, 1, 1]
}

test "items that weigh nothing are shared among groups whose loads differ" {
  division = divide(weighing([5, 4, 3] + List.filled(30, 0)), 3, each(Method.all))
  expect loads(division).sorted() == [3, 4, 5]
  expect division.groups.map(group => group.items.size) == [11, 11, 11]
  expect division.gap == 2 and division.excess == 1
}

test "pinned weightless items count toward a group's share, wherever they are in the list" {
  items =
    [Item { weight: 9, pin: 0 }] + weighing([0, 0, 0]) + List.filled(2, Item { weight: 0, pin: 1 })
  expect divide(items, 2, each(Method.all)).group_of == [0, 0, 0, 1, 1, 1]
}

test "of the groups with the fewest weightless items, the lightest gets the next" {
  pinned = [Item { weight: 5, pin: 0 }, Item { weight: 3, pin: 1 }, Item { weight: 4, pin: 2 }]
  division = divide(pinned + weighing([0, 0, 0, 0]), 3, each(Method.all))
  expect division.group_of == [0, 1, 2, 1, 2, 0, 1]
}

test "if the loads tie too, a weightless item goes to the smallest group, and then the first" {
  method = each(Method.all)
  pinned = [Item { weight: 2, pin: 0 }, Item { weight: 2, pin: 0 }, Item { weight: 4, pin: 1 }]
  expect divide(pinned + weighing([0]), 2, method).group_of == [0, 0, 1, 1]
  expect divide(weighing([0, 0, 0]), 2, method).group_of == [0, 1, 0]
}

test "a weightless item goes by the loads as they are after the moves and swaps" {
  division = divide(weighing([0, 5, 5, 3, 3, 3]), 2, each(Method.all))
  expect division.groups.sorted_by(group => group.load)
    == [Group { items: [0, 3, 4, 5], load: 9 }, Group { items: [1, 2], load: 10 }]
}

test "with equal counts, the weightless items can all end up in the heaviest group" {
  items = weighing([90, 10, 10, 10, 10, 0, 0, 0])
  division = divide(items, 2, each(Method.all), equal_counts: true)
  expect division.groups[division.group_of[0]].items == [0, 5, 6, 7]
  expect division.gap == 50 and division.excess == 25
}

test "pinned items stay put, and the others make up for them" {
  items = [Item { weight: 5, pin: 1 }, Item { weight: 4, pin: 1 }] + weighing([6, 3])
  expect divide(items, 2, each(Method.all)).group_of == [1, 1, 0, 0]
}

test "pins are kept however uneven they leave the groups" {
  items = [Item { weight: 5, pin: 2 }, Item { weight: 5, pin: 2 }]
  expect loads(divide(items, 3)) == [0, 0, 10]
}

test "equal counts come before equal loads" {
  items = weighing([9, 3, 3, 2])
  expect loads(divide(items, 2)).sorted() == [8, 9]
  expect loads(divide(items, 2, equal_counts: true)).sorted() == [6, 11]
}

test "pinned items are counted, and refused if they rule out equal counts" {
  pinned = List.filled(3, Item { weight: 1, pin: 0 })
  expect divide(pinned + weighing([7, 7]), 2, equal_counts: true).group_of == [0, 0, 0, 1, 1]
  expect divide(pinned + weighing([7]), 2, equal_counts: true) fails :pins_prevent_equal_counts
}

test "the weights may add up to the largest Int" {
  most = Int.max_value()
  expect divide(weighing([most - 3, 2, 1]), 2, each(Method.all), each(false, true)).gap == most - 6
  expect divide(weighing([most]), 1).excess == 0
}

test "a request that makes no sense is refused" {
  expect divide(weighing([1]), each(0, -1, Int.min_value())) fails :no_groups
  expect divide(weighing([1, -1]), 2) fails :negative_weight(1)
  expect divide([Item { weight: 1, pin: each(-1, 2) }], 2) fails :pin_out_of_range(0)
  expect divide(weighing([Int.max_value(), 1]), 2) fails :total_too_large
}

test "over a million groups are refused if they outnumber the items" {
  group_count = each(1_000_001, 1_000_000_000_000, Int.max_value())
  (method, equal_counts) = (each(Method.all), each(false, true))
  expect divide(weighing([1, 2]), group_count, method, equal_counts) fails :too_many_groups
}

test "a million groups are allowed, however few the items" {
  division = divide(weighing([1, 2]), 1_000_000, each(Method.all))
  expect (division.gap, division.excess) == (2, 1)
}

test "over a million groups are allowed if there's an item for each" {
  set_time_limit(120s)
  (items, method) = (List.filled(1_000_001, Item { weight: 1 }), each(Method.all))
  expect divide(items, 1_000_001, method).gap == 0
  expect divide(items, 1_000_002, method) fails :too_many_groups
}

test "too many groups are reported before any problem with an item" {
  items = each(weighing([-1]), [Item { weight: 1, pin: -1 }], weighing([Int.max_value(), 1]))
  expect divide(items, 1_000_001, each(Method.all), each(false, true)) fails :too_many_groups
}

test "of several problems, a missing group is reported first" {
  expect divide([Item { weight: -1, pin: 5 }], 0, equal_counts: true) fails :no_groups
}

test "an item's weight is checked before its pin, and its pin before the total" {
  expect divide([Item { weight: -1, pin: 5 }], 2) fails :negative_weight(0)
  expect divide(
    [Item { weight: Int.max_value() }, Item { weight: 1, pin: 5 }],
    2,
  ) fails :pin_out_of_range(1)
}

test "an earlier item's problem is reported before a later one's" {
  (negative, stray) = (Item { weight: -1 }, Item { weight: 1, pin: 5 })
  expect divide([stray, each(negative, stray)], 2) fails :pin_out_of_range(0)
  expect divide([negative, each(negative, stray)], 2) fails :negative_weight(0)
  expect divide(weighing([Int.max_value(), 1]) + [each(negative, stray)], 2) fails :total_too_large
}

test "pins that prevent equal counts are reported last" {
  crowded = List.filled(4, Item { weight: 1, pin: 0 })
  expect divide(crowded + weighing([-1]), 2, equal_counts: true) fails :negative_weight(4)
  expect divide(crowded, 1_000_001, equal_counts: true) fails :too_many_groups
  expect divide(crowded + weighing([Int.max_value()]), 2, equal_counts: true) fails :total_too_large
}

test "a refusal says what's wrong" {
  expect "{Problem.no_groups}" == "there has to be at least one group"
  expect "{Problem.too_many_groups}"
    == "there are over a million groups, and more groups than items"
  expect "{Problem.negative_weight(3)}" == "item 3 has a negative weight"
  expect "{Problem.pin_out_of_range(3)}" == "item 3 is pinned to a group that doesn't exist"
  expect "{Problem.negative_last_group(3)}" == "item 3 has a negative last group"
  expect "{Problem.total_too_large}" == "the weights add up to more than an Int can hold"
  expect "{Problem.pins_prevent_equal_counts}"
    == "too many items are pinned together for the counts to be equal"
}
