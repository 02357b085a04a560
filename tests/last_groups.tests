// Worked examples of starting from the last division, by both methods.

import evenload { Item, Method, divide }
import random
import ./helpers { loads, was_in, weighing }

test "README.md's suite is divided evenly, and one more test moves two" {
  method = each(Method.all)
  items = weighing([80, 70, 60, 50]) + [Item { weight: 40, pin: 0 }]
  first = divide(items, 2, method)
  expect first.group_of == [1, 1, 0, 0, 0] and first.gap == 0

  next = List.filled_by(items.size, at => Item { ..items[at], last_group: first.group_of[at] })
  second = divide(next + [Item { weight: 30 }], 2, method)
  expect second.moved.size == 2 and second.gap == 10
}

test "nothing moves if the promises hold, even if starting afresh would give a smaller gap" {
  method = each(Method.all)
  items = [was_in(1, 9), was_in(1, 9), was_in(0, 7), was_in(0, 7), was_in(0, 4), was_in(0, 4)]
  division = divide(items, 2, method)
  expect division.moved == [] and loads(division) == [22, 18] and division.gap == 4
  expect divide(items.map(item => Item { weight: item.weight }), 2, method).gap == 0
}

test "a new item is placed around the others" {
  items = [was_in(1, 10), was_in(0, 10), was_in(1, 4), Item { weight: 4 }]
  division = divide(items, 2, each(Method.all), each(false, true))
  expect division.group_of == [1, 0, 1, 0] and division.moved == []
}

// No move or swap improves either method's first placement, so these are the loads it gives by
// hand.
test "new items are placed by the method that's asked for" {
  items = [was_in(1, 20)] + weighing([18, 18, 11, 5, 3])
  expect loads(divide(items, 2, :greedy)) == [39, 36]
  expect loads(divide(items, 2, :differencing)) == [37, 38]
}

test "an item whose group is gone is placed as a new one, and listed as moved" {
  items = [was_in(1, 6), was_in(0, 6), was_in(2, 3), was_in(Int.max_value(), 3)]
  division = divide(items, 2, each(Method.all), each(false, true))
  expect division.group_of[..2] == [1, 0] and loads(division) == [9, 9]
  expect division.moved == [2, 3]
}

test "a group that's too full for equal counts gives items up" {
  method = each(Method.all)
  items = [was_in(0, 9)] + List.filled(3, was_in(1, 1))
  expect divide(items, 2, method).moved == []

  division = divide(items, 2, method, equal_counts: true)
  expect division.moved == [3] and loads(division) == [10, 2]
  expect divide(List.filled(4, was_in(0, 1)), 2, method, equal_counts: true).moved == [2, 3]
}

test "a new group takes an item from each of the others, and no equals trade places" {
  items = List.filled(3, was_in(0, 4)) + List.filled(3, was_in(1, 4))
  division = divide(items, 3, each(Method.all), each(false, true))
  expect division.groups.all(group => group.items.size == 2)
  expect division.moved.map(at => items[at].last_group) == [0, 1]
  expect division.groups[2].items == division.moved
}

test "weightless items stay while an even share is possible, and the rest are shared out" {
  items = [was_in(0, 9), was_in(1, 1), Item { weight: 0 }] + List.filled(4, was_in(0, 0))
  division = divide(items, 2, each(Method.all))
  expect division.group_of == [0, 1, 1, 0, 0, 0, 1] and division.moved == [6]
}

test "a weightless item leaves a group whose share is taken by pinned ones" {
  items = [was_in(0, 0)] + List.filled(3, was_in(1, 0)) + List.filled(5, Item { weight: 0, pin: 0 })
  division = divide(items, 3, each(Method.all))
  expect division.group_of[..4] == [2, 1, 1, 2] and division.moved == [0, 3]
}

test "nothing is listed as moved if no item has a last group" {
  items = [Item { weight: 5 }, Item { weight: 4, pin: 0 }, Item { weight: 0 }]
  expect divide(items, 2, each(Method.all), each(false, true)).moved == []
}

test "a pin wins over a last group, and the item is listed as moved" {
  items = [Item { weight: 5, pin: 1, last_group: 0 }, was_in(1, 5)]
  division = divide(items, 2, each(Method.all), each(false, true))
  expect division.group_of == [1, 0] and division.moved == [0, 1]
}

test "a negative last group is refused, after that item's pin and before the total" {
  (method, equal_counts) = (each(Method.all), each(false, true))
  for items in [
    [was_in(0, 1), was_in(-1, 1)],
    [Item { weight: Int.max_value() }, was_in(-1, 1)],
    [was_in(0, 1), Item { weight: 1, pin: 0, last_group: -1 }],
    [was_in(0, 1), was_in(Int.min_value(), 0)],
  ] {
    expect divide(items, 2, method, equal_counts) fails :negative_last_group(1)
  }

  stray = Item { weight: 1, pin: 2, last_group: -1 }
  expect divide([was_in(0, 1), stray], 2, method, equal_counts) fails :pin_out_of_range(1)
  expect divide([was_in(-1, 1), stray], 2, method, equal_counts) fails :negative_last_group(0)
  expect divide([was_in(-1, -1)], 2, method, equal_counts) fails :negative_weight(0)
}

test "a new group is filled with few moves, though the heaviest group can give it nothing" {
  method = each(Method.all)
  weights = List.filled_by(399, at => (at + 1) * (at + 1)) + [4_000_000]
  first = divide(weighing(weights), 8, method)
  second = divide(List.filled_by(400, at => was_in(first.group_of[at], weights[at])), 9, method)
  expect second.moved.size <= 120
  expect loads(second).max() == 4_000_000
}

test "one more long item among many short ones doesn't move most of them" {
  (method, equal_counts) = (each(Method.all), each(false, true))
  var rng = random.new(1)
  weights = List.filled_by(400, at => {
    if at % 20 == 0 { 60_000 + rng.below(240_001) } else { 10 + rng.below(491) }
  })

  first = divide(weighing(weights), 8, method, equal_counts)
  items = List.filled_by(400, at => was_in(first.group_of[at], weights[at]))
  second = divide(items + [Item { weight: 120_000 }], 8, method, equal_counts)
  expect second.moved.size <= if equal_counts { 250 } else { 130 }
}
