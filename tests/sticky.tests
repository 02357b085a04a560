// Worked examples of sticky items, by both methods.

import evenload { Item, Method, divide }
import ./helpers { loads, stuck_in, was_in }

test "sticky items stay, though a swap would close the gap" {
  (method, equal_counts) = (each(Method.all), each(false, true))
  items = [stuck_in(0, 8), stuck_in(0, 7), was_in(1, 2), was_in(1, 1)]
  division = divide(items, 2, method, equal_counts)
  expect division.moved == [] and loads(division) == [15, 3]
  expect division.gap == 12 and division.excess == 6
  expect divide(items.map(item => Item { ..item, sticky: false }), 2, method, equal_counts).gap == 0
}

test "the other items are swapped around a sticky one" {
  (method, equal_counts) = (each(Method.all), each(false, true))
  light = [was_in(1, 2), was_in(1, 1)]
  first = divide([stuck_in(0, 8), was_in(0, 7)] + light, 2, method, equal_counts)
  expect first.group_of == [0, 1, 1, 0] and first.moved == [1, 3]

  second = divide([was_in(0, 8), stuck_in(0, 7)] + light, 2, method, equal_counts)
  expect second.group_of == [1, 0, 0, 1] and second.moved == [0, 2]
}

test "a new group takes the items that aren't sticky" {
  items =
    List.filled(2, stuck_in(0, 4)) + [was_in(0, 4), was_in(1, 4)] + List.filled(2, stuck_in(1, 4))
  division = divide(items, 3, each(Method.all), each(false, true))
  expect division.group_of == [0, 0, 2, 2, 1, 1] and division.moved == [2, 3]
}

test "a sticky item that's new, or whose group is gone, is placed like any new one" {
  items = [stuck_in(0, 6), was_in(1, 4), stuck_in(2, 3), Item { weight: 1, sticky: true }]
  division = divide(items, 2, each(Method.all), each(false, true))
  expect division.group_of == [0, 1, 1, 0] and division.moved == [2]
}

test "a single group takes every item, and those from the other groups are listed as moved" {
  items = [was_in(0, 5), was_in(1, 3), stuck_in(2, 0), Item { weight: 2 }]
  division = divide(items, 1, each(Method.all), each(false, true))
  expect loads(division) == [10] and division.moved == [1, 2]
  expect division.gap == 0 and division.excess == 0
}

test "a pin wins over a sticky item's last group" {
  items = [Item { ..stuck_in(0, 5), pin: 1 }, was_in(1, 5)]
  division = divide(items, 2, each(Method.all), each(false, true))
  expect division.group_of == [1, 0] and division.moved == [0, 1]
}

test "sticky weightless items count toward their group's share, as pinned ones do" {
  items = List.filled(2, was_in(0, 0)) + List.filled(3, stuck_in(0, 0))
  division = divide(items, 2, each(Method.all), each(false, true))
  expect division.group_of == [1, 1, 0, 0, 0] and division.moved == [0, 1]
}

test "a sticky item's negative last group is refused" {
  items = [was_in(0, 1), stuck_in(-1, 1)]
  expect divide(items, 2, each(Method.all), each(false, true)) fails :negative_last_group(1)
}

test "sticky items only leave a crowded group for equal counts, and of equal weights the last go" {
  (weight, method) = (each(0, 1), each(Method.all))
  items = List.filled(4, stuck_in(0, weight))
  expect divide(items, 2, method).moved == []
  expect divide(items, 2, method, equal_counts: true).group_of == [0, 0, 1, 1]
}

test "with fewer items than groups, equal counts part two sticky items" {
  (items, method) = (List.filled(2, stuck_in(0, 5)), each(Method.all))
  together = divide(items, 3, method)
  expect together.moved == [] and together.gap == 10

  apart = divide(items, 3, method, equal_counts: true)
  expect apart.moved == [1] and apart.gap == 5
}

test "a light sticky item leaves if that evens out the loads, in whatever order they're listed" {
  var items = List.filled(2, stuck_in(0, 1))
  items.insert(each(0..=2), stuck_in(0, 600))
  items.insert(each(0..=3), stuck_in(1, 600))
  division = divide(items, 2, each(Method.all), equal_counts: true)
  expect division.moved == [items.find_last_where(item => item.weight == 1) else panic("two do")]
  expect loads(division) == [601, 601]
}

test "the weights decide which sticky items leave, and of equal ones the last in the list go" {
  items = [stuck_in(0, 100), stuck_in(0, 100), stuck_in(0, 1), stuck_in(0, 1)]
  division = divide(items, 2, each(Method.all), equal_counts: true)
  expect division.group_of == [0, 1, 0, 1] and division.moved == [1, 3] and division.gap == 0
}

test "a heavy sticky item leaves if that evens out the loads" {
  items = [stuck_in(0, 9), stuck_in(0, 8), stuck_in(0, 1), was_in(1, 1)]
  division = divide(items, 2, each(Method.all), equal_counts: true)
  expect division.moved is [0] | [1] and division.gap == 1
}

test "a pinned item's weight counts in the choice of which sticky item leaves" {
  (pinned_weight, leaver, expected) = each((8, 1, [9, 13]), (1, 2, [8, 7]))
  items = [Item { weight: pinned_weight, pin: 0 }, stuck_in(0, 7), stuck_in(0, 1), stuck_in(1, 6)]
  division = divide(items, 2, each(Method.all), equal_counts: true)
  expect division.moved == [leaver] and loads(division) == expected
}

test "the weights choose which sticky item leaves, though they add up to the largest Int" {
  most = Int.max_value()
  items = [stuck_in(0, most - 3), stuck_in(0, 2), stuck_in(0, 1), stuck_in(1, 0)]
  division = divide(items, 2, each(Method.all), equal_counts: true)
  expect division.moved == [0] and loads(division) == [3, most - 3]
}

test "sticky items of the same weight don't hide a better choice" {
  first = [0, 0, 0, 1, 0, 4, 0, 0, 1, 0].map(weight => stuck_in(0, weight))
  second = [0, 0, 0, 0, 1].map(weight => stuck_in(1, weight)) + [Item { weight: 1, pin: 1 }]
  expect divide(first + second, 2, each(Method.all), equal_counts: true).gap == 0
}

test "a spare place goes to the crowded group whose items are lighter" {
  (light, heavy) = (List.filled(3, stuck_in(0, 1)), List.filled(3, stuck_in(1, 100)))
  items = each(light + heavy, heavy + light) + [stuck_in(2, 100)]
  expect loads(divide(items, 3, each(Method.all), equal_counts: true)) == [3, 200, 200]
}

test "a pinned item counts toward the average that decides who gets a spare place" {
  (pinned_weight, leaver, expected) = each((100, 2, [101, 27, 6]), (1, 5, [3, 18, 14]))
  sticky = List.filled(2, stuck_in(0, 1)) + List.filled(3, stuck_in(1, 9)) + [stuck_in(2, 5)]
  items = [Item { weight: pinned_weight, pin: 0 }] + sticky
  division = divide(items, 3, each(Method.all), equal_counts: true)
  expect division.moved == [leaver] and loads(division) == expected
}

test "an item without the mark leaves a crowded group first, whatever that does to the loads" {
  items = [stuck_in(0, 8), stuck_in(0, 7), was_in(0, 1), was_in(1, 1)]
  division = divide(items, 2, each(Method.all), equal_counts: true)
  expect division.moved == [2] and division.gap == 13
}

test "a sticky item that had to leave is swapped like any other" {
  items = List.filled(3, stuck_in(0, 5)) + [was_in(1, 9), was_in(2, 1), was_in(2, 2)]
  division = divide(items, 3, each(Method.all), equal_counts: true)
  expect division.groups[0].items == [0, 1] and loads(division).sorted() == [7, 10, 10]
}

test "a spare place goes to a sticky item before an earlier one that isn't" {
  items = List.filled(3, was_in(0, 1)) + List.filled(3, stuck_in(1, 1)) + [was_in(2, 1)]
  expect divide(items, 3, each(Method.all), equal_counts: true).group_of == [0, 0, 2, 1, 1, 1, 2]
}

test "pinned items get their places before sticky ones, and only pins prevent equal counts" {
  (method, pinned) = (each(Method.all), Item { weight: 1, pin: 0 })
  items = [stuck_in(0, 1), was_in(1, 1), pinned, pinned]
  expect divide(items, 2, method, equal_counts: true).group_of == [1, 1, 0, 0]
  expect divide(
    [stuck_in(1, 1), pinned, pinned, pinned],
    2,
    method,
    equal_counts: true,
  ) fails :pins_prevent_equal_counts
}
