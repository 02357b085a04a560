// Worked examples of starting from the last division, by both methods.

import evenload { Item, Method, divide }

fn was_in(last_group: Int, weight: Int) -> Item { Item { weight, last_group } }

test "nothing is listed as moved if no item has a last group" {
  items = [Item { weight: 5 }, Item { weight: 4, pin: 0 }, Item { weight: 0 }]
  expect divide(items, 2, each(Method.all), each(false, true)).moved == []
}

test "a pin wins over a last group, and the item is listed as moved" {
  items = [Item { weight: 5, pin: 1, last_group: 0 }, was_in(1, 5)]
  division = divide(items, 2, each(Method.all), each(false, true))
  expect division.group_of == [1, 0] and division.moved == [0, 1]
}

test "a negative last group is refused, after that item's pin and before the total" {
  (method, equal_counts) = (each(Method.all), each(false, true))
  for items in [
    [was_in(0, 1), was_in(-1, 1)],
    [Item { weight: Int.max_value() }, was_in(-1, 1)],
    [was_in(0, 1), Item { weight: 1, pin: 0, last_group: -1 }],
    [was_in(0, 1), was_in(Int.min_value(), 0)],
  ] {
    expect divide(items, 2, method, equal_counts) fails :negative_last_group(1)
  }

  stray = Item { weight: 1, pin: 2, last_group: -1 }
  expect divide([was_in(0, 1), stray], 2, method, equal_counts) fails :pin_out_of_range(1)
  expect divide([was_in(-1, 1), stray], 2, method, equal_counts) fails :negative_last_group(0)
  expect divide([was_in(-1, -1)], 2, method, equal_counts) fails :negative_weight(0)
}
