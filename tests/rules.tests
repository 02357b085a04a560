// Checks whole divisions against the spec's rules, the slow and obvious way. It uses only what a
// caller can see, and works everything out again from the groups' lists of items.

import evenload { Division, Item, divide }

data Request { items: List<Item>, group_count: Int }

fn loads_of(request: Request, groups: [List<Int>]) -> List<Int> {
  groups.map(group => group.sum(item => request.items[item].weight))
}

fn expect_true_figures(request: Request, division: Division) {
  loads = loads_of(request, division.groups.map(group => group.items))
  expect division.groups.map(group => group.load) == loads

  rising = loads.sorted()
  heaviest = rising[rising.size - 1]
  expect division.gap == heaviest - rising[0]

  share = heaviest - division.excess
  expect (share - 1) * loads.size < loads.sum() <= share * loads.size
}

fn expect_each_item_once(request: Request, division: Division) {
  expect division.groups.size == request.group_count
  expect division.groups.flat_map(group => group.items).sorted()
    == List.filled_by(request.items.size, item => item)

  expect division.group_of.size == request.items.size
  for at, group in division.groups {
    expect group.items.is_sorted() and group.items.all(item => division.group_of[item] == at)
  }
}

fn keeps_pins(request: Request, groups: [List<Int>]) -> Bool {
  for at, item in request.items {
    if item.pin is some(group) and not groups[group].has(at) { return false }
  }

  true
}

fn expect_rules_hold(request: Request) {
  division = divide(request.items, request.group_count)
  expect_each_item_once(request, division)
  expect_true_figures(request, division)

  groups = division.groups.map(group => group.items)
  expect keeps_pins(request, groups)
}

type GroupCount = Int where 1 <= it <= 6

test "the rules hold for any request" (drawn: List<(u16, u8?)>, group_count: GroupCount) {
  items = drawn.map(((weight, pin)) => Item { weight, pin: pin.map(n => Int(n) % group_count) })
  expect_rules_hold(Request { items, group_count })
}
