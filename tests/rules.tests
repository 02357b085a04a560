// Checks whole divisions against the spec's rules, the slow and obvious way. It uses only what a
// caller can see, and works everything out again from the groups' lists of items.

import evenload { Division, Item, divide }

data Request { items: List<Item>, group_count: Int, equal_counts: Bool }

fn loads_of(request: Request, groups: [List<Int>]) -> List<Int> {
  groups.map(group => group.sum(item => request.items[item].weight))
}

fn expect_true_figures(request: Request, division: Division) {
  loads = loads_of(request, division.groups.map(group => group.items))
  expect division.groups.map(group => group.load) == loads

  expect division.gap == spread(loads)

  share = loads.sorted()[loads.size - 1] - division.excess
  expect (share - 1) * loads.size < loads.sum() <= share * loads.size
}

fn expect_each_item_once(request: Request, division: Division) {
  expect division.groups.size == request.group_count
  expect division.groups.flat_map(group => group.items).sorted()
    == List.filled_by(request.items.size, item => item)

  expect division.group_of.size == request.items.size
  for at, group in division.groups {
    expect group.items.is_sorted() and group.items.all(item => division.group_of[item] == at)
  }
}

fn keeps_pins(request: Request, groups: [List<Int>]) -> Bool {
  for at, item in request.items {
    if item.pin is some(group) and not groups[group].has(at) { return false }
  }

  true
}

fn spread(numbers: [Int]) -> Int {
  rising = numbers.sorted()
  rising[rising.size - 1] - rising[0]
}

fn is_permitted(request: Request, groups: [List<Int>]) -> Bool {
  keeps_pins(request, groups)
    and (not request.equal_counts or spread(groups.map(group => group.size)) <= 1)
}

// Dealing each free item to the smallest group evens out the counts if anything can.
fn can_be_met(request: Request) -> Bool {
  var groups = List.filled(request.group_count, List<Int>())
  for at, item in request.items {
    if item.pin is some(group) { groups[group].push(at) }
  }

  for at, item in request.items {
    smallest = groups.find_min_by(group => group.size) else panic("there is a group")
    if item.pin is none { groups[smallest].push(at) }
  }

  is_permitted(request, groups)
}

fn answer(request: Request) -> Division {
  divide(request.items, request.group_count, equal_counts: request.equal_counts)
}

fn expect_rules_hold(request: Request) {
  if not can_be_met(request) {
    expect answer(request) fails :pins_prevent_equal_counts
    return
  }

  division = answer(request)
  expect_each_item_once(request, division)
  expect_true_figures(request, division)

  groups = division.groups.map(group => group.items)
  expect is_permitted(request, groups)
}

type GroupCount = Int where 1 <= it <= 6

test "the rules hold for any request" (drawn: List<(u16, u8?)>, group_count: GroupCount) {
  items = drawn.map(((weight, pin)) => Item { weight, pin: pin.map(n => Int(n) % group_count) })
  expect_rules_hold(Request { items, group_count, equal_counts: each(false, true) })
}
