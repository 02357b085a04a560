// The rules, worked out the slow and obvious way. It uses only what a caller can see, and works
// everything out again from the groups' lists of items. Keep it apart from the package's code and
// spec functions, however alike they look, or one slip would change both.

import evenload { Division, Item, Method, divide }

pub data Request { items: List<Item>, group_count: Int, method: Method, equal_counts: Bool }

pub fn loads_of(request: Request, groups: [List<Int>]) -> List<Int> {
  groups.map(group => group.sum(item => request.items[item].weight))
}

fn expect_true_figures(request: Request, division: Division) {
  loads = loads_of(request, division.groups.map(group => group.items))
  expect division.groups.map(group => group.load) == loads

  expect division.gap == spread(loads)

  share = i128(loads.sorted()[loads.size - 1] - division.excess)
  expect (share - 1) * loads.size < loads.sum() <= share * loads.size
}

fn expect_each_item_once(request: Request, division: Division) {
  expect division.groups.size == request.group_count
  expect division.groups.flat_map(group => group.items).sorted()
    == List.filled_by(request.items.size, item => item)

  expect division.group_of.size == request.items.size
  for at, group in division.groups {
    expect group.items.is_sorted() and group.items.all(item => division.group_of[item] == at)
  }
}

fn expect_moved_is_exact(request: Request, division: Division) {
  expect division.moved == List.filled_by(request.items.size, at => at).filter(at => {
    request.items[at].last_group is some(last)
      and (last >= request.group_count or not division.groups[last].items.has(at))
  })
}

fn expect_none_made_way_for_its_equal(request: Request, division: Division) {
  for left in division.moved.map(at => request.items[at]).filter(item => item.pin is none) {
    for at, item in request.items {
      came_in = left.last_group == division.group_of[at] and item.last_group != left.last_group
      expect not (came_in and item.pin is none and item.weight == left.weight)
    }
  }
}

fn keeps_pins(request: Request, groups: [List<Int>]) -> Bool {
  for at, item in request.items {
    if item.pin is some(group) and not groups[group].has(at) { return false }
  }

  true
}

pub fn spread(numbers: [Int]) -> Int {
  rising = numbers.sorted()
  rising[rising.size - 1] - rising[0]
}

fn is_permitted(request: Request, groups: [List<Int>]) -> Bool {
  keeps_pins(request, groups)
    and (not request.equal_counts or spread(groups.map(group => group.size)) <= 1)
}

// Giving each free item to the smallest group evens out the counts if anything can.
pub fn can_be_met(request: Request) -> Bool {
  var groups = List.filled(request.group_count, List<Int>())
  for at, item in request.items {
    if item.pin is some(group) { groups[group].push(at) }
  }

  for at, item in request.items {
    smallest = groups.find_min_by(group => group.size) else panic("there is a group")
    if item.pin is none { groups[smallest].push(at) }
  }

  is_permitted(request, groups)
}

// Pins each sticky item to its last group, going down the list, unless the request could then no
// longer be met. No other order would pin more. No item keeps its mark.
fn with_pins_for_marks(request: Request) -> Request {
  var pinned = Request {
    ..request,
    items: request.items.map(item => Item { ..item, sticky: false }),
  }

  for at, item in request.items {
    if not item.sticky or has_no_home(item, request.group_count) { continue }
    pinned.items[at].pin = item.last_group
    if not can_be_met(pinned) { pinned.items[at].pin = none }
  }

  pinned
}

// Pins each sticky item that the division left in its last group. No item keeps its mark.
pub fn with_pins_where_stuck(request: Request, division: Division) -> Request {
  items = List.filled_by(request.items.size, at => {
    item = request.items[at]
    is_stuck = sticks(item, request.group_count) and item.last_group == division.group_of[at]
    Item { ..item, pin: if is_stuck { item.last_group } else { item.pin }, sticky: false }
  })

  Request { ..request, items }
}

fn pin_count(request: Request) -> Int { request.items.count(item => item.pin is not none) }

fn sticks(item: Item, group_count: Int) -> Bool {
  item.sticky and not has_no_home(item, group_count)
}

pub fn sticky_leavers(request: Request, division: Division) -> List<Int> {
  division.moved.filter(at => sticks(request.items[at], request.group_count))
}

fn expect_the_last_of_equals_left(request: Request, division: Division) {
  leavers = sticky_leavers(request, division)
  for left in leavers {
    for at in left..request.items.size {
      if request.items[at] == request.items[left] { expect leavers.has(at) }
    }
  }
}

pub fn has_no_home(item: Item, group_count: Int) -> Bool {
  item.pin is not none or not (item.last_group is some(last) and last < group_count)
}

// Returns the groups as they'd be if an item moved from one to another.
pub fn after_move(groups: [List<Int>], item: Int, from: Int, to: Int) -> List<List<Int>> {
  var changed = copy groups
  changed[from].retain(other => other != item)
  changed[to].push(item)
  changed
}

// Makes every single move and swap, and returns whether one that's permitted narrows the gap
// between its two groups, or between the heaviest and the lightest.
fn could_be_improved(request: Request, groups: [List<Int>]) -> Bool {
  before = loads_of(request, groups)
  for from, giver in groups {
    for to, taker in groups {
      for item in giver {
        moved = after_move(groups, item, from, to)
        for changed in taker.map(other => after_move(moved, other, to, from)) + [moved] {
          if not is_permitted(request, changed) { continue }
          after = loads_of(request, changed)
          if (after[from] - after[to]).abs() < (before[from] - before[to]).abs() { return true }
          if spread(after) < spread(before) { return true }
        }
      }
    }
  }

  false
}

// Whether every item has a last group, and leaving them all there would keep the promises.
fn could_all_stay(request: Request) -> Bool {
  var groups = List.filled(request.group_count, List<Int>())
  for at, item in request.items {
    edit group = groups.get(item.last_group else return false) else return false
    group.push(at)
  }

  counts = groups.map(group => group.count(at => request.items[at].weight == 0))
  given = request.items.filter(is_shared_out).filter_map(item => item.last_group)
  is_permitted(request, groups)
    and not could_be_improved(request, groups)
    and (request.equal_counts or can_share_evenly(counts, given, 0))
}

pub fn answer(request: Request) -> Division {
  divide(request.items, request.group_count, request.method, request.equal_counts)
}

pub fn expect_rules_hold(request: Request) {
  if not can_be_met(request) {
    expect answer(request) fails :pins_prevent_equal_counts
    return
  }

  division = answer(request)
  expect_each_item_once(request, division)
  expect_true_figures(request, division)
  expect_moved_is_exact(request, division)
  expect_none_made_way_for_its_equal(request, division)

  groups = division.groups.map(group => group.items)
  pinned = with_pins_where_stuck(request, division)
  expect pin_count(pinned) == pin_count(with_pins_for_marks(request))
  expect_the_last_of_equals_left(request, division)
  expect is_permitted(pinned, groups)
  expect not could_be_improved(pinned, groups)
  if could_all_stay(with_pins_for_marks(request)) { expect division.moved == [] }
}

// A weightless item changes no load, so none of the rules above says where it should go.
pub fn is_shared_out(item: Item) -> Bool { item.weight == 0 and item.pin is none }

// Whether groups with these counts of weightless items could take `left` more, so that none which
// is given one has two more than another. Giving each to the smallest does that if anything can.
pub fn can_share_evenly(take counts: List<Int>, take given: List<Int>, left: Int) -> Bool {
  for _ in 0..left {
    smallest = counts.find_min_by(count => count) else panic("there is a group")
    counts[smallest] += 1
    given.push(smallest)
  }

  given.all(g => counts.all(other => counts[g] <= other + 1))
}
