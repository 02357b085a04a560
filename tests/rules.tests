// Checks whole divisions against the spec's rules, the slow and obvious way. It uses only what a
// caller can see, and works everything out again from the groups' lists of items.

import evenload { Division, Item, Method, divide }
import random

data Request { items: List<Item>, group_count: Int, method: Method, equal_counts: Bool }

fn loads_of(request: Request, groups: [List<Int>]) -> List<Int> {
  groups.map(group => group.sum(item => request.items[item].weight))
}

fn expect_true_figures(request: Request, division: Division) {
  loads = loads_of(request, division.groups.map(group => group.items))
  expect division.groups.map(group => group.load) == loads

  expect division.gap == spread(loads)

  share = i128(loads.sorted()[loads.size - 1] - division.excess)
  expect (share - 1) * loads.size < loads.sum() <= share * loads.size
}

fn expect_each_item_once(request: Request, division: Division) {
  expect division.groups.size == request.group_count
  expect division.groups.flat_map(group => group.items).sorted()
    == List.filled_by(request.items.size, item => item)

  expect division.group_of.size == request.items.size
  for at, group in division.groups {
    expect group.items.is_sorted() and group.items.all(item => division.group_of[item] == at)
  }
}

fn expect_moved_is_exact(request: Request, division: Division) {
  expect division.moved == List.filled_by(request.items.size, at => at).filter(at => {
    request.items[at].last_group is some(last)
      and (last >= request.group_count or not division.groups[last].items.has(at))
  })
}

fn expect_none_made_way_for_its_equal(request: Request, division: Division) {
  for left in division.moved.map(at => request.items[at]).filter(item => item.pin is none) {
    for at, item in request.items {
      came_in = left.last_group == division.group_of[at] and item.last_group != left.last_group
      expect not (came_in and item.pin is none and item.weight == left.weight)
    }
  }
}

fn keeps_pins(request: Request, groups: [List<Int>]) -> Bool {
  for at, item in request.items {
    if item.pin is some(group) and not groups[group].has(at) { return false }
  }

  true
}

fn spread(numbers: [Int]) -> Int {
  rising = numbers.sorted()
  rising[rising.size - 1] - rising[0]
}

fn is_permitted(request: Request, groups: [List<Int>]) -> Bool {
  keeps_pins(request, groups)
    and (not request.equal_counts or spread(groups.map(group => group.size)) <= 1)
}

// Giving each free item to the smallest group evens out the counts if anything can.
fn can_be_met(request: Request) -> Bool {
  var groups = List.filled(request.group_count, List<Int>())
  for at, item in request.items {
    if item.pin is some(group) { groups[group].push(at) }
  }

  for at, item in request.items {
    smallest = groups.find_min_by(group => group.size) else panic("there is a group")
    if item.pin is none { groups[smallest].push(at) }
  }

  is_permitted(request, groups)
}

// Pins each sticky item to its last group, going down the list, unless the request could then no
// longer be met. No other order would pin more. No item keeps its mark.
fn with_pins_for_marks(request: Request) -> Request {
  var pinned = Request {
    ..request,
    items: request.items.map(item => Item { ..item, sticky: false }),
  }

  for at, item in request.items {
    if not item.sticky or has_no_home(item, request.group_count) { continue }
    pinned.items[at].pin = item.last_group
    if not can_be_met(pinned) { pinned.items[at].pin = none }
  }

  pinned
}

// Pins each sticky item that the division left in its last group. No item keeps its mark.
fn with_pins_where_stuck(request: Request, division: Division) -> Request {
  items = List.filled_by(request.items.size, at => {
    item = request.items[at]
    is_stuck = sticks(item, request.group_count) and item.last_group == division.group_of[at]
    Item { ..item, pin: if is_stuck { item.last_group } else { item.pin }, sticky: false }
  })

  Request { ..request, items }
}

fn pin_count(request: Request) -> Int { request.items.count(item => item.pin is not none) }

fn sticks(item: Item, group_count: Int) -> Bool {
  item.sticky and not has_no_home(item, group_count)
}

fn sticky_leavers(request: Request, division: Division) -> List<Int> {
  division.moved.filter(at => sticks(request.items[at], request.group_count))
}

fn expect_the_last_of_equals_left(request: Request, division: Division) {
  leavers = sticky_leavers(request, division)
  for left in leavers {
    for at in left..request.items.size {
      if request.items[at] == request.items[left] { expect leavers.has(at) }
    }
  }
}

fn has_no_home(item: Item, group_count: Int) -> Bool {
  item.pin is not none or not (item.last_group is some(last) and last < group_count)
}

// Returns the groups as they'd be if an item moved from one to another.
fn after_move(groups: [List<Int>], item: Int, from: Int, to: Int) -> List<List<Int>> {
  var changed = copy groups
  changed[from].retain(other => other != item)
  changed[to].push(item)
  changed
}

// Makes every single move and swap, and returns whether one that's permitted narrows the gap
// between its two groups, or between the heaviest and the lightest.
fn could_be_improved(request: Request, groups: [List<Int>]) -> Bool {
  before = loads_of(request, groups)
  for from, giver in groups {
    for to, taker in groups {
      for item in giver {
        moved = after_move(groups, item, from, to)
        for changed in taker.map(other => after_move(moved, other, to, from)) + [moved] {
          if not is_permitted(request, changed) { continue }
          after = loads_of(request, changed)
          if (after[from] - after[to]).abs() < (before[from] - before[to]).abs() { return true }
          if spread(after) < spread(before) { return true }
        }
      }
    }
  }

  false
}

// Whether every item has a last group, and leaving them all there would keep the promises.
fn could_all_stay(request: Request) -> Bool {
  var groups = List.filled(request.group_count, List<Int>())
  for at, item in request.items {
    edit group = groups.get(item.last_group else return false) else return false
    group.push(at)
  }

  counts = groups.map(group => group.count(at => request.items[at].weight == 0))
  given = request.items.filter(is_shared_out).filter_map(item => item.last_group)
  is_permitted(request, groups)
    and not could_be_improved(request, groups)
    and (request.equal_counts or can_share_evenly(counts, given, 0))
}

fn answer(request: Request) -> Division {
  divide(request.items, request.group_count, request.method, request.equal_counts)
}

fn expect_rules_hold(request: Request) {
  if not can_be_met(request) {
    expect answer(request) fails :pins_prevent_equal_counts
    return
  }

  division = answer(request)
  expect_each_item_once(request, division)
  expect_true_figures(request, division)
  expect_moved_is_exact(request, division)
  expect_none_made_way_for_its_equal(request, division)

  groups = division.groups.map(group => group.items)
  pinned = with_pins_where_stuck(request, division)
  expect pin_count(pinned) == pin_count(with_pins_for_marks(request))
  expect_the_last_of_equals_left(request, division)
  expect is_permitted(pinned, groups)
  expect not could_be_improved(pinned, groups)
  if could_all_stay(with_pins_for_marks(request)) { expect division.moved == [] }
}

type GroupCount = Int where 1 <= it <= 6

// Trying every swap takes the cube of this size. test/large.stet checks longer lists.
type DrawnItems = List<(u16, u8?)> where it.size <= 100

test "the rules hold for any request" (drawn: DrawnItems, group_count: GroupCount) {
  items = drawn.map(((weight, pin)) => Item { weight, pin: pin.map(n => Int(n) % group_count) })
  expect_rules_hold(Request {
    items,
    group_count,
    method: each(Method.all),
    equal_counts: each(false, true),
  })
}

// Generated lists tend to be short and half pinned. These have up to 24 items and few pins, with
// weights that often tie, that seldom do, or that are all alike.
test "the rules hold for requests with many free items" (seed: u32, group_count: GroupCount) {
  var rng = random.new(seed)
  (least, range) = each((0, 4), (0, 1000), (1000, 100))
  items = List.filled_by(rng.below(25), _ => Item {
    weight: least + rng.below(range),
    pin: if rng.below(8) == 0 { rng.below(group_count) } else { none },
  })

  expect_rules_hold(Request {
    items,
    group_count,
    method: each(Method.all),
    equal_counts: each(false, true),
  })
}

test "the rules hold for every request of four small items in up to three groups" {
  group_count = each(1..=3)
  method = each(Method.all)
  equal_counts = each(false, true)
  var choices = List<Item>()
  for weight in [0, 1, 3] {
    choices.push(Item { weight })
    for pin in 0..min(group_count, 2) { choices.push(Item { weight, pin }) }
  }

  n = choices.size
  for code in 0..n.pow(4) {
    items = List.filled_by(4, digit => choices[code / n.pow(digit) % n])
    expect_rules_hold(Request { items, group_count, method, equal_counts })
  }
}

test "the rules hold when the weights add up to the largest Int" (
  seed: u32,
  group_count: GroupCount,
) {
  var rng = random.new(seed), left = Int.max_value(), items = List<Item>()
  for _ in 0..rng.below(12) {
    weight = rng.below(left / 2 + 1)
    items.push(Item { weight, pin: if rng.below(8) == 0 { rng.below(group_count) } else { none } })
    left -= weight
  }

  items.push(Item { weight: left })
  expect_rules_hold(Request {
    items,
    group_count,
    method: each(Method.all),
    equal_counts: each(false, true),
  })
}

// Up to 24 items, whose last groups are spread out or crowded together. Some items are new, and
// some were in a group that's gone.
fn with_last_groups(seed: u32, range: Int, group_count: Int) -> List<Item> {
  var rng = random.new(seed)
  last_count = 1 + rng.below(group_count + 2)
  List.filled_by(rng.below(25), _ => Item {
    weight: rng.below(range),
    pin: if rng.below(8) == 0 { rng.below(group_count) } else { none },
    last_group: if rng.below(6) == 0 { none } else { rng.below(last_count) },
  })
}

fn each_request_with_last_groups(seed: u32, group_count: Int) -> List<Request> {
  var requests = List<Request>()
  for range in [2, 5, 1000, Int.max_value() / 24] {
    items = with_last_groups(seed, range, group_count)
    for method in Method.all {
      for equal_counts in [false, true] {
        requests.push(Request { items, group_count, method, equal_counts })
      }
    }
  }

  requests
}

test "the rules hold whatever the last groups are" (seed: u32, group_count: GroupCount) {
  for request in each_request_with_last_groups(seed, group_count) { expect_rules_hold(request) }
}

test "a division that's handed back as the last groups is returned again" (
  seed: u32,
  group_count: GroupCount,
) {
  requests =
    each_request_with_last_groups(seed, group_count) + each_sticky_request(seed, group_count)
  for request in requests.filter(can_be_met) {
    first = answer(request)
    items = List.filled_by(request.items.size, at => {
      Item { ..request.items[at], last_group: first.group_of[at] }
    })

    expect answer(Request { ..request, items }) == Division { ..first, moved: [] }
  }
}

// Each weight is 0, 1 or 3, and each last group is one of three, of which the third may be gone.
test "the rules hold for every request of four small items with last groups" {
  (group_count, method, equal_counts) = (each(2, 3), each(Method.all), each(false, true))
  choices =
    [0, 1, 3].flat_map(weight => List.filled_by(3, last_group => Item { weight, last_group }))
  n = choices.size
  for code in 0..n.pow(4) {
    items = List.filled_by(4, digit => choices[code / n.pow(digit) % n])
    expect_rules_hold(Request { items, group_count, method, equal_counts })
  }
}

test "a last group that's gone, or a pinned item's, changes no item's group" (
  seed: u32,
  group_count: GroupCount,
) {
  for request in each_request_with_last_groups(seed, group_count).filter(can_be_met) {
    items = request.items.map(item => {
      is_ignored = item.pin is not none or (item.last_group is some(last) and last >= group_count)
      if is_ignored { Item { ..item, last_group: none } } else { item }
    })

    expect answer(request).groups == answer(Request { ..request, items }).groups
  }
}

// The same requests, with anything from a quarter to all of their items marked as sticky.
fn each_sticky_request(seed: u32, group_count: Int) -> List<Request> {
  var rng = random.new(Int(seed) + 1), requests = each_request_with_last_groups(seed, group_count)
  for edit request in requests {
    quarters = 1 + rng.below(4)
    for edit item in request.items { item.sticky = rng.below(4) < quarters }
  }

  requests
}

test "the rules hold whichever items are sticky" (seed: u32, group_count: GroupCount) {
  for request in each_sticky_request(seed, group_count) { expect_rules_hold(request) }
}

// Each weight is 0, 1 or 3, each last group is one of two, and each item may be sticky.
test "the rules hold for every request of four small items that may be sticky" {
  set_time_limit(120s)
  (group_count, method, equal_counts) = (each(2, 3), each(Method.all), each(false, true))
  choices = [0, 1, 3].flat_map(weight => {
    List.filled_by(4, k => Item { weight, last_group: k % 2, sticky: k >= 2 })
  })

  n = choices.size
  for code in 0..n.pow(4) {
    items = List.filled_by(4, digit => choices[code / n.pow(digit) % n])
    expect_rules_hold(Request { items, group_count, method, equal_counts })
  }
}

test "the other items are divided around a sticky one as around a pinned one" (
  seed: u32,
  group_count: GroupCount,
) {
  for request in each_sticky_request(seed, group_count).filter(can_be_met) {
    division = answer(request)
    expect division == answer(with_pins_where_stuck(request, division))
  }
}

test "the weights never decide how many sticky items leave" (seed: u32, group_count: GroupCount) {
  for request in each_sticky_request(seed, group_count).filter(can_be_met) {
    alike = Request { ..request, items: request.items.map(item => Item { ..item, weight: 1 }) }
    leavers = sticky_leavers(request, answer(request))
    expect leavers.size == sticky_leavers(alike, answer(alike)).size
    if not request.equal_counts { expect leavers == [] }
  }
}

// Up to 24 items, each of which is pinned or sticky. Most were in the first groups.
fn crowded_request(seed: u32, range: Int, group_count: Int, method: Method) -> Request {
  var rng = random.new(seed)
  items = List.filled_by(rng.below(25), _ => Item {
    weight: rng.below(range) >> rng.below(4),
    pin: if rng.below(8) == 0 { rng.below(group_count) } else { none },
    last_group: rng.below(1 + rng.below(group_count)),
    sticky: true,
  })

  Request { items, group_count, method, equal_counts: true }
}

test "the order of crowded sticky items changes no load" (seed: u32, group_count: GroupCount) {
  request = crowded_request(seed, each(5, 1000), group_count, each(Method.all))
  if not can_be_met(request) { return }

  var shuffled = copy request, rng = random.new(Int(seed) + 1)
  rng.shuffle(edit shuffled.items)
  expect answer(shuffled).groups.map(group => group.load)
    == answer(request).groups.map(group => group.load)
}

test "in two groups, no sticky item that stayed should have left in place of one that did" (
  seed: u32,
) {
  request = crowded_request(seed, each(5, 1000), 2, each(Method.all))
  if not can_be_met(request) { return }

  division = answer(request)
  groups = division.groups.map(group => group.items)
  for left in sticky_leavers(request, division) {
    (away, home) = (division.group_of[left], 1 - division.group_of[left])
    for stayed in groups[home].filter(at => request.items[at].pin is none) {
      traded = after_move(after_move(groups, left, away, home), stayed, home, away)
      expect spread(loads_of(request, traded)) >= division.gap
    }
  }
}

test "the mark changes nothing on an item that's pinned, that's new or whose group is gone" (
  seed: u32,
  group_count: GroupCount,
) {
  requests =
    each_request_with_last_groups(seed, group_count) + each_sticky_request(seed, group_count)
  for request in requests.filter(can_be_met) {
    items = request.items.map(item => {
      if has_no_home(item, group_count) { Item { ..item, sticky: not item.sticky } } else { item }
    })

    expect answer(request) == answer(Request { ..request, items })
  }
}

// A weightless item changes no load, so none of the rules above says where it should go.
fn is_shared_out(item: Item) -> Bool { item.weight == 0 and item.pin is none }

// Up to 60 items, of which a third or more weigh nothing, and a few are pinned. Their last
// groups are below `last_count`, and they have none if that's 0.
fn with_many_weightless(
  seed: u32,
  range: Int,
  group_count: Int,
  last_count: Int = 0,
) -> List<Item> {
  var rng = random.new(seed)
  List.filled_by(rng.below(61), _ => Item {
    weight: if rng.below(3) == 0 { 0 } else { rng.below(range) },
    pin: if rng.below(5) == 0 { rng.below(group_count) } else { none },
    last_group: if last_count > 0 and rng.below(4) > 0 { rng.below(last_count) } else { none },
  })
}

test "the other items are divided as if the unpinned weightless ones weren't in the list" (
  seed: u32,
  group_count: GroupCount,
) {
  items = with_many_weightless(seed, each(3, 1000), group_count, each(0, 2, 7))
  method = each(Method.all)
  others = List.filled_by(items.size, at => at).filter(at => not is_shared_out(items[at]))
  group_of = divide(items, group_count, method).group_of
  expect others.map(at => group_of[at])
    == divide(others.map(at => items[at]), group_count, method).group_of
}

test "an unpinned weightless item goes by weightless items, then load, then size, then number" (
  seed: u32,
  group_count: GroupCount,
) {
  items = with_many_weightless(seed, each(1, 3, 1000), group_count)
  division = divide(items, group_count, each(Method.all))
  for at, item in items {
    if not is_shared_out(item) { continue }
    ranks = List.filled_by(group_count, g => {
      group = division.groups[g]
      so_far = group.items.filter(other => other < at or not is_shared_out(items[other]))
      (so_far.count(other => items[other].weight == 0), group.load, so_far.size, g)
    })

    expect ranks[division.group_of[at]] == ranks.sorted()[0]
  }
}

// Whether groups with these counts of weightless items could take `left` more, so that none which
// is given one has two more than another. Giving each to the smallest does that if anything can.
fn can_share_evenly(take counts: List<Int>, take given: List<Int>, left: Int) -> Bool {
  for _ in 0..left {
    smallest = counts.find_min_by(count => count) else panic("there is a group")
    counts[smallest] += 1
    given.push(smallest)
  }

  given.all(g => counts.all(other => counts[g] <= other + 1))
}

test "a weightless item stays exactly if an even share is still possible, and the rest are shared" (
  seed: u32,
  group_count: GroupCount,
) {
  items = with_many_weightless(seed, each(1, 3, 1000), group_count, each(1, 2, 7))
  division = divide(items, group_count, each(Method.all))
  shared = List.filled_by(items.size, at => at).filter(at => is_shared_out(items[at]))
  others = division.groups.map(group => group.items.filter(at => not is_shared_out(items[at])))
  var counts = others.map(group => group.count(at => items[at].weight == 0))
  var given = List<Int>(), rest = List<Int>()
  for at in shared {
    if items[at].last_group is some(last) and last < group_count {
      var with_it = copy counts
      with_it[last] += 1
      if can_share_evenly(with_it, given + [last], shared.size - given.size - 1) {
        expect division.group_of[at] == last
        counts = with_it
        given.push(last)
        continue
      }
    }

    rest.push(at)
  }

  for at in rest {
    ranks = List.filled_by(group_count, g => {
      (counts[g], division.groups[g].load, others[g].size + given.count(other => other == g), g)
    })

    group = division.group_of[at]
    expect ranks[group] == ranks.sorted()[0]
    counts[group] += 1
    given.push(group)
  }
}
