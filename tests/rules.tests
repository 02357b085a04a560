// Checks whole divisions against the rules. The requests come from generators.tests, and what the
// rules allow is worked out by model.tests.

import evenload { Division, Item, Method, divide }
import random
import ./generators {
  DrawnItems, GroupCount, crowded_request, each_request_with_last_groups, each_sticky_request,
  every_four_of, with_few_pins, with_many_weightless, with_the_largest_total,
}
import ./model {
  Request, after_move, answer, can_be_met, can_share_evenly, expect_rules_hold, has_no_home,
  is_shared_out, loads_of, spread, sticky_leavers, with_pins_where_stuck,
}

test "the rules hold for any request" (drawn: DrawnItems, group_count: GroupCount) {
  items = drawn.map(((weight, pin)) => Item { weight, pin: pin.map(n => Int(n) % group_count) })
  expect_rules_hold(Request {
    items,
    group_count,
    method: each(Method.all),
    equal_counts: each(false, true),
  })
}

// The weights often tie, seldom do, or are all alike.
test "the rules hold for requests with many free items" (seed: u32, group_count: GroupCount) {
  (least, range) = each((0, 4), (0, 1000), (1000, 100))
  items = with_few_pins(seed, least, range, group_count)
  expect_rules_hold(Request {
    items,
    group_count,
    method: each(Method.all),
    equal_counts: each(false, true),
  })
}

test "the rules hold for every request of four small items in up to three groups" {
  group_count = each(1..=3)
  method = each(Method.all)
  equal_counts = each(false, true)
  var choices = List<Item>()
  for weight in [0, 1, 3] {
    choices.push(Item { weight })
    for pin in 0..min(group_count, 2) { choices.push(Item { weight, pin }) }
  }

  for items in every_four_of(choices) {
    expect_rules_hold(Request { items, group_count, method, equal_counts })
  }
}

test "the rules hold when the weights add up to the largest Int" (
  seed: u32,
  group_count: GroupCount,
) {
  items = with_the_largest_total(seed, group_count)
  expect_rules_hold(Request {
    items,
    group_count,
    method: each(Method.all),
    equal_counts: each(false, true),
  })
}

test "the rules hold whatever the last groups are" (seed: u32, group_count: GroupCount) {
  for request in each_request_with_last_groups(seed, group_count) { expect_rules_hold(request) }
}

test "a division that's handed back as the last groups is returned again" (
  seed: u32,
  group_count: GroupCount,
) {
  requests =
    each_request_with_last_groups(seed, group_count) + each_sticky_request(seed, group_count)
  for request in requests.filter(can_be_met) {
    first = answer(request)
    items = List.filled_by(request.items.size, at => {
      Item { ..request.items[at], last_group: first.group_of[at] }
    })

    expect answer(Request { ..request, items }) == Division { ..first, moved: [] }
  }
}

// Each weight is 0, 1 or 3, and each last group is one of three, of which the third may be gone.
test "the rules hold for every request of four small items with last groups" {
  (group_count, method, equal_counts) = (each(2, 3), each(Method.all), each(false, true))
  choices =
    [0, 1, 3].flat_map(weight => List.filled_by(3, last_group => Item { weight, last_group }))
  for items in every_four_of(choices) {
    expect_rules_hold(Request { items, group_count, method, equal_counts })
  }
}

test "a last group that's gone, or a pinned item's, changes no item's group" (
  seed: u32,
  group_count: GroupCount,
) {
  for request in each_request_with_last_groups(seed, group_count).filter(can_be_met) {
    items = request.items.map(item => {
      is_ignored = item.pin is not none or (item.last_group is some(last) and last >= group_count)
      if is_ignored { Item { ..item, last_group: none } } else { item }
    })

    expect answer(request).groups == answer(Request { ..request, items }).groups
  }
}

test "the rules hold whichever items are sticky" (seed: u32, group_count: GroupCount) {
  for request in each_sticky_request(seed, group_count) { expect_rules_hold(request) }
}

// Each weight is 0, 1 or 3, each last group is one of two, and each item may be sticky.
test "the rules hold for every request of four small items that may be sticky" {
  set_time_limit(120s)
  (group_count, method, equal_counts) = (each(2, 3), each(Method.all), each(false, true))
  choices = [0, 1, 3].flat_map(weight => {
    List.filled_by(4, k => Item { weight, last_group: k % 2, sticky: k >= 2 })
  })

  for items in every_four_of(choices) {
    expect_rules_hold(Request { items, group_count, method, equal_counts })
  }
}

test "the other items are divided around a sticky one as around a pinned one" (
  seed: u32,
  group_count: GroupCount,
) {
  for request in each_sticky_request(seed, group_count).filter(can_be_met) {
    division = answer(request)
    expect division == answer(with_pins_where_stuck(request, division))
  }
}

test "the weights never decide how many sticky items leave" (seed: u32, group_count: GroupCount) {
  for request in each_sticky_request(seed, group_count).filter(can_be_met) {
    alike = Request { ..request, items: request.items.map(item => Item { ..item, weight: 1 }) }
    leavers = sticky_leavers(request, answer(request))
    expect leavers.size == sticky_leavers(alike, answer(alike)).size
    if not request.equal_counts { expect leavers == [] }
  }
}

test "the order of crowded sticky items changes no load" (seed: u32, group_count: GroupCount) {
  request = crowded_request(seed, each(5, 1000), group_count, each(Method.all))
  if not can_be_met(request) { return }

  var shuffled = copy request, rng = random.new(Int(seed) + 1)
  rng.shuffle(edit shuffled.items)
  expect answer(shuffled).groups.map(group => group.load)
    == answer(request).groups.map(group => group.load)
}

test "in two groups, no sticky item that stayed should have left in place of one that did" (
  seed: u32,
) {
  request = crowded_request(seed, each(5, 1000), 2, each(Method.all))
  if not can_be_met(request) { return }

  division = answer(request)
  groups = division.groups.map(group => group.items)
  for left in sticky_leavers(request, division) {
    (away, home) = (division.group_of[left], 1 - division.group_of[left])
    for stayed in groups[home].filter(at => request.items[at].pin is none) {
      traded = after_move(after_move(groups, left, away, home), stayed, home, away)
      expect spread(loads_of(request, traded)) >= division.gap
    }
  }
}

test "the mark changes nothing on an item that's pinned, that's new or whose group is gone" (
  seed: u32,
  group_count: GroupCount,
) {
  requests =
    each_request_with_last_groups(seed, group_count) + each_sticky_request(seed, group_count)
  for request in requests.filter(can_be_met) {
    items = request.items.map(item => {
      if has_no_home(item, group_count) { Item { ..item, sticky: not item.sticky } } else { item }
    })

    expect answer(request) == answer(Request { ..request, items })
  }
}

test "the other items are divided as if the unpinned weightless ones weren't in the list" (
  seed: u32,
  group_count: GroupCount,
) {
  items = with_many_weightless(seed, each(3, 1000), group_count, each(0, 2, 7))
  method = each(Method.all)
  others = List.filled_by(items.size, at => at).filter(at => not is_shared_out(items[at]))
  group_of = divide(items, group_count, method).group_of
  expect others.map(at => group_of[at])
    == divide(others.map(at => items[at]), group_count, method).group_of
}

test "an unpinned weightless item goes by weightless items, then load, then size, then number" (
  seed: u32,
  group_count: GroupCount,
) {
  items = with_many_weightless(seed, each(1, 3, 1000), group_count)
  division = divide(items, group_count, each(Method.all))
  for at, item in items {
    if not is_shared_out(item) { continue }
    ranks = List.filled_by(group_count, g => {
      group = division.groups[g]
      so_far = group.items.filter(other => other < at or not is_shared_out(items[other]))
      (so_far.count(other => items[other].weight == 0), group.load, so_far.size, g)
    })

    expect ranks[division.group_of[at]] == ranks.sorted()[0]
  }
}

test "a weightless item stays exactly if an even share is still possible, and the rest are shared" (
  seed: u32,
  group_count: GroupCount,
) {
  items = with_many_weightless(seed, each(1, 3, 1000), group_count, each(1, 2, 7))
  division = divide(items, group_count, each(Method.all))
  shared = List.filled_by(items.size, at => at).filter(at => is_shared_out(items[at]))
  others = division.groups.map(group => group.items.filter(at => not is_shared_out(items[at])))
  var counts = others.map(group => group.count(at => items[at].weight == 0))
  var given = List<Int>(), rest = List<Int>()
  for at in shared {
    if items[at].last_group is some(last) and last < group_count {
      var with_it = copy counts
      with_it[last] += 1
      if can_share_evenly(with_it, given + [last], shared.size - given.size - 1) {
        expect division.group_of[at] == last
        counts = with_it
        given.push(last)
        continue
      }
    }

    rest.push(at)
  }

  for at in rest {
    ranks = List.filled_by(group_count, g => {
      (counts[g], division.groups[g].load, others[g].size + given.count(other => other == g), g)
    })

    group = division.group_of[at]
    expect ranks[group] == ranks.sorted()[0]
    counts[group] += 1
    given.push(group)
  }
}
