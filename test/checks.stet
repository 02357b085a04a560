// Checks a division against the rules, quickly enough for a million items.

import evenload { Division, Item }

fn free_weights(items: [Item], members: [Int]) -> List<Int> {
  members.filter(at => items[at].pin is none).map(at => items[at].weight).sorted()
}

fn could_narrow_the_gap(items: [Item], division: Division, equal_counts: Bool) -> Bool {
  heavy = division.groups.max_by(group => group.load) else panic("there is a group")
  light = division.groups.min_by(group => group.load) else panic("there is a group")

  // A move is a swap for something that weighs nothing.
  var returns = free_weights(items, light.items)
  if not equal_counts or heavy.items.size > light.items.size { returns.insert(0, 0) }
  free_weights(items, heavy.items).any(weight => {
    lighter_count = returns.partition_point(other => other < weight)
    lighter_count > 0 and weight - returns[lighter_count - 1] < heavy.load - light.load
  })
}

fn crowds_weightless_items(items: [Item], division: Division) -> Bool {
  counts = division.groups.map(group => group.items.count(at => items[at].weight == 0))
  fewest = counts.min() else panic("there is a group")
  for at, item in items {
    is_shared_out = item.weight == 0 and item.pin is none
    if is_shared_out and counts[division.group_of[at]] > fewest + 1 { return true }
  }

  false
}

fn made_way_for_an_equal(items: [Item], division: Division) -> Bool {
  leavers = division.moved.map(at => items[at]).filter(item => item.pin is none)
  left = Set.of(leavers.map(item => (item.weight, item.last_group)))
  for at, item in items {
    group = division.group_of[at]
    came_in = item.pin is none and item.last_group != group
    if came_in and left.has((item.weight, some(group))) { return true }
  }

  false
}

// Returns the items with a pin on each sticky one that's in its last group.
fn pinned_where_stuck(items: [Item], division: Division) -> List<Item> {
  List.filled_by(items.size, at => {
    is_stuck = items[at].sticky and items[at].last_group == division.group_of[at]
    if is_stuck { Item { ..items[at], pin: items[at].last_group } } else { items[at] }
  })
}

// A sticky item may only leave a group that's filled with pinned and sticky ones.
fn lost_a_sticky_item(held: [Item], division: Division, equal_counts: Bool) -> Bool {
  is_full = division.groups.map(group => group.items.all(at => held[at].pin is not none))
  held.any(item => {
    is_loose = item.sticky and item.pin is none
    is_loose
      and item.last_group is some(last)
      and last < is_full.size
      and not (equal_counts and is_full[last])
  })
}

pub fn check(items: [Item], division: Division, equal_counts: Bool) {
  placed = division.groups.flat_map(group => group.items).sorted()
  if placed != List.filled_by(items.size, at => at) { panic("an item was lost or repeated") }

  for at, group in division.groups {
    if group.load != group.items.sum(item => items[item].weight) { panic("a load is wrong") }
    if group.items.any(item => items[item].pin is some(pin) and pin != at) { panic("a pin moved") }
  }

  sizes = division.groups.map(group => group.items.size).sorted()
  if equal_counts and sizes[sizes.size - 1] - sizes[0] > 1 { panic("the counts aren't equal") }

  held = pinned_where_stuck(items, division)
  if lost_a_sticky_item(held, division, equal_counts) { panic("a sticky item left") }
  if could_narrow_the_gap(held, division, equal_counts) { panic("an exchange was missed") }
  if not equal_counts and crowds_weightless_items(held, division) { panic("zeros piled up") }
  if made_way_for_an_equal(items, division) { panic("an item made way for its equal") }
}
