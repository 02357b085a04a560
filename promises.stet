// The terms that the claims on `divide` are written in. They only read what a caller can see, and
// are never compiled.

part of evenload

pub spec fn is_well_formed(items: [Item], group_count: Int) -> Bool {
  not has_too_many_groups(items, group_count) and can_be_divided(items, group_count)
}

// Unlike the limit on the groups, this still holds when some of the items are left out.
pub spec fn can_be_divided(items: [Item], group_count: Int) -> Bool {
  group_count >= 1
    and (every item in items { is_valid_item(item, group_count) })
    and items.sum(item => item.weight) <= Int.max_value()
}

pub spec fn has_too_many_groups(items: [Item], group_count: Int) -> Bool {
  group_count > 1_000_000 and group_count > items.size
}

pub spec fn is_valid_item(item: Item, group_count: Int) -> Bool {
  item.weight >= 0 and has_valid_pin(item, group_count) and not has_negative_last_group(item)
}

pub spec fn has_valid_pin(item: Item, group_count: Int) -> Bool {
  item.pin is none or (item.pin is some(group) and 0 <= group < group_count)
}

pub spec fn has_negative_last_group(item: Item) -> Bool {
  item.last_group is some(group) and group < 0
}

// The request has this problem, and none that ranks before it. The group count comes first, and
// then each item in turn: its weight, its pin, its last group, and the total so far.
pub spec fn is_first_problem(problem: Problem, items: [Item], group_count: Int) -> Bool {
  match problem {
    :no_groups => group_count < 1
    :too_many_groups => has_too_many_groups(items, group_count)
    :negative_weight(at) => is_well_formed_before(at, items, group_count) and items[at].weight < 0
    :pin_out_of_range(at) => is_well_formed_before(at, items, group_count)
      and items[at].weight >= 0
      and not has_valid_pin(items[at], group_count)
    :negative_last_group(at) => is_well_formed_before(at, items, group_count)
      and items[at].weight >= 0
      and has_valid_pin(items[at], group_count)
      and has_negative_last_group(items[at])
    :total_too_large => any at in 0..items.size {
      is_well_formed_before(at, items, group_count)
        and is_valid_item(items[at], group_count)
        and items[..at + 1].sum(item => item.weight) > Int.max_value()
    }
    :pins_prevent_equal_counts =>
      is_well_formed(items, group_count) and pins_rule_out_equal_counts(items, group_count)
  }
}

pub spec fn is_well_formed_before(at: Int, items: [Item], group_count: Int) -> Bool {
  0 <= at < items.size
    and not has_too_many_groups(items, group_count)
    and can_be_divided(items[..at], group_count)
}

// Each item is listed once by the group that `group_of` names, and no group lists anything else.
pub spec fn has_each_item_once(division: Division, items: [Item]) -> Bool {
  division.group_of.size == items.size
    and (every item, g in division.group_of {
      0 <= g < division.groups.size and division.groups[g].items.count_of(item) == 1
    })
    and every g, group in division.groups {
      every item in group.items { division.group_of.get(item) == g }
    }
}

pub spec fn lists_items_in_rising_order(division: Division) -> Bool {
  every group in division.groups {
    every at in 1..group.items.size { group.items[at - 1] < group.items[at] }
  }
}

pub spec fn keeps_pins(division: Division, items: [Item]) -> Bool {
  every at, item in items {
    if item.pin is some(group) { division.group_of.get(at) == group }
  }
}

// Whether the mark applies: the item is unpinned, and has a last group that isn't gone.
pub spec fn sticks(item: Item, group_count: Int) -> Bool {
  item.sticky and item.pin is none and 0 <= last_of(item) < group_count
}

// The item without its mark, and perhaps pinned to its last group instead.
pub spec fn without_mark(item: Item, gets_pin: Bool) -> Item {
  Item { ..item, pin: if gets_pin { item.last_group } else { item.pin }, sticky: false }
}

// The terms below only know of pins. A claim gives them one of these two lists where a sticky item
// counts as pinned. The lists only differ if equal counts made a sticky item leave.
pub spec fn as_pinned(items: [Item], group_count: Int) -> [Item] {
  items.map(item => without_mark(item, sticks(item, group_count)))
}

pub spec fn pinned_where_stuck(items: [Item], division: Division) -> [Item] {
  range_list(0, items.size).map(at => {
    item = items.get(at) else Item { weight: 0 }
    without_mark(
      item,
      sticks(item, division.groups.size) and item.last_group == division.group_of.get(at),
    )
  })
}

pub spec fn only_idle_marks_differ(a: [Item], b: [Item], group_count: Int) -> Bool {
  a.size == b.size and every at, item in a {
    without_mark(item, false) == without_mark(b[at], false)
      and sticks(item, group_count) == sticks(b[at], group_count)
  }
}

// If a sticky item left, no way of dividing the items has equal counts, keeps the pins, and keeps
// it in its last group along with the sticky items that stayed.
pub spec fn sticky_items_only_leave_for_counts(division: Division, items: [Item]) -> Bool {
  group_count = division.groups.size
  every at, item in items {
    if sticks(item, group_count) and item.last_group != division.group_of.get(at) {
      has_no_room(at, last_of(item), pinned_where_stuck(items, division), group_count)
    }
  }
}

// No way of dividing the items has equal counts, keeps the pins, and keeps more of the sticky
// items.
pub spec fn fewest_sticky_items_leave(division: Division, items: [Item]) -> Bool {
  group_count = division.groups.size
  every rival: List<Int> {
    if meets_pins_and_counts(rival, items, group_count) {
      stuck_count(rival, items, group_count) <= stuck_count(division.group_of, items, group_count)
    }
  }
}

pub spec fn stuck_count(group_of: [Int], items: [Item], group_count: Int) -> Int {
  range_list(0, items.size).count(at => {
    items.get(at) is some(item)
      and sticks(item, group_count)
      and item.last_group == group_of.get(at)
  })
}

pub spec fn has_no_room(at: Int, group: Int, items: [Item], group_count: Int) -> Bool {
  every rival: List<Int> {
    not (meets_pins_and_counts(rival, items, group_count) and rival.get(at) == group)
  }
}

// `moved` has the items that aren't in their last group and no others, in rising order.
pub spec fn lists_what_moved(division: Division, items: [Item]) -> Bool {
  division.moved == moved_among(division.group_of, items, items.size)
}

pub spec fn moved_among(group_of: [Int], items: [Item], count: Int) -> [Int] {
  range_list(0, count)
    .filter(at => items.get(at)?.last_group is some(last) and group_of.get(at) != last)
}

// If an unpinned item came into the last group of one that weighs the same, that one is still
// there.
pub spec fn none_makes_way_for_its_equal(division: Division, items: [Item]) -> Bool {
  every a, resident in items {
    every b, newcomer in items {
      if resident.pin is none
          and newcomer.pin is none
          and resident.weight == newcomer.weight
          and resident.last_group == division.group_of.get(b)
          and newcomer.last_group != resident.last_group {
        division.group_of.get(a) == resident.last_group
      }
    }
  }
}

pub spec fn has_sizes_within_one(division: Division) -> Bool {
  every a in division.groups {
    every b in division.groups { a.items.size <= b.items.size + 1 }
  }
}

// A group that was given an unpinned weightless item hasn't two more weightless items than another.
pub spec fn shares_out_weightless(division: Division, items: [Item]) -> Bool {
  every given in division.groups {
    every item in given.items {
      if items[item].weight == 0 and items[item].pin is none {
        every other in division.groups {
          weightless_count(given, items) <= weightless_count(other, items) + 1
        }
      }
    }
  }
}

pub spec fn weightless_count(group: Group, items: [Item]) -> Int {
  group.items.count(item => weight_of(items, item) == 0)
}

// Without equal counts, these items are divided first, and the rest are then shared out.
pub spec fn has_weight_or_pin(item: Item) -> Bool { item.weight != 0 or item.pin is not none }

pub spec fn with_weight_or_pin(items: [Item]) -> [Item] {
  items.filter(item => has_weight_or_pin(item))
}

pub spec fn positions_with_weight_or_pin(items: [Item]) -> [Int] {
  range_list(0, items.size).filter(at => items.get(at) is some(item) and has_weight_or_pin(item))
}

pub spec fn groups_with_weight_or_pin(division: Division, items: [Item]) -> [Int?] {
  positions_with_weight_or_pin(items).map(at => division.group_of.get(at))
}

// Whether two groups would be closer together if one passed this much load to the other.
pub spec fn narrows(giver: Group, taker: Group, amount: Int) -> Bool {
  ((giver.load - amount) - (taker.load + amount)).abs() < (giver.load - taker.load).abs()
}

// Counts that are within one of each other only stay so if an item goes to a smaller group.
pub spec fn no_move_narrows(division: Division, items: [Item], equal_counts: Bool) -> Bool {
  every giver in division.groups {
    every taker in division.groups {
      every item in giver.items {
        if items[item].pin is none and (not equal_counts or giver.items.size > taker.items.size) {
          not narrows(giver, taker, items[item].weight)
        }
      }
    }
  }
}

pub spec fn no_swap_narrows(division: Division, items: [Item]) -> Bool {
  every giver in division.groups {
    every taker in division.groups {
      every given in giver.items {
        every taken in taker.items {
          if items[given].pin is none and items[taken].pin is none {
            not narrows(giver, taker, items[given].weight - items[taken].weight)
          }
        }
      }
    }
  }
}

pub spec fn has_true_loads(division: Division, items: [Item]) -> Bool {
  every group in division.groups {
    group.load == group.items.sum(item => weight_of(items, item))
  }
}

pub spec fn weight_of(items: [Item], at: Int) -> Int { items.get(at)?.weight else 0 }

pub spec fn has_gap_for(division: Division, total: Int) -> Bool {
  groups = division.groups
  any heaviest in groups {
    any lightest in groups {
      (every group in groups { lightest.load <= group.load <= heaviest.load })
        and division.gap == heaviest.load - lightest.load
        and division.excess == heaviest.load - total.ceil_div(groups.size)
    }
  }
}

// Any way at all to give each item a group, written as `Division.group_of` is.
pub spec fn is_assignment(group_of: [Int], items: [Item], group_count: Int) -> Bool {
  group_of.size == items.size and every g in group_of { 0 <= g < group_count }
}

// However the items were assigned, a pin would be broken or one group would have two more than
// another.
pub spec fn pins_rule_out_equal_counts(items: [Item], group_count: Int) -> Bool {
  every rival: List<Int> { not meets_pins_and_counts(rival, items, group_count) }
}

pub spec fn meets_pins_and_counts(rival: [Int], items: [Item], group_count: Int) -> Bool {
  is_assignment(rival, items, group_count)
    and (every at, item in items { item.pin is none or item.pin == rival.get(at) })
    and every a in 0..group_count {
      every b in 0..group_count { rival.count_of(a) <= rival.count_of(b) + 1 }
    }
}

pub spec fn load_under(group_of: [Int], items: [Item], g: Int) -> Int {
  range_list(0, group_of.size)
    .sum(at => if group_of.get(at) == g { weight_of(items, at) } else { 0 })
}

// The rival has a group that's lighter than the division's heaviest by `excess` at most.
pub spec fn gains_at_most_excess(rival: [Int], division: Division, items: [Item]) -> Bool {
  any g in 0..division.groups.size {
    every group in division.groups { group.load - load_under(rival, items, g) <= division.excess }
  }
}

// Whether every item has a last group, and leaving them all there would keep the promises above.
pub spec fn could_all_stay(items: [Item], group_count: Int, equal_counts: Bool) -> Bool {
  were_settled(items, group_count, equal_counts)
    and (equal_counts or were_shared_out(items, group_count))
}

pub spec fn were_settled(items: [Item], group_count: Int, equal_counts: Bool) -> Bool {
  (every item in items { 0 <= last_of(item) < group_count })
    and (every item in items { item.pin is none or item.pin == item.last_group })
    and (not equal_counts or had_equal_counts(items, group_count))
    and had_no_move_to_make(items, group_count, equal_counts)
    and had_no_swap_to_make(items)
}

// An item's last group, or -1 if it has none.
pub spec fn last_of(item: Item) -> Int { item.last_group else -1 }

pub spec fn last_load(items: [Item], g: Int) -> Int {
  items.sum(item => if last_of(item) == g { item.weight } else { 0 })
}

pub spec fn last_count(items: [Item], g: Int) -> Int { items.count(item => last_of(item) == g) }

pub spec fn last_weightless_count(items: [Item], g: Int) -> Int {
  items.count(item => last_of(item) == g and item.weight == 0)
}

pub spec fn had_equal_counts(items: [Item], group_count: Int) -> Bool {
  every a in 0..group_count {
    every b in 0..group_count { last_count(items, a) <= last_count(items, b) + 1 }
  }
}

pub spec fn had_no_move_to_make(items: [Item], group_count: Int, equal_counts: Bool) -> Bool {
  every item in items {
    every g in 0..group_count {
      if item.pin is none
          and (not equal_counts or last_count(items, last_of(item)) > last_count(items, g)) {
        not (0 < item.weight < last_load(items, last_of(item)) - last_load(items, g))
      }
    }
  }
}

pub spec fn had_no_swap_to_make(items: [Item]) -> Bool {
  every a in items {
    every b in items {
      if a.pin is none and b.pin is none {
        not (0 < a.weight - b.weight < last_load(items, last_of(a)) - last_load(items, last_of(b)))
      }
    }
  }
}

pub spec fn were_shared_out(items: [Item], group_count: Int) -> Bool {
  every item in items {
    has_weight_or_pin(item) or every g in 0..group_count {
      last_weightless_count(items, last_of(item)) <= last_weightless_count(items, g) + 1
    }
  }
}

pub spec fn is_repeated(second: Division, first: Division) -> Bool {
  second.groups == first.groups
    and second.group_of == first.group_of
    and second.gap == first.gap
    and second.excess == first.excess
    and second.moved.is_empty()
}

// `again` is the same items, each with the group that the division gave it as its last.
pub spec fn is_handed_back(again: [Item], items: [Item], division: Division) -> Bool {
  again.size == items.size and every at, item in again {
    item.weight == items[at].weight
      and item.pin == items[at].pin
      and item.sticky == items[at].sticky
      and item.last_group == division.group_of.get(at)
  }
}
