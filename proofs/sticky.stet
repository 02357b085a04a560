// Carries what's known about a division of items with pins for their marks over to the caller's.

part of evenload

// The promises as they are for a list in which no item is sticky.
spec fn keeps_unmarked_promises(
  division: Division,
  items: [Item],
  group_count: Int,
  equal_counts: Bool,
) -> Bool {
  division.groups.size == group_count
    and has_each_item_once(division, items)
    and lists_items_in_rising_order(division)
    and keeps_pins(division, items)
    and (if equal_counts {
      has_sizes_within_one(division)
    } else {
      shares_out_weightless(division, items)
    })
    and no_move_narrows(division, items, equal_counts)
    and no_swap_narrows(division, items)
    and has_true_loads(division, items)
    and has_gap_for(division, items.sum(item => item.weight))
    and lists_what_moved(division, items)
    and none_makes_way_for_its_equal(division, items)
    and (not could_all_stay(items, group_count, equal_counts) or division.moved.is_empty())
}

spec fn without_marks(items: [Item]) -> [Item] { items.map(item => without_mark(item, false)) }

spec fn sticky_homes(items: [Item], group_count: Int) -> [Int?] {
  items.map(item => if sticks(item, group_count) { item.last_group } else { none })
}

// Whether the pins leave enough items to even out the counts.
spec fn pins_fit(items: [Item], group_count: Int) -> Bool {
  every start: List<Tally> {
    if start.size == group_count
        and every g, tally in start { tally.count == pinned_to(g, items) } {
      can_even_out(items.size - total_count(start), start)
    }
  }
}

// The items, with a pin on each that has an entry in `homes`.
spec fn pinned_in(homes: [Int?], items: [Item]) -> [Item] {
  range_list(0, items.size).map(at => {
    item = items.get(at) else Item { weight: 0 }
    if homes.get(at) is some(home) and home is some(group) {
      Item { ..item, pin: group }
    } else {
      item
    }
  })
}

spec fn is_quota_for(limit: Quota, counts: [Int], items: [Item], group_count: Int) -> Bool {
  counts.size == group_count
    and (every g, count in counts { count == pinned_to(g, items) })
    and limit.has_places(items.size - counts.sum(), counts)
}

// Each item has lost its mark, and each that sticks has a pin unless there's no room for it.
spec fn has_pins_for_marks(
  pinned: [Item],
  items: [Item],
  group_count: Int,
  equal_counts: Bool,
) -> Bool {
  only_marks_differ(pinned, items, group_count) and every at, item in items {
    if sticks(item, group_count) and pinned[at].pin is none {
      equal_counts and has_no_room(at, last_of(item), pinned, group_count)
    }
  }
}

spec fn only_marks_differ(pinned: [Item], items: [Item], group_count: Int) -> Bool {
  pinned.size == items.size and every at, item in items {
    pinned[at] == without_mark(item, sticks(item, group_count) and pinned[at].pin is not none)
  }
}

proof fn new_pins_are_counted(kept: [Int?], items: [Item], g: Int) {
  require kept.size == items.size, every at, home in kept { home is none or items[at].pin is none }
  claim pinned_to(g, pinned_in(kept, items)) == pinned_to(g, items) + times_named(kept, g)

  if items.size > 0 {
    last = items.size - 1
    new_pins_are_counted(kept[..last], items[..last], g)
    prove pinned_in(kept, items)
      == pinned_in(kept[..last], items[..last]) + [pinned_in(kept, items)[last]]
  }
}

proof fn the_rest_are_turned_away(
  limit: Quota,
  kept: [Int?],
  homes: [Int?],
  counts: [Int],
  start: [Int],
  items: [Item],
) {
  require homes.size == items.size, are_groups(homes, counts.size)
  require every at, home in homes { home is none or items[at].pin is none }
  require every g, count in start { count == pinned_to(g, items) and count <= limit.share + 1 }
  require quota.has_admitted(kept, homes, counts, start, limit.share)
  require limit.is_for(items.size - start.sum() - admissions(kept), counts)
  require limit.only_refused_if_full(kept, homes, counts)
  claim unmet_homes_are_full(pinned_in(kept, items), homes, counts.size)

  pinned = pinned_in(kept, items)
  prove every g, count in counts { count == pinned_to(g, pinned) } by {
    new_pins_are_counted(kept, items, g)
  }

  quota.admissions_add_up(kept, counts, start)
  prove counts == pin_counts(pinned, counts.size)
}

proof fn a_quota_fits_the_pins(limit: Quota, counts: [Int], items: [Item], group_count: Int) {
  require is_quota_for(limit, counts, items, group_count)
  claim pins_fit(items, group_count)

  prove every start: List<Tally> {
    if start.size == group_count
        and every g, tally in start { tally.count == pinned_to(g, items) } {
      can_even_out(items.size - total_count(start), start)
    }
  } by {
    quota.places_even_out(limit, items.size - total_count(start), start)
  }
}

proof fn a_rival_needs_room(limit: Quota, counts: [Int], items: [Item], rival: [Int], at: Int) {
  require is_quota_for(limit, counts, items, counts.size),
    meets_pins_and_counts(rival, items, counts.size)
  require 0 <= at < items.size, items[at].pin is none
  claim limit.has_room(counts[rival[at]])

  more = range_list(0, counts.size).map(g => rival.count_of(g) - counts[g])
  sums.subtotals_add_up(rival, counts.size, g => g, _ => 1, g => rival.count_of(g))
  prove every g in 0..counts.size {
    pinned_to(g, items) + Int(rival[at] == g) <= rival.count_of(g)
  } by {
    pins_are_among(rival, items, at, g)
  }

  quota.has_room_on_the_way(limit, counts, more, rival[at])
}

proof fn pins_are_among(rival: [Int], items: [Item], at: Int, g: Int) {
  require rival.size == items.size,
    every k, item in items { item.pin is none or item.pin == rival[k] }
  claim pinned_to(g, items) + Int(0 <= at < items.size and items[at].pin is none and rival[at] == g)
    <= rival.count_of(g)

  if items.size > 0 {
    pins_are_among(rival[..rival.size - 1], items[..items.size - 1], at, g)
  }
}

proof fn full_groups_have_no_room(limit: Quota, counts: [Int], items: [Item], group_count: Int) {
  require is_quota_for(limit, counts, items, group_count)
  claim every at, item in items {
    every g, count in counts {
      if item.pin is none and not limit.has_room(count) { has_no_room(at, g, items, group_count) }
    }
  } by {
    prove every rival: List<Int> {
      if meets_pins_and_counts(rival, items, group_count) { limit.has_room(counts[rival[at]]) }
    } by {
      a_rival_needs_room(limit, counts, items, rival, at)
    }
  }
}

// A home that the quota has filled has no room in any division at all.
proof fn full_homes_have_no_room(items: [Item], homes: [Int?], group_count: Int) {
  spec has_no_room_left = pins_fit(items, group_count) and every at, home in homes {
    if home is some(group) and items[at].pin is none { has_no_room(at, group, items, group_count) }
  }

  require homes.size == items.size,
    are_groups(homes, group_count),
    unmet_homes_are_full(items, homes, group_count)

  claim has_no_room_left

  prove every limit: Quota {
    if turns_away(limit, items, homes, group_count) { has_no_room_left }
  } by {
    a_quota_fits_the_pins(limit, pin_counts(items, group_count), items, group_count)
    full_groups_have_no_room(limit, pin_counts(items, group_count), items, group_count)
  }
}

proof fn nothing_to_pin(items: [Item], group_count: Int, equal_counts: Bool) {
  require every item in items { not item.sticky }
  claim has_pins_for_marks(items, items, group_count, equal_counts)
}

proof fn can_still_be_divided(pinned: [Item], items: [Item], group_count: Int) {
  require can_be_divided(items, group_count), only_marks_differ(pinned, items, group_count)
  claim can_be_divided(pinned, group_count)
  claim pinned.sum(item => item.weight) == items.sum(item => item.weight)
}

proof fn same_last_groups_same_moves(group_of: [Int], a: [Item], b: [Item]) {
  require a.size == b.size, every at, item in a { item.last_group == b[at].last_group }
  claim moved_among(group_of, a, a.size) == moved_among(group_of, b, b.size)

  filter_same(
    range_list(0, a.size),
    at => a.get(at)?.last_group is some(last) and group_of.get(at) != last,
    at => b.get(at)?.last_group is some(last) and group_of.get(at) != last,
  )
}

proof fn is_a_rival(division: Division, items: [Item]) {
  require has_each_item_once(division, items), lists_items_in_rising_order(division)
  require keeps_pins(division, items), has_sizes_within_one(division)
  claim meets_pins_and_counts(division.group_of, items, division.groups.size)

  prove every g, group in division.groups { division.group_of.count_of(g) == group.items.size } by {
    lists_its_positions(division, items, g)
  }
}

proof fn last_groups_are_a_rival(items: [Item], group_count: Int) {
  require were_settled(items, group_count, true)
  claim meets_pins_and_counts(items.map(item => last_of(item)), items, group_count)

  prove every g in 0..group_count {
    items.map(item => last_of(item)).count_of(g) == last_count(items, g)
  }
}

// If any division could keep every sticky item, each of them got its pin.
proof fn all_have_room(rival: [Int], pinned: [Item], items: [Item], group_count: Int) {
  require has_pins_for_marks(pinned, items, group_count, true)
  require meets_pins_and_counts(rival, as_pinned(items, group_count), group_count)
  claim pinned == as_pinned(items, group_count)

  // The rival keeps the pins that were given, and still has room for each sticky item.
  prove meets_pins_and_counts(rival, pinned, group_count)
}

proof fn same_weights_same_loads(division: Division, a: [Item], b: [Item]) {
  require a.size == b.size, every at, item in a { item.weight == b[at].weight }
  require has_true_loads(division, a)
  claim has_true_loads(division, b)
}

proof fn holds_with_the_marks(
  division: Division,
  pinned: [Item],
  items: [Item],
  group_count: Int,
  equal_counts: Bool,
) {
  require can_be_divided(items, group_count),
    has_pins_for_marks(pinned, items, group_count, equal_counts)
  require keeps_unmarked_promises(division, pinned, group_count, equal_counts)
  claim pinned == pinned_where_stuck(items, division)
  claim equal_counts or pinned == as_pinned(items, group_count)
  claim has_each_item_once(division, items) and keeps_pins(division, items)
  claim sticky_items_only_leave_for_counts(division, items)
  claim has_true_loads(division, items) and has_gap_for(division, items.sum(item => item.weight))
  claim every rival: List<Int> {
    if is_assignment(rival, items, group_count) { gains_at_most_excess(rival, division, items) }
  }

  claim lists_what_moved(division, items) and none_makes_way_for_its_equal(division, items)
  claim if could_all_stay(as_pinned(items, group_count), group_count, equal_counts) {
    division.moved.is_empty()
  }

  can_still_be_divided(pinned, items, group_count)
  same_weights_same_loads(division, pinned, items)
  same_last_groups_same_moves(division.group_of, pinned, items)
  no_rival_gains_more(division, items)
  if equal_counts { is_a_rival(division, pinned) }
  held = as_pinned(items, group_count)
  if equal_counts and were_settled(held, group_count, true) {
    last_groups_are_a_rival(held, group_count)
    all_have_room(held.map(item => last_of(item)), pinned, items, group_count)
  }
}

// Once a division is handed back, every sticky item is in its last group.
proof fn is_held_again(first: Division, items: [Item], again: [Item], equal_counts: Bool) {
  spec held = pinned_where_stuck(items, first)

  require has_each_item_once(first, items), has_true_loads(first, items), keeps_pins(first, items)
  require is_handed_back(again, items, first)
  require equal_counts or keeps_pins(first, as_pinned(items, first.groups.size))

  claim is_held_back(as_pinned(again, first.groups.size), held, first)
  claim has_each_item_once(first, held) and has_true_loads(first, held) and keeps_pins(first, held)
  claim equal_counts or held == as_pinned(items, first.groups.size)
}

// `items` has the same weights and last groups as the list that was divided, and no more pins.
proof fn is_accepted_with_marks(
  division: Division,
  divided: [Item],
  items: [Item],
  group_count: Int,
  equal_counts: Bool,
) {
  require is_well_formed(divided, group_count), division.groups.size == group_count
  require has_each_item_once(division, divided), lists_items_in_rising_order(division)
  require keeps_pins(division, divided), not equal_counts or has_sizes_within_one(division)
  require items.size == divided.size,
    every at, item in items {
      item.weight == divided[at].weight
        and item.last_group == divided[at].last_group
        and (item.pin is none or item.pin == divided[at].pin)
    }

  claim is_well_formed(items, group_count)
  claim items.sum(item => item.weight) == divided.sum(item => item.weight)
  claim not equal_counts or meets_pins_and_counts(division.group_of, items, group_count)

  if equal_counts { is_a_rival(division, items) }
}

// If a division keeps every sticky item, so does one in which they only leave for equal counts.
proof fn all_stay_if_they_can(
  rival: Division,
  division: Division,
  items: [Item],
  group_count: Int,
  equal_counts: Bool,
) {
  spec pinned = as_pinned(items, group_count)

  require rival.groups.size == group_count, division.groups.size == group_count
  require has_each_item_once(rival, pinned),
    lists_items_in_rising_order(rival),
    keeps_pins(rival, pinned)
  require sticky_items_only_leave_for_counts(division, items)
  require if equal_counts { has_sizes_within_one(rival) } else { keeps_pins(division, pinned) }

  claim pinned_where_stuck(items, division) == pinned
    and pinned_where_stuck(pinned, rival) == pinned

  if equal_counts { is_a_rival(rival, pinned) }
}

proof fn idle_marks_are_dropped(a: [Item], b: [Item], group_count: Int) {
  require only_idle_marks_differ(a, b, group_count)
  claim without_marks(a) == without_marks(b)
  claim sticky_homes(a, group_count) == sticky_homes(b, group_count)
  claim as_pinned(a, group_count) == as_pinned(b, group_count)
}
