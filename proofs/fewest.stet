// Why no other division could keep more of the sticky items: each one that left found its home
// full.

part of evenload

spec fn pin_counts(items: [Item], group_count: Int) -> [Int] {
  range_list(0, group_count).map(g => pinned_to(g, items))
}

// The quota is what the pins have left, and it has no room in the home of any unpinned item.
spec fn turns_away(limit: Quota, items: [Item], homes: [Int?], group_count: Int) -> Bool {
  is_quota_for(limit, pin_counts(items, group_count), items, group_count)
    and homes.size == items.size
    and every at, home in homes {
      if home is some(group) and items[at].pin is none {
        not limit.has_room(pinned_to(group, items))
      }
    }
}

spec fn unmet_homes_are_full(items: [Item], homes: [Int?], group_count: Int) -> Bool {
  any limit: Quota { turns_away(limit, items, homes, group_count) }
}

// The items, with a pin on each sticky one that `group_of` leaves in its home.
spec fn pinned_under(group_of: [Int], items: [Item], group_count: Int) -> [Item] {
  range_list(0, items.size).map(at => {
    item = items.get(at) else Item { weight: 0 }
    without_mark(item, sticks(item, group_count) and item.last_group == group_of.get(at))
  })
}

proof fn no_rival_keeps_more(division: Division, pinned: [Item], items: [Item]) {
  spec group_count = division.groups.size
  spec homes = sticky_homes(items, group_count)

  require can_be_divided(items, group_count), pinned == pinned_where_stuck(items, division)
  require unmet_homes_are_full(pinned, homes, group_count)

  claim fewest_sticky_items_leave(division, items)

  prove every rival: List<Int> {
    every limit: Quota {
      if meets_pins_and_counts(rival, items, group_count)
          and turns_away(limit, pinned, homes, group_count) {
        stuck_count(rival, items, group_count) <= stuck_count(division.group_of, items, group_count)
      }
    }
  } by {
    a_rival_keeps_no_more(limit, rival, division.group_of, items, group_count)
  }
}

proof fn a_rival_keeps_no_more(
  limit: Quota,
  rival: [Int],
  group_of: [Int],
  items: [Item],
  group_count: Int,
) {
  spec ours = pinned_under(group_of, items, group_count)

  require can_be_divided(items, group_count), meets_pins_and_counts(rival, items, group_count)
  require turns_away(limit, ours, sticky_homes(items, group_count), group_count)

  claim stuck_count(rival, items, group_count) <= stuck_count(group_of, items, group_count)

  theirs = pinned_under(rival, items, group_count)
  sizes = range_list(0, group_count).map(g => rival.count_of(g))
  sums.subtotals_add_up(rival, group_count, g => g, _ => 1, g => rival.count_of(g))
  prove every g in 0..group_count { pinned_to(g, theirs) <= rival.count_of(g) } by {
    pins_are_among(rival, theirs, -1, g)
  }

  // A group with room has kept all of its sticky items.
  prove every g in 0..group_count {
    if limit.has_room(pinned_to(g, ours)) { pinned_to(g, theirs) <= pinned_to(g, ours) }
  } by {
    prove every at, item in theirs { item.pin != g or ours[at].pin == g }
  }

  quota.full_groups_hold_the_most(
    limit,
    pin_counts(ours, group_count),
    sizes,
    pin_counts(theirs, group_count),
  )
  pins_add_up(rival, items, group_count)
  pins_add_up(group_of, items, group_count)
}

proof fn pins_add_up(group_of: [Int], items: [Item], group_count: Int) {
  spec held = pinned_under(group_of, items, group_count)

  require can_be_divided(items, group_count)

  claim pin_counts(held, group_count).sum()
    == items.count(item => item.pin is not none) + stuck_count(group_of, items, group_count)

  sums.subtotals_add_up(
    held,
    group_count,
    item => item.pin else 0,
    item => Int(item.pin is not none),
    g => pinned_to(g, held),
  )
}
