// Keeps sticky items in their homes, by pinning them there before the items are divided.

part of evenload

// Returns the items with no marks, and with a pin on each sticky one that can stay in its home.
fn with_sticky_pinned(items: [Item], group_count: Int, equal_counts: Bool) -> List<Item>
    fails Problem {
  proved require can_be_divided(items, group_count)
  claim if fails problem {
    equal_counts
      and problem == :pins_prevent_equal_counts
      and pins_rule_out_equal_counts(items, group_count)
  }

  claim if succeeds { has_pins_for_marks(result, items, group_count, equal_counts) }
  claim if succeeds and equal_counts { pins_fit(result, group_count) }
  claim if succeeds and equal_counts {
    unmet_homes_are_full(result, sticky_homes(items, group_count), group_count)
  }

  claim if succeeds and equal_counts {
    pinned_for_equal_counts(
      without_marks(items),
      sticky_homes(items, group_count),
      group_count,
    ) returns same and same == result
  }

  claim differencing.choose_groups never called
  claim never panics

  unmarked = items.map(item => Item { ..item, sticky: false })
  homes = items.map(item => if item.sticky { home_of(item, group_count) } else { none })
  prove unmarked == without_marks(items) and homes == sticky_homes(items, group_count)
  if equal_counts { return pinned_for_equal_counts(unmarked, homes, group_count) }

  List.filled_by(items.size, at => Item { ..unmarked[at], pin: homes[at] else items[at].pin })
}

// Pins as many items to their entries in `homes` as equal counts leave room for, since a last group
// mustn't prevent those. If that isn't all of them, the weights decide which.
fn pinned_for_equal_counts(items: [Item], homes: [Int?], group_count: Int) -> List<Item>
    fails Problem {
  proved require can_be_divided(items, group_count) and homes.size == items.size
  proved require are_groups(homes, group_count)
  proved require every at, home in homes { home is none or items[at].pin is none }
  claim if fails problem {
    problem == :pins_prevent_equal_counts and pins_rule_out_equal_counts(items, group_count)
  }

  claim if succeeds {
    has_gained_pins(result, items, homes) and pins_fit(result, group_count)
  }

  claim if succeeds { unmet_homes_are_full(result, homes, group_count) }
  claim if succeeds {
    every at, home in homes {
      if home is some(group) and result[at].pin is none {
        has_no_room(at, group, result, group_count)
      }
    }
  }

  claim differencing.choose_groups never called
  claim never panics

  in_list_order = pinned_while_there_is_room(items, homes, group_count)
  if unmet(homes, in_list_order).all(home => home is none) { return in_list_order }

  // The choice is only a proposal, so any other item that still has room is pinned too.
  chosen = homes_for_even_loads(items, homes, group_count)
  pinned = pinned_while_there_is_room(items, chosen, group_count)
  proof pins_change_no_weights(pinned, items, chosen, group_count)
  pinned_while_there_is_room(pinned, unmet(homes, pinned), group_count)
}

// Returns `homes` without the entries of the items that are pinned.
fn unmet(homes: [Int?], items: [Item]) -> List<Int?> {
  proved require homes.size == items.size
  claim result.size == homes.size and every at, home in result {
    home == if items[at].pin is none { homes[at] } else { none }
  }

  List.filled_by(items.size, at => if items[at].pin is none { homes[at] } else { none })
}

// Goes down the list, and pins each item to its entry in `homes` if equal counts leave room for it.
fn pinned_while_there_is_room(take items: List<Item>, homes: [Int?], group_count: Int) -> List<Item>
    fails Problem {
  proved require can_be_divided(items, group_count) and homes.size == items.size
  proved require are_groups(homes, group_count)
  proved require every at, home in homes { home is none or items[at].pin is none }
  claim if fails problem {
    problem == :pins_prevent_equal_counts and pins_rule_out_equal_counts(old items, group_count)
  }

  claim succeeds == pins_fit(old items, group_count)
  claim if succeeds {
    has_gained_pins(result, old items, homes) and pins_fit(result, group_count)
  }

  claim if succeeds { unmet_homes_are_full(result, homes, group_count) }
  claim if succeeds {
    every at, home in homes {
      if home is some(group) and result[at].pin is none {
        has_no_room(at, group, result, group_count)
      }
    }
  }

  claim never panics

  var layout = Layout.new(group_count)
  free = place_pinned(edit layout, items)
  var quota = Quota.for_adding(free.size, layout.tallies) else {
    proof no_quota_means_no_division(items, layout.tallies, free.size)
    fail :pins_prevent_equal_counts
  }

  var counts = layout.tallies.map(tally => tally.count)
  proof a_quota_fits_the_pins(quota, counts, items, group_count)
  for at, home in homes {
    invariant has_gained_pins(items, old items, homes) and items[at..] == (old items)[at..]
    invariant is_quota_for(quota, counts, items, group_count)

    // A group that turned an item away is still full.
    invariant every done, wish in homes[..at] {
      if wish is some(group) and items[done].pin is none { not quota.has_room(counts[group]) }
    }

    if home is some(group) and quota.admit(counts[group]) {
      counts[group] += 1
      items[at].pin = group
    }
  }

  proof a_quota_fits_the_pins(quota, counts, items, group_count)
  proof full_groups_have_no_room(quota, counts, items, group_count)
  prove counts == pin_counts(items, group_count)
  prove turns_away(quota, items, homes, group_count)
  items
}
