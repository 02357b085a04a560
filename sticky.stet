// Keeps sticky items in their homes, by pinning them there before the items are divided.

part of evenload

// Returns the items with no marks, and with a pin on each sticky one that can stay in its home.
fn with_sticky_pinned(items: [Item], group_count: Int, equal_counts: Bool) -> List<Item>
    fails Problem {
  proved require can_be_divided(items, group_count)
  claim if fails problem {
    equal_counts
      and problem == :pins_prevent_equal_counts
      and pins_rule_out_equal_counts(items, group_count)
  }

  claim if succeeds { has_pins_for_marks(result, items, group_count, equal_counts) }
  claim if succeeds and equal_counts { pins_fit(result, group_count) }
  claim if succeeds and equal_counts {
    unmet_homes_are_full(result, sticky_homes(items, group_count), group_count)
  }

  // This is why `idle_marks_change_nothing` holds: the pins don't depend on any other mark.
  claim if succeeds and equal_counts {
    homes_with_room(
      without_marks(items),
      sticky_homes(items, group_count),
      group_count,
    ) returns kept and result == pinned_in(kept, without_marks(items))
  }

  claim differencing.choose_groups never called
  claim never panics

  unmarked = items.map(item => Item { ..item, sticky: false })
  homes = items.map(item => if item.sticky { home_of(item, group_count) } else { none })
  prove unmarked == without_marks(items) and homes == sticky_homes(items, group_count)

  kept = if equal_counts { homes_with_room(unmarked, homes, group_count) } else { homes }
  pinned = with_pins(unmarked, kept)
  proof if equal_counts {
    full_homes_have_no_room(pinned, sticky_homes(items, group_count), group_count)
  }

  pinned
}

// Returns as many of `homes` as equal counts leave room for, since a last group mustn't prevent
// those. If that isn't all of them, the weights decide which.
fn homes_with_room(items: [Item], homes: [Int?], group_count: Int) -> List<Int?> fails Problem {
  proved require can_be_divided(items, group_count) and homes.size == items.size
  proved require are_groups(homes, group_count)
  proved require every at, home in homes { home is none or items[at].pin is none }
  claim if fails problem {
    problem == :pins_prevent_equal_counts and pins_rule_out_equal_counts(items, group_count)
  }

  claim if succeeds { is_choice_of(result, homes) }
  claim if succeeds {
    unmet_homes_are_full(pinned_in(result, items), homes, group_count)
  }

  claim differencing.choose_groups never called
  claim never panics
  claim terminates

  var layout = Layout.new(group_count)
  free = place_pinned(edit layout, items)
  beside_pins = Quota.for_adding(free.size, layout.tallies) else {
    proof no_quota_means_no_division(items, layout.tallies, free.size)
    fail :pins_prevent_equal_counts
  }

  pinned_counts = layout.tallies.map(tally => tally.count)
  proof a_quota_fits_the_pins(beside_pins, pinned_counts, items, group_count)

  var quota = copy beside_pins, counts = copy pinned_counts
  var kept = quota.admit_each(homes, edit counts)
  if kept != homes {
    // The order of the list mustn't decide who leaves, so start again with those that the weights
    // choose. That's only a proposal, and any other item that still has room stays too.
    chosen = homes_for_even_loads(items, homes, group_count)
    (quota, counts) = (copy beside_pins, copy pinned_counts)
    kept = quota.admit_preferring(chosen, homes, edit counts)
  }

  proof the_rest_are_turned_away(quota, kept, homes, counts, pinned_counts, items)
  kept
}

// Pins each item that has an entry in `homes` to that group.
fn with_pins(take items: List<Item>, homes: [Int?]) -> List<Item> {
  proved require homes.size == items.size
  claim result == pinned_in(homes, old items)
  claim never panics

  for at, home in homes {
    if home is some(group) { items[at].pin = group }
  }

  items
}
