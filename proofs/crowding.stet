// Why the trial division can't be refused, and only has real items and groups.

part of evenload

// The items can be divided with equal counts, and none has a last group that's gone.
spec fn is_trial(items: [Item], group_count: Int) -> Bool {
  can_be_divided(items, group_count)
    and pins_fit(items, group_count)
    and every item in items { last_of(item) < group_count }
}

spec fn are_positions(lists: [List<Int>], size: Int) -> Bool {
  every list in lists {
    every at in list { 0 <= at < size }
  }
}

spec fn has_homes_for(layout: Layout, homes: [Int?]) -> Bool {
  are_groups(homes, layout.tallies.size)
    and every placed in layout.free { 0 <= placed.item < homes.size }
}

proof fn last_groups_change_no_pins(trial: [Item], items: [Item], homes: [Int?], group_count: Int) {
  require can_be_divided(items, group_count), pins_fit(items, group_count)
  require trial.size == items.size, homes.size == items.size, are_groups(homes, group_count)
  require every at, item in trial { item == Item { ..items[at], last_group: homes[at] } }
  claim is_trial(trial, group_count)
}

proof fn order_changes_no_pins(trial: [Item], unsorted: [Item], group_count: Int) {
  require is_trial(unsorted, group_count), is_permutation(trial, unsorted)
  claim is_trial(trial, group_count)
}
