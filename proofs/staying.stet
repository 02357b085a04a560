// Why nothing moves if every item could stay, and why that's so of a division that's handed back.

part of evenload

spec fn have_stayed(all: [Placed], items: [Item]) -> Bool {
  every placed in all { last_group_of(items, placed.item) == placed.group }
}

spec fn last_at(items: [Item], at: Int) -> Int { last_group_of(items, at) else -1 }

spec fn load_at(positions: [Int], items: [Item], g: Int) -> Int {
  positions.sum(at => if last_at(items, at) == g { weight_of(items, at) } else { 0 })
}

spec fn count_at(positions: [Int], items: [Item], g: Int) -> Int {
  positions.count(at => last_at(items, at) == g)
}

spec fn weightless_at(positions: [Int], items: [Item], g: Int) -> Int {
  positions.count(at => last_at(items, at) == g and weight_of(items, at) == 0)
}

proof fn positions_add_up(items: [Item], g: Int) {
  spec positions = range_list(0, items.size)
  claim load_at(positions, items, g) == last_load(items, g)
  claim count_at(positions, items, g) == last_count(items, g)
  claim weightless_at(positions, items, g) == last_weightless_count(items, g)
}

proof fn placements_add_up(all: [Placed], items: [Item], g: Int) {
  require have_stayed(all, items), every placed in all { is_item(placed, items) }

  spec positions = all.map(placed => placed.item)
  claim load_at(positions, items, g) == load_in(all, g)
  claim count_at(positions, items, g) == count_in(all, g)
  claim weightless_at(positions, items, g) == weightless.weightless_in(all, g)
}

// What a group held last time is what's been placed there, and its share of the rest.
proof fn last_figures(all: [Placed], rest: [Int], items: [Item], g: Int) {
  require have_stayed(all, items), every placed in all { is_item(placed, items) }
  require is_permutation(all.map(placed => placed.item) + rest, range_list(0, items.size))
  claim last_load(items, g) == load_in(all, g) + load_at(rest, items, g)
  claim last_count(items, g) == count_in(all, g) + count_at(rest, items, g)
  claim last_weightless_count(items, g)
    == weightless.weightless_in(all, g) + weightless_at(rest, items, g)

  positions_add_up(items, g)
  placements_add_up(all, items, g)
}

proof fn homes_add_up(positions: [Int], homes: [Int?], items: [Item], g: Int) {
  require homes.size == positions.size,
    every at, item in positions { homes[at] == last_at(items, item) }
  claim times_named(homes, g) == count_at(positions, items, g)

  if homes.size > 0 {
    homes_add_up(positions[..homes.size - 1], homes[..homes.size - 1], items, g)
  }
}

proof fn homes_have_equal_counts(
  layout: Layout,
  free: [Int],
  homes: [Int?],
  counts: [Int],
  items: [Item],
) {
  require holds_pinned(layout, free, items, items.size), were_settled(items, counts.size, true)
  require counts == layout.tallies.map(tally => tally.count), homes.size == free.size
  require every at, item in free { homes[at] == last_at(items, item) }
  claim quota.are_even(homes, counts)

  prove every g, count in counts { count + times_named(homes, g) == last_count(items, g) } by {
    last_figures(layout.pinned, free, items, g)
  }
}

proof fn starts_settled(layout: Layout, items: [Item], equal_counts: Bool) {
  require holds(layout, items), have_stayed(layout.free, items)
  require were_settled(items, layout.tallies.size, equal_counts)
  claim improve.nothing_helps(layout, equal_counts)

  all = layout.pinned + layout.free
  prove is_permutation(all.map(placed => placed.item) + [], range_list(0, items.size))
  prove every g, tally in layout.tallies {
    tally.load == last_load(items, g) and tally.count == last_count(items, g)
  } by {
    last_figures(all, [], items, g)
  }

  prove every placed in layout.free { last_of(items[placed.item]) == placed.group }
}

proof fn kept_items_were_settled(items: [Item], group_count: Int) {
  require were_settled(items, group_count, false)
  claim were_settled(with_weight_or_pin(items), group_count, false)

  prove every g in 0..group_count {
    last_load(with_weight_or_pin(items), g) == last_load(items, g)
  }
}

proof fn weightless_homes_are_even(between: Layout, layout: Layout, homes: [Int?], items: [Item]) {
  spec shared = shared_positions(items)

  require could_all_stay(items, layout.tallies.size, false), holds(layout, items)
  require weightless.has_added(layout, between, shared),
    every placed in between.free { placed.weight > 0 }
  require homes.size == shared.size, every at, item in shared { homes[at] == last_at(items, item) }

  claim quota.are_even(homes, weightless.pinned_weightless(between))

  earlier = between.free.map(placed => placed.item)
  prove layout.free.map(placed => placed.item) == earlier + shared
  prove every item in earlier { weight_of(items, item) > 0 }
  prove every item in shared {
    0 <= item < items.size and not has_weight_or_pin(items[item])
  }

  prove have_stayed(layout.pinned, items)
  prove every g in 0..layout.tallies.size {
    weightless.weightless_in(layout.pinned, g) + times_named(homes, g)
      == last_weightless_count(items, g)
  } by {
    last_figures(layout.pinned, earlier + shared, items, g)
    homes_add_up(shared, homes, items, g)
    prove weightless_at(earlier, items, g) == 0
    prove weightless_at(shared, items, g) == count_at(shared, items, g)
  }
}

proof fn both_kinds_stay(
  alone: Layout,
  between: Layout,
  layout: Layout,
  homes: [Int?],
  items: [Item],
) {
  spec shared = shared_positions(items)

  require holds(alone, with_weight_or_pin(items)),
    between.is_renumbered(alone, positions_with_weight_or_pin(items))
  require have_stayed(alone.free, with_weight_or_pin(items)),
    weightless.has_added(layout, between, shared)
  require weightless.are_homes(weightless.added_groups(layout, between), homes)
  require homes.size == shared.size,
    every at, item in shared { homes[at] == last_group_of(items, item) }

  claim have_stayed(layout.free, items)

  kept_positions_line_up(items)
}

proof fn none_is_listed(division: Division, layout: Layout, placements: [Placed], items: [Item]) {
  require holds(layout, items), is_permutation(placements, layout.pinned + layout.free)
  require lines_up(placements, items), describes(division, placements, layout.tallies)
  require have_stayed(layout.free, items), lists_what_moved(division, items)
  require every item in items { item.pin is none or item.pin == item.last_group }
  claim division.moved.is_empty()

  prove have_stayed(placements, items)
}

spec fn positions_in(group_of: [Int], g: Int) -> [Int] {
  range_list(0, group_of.size).filter(at => group_of.get(at) == g)
}

proof fn positions_are_listed_once(group_of: [Int], g: Int, count: Int) {
  require 0 <= count <= group_of.size

  spec listed = range_list(0, count).filter(at => group_of.get(at) == g)
  claim every item: Int {
    listed.count_of(item) == Int(0 <= item < count and group_of.get(item) == g)
  }

  claim every item in listed { item < count }
  claim every at in 1..listed.size { listed[at - 1] < listed[at] }

  if count > 0 { positions_are_listed_once(group_of, g, count - 1) }
}

// `group_of` settles what each group lists.
proof fn lists_its_positions(division: Division, items: [Item], g: Int) {
  require has_each_item_once(division, items), lists_items_in_rising_order(division)
  require 0 <= g < division.groups.size
  claim division.groups[g].items == positions_in(division.group_of, g)

  positions_are_listed_once(division.group_of, g, items.size)
  permutation_sorted(division.groups[g].items, positions_in(division.group_of, g), (a, b) => a < b)
}

// Like `is_handed_back`, except that more items may be pinned where the division has them.
spec fn is_held_back(again: [Item], items: [Item], division: Division) -> Bool {
  again.size == items.size and every at, item in again {
    item.weight == items[at].weight
      and item.last_group == division.group_of.get(at)
      and (item.pin == items[at].pin or (item.pin is not none and item.pin == item.last_group))
  }
}

proof fn was_its_group(first: Division, items: [Item], again: [Item], g: Int) {
  require has_each_item_once(first, items), lists_items_in_rising_order(first)
  require has_true_loads(first, items),
    is_held_back(again, items, first),
    0 <= g < first.groups.size
  claim last_load(again, g) == first.groups[g].load
  claim last_count(again, g) == first.groups[g].items.size
  claim last_weightless_count(again, g) == weightless_count(first.groups[g], items)

  lists_its_positions(first, items, g)
  positions_add_up(again, g)
  positions = range_list(0, items.size)
  listed = positions_in(first.group_of, g)
  prove every at in positions {
    last_at(again, at) == first.group_of[at] and weight_of(again, at) == weight_of(items, at)
  }

  prove load_at(positions, again, g) == listed.sum(at => weight_of(items, at))
  prove count_at(positions, again, g) == listed.size
  prove weightless_at(positions, again, g) == listed.count(at => weight_of(items, at) == 0)
}

// So `could_all_stay` asks for nothing beyond the promises.
proof fn kept_promises_let_all_stay(
  first: Division,
  items: [Item],
  again: [Item],
  equal_counts: Bool,
) {
  require has_each_item_once(first, items), lists_items_in_rising_order(first)
  require has_true_loads(first, items), is_held_back(again, items, first), keeps_pins(first, items)
  require no_move_narrows(first, items, equal_counts), no_swap_narrows(first, items)
  require if equal_counts {
    has_sizes_within_one(first)
  } else {
    shares_out_weightless(first, items)
  }

  claim could_all_stay(again, first.groups.size, equal_counts)

  prove every g, group in first.groups {
    last_load(again, g) == group.load
      and last_count(again, g) == group.items.size
      and last_weightless_count(again, g) == weightless_count(group, items)
  } by {
    was_its_group(first, items, again, g)
  }

  prove every at, item in again {
    last_of(item) == first.group_of[at] and first.groups[last_of(item)].items.has(at)
  }

  prove had_no_move_to_make(again, first.groups.size, equal_counts)
  prove had_no_swap_to_make(again)
  prove equal_counts or were_shared_out(again, first.groups.size)
}

proof fn is_accepted_again(
  first: Division,
  items: [Item],
  again: [Item],
  group_count: Int,
  equal_counts: Bool,
) {
  require is_well_formed(items, group_count), first.groups.size == group_count
  require has_each_item_once(first, items),
    lists_items_in_rising_order(first),
    keeps_pins(first, items)
  require is_handed_back(again, items, first), not equal_counts or has_sizes_within_one(first)
  claim is_well_formed(again, group_count)
  claim again.sum(item => item.weight) == items.sum(item => item.weight)
  claim not equal_counts or meets_pins_and_counts(first.group_of, again, group_count)

  prove every g, group in first.groups { first.group_of.count_of(g) == group.items.size } by {
    lists_its_positions(first, items, g)
  }
}

proof fn is_the_same_again(first: Division, second: Division, items: [Item], again: [Item]) {
  require has_each_item_once(first, items),
    lists_items_in_rising_order(first),
    has_true_loads(first, items)
  require has_each_item_once(second, again),
    lists_items_in_rising_order(second),
    has_true_loads(second, again)
  require has_gap_for(first, items.sum(item => item.weight)),
    has_gap_for(second, items.sum(item => item.weight))
  require is_handed_back(again, items, first), second.groups.size == first.groups.size
  require lists_what_moved(second, again), second.moved.is_empty()
  claim is_repeated(second, first)

  prove second.group_of == first.group_of
  prove every g, group in first.groups { second.groups[g] == group } by {
    lists_its_positions(first, items, g)
    lists_its_positions(second, again, g)
    sum_same(group.items, at => weight_of(items, at), at => weight_of(again, at))
  }
}
