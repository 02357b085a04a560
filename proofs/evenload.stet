// Carries what's known about a settled Layout over to the Division that the caller gets.

part of evenload

spec fn is_item(placed: Placed, items: [Item]) -> Bool {
  0 <= placed.item < items.size and placed.weight == items[placed.item].weight
}

// The layout has each of the caller's items once, and is true to their weights and pins.
spec fn holds(layout: Layout, items: [Item]) -> Bool {
  is_permutation(
    layout.pinned.map(placed => placed.item) + layout.free.map(placed => placed.item),
    range_list(0, items.size),
  )
    and (every placed in layout.pinned {
      is_item(placed, items) and items[placed.item].pin == placed.group
    })
    and every placed in layout.free { is_item(placed, items) and items[placed.item].pin is none }
}

spec fn is_settled(layout: Layout, items: [Item], group_count: Int, equal_counts: Bool) -> Bool {
  layout.tallies.size == group_count
    and holds(layout, items)
    and (not equal_counts or counts_are_within_one(layout.tallies))
    and improve.no_move_helps(layout, equal_counts)
    and improve.no_swap_helps(layout)
}

// Of the first `done` items, the layout has those that are pinned, and `free` lists the others.
spec fn holds_pinned(layout: Layout, free: [Int], items: [Item], done: Int) -> Bool {
  0 <= done <= items.size
    and layout.free.is_empty()
    and is_permutation(layout.pinned.map(placed => placed.item) + free, range_list(0, done))
    and (every placed in layout.pinned {
      is_item(placed, items) and items[placed.item].pin == placed.group
    })
    and (every item in free { 0 <= item < items.size and items[item].pin is none })
    and (every g, tally in layout.tallies { tally.count == pinned_to(g, items[..done]) })
    and total_count(layout.tallies) + free.size == done
    and total_load(layout.tallies) + free.sum(item => weight_of(items, item))
      == items[..done].sum(item => item.weight)
}

spec fn lines_up(placements: [Placed], items: [Item]) -> Bool {
  placements.size == items.size
    and every at, placed in placements { placed.item == at and placed.weight == items[at].weight }
}

spec fn members(placements: [Placed], group: Int) -> [Int] {
  placements.filter(placed => placed.group == group).map(placed => placed.item)
}

spec fn describes(division: Division, placements: [Placed], tallies: [Tally]) -> Bool {
  division.group_of == placements.map(placed => placed.group)
    and division.groups.size == tallies.size
    and every g, group in division.groups {
      group.load == tallies[g].load and group.items == members(placements, g)
    }
}

proof fn still_holds(before: Layout, after: Layout, items: [Item]) {
  require holds(before, items), have_same_items(after, before)
  claim holds(after, items)

  permutation_map(without_groups(after.free), without_groups(before.free), pair => pair.0)
  prove without_groups(after.free).map(pair => pair.0) == after.free.map(placed => placed.item)
  prove without_groups(before.free).map(pair => pair.0) == before.free.map(placed => placed.item)

  prove every pair in without_groups(after.free) {
    0 <= pair.0 < items.size and pair.1 == items[pair.0].weight and items[pair.0].pin is none
  }
}

proof fn placements_line_up(layout: Layout, placements: [Placed], items: [Item]) {
  require holds(layout, items), is_permutation(placements, layout.pinned + layout.free)
  require placements.sorted((a, b) => a.item < b.item)
  claim lines_up(placements, items)

  permutation_sorted(
    placements.map(placed => placed.item),
    range_list(0, items.size),
    (a, b) => a < b,
  )
}

proof fn members_add_up(placements: [Placed], items: [Item], group: Int) {
  require every placed in placements { is_item(placed, items) }
  claim members(placements, group).sum(item => weight_of(items, item)) == load_in(placements, group)
  claim members(placements, group).size == count_in(placements, group)
}

proof fn members_are_listed_once(placements: [Placed], group: Int, item: Int) {
  require every at, placed in placements { placed.item == at }
  claim members(placements, group).count_of(item)
    == Int(0 <= item < placements.size and placements[item].group == group)

  if placements.size > 0 {
    members_are_listed_once(placements[..placements.size - 1], group, item)
  }
}

proof fn members_rise(placements: [Placed], group: Int) {
  require every at, placed in placements { placed.item == at }

  spec listed = members(placements, group)
  claim every item in listed { item < placements.size }
  claim every at in 1..listed.size { listed[at - 1] < listed[at] }

  if placements.size > 0 { members_rise(placements[..placements.size - 1], group) }
}

proof fn describes_the_layout(
  division: Division,
  layout: Layout,
  placements: [Placed],
  items: [Item],
) {
  require holds(layout, items), is_permutation(placements, layout.pinned + layout.free)
  require lines_up(placements, items), describes(division, placements, layout.tallies)
  claim has_each_item_once(division, items)
  claim lists_items_in_rising_order(division) by {
    prove every g, group in division.groups {
      every at in 1..group.items.size { group.items[at - 1] < group.items[at] }
    } by {
      members_rise(placements, g)
    }
  }

  claim keeps_pins(division, items)
  claim has_true_loads(division, items)
  claim every g, group in division.groups { group.items.size == layout.tallies[g].count }

  prove every placed in placements {
    0 <= placed.group < layout.tallies.size
      and (items[placed.item].pin is none or items[placed.item].pin == placed.group)
  }

  prove every item, g in division.group_of { division.groups[g].items.count_of(item) == 1 } by {
    members_are_listed_once(placements, g, item)
  }

  prove every g, group in division.groups {
    group.load == group.items.sum(item => weight_of(items, item))
      and group.items.size == layout.tallies[g].count
  } by {
    members_add_up(placements, items, g)
    prove load_in(placements, g) == load_in(layout.pinned + layout.free, g)
    prove count_in(placements, g) == count_in(layout.pinned + layout.free, g)
  }
}

proof fn stays_settled(
  division: Division,
  layout: Layout,
  placements: [Placed],
  items: [Item],
  equal_counts: Bool,
) {
  require holds(layout, items), is_permutation(placements, layout.pinned + layout.free)
  require lines_up(placements, items), describes(division, placements, layout.tallies)
  require has_each_item_once(division, items)
  require every g, group in division.groups { group.items.size == layout.tallies[g].count }
  require improve.no_move_helps(layout, equal_counts), improve.no_swap_helps(layout)
  claim no_move_narrows(division, items, equal_counts)
  claim no_swap_narrows(division, items)
}

proof fn loads_add_up(rival: [Int], items: [Item], group_count: Int) {
  require is_assignment(rival, items, group_count)
  claim range_list(0, group_count).sum(g => load_under(rival, items, g))
    == items.sum(item => item.weight)

  sums.subtotals_add_up(
    range_list(0, items.size),
    group_count,
    at => rival.get(at) else 0,
    at => weight_of(items, at),
    g => load_under(rival, items, g),
  )
}

// The groups can't all be lighter than an even share.
proof fn one_has_a_full_share(rival: [Int], items: [Item], group_count: Int) {
  require group_count >= 1, is_assignment(rival, items, group_count)

  spec share = items.sum(item => item.weight).ceil_div(group_count)
  claim any g in 0..group_count { load_under(rival, items, g) >= share }

  loads_add_up(rival, items, group_count)
  if every g in 0..group_count { load_under(rival, items, g) < share } {
    sum_le(range_list(0, group_count), g => load_under(rival, items, g), _ => share - 1)
  }
}

proof fn no_rival_gains_more(division: Division, items: [Item]) {
  require division.groups.size >= 1, has_gap_for(division, items.sum(item => item.weight))
  claim every rival: List<Int> {
    if is_assignment(rival, items, division.groups.size) {
      gains_at_most_excess(rival, division, items)
    }
  } by {
    one_has_a_full_share(rival, items, division.groups.size)
  }
}

spec fn pinned_to(g: Int, items: [Item]) -> Int {
  items.count(item => item.pin is some(pin) and pin == g)
}

proof fn a_division_needs_a_quota(rival: [Int], items: [Item], start: [Tally], added: Int) {
  require start.size >= 1, total_count(start) + added == items.size
  require every g, tally in start { tally.count == pinned_to(g, items) }
  require meets_pins_and_counts(rival, items, start.size)
  claim can_even_out(added, start)

  counts = range_list(0, start.size).map(g => rival.count_of(g))
  sums.subtotals_add_up(rival, start.size, g => g, _ => 1, g => rival.count_of(g))

  quota.equal_counts_need_a_quota(added, start, counts)
}

proof fn no_quota_means_no_division(items: [Item], start: [Tally], added: Int) {
  require start.size >= 1, total_count(start) + added == items.size
  require every g, tally in start { tally.count == pinned_to(g, items) }
  require not can_even_out(added, start)
  claim pins_rule_out_equal_counts(items, start.size)

  prove every rival: List<Int> { not meets_pins_and_counts(rival, items, start.size) } by {
    a_division_needs_a_quota(rival, items, start, added)
  }
}
