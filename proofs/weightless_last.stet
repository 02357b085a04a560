// Why `with_weightless_last` keeps the promises. The "kept" items are those that have a weight or a
// pin, and this carries what's known about a layout of just those over to the caller's whole list.

part of evenload

spec fn shared_positions(items: [Item]) -> [Int] {
  range_list(0, items.size)
    .filter(at => items.get(at) is some(item) and not has_weight_or_pin(item))
}

// The layout has each of the kept items in the group that `alone`, a layout of just those, has it.
spec fn extends(layout: Layout, alone: Layout, items: [Item]) -> Bool {
  holds(alone, with_weight_or_pin(items))
    and starts_with_renumbered(
      layout.pinned + layout.free,
      alone.pinned + alone.free,
      positions_with_weight_or_pin(items),
    )
}

// Each item's group, in the items' order.
spec fn groups_in(layout: Layout) -> [Int?] {
  all = layout.pinned + layout.free
  range_list(0, all.size).map(item => group_in(all, item))
}

spec fn group_in(all: [Placed], item: Int) -> Int? {
  at = all.find_where(placed => placed.item == item) else return none
  all[at].group
}

proof fn kept_positions_line_up(items: [Item]) {
  claim positions_with_weight_or_pin(items).size == with_weight_or_pin(items).size
  claim every k, at in positions_with_weight_or_pin(items) {
    items.get(at) == with_weight_or_pin(items).get(k)
  }

  if items.size > 0 {
    earlier = items[..items.size - 1]
    kept_positions_line_up(earlier)
    filter_same(
      range_list(0, earlier.size),
      at => items.get(at) is some(item) and has_weight_or_pin(item),
      at => earlier.get(at) is some(item) and has_weight_or_pin(item),
    )
    if has_weight_or_pin(items[earlier.size]) {
      prove positions_with_weight_or_pin(items)
        == positions_with_weight_or_pin(earlier) + [earlier.size]
    } else {
      prove positions_with_weight_or_pin(items) == positions_with_weight_or_pin(earlier)
    }
  }
}

proof fn kept_items_can_be_divided(items: [Item], group_count: Int) {
  require can_be_divided(items, group_count)
  claim can_be_divided(with_weight_or_pin(items), group_count)
}

proof fn positions_are_split(items: [Item]) {
  claim is_permutation(
    positions_with_weight_or_pin(items) + shared_positions(items),
    range_list(0, items.size),
  )
  claim with_weight_or_pin(items).size + shared_positions(items).size == items.size

  kept_positions_line_up(items)
}

proof fn holds_every_item(alone: Layout, between: Layout, layout: Layout, items: [Item]) {
  require holds(alone, with_weight_or_pin(items)),
    between.is_renumbered(alone, positions_with_weight_or_pin(items))
  require weightless.has_added(layout, between, shared_positions(items))
  claim holds(layout, items)
  claim extends(layout, alone, items)

  positions = positions_with_weight_or_pin(items)
  kept_positions_line_up(items)
  positions_are_split(items)
  numbers = alone.pinned.map(placed => placed.item) + alone.free.map(placed => placed.item)
  moved = between.pinned.map(placed => placed.item) + between.free.map(placed => placed.item)
  prove range_list(0, positions.size).map(k => positions.get(k) else k) == positions
  prove numbers.map(k => positions.get(k) else k) == moved
  prove is_permutation(moved, positions)
  prove layout.free.map(placed => placed.item)
    == between.free.map(placed => placed.item) + shared_positions(items)
  prove every placed in between.pinned {
    is_item(placed, items) and items[placed.item].pin == placed.group
  }

  prove every placed in between.free { is_item(placed, items) and items[placed.item].pin is none }
  prove every placed in layout.free { is_item(placed, items) and items[placed.item].pin is none }
}

// A weightless item changes no load, and a swap with one is no better than a move.
proof fn weightless_items_unsettle_nothing(
  alone: Layout,
  between: Layout,
  layout: Layout,
  positions: [Int],
  added: [Int],
) {
  require improve.no_move_helps(alone, false), improve.no_swap_helps(alone)
  require between.is_renumbered(alone, positions), weightless.has_added(layout, between, added)
  claim improve.no_move_helps(layout, false)
  claim improve.no_swap_helps(layout)

  prove every at, placed in layout.free {
    if at < alone.free.size {
      placed.weight == alone.free[at].weight and placed.group == alone.free[at].group
    } else {
      placed.weight == 0
    }
  }
}

proof fn extends_itself(layout: Layout, items: [Item]) {
  require holds(layout, items), every item in items { has_weight_or_pin(item) }
  claim with_weight_or_pin(items) == items and extends(layout, layout, items)

  prove with_weight_or_pin(items) == items
  prove positions_with_weight_or_pin(items) == range_list(0, items.size)
}

proof fn kept_items_keep_their_groups(
  division: Division,
  layout: Layout,
  alone: Layout,
  placements: [Placed],
  items: [Item],
) {
  require extends(layout, alone, items), is_permutation(placements, layout.pinned + layout.free)
  require lines_up(placements, items), describes(division, placements, layout.tallies)
  claim groups_with_weight_or_pin(division, items) == groups_in(alone)

  kept_positions_line_up(items)

  each_item_is_found(alone, with_weight_or_pin(items), groups_with_weight_or_pin(division, items))
}

proof fn each_item_is_found(layout: Layout, items: [Item], groups: [Int?]) {
  require holds(layout, items), groups.size == items.size
  require every placed in layout.pinned + layout.free { groups[placed.item] == placed.group }
  claim groups == groups_in(layout)
}

proof fn weightless_members_add_up(placements: [Placed], items: [Item], group: Int) {
  require every placed in placements { is_item(placed, items) }
  claim members(placements, group).count(item => weight_of(items, item) == 0)
    == weightless.weightless_in(placements, group)
}

proof fn stays_shared_out(division: Division, layout: Layout, placements: [Placed], items: [Item]) {
  require holds(layout, items), is_permutation(placements, layout.pinned + layout.free)
  require lines_up(placements, items), describes(division, placements, layout.tallies)
  require has_each_item_once(division, items), weightless.is_shared_evenly(layout)
  claim shares_out_weightless(division, items)

  prove every g, group in division.groups {
    weightless_count(group, items) == weightless.weightless_in(layout.pinned + layout.free, g)
  } by {
    weightless_members_add_up(placements, items, g)
  }
}
