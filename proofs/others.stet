// Carries what's known about a layout of the other items over to the caller's whole list, which has
// unpinned weightless items too.

part of evenload

spec fn shared_positions(items: [Item]) -> [Int] {
  range_list(0, items.size).filter(at => items.get(at) is some(item) and not is_other(item))
}

// The layout has each of the other items in the group that `alone`, a layout of just those, has it.
spec fn extends(layout: Layout, alone: Layout, items: [Item]) -> Bool {
  holds(alone, other_items(items))
    and starts_with_renumbered(
      layout.pinned + layout.free,
      alone.pinned + alone.free,
      other_positions(items),
    )
}

// Each item's group, in the items' order.
spec fn groups_in(layout: Layout) -> [Int?] {
  all = layout.pinned + layout.free
  range_list(0, all.size).map(item => group_in(all, item))
}

spec fn group_in(all: [Placed], item: Int) -> Int? {
  at = all.find_where(placed => placed.item == item) else return none
  all[at].group
}

proof fn others_line_up(items: [Item]) {
  claim other_positions(items).size == other_items(items).size
  claim every k, at in other_positions(items) { items.get(at) == other_items(items).get(k) }

  if items.size > 0 {
    earlier = items[..items.size - 1]
    others_line_up(earlier)
    filter_same(
      range_list(0, earlier.size),
      at => items.get(at) is some(item) and is_other(item),
      at => earlier.get(at) is some(item) and is_other(item),
    )
    if is_other(items[earlier.size]) {
      prove other_positions(items) == other_positions(earlier) + [earlier.size]
    } else {
      prove other_positions(items) == other_positions(earlier)
    }
  }
}

proof fn others_can_be_divided(items: [Item], group_count: Int) {
  require can_be_divided(items, group_count)
  claim can_be_divided(other_items(items), group_count)
}

proof fn positions_are_split(items: [Item]) {
  claim is_permutation(other_positions(items) + shared_positions(items), range_list(0, items.size))
  claim other_items(items).size + shared_positions(items).size == items.size

  others_line_up(items)
}

proof fn holds_every_item(alone: Layout, between: Layout, layout: Layout, items: [Item]) {
  require holds(alone, other_items(items)), between.is_renumbered(alone, other_positions(items))
  require weightless.has_added(layout, between, shared_positions(items))
  claim holds(layout, items)
  claim extends(layout, alone, items)

  positions = other_positions(items)
  others_line_up(items)
  positions_are_split(items)
  numbers = alone.pinned.map(placed => placed.item) + alone.free.map(placed => placed.item)
  moved = between.pinned.map(placed => placed.item) + between.free.map(placed => placed.item)
  prove range_list(0, positions.size).map(k => positions.get(k) else k) == positions
  prove numbers.map(k => positions.get(k) else k) == moved
  prove is_permutation(moved, positions)
  prove layout.free.map(placed => placed.item)
    == between.free.map(placed => placed.item) + shared_positions(items)
  prove every placed in between.pinned {
    is_item(placed, items) and items[placed.item].pin == placed.group
  }

  prove every placed in between.free { is_item(placed, items) and items[placed.item].pin is none }
  prove every placed in layout.free { is_item(placed, items) and items[placed.item].pin is none }
}

// A weightless item changes no load, and a swap with one is no better than a move.
proof fn weightless_items_unsettle_nothing(
  alone: Layout,
  between: Layout,
  layout: Layout,
  positions: [Int],
  added: [Int],
) {
  require improve.no_move_helps(alone, false), improve.no_swap_helps(alone)
  require between.is_renumbered(alone, positions), weightless.has_added(layout, between, added)
  claim improve.no_move_helps(layout, false)
  claim improve.no_swap_helps(layout)

  prove every at, placed in layout.free {
    if at < alone.free.size {
      placed.weight == alone.free[at].weight and placed.group == alone.free[at].group
    } else {
      placed.weight == 0
    }
  }
}

proof fn extends_itself(layout: Layout, items: [Item]) {
  require holds(layout, items), every item in items { is_other(item) }
  claim other_items(items) == items and extends(layout, layout, items)

  prove other_items(items) == items
  prove other_positions(items) == range_list(0, items.size)
}

proof fn others_keep_their_groups(
  division: Division,
  layout: Layout,
  alone: Layout,
  placements: [Placed],
  items: [Item],
) {
  require extends(layout, alone, items), is_permutation(placements, layout.pinned + layout.free)
  require lines_up(placements, items), describes(division, placements, layout.tallies)
  claim groups_of_others(division, items) == groups_in(alone)

  others_line_up(items)

  each_item_is_found(alone, other_items(items), groups_of_others(division, items))
}

proof fn each_item_is_found(layout: Layout, items: [Item], groups: [Int?]) {
  require holds(layout, items), groups.size == items.size
  require every placed in layout.pinned + layout.free { groups[placed.item] == placed.group }
  claim groups == groups_in(layout)
}

proof fn weightless_members_add_up(placements: [Placed], items: [Item], group: Int) {
  require every placed in placements { is_item(placed, items) }
  claim members(placements, group).count(item => weight_of(items, item) == 0)
    == weightless.weightless_in(placements, group)
}

proof fn stays_shared_out(division: Division, layout: Layout, placements: [Placed], items: [Item]) {
  require holds(layout, items), is_permutation(placements, layout.pinned + layout.free)
  require lines_up(placements, items), describes(division, placements, layout.tallies)
  require has_each_item_once(division, items), weightless.is_shared_evenly(layout)
  claim shares_out_weightless(division, items)

  prove every g, group in division.groups {
    weightless_count(group, items) == weightless.weightless_in(layout.pinned + layout.free, g)
  } by {
    weightless_members_add_up(placements, items, g)
  }
}
