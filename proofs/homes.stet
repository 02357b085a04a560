// Why starting the items in their homes keeps the earlier promises.

part of evenload

// Like `holds`, except that the unpinned items at these positions haven't been placed yet.
spec fn holds_all_but(layout: Layout, rest: [Int], items: [Item]) -> Bool {
  is_permutation(
    layout.pinned.map(placed => placed.item) + layout.free.map(placed => placed.item) + rest,
    range_list(0, items.size),
  )
    and (every placed in layout.pinned {
      is_item(placed, items) and items[placed.item].pin == placed.group
    })
    and (every placed in layout.free { is_item(placed, items) and items[placed.item].pin is none })
    and (every item in rest { 0 <= item < items.size and items[item].pin is none })
    and total_count(layout.tallies) + rest.size == items.size
    and total_load(layout.tallies) + rest.sum(item => weight_of(items, item))
      == items.sum(item => item.weight)
}

spec fn has_counted(tallies: [Tally], homes: [Int?], start: [Tally]) -> Bool {
  tallies.size == start.size
    and every g, tally in tallies { tally.count == start[g].count + times_named(homes, g) }
}

proof fn admitted_even_out(limit: Quota, homes: [Int?], counts: [Int], start: [Tally]) {
  require limit.has_places(refusals(homes), counts), counts.size == start.size
  require every g, count in counts { count == start[g].count + times_named(homes, g) }
  require every tally in start { tally.count >= 0 }
  claim every tallies: List<Tally> {
    if has_counted(tallies, homes, start) { can_even_out(refusals(homes), tallies) }
  } by {
    quota.places_even_out(limit, refusals(homes), tallies)
  }
}

proof fn has_room_for(layout: Layout, earlier: [Int], item: Int, later: [Int], items: [Item]) {
  require holds_all_but(layout, earlier + ([item] + later), items)
  require every other in items { other.weight >= 0 }
  claim 0 <= item < items.size and total_count(layout.tallies) < items.size
  claim total_load(layout.tallies) + weight_of(items, item) <= items.sum(other => other.weight)
}

proof fn holds_one_more(
  before: Layout,
  after: Layout,
  placed: Placed,
  earlier: [Int],
  later: [Int],
  items: [Item],
) {
  require holds_all_but(before, earlier + ([placed.item] + later), items), is_item(placed, items)
  require after.pinned == before.pinned, after.free == before.free + [placed]
  require total_load(after.tallies) == total_load(before.tallies) + placed.weight
  claim holds_all_but(after, earlier + later, items)
}

proof fn in_any_order(layout: Layout, a: [Int], b: [Int], items: [Item]) {
  require holds_all_but(layout, a, items), is_permutation(b, a)
  claim holds_all_but(layout, b, items)
}

proof fn holds_the_rest(before: Layout, after: Layout, rest: [Int], items: [Item]) {
  require holds_all_but(before, rest, items), after.pinned == before.pinned
  require after.free.size == before.free.size + rest.size,
    after.free[..before.free.size] == before.free
  require every at, placed in after.free[before.free.size..] {
    placed.item == rest[at] and placed.weight == weight_of(items, rest[at])
  }

  claim holds(after, items)

  added = after.free[before.free.size..]
  prove after.free == before.free + added
  prove added.map(placed => placed.item) == rest
  prove every placed in added { is_item(placed, items) and items[placed.item].pin is none }
}

proof fn trades_unsettle_nothing(before: Layout, after: Layout, equal_counts: Bool) {
  require improve.no_move_helps(before, equal_counts), improve.no_swap_helps(before)
  require after.has_places_of(before)
  claim improve.no_move_helps(after, equal_counts) and improve.no_swap_helps(after)
}

spec fn last_group_of(items: [Item], at: Int) -> Int? {
  item = items.get(at) else return none
  item.last_group
}

// What `home_of` returns for an unpinned item.
spec fn is_home(home: Int?, last_group: Int?, group_count: Int) -> Bool {
  if last_group is some(last) and last < group_count { home == last } else { home is none }
}

spec fn none_made_way(layout: Layout, items: [Item]) -> Bool {
  every resident in layout.free {
    every other in layout.free {
      if resident.weight == other.weight
          and last_group_of(items, resident.item) == other.group
          and last_group_of(items, other.item) != other.group {
        resident.group == other.group
      }
    }
  }
}

proof fn homes_are_last_groups(layout: Layout, homes: [Int?], items: [Item]) {
  require holds(layout, items), homes.size == items.size, equals.none_is_displaced(layout, homes)
  require every at, item in items {
    if item.pin is none { is_home(homes[at], item.last_group, layout.tallies.size) }
  }

  claim none_made_way(layout, items)
}

// The weightless items are nobody's equals but their own.
proof fn neither_kind_made_way(
  alone: Layout,
  between: Layout,
  layout: Layout,
  homes: [Int?],
  items: [Item],
) {
  spec shared = shared_positions(items)

  require holds(alone, with_weight_or_pin(items)),
    between.is_renumbered(alone, positions_with_weight_or_pin(items))
  require weightless.has_added(layout, between, shared), homes.size == shared.size
  require every at, item in shared {
    is_home(homes[at], last_group_of(items, item), layout.tallies.size)
  }

  require none_made_way(alone, with_weight_or_pin(items))
  require weightless.none_is_displaced(weightless.added_groups(layout, between), homes)

  claim none_made_way(layout, items)

  kept_positions_line_up(items)
  groups = weightless.added_groups(layout, between)
  prove every at, placed in layout.free {
    if at < alone.free.size {
      placed.weight == alone.free[at].weight
        and placed.weight > 0
        and placed.group == alone.free[at].group
        and last_group_of(items, placed.item)
          == last_group_of(with_weight_or_pin(items), alone.free[at].item)
    } else {
      placed.weight == 0
        and placed.group == groups[at - alone.free.size]
        and is_home(
          homes[at - alone.free.size],
          last_group_of(items, placed.item),
          layout.tallies.size,
        )
    }
  }
}

proof fn still_none_made_way(
  division: Division,
  layout: Layout,
  placements: [Placed],
  items: [Item],
) {
  require holds(layout, items), is_permutation(placements, layout.pinned + layout.free)
  require lines_up(placements, items), describes(division, placements, layout.tallies)
  require none_made_way(layout, items)
  claim none_makes_way_for_its_equal(division, items)
}
