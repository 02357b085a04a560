// Why starting the items in their homes keeps the earlier promises.

part of evenload

// Like `holds`, except that the unpinned items at these positions haven't been placed yet.
spec fn holds_all_but(layout: Layout, rest: [Int], items: [Item]) -> Bool {
  is_permutation(
    layout.pinned.map(placed => placed.item) + layout.free.map(placed => placed.item) + rest,
    range_list(0, items.size),
  )
    and (every placed in layout.pinned {
      is_item(placed, items) and items[placed.item].pin == placed.group
    })
    and (every placed in layout.free { is_item(placed, items) and items[placed.item].pin is none })
    and (every item in rest { 0 <= item < items.size and items[item].pin is none })
    and total_count(layout.tallies) + rest.size == items.size
    and total_load(layout.tallies) + rest.sum(item => weight_of(items, item))
      == items.sum(item => item.weight)
}

spec fn has_counted(tallies: [Tally], homes: [Int?], start: [Tally]) -> Bool {
  tallies.size == start.size
    and every g, tally in tallies { tally.count == start[g].count + times_named(homes, g) }
}

proof fn admitted_even_out(limit: Quota, homes: [Int?], counts: [Int], start: [Tally]) {
  require limit.has_places(refusals(homes), counts), counts.size == start.size
  require every g, count in counts { count == start[g].count + times_named(homes, g) }
  require every tally in start { tally.count >= 0 }
  claim every tallies: List<Tally> {
    if has_counted(tallies, homes, start) { can_even_out(refusals(homes), tallies) }
  } by {
    prove tallies.map(tally => tally.count) == counts
    quota.places_even_out(limit, refusals(homes), tallies)
  }
}

proof fn has_room_for(layout: Layout, earlier: [Int], item: Int, later: [Int], items: [Item]) {
  require holds_all_but(layout, earlier + ([item] + later), items)
  require every other in items { other.weight >= 0 }
  claim 0 <= item < items.size and total_count(layout.tallies) < items.size
  claim total_load(layout.tallies) + weight_of(items, item) <= items.sum(other => other.weight)
}

proof fn holds_one_more(
  before: Layout,
  after: Layout,
  placed: Placed,
  earlier: [Int],
  later: [Int],
  items: [Item],
) {
  require holds_all_but(before, earlier + ([placed.item] + later), items), is_item(placed, items)
  require after.pinned == before.pinned, after.free == before.free + [placed]
  require total_load(after.tallies) == total_load(before.tallies) + placed.weight
  claim holds_all_but(after, earlier + later, items)
}

proof fn in_any_order(layout: Layout, a: [Int], b: [Int], items: [Item]) {
  require holds_all_but(layout, a, items), is_permutation(b, a)
  claim holds_all_but(layout, b, items)
}

proof fn holds_the_rest(before: Layout, after: Layout, rest: [Int], items: [Item]) {
  require holds_all_but(before, rest, items), after.pinned == before.pinned
  require after.free.size == before.free.size + rest.size,
    after.free[..before.free.size] == before.free
  require every at, placed in after.free[before.free.size..] {
    placed.item == rest[at] and placed.weight == weight_of(items, rest[at])
  }

  claim holds(after, items)

  added = after.free[before.free.size..]
  prove after.free == before.free + added
  prove added.map(placed => placed.item) == rest
  prove every placed in added { is_item(placed, items) and items[placed.item].pin is none }
}

proof fn trades_unsettle_nothing(before: Layout, after: Layout, equal_counts: Bool) {
  require improve.no_move_helps(before, equal_counts), improve.no_swap_helps(before)
  require after.has_places_of(before)
  claim improve.no_move_helps(after, equal_counts) and improve.no_swap_helps(after)
}
