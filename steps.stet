// The steps from a request that has been checked, and has no sticky marks, to its Division.

part of evenload

// Divides items that have been checked, and of which none is sticky. `total` is their weight.
fn divide_unmarked(
  items: [Item],
  total: Int,
  group_count: Int,
  method: Method,
  equal_counts: Bool,
) -> Division fails Problem {
  proved require can_be_divided(items, group_count) and total == items.sum(item => item.weight)
  claim if fails problem {
    equal_counts
      and problem == :pins_prevent_equal_counts
      and pins_rule_out_equal_counts(items, group_count)
  }

  claim if pins_fit(items, group_count) { succeeds }
  claim if succeeds {
    keeps_unmarked_promises(result, items, group_count, equal_counts)
  }

  claim if succeeds and not equal_counts {
    settled_layout(with_weight_or_pin(items), group_count, method, false) returns alone
      and groups_with_weight_or_pin(result, items) == groups_in(alone)
  }

  claim if succeeds and method == :differencing { differencing.choose_groups called }
  claim if succeeds and method == :greedy { greedy.choose_groups called }
  claim if method == :greedy { differencing.choose_groups never called }
  claim never panics
  claim terminates

  layout = if equal_counts or not items.any(is_shared_out) {
    settled_layout(items, group_count, method, equal_counts)
  } else {
    with_weightless_last(items, group_count, method)
  }

  placements = layout.in_item_order()
  proof placements_line_up(layout, placements, items)
  division = describe(placements, layout.tallies, items, total)
  proof describes_the_layout(division, layout, placements, items)
  proof stays_settled(division, layout, placements, items, equal_counts)
  proof if not equal_counts { stays_shared_out(division, layout, placements, items) }
  proof if not equal_counts
      and settled_layout(with_weight_or_pin(items), group_count, method, false) returns alone {
    if every item in items { has_weight_or_pin(item) } { extends_itself(layout, items) }
    kept_items_keep_their_groups(division, layout, alone, placements, items)
  }

  proof still_none_made_way(division, layout, placements, items)
  proof if could_all_stay(items, group_count, equal_counts) {
    none_is_listed(division, layout, placements, items)
  }

  division
}

fn is_shared_out(item: Item) -> Bool { item.weight == 0 and item.pin is none }

// Keeps the items that have a weight or a pin, and divides them as a list of their own. Then it
// shares out those that were left out. It never really fails, since only equal counts can be
// refused here.
fn with_weightless_last(items: [Item], group_count: Int, method: Method) -> Layout fails Problem {
  proved require can_be_divided(items, group_count)
  claim succeeds and is_settled(result, items, group_count, false)
  claim if succeeds {
    weightless.is_shared_evenly(result) and none_made_way(result, items)
  }

  claim if succeeds and could_all_stay(items, group_count, false) {
    have_stayed(result.free, items)
  }

  claim if succeeds {
    settled_layout(with_weight_or_pin(items), group_count, method, false) returns alone
      and extends(result, alone, items)
  }

  claim never panics

  kept_items = items.filter(item => not is_shared_out(item))
  positions = List.filled_by(items.size, at => at)
  kept = positions.filter(at => not is_shared_out(items[at]))
  left_out = positions.filter(at => is_shared_out(items[at]))
  prove kept_items == with_weight_or_pin(items)
  prove positions == range_list(0, items.size)
  prove kept == positions_with_weight_or_pin(items)
  prove left_out == shared_positions(items)
  proof kept_items_can_be_divided(items, group_count)
  proof positions_are_split(items)

  proof if were_settled(items, group_count, false) { kept_items_were_settled(items, group_count) }

  var layout = settled_layout(kept_items, group_count, method, equal_counts: false)
  spec settled = layout
  layout.renumber(kept)
  spec renumbered = layout
  homes = left_out.map(at => home_of(items[at], group_count))
  weightless.share_out(edit layout, left_out, homes)
  proof holds_every_item(settled, renumbered, layout, items)
  proof weightless_items_unsettle_nothing(settled, renumbered, layout, kept, left_out)
  proof neither_kind_made_way(settled, renumbered, layout, homes, items)
  proof if could_all_stay(items, group_count, false) {
    weightless_homes_are_even(renumbered, layout, homes, items)
    both_kinds_stay(settled, renumbered, layout, homes, items)
  }

  layout
}

// Places every item, and then makes all the moves and swaps that help.
fn settled_layout(items: [Item], group_count: Int, method: Method, equal_counts: Bool) -> Layout
    fails Problem {
  proved require can_be_divided(items, group_count)
  claim if not equal_counts or pins_fit(items, group_count) { succeeds }
  claim if fails problem {
    problem == :pins_prevent_equal_counts and pins_rule_out_equal_counts(items, group_count)
  }

  claim if succeeds { is_settled(result, items, group_count, equal_counts) }
  claim if succeeds { none_made_way(result, items) }
  claim if succeeds and were_settled(items, group_count, equal_counts) {
    have_stayed(result.free, items)
  }

  claim never panics
  claim terminates

  has_homes = any_has_a_home(items, group_count)
  var layout = first_layout(items, group_count, method, equal_counts)
  spec first = layout
  spec could_stay = were_settled(items, group_count, equal_counts)
  proof if could_stay { starts_settled(first, items, equal_counts) }
  if has_homes { rebalance.narrow_gaps(edit layout, equal_counts) }
  proof if could_stay { improve.order_unsettles_nothing(first, layout, equal_counts) }
  improve.settle(edit layout, equal_counts)
  spec settled = layout
  prove if could_stay { have_stayed(settled.free, items) }
  if has_homes {
    proof still_holds(first, layout, items)
    homes = items.map(item => home_of(item, group_count))
    equals.send_home(edit layout, homes)
    proof still_holds(settled, layout, items)
    proof homes_are_last_groups(layout, homes, items)
    proof trades_unsettle_nothing(settled, layout, equal_counts)
  }

  proof still_holds(first, layout, items)
  layout
}

// `placements` has an entry for each item, in the caller's order.
fn describe(placements: [Placed], tallies: [Tally], items: [Item], total: Int) -> Division {
  proved require tallies.size >= 1 and total >= 0 and every tally in tallies { tally.load >= 0 }
  proved require every placed in placements { 0 <= placed.group < tallies.size }
  proved require placements.size == items.size
  claim describes(result, placements, tallies)
  claim lists_what_moved(result, items)
  claim has_gap_for(result, total)
  claim never panics

  var groups = tallies.map(tally => Group { items: [], load: tally.load })
  var moved = List<Int>()
  for at, placed in placements {
    invariant groups.size == tallies.size
    invariant moved == moved_among(placements.map(placed => placed.group), items, at)
    invariant every g, group in groups {
      group.load == tallies[g].load and group.items == members(placements[..at], g)
    }

    groups[placed.group].items.push(placed.item)
    if items[at].last_group is some(last) and last != placed.group { moved.push(at) }
  }

  loads = groups.map(group => group.load)
  heaviest = loads.max() else panic("there is at least one group")
  lightest = loads.min() else panic("there is at least one group")
  Division {
    groups,
    group_of: placements.map(placed => placed.group),
    gap: heaviest - lightest,
    excess: heaviest - total.ceil_div(groups.size),
    moved,
  }
}
