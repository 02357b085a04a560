// Gives each item its first group, before any moves and swaps.

part of evenload

// An item's "home" is its last group, unless that's gone or the item is pinned.
fn home_of(item: Item, group_count: Int) -> Int? {
  group = try item.last_group
  if item.pin is none and group < group_count { group } else { none }
}

fn any_has_a_home(items: [Item], group_count: Int) -> Bool {
  items.any(item => home_of(item, group_count) is not none)
}

// Places the pinned items, then those that can stay, and then the others where the method chooses.
fn first_layout(items: [Item], group_count: Int, method: Method, equal_counts: Bool) -> Layout
    fails Problem {
  proved require can_be_divided(items, group_count)
  claim if not equal_counts or pins_fit(items, group_count) { succeeds }
  claim if fails problem {
    problem == :pins_prevent_equal_counts and pins_rule_out_equal_counts(items, group_count)
  }

  claim if succeeds { result.tallies.size == group_count and holds(result, items) }
  claim if succeeds and equal_counts { counts_are_within_one(result.tallies) }
  claim if succeeds and were_settled(items, group_count, equal_counts) {
    have_stayed(result.free, items)
  }

  claim if succeeds and method == :differencing { differencing.choose_groups called }
  claim if succeeds and method == :greedy { greedy.choose_groups called }
  claim if method == :greedy { differencing.choose_groups never called }
  claim never panics

  var layout = Layout.new(group_count)
  var free = place_pinned(edit layout, items)
  if equal_counts and Quota.for_adding(free.size, layout.tallies) is none {
    proof no_quota_means_no_division(items, layout.tallies, free.size)
    fail :pins_prevent_equal_counts
  }

  if any_has_a_home(items, group_count) {
    free = place_staying(edit layout, free, items, equal_counts)
  }

  spec unsorted = free
  prove holds_all_but(layout, free, items)
  sort_heaviest_first(edit free, items)
  proof in_any_order(layout, unsorted, free, items)
  weights = free.map(item => items[item].weight)
  groups = match method {
    :greedy => greedy.choose_groups(weights, layout.tallies, equal_counts)
    :differencing => differencing.choose_groups(weights, layout.tallies, equal_counts)
  }

  spec started = layout
  place_free(edit layout, free, weights, groups)
  proof holds_the_rest(started, layout, free, items)
  layout
}

fn sort_heaviest_first(edit positions: List<Int>, items: [Item]) {
  proved require every at in positions { 0 <= at < items.size and items[at].weight >= 0 }
  claim is_permutation(positions, old positions)
  claim never panics

  positions.sort_by_int(at => -items[at].weight)
}

// Puts each pinned item in its group, and returns the positions of the others.
fn place_pinned(edit layout: Layout, items: [Item]) -> List<Int> {
  proved require layout.pinned.is_empty() and layout.free.is_empty()
  proved require can_be_divided(items, layout.tallies.size)
  claim layout.tallies.size == old layout.tallies.size
    and holds_pinned(layout, result, items, items.size)

  var free = List<Int>()
  for at, item in items {
    invariant layout.tallies.size == old layout.tallies.size
      and holds_pinned(layout, free, items, at)

    match item.pin {
      some(group) => layout.pin(Placed { item: at, weight: item.weight, group })
      none => free.push(at)
    }
  }

  free
}

// Puts the free items in their homes, and returns the positions of those that have none. With equal
// counts, it also returns those that there's no room for.
fn place_staying(edit layout: Layout, free: [Int], items: [Item], equal_counts: Bool) -> List<Int> {
  proved require holds_pinned(layout, free, items, items.size)
  proved require can_be_divided(items, layout.tallies.size)
  proved require not equal_counts or can_even_out(free.size, layout.tallies)
  claim layout.tallies.size == old layout.tallies.size and holds_all_but(layout, result, items)
  claim not equal_counts or can_even_out(result.size, layout.tallies)
  claim if were_settled(items, layout.tallies.size, equal_counts) {
    result.is_empty() and have_stayed(layout.free, items)
  }

  claim never panics

  var homes = free.map(item => home_of(items[item], layout.tallies.size))
  if equal_counts {
    var quota = Quota.for_adding(free.size, layout.tallies) else panic("the pins were checked")
    var counts = layout.tallies.map(tally => tally.count)
    proof if were_settled(items, counts.size, true) {
      homes_have_equal_counts(layout, free, homes, counts, items)
    }

    homes = quota.admit_each(homes, edit counts)
    proof admitted_even_out(quota, homes, counts, layout.tallies)
  }

  prove if were_settled(items, layout.tallies.size, equal_counts) {
    every at, item in free { homes[at] == last_of(items[item]) }
  }

  place_in_homes(edit layout, free, homes, items)
}

// `homes` has an entry for each of `free`. Returns those of them that have no home.
fn place_in_homes(edit layout: Layout, free: [Int], homes: [Int?], items: [Item]) -> List<Int> {
  proved require holds_all_but(layout, free, items) and can_be_divided(items, layout.tallies.size)
  proved require homes.size == free.size and are_groups(homes, layout.tallies.size)
  proved require layout.free.is_empty()
  claim holds_all_but(layout, result, items) and result.size == refusals(homes)
  claim has_counted(layout.tallies, homes, old layout.tallies)
  claim if every at, item in free { homes[at] == last_of(items[item]) } {
    have_stayed(layout.free, items)
  }

  claim never panics

  var homeless = List<Int>()
  for at, item in free {
    invariant holds_all_but(layout, homeless + free[at..], items)

    spec before = layout
    match homes[at] {
      some(group) => {
        proof has_room_for(layout, homeless, item, free[at + 1..], items)
        placed = Placed { item, weight: items[item].weight, group }
        layout.place(placed)
        proof holds_one_more(before, layout, placed, homeless, free[at + 1..], items)
      }
      none => homeless.push(item)
    }
  }

  homeless
}

// Puts each free item in the group that the method chose for it.
fn place_free(edit layout: Layout, free: [Int], weights: [Int], groups: [Int]) {
  proved require free.size == weights.size
  proved require is_placeable(weights, layout.tallies, false)
  proved require places_each(groups, weights, layout.tallies)
  claim layout.pinned == old layout.pinned and layout.tallies.size == old layout.tallies.size
  claim layout.free.size == old layout.free.size + free.size
  claim layout.free[..old layout.free.size] == old layout.free
  claim layout.tallies.map(tally => tally.count) == counts_after(groups, old layout.tallies)
  claim every at, placed in layout.free[old layout.free.size..] {
    placed.item == free[at] and placed.weight == weights[at]
  }

  for at, item in free {
    invariant total_load(layout.tallies) == total_load(old layout.tallies) + weights[..at].sum()
    invariant every g, tally in layout.tallies {
      tally.count == (old layout.tallies)[g].count + groups[..at].count_of(g)
    }

    layout.place(Placed { item, weight: weights[at], group: groups[at] })
  }
}
