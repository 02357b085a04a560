// Chooses which sticky items stay in a home that has no room for all of them. It makes a trial
// division in which they're free, evens out its loads, and then sees which have stayed.

part of evenload

// The loads come out close after a few rounds, and the best choice isn't promised.
const trial_round_limit = 8

// Returns `homes` without the entries of the items that had better leave. Of those that have the
// same weight and home, they're the last in the list.
fn homes_for_even_loads(items: [Item], homes: [Int?], group_count: Int) -> List<Int?>
    fails Problem {
  proved require can_be_divided(items, group_count) and pins_fit(items, group_count)
  proved require homes.size == items.size and are_groups(homes, group_count)
  claim succeeds
  claim if succeeds { is_choice_of(result, homes) }
  claim differencing.choose_groups never called
  claim never panics

  var trial = List.filled_by(items.size, at => Item { ..items[at], last_group: homes[at] })
  proof last_groups_change_no_pins(trial, items, homes, group_count)
  spec unsorted = trial
  sort_lightest_homes_first(edit trial, group_count)
  proof order_changes_no_pins(trial, unsorted, group_count)
  layout = first_layout(trial, group_count, :greedy, equal_counts: true)
  var stayers = count_stayers(layout, trial.map(item => item.last_group))

  var chosen = List<Int?>.filled(items.size, none)
  for at, home in homes {
    invariant is_choice_of(chosen, homes)

    group = home else continue
    if edit stayers.get((items[at].weight, group)) is some(left) and left > 0 {
      left -= 1
      chosen[at] = group
    }
  }

  chosen
}

// When some groups may have one more item than others, the first to ask get those places. So this
// starts with the groups whose items are lightest on average. Ties leave nothing to the list's
// order.
fn sort_lightest_homes_first(edit items: List<Item>, group_count: Int) {
  proved require is_trial(items, group_count)
  claim is_permutation(items, old items)
  claim never panics

  var tallies = List.filled(group_count, Tally {})
  for at, item in items {
    invariant every tally in tallies {
      0 <= tally.load <= items[..at].sum(done => done.weight) and 0 <= tally.count <= at
    }

    group = item.pin else item.last_group else continue
    tallies[group] = tallies[group].with_item(item.weight)
  }

  means = tallies.map(tally => tally.load / max(tally.count, 1))
  items.sort_by(item => {
    home = item.last_group else 0
    (means[home], home, item.weight)
  })
}

// `layout` is a trial division in which the sticky items are free, and `homes` has each item's home
// if it's sticky. Evens out the loads without changing how many stay in each home, and returns how
// many of each weight then do.
fn count_stayers(take layout: Layout, homes: [Int?]) -> Map<Place, Int> {
  proved require has_homes_for(layout, homes)
  claim never panics
  claim terminates

  for _ in 0..trial_round_limit {
    invariant has_homes_for(layout, homes)

    if not trade(edit layout, homes) { break }
  }

  var stayers = Map<Place, Int>()
  for at, placed in layout.free {
    invariant stayers.size <= at and every _, count in stayers { 0 <= count <= at }

    if homes[placed.item] == placed.group { stayers.increment((placed.weight, placed.group)) }
  }

  stayers
}

// Swaps items that have the same home, and then any two that aren't staying. Returns whether any
// were swapped.
fn trade(edit layout: Layout, homes: [Int?]) -> Bool {
  proved require has_homes_for(layout, homes)
  claim have_same_items(layout, old layout)
  claim never panics
  claim terminates

  // Unless items of the same weight are in order too, they can hide a swap from the comb.
  layout.sort_free()
  home_at = layout.free.map(placed => homes[placed.item])
  var housemates = List.filled(layout.tallies.size, List<Int>())
  for at, home in home_at {
    invariant housemates.size == layout.tallies.size and are_positions(housemates, at)
    invariant every list in housemates { list.size <= at }

    if home is some(group) { housemates[group].push(at) }
  }

  traded = comb_each(edit layout, housemates)
  loose = List.filled_by(home_at.size, at => at).filter(at => home_at[at] != layout.free[at].group)
  comb_each(edit layout, [loose]) or traded
}

// Tries swaps within each list of positions, far apart at first and then ever closer, and returns
// whether it made any. The lists take turns, so that the first doesn't use up a group's slack.
fn comb_each(edit layout: Layout, lists: [List<Int>]) -> Bool {
  proved require are_positions(lists, layout.free.size)
  claim have_same_items(layout, old layout)
  claim never panics
  claim terminates

  var stride = lists.map(list => list.size).max() else 0, swapped = false
  while stride > 1 {
    stride = stride * 2 / 3
    for list in lists {
      for at in stride..list.size {
        if improve.try_swap(edit layout, list[at - stride], list[at]) { swapped = true }
      }
    }
  }

  swapped
}
