// Chooses which sticky items stay in a home that has no room for all of them, by trying them out.

import ./improve { try_swap }
import ./layout { Layout, have_same_items }
import ./quota { are_groups }

// The loads come out close after a few rounds, and the best choice isn't promised.
const round_limit = 8

// A weight and a home.
pub type Place = (Int, Int)

// `layout` is a trial division in which the sticky items are free, and `homes` has each item's home
// if it's sticky. Evens out the loads without changing how many stay in each home, and returns how
// many of each weight then do.
pub fn count_stayers(take layout: Layout, homes: [Int?]) -> Map<Place, Int> {
  proved require has_homes_for(layout, homes)
  claim never panics
  claim terminates

  for _ in 0..round_limit {
    invariant has_homes_for(layout, homes)

    if not trade(edit layout, homes) { break }
  }

  var stayers = Map<Place, Int>()
  for at, placed in layout.free {
    invariant stayers.size <= at and every _, count in stayers { 0 <= count <= at }

    if homes[placed.item] == placed.group { stayers.increment((placed.weight, placed.group)) }
  }

  stayers
}

// Swaps items that have the same home, and then any two that aren't staying. Returns whether any
// were swapped.
fn trade(edit layout: Layout, homes: [Int?]) -> Bool {
  proved require has_homes_for(layout, homes)
  claim have_same_items(layout, old layout)
  claim never panics
  claim terminates

  // Unless items of the same weight are in order too, they can hide a swap from the comb.
  layout.sort_free()
  home_at = layout.free.map(placed => homes[placed.item])
  var housemates = List.filled(layout.tallies.size, List<Int>())
  for at, home in home_at {
    invariant housemates.size == layout.tallies.size and are_positions(housemates, at)
    invariant every list in housemates { list.size <= at }

    if home is some(group) { housemates[group].push(at) }
  }

  traded = comb_each(edit layout, housemates)
  loose = List.filled_by(home_at.size, at => at).filter(at => home_at[at] != layout.free[at].group)
  comb_each(edit layout, [loose]) or traded
}

// Tries swaps within each list of positions, far apart at first and then ever closer, and returns
// whether it made any. The lists take turns, so that the first doesn't use up a group's slack.
fn comb_each(edit layout: Layout, lists: [List<Int>]) -> Bool {
  proved require are_positions(lists, layout.free.size)
  claim have_same_items(layout, old layout)
  claim never panics
  claim terminates

  var stride = lists.map(list => list.size).max() else 0, swapped = false
  while stride > 1 {
    stride = stride * 2 / 3
    for list in lists {
      for at in stride..list.size {
        if try_swap(edit layout, list[at - stride], list[at]) { swapped = true }
      }
    }
  }

  swapped
}

spec fn are_positions(lists: [List<Int>], size: Int) -> Bool {
  every list in lists {
    every at in list { 0 <= at < size }
  }
}

spec fn has_homes_for(layout: Layout, homes: [Int?]) -> Bool {
  are_groups(homes, layout.tallies.size)
    and every placed in layout.free { 0 <= placed.item < homes.size }
}
