// The final pass: moves and swaps free items until no two groups can be brought closer together.
//
// An item's "rest" is the load that shares a group with it. Moving an item narrows the gap between
// two groups exactly when it weighs something and its rest is more than the other group's load.
// Swapping two items narrows it exactly when the heavier item also has the larger rest. So no swap
// helps any pair of groups once the rests rise as the weights fall, and getting there is a sort.

import ./layout { Layout }

pub fn settle(edit layout: Layout, equal_counts: Bool) {
  loop {
    layout.sort_free()
    moved = sweep_moves(edit layout, equal_counts)
    swapped = comb(edit layout)
    if not moved and not swapped { return }
  }
}

// A group that an item could move to. With equal counts only the smaller groups can take one, so
// the count ranks first. Otherwise it's left at 0.
data Receiver { count: Int, load: Int, group: Int }

Receiver is Ordered

fn receiver(layout: Layout, group: Int, equal_counts: Bool) -> Receiver {
  tally = layout.tallies[group]
  Receiver { count: if equal_counts { tally.count } else { 0 }, load: tally.load, group }
}

fn is_better(a: Receiver, b: Receiver) -> Bool { a < b }

// Offers each item to the best receiver, and returns whether any moved. A group that gives an item
// away keeps its old rank until the next sweep, which only delays a move.
fn sweep_moves(edit layout: Layout, equal_counts: Bool) -> Bool {
  receivers = List.filled_by(layout.tallies.size, group => receiver(layout, group, equal_counts))
  var queue = Heap.of(receivers, is_better), moved = false
  var best = queue.pop(is_better) else panic("there is at least one group")

  // The largest rests are at the end of the list, and should get the lightest receivers.
  for at in reverse 0..layout.free.size {
    if try_move(edit layout, at, best.group, equal_counts) {
      moved = true
      queue.push(receiver(layout, best.group, equal_counts), is_better)
      best = queue.pop(is_better) else panic("one was just pushed")
    }
  }

  moved
}

// Tries swaps between items that are far apart in the list and then ever closer, as a comb sort
// does, and returns whether it made any. Trying only neighbors would settle the layout too, but
// with many groups that takes thousands of rounds.
fn comb(edit layout: Layout) -> Bool {
  var stride = layout.free.size, swapped = false
  while stride > 1 {
    stride = stride * 2 / 3
    for at in stride..layout.free.size {
      if try_swap(edit layout, at - stride, at) { swapped = true }
    }
  }

  swapped
}

// Moves a free item if that's permitted, and brings the two groups closer together.
fn try_move(edit layout: Layout, at: Int, to: Int, equal_counts: Bool) -> Bool {
  placed = layout.free[at]
  if placed.weight == 0 or layout.rest(at) <= layout.tallies[to].load { return false }
  if equal_counts and layout.tallies[placed.group].count <= layout.tallies[to].count {
    return false
  }

  layout.move(at, to)
  true
}

// Swaps two free items if the first is the heavier, and that brings their groups closer together.
fn try_swap(edit layout: Layout, heavy: Int, light: Int) -> Bool {
  if layout.free[heavy].weight <= layout.free[light].weight { return false }
  if layout.rest(heavy) <= layout.rest(light) { return false }

  heavy_group = layout.free[heavy].group
  layout.move(heavy, layout.free[light].group)
  layout.move(light, heavy_group)
  true
}
