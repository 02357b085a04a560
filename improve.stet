// The final pass: moves and swaps free items until no two groups can be brought closer together.
//
// Call the load that shares a group with an item that item's "rest". Moving an item narrows the gap
// between two groups exactly when it weighs something and its rest is more than the other group's
// load. Swapping two items narrows it exactly when the heavier item also has the larger rest. So
// one walk from the heaviest item to the lightest covers every pair of groups at once.

import ./layout { Layout }

// The layout's free items have to be listed heaviest first.
pub fn settle(edit layout: Layout, equal_counts: Bool) {
  loop {
    moved = sweep_moves(edit layout, equal_counts)
    swapped = sweep_swaps(edit layout)
    if not moved and not swapped { return }
  }
}

// A group that an item could move to. With equal counts only the smaller groups can take one, so
// the count ranks first. Otherwise it's left at 0.
data Receiver { count: Int, load: Int, group: Int }

Receiver is Ordered

fn receiver(layout: Layout, group: Int, equal_counts: Bool) -> Receiver {
  tally = layout.tallies[group]
  Receiver { count: if equal_counts { tally.count } else { 0 }, load: tally.load, group }
}

fn is_better(a: Receiver, b: Receiver) -> Bool { a < b }

// Offers each item to the best receiver, and returns whether any moved. A group that gives an item
// away keeps its old rank until the next sweep, which only delays a move.
fn sweep_moves(edit layout: Layout, equal_counts: Bool) -> Bool {
  receivers = List.filled_by(layout.tallies.size, group => receiver(layout, group, equal_counts))
  var queue = Heap.of(receivers, is_better), moved = false
  var best = queue.pop(is_better) else panic("there is at least one group")
  for at in 0..layout.free.size {
    if try_move(edit layout, at, best.group, equal_counts) {
      moved = true
      queue.push(receiver(layout, best.group, equal_counts), is_better)
      best = queue.pop(is_better) else panic("one was just pushed")
    }
  }

  moved
}

// Offers each item a swap with the heavier item that has the largest rest, and returns whether any
// swapped.
fn sweep_swaps(edit layout: Layout) -> Bool {
  var heavier_count = 0, best = 0, swapped = false
  for at in 0..layout.free.size {
    while layout.free[heavier_count].weight > layout.free[at].weight {
      if rest(layout, heavier_count) >= rest(layout, best) { best = heavier_count }
      heavier_count += 1
    }

    if try_swap(edit layout, best, at) { swapped = true }
  }

  swapped
}

// Moves a free item if that's permitted, and brings the two groups closer together.
fn try_move(edit layout: Layout, at: Int, to: Int, equal_counts: Bool) -> Bool {
  placed = layout.free[at]
  if placed.weight == 0 or rest(layout, at) <= layout.tallies[to].load { return false }
  if equal_counts and layout.tallies[placed.group].count <= layout.tallies[to].count {
    return false
  }

  layout.move(at, to)
  true
}

// Swaps two free items if the first is the heavier, and that brings their groups closer together.
fn try_swap(edit layout: Layout, heavy: Int, light: Int) -> Bool {
  if layout.free[heavy].weight <= layout.free[light].weight { return false }
  if rest(layout, heavy) <= rest(layout, light) { return false }

  heavy_group = layout.free[heavy].group
  layout.move(heavy, layout.free[light].group)
  layout.move(light, heavy_group)
  true
}

fn rest(layout: Layout, at: Int) -> Int {
  placed = layout.free[at]
  layout.tallies[placed.group].load - placed.weight
}
