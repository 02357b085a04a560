// The final pass: rearranges the free items until no move or swap brings two groups closer
// together.
//
// An item's "rest" is the load that shares a group with it. Moving an item narrows the gap between
// two groups exactly when it weighs something and its rest is more than the other group's load.
// Swapping two items narrows it exactly when the heavier item also has the larger rest. So no swap
// helps any pair of groups once the rests rise as the weights fall, and getting there is a sort.
//
// If that's slow to settle, the pass also tries dealing all of the free items afresh (deal.stet),
// and takes the deal if it's more even. That can change the group of nearly every item.

import ./deal
import ./layout { Layout, have_same_items, total_load }
import ./quota { counts_are_within_one }

// Most layouts settle in far fewer rounds. One that hasn't is dealt afresh, if that's more even.
const rounds_between_deals = 32

// Whether moving a free item to a group is permitted, and brings the two groups closer together.
pub spec fn move_helps(layout: Layout, at: Int, to: Int, equal_counts: Bool) -> Bool {
  placed = layout.free[at]
  (giver, taker) = (layout.tallies[placed.group], layout.tallies[to])
  0 < placed.weight < giver.load - taker.load and (not equal_counts or giver.count > taker.count)
}

// Whether the first of two free items is the heavier, and swapping them brings their groups closer.
pub spec fn swap_helps(layout: Layout, heavy: Int, light: Int) -> Bool {
  (a, b) = (layout.free[heavy], layout.free[light])
  0 < a.weight - b.weight < layout.tallies[a.group].load - layout.tallies[b.group].load
}

pub spec fn no_move_helps(layout: Layout, equal_counts: Bool) -> Bool {
  every at in 0..layout.free.size {
    every to in 0..layout.tallies.size { not move_helps(layout, at, to, equal_counts) }
  }
}

pub spec fn no_swap_helps(layout: Layout) -> Bool {
  every heavy in 0..layout.free.size {
    every light in 0..layout.free.size { not swap_helps(layout, heavy, light) }
  }
}

pub spec fn nothing_helps(layout: Layout, equal_counts: Bool) -> Bool {
  no_move_helps(layout, equal_counts) and no_swap_helps(layout)
}

// Whether every item is in the same group in both layouts.
pub spec fn is_reordering(layout: Layout, before: Layout) -> Bool {
  layout.tallies == before.tallies and is_permutation(layout.free, before.free)
}

// Bringing two groups closer together always lowers this, which is why the pass comes to an end.
spec fn unevenness(layout: Layout) -> Int {
  claim result >= 0

  layout.tallies.sum(tally => tally.load * tally.load)
}

pub fn settle(edit layout: Layout, equal_counts: Bool) {
  proved require not equal_counts or counts_are_within_one(layout.tallies)
  claim have_same_items(layout, old layout)
  claim not equal_counts or counts_are_within_one(layout.tallies)
  claim no_move_helps(layout, equal_counts) and no_swap_helps(layout)
  claim if nothing_helps(old layout, equal_counts) { is_reordering(layout, old layout) }
  claim never panics
  claim terminates

  var rounds = 0
  loop {
    invariant if nothing_helps(old layout, equal_counts) { is_reordering(layout, old layout) }
    decreases unevenness(layout)

    layout.sort_free()
    proof if nothing_helps(old layout, equal_counts) {
      order_unsettles_nothing(old layout, layout, equal_counts)
    }

    moved = sweep_moves(edit layout, equal_counts)
    swapped = (moved or neighbors_would_swap(layout)) and comb(edit layout)
    if not moved and not swapped {
      proof neighbors_settle_all(layout)
      return
    }

    rounds = (rounds + 1) % rounds_between_deals
    if rounds == 0 { try_deal(edit layout) }
  }
}

// Takes a new deal of the free items, if it keeps each group's count and evens out the loads.
fn try_deal(edit layout: Layout) {
  claim have_same_items(layout, old layout)
  claim if counts_are_within_one(old layout.tallies) { counts_are_within_one(layout.tallies) }
  claim unevenness(layout) <= unevenness(old layout)
  claim never panics

  var dealt = copy layout
  for at, group in deal.choose_groups(layout) { dealt.move(at, group) }

  keeps_counts = dealt.tallies.map(tally => tally.count) == layout.tallies.map(tally => tally.count)
  if keeps_counts and squared_loads(dealt) < squared_loads(layout) { layout = dealt }
}

fn squared_loads(layout: Layout) -> i128 {
  claim result == unevenness(layout)
  claim never panics

  var sum: i128 = 0
  for at, tally in layout.tallies {
    invariant sum <= total_load(layout.tallies[..at]) * Int.max_value()

    sum += i128(tally.load) * tally.load
  }

  sum
}

// In a sorted layout, this tells whether any swap helps, for a small part of what `comb` costs.
fn neighbors_would_swap(layout: Layout) -> Bool {
  claim result or every at in 1..layout.free.size { not swap_helps(layout, at - 1, at) }
  claim never panics

  for at in 1..layout.free.size {
    if layout.rest(at - 1) > layout.rest(at) { return true }
  }

  false
}

// A group that an item could move to. With equal counts only the smaller groups can take one, so
// the count ranks first. Otherwise it's left at 0.
data Receiver { count: Int, load: Int, group: Int }

Receiver is Ordered

fn receiver(layout: Layout, group: Int, equal_counts: Bool) -> Receiver {
  tally = layout.tallies[group]
  Receiver { count: if equal_counts { tally.count } else { 0 }, load: tally.load, group }
}

fn is_better(a: Receiver, b: Receiver) -> Bool { a < b }

// Offers each item to the best receiver, and returns whether any moved. A group that gives an item
// away keeps its old rank until the next sweep, which only delays a move.
fn sweep_moves(edit layout: Layout, equal_counts: Bool) -> Bool {
  proved require not equal_counts or counts_are_within_one(layout.tallies)
  claim have_same_items(layout, old layout)
  claim not equal_counts or counts_are_within_one(layout.tallies)
  claim result or (identical(layout, old layout) and no_move_helps(layout, equal_counts))
  claim if no_move_helps(old layout, equal_counts) { not result }
  claim if result { unevenness(layout) < unevenness(old layout) }
  claim never panics

  receivers = List.filled_by(layout.tallies.size, group => receiver(layout, group, equal_counts))
  var queue = Heap.of(receivers, is_better), moved = false
  var best = queue.pop(is_better) else panic("there is at least one group")
  spec first = best.group
  prove 0 <= first < layout.tallies.size and best == receiver(layout, first, equal_counts)

  // If no item would move to this group, then none would move to any other.
  prove every to in 0..layout.tallies.size {
    not is_better(receiver(layout, to, equal_counts), best)
  }

  // The largest rests are at the end of the list, and should get the lightest receivers.
  for at in reverse 0..layout.free.size {
    invariant 0 <= best.group < layout.tallies.size
    invariant every waiting in queue.items() { 0 <= waiting.group < layout.tallies.size }
    invariant moved or (identical(layout, old layout) and best.group == first)
    invariant if no_move_helps(old layout, equal_counts) { not moved }
    invariant moved
      or every done in at..layout.free.size { not move_helps(layout, done, first, equal_counts) }

    if try_move(edit layout, at, best.group, equal_counts) {
      moved = true
      queue.push(receiver(layout, best.group, equal_counts), is_better)
      best = queue.pop(is_better) else panic("one was just pushed")
    }
  }

  moved
}

// Tries swaps between items that are far apart in the list and then ever closer, as a comb sort
// does, and returns whether it made any. Trying only neighbors would settle the layout too, but
// with many groups that takes thousands of rounds.
fn comb(edit layout: Layout) -> Bool {
  claim have_same_items(layout, old layout)
  claim if counts_are_within_one(old layout.tallies) { counts_are_within_one(layout.tallies) }
  claim result or identical(layout, old layout)
  claim if result { unevenness(layout) < unevenness(old layout) }
  claim result or every at in 1..layout.free.size { not swap_helps(layout, at - 1, at) }
  claim if no_swap_helps(old layout) { not result }
  claim never panics

  var stride = layout.free.size, swapped = false
  while stride > 1 {
    stride = stride * 2 / 3
    for at in stride..layout.free.size {
      invariant if swapped { unevenness(layout) < unevenness(old layout) }
      invariant swapped or identical(layout, old layout)
      invariant swapped or every done in stride..at { not swap_helps(layout, done - stride, done) }

      if try_swap(edit layout, at - stride, at) { swapped = true }
    }
  }

  swapped
}

// Moves a free item if that's permitted, and brings the two groups closer together.
pub fn try_move(edit layout: Layout, at: Int, to: Int, equal_counts: Bool) -> Bool {
  proved require 0 <= at < layout.free.size and 0 <= to < layout.tallies.size
  proved require not equal_counts or counts_are_within_one(layout.tallies)
  claim have_same_items(layout, old layout)
  claim not equal_counts or counts_are_within_one(layout.tallies)
  claim result or identical(layout, old layout)
  claim if result { unevenness(layout) < unevenness(old layout) }
  claim result == move_helps(old layout, at, to, equal_counts)
  claim never panics

  placed = layout.free[at]
  if placed.weight == 0 or layout.rest(at) <= layout.tallies[to].load { return false }
  if not layout.permits_a_move(placed.group, to, equal_counts) { return false }

  layout.move(at, to)
  true
}

// Swaps two free items if the first is the heavier, and that brings their groups closer together.
pub fn try_swap(edit layout: Layout, heavy: Int, light: Int) -> Bool {
  proved require 0 <= heavy < layout.free.size and 0 <= light < layout.free.size
  claim have_same_items(layout, old layout)
  claim if counts_are_within_one(old layout.tallies) { counts_are_within_one(layout.tallies) }
  claim result or identical(layout, old layout)
  claim if result { unevenness(layout) < unevenness(old layout) }
  claim result == swap_helps(old layout, heavy, light)
  claim never panics

  if layout.free[heavy].weight <= layout.free[light].weight { return false }
  if layout.rest(heavy) <= layout.rest(light) { return false }

  heavy_group = layout.free[heavy].group
  layout.move(heavy, layout.free[light].group)
  layout.move(light, heavy_group)
  proof transfer_evens_out(old layout, layout, heavy_group, old layout.free[light].group)
  true
}

pub proof fn order_unsettles_nothing(before: Layout, after: Layout, equal_counts: Bool) {
  require nothing_helps(before, equal_counts), is_reordering(after, before)
  claim nothing_helps(after, equal_counts)
}

// In a sorted layout where no neighbors would swap, the rests rise all the way along.
proof fn neighbors_settle_all(layout: Layout) {
  require layout.is_sorted()
  require every at in 1..layout.free.size { not swap_helps(layout, at - 1, at) }
  claim no_swap_helps(layout)
}

// Passing on some load, but less than the gap between the two groups, makes them more even.
proof fn transfer_evens_out(before: Layout, after: Layout, from: Int, to: Int) {
  require 0 <= from < before.tallies.size, 0 <= to < before.tallies.size
  require after.tallies.size == before.tallies.size
  require after.tallies
    == before.tallies.with_item_at(from, after.tallies[from]).with_item_at(to, after.tallies[to])
  require after.tallies[from].load + after.tallies[to].load
    == before.tallies[from].load + before.tallies[to].load
  require before.tallies[to].load < after.tallies[to].load < before.tallies[from].load
  claim unevenness(after) < unevenness(before)

  squares_shrink(
    before.tallies[from].load,
    before.tallies[to].load,
    after.tallies[from].load,
    after.tallies[to].load,
  )
}

proof fn squares_shrink(high: Int, low: Int, new_high: Int, new_low: Int) {
  require new_high + new_low == high + low, low < new_low < high
  claim new_high * new_high + new_low * new_low < high * high + low * low

  // The two sides differ by twice this.
  prove (new_low - low) * (high - new_low) > 0
}
