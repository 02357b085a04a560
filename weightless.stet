// Shares out the unpinned items that weigh nothing, once the other items have been divided. Nobody
// knows what they really weigh, so even the heaviest group takes its share.

part proofs/weightless

import ./layout { Layout, Placed, Tally, total_count }
import ./quota { Quota, are_even, are_groups, refusals, shortfall, times_named }

// The fields are in the order that decides which group gets the next item. `weighted` is a tally of
// the group's items that weigh something.
data Candidate { weightless_count: Int, weighted: Tally, group: Int }

Candidate is Ordered

pub spec fn weightless_in(all: [Placed], group: Int) -> Int {
  all.count(placed => placed.group == group and placed.weight == 0)
}

// No group that has a free weightless item has two more weightless items than another.
pub spec fn is_shared_evenly(layout: Layout) -> Bool {
  all = layout.pinned + layout.free
  every placed in layout.free {
    placed.weight > 0 or every g in 0..layout.tallies.size {
      weightless_in(all, placed.group) <= weightless_in(all, g) + 1
    }
  }
}

// Whether the layout is `before`, with these weightless items added and nothing moved.
pub spec fn has_added(layout: Layout, before: Layout, items: [Int]) -> Bool {
  layout.pinned == before.pinned
    and layout.free.size == before.free.size + items.size
    and (every at, placed in layout.free {
      if at < before.free.size {
        placed == before.free[at]
      } else {
        placed.item == items[at - before.free.size] and placed.weight == 0
      }
    })
    and layout.tallies.size == before.tallies.size
    and every g, tally in layout.tallies { tally.load == before.tallies[g].load }
}

pub spec fn added_groups(layout: Layout, before: Layout) -> [Int] {
  layout.free[min(before.free.size, layout.free.size)..].map(placed => placed.group)
}

// If an item was put in another's home and that isn't its own, the other is there too.
pub spec fn none_is_displaced(groups: [Int], homes: [Int?]) -> Bool {
  groups.size == homes.size and every a, home in homes {
    every b, group in groups {
      if home == group and homes[b] != group { groups[a] == group }
    }
  }
}

pub spec fn pinned_weightless(layout: Layout) -> [Int] {
  range_list(0, layout.tallies.size).map(g => weightless_in(layout.pinned, g))
}

pub spec fn are_homes(groups: [Int], homes: [Int?]) -> Bool {
  groups.size == homes.size and every at, group in groups { homes[at] == group }
}

// Each item in turn stays in its home if an even share is still possible, and the rest are shared
// out. `items` are positions in the caller's list, and `homes` has an entry for each.
pub fn share_out(edit layout: Layout, items: [Int], homes: [Int?]) {
  proved require every placed in layout.free { placed.weight > 0 }
  proved require total_count(layout.tallies) + items.size <= Size.max_items()
  proved require homes.size == items.size and are_groups(homes, layout.tallies.size)
  claim has_added(layout, old layout, items) and is_shared_evenly(layout)
  claim none_is_displaced(added_groups(layout, old layout), homes)
  claim if are_even(homes, pinned_weightless(old layout)) {
    are_homes(added_groups(layout, old layout), homes)
  }

  claim never panics

  start = pinned_counts(layout)
  prove start == pinned_weightless(layout)
  groups = choose_groups(homes, start, layout.tallies)
  for at, item in items {
    // The items so far have joined the groups that were chosen, and nothing else has changed.
    invariant has_added(layout, old layout, items[..at])
    invariant has_joined(layout, old layout, groups[..at])

    layout.place(Placed { item, weight: 0, group: groups[at] })
  }

  proof is_even_in_the_layout(layout, old layout, start, groups, items)
}

// At first, the only weightless items in the layout are pinned ones.
fn pinned_counts(layout: Layout) -> List<Int> {
  claim result.size == layout.tallies.size
  claim every g, count in result { count == weightless_in(layout.pinned, g) }
  claim every g, count in result { 0 <= count <= layout.tallies[g].count }
  claim never panics

  var counts = List.filled(layout.tallies.size, 0)
  for placed in layout.pinned {
    if placed.weight == 0 { counts[placed.group] += 1 }
  }

  counts
}

// Returns a group for each item. `start` is how many weightless items each group holds already.
fn choose_groups(homes: [Int?], start: [Int], tallies: [Tally]) -> List<Int> {
  proved require start.size == tallies.size and start.size >= 1 and are_groups(homes, start.size)
  proved require every g, count in start { 0 <= count <= tallies[g].count }
  proved require every count in start { count <= Size.max_items() - homes.size }
  claim result.size == homes.size and every g in result { 0 <= g < start.size }
  claim is_even_share(result, start) and none_is_displaced(result, homes)
  claim if are_even(homes, start) { are_homes(result, homes) }
  claim never panics

  var quota = Quota.for_sharing_out(homes.size, start), counts = copy start
  staying = quota.admit_each(homes, edit counts)
  candidates = List.filled_by(counts.size, group => Candidate {
    weightless_count: counts[group],
    weighted: Tally { load: tallies[group].load, count: tallies[group].count - start[group] },
    group,
  })

  var queue = Heap.of(candidates, comes_first), groups = List<Int>()
  spec var now = counts
  for at, home in staying {
    invariant is_heap(queue.items(), comes_first) and is_queue_for(queue.items(), now)
    invariant groups.size == at and every g in groups { 0 <= g < start.size }
    invariant now.size == start.size and every g, count in now {
      count == counts[g] + groups.count_of(g) - times_named(staying[..at], g)
    }

    invariant every k, group in groups {
      staying[k] == group or (staying[k] is none and quota.has_room(counts[group]))
    }

    invariant can_share_out(quota, counts, refusals(staying) - refusals(staying[..at]), now)

    if home is some(group) {
      groups.push(group)
    } else {
      spec left = refusals(staying) - refusals(staying[..at])
      prove left >= 1
      proof one_has_room(quota, counts, left, now)
      group = give_one(edit queue, proof_only(now))
      proof one_is_shared_out(quota, counts, left, now, group)
      spec now = now.with_item_at(group, now[group] + 1)
      groups.push(group)
    }
  }

  proof all_are_shared_out(quota, start, counts, now, groups)
  groups
}

// Gives one more item to the group that comes first, and returns that group.
fn give_one(edit queue: Heap<Candidate>, counts: ProofOnly<List<Int>>) -> Int {
  proved require is_heap(queue.items(), comes_first) and is_queue_for(queue.items(), counts)
  proved require any g in 0..counts.size { counts[g] <= Size.max_items() }
  claim 0 <= result < counts.size and every count in counts { counts[result] <= count }
  claim is_heap(queue.items(), comes_first)
  claim is_queue_for(queue.items(), counts.with_item_at(result, counts[result] + 1))
  claim never panics

  next = queue.pop(comes_first) else panic("there is at least one group")
  proof the_first_has_fewest((old queue).items(), next, counts)
  served = Candidate { ..next, weightless_count: next.weightless_count + 1 }
  proof requeues(queue.items(), next, served, counts)
  queue.push(served, comes_first)
  next.group
}

fn comes_first(a: Candidate, b: Candidate) -> Bool { a < b }
