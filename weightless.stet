// Shares out the unpinned items that weigh nothing, once the other items have been divided. Nobody
// knows what they really weigh, so even the heaviest group takes its share.

part proofs/weightless

import ./layout { Layout, Placed, Tally, total_count }

// The fields are in the order that decides which group gets the next item.
data Candidate { weightless_count: Int, tally: Tally, group: Int }

Candidate is Ordered

pub spec fn weightless_in(all: [Placed], group: Int) -> Int {
  all.count(placed => placed.group == group and placed.weight == 0)
}

// No group that has a free weightless item has two more weightless items than another.
pub spec fn is_shared_evenly(layout: Layout) -> Bool {
  all = layout.pinned + layout.free
  every placed in layout.free {
    placed.weight > 0 or every g in 0..layout.tallies.size {
      weightless_in(all, placed.group) <= weightless_in(all, g) + 1
    }
  }
}

// Whether the layout is `before`, with these weightless items added and nothing moved.
pub spec fn has_added(layout: Layout, before: Layout, items: [Int]) -> Bool {
  layout.pinned == before.pinned
    and layout.free.size == before.free.size + items.size
    and (every at, placed in layout.free {
      if at < before.free.size {
        placed == before.free[at]
      } else {
        placed.item == items[at - before.free.size] and placed.weight == 0
      }
    })
    and layout.tallies.size == before.tallies.size
    and every g, tally in layout.tallies { tally.load == before.tallies[g].load }
}

// Places each item in turn. `items` are positions in the caller's list.
pub fn share_out(edit layout: Layout, items: [Int]) {
  proved require every placed in layout.free { placed.weight > 0 }
  proved require total_count(layout.tallies) + items.size <= Size.max_items()
  claim has_added(layout, old layout, items) and is_shared_evenly(layout)
  claim never panics

  var queue = Heap.of(first_candidates(layout), comes_first)
  for at, item in items {
    invariant has_added(layout, old layout, items[..at])
    invariant is_shared_evenly(layout)
    invariant is_heap(queue.items(), comes_first)
    invariant is_queue_for(queue.items(), weightless_counts(layout))

    spec (before, waiting) = (layout, queue.items())
    next = queue.pop(comes_first) else panic("there is at least one group")
    proof the_first_has_fewest(waiting, next, weightless_counts(before))
    placed = Placed { item, weight: 0, group: next.group }
    layout.place(placed)
    proof stays_shared_evenly(before, layout, placed)
    served = Candidate {
      weightless_count: next.weightless_count + 1,
      tally: layout.tallies[next.group],
      group: next.group,
    }

    proof requeues(queue.items(), next, served, weightless_counts(before))
    queue.push(served, comes_first)
  }
}

// At first, the only weightless items in the layout are pinned ones.
fn first_candidates(layout: Layout) -> List<Candidate> {
  proved require every placed in layout.free { placed.weight > 0 }
  claim is_queue_for(result, weightless_counts(layout))
  claim never panics

  var counts = List.filled(layout.tallies.size, 0)
  for at, placed in layout.pinned {
    invariant every g, count in counts { count == weightless_in(layout.pinned[..at], g) }

    if placed.weight == 0 { counts[placed.group] += 1 }
  }

  List.filled_by(counts.size, group => Candidate {
    weightless_count: counts[group],
    tally: layout.tallies[group],
    group,
  })
}

fn comes_first(a: Candidate, b: Candidate) -> Bool { a < b }
