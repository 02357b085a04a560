// Why no group gets more than its share of the weightless items.

part of weightless

spec fn weightless_counts(layout: Layout) -> [Int] {
  range_list(0, layout.tallies.size).map(g => weightless_in(layout.pinned + layout.free, g))
}

spec fn times_listed(queue: [Candidate], g: Int) -> Int {
  queue.count(waiting => waiting.group == g)
}

// The queue lists each group once, and is true to its count of weightless items.
spec fn is_queue_for(queue: [Candidate], counts: [Int]) -> Bool {
  (every waiting in queue {
    0 <= waiting.group < counts.size and waiting.weightless_count == counts[waiting.group]
  }) and every g in 0..counts.size { times_listed(queue, g) == 1 }
}

proof fn the_first_has_fewest(queue: [Candidate], first: Candidate, counts: [Int]) {
  require is_queue_for(queue, counts)
  require every waiting in queue { first.weightless_count <= waiting.weightless_count }
  claim every g in 0..counts.size { first.weightless_count <= counts[g] }
}

proof fn requeues(rest: [Candidate], next: Candidate, served: Candidate, counts: [Int]) {
  require is_queue_for(rest + [next], counts), 0 <= next.group < counts.size
  require served.group == next.group, served.weightless_count == next.weightless_count + 1
  claim is_queue_for(rest + [served], counts.with_item_at(next.group, counts[next.group] + 1))

  prove times_listed(rest + [next], next.group) == 1
}

proof fn stays_shared_evenly(before: Layout, after: Layout, placed: Placed) {
  spec counts = weightless_counts(before)

  require is_shared_evenly(before), placed.weight == 0, 0 <= placed.group < before.tallies.size
  require every g in 0..counts.size { counts[placed.group] <= counts[g] }
  require after.pinned == before.pinned, after.free == before.free + [placed]
  require after.tallies.size == before.tallies.size

  claim weightless_counts(after) == counts.with_item_at(placed.group, counts[placed.group] + 1)
  claim is_shared_evenly(after)

  prove every g in 0..counts.size {
    weightless_in(after.pinned + after.free, g)
      == weightless_in(before.pinned + before.free, g) + Int(g == placed.group)
  }
}
