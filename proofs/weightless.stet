// Why no group gets more than its share of the weightless items.

part of weightless

spec fn times_listed(queue: [Candidate], g: Int) -> Int {
  queue.count(waiting => waiting.group == g)
}

// The queue lists each group once, and is true to its count of weightless items.
spec fn is_queue_for(queue: [Candidate], counts: [Int]) -> Bool {
  (every waiting in queue {
    0 <= waiting.group < counts.size and waiting.weightless_count == counts[waiting.group]
  }) and every g in 0..counts.size { times_listed(queue, g) == 1 }
}

proof fn the_first_has_fewest(queue: [Candidate], first: Candidate, counts: [Int]) {
  require is_queue_for(queue, counts)
  require every waiting in queue { first.weightless_count <= waiting.weightless_count }
  claim every g in 0..counts.size { first.weightless_count <= counts[g] }
}

proof fn requeues(rest: [Candidate], next: Candidate, served: Candidate, counts: [Int]) {
  require is_queue_for(rest + [next], counts), 0 <= next.group < counts.size
  require served.group == next.group, served.weightless_count == next.weightless_count + 1
  claim is_queue_for(rest + [served], counts.with_item_at(next.group, counts[next.group] + 1))

  prove times_listed(rest + [next], next.group) == 1
}

// No group that's in `groups` ends up with two more than another.
spec fn is_even_share(groups: [Int], start: [Int]) -> Bool {
  every given in groups {
    every g in 0..start.size {
      (start.get(given) else 0) + groups.count_of(given) <= start[g] + groups.count_of(g) + 1
    }
  }
}

// Sharing out has taken the counts from `before` to `now`, and the quota still has `left` places.
spec fn can_share_out(quota: Quota, before: [Int], left: Int, now: [Int]) -> Bool {
  spare = left - shortfall(quota.share, now)
  now.size == before.size
    and 0 <= spare <= quota.spare
    and spare < now.count(count => count <= quota.share)
    and every g, count in now { count == before[g] or before[g] < count <= quota.share + 1 }
}

proof fn one_has_room(quota: Quota, before: [Int], left: Int, now: [Int]) {
  require can_share_out(quota, before, left, now)
  claim any g in 0..now.size { now[g] <= quota.share }
}

proof fn one_is_shared_out(quota: Quota, before: [Int], left: Int, now: [Int], g: Int) {
  require can_share_out(quota, before, left, now), left >= 1
  require 0 <= g < now.size, every count in now { now[g] <= count }
  claim can_share_out(quota, before, left - 1, now.with_item_at(g, now[g] + 1))
  claim quota.has_room(before[g])
}

proof fn all_are_shared_out(quota: Quota, start: [Int], before: [Int], now: [Int], groups: [Int]) {
  require can_share_out(quota, before, 0, now), start.size == now.size
  require every g, count in before { count == start[g] or count <= quota.share + 1 }
  require every g, count in now { count == start[g] + groups.count_of(g) }
  require every g in groups { 0 <= g < start.size }
  claim is_even_share(groups, start)
}

// The items that were added to `before` are in these groups.
spec fn has_joined(layout: Layout, before: Layout, groups: [Int]) -> Bool {
  layout.free.size == before.free.size + groups.size
    and every at, group in groups { layout.free[before.free.size + at].group == group }
}

proof fn is_even_in_the_layout(
  layout: Layout,
  before: Layout,
  start: [Int],
  groups: [Int],
  items: [Int],
) {
  require has_added(layout, before, items), has_joined(layout, before, groups)
  require every placed in before.free { placed.weight > 0 }
  require start.size == before.tallies.size, is_even_share(groups, start)
  require every g, count in start { count == weightless_in(before.pinned, g) }
  claim is_shared_evenly(layout)

  added = layout.free[before.free.size..]
  prove added.map(placed => placed.group) == groups
  prove every g in 0..start.size {
    weightless_in(layout.pinned + layout.free, g) == start[g] + groups.count_of(g)
  } by {
    prove weightless_in(added, g) == groups.count_of(g)
  }
}
