// Why the greedy method always finds a group with room, and keeps to the quota.

part of greedy

spec fn has_room(quota: Quota?, count: Int) -> Bool {
  if quota is some(limit) { limit.has_room(count) } else { true }
}

spec fn admits(before: Quota?, after: Quota?, count: Int) -> Bool {
  if before is some(limit) {
    after is some(left) and left.follows(limit, count)
  } else {
    after is none
  }
}

spec fn times_listed(queue: [Candidate], g: Int) -> Int {
  queue.count(waiting => waiting.group == g)
}

// The queue is true to the groups' counts, lists no group twice, and lists each one that has room.
spec fn is_queue_for(queue: [Candidate], counts: [Int], quota: Quota?) -> Bool {
  (every waiting in queue {
    0 <= waiting.group < counts.size and waiting.tally.count == counts[waiting.group]
  })
    and every g in 0..counts.size {
      Int(has_room(quota, counts[g])) <= times_listed(queue, g) <= 1
    }
}

spec fn has_places(quota: Quota?, left: Int, counts: [Int]) -> Bool {
  if quota is some(limit) { limit.has_places(left, counts) } else { true }
}

spec fn stays_under(queue: [Candidate], load: Int, count: Int) -> Bool {
  every waiting in queue {
    0 <= waiting.tally.load <= load and waiting.tally.count <= count
  }
}

proof fn starts_with_each_group(candidates: [Candidate], start: [Tally], quota: Quota?) {
  require candidates.size == start.size
  require every g, candidate in candidates { candidate.group == g and candidate.tally == start[g] }
  require every tally in start { tally.load >= 0 and tally.count >= 0 }
  claim counts_after([], start) == start.map(tally => tally.count)
  claim is_queue_for(candidates, counts_after([], start), quota)
  claim stays_under(candidates, total_load(start), total_count(start))
}

proof fn one_has_room(counts: [Int], quota: Quota?, left: Int) {
  require counts.size >= 1, left > 0, has_places(quota, left, counts)
  claim any g in 0..counts.size { has_room(quota, counts[g]) }
}

proof fn counts_one_more(groups: [Int], start: [Tally], g: Int) {
  require 0 <= g < start.size

  spec counts = counts_after(groups, start)
  claim counts_after(groups + [g], start) == counts.with_item_at(g, counts[g] + 1)
}

proof fn requeues(
  rest: [Candidate],
  lightest: Candidate,
  heavier: Candidate,
  counts: [Int],
  old_quota: Quota?,
  quota: Quota?,
  left: Int,
) {
  require is_queue_for(rest + [lightest], counts, old_quota), 0 <= lightest.group < counts.size
  require has_places(old_quota, left, counts), admits(old_quota, quota, lightest.tally.count)
  require heavier.group == lightest.group, heavier.tally.count == lightest.tally.count + 1

  spec new_counts = counts.with_item_at(lightest.group, counts[lightest.group] + 1)
  claim is_queue_for(rest + [heavier], new_counts, quota)
  claim has_places(quota, left - 1, new_counts)
}
