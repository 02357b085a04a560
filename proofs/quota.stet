// The arithmetic behind a quota.

part of quota

// If adding items can give these equal counts, then there's a quota.
pub proof fn equal_counts_need_a_quota(added: Int, start: [Tally], counts: [Int]) {
  require counts.size == start.size, start.size >= 1
  require every g, tally in start { 0 <= tally.count <= counts[g] }
  require counts.sum() == total_count(start) + added
  require are_within_one(counts)

  claim can_even_out(added, start)

  share = counts.sum() / counts.size
  are_near_their_mean(counts)
  leftovers_are_over(counts, share)
  fewer_are_over(start, counts, share)
}

proof fn are_near_their_mean(counts: [Int]) {
  require counts.size >= 1, every count in counts { count >= 0 }
  require are_within_one(counts)

  spec share = counts.sum() / counts.size
  claim every count in counts { count <= share + 1 } by {
    sum_bounds(counts, other => other, count - 1, count + 1)
  }

  claim every at, count in counts { count >= share } by {
    sum_bounds(counts.without(at), other => other, count - 1, count + 1)
    sum_without(counts, at, other => other)
  }
}

proof fn leftovers_are_over(counts: [Int], share: Int) {
  require every count in counts { share <= count <= share + 1 }
  claim counts.sum() == share * counts.size + counts.count(count => count > share)
}

proof fn fewer_are_over(start: [Tally], counts: [Int], share: Int) {
  require counts.size == start.size, every g, tally in start { tally.count <= counts[g] }
  claim start.count(tally => tally.count > share) <= counts.count(count => count > share)

  if start.size > 0 {
    fewer_are_over(start[..start.size - 1], counts[..start.size - 1], share)
  }
}

proof fn places_below_share(start: [Tally], share: Int) {
  spec over = start.count(tally => tally.count > share)
  spec counts = start.map(tally => tally.count)

  require every tally in start { tally.count <= share + 1 }

  claim counts.sum(count => max(share - count, 0)) == share * start.size - total_count(start) + over
  claim counts.count(count => count <= share) == start.size - over
}

pub proof fn some_group_has_room(quota: Quota, left: Int, counts: [Int]) {
  require quota.has_places(left, counts), left > 0
  claim any g in 0..counts.size { quota.has_room(counts[g]) }
}

pub proof fn no_places_means_equal(quota: Quota, counts: [Int]) {
  require quota.has_places(0, counts)
  claim are_within_one(counts)

  prove every count in counts { count >= quota.share }
}

pub proof fn takes_one_place(before: Quota, after: Quota, left: Int, counts: [Int], g: Int) {
  require 0 <= g < counts.size, before.has_places(left, counts), after.follows(before, counts[g])
  claim after.has_places(left - 1, counts.with_item_at(g, counts[g] + 1))
}

pub proof fn a_whole_mean_is_met(counts: [Int], mean: Int) {
  require are_within_one(counts), counts.sum() == mean * counts.size
  claim every at, count in counts { count == mean } by {
    sum_bounds(counts.without(at), other => other, count - 1, count + 1)
    sum_without(counts, at, other => other)
  }
}
