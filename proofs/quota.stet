// The arithmetic behind a quota.

part of quota

// If adding items can give these equal counts, then there's a quota.
pub proof fn equal_counts_need_a_quota(added: Int, start: [Tally], counts: [Int]) {
  require counts.size == start.size, start.size >= 1
  require every g, tally in start { 0 <= tally.count <= counts[g] }
  require counts.sum() == total_count(start) + added
  require are_within_one(counts)

  claim can_even_out(added, start)

  are_near_their_mean(counts)
}

proof fn are_near_their_mean(counts: [Int]) {
  require counts.size >= 1, every count in counts { count >= 0 }
  require are_within_one(counts)

  spec share = counts.sum() / counts.size
  claim every count in counts { count <= share + 1 }

  claim every at, count in counts { count >= share } by {
    sum_bounds(counts.without(at), other => other, count - 1, count + 1)
  }
}

proof fn places_below_share(start: [Tally], share: Int) {
  spec over = start.count(tally => tally.count > share)
  spec counts = start.map(tally => tally.count)

  require every tally in start { tally.count <= share + 1 }

  claim shortfall(share, counts) == share * start.size - total_count(start) + over
  claim counts.count(count => count <= share) == start.size - over
}

pub proof fn no_places_means_equal(quota: Quota, counts: [Int]) {
  require quota.has_places(0, counts)
  claim are_within_one(counts)
}

proof fn raises_the_share(share: Int, counts: [Int]) {
  claim shortfall(share + 1, counts)
    == shortfall(share, counts) + counts.count(count => count <= share)
  claim every count in counts { share + 1 - count <= shortfall(share + 1, counts) }
}

pub proof fn takes_a_place(share: Int, counts: [Int], g: Int) {
  require 0 <= g < counts.size

  spec after = counts.with_item_at(g, counts[g] + 1)
  claim shortfall(share, after) == shortfall(share, counts) - Int(counts[g] < share)
  claim after.count(count => count <= share)
    == counts.count(count => count <= share) - Int(counts[g] == share)
}

pub proof fn places_even_out(quota: Quota, left: Int, tallies: [Tally]) {
  require quota.has_places(left, tallies.map(tally => tally.count))
  require every tally in tallies { tally.count >= 0 }
  claim can_even_out(left, tallies)

  places_below_share(tallies, quota.share)
  over = tallies.count(tally => tally.count > quota.share)
  divides(total_count(tallies) + left, tallies.size, quota.share, over + quota.spare)
}

proof fn divides(total: Int, size: Int, share: Int, rest: Int) {
  require total >= 0, 0 <= rest < size, total == share * size + rest
  claim total / size == share and total % size == rest
}
