// The arithmetic behind a quota.

part of quota

// If adding items can give these equal counts, then there's a quota.
pub proof fn equal_counts_need_a_quota(added: Int, start: [Tally], counts: [Int]) {
  require counts.size == start.size, start.size >= 1
  require every g, tally in start { 0 <= tally.count <= counts[g] }
  require counts.sum() == total_count(start) + added
  require are_within_one(counts)

  claim can_even_out(added, start)

  are_near_their_mean(counts)
}

proof fn are_near_their_mean(counts: [Int]) {
  require counts.size >= 1, every count in counts { count >= 0 }
  require are_within_one(counts)

  spec share = counts.sum() / counts.size
  claim every count in counts { count <= share + 1 }

  claim every at, count in counts { count >= share } by {
    sum_bounds(counts.without(at), other => other, count - 1, count + 1)
  }
}

proof fn places_below_share(start: [Tally], share: Int) {
  spec over = start.count(tally => tally.count > share)
  spec counts = start.map(tally => tally.count)

  require every tally in start { tally.count <= share + 1 }

  claim shortfall(share, counts) == share * start.size - total_count(start) + over
  claim counts.count(count => count <= share) == start.size - over
}

pub proof fn no_places_means_equal(quota: Quota, counts: [Int]) {
  require quota.has_places(0, counts)
  claim are_within_one(counts)
}

pub proof fn places_even_out(quota: Quota, left: Int, tallies: [Tally]) {
  require quota.has_places(left, tallies.map(tally => tally.count))
  require every tally in tallies { tally.count >= 0 }
  claim can_even_out(left, tallies)

  places_below_share(tallies, quota.share)
  over = tallies.count(tally => tally.count > quota.share)
  divides(total_count(tallies) + left, tallies.size, quota.share, over + quota.spare)
}

proof fn divides(total: Int, size: Int, share: Int, rest: Int) {
  require total >= 0, 0 <= rest < size, total == share * size + rest
  claim total / size == share and total % size == rest
}

proof fn named_add_up(groups: [Int?], group_count: Int) {
  require are_groups(groups, group_count)
  claim range_list(0, group_count).sum(g => times_named(groups, g))
    == groups.size - refusals(groups)

  named = groups.filter(group => group is not none)

  sums.subtotals_add_up(
    named,
    group_count,
    group => group else 0,
    _ => 1,
    g => times_named(groups, g),
  )
}

pub proof fn admissions_add_up(admitted: [Int?], counts: [Int], start: [Int]) {
  require are_groups(admitted, counts.size), counts.size == start.size
  require every g, count in counts { count == start[g] + times_named(admitted, g) }
  claim counts.sum() == start.sum() + admissions(admitted)

  named_add_up(admitted, counts.size)
}

// No item was admitted in both rounds.
proof fn rounds_add_up(admitted: [Int?], first: [Int?], second: [Int?]) {
  require first.size == admitted.size, second.size == admitted.size
  require every at, group in admitted {
    if first[at] is none { group == second[at] } else { group == first[at] and second[at] is none }
  }

  claim admissions(admitted) == admissions(first) + admissions(second)
  claim every g: Int {
    times_named(admitted, g) == times_named(first, g) + times_named(second, g)
  }

  if admitted.size > 0 {
    last = admitted.size - 1
    rounds_add_up(admitted[..last], first[..last], second[..last])
  }
}

// If the places that are left could go to the groups like this, the quota has room for one at `g`.
pub proof fn has_room_on_the_way(quota: Quota, counts: [Int], more: [Int], g: Int) {
  require more.size == counts.size, quota.is_for(more.sum(), counts)
  require 0 <= g < counts.size, more[g] >= 1, every extra in more { extra >= 0 }
  require every h, count in counts { counts[g] + more[g] <= count + more[h] + 1 }
  claim quota.has_room(counts[g])
}

proof fn even_wishes_are_met(
  quota: Quota,
  admitted: [Int?],
  wanted: [Int?],
  counts: [Int],
  start: [Int],
) {
  require are_even(wanted, start), has_admitted(admitted, wanted, counts, start, quota.share)
  require quota.is_for(refusals(admitted), counts),
    quota.only_refused_if_full(admitted, wanted, counts)
  claim admitted == wanted

  more = range_list(0, counts.size).map(g => times_named(wanted, g) - times_named(admitted, g))
  named_add_up(wanted, counts.size)
  named_add_up(admitted, counts.size)
  prove every at, group in admitted { group is not none } by {
    if group is none and wanted[at] is some(g) { has_room_on_the_way(quota, counts, more, g) }
  }
}

// Groups of these equal `sizes` can't hold more than `counts` in all, if only the groups that the
// quota has filled could do with more.
pub proof fn full_groups_hold_the_most(quota: Quota, counts: [Int], sizes: [Int], held: [Int]) {
  require sizes.size == counts.size, held.size == counts.size, are_within_one(sizes)
  require quota.has_places(sizes.sum() - counts.sum(), counts)
  require every g, count in counts {
    held[g] <= sizes[g] and (held[g] <= count or not quota.has_room(count))
  }

  claim held.sum() <= counts.sum()

  filled = counts.map(count => max(count, quota.share))
  prove filled.sum() == counts.sum() + shortfall(quota.share, counts)
  prove every size in sizes { quota.share <= size <= quota.share + 1 }
  if quota.spare > 0 {
    prove every g, count in counts { held[g] <= count }
  } else {
    prove every g, count in counts { held[g] + filled[g] <= count + sizes[g] }
  }
}
