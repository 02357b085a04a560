// How many items each group may hold when head counts have to be equal.

part proofs/quota

import ./layout { Tally, total_count }
import ./proofs/sums

// Every group gets `share` items, and `spare` more groups may still go one over that.
pub type Quota { pub readonly share: Int, pub readonly spare: Int }
  claim @spare >= 0 and @share <= Size.max_items()

// Whether no group is more than one over an even share, and no more are over it than have to be.
pub spec fn can_even_out(added: Int, start: [Tally]) -> Bool {
  total = total_count(start) + added
  start.size >= 1
    and (every tally in start { tally.count <= total / start.size + 1 })
    and start.count(tally => tally.count > total / start.size) <= total % start.size
}

pub spec fn Quota.has_room(self, count: Int) -> Bool {
  count < @share or (count == @share and @spare > 0)
}

// How many items it would take to bring every group up to `share`.
pub spec fn shortfall(share: Int, counts: [Int]) -> Int {
  counts.sum(count => max(share - count, 0))
}

pub spec fn Quota.places(self, counts: [Int]) -> Int { shortfall(@share, counts) + @spare }

// Whether groups with these counts have exactly `left` places under the quota, and that's too few
// for a larger share.
pub spec fn Quota.is_for(self, left: Int, counts: [Int]) -> Bool {
  0 <= @spare < counts.count(count => count <= @share) and @places(counts) == left
}

// The same, and no group is over the quota.
pub spec fn Quota.has_places(self, left: Int, counts: [Int]) -> Bool {
  (every count in counts { count <= @share + 1 }) and @is_for(left, counts)
}

// Returns the quota for adding `added` items to groups that hold `start`, or none if they're too
// uneven for their counts to end up within one of each other.
pub fn Quota.for_adding(added: Int, start: [Tally]) -> Quota? {
  proved require start.size >= 1 and every tally in start { tally.count >= 0 }
  proved require added >= 0 and total_count(start) + added <= Size.max_items()
  claim (result is not none) == can_even_out(added, start)
  claim if result is some(quota) { quota.has_places(added, start.map(tally => tally.count)) }
  claim never panics

  total = start.sum(tally => tally.count) + added
  share = total / start.size
  spare = total % start.size - start.count(tally => tally.count > share)
  if spare < 0 or start.any(tally => tally.count - 1 > share) { return none }
  Quota { share, spare }
}

// Returns the quota for sharing out `added` items, each to a group that has the fewest. A group
// that's over the quota already gets none.
pub fn Quota.for_sharing_out(added: Int, counts: [Int]) -> Quota {
  proved require counts.size >= 1 and added >= 0
  proved require every count in counts { 0 <= count <= Size.max_items() - added }
  claim result.is_for(added, counts)
  claim never panics
  claim terminates

  var share = 0, spare = added
  loop {
    invariant spare >= 0 and shortfall(share, counts) + spare == added
    decreases counts[0] + added - share

    open = counts.count(count => count <= share)
    if open > spare { return Quota { share, spare } }
    share += 1
    spare -= open
  }
}

// Whether this is what's left of `before` once it has admitted an item to a group of `count`.
pub spec fn Quota.follows(self, before: Quota, count: Int) -> Bool {
  before.has_room(count)
    and @share == before.share
    and @spare == before.spare - Int(count == before.share)
}

// Gives one more place to a group of `count` items, or returns false if that group is full. A group
// that's full stays full.
pub fn Quota.admit(edit self, count: Int) -> Bool {
  if count < @share { return true }
  if count > @share or @spare == 0 { return false }
  @spare -= 1
  true
}

pub spec fn are_groups(wanted: [Int?], group_count: Int) -> Bool {
  every wish in wanted {
    if wish is some(group) { 0 <= group < group_count }
  }
}

pub spec fn times_named(groups: [Int?], g: Int) -> Int { groups.count(group => group == g) }

pub spec fn refusals(admitted: [Int?]) -> Int { admitted.count(group => group is none) }

pub spec fn admissions(admitted: [Int?]) -> Int { admitted.size - refusals(admitted) }

// Each entry is as it is in `wanted`, or has been dropped.
pub spec fn is_choice_of(chosen: [Int?], wanted: [Int?]) -> Bool {
  chosen.size == wanted.size and every at, group in chosen { group is none or group == wanted[at] }
}

// Every item wants a group, and if they all got it, none of those would have two more than another.
pub spec fn are_even(wanted: [Int?], start: [Int]) -> Bool {
  every wish in wanted {
    wish is some(group) and 0 <= group < start.size and every g, count in start {
      start[group] + times_named(wanted, group) <= count + times_named(wanted, g) + 1
    }
  }
}

// Each item got the group that it wanted or none, and took no group more than one over the share.
pub spec fn has_admitted(
  admitted: [Int?],
  wanted: [Int?],
  counts: [Int],
  start: [Int],
  share: Int,
) -> Bool {
  is_choice_of(admitted, wanted) and counts.size == start.size and every g, count in counts {
    count == start[g] + times_named(admitted, g) and (count == start[g] or count <= share + 1)
  }
}

pub spec fn Quota.only_refused_if_full(
  self,
  admitted: [Int?],
  wanted: [Int?],
  counts: [Int],
) -> Bool {
  every at, wish in wanted {
    if wish is some(group) and admitted[at] is none { not @has_room(counts[group]) }
  }
}

// Goes down a list of items, each of which may want a group, and admits each that there's room for.
// Returns the groups that they were admitted to. `counts` is kept up to date with them.
pub fn Quota.admit_each(edit self, wanted: [Int?], edit counts: List<Int>) -> List<Int?> {
  spec places = (old self).places(old counts)

  proved require @is_for(places, counts) and are_groups(wanted, counts.size)
  claim @share == old @share and has_admitted(result, wanted, counts, old counts, @share)
  claim @is_for(places - admissions(result), counts)
    and @only_refused_if_full(result, wanted, counts)
  claim if places == wanted.size and are_even(wanted, old counts) { result == wanted }
  claim never panics

  var admitted = List<Int?>()
  admitted.reserve(wanted.size)
  for at, wish in wanted {
    invariant has_admitted(admitted, wanted[..at], counts, old counts, @share)
    invariant @is_for(places - admissions(admitted), counts)

    // A group that turned an item away is still full.
    invariant @only_refused_if_full(admitted, wanted[..at], counts)

    if wish is some(group) and @admit(counts[group]) {
      counts[group] += 1
      admitted.push(group)
    } else {
      admitted.push(none)
    }
  }

  proof if places == wanted.size and are_even(wanted, old counts) {
    even_wishes_are_met(self, admitted, wanted, counts, old counts)
  }

  admitted
}

// Like `admit_each`, except that the items that have an entry in `preferred` ask before the others.
pub fn Quota.admit_preferring(
  edit self,
  preferred: [Int?],
  wanted: [Int?],
  edit counts: List<Int>,
) -> List<Int?> {
  spec places = (old self).places(old counts)

  proved require @is_for(places, counts) and are_groups(wanted, counts.size)
  proved require is_choice_of(preferred, wanted)
  claim @share == old @share and has_admitted(result, wanted, counts, old counts, @share)
  claim @is_for(places - admissions(result), counts)
    and @only_refused_if_full(result, wanted, counts)
  claim never panics

  first = @admit_each(preferred, edit counts)
  waiting = List.filled_by(wanted.size, at => if first[at] is none { wanted[at] } else { none })
  second = @admit_each(waiting, edit counts)
  admitted =
    List.filled_by(wanted.size, at => if first[at] is none { second[at] } else { first[at] })
  proof rounds_add_up(admitted, first, second)
  admitted
}

pub spec fn are_within_one(counts: [Int]) -> Bool {
  every a in counts {
    every b in counts { a <= b + 1 }
  }
}

pub spec fn counts_are_within_one(tallies: [Tally]) -> Bool {
  every a in tallies {
    every b in tallies { a.count <= b.count + 1 }
  }
}
