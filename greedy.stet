// The greedy method: each item in turn goes to the group that's lightest so far.

part proofs/greedy

import ./choice { counts_after, evens_out, is_placeable, places_each }
import ./layout { Tally, total_count, total_load }
import ./quota { Quota, no_places_means_equal }

data Candidate { tally: Tally, group: Int }

Candidate is Ordered

// Returns a group for each weight. The weights come heaviest first, and `start` is what each group
// holds already. With `equal_counts`, there have to be enough weights to even out the counts.
pub fn choose_groups(weights: [Int], start: [Tally], equal_counts: Bool) -> List<Int> {
  proved require is_placeable(weights, start, equal_counts)
  claim places_each(result, weights, start)
  claim if equal_counts { evens_out(result, start) }
  claim never panics

  var quota: Quota? = none
  if equal_counts {
    quota = Quota.for_adding(weights.size, start) else panic("the counts can be evened out")
  }

  candidates = List.filled_by(start.size, group => Candidate { tally: start[group], group })
  proof starts_with_each_group(candidates, start, quota)
  var queue = Heap.of(candidates, is_lighter), groups = List<Int>()
  for at, weight in weights {
    invariant places_each(groups, weights[..at], start) and (quota is not none) == equal_counts

    // The quota has exactly one place for each weight that's left.
    invariant has_places(quota, weights.size - at, counts_after(groups, start))

    // Every group that has room is in the queue, so there's one to take while places are left.
    invariant is_queue_for(queue.items(), counts_after(groups, start), quota)
    invariant stays_under(
      queue.items(),
      total_load(start) + weights[..at].sum(),
      total_count(start) + at,
    )

    spec (counts, old_quota) = (counts_after(groups, start), quota)
    proof one_has_room(counts, quota, weights.size - at)
    lightest = pop_lightest_with_room(edit queue, edit quota, proof_only(counts))
    heavier = Candidate { ..lightest, tally: lightest.tally.with_item(weight) }
    proof requeues(queue.items(), lightest, heavier, counts, old_quota, quota, weights.size - at)
    proof counts_one_more(groups, start, lightest.group)
    groups.push(lightest.group)
    queue.push(heavier, is_lighter)
  }

  proof if quota is some(limit) { no_places_means_equal(limit, counts_after(groups, start)) }
  groups
}

// A group that turns out to be full leaves the queue for good.
fn pop_lightest_with_room(
  edit queue: Heap<Candidate>,
  edit quota: Quota?,
  counts: ProofOnly<List<Int>>,
) -> Candidate {
  proved require is_queue_for(queue.items(), counts, quota)
  proved require any g in 0..counts.size { has_room(quota, counts[g]) }
  claim is_queue_for(queue.items() + [result], counts, old quota)
  claim every waiting in queue.items() + [result] { (old queue).items().has(waiting) }
  claim admits(old quota, quota, result.tally.count)
  claim never panics
  claim terminates

  loop {
    invariant quota == old quota and is_queue_for(queue.items(), counts, quota)
    invariant every waiting in queue.items() { (old queue).items().has(waiting) }
    decreases queue.size

    lightest = queue.pop(is_lighter) else panic("there is room for every item")
    edit limit = quota else return lightest
    if limit.admit(lightest.tally.count) { return lightest }
  }
}

fn is_lighter(a: Candidate, b: Candidate) -> Bool { a < b }
