// The greedy method: each item in turn goes to the group that's lightest so far.

import ./layout { Tally }
import ./quota { Quota }

data Candidate { tally: Tally, group: Int }

Candidate is Ordered

// Returns a group for each weight. The weights come heaviest first, and `start` is what each group
// holds already. With `equal_counts`, there have to be enough weights to even out the counts.
pub fn choose_groups(weights: [Int], start: [Tally], equal_counts: Bool) -> List<Int> {
  var quota: Quota? = none
  if equal_counts {
    quota = Quota.for_adding(weights.size, start) else panic("the counts can be evened out")
  }

  candidates = List.filled_by(start.size, group => Candidate { tally: start[group], group })
  var queue = Heap.of(candidates, is_lighter), groups = List<Int>()
  for weight in weights {
    lightest = pop_lightest_with_room(edit queue, edit quota)
    groups.push(lightest.group)
    queue.push(Candidate { ..lightest, tally: lightest.tally.with_item(weight) }, is_lighter)
  }

  groups
}

// A group that turns out to be full leaves the queue for good.
fn pop_lightest_with_room(edit queue: Heap<Candidate>, edit quota: Quota?) -> Candidate {
  loop {
    lightest = queue.pop(is_lighter) else panic("there is room for every item")
    edit limit = quota else return lightest
    if limit.admit(lightest.tally.count) { return lightest }
  }
}

fn is_lighter(a: Candidate, b: Candidate) -> Bool { a < b }
