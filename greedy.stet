// The greedy method: each item in turn goes to the group that's lightest so far.

import ./layout { Tally }

data Candidate { tally: Tally, group: Int }

Candidate is Ordered

// Returns a group for each weight. The weights come heaviest first, and `start` is what each group
// holds already.
pub fn choose_groups(weights: [Int], start: [Tally]) -> List<Int> {
  candidates = List.filled_by(start.size, group => Candidate { tally: start[group], group })
  var queue = Heap.of(candidates, is_lighter), groups = List<Int>()
  for weight in weights {
    lightest = queue.pop(is_lighter) else panic("there is at least one group")
    groups.push(lightest.group)
    queue.push(Candidate { ..lightest, tally: lightest.tally.with_item(weight) }, is_lighter)
  }

  groups
}

fn is_lighter(a: Candidate, b: Candidate) -> Bool { a < b }
