// What a method may take for granted, and what it promises. Each one is given the free items'
// weights and what the groups hold already, and chooses a group for each weight.

import ./layout { Tally, total_count, total_load }
import ./quota { are_within_one, can_even_out }

// Everything together fits in one group's tally, so nothing that a method adds up can overflow.
pub spec fn is_placeable(weights: [Int], start: [Tally], equal_counts: Bool) -> Bool {
  start.size >= 1
    and (every weight in weights { weight >= 0 })
    and (every tally in start { tally.load >= 0 and tally.count >= 0 })
    and total_load(start) + weights.sum() <= Int.max_value()
    and total_count(start) + weights.size <= Size.max_items()
    and (not equal_counts or can_even_out(weights.size, start))
}

pub spec fn places_each(groups: [Int], weights: [Int], start: [Tally]) -> Bool {
  groups.size == weights.size and every group in groups { 0 <= group < start.size }
}

// Each group's count, once an item has joined each of `groups`.
pub spec fn counts_after(groups: [Int], start: [Tally]) -> [Int] {
  range_list(0, start.size).map(g => (start.get(g)?.count else 0) + groups.count_of(g))
}

pub spec fn evens_out(groups: [Int], start: [Tally]) -> Bool {
  are_within_one(counts_after(groups, start))
}
