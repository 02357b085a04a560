// Divides weighted items among a fixed number of groups, so that the groups' loads come out even.

pub module

// What's promised, and then the work in the order that it's done.
part promises, lemmas
part request, sticky, crowding, steps, placing
part proofs/crowding
part proofs/evenload
part proofs/fewest
part proofs/homes
part proofs/lemmas
part proofs/weightless_last
part proofs/staying, proofs/sticky

import ./choice { counts_after, is_placeable, places_each }
import ./differencing
import ./equals
import ./greedy
import ./improve
import ./layout {
  Layout, Place, Placed, Tally, count_in, have_same_items, load_in, starts_with_renumbered,
  total_count, total_load, without_groups,
}
import ./proofs/sums
import ./quota {
  Quota, admissions, are_groups, can_even_out, counts_are_within_one, is_choice_of, refusals,
  times_named,
}
import ./rebalance
import ./weightless

pub data Item {
  weight: Int,       // Zero or more, in any unit.
  pin: Int? = none,  // The position of the group that this item has to be in.

  // The group that this item was in last time, which it prefers to stay in. An item without one is
  // new, and so is one whose group is gone.
  last_group: Int? = none,

  // Keeps an unpinned item in its last group, even if moving it would even out the loads. It only
  // leaves if that group is gone, or if equal counts leave no room for it.
  sticky: Bool = false,
}

// How the items are divided at first. Either way, moves and swaps then improve the result.
pub type Method =
  | greedy        // Puts each item in the lightest group so far, heaviest item first.
  | differencing  // Karmarkar-Karp. It takes longer, and usually starts from a smaller gap.

pub data Group {
  items: List<Int>,  // Positions in the list that was divided, in rising order.
  load: Int,         // The sum of those items' weights.
}

pub data Division {
  groups: List<Group>,
  group_of: List<Int>,  // For each item, the position of its group.

  // The heaviest group's load minus the lightest's.
  gap: Int,

  // The heaviest group's load minus an even share of the total, rounded up. No other division could
  // lighten the heaviest group by more than this.
  excess: Int,

  // The positions of the items that have a last group and are now in another, in rising order.
  moved: List<Int> = [],
}

// Why a request was refused. A case that holds a number names an item by its position.
pub type Problem =
  | no_groups
  | too_many_groups
  | negative_weight(Int)
  | pin_out_of_range(Int)
  | negative_last_group(Int)
  | total_too_large
  | pins_prevent_equal_counts

Problem is Shown {
  fn text(self) -> Text {
    match self {
      :no_groups => "there has to be at least one group"
      :too_many_groups => "there are over a million groups, and more groups than items"
      :negative_weight(item) => "item {item} has a negative weight"
      :pin_out_of_range(item) => "item {item} is pinned to a group that doesn't exist"
      :negative_last_group(item) => "item {item} has a negative last group"
      :total_too_large => "the weights add up to more than an Int can hold"
      :pins_prevent_equal_counts => "too many items are pinned together for the counts to be equal"
    }
  }
}

// Divides the items among `group_count` groups. The same request always gives the same division.
// With `equal_counts`, the groups' sizes differ by at most one, counting their pinned items.
// Items that have a last group start there, and few are moved.
//
// promises.stet defines the terms in these claims, and lemmas.stet has more that compare two calls.
pub fn divide(
  items: [Item],
  group_count: Int,
  method: Method = :differencing,
  equal_counts: Bool = false,
) -> Division fails Problem {
  claim never panics
  claim terminates

  // When it's refused, and why.
  claim if not is_well_formed(items, group_count) { fails }
  claim if is_well_formed(items, group_count) and not equal_counts { succeeds }
  claim if fails problem { is_first_problem(problem, items, group_count) }

  // Where the items are.
  claim if succeeds {
    result.groups.size == group_count and has_each_item_once(result, items)
  }

  claim if succeeds { lists_items_in_rising_order(result) }
  claim if succeeds { keeps_pins(result, items) }
  claim if succeeds and equal_counts { has_sizes_within_one(result) }
  claim if succeeds and not equal_counts {
    shares_out_weightless(result, as_pinned(items, group_count))
  }

  // Sticky items stay, unless equal counts have no room for them.
  claim if succeeds and not equal_counts { keeps_pins(result, as_pinned(items, group_count)) }
  claim if succeeds { sticky_items_only_leave_for_counts(result, items) }
  claim if succeeds and equal_counts { fewest_sticky_items_leave(result, items) }

  // How even the loads are.
  claim if succeeds {
    no_move_narrows(result, pinned_where_stuck(items, result), equal_counts)
  }

  claim if succeeds { no_swap_narrows(result, pinned_where_stuck(items, result)) }
  claim if succeeds {
    has_true_loads(result, items) and has_gap_for(result, items.sum(item => item.weight))
  }

  claim if succeeds {
    every rival: List<Int> {
      if is_assignment(rival, items, group_count) { gains_at_most_excess(rival, result, items) }
    }
  }

  // Which items leave their last groups.
  claim if succeeds { lists_what_moved(result, items) }
  claim if succeeds { none_makes_way_for_its_equal(result, items) }
  claim if succeeds and could_all_stay(as_pinned(items, group_count), group_count, equal_counts) {
    result.moved.is_empty()
  }

  // Which method runs. Differencing may use the greedy one too, to fill the places beside pins.
  claim if succeeds and method == :differencing { differencing.choose_groups called }
  claim if succeeds and method == :greedy { greedy.choose_groups called }
  claim if method == :greedy { differencing.choose_groups never called }

  total = checked_total(items, group_count)

  // Putting pins in place of the marks copies the list, which a request without marks is spared.
  has_marks = items.any(item => item.sticky)
  pinned = if has_marks { with_sticky_pinned(items, group_count, equal_counts)[..] } else { items }
  proof can_still_be_divided(pinned, items, group_count)

  division = divide_unmarked(pinned, total, group_count, method, equal_counts)
  proof holds_with_the_marks(division, pinned, items, group_count, equal_counts)
  proof if has_marks and equal_counts { no_rival_keeps_more(division, pinned, items) }
  division
}
