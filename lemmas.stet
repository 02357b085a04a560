// The promises that compare two calls of `divide`. Those about one call are its own claims.

part of evenload

// Without equal counts, adding unpinned weightless items anywhere in a list moves no item that has
// a weight or a pin. It can move the unpinned weightless ones. An item that sticks to a group
// counts as pinned.
pub proof fn weightless_items_move_no_others(
  a: [Item],
  b: [Item],
  group_count: Int,
  method: Method,
) {
  spec (held_a, held_b) = (as_pinned(a, group_count), as_pinned(b, group_count))

  require with_weight_or_pin(held_a) == with_weight_or_pin(held_b)

  claim if divide(a, group_count, method) returns of_a
      and divide(b, group_count, method) returns of_b {
    groups_with_weight_or_pin(of_a, held_a) == groups_with_weight_or_pin(of_b, held_b)
  }

  if divide(a, group_count, method) returns _ and divide(b, group_count, method) returns _ {
    hands_on_as_pinned(a, group_count)
    hands_on_as_pinned(b, group_count)
    can_still_be_divided(held_a, a, group_count)
    can_still_be_divided(held_b, b, group_count)

    // The items with a weight or a pin are settled as a list of their own, and it's the same list.
    unmarked_weightless_move_none(held_a, held_b, group_count, method)
  }
}

// A division that's handed back as the last groups is returned again, by either method.
pub proof fn a_division_that_is_handed_back_stays(
  items: [Item],
  again: [Item],
  group_count: Int,
  method: Method,
  next_method: Method,
  equal_counts: Bool,
) {
  claim if divide(items, group_count, method, equal_counts) returns first
      and is_handed_back(again, items, first) {
    divide(again, group_count, next_method, equal_counts) returns second
      and is_repeated(second, first)
  }

  if divide(items, group_count, method, equal_counts) returns first
      and is_handed_back(again, items, first) {
    is_accepted_again(first, items, again, group_count, equal_counts)
    is_held_again(first, items, again, equal_counts)
    kept_promises_let_all_stay(
      first,
      pinned_where_stuck(items, first),
      as_pinned(again, group_count),
      equal_counts,
    )
    if divide(again, group_count, next_method, equal_counts) returns second {
      is_the_same_again(first, second, items, again)
    }
  }
}

// If the sticky items could be pinned to their last groups, the marks give the same division.
pub proof fn sticky_items_act_as_pinned_ones(
  items: [Item],
  pinned: [Item],
  group_count: Int,
  method: Method,
  equal_counts: Bool,
) {
  require pinned == as_pinned(items, group_count)
  claim if divide(pinned, group_count, method, equal_counts) returns division {
    divide(items, group_count, method, equal_counts) returns same and same == division
  }

  hands_on_the_held_items(items, group_count, method, equal_counts)
  hands_on_the_held_items(pinned, group_count, method, equal_counts)
  if divide(pinned, group_count, method, equal_counts) returns division {
    is_accepted_with_marks(division, pinned, items, group_count, equal_counts)
    if divide(items, group_count, method, equal_counts) returns same {
      all_stay_if_they_can(division, same, items, group_count, equal_counts)
    }
  }
}

// The mark changes nothing on an item that's pinned, that's new, or whose group is gone.
pub proof fn idle_marks_change_nothing(
  a: [Item],
  b: [Item],
  group_count: Int,
  method: Method,
  equal_counts: Bool,
) {
  require only_idle_marks_differ(a, b, group_count)
  claim if divide(a, group_count, method, equal_counts) returns division {
    divide(b, group_count, method, equal_counts) returns same and same == division
  }

  idle_marks_are_dropped(a, b, group_count)
  hands_on_the_held_items(a, group_count, method, equal_counts)
  hands_on_the_held_items(b, group_count, method, equal_counts)
  if divide(a, group_count, method, equal_counts) returns division {
    is_accepted_with_marks(division, a, b, group_count, equal_counts)
    if divide(b, group_count, method, equal_counts) returns same {
      prove pinned_where_stuck(a, division) == pinned_where_stuck(b, same)
    }
  }
}
