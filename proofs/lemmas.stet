// Which list `divide` hands on to `divide_unmarked`. The public lemmas follow from that, since a
// function gives the same answer to the same arguments. The prover has to read the body of `divide`
// for this, so keep that short and free of loops.

part of evenload

// This is why a mark does no more than a pin would.
proof fn hands_on_the_held_items(
  items: [Item],
  group_count: Int,
  method: Method,
  equal_counts: Bool,
) {
  claim if divide(items, group_count, method, equal_counts) returns division
      and not items.any(item => item.sticky) {
    items == pinned_where_stuck(items, division)
  }

  claim if divide(items, group_count, method, equal_counts) returns division
      and items.any(item => item.sticky)
      and with_sticky_pinned(items, group_count, equal_counts) returns pinned {
    pinned == pinned_where_stuck(items, division)
  }

  if divide(items, group_count, method, equal_counts) returns division {
    if not items.any(item => item.sticky) {
      nothing_to_pin(items, group_count, equal_counts)
      holds_with_the_marks(division, items, items, group_count, equal_counts)
    } else if with_sticky_pinned(items, group_count, equal_counts) returns pinned {
      can_still_be_divided(pinned, items, group_count)
      holds_with_the_marks(division, pinned, items, group_count, equal_counts)
    }
  }
}

// Without equal counts, every sticky item gets its pin.
proof fn hands_on_as_pinned(items: [Item], group_count: Int) {
  require can_be_divided(items, group_count)
  claim items.any(item => item.sticky) or items == as_pinned(items, group_count)
  claim if with_sticky_pinned(items, group_count, false) returns pinned {
    pinned == as_pinned(items, group_count)
  }
}

proof fn unmarked_weightless_move_none(a: [Item], b: [Item], group_count: Int, method: Method) {
  spec (total_a, total_b) = (a.sum(item => item.weight), b.sum(item => item.weight))

  require can_be_divided(a, group_count), can_be_divided(b, group_count)
  require with_weight_or_pin(a) == with_weight_or_pin(b)

  claim if divide_unmarked(a, total_a, group_count, method, false) returns of_a
      and divide_unmarked(b, total_b, group_count, method, false) returns of_b {
    groups_with_weight_or_pin(of_a, a) == groups_with_weight_or_pin(of_b, b)
  }
}
