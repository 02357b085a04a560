// Why one merge keeps every item accounted for, and adds no slack.

part of differencing

spec fn can_meet(a: Partial, b: Partial, others: [Side], forest: Forest) -> Bool {
  is_grouping(a, forest)
    and is_grouping(b, forest)
    and (named_sides(a, forest.item_count()) == 0 or named_sides(b, forest.item_count()) == 0)
    and accounts_for(a.sides.items() + b.sides.items() + others, forest)
}

spec fn is_a_pair(side: Side, left: [Side], right: [Side]) -> Bool {
  any a in left {
    any b in right { side.tally.count == a.tally.count + b.tally.count }
  }
}

// The sides that are still to meet, once `done` pairs have.
spec fn unpaired(left: [Side], right: [Side], done: Int) -> [Side] {
  if 0 <= done <= left.size and left.size == right.size {
    left[done..] + right[..left.size - done]
  } else {
    []
  }
}

// `sides` are those that were kept, and one for each of the first `done` pairs.
spec fn has_paired(
  sides: [Side],
  kept: [Side],
  left: [Side],
  right: [Side],
  done: Int,
  item_count: Int,
) -> Bool {
  sides.size == kept.size + done
    and (every side in sides { kept.has(side) or is_a_pair(side, left, right) })
    and group_leaders(sides, item_count) + group_leaders(unpaired(left, right, done), item_count)
      == group_leaders(kept + left + right, item_count)
}

// Taking two partial groupings apart neither loses nor repeats a side. `merge` may have swapped
// them.
proof fn sides_are_shared_out(
  a: Partial,
  b: Partial,
  kept_a: [Side],
  kept_b: [Side],
  kept: [Side],
  from_a: [Side],
  from_b: [Side],
  others: [Side],
  forest: Forest,
) {
  require can_meet(a, b, others, forest) or can_meet(b, a, others, forest)
  require is_permutation(kept_a + from_a, a.sides.items()),
    is_permutation(kept_b + from_b, b.sides.items())
  require is_permutation(kept, kept_a + kept_b)
  claim accounts_for(kept + from_a + from_b + others, forest)
  claim group_leaders(from_a, forest.item_count()) == 0
    or group_leaders(from_b, forest.item_count()) == 0
  claim group_leaders(kept + from_a + from_b, forest.item_count())
    == named_sides(a, forest.item_count()) + named_sides(b, forest.item_count())

  prove group_leaders(kept_a + from_a, forest.item_count()) == named_sides(a, forest.item_count())
  prove group_leaders(kept_b + from_b, forest.item_count()) == named_sides(b, forest.item_count())

  if can_meet(a, b, others, forest) {
    reordering_is_accounted_for(
      kept + from_a + from_b + others,
      a.sides.items() + b.sides.items() + others,
      forest,
    )
  } else {
    reordering_is_accounted_for(
      kept + from_a + from_b + others,
      b.sides.items() + a.sides.items() + others,
      forest,
    )
  }
}

// Each side of the result has a count from `a` plus one from `b`, where an empty side counts 0.
proof fn slacks_add_up(
  a: Partial,
  b: Partial,
  merged: Partial,
  kept_a: [Side],
  kept_b: [Side],
  kept: [Side],
  from_a: [Side],
  from_b: [Side],
  group_count: Int,
) {
  require 1 <= a.sides.size <= group_count, 1 <= b.sides.size <= group_count
  require from_a.size == max(a.sides.size + b.sides.size - group_count, 0),
    from_b.size == from_a.size
  require is_permutation(kept_a + from_a, a.sides.items()),
    is_permutation(kept_b + from_b, b.sides.items())
  require is_permutation(kept, kept_a + kept_b), merged.sides.size == kept.size + from_a.size
  require every side in a.sides.items() + b.sides.items() { side.tally.count >= 0 }
  require every side in merged.sides.items() { kept.has(side) or is_a_pair(side, from_a, from_b) }
  claim slack(merged, group_count) <= slack(a, group_count) + slack(b, group_count)

  (low_a, low_b) = (floor_of(a, group_count), floor_of(b, group_count))
  (high_a, high_b) = (most(a.sides.items()), most(b.sides.items()))
  prove every side in kept_a + from_a { low_a <= side.tally.count <= high_a }
  prove every side in kept_b + from_b { low_b <= side.tally.count <= high_b }

  // A side is only kept as it is if the other has an empty one for it to meet.
  prove (kept_a.size == 0 or low_b == 0) and (kept_b.size == 0 or low_a == 0)
  prove every side in kept { low_a + low_b <= side.tally.count <= high_a + high_b }
}

proof fn next_pair(left: [Side], right: [Side], at: Int) {
  require 0 <= at < left.size, left.size == right.size
  claim is_permutation(
    unpaired(left, right, at + 1) + [left[at], right[left.size - 1 - at]],
    unpaired(left, right, at),
  )
}

proof fn the_next_pair_can_join(
  sides: [Side],
  left: [Side],
  right: [Side],
  at: Int,
  others: [Side],
  forest: Forest,
) {
  require 0 <= at < left.size, left.size == right.size
  require accounts_for(sides + unpaired(left, right, at) + others, forest)
  require group_leaders(left, forest.item_count()) == 0
    or group_leaders(right, forest.item_count()) == 0

  spec (a, b) = (left[at], right[left.size - 1 - at])
  claim accounts_for(sides + unpaired(left, right, at + 1) + others + [a, b], forest)
  claim min(a.leader, b.leader) < forest.item_count()

  reordering_is_accounted_for(
    sides + unpaired(left, right, at + 1) + others + [a, b],
    sides + unpaired(left, right, at) + others,
    forest,
  )
}

proof fn one_more_pair(
  after: [Side],
  before: [Side],
  joined: Side,
  kept: [Side],
  left: [Side],
  right: [Side],
  at: Int,
  item_count: Int,
) {
  require 0 <= at < left.size, left.size == right.size

  spec (a, b) = (left[at], right[left.size - 1 - at])

  require has_paired(before, kept, left, right, at, item_count),
    is_permutation(after, before + [joined])
  require min(a.leader, b.leader) < item_count, joined.leader == max(a.leader, b.leader)
  require joined.tally.count == a.tally.count + b.tally.count

  claim has_paired(after, kept, left, right, at + 1, item_count)

  next_pair(left, right, at)
  prove group_leaders(after, item_count) == group_leaders(before + [joined], item_count)
  prove group_leaders(unpaired(left, right, at + 1) + [a, b], item_count)
    == group_leaders(unpaired(left, right, at), item_count)
}

proof fn adding_is_accounted_for(
  after: [Side],
  before: [Side],
  joined: Side,
  waiting: [Side],
  others: [Side],
  forest: Forest,
) {
  require is_permutation(after, before + [joined]),
    accounts_for(before + waiting + others + [joined], forest)
  claim accounts_for(after + waiting + others, forest)

  reordering_is_accounted_for(
    after + waiting + others,
    before + waiting + others + [joined],
    forest,
  )
}

proof fn two_can_join(rest: [Side], a: Side, b: Side, forest: Forest) {
  require accounts_for(rest + [a, b], forest)
  claim forest.is_leader(a.leader) and forest.is_leader(b.leader) and a.leader != b.leader
  claim 0 <= a.tally.load and 0 <= b.tally.load and a.tally.load + b.tally.load <= Int.max_value()
  claim 0 <= a.tally.count
    and 0 <= b.tally.count
    and a.tally.count + b.tally.count <= Size.max_items()

  unfold accounts_for(rest + [a, b], forest)
  prove times_led(rest + [a, b], a.leader) == 1
}

proof fn a_join_is_accounted_for(
  rest: [Side],
  a: Side,
  b: Side,
  joined: Side,
  before: Forest,
  after: Forest,
) {
  require accounts_for(rest + [a, b], before)
  require joined.leader == max(a.leader, b.leader),
    after.has_joined(before, min(a.leader, b.leader), joined.leader)
  require joined.tally.load == a.tally.load + b.tally.load,
    joined.tally.count == a.tally.count + b.tally.count
  claim accounts_for(rest + [joined], after)

  unfold accounts_for(rest + [a, b], before)
  prove times_led(rest + [a, b], a.leader) == 1 and times_led(rest + [a, b], b.leader) == 1
  prove every side in rest { side.leader != a.leader and side.leader != b.leader }
  unfold accounts_for(rest + [joined], after)
}
