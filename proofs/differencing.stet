// Why differencing gives every item a group, and keeps equal counts equal.

part of differencing

// There's a quota for the fillers alone: either they're all of the items, or they fill each group
// to the count of the fullest.
proof fn fillers_even_out(weights: [Int], start: [Tally], fullest: Int) {
  require is_placeable(weights, start, true), every tally in start { tally.count <= fullest }

  require any tally in start { tally.count == fullest }

  spec vacancies = fullest * start.size - total_count(start)
  claim is_placeable(weights[max(weights.size - vacancies, 0)..], start, true)
  claim 0 <= vacancies <= weights.size + start.size
}

spec fn is_level(tallies: [Tally]) -> Bool {
  every tally in tallies { tally.count == tallies[0].count }
}

spec fn has_added(tallies: [Tally], groups: [Int], weights: [Int], start: [Tally]) -> Bool {
  tallies.size == start.size
    and (every g, tally in tallies {
      tally.load >= 0 and tally.count == start[g].count + groups.count_of(g)
    })
    and total_load(tallies) == total_load(start) + weights.sum()
    and total_count(tallies) == total_count(start) + groups.size
}

// Counts that are within one of each other, and whose mean is a whole number, are all the same.
proof fn fillers_level(groups: [Int], start: [Tally], filled: [Tally], fullest: Int) {
  require start.size >= 1, filled.size == start.size, evens_out(groups, start)
  require every g, tally in filled { tally.count == start[g].count + groups.count_of(g) }
  require total_count(filled) == fullest * start.size
  claim is_level(filled)
}

proof fn counts_carry_over(later: [Int], earlier: [Int], start: [Tally], filled: [Tally]) {
  require filled.size == start.size
  require every g, tally in filled { tally.count == start[g].count + earlier.count_of(g) }
  claim counts_after(later + earlier, start) == counts_after(later, filled)
}

spec fn partials_in(queue: [Waiting]) -> [Partial] { queue.map(waiting => waiting.partial) }

spec fn all_sides(partials: [Partial]) -> [Side] {
  partials.flat_map(partial => partial.sides.items())
}

spec fn times_led(sides: [Side], node: Int) -> Int { sides.count(side => side.leader == node) }

spec fn load_of(sides: [Side]) -> Int { sides.sum(side => side.tally.load) }

// Each of the forest's leaders leads exactly one of the sides, whose count is the true one.
spec fn accounts_for(sides: [Side], forest: Forest) -> Bool {
  opaque
  (every side in sides {
    forest.is_leader(side.leader)
      and side.tally.count == forest.count_under(side.leader)
      and side.tally.count >= 0
      and side.tally.load >= 0
  })
    and (every node in 0..forest.node_count() {
      times_led(sides, node) == Int(forest.is_leader(node))
    })
    and load_of(sides) <= Int.max_value()
    and sides.sum(side => side.tally.count) <= Size.max_items()
}

spec fn group_leaders(sides: [Side], item_count: Int) -> Int {
  sides.count(side => side.leader >= item_count)
}

spec fn named_sides(partial: Partial, item_count: Int) -> Int {
  group_leaders(partial.sides.items(), item_count)
}

// It has no more sides than there are groups, and names either all of the groups or none.
spec fn is_grouping(partial: Partial, forest: Forest) -> Bool {
  1 <= partial.sides.size <= forest.start.size
    and partial.heaviest_load >= 0
    and (named_sides(partial, forest.item_count()) == 0
      or named_sides(partial, forest.item_count()) == forest.start.size)
}

// What holds between one merge and the next. Just one of the partial groupings names the groups.
spec fn can_merge(partials: [Partial], forest: Forest) -> Bool {
  partials.size >= 1
    and (every partial in partials {
      is_grouping(partial, forest) and every side in partial.sides.items() { side.tally.load >= 0 }
    })
    and partials.sum(partial => named_sides(partial, forest.item_count())) == forest.start.size
    and accounts_for(all_sides(partials), forest)
}

spec fn can_meet(a: Partial, b: Partial, others: [Side], forest: Forest) -> Bool {
  is_grouping(a, forest)
    and is_grouping(b, forest)
    and (named_sides(a, forest.item_count()) == 0 or named_sides(b, forest.item_count()) == 0)
    and accounts_for(a.sides.items() + b.sides.items() + others, forest)
}

// Every item has met a group, and no group has over `slack` more items than another.
spec fn is_finished(forest: Forest, most_slack: Int) -> Bool {
  (every item in 0..forest.item_count() { not forest.is_leader(item) })
    and every a in forest.item_count()..forest.node_count() {
      every b in forest.item_count()..forest.node_count() {
        forest.count_under(a) <= forest.count_under(b) + most_slack
      }
    }
}

spec fn most(sides: [Side]) -> Int {
  claim result >= 0 and every side in sides { side.tally.count <= result }
  claim result == 0 or any side in sides { side.tally.count == result }

  if sides.size == 0 {
    0
  } else {
    max(most(sides[..sides.size - 1]), sides[sides.size - 1].tally.count)
  }
}

spec fn fewest(sides: [Side]) -> Int {
  claim every side in sides { side.tally.count >= result }
  claim sides.size == 0 or any side in sides { side.tally.count == result }

  if sides.size == 0 { return 0 }
  last = sides[sides.size - 1].tally.count
  if sides.size == 1 { last } else { min(fewest(sides[..sides.size - 1]), last) }
}

// The count of its emptiest side, which is 0 if some aren't stored.
spec fn floor_of(partial: Partial, group_count: Int) -> Int {
  if partial.sides.size < group_count { 0 } else { fewest(partial.sides.items()) }
}

// How many more items its fullest side has than its emptiest. A merge has at most the slack of its
// two parts together. With equal counts only a short last row has any, so the result has at most 1.
spec fn slack(partial: Partial, group_count: Int) -> Int {
  most(partial.sides.items()) - floor_of(partial, group_count)
}

spec fn total_slack(partials: [Partial], group_count: Int) -> Int {
  partials.sum(partial => slack(partial, group_count))
}

spec fn is_made_of(partial: Partial, tallies: [Tally], first_node: Int) -> Bool {
  sides = partial.sides.items()
  sides.size == tallies.size
    and partial.heaviest_load >= 0
    and (every side in sides { tallies.get(side.leader - first_node) == side.tally })
    and (every node: Int {
      times_led(sides, node) == Int(first_node <= node < first_node + tallies.size)
    })
    and load_of(sides) == total_load(tallies)
    and sides.sum(side => side.tally.count) == total_count(tallies)
}

// Each weight is alone on one side of one row.
spec fn are_rows(rows: [Partial], weights: [Int], row_size: Int) -> Bool {
  sides = all_sides(rows)
  (every row in rows {
    1 <= row.sides.size <= row_size
      and row.heaviest_load >= 0
      and every side in row.sides.items() { is_single(side, weights.size) }
  })
    and (every node: Int { times_led(sides, node) == Int(0 <= node < weights.size) })
    and load_of(sides) == weights.sum()
    and sides.sum(side => side.tally.count) == weights.size
    and total_slack(rows, row_size) <= 1
}

spec fn is_single(side: Side, item_count: Int) -> Bool {
  0 <= side.leader < item_count and side.tally.count == 1 and side.tally.load >= 0
}

proof fn one_more_row(
  rows: [Partial],
  row: Partial,
  tallies: [Tally],
  weights: [Int],
  first: Int,
  row_size: Int,
) {
  require first >= 0, 1 <= tallies.size <= row_size, first + tallies.size <= weights.size
  require every at, tally in tallies {
    tally.count == 1 and tally.load == weights[first + at] and tally.load >= 0
  }

  require are_rows(rows, weights[..first], row_size), total_slack(rows, row_size) == 0
  require is_made_of(row, tallies, first)
  claim are_rows(rows + [row], weights[..first + tallies.size], row_size)
  claim tallies.size < row_size or total_slack(rows + [row], row_size) == 0

  prove every side in row.sides.items() { is_single(side, first + tallies.size) }
  prove slack(row, row_size) == Int(tallies.size < row_size) by {
    prove row.sides.items()[0].tally.count == 1
  }

  prove all_sides(rows + [row]) == all_sides(rows) + row.sides.items()
  prove tallies.map(tally => tally.load) == weights[first..first + tallies.size]
  prove total_count(tallies) == tallies.size
}

proof fn ready_to_merge(
  rows: [Partial],
  named: Partial,
  weights: [Int],
  row_size: Int,
  forest: Forest,
) {
  spec start = forest.start

  require is_placeable(weights, start, false), 1 <= row_size <= start.size
  require are_rows(rows, weights, row_size), is_made_of(named, start, weights.size)
  require forest.is_fresh(weights.size)

  claim can_merge(rows + [named], forest)
  claim if row_size == start.size and is_level(start) {
    total_slack(rows + [named], start.size) <= 1
  }

  prove every side in all_sides(rows) { is_single(side, weights.size) }
  prove every row in rows { named_sides(row, forest.item_count()) == 0 }
  prove named_sides(named, forest.item_count()) == start.size
  prove accounts_for(all_sides(rows) + named.sides.items(), forest)

  prove if is_level(start) { slack(named, start.size) == 0 }
}

proof fn reordering_is_accounted_for(a: [Side], b: [Side], forest: Forest) {
  require is_permutation(a, b), accounts_for(b, forest)
  claim accounts_for(a, forest)
}

proof fn copies_add_up(partials: [Partial], side: Side) {
  claim all_sides(partials).count_of(side)
    == partials.sum(partial => partial.sides.items().count_of(side))
}

proof fn order_is_ignored(a: [Partial], b: [Partial], forest: Forest) {
  require is_permutation(a, b), can_merge(b, forest)
  claim can_merge(a, forest)
  claim total_slack(a, forest.start.size) == total_slack(b, forest.start.size)

  prove every side: Side { all_sides(a).count_of(side) == all_sides(b).count_of(side) } by {
    copies_add_up(a, side)
  }

  reordering_is_accounted_for(all_sides(a), all_sides(b), forest)
}

proof fn any_two_can_merge(
  queue: [Waiting],
  first: Waiting,
  second: Waiting,
  left: [Waiting],
  forest: Forest,
) {
  spec (before, a, b, rest) = (partials_in(queue), first.partial, second.partial, partials_in(left))
  spec group_count = forest.start.size

  require can_merge(before, forest), is_permutation([first, second] + left, queue)

  claim can_meet(a, b, all_sides(rest), forest)
  claim every partial in rest { is_grouping(partial, forest) }
  claim rest.sum(partial => named_sides(partial, forest.item_count()))
      + named_sides(a, forest.item_count())
      + named_sides(b, forest.item_count())
    == group_count
  claim total_slack(rest, group_count) + slack(a, group_count) + slack(b, group_count)
    == total_slack(before, group_count)

  permutation_map([first, second] + left, queue, waiting => waiting.partial)
  order_is_ignored([a, b] + rest, before, forest)
  prove all_sides([a, b] + rest) == a.sides.items() + b.sides.items() + all_sides(rest)
}

proof fn goes_back(queue: [Waiting], pushed: Waiting, left: [Waiting], forest: Forest) {
  spec (after, merged, rest) = (partials_in(queue), pushed.partial, partials_in(left))
  spec group_count = forest.start.size

  require is_permutation(queue, left + [pushed]), is_grouping(merged, forest)
  require every partial in rest { is_grouping(partial, forest) }
  require rest.sum(partial => named_sides(partial, forest.item_count()))
      + named_sides(merged, forest.item_count())
    == group_count
  require accounts_for(merged.sides.items() + all_sides(rest), forest)

  claim can_merge(after, forest)
  claim total_slack(after, group_count)
    == total_slack(rest, group_count) + slack(merged, group_count)

  permutation_map(queue, [pushed] + left, waiting => waiting.partial)
  prove identical(partials_in([pushed] + left), [merged] + rest)
  prove all_sides([merged] + rest) == merged.sides.items() + all_sides(rest)
  unfold accounts_for(all_sides([merged] + rest), forest)
  order_is_ignored(after, [merged] + rest, forest)
}

proof fn the_last_has_every_item(partials: [Partial], forest: Forest) {
  require partials.size == 1, can_merge(partials, forest)
  claim is_finished(forest, total_slack(partials, forest.start.size))

  sides = partials[0].sides.items()
  prove all_sides(partials) == sides
  prove every side in sides { side.leader >= forest.item_count() }
  prove every node in forest.item_count()..forest.node_count() {
    fewest(sides) <= forest.count_under(node) <= most(sides)
  } by {
    prove times_led(sides, node) == 1
  }
}

spec fn is_a_pair(side: Side, left: [Side], right: [Side]) -> Bool {
  any a in left {
    any b in right { side.tally.count == a.tally.count + b.tally.count }
  }
}

proof fn sides_are_shared_out(
  a: Partial,
  b: Partial,
  kept_a: [Side],
  kept_b: [Side],
  kept: [Side],
  from_a: [Side],
  from_b: [Side],
  others: [Side],
  forest: Forest,
) {
  require can_meet(a, b, others, forest) or can_meet(b, a, others, forest)
  require is_permutation(kept_a + from_a, a.sides.items()),
    is_permutation(kept_b + from_b, b.sides.items())
  require is_permutation(kept, kept_a + kept_b)
  claim accounts_for(kept + from_a + from_b + others, forest)
  claim group_leaders(from_a, forest.item_count()) == 0
    or group_leaders(from_b, forest.item_count()) == 0
  claim group_leaders(kept + from_a + from_b, forest.item_count())
    == named_sides(a, forest.item_count()) + named_sides(b, forest.item_count())

  prove group_leaders(kept_a + from_a, forest.item_count()) == named_sides(a, forest.item_count())
  prove group_leaders(kept_b + from_b, forest.item_count()) == named_sides(b, forest.item_count())

  if can_meet(a, b, others, forest) {
    reordering_is_accounted_for(
      kept + from_a + from_b + others,
      a.sides.items() + b.sides.items() + others,
      forest,
    )
  } else {
    reordering_is_accounted_for(
      kept + from_a + from_b + others,
      b.sides.items() + a.sides.items() + others,
      forest,
    )
  }
}

proof fn slacks_add_up(
  a: Partial,
  b: Partial,
  merged: Partial,
  kept_a: [Side],
  kept_b: [Side],
  kept: [Side],
  from_a: [Side],
  from_b: [Side],
  group_count: Int,
) {
  require 1 <= a.sides.size <= group_count, 1 <= b.sides.size <= group_count
  require from_a.size == max(a.sides.size + b.sides.size - group_count, 0),
    from_b.size == from_a.size
  require is_permutation(kept_a + from_a, a.sides.items()),
    is_permutation(kept_b + from_b, b.sides.items())
  require is_permutation(kept, kept_a + kept_b), merged.sides.size == kept.size + from_a.size
  require every side in a.sides.items() + b.sides.items() { side.tally.count >= 0 }
  require every side in merged.sides.items() { kept.has(side) or is_a_pair(side, from_a, from_b) }
  claim slack(merged, group_count) <= slack(a, group_count) + slack(b, group_count)

  (low_a, low_b) = (floor_of(a, group_count), floor_of(b, group_count))
  (high_a, high_b) = (most(a.sides.items()), most(b.sides.items()))
  prove every side in kept_a + from_a { low_a <= side.tally.count <= high_a }
  prove every side in kept_b + from_b { low_b <= side.tally.count <= high_b }

  // A side is only kept as it is if the other has an empty one for it to meet.
  prove (kept_a.size == 0 or low_b == 0) and (kept_b.size == 0 or low_a == 0)
  prove every side in kept { low_a + low_b <= side.tally.count <= high_a + high_b }
}

spec fn unpaired(left: [Side], right: [Side], done: Int) -> [Side] {
  if 0 <= done <= left.size and left.size == right.size {
    left[done..] + right[..left.size - done]
  } else {
    []
  }
}

// `sides` are those that were kept, and one for each of the first `done` pairs.
spec fn has_paired(
  sides: [Side],
  kept: [Side],
  left: [Side],
  right: [Side],
  done: Int,
  item_count: Int,
) -> Bool {
  sides.size == kept.size + done
    and (every side in sides { kept.has(side) or is_a_pair(side, left, right) })
    and group_leaders(sides, item_count) + group_leaders(unpaired(left, right, done), item_count)
      == group_leaders(kept + left + right, item_count)
}

proof fn next_pair(left: [Side], right: [Side], at: Int) {
  require 0 <= at < left.size, left.size == right.size
  claim is_permutation(
    unpaired(left, right, at + 1) + [left[at], right[left.size - 1 - at]],
    unpaired(left, right, at),
  )
}

proof fn the_next_pair_can_join(
  sides: [Side],
  left: [Side],
  right: [Side],
  at: Int,
  others: [Side],
  forest: Forest,
) {
  require 0 <= at < left.size, left.size == right.size
  require accounts_for(sides + unpaired(left, right, at) + others, forest)
  require group_leaders(left, forest.item_count()) == 0
    or group_leaders(right, forest.item_count()) == 0

  spec (a, b) = (left[at], right[left.size - 1 - at])
  claim accounts_for(sides + unpaired(left, right, at + 1) + others + [a, b], forest)
  claim min(a.leader, b.leader) < forest.item_count()

  reordering_is_accounted_for(
    sides + unpaired(left, right, at + 1) + others + [a, b],
    sides + unpaired(left, right, at) + others,
    forest,
  )
}

proof fn one_more_pair(
  after: [Side],
  before: [Side],
  joined: Side,
  kept: [Side],
  left: [Side],
  right: [Side],
  at: Int,
  item_count: Int,
) {
  require 0 <= at < left.size, left.size == right.size

  spec (a, b) = (left[at], right[left.size - 1 - at])

  require has_paired(before, kept, left, right, at, item_count),
    is_permutation(after, before + [joined])
  require min(a.leader, b.leader) < item_count, joined.leader == max(a.leader, b.leader)
  require joined.tally.count == a.tally.count + b.tally.count

  claim has_paired(after, kept, left, right, at + 1, item_count)

  next_pair(left, right, at)
  prove group_leaders(after, item_count) == group_leaders(before + [joined], item_count)
  prove group_leaders(unpaired(left, right, at + 1) + [a, b], item_count)
    == group_leaders(unpaired(left, right, at), item_count)
}

proof fn adding_is_accounted_for(
  after: [Side],
  before: [Side],
  joined: Side,
  waiting: [Side],
  others: [Side],
  forest: Forest,
) {
  require is_permutation(after, before + [joined]),
    accounts_for(before + waiting + others + [joined], forest)
  claim accounts_for(after + waiting + others, forest)

  reordering_is_accounted_for(
    after + waiting + others,
    before + waiting + others + [joined],
    forest,
  )
}

proof fn two_can_join(rest: [Side], a: Side, b: Side, forest: Forest) {
  require accounts_for(rest + [a, b], forest)
  claim forest.is_leader(a.leader) and forest.is_leader(b.leader) and a.leader != b.leader
  claim 0 <= a.tally.load and 0 <= b.tally.load and a.tally.load + b.tally.load <= Int.max_value()
  claim 0 <= a.tally.count
    and 0 <= b.tally.count
    and a.tally.count + b.tally.count <= Size.max_items()

  unfold accounts_for(rest + [a, b], forest)
  prove times_led(rest + [a, b], a.leader) == 1
}

proof fn a_join_is_accounted_for(
  rest: [Side],
  a: Side,
  b: Side,
  joined: Side,
  before: Forest,
  after: Forest,
) {
  require accounts_for(rest + [a, b], before)
  require joined.leader == max(a.leader, b.leader),
    after.has_joined(before, min(a.leader, b.leader), joined.leader)
  require joined.tally.load == a.tally.load + b.tally.load,
    joined.tally.count == a.tally.count + b.tally.count
  claim accounts_for(rest + [joined], after)

  unfold accounts_for(rest + [a, b], before)
  prove times_led(rest + [a, b], a.leader) == 1 and times_led(rest + [a, b], b.leader) == 1
  prove every side in rest { side.leader != a.leader and side.leader != b.leader }
  unfold accounts_for(rest + [joined], after)
}
