// Why differencing gives every item a group, and keeps equal counts equal. Two things hold from one
// merge to the next: the sides account for all of the forest, and the total slack doesn't grow.
// rows.stet shows that they hold at first, and merge.stet that a merge keeps them.

part of differencing

spec fn partials_in(queue: [Waiting]) -> [Partial] { queue.map(waiting => waiting.partial) }

spec fn all_sides(partials: [Partial]) -> [Side] {
  partials.flat_map(partial => partial.sides.items())
}

spec fn times_led(sides: [Side], node: Int) -> Int { sides.count(side => side.leader == node) }

spec fn load_of(sides: [Side]) -> Int { sides.sum(side => side.tally.load) }

// Each of the forest's leaders leads exactly one of the sides, whose count is the true one.
spec fn accounts_for(sides: [Side], forest: Forest) -> Bool {
  opaque
  (every side in sides {
    forest.is_leader(side.leader)
      and side.tally.count == forest.count_under(side.leader)
      and side.tally.count >= 0
      and side.tally.load >= 0
  })
    and (every node in 0..forest.node_count() {
      times_led(sides, node) == Int(forest.is_leader(node))
    })
    and load_of(sides) <= Int.max_value()
    and sides.sum(side => side.tally.count) <= Size.max_items()
}

// How many of the sides have met a group.
spec fn group_leaders(sides: [Side], item_count: Int) -> Int {
  sides.count(side => side.leader >= item_count)
}

spec fn named_sides(partial: Partial, item_count: Int) -> Int {
  group_leaders(partial.sides.items(), item_count)
}

// It has no more sides than there are groups, and names either all of the groups or none.
spec fn is_grouping(partial: Partial, forest: Forest) -> Bool {
  1 <= partial.sides.size <= forest.start.size
    and partial.heaviest_load >= 0
    and (named_sides(partial, forest.item_count()) == 0
      or named_sides(partial, forest.item_count()) == forest.start.size)
}

// What holds between one merge and the next. Just one of the partial groupings names the groups.
spec fn can_merge(partials: [Partial], forest: Forest) -> Bool {
  partials.size >= 1
    and (every partial in partials {
      is_grouping(partial, forest) and every side in partial.sides.items() { side.tally.load >= 0 }
    })
    and partials.sum(partial => named_sides(partial, forest.item_count())) == forest.start.size
    and accounts_for(all_sides(partials), forest)
}

// Every item has met a group, and no group has over `most_slack` more items than another.
spec fn is_finished(forest: Forest, most_slack: Int) -> Bool {
  (every item in 0..forest.item_count() { not forest.is_leader(item) })
    and every a in forest.item_count()..forest.node_count() {
      every b in forest.item_count()..forest.node_count() {
        forest.count_under(a) <= forest.count_under(b) + most_slack
      }
    }
}

spec fn most(sides: [Side]) -> Int {
  claim result >= 0 and every side in sides { side.tally.count <= result }
  claim result == 0 or any side in sides { side.tally.count == result }

  if sides.size == 0 {
    0
  } else {
    max(most(sides[..sides.size - 1]), sides[sides.size - 1].tally.count)
  }
}

spec fn fewest(sides: [Side]) -> Int {
  claim every side in sides { side.tally.count >= result }
  claim sides.size == 0 or any side in sides { side.tally.count == result }

  if sides.size == 0 { return 0 }
  last = sides[sides.size - 1].tally.count
  if sides.size == 1 { last } else { min(fewest(sides[..sides.size - 1]), last) }
}

// The count of its emptiest side, which is 0 if some aren't stored.
spec fn floor_of(partial: Partial, group_count: Int) -> Int {
  if partial.sides.size < group_count { 0 } else { fewest(partial.sides.items()) }
}

// How many more items its fullest side has than its emptiest. A merge has at most the slack of its
// two parts together. With equal counts only a short last row has any, so the result has at most 1.
spec fn slack(partial: Partial, group_count: Int) -> Int {
  most(partial.sides.items()) - floor_of(partial, group_count)
}

spec fn total_slack(partials: [Partial], group_count: Int) -> Int {
  partials.sum(partial => slack(partial, group_count))
}

proof fn reordering_is_accounted_for(a: [Side], b: [Side], forest: Forest) {
  require is_permutation(a, b), accounts_for(b, forest)
  claim accounts_for(a, forest)
}

proof fn copies_add_up(partials: [Partial], side: Side) {
  claim all_sides(partials).count_of(side)
    == partials.sum(partial => partial.sides.items().count_of(side))
}

proof fn order_is_ignored(a: [Partial], b: [Partial], forest: Forest) {
  require is_permutation(a, b), can_merge(b, forest)
  claim can_merge(a, forest)
  claim total_slack(a, forest.start.size) == total_slack(b, forest.start.size)

  prove every side: Side { all_sides(a).count_of(side) == all_sides(b).count_of(side) } by {
    copies_add_up(a, side)
  }

  reordering_is_accounted_for(all_sides(a), all_sides(b), forest)
}

proof fn any_two_can_merge(
  queue: [Waiting],
  first: Waiting,
  second: Waiting,
  left: [Waiting],
  forest: Forest,
) {
  spec (before, a, b, rest) = (partials_in(queue), first.partial, second.partial, partials_in(left))
  spec group_count = forest.start.size

  require can_merge(before, forest), is_permutation([first, second] + left, queue)

  claim can_meet(a, b, all_sides(rest), forest)
  claim every partial in rest { is_grouping(partial, forest) }
  claim rest.sum(partial => named_sides(partial, forest.item_count()))
      + named_sides(a, forest.item_count())
      + named_sides(b, forest.item_count())
    == group_count
  claim total_slack(rest, group_count) + slack(a, group_count) + slack(b, group_count)
    == total_slack(before, group_count)

  permutation_map([first, second] + left, queue, waiting => waiting.partial)
  order_is_ignored([a, b] + rest, before, forest)
  prove all_sides([a, b] + rest) == a.sides.items() + b.sides.items() + all_sides(rest)
}

proof fn goes_back(queue: [Waiting], pushed: Waiting, left: [Waiting], forest: Forest) {
  spec (after, merged, rest) = (partials_in(queue), pushed.partial, partials_in(left))
  spec group_count = forest.start.size

  require is_permutation(queue, left + [pushed]), is_grouping(merged, forest)
  require every partial in rest { is_grouping(partial, forest) }
  require rest.sum(partial => named_sides(partial, forest.item_count()))
      + named_sides(merged, forest.item_count())
    == group_count
  require accounts_for(merged.sides.items() + all_sides(rest), forest)

  claim can_merge(after, forest)
  claim total_slack(after, group_count)
    == total_slack(rest, group_count) + slack(merged, group_count)

  permutation_map(queue, [pushed] + left, waiting => waiting.partial)
  prove identical(partials_in([pushed] + left), [merged] + rest)
  prove all_sides([merged] + rest) == merged.sides.items() + all_sides(rest)
  unfold accounts_for(all_sides([merged] + rest), forest)
  order_is_ignored(after, [merged] + rest, forest)
}

// The one that's left has a side for each group, and so has no room for one that an item leads.
proof fn the_last_has_every_item(partials: [Partial], forest: Forest) {
  require partials.size == 1, can_merge(partials, forest)
  claim is_finished(forest, total_slack(partials, forest.start.size))

  sides = partials[0].sides.items()
  prove all_sides(partials) == sides
  prove every node in forest.item_count()..forest.node_count() {
    fewest(sides) <= forest.count_under(node) <= most(sides)
  } by {
    prove times_led(sides, node) == 1
  }
}
