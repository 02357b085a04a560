// The Karmarkar-Karp method. It starts from many partial groupings, each with a side for every
// group, and keeps merging the two most uneven so that the heavy sides of one meet the light sides
// of the other.

part proofs/differencing, proofs/merge, proofs/rows

import ./choice { counts_after, evens_out, is_placeable, places_each }
import ./forest { Forest }
import ./greedy
import ./layout { Tally, total_count, total_load }

// Some items that will end up together. Its leader is a node of the Forest.
data Side { tally: Tally, leader: Int }

Side is Ordered

// Empty sides aren't stored, so that the work doesn't grow with the items times the groups.
type Partial { sides: Heap<Side>, heaviest_load: Int }

// A partial grouping in the queue. Of two that are as uneven, the older is merged first.
type Waiting { partial: Partial, spread: Int, serial: Int }

// Returns a group for each weight. The weights come heaviest first, and `start` is what each group
// holds already. With `equal_counts`, there have to be enough weights to even out the counts.
pub fn choose_groups(weights: [Int], start: [Tally], equal_counts: Bool) -> List<Int> {
  proved require is_placeable(weights, start, equal_counts)
  claim places_each(result, weights, start)
  claim if equal_counts { evens_out(result, start) }
  claim never panics

  if not equal_counts { return difference(weights, start, row_size: 1) }

  // Rows that have an item for every group keep the counts equal, if they were equal to begin with.
  // So the lightest items are first used to fill each group to the count of the fullest.
  fullest = start.map(tally => tally.count).max() else panic("there is at least one group")
  proof fillers_even_out(weights, start, fullest)
  vacancies = fullest * start.size - start.sum(tally => tally.count)
  fillers = weights.last_items(vacancies)
  filler_groups = greedy.choose_groups(fillers, start, equal_counts: true)
  filled = tallies_after(filler_groups, fillers, start)
  proof if fillers.size == vacancies { fillers_level(filler_groups, start, filled, fullest) }

  row_groups = difference(weights[..weights.size - fillers.size], filled, row_size: start.size)
  proof counts_carry_over(row_groups, filler_groups, start, filled)
  row_groups + filler_groups
}

// Returns what the groups hold once each weight has joined the group that was chosen for it.
fn tallies_after(groups: [Int], weights: [Int], start: [Tally]) -> List<Tally> {
  proved require is_placeable(weights, start, false) and places_each(groups, weights, start)
  claim has_added(result, groups, weights, start)
  claim never panics

  var tallies = copy start
  for at, group in groups {
    invariant has_added(tallies, groups[..at], weights[..at], start)

    tallies[group] = tallies[group].with_item(weights[at])
  }

  tallies
}

// Each run of `row_size` weights starts as one partial grouping, and so ends up in different
// groups. What the groups hold already is one more partial grouping, and the only one that names
// them.
fn difference(weights: [Int], start: [Tally], row_size: Int) -> List<Int> {
  proved require is_placeable(weights, start, false) and 1 <= row_size <= start.size
  claim places_each(result, weights, start)
  claim if row_size == start.size and is_level(start) { evens_out(result, start) }
  claim never panics

  var partials = rows_of(weights, row_size), forest = Forest.new(weights.size, start)
  named = Partial.of(start, weights.size)
  proof ready_to_merge(partials, named, weights, row_size, forest)
  partials.push(named)
  merge_all(partials, start.size, edit forest)
  forest.groups()
}

// Makes a partial grouping of each run of `row_size` weights. Only the last can be short.
fn rows_of(weights: [Int], row_size: Int) -> List<Partial> {
  proved require 1 <= row_size <= Size.max_items() and every weight in weights { weight >= 0 }
  claim are_rows(result, weights, row_size)
  claim never panics
  claim terminates

  var rows = List<Partial>(), first = 0
  while first < weights.size {
    invariant 0 <= first <= weights.size and are_rows(rows, weights[..first], row_size)
    invariant first == weights.size or total_slack(rows, row_size) == 0

    tallies = weights[first..].first_items(row_size).map(weight => Tally { load: weight, count: 1 })
    row = Partial.of(tallies, first)
    proof one_more_row(rows, row, tallies, weights, first, row_size)
    rows.push(row)
    first += tallies.size
  }

  rows
}

// Merges the partial groupings into one.
fn merge_all(take partials: List<Partial>, group_count: Int, edit forest: Forest) {
  proved require group_count == forest.start.size and can_merge(partials, forest)
  claim forest.has_nodes_of(old forest)
    and is_finished(forest, total_slack(old partials, group_count))
  claim never panics
  claim terminates

  spec given = partials
  var queue = Heap<Waiting>(), serial = 0
  for partial in take partials {
    invariant serial == queue.size and serial <= given.size
    invariant is_permutation(partials_in(queue.items()), given[..serial])

    queue.push(Waiting { spread: partial.spread(group_count), partial, serial }, is_merged_sooner)
    serial += 1
  }

  proof order_is_ignored(partials_in(queue.items()), given, forest)
  while queue.size > 1 {
    invariant forest.has_nodes_of(old forest) and can_merge(partials_in(queue.items()), forest)
    invariant total_slack(partials_in(queue.items()), group_count)
      <= total_slack(given, group_count)
    invariant 0 <= serial and serial + queue.size == 2 * given.size
    decreases queue.size

    spec before = queue.items()
    first = queue.pop(is_merged_sooner) else panic("two are left")
    second = queue.pop(is_merged_sooner) else panic("two were left")
    spec rest = queue.items()
    proof any_two_can_merge(before, first, second, rest, forest)
    spec others = all_sides(partials_in(rest))
    partial = merge(first.partial, second.partial, group_count, edit forest, proof_only(others))
    merged = Waiting { spread: partial.spread(group_count), partial, serial }
    spec pushed = merged
    queue.push(merged, is_merged_sooner)
    proof goes_back(queue.items(), pushed, rest, forest)
    serial += 1
  }

  proof the_last_has_every_item(partials_in(queue.items()), forest)
}

// Each one's heaviest sides meet the other's empty ones, and stay as they are. The sides that are
// left over are each one's lightest, and meet in opposite orders.
fn merge(
  take a: Partial,
  take b: Partial,
  group_count: Int,
  edit forest: Forest,
  others: ProofOnly<List<Side>>,  // The sides of all the other partial groupings.
) -> Partial {
  spec item_count = (old forest).item_count()
  proved require group_count == forest.start.size and can_meet(a, b, others, forest)
  claim forest.has_nodes_of(old forest) and accounts_for(result.sides.items() + others, forest)
  claim is_grouping(result, forest)
  claim named_sides(result, item_count)
    == named_sides(old a, item_count) + named_sides(old b, item_count)
  claim slack(result, group_count) <= slack(old a, group_count) + slack(old b, group_count)
  claim never panics

  // Moving the smaller into the larger means that few sides are moved often.
  if a.sides.size < b.sides.size { swap(edit a, edit b) }
  spec (large, small) = (a, b)

  overlap = max(a.sides.size + b.sides.size - group_count, 0)
  from_a = a.remove_lightest(overlap)
  from_b = b.remove_lightest(overlap)
  spec (kept_a, kept_b) = (a.sides.items(), b.sides.items())
  a.add_all(b.sides.unordered())
  spec kept = a.sides.items()
  proof sides_are_shared_out(large, small, kept_a, kept_b, kept, from_a, from_b, others, forest)
  a.add_joined(from_a, from_b, edit forest, others)
  proof slacks_add_up(large, small, a, kept_a, kept_b, kept, from_a, from_b, group_count)
  a
}

// Joins the first of `left` to the last of `right`, and so on, and adds each pair as one side.
fn Partial.add_joined(
  edit self,
  left: [Side],
  right: [Side],
  edit forest: Forest,
  others: ProofOnly<List<Side>>,
) {
  spec kept = (old @sides).items()
  spec item_count = (old forest).item_count()
  proved require left.size == right.size and @heaviest_load >= 0
  proved require accounts_for(kept + left + right + others, forest)
  proved require group_leaders(left, item_count) == 0 or group_leaders(right, item_count) == 0
  claim forest.has_nodes_of(old forest) and accounts_for(@sides.items() + others, forest)
  claim @heaviest_load >= 0 and has_paired(@sides.items(), kept, left, right, left.size, item_count)
  claim never panics

  for at, side in left {
    // The sides that haven't met yet still stand for their leaders.
    invariant accounts_for(@sides.items() + unpaired(left, right, at) + others, forest)
    invariant has_paired(@sides.items(), kept, left, right, at, item_count)

    spec before = @sides.items()
    spec rest = before + unpaired(left, right, at + 1) + others
    proof the_next_pair_can_join(before, left, right, at, others, forest)
    joined = side.join(right[left.size - 1 - at], edit forest, proof_only(rest))
    @add(joined)
    proof one_more_pair(@sides.items(), before, joined, kept, left, right, at, item_count)
    proof adding_is_accounted_for(
      @sides.items(),
      before,
      joined,
      unpaired(left, right, at + 1),
      others,
      forest,
    )
  }
}

// Puts two sides together. `rest` is every other side that there is.
fn Side.join(self, other: Side, edit forest: Forest, rest: ProofOnly<List<Side>>) -> Side {
  proved require accounts_for(rest + [self, other], forest)
  proved require min(@leader, other.leader) < forest.item_count()
  claim forest.has_nodes_of(old forest) and accounts_for(rest + [result], forest)
  claim result.leader == max(@leader, other.leader)
    and result.tally.count == @tally.count + other.tally.count
  claim never panics

  proof two_can_join(rest, self, other, forest)
  joined = Side { tally: @tally.plus(other.tally), leader: forest.join(@leader, other.leader) }
  proof a_join_is_accounted_for(rest, self, other, joined, old forest, forest)
  joined
}

// Makes a side of each tally, and numbers their nodes from `first_node`.
fn Partial.of(tallies: [Tally], first_node: Int) -> Partial {
  proved require 0 <= first_node <= Size.max_items()
  claim is_made_of(result, tallies, first_node)
  claim never panics

  var partial = Partial { sides: Heap(), heaviest_load: 0 }
  for at, tally in tallies {
    invariant is_made_of(partial, tallies[..at], first_node)

    partial.add(Side { tally, leader: first_node + at })
  }

  partial
}

fn Partial.add(edit self, side: Side) {
  @heaviest_load = max(@heaviest_load, side.tally.load)
  @sides.push(side, is_lighter)
}

fn Partial.add_all(edit self, sides: [Side]) {
  claim is_permutation(@sides.items(), (old @sides).items() + sides)
  claim @heaviest_load >= old @heaviest_load

  for at, side in sides {
    invariant is_permutation(@sides.items(), (old @sides).items() + sides[..at])

    @add(side)
  }
}

// Returns the sides lightest first. It leaves `heaviest_load` alone, since a merge puts each of
// them back at least as heavy.
fn Partial.remove_lightest(edit self, count: Int) -> List<Side> {
  proved require 0 <= count <= @sides.size
  claim result.size == count and is_permutation(@sides.items() + result, (old @sides).items())
  claim @heaviest_load == old @heaviest_load
  claim never panics

  var removed = List<Side>()
  removed.reserve(count)
  for _ in 0..count {
    removed.push(@sides.pop(is_lighter) else panic("there are that many sides"))
  }

  removed
}

fn Partial.spread(self, group_count: Int) -> Int {
  lightest = @sides.peek() else panic("a partial grouping has at least one side")
  if @sides.size < group_count { @heaviest_load } else { @heaviest_load - lightest.tally.load }
}

fn is_lighter(a: Side, b: Side) -> Bool { a < b }

fn is_merged_sooner(a: Waiting, b: Waiting) -> Bool {
  if a.spread == b.spread { a.serial < b.serial } else { a.spread > b.spread }
}
