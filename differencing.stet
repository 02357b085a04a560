// The Karmarkar-Karp method. It starts from many partial groupings, each with a side for every
// group, and keeps merging the two most uneven so that the heavy sides of one meet the light sides
// of the other.

part proofs/differencing

import ./choice { is_placeable }
import ./forest { Forest }
import ./greedy
import ./layout { Tally, total_count }
import ./quota

// Some items that will end up together. Its leader is a node of the Forest.
data Side { tally: Tally, leader: Int }

Side is Ordered

// Empty sides aren't stored, so that the work doesn't grow with the items times the groups.
type Partial { sides: Heap<Side>, heaviest_load: Int }

// A partial grouping in the queue. Of two that are as uneven, the older is merged first.
type Waiting { partial: Partial, spread: Int, serial: Int }

// Returns a group for each weight. The weights come heaviest first, and `start` is what each group
// holds already. With `equal_counts`, there have to be enough weights to even out the counts.
pub fn choose_groups(weights: [Int], start: [Tally], equal_counts: Bool) -> List<Int> {
  proved require is_placeable(weights, start, equal_counts)

  if not equal_counts { return difference(weights, start, row_size: 1) }

  // Rows that have an item for every group keep the counts equal, if they were equal to begin with.
  // So the lightest items are first used to fill each group to the count of the fullest.
  fullest = start.map(tally => tally.count).max() else panic("there is at least one group")
  vacancies = start.sum(tally => fullest - tally.count)
  fillers = weights.last_items(vacancies)
  proof fillers_even_out(weights, start, fullest)
  filler_groups = greedy.choose_groups(fillers, start, equal_counts: true)
  var filled = copy start
  for at, group in filler_groups { filled[group] = filled[group].with_item(fillers[at]) }

  difference(weights[..weights.size - fillers.size], filled, row_size: start.size) + filler_groups
}

// Each run of `row_size` weights starts as one partial grouping, and so ends up in different
// groups. What the groups hold already is one more partial grouping, and the only one that names
// them.
fn difference(weights: [Int], start: [Tally], row_size: Int) -> List<Int> {
  var partials = List<Partial>()
  for first in 0..weights.size by row_size {
    row = weights[first..].first_items(row_size)
    partials.push(Partial.of(row.map(weight => Tally { load: weight, count: 1 }), first))
  }

  partials.push(Partial.of(start, weights.size))
  var forest = Forest.new(weights.size)
  merge_all(partials, start.size, edit forest)
  forest.groups()
}

// Merges the partial groupings into one.
fn merge_all(take partials: List<Partial>, group_count: Int, edit forest: Forest) {
  var queue = Heap<Waiting>(), serial = 0
  for partial in take partials {
    queue.push(Waiting { spread: partial.spread(group_count), partial, serial }, is_merged_sooner)
    serial += 1
  }

  while queue.size > 1 {
    first = queue.pop(is_merged_sooner) else panic("two are left")
    second = queue.pop(is_merged_sooner) else panic("two were left")
    partial = merge(first.partial, second.partial, group_count, edit forest)
    queue.push(Waiting { spread: partial.spread(group_count), partial, serial }, is_merged_sooner)
    serial += 1
  }
}

// Each one's heaviest sides meet the other's empty ones, and stay as they are. The sides that are
// left over are each one's lightest, and meet in opposite orders.
fn merge(take a: Partial, take b: Partial, group_count: Int, edit forest: Forest) -> Partial {
  // Moving the smaller into the larger means that few sides are moved often.
  if a.sides.size < b.sides.size { swap(edit a, edit b) }

  overlap = max(a.sides.size + b.sides.size - group_count, 0)
  from_a = a.remove_lightest(overlap)
  from_b = b.remove_lightest(overlap)
  for side in b.sides.unordered() { a.add(side) }
  for at, side in from_a {
    other = from_b[overlap - 1 - at]
    leader = forest.join(side.leader, other.leader)
    a.add(Side { tally: side.tally.plus(other.tally), leader })
  }

  a
}

// Makes a side of each tally, and numbers their nodes from `first_node`.
fn Partial.of(tallies: [Tally], first_node: Int) -> Partial {
  var partial = Partial { sides: Heap(), heaviest_load: 0 }
  for at, tally in tallies { partial.add(Side { tally, leader: first_node + at }) }
  partial
}

fn Partial.add(edit self, side: Side) {
  @heaviest_load = max(@heaviest_load, side.tally.load)
  @sides.push(side, is_lighter)
}

// Returns the sides lightest first. It leaves `heaviest_load` alone, since a merge puts each of
// them back at least as heavy.
fn Partial.remove_lightest(edit self, count: Int) -> List<Side> {
  List.filled_by(count, _ => @sides.pop(is_lighter) else panic("there are that many sides"))
}

fn Partial.spread(self, group_count: Int) -> Int {
  lightest = @sides.peek() else panic("a partial grouping has at least one side")
  if @sides.size < group_count { @heaviest_load } else { @heaviest_load - lightest.tally.load }
}

fn is_lighter(a: Side, b: Side) -> Bool { a < b }

fn is_merged_sooner(a: Waiting, b: Waiting) -> Bool {
  if a.spread == b.spread { a.serial < b.serial } else { a.spread > b.spread }
}
