// Divides weighted items among a fixed number of groups, so that the groups' loads come out even.

pub module

import ./differencing
import ./greedy
import ./improve
import ./layout { Layout, Placed }
import ./quota { Quota, has_equal_counts }

pub data Item {
  weight: Int,       // Zero or more, in any unit.
  pin: Int? = none,  // The position of the group that this item has to be in.
}

// How the items are divided at first. Either way, moves and swaps then improve the result.
pub type Method =
  | greedy        // Puts each item in the lightest group so far, heaviest item first.
  | differencing  // Karmarkar-Karp. It takes longer, and usually starts from a smaller gap.

pub data Group {
  items: List<Int>,  // Positions in the list that was divided, in rising order.
  load: Int,         // The sum of those items' weights.
}

pub data Division {
  groups: List<Group>,
  group_of: List<Int>,  // For each item, the position of its group.

  // The heaviest group's load minus the lightest's.
  gap: Int,

  // The heaviest group's load minus an even share of the total, rounded up. No other division could
  // lighten the heaviest group by more than this.
  excess: Int,
}

// Why a request was refused. A case that holds a number names an item by its position.
pub type Problem =
  | no_groups
  | negative_weight(Int)
  | pin_out_of_range(Int)
  | total_too_large
  | pins_prevent_equal_counts

Problem is Shown {
  fn text(self) -> Text {
    match self {
      :no_groups => "there has to be at least one group"
      :negative_weight(item) => "item {item} has a negative weight"
      :pin_out_of_range(item) => "item {item} is pinned to a group that doesn't exist"
      :total_too_large => "the weights add up to more than an Int can hold"
      :pins_prevent_equal_counts => "too many items are pinned together for the counts to be equal"
    }
  }
}

// Divides the items among `group_count` groups. The same request always gives the same division.
// With `equal_counts`, the groups' sizes differ by at most one, counting their pinned items.
pub fn divide(
  items: [Item],
  group_count: Int,
  method: Method = :differencing,
  equal_counts: Bool = false,
) -> Division fails Problem {
  if group_count < 1 { fail :no_groups }
  total = checked_total(items, group_count)

  var layout = Layout.new(group_count)
  for at, item in items {
    if item.pin is some(group) { layout.pin(Placed { item: at, weight: item.weight, group }) }
  }

  order = free_items_heaviest_first(items)
  if equal_counts and Quota.for_adding(order.size, layout.tallies) is none {
    fail :pins_prevent_equal_counts
  }

  weights = order.map(item => items[item].weight)
  groups = match method {
    :greedy => greedy.choose_groups(weights, layout.tallies, equal_counts)
    :differencing => differencing.choose_groups(weights, layout.tallies, equal_counts)
  }

  for at, item in order {
    layout.place(Placed { item, weight: weights[at], group: groups[at] })
  }

  if equal_counts and not has_equal_counts(layout.tallies) {
    panic("a method keeps the counts equal when it's asked to")
  }

  improve.settle(edit layout, equal_counts)
  describe(layout, total)
}

// Checks each item, and returns the total weight. Since that fits in an Int, so does every load.
fn checked_total(items: [Item], group_count: Int) -> Int fails Problem {
  claim if succeeds { result == items.sum(item => item.weight) }
  claim if succeeds {
    every item in items { item.weight >= 0 }
  }

  var total = 0
  for at, item in items {
    if item.weight < 0 { fail :negative_weight(at) }
    if item.pin is some(group) and not (0 <= group < group_count) { fail :pin_out_of_range(at) }
    total = total.checked_add(item.weight) else fail :total_too_large
  }

  total
}

// Returns the positions of the items that aren't pinned. Those of the same weight keep their order.
fn free_items_heaviest_first(items: [Item]) -> List<Int> {
  var order = List.filled_by(items.size, item => item)
  order.retain(item => items[item].pin is none)
  order.sort_by_int(item => -items[item].weight)
  order
}

fn describe(layout: Layout, total: Int) -> Division {
  group_of = layout.in_item_order().map(placed => placed.group)
  var groups = layout.tallies.map(tally => Group { items: [], load: tally.load })
  for item, group in group_of { groups[group].items.push(item) }

  loads = groups.map(group => group.load)
  heaviest = loads.max() else panic("there is at least one group")
  lightest = loads.min() else panic("there is at least one group")
  Division {
    groups,
    group_of,
    gap: heaviest - lightest,
    excess: heaviest - total.ceil_div(groups.size),
  }
}
