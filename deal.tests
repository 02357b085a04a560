import ./fixtures { Shape, draw_layout }
import ./layout { Placed }

// Each group has one pinned item, and the free items are given heaviest first, with their groups.
fn dealt_loads(pinned: [Int], free: [(Int, Int)]) -> List<Int> {
  var layout = Layout.new(pinned.size)
  for group, weight in pinned { layout.pin(Placed { item: group, weight, group }) }
  for at, (weight, group) in free {
    layout.place(Placed { item: pinned.size + at, weight, group })
  }

  for at, group in choose_groups(layout) { layout.move(at, group) }
  layout.tallies.map(tally => tally.load)
}

test "groups that can have the same load get it" {
  free = [(6, 0), (5, 0), (4, 1), (3, 1), (2, 2), (1, 2)]
  expect dealt_loads([0, 0, 0], free) == [7, 7, 7]
  expect dealt_loads([0, 2, 4], free) == [9, 9, 9]
}

test "a group that can't catch up gets the heaviest items, and the others share the rest" {
  expect dealt_loads([0, 50, 50], [(6, 0), (5, 0), (4, 1), (3, 1), (2, 2), (1, 2)]) == [11, 55, 55]
}

test "small differences aren't lost among huge weights" {
  huge = Int.max_value() / 8
  free = [(huge + 4, 0), (huge + 3, 0), (huge + 2, 1), (huge + 1, 1)]
  expect dealt_loads([0, 0], free) == [2 * huge + 5, 2 * huge + 5]
}

test "each group keeps its count" (seed: u32) {
  weights_below = each(1, 5, 1000, Int.max_value() / 60)
  var layout =
    draw_layout(seed, Shape { most_groups: 8, most_items: 59, weights_below, pins_one_in: 3 })
  layout.sort_free()
  expect choose_groups(layout).sorted() == layout.free.map(placed => placed.group).sorted()
}
