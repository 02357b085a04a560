import ./fixtures { Shape, draw_layout, layout_of }
import ./layout { Placed }

// Settles a layout that starts with these weights in these groups, and returns its loads.
fn settled_loads(groups: [List<Int>], equal_counts: Bool) -> List<Int> {
  var layout = layout_of(groups)
  settle(edit layout, equal_counts)
  layout.tallies.map(tally => tally.load)
}

test "items move to a lighter group" {
  expect settled_loads([[2, 2, 2], [], []], false) == [2, 2, 2]
}

test "items swap when no move would help" {
  expect settled_loads([[8, 5, 4], [7, 6]], false) == [15, 15]
}

test "with equal counts, an item only moves from a larger group to a smaller one" {
  expect settled_loads([[3, 3, 3], [3, 0, 0]], true) == [6, 6]
  expect settled_loads([[6, 1], [1, 1]], true) == [7, 2]
  expect settled_loads([[6, 1, 1], [1, 1]], true) == [7, 3]
}

test "an exchange that only trades the two loads isn't made" {
  expect settled_loads([[3, 2], [2, 2]], false) == [5, 4]
}

test "groups between the heaviest and the lightest are evened out too" {
  expect settled_loads([[99], [30, 30], [20, 20], [45]], false).sorted() == [45, 50, 50, 99]
}

// The answer would be as good without the long strides, so only a count of rounds shows their loss.
test "items that are far from where they belong get there in a few rounds" {
  // Each group starts with a free item as heavy as its pinned one, so the order has to be reversed.
  var layout = Layout.new(1000)
  for group in 0..1000 {
    layout.pin(Placed { item: 2 * group, weight: group, group })
    layout.place(Placed { item: 2 * group + 1, weight: group, group })
  }

  for _ in 0..5 {
    layout.sort_free()
    _ = comb(edit layout)
  }

  expect layout.tallies.all(tally => tally.load == 999)
}

test "a deal that's no more even is turned down" (seed: u32) {
  var layout = draw_layout(seed, Shape { most_items: 19, weights_below: 100 })
  settle(edit layout, false)
  settled = copy layout
  try_deal(edit layout)
  expect layout.free == settled.free or squared_loads(layout) < squared_loads(settled)
}
