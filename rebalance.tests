import ./fixtures { Shape, draw_layout, layout_of }
import ./improve

// Narrows the gaps in a layout that starts with these weights in these groups, and returns each
// group's weights, lightest first.
fn narrowed(groups: [List<Int>], equal_counts: Bool) -> List<List<Int>> {
  var layout = layout_of(groups)
  narrow_gaps(edit layout, equal_counts)
  members_by_group(layout).map(members => members.map(member => member.weight))
}

test "one move is made where several smaller ones would do" {
  expect narrowed([[1, 1, 1, 3, 20], [20]], false) == [[1, 1, 1, 20], [3, 20]]
}

test "the swap that helps most is made, whichever group has more items" {
  expect narrowed([[30, 41, 60], [38, 40, 47]], each(false, true)) == [[30, 38, 60], [40, 41, 47]]
  expect narrowed([[30, 41, 60], [38, 87]], false) == [[30, 38, 60], [41, 87]]
}

test "a group that can give nothing doesn't hold up the others" {
  expect narrowed([[99], [5, 5, 5, 5], []], false) == [[99], [5, 5], [5, 5]]
}

test "far more items can be passed on than there are rounds" {
  crowd = List.filled(1000, 1)
  expect narrowed([crowd, []], false).map(weights => weights.size) == [500, 500]
  expect narrowed([crowd, List.filled(1000, 0)], true).map(weights => weights.sum()) == [500, 500]
}

test "an item that's too heavy to pass on doesn't hold up the lighter ones" {
  expect narrowed([List.filled(1000, 1) + [5000], [5000]], false).map(weights => weights.sum())
    == [5500, 5500]
}

test "items that are too heavy to move are swapped in bulk" {
  groups = [List.filled(1000, 10_001), List.filled(1000, 10_000)]
  expect narrowed(groups, each(false, true)).map(weights => weights.sum())
    == [10_000_500, 10_000_500]
}

// The final pass takes no care to move few items, so whatever is left for it can shuffle them all.
test "no exchange is left for the final pass, whichever groups can't give or take" (seed: u32) {
  equal_counts = each(false, true)
  var layout = draw_layout(seed, Shape {
    fewest_groups: 2,
    most_items: 40,
    weights_below: each(5, 1000),
    pins_one_in: 5,
    equal_counts,
    is_lopsided: true,
  })

  narrow_gaps(edit layout, equal_counts)

  narrowed_tallies = copy layout.tallies
  improve.settle(edit layout, equal_counts)
  expect layout.tallies == narrowed_tallies
}
