import ./layout { Placed }

// Narrows the gaps in a layout that starts with these weights in these groups, and returns each
// group's weights, lightest first.
fn narrowed(groups: [List<Int>], equal_counts: Bool) -> List<List<Int>> {
  var layout = Layout.new(groups.size)
  for group, weights in groups {
    for weight in weights {
      layout.place(Placed { item: layout.free.size, weight, group })
    }
  }

  narrow_gaps(edit layout, equal_counts)
  members_by_group(layout).map(members => members.map(member => member.weight))
}

test "one move is made where several smaller ones would do" {
  expect narrowed([[1, 1, 1, 3, 20], [20]], false) == [[1, 1, 1, 20], [3, 20]]
}

test "the swap that helps most is made, whichever group has more items" {
  expect narrowed([[30, 41, 60], [38, 40, 47]], each(false, true)) == [[30, 38, 60], [40, 41, 47]]
  expect narrowed([[30, 41, 60], [38, 87]], false) == [[30, 38, 60], [41, 87]]
}

test "a group that can give nothing doesn't hold up the others" {
  expect narrowed([[99], [5, 5, 5, 5], []], false) == [[99], [5, 5], [5, 5]]
}

test "far more items can be passed on than there are rounds" {
  crowd = List.filled(1000, 1)
  expect narrowed([crowd, []], false).map(weights => weights.size) == [500, 500]
  expect narrowed([crowd, List.filled(1000, 0)], true).map(weights => weights.sum()) == [500, 500]
}

test "an item that's too heavy to pass on doesn't hold up the lighter ones" {
  expect narrowed([List.filled(1000, 1) + [5000], [5000]], false).map(weights => weights.sum())
    == [5500, 5500]
}

test "items that are too heavy to move are swapped in bulk" {
  groups = [List.filled(1000, 10_001), List.filled(1000, 10_000)]
  expect narrowed(groups, each(false, true)).map(weights => weights.sum())
    == [10_000_500, 10_000_500]
}
