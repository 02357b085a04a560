import random
import ./improve
import ./layout { Placed }

// Narrows the gaps in a layout that starts with these weights in these groups, and returns each
// group's weights, lightest first.
fn narrowed(groups: [List<Int>], equal_counts: Bool) -> List<List<Int>> {
  var layout = Layout.new(groups.size)
  for group, weights in groups {
    for weight in weights {
      layout.place(Placed { item: layout.free.size, weight, group })
    }
  }

  narrow_gaps(edit layout, equal_counts)
  members_by_group(layout).map(members => members.map(member => member.weight))
}

test "one move is made where several smaller ones would do" {
  expect narrowed([[1, 1, 1, 3, 20], [20]], false) == [[1, 1, 1, 20], [3, 20]]
}

test "the swap that helps most is made, whichever group has more items" {
  expect narrowed([[30, 41, 60], [38, 40, 47]], each(false, true)) == [[30, 38, 60], [40, 41, 47]]
  expect narrowed([[30, 41, 60], [38, 87]], false) == [[30, 38, 60], [41, 87]]
}

test "a group that can give nothing doesn't hold up the others" {
  expect narrowed([[99], [5, 5, 5, 5], []], false) == [[99], [5, 5], [5, 5]]
}

test "far more items can be passed on than there are rounds" {
  crowd = List.filled(1000, 1)
  expect narrowed([crowd, []], false).map(weights => weights.size) == [500, 500]
  expect narrowed([crowd, List.filled(1000, 0)], true).map(weights => weights.sum()) == [500, 500]
}

test "an item that's too heavy to pass on doesn't hold up the lighter ones" {
  expect narrowed([List.filled(1000, 1) + [5000], [5000]], false).map(weights => weights.sum())
    == [5500, 5500]
}

test "items that are too heavy to move are swapped in bulk" {
  groups = [List.filled(1000, 10_001), List.filled(1000, 10_000)]
  expect narrowed(groups, each(false, true)).map(weights => weights.sum())
    == [10_000_500, 10_000_500]
}

// Up to 40 items in up to 6 groups, of which some are pinned and some are far heavier than the
// rest. Without equal counts, the later groups may be empty.
fn draw_layout(seed: u32, range: Int, equal_counts: Bool) -> Layout {
  var rng = random.new(seed), layout = Layout.new(2 + rng.below(5))
  used_count = 1 + rng.below(layout.tallies.size)
  for item in 0..rng.below(41) {
    weight = rng.below(range) * if rng.below(8) == 0 { 20 } else { 1 }
    group = if equal_counts { item % layout.tallies.size } else { rng.below(used_count) }
    placed = Placed { item, weight, group }
    if rng.below(5) == 0 { layout.pin(placed) } else { layout.place(placed) }
  }

  layout
}

// The final pass takes no care to move few items, so whatever is left for it can shuffle them all.
test "no exchange is left for the final pass, whichever groups can't give or take" (seed: u32) {
  equal_counts = each(false, true)
  var layout = draw_layout(seed, each(5, 1000), equal_counts)
  narrow_gaps(edit layout, equal_counts)

  narrowed_tallies = copy layout.tallies
  improve.settle(edit layout, equal_counts)
  expect layout.tallies == narrowed_tallies
}
