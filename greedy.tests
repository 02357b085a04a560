import random
import ./fixtures { empty }

test "each weight goes to the lightest group, or to the first of those that tie" {
  expect choose_groups([8, 7, 6, 5, 4], empty(2), false) == [0, 1, 1, 0, 0]
  expect choose_groups([9, 3, 3, 3, 1], empty(3), false) == [0, 1, 2, 1, 2]
}

test "what a group holds already counts toward its load" {
  expect choose_groups([4, 3, 2], [Tally { load: 6, count: 1 }, Tally {}], false) == [1, 1, 0]
}

test "with equal counts, a full group is passed over however light it is" {
  expect choose_groups([9, 1, 1, 1], empty(2), true) == [0, 1, 1, 0]
  expect choose_groups([9, 1, 1, 1, 1], empty(2), true) == [0, 1, 1, 1, 0]
}

// Whether adding `left` more items, each to the smallest group, ends with equal counts.
fn can_be_evened(tallies: [Tally], left: Int) -> Bool {
  var counts = tallies.map(tally => tally.count).sorted()
  for _ in 0..left {
    counts[0] += 1
    counts.sort()
  }

  counts[counts.size - 1] - counts[0] <= 1
}

// Tries the groups from the lightest up, and takes the first that leaves equal counts within reach.
fn plain_greedy(weights: [Int], start: [Tally], equal_counts: Bool) -> List<Int> {
  var tallies = copy start, groups = List<Int>()
  for at, weight in weights {
    lightest_first = List
      .filled_by(start.size, group => group)
      .sorted_by(group => (tallies[group].load, tallies[group].count))
    for group in lightest_first {
      var tried = copy tallies
      tried[group] = Tally { load: tried[group].load + weight, count: tried[group].count + 1 }
      if equal_counts and not can_be_evened(tried, weights.size - at - 1) { continue }
      tallies = tried
      groups.push(group)
      break
    }
  }

  groups
}

test "it chooses the same groups as the plain method" (seed: u32) {
  var rng = random.new(seed)
  range = each(3, 100_000)
  equal_counts = each(false, true)
  start =
    List.filled_by(1 + rng.below(6), _ => Tally { load: rng.below(range), count: rng.below(4) })
  var weight_count = rng.below(20)
  while equal_counts and not can_be_evened(start, weight_count) { weight_count += 1 }
  weights = List.filled_by(weight_count, _ => rng.below(range)).sorted().reversed()
  expect choose_groups(weights, start, equal_counts) == plain_greedy(weights, start, equal_counts)
}
