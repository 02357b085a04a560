import random
import ./fixtures { empty }

// Returns the loads that the method gives, lightest first.
fn loads(weights: [Int], start: [Tally], equal_counts: Bool) -> List<Int> {
  var totals = start.map(tally => tally.load)
  for at, group in choose_groups(weights, start, equal_counts) { totals[group] += weights[at] }
  totals.sorted()
}

test "the textbook example, in two groups and in three" {
  expect loads([8, 7, 6, 5, 4], empty(2), false) == [14, 16]
  expect loads([8, 7, 6, 5, 4], empty(3), false) == [8, 11, 11]
}

test "what a group holds already counts toward its load" {
  expect choose_groups([4, 3, 2], [Tally {}, Tally { load: 7, count: 1 }], false) == [0, 0, 1]
}

test "with equal counts, the lightest items fill the places beside the pinned ones" {
  start = [Tally { load: 1, count: 1 }, Tally {}, Tally {}]
  expect choose_groups([9, 8, 7, 3, 2], start, true) == [0, 2, 1, 1, 2]
}

// The method as it's usually described, with every side written out. A partial grouping is a list
// of loads, lightest first.
fn plain_differencing(take partials: List<List<Int>>) -> List<Int> {
  while partials.size > 1 {
    a = remove_most_uneven(edit partials)
    b = remove_most_uneven(edit partials)
    partials.push(List.filled_by(a.size, at => a[at] + b[b.size - 1 - at]).sorted())
  }

  partials[0]
}

fn remove_most_uneven(edit partials: List<List<Int>>) -> List<Int> {
  at = partials.find_min_by(sides => sides[0] - sides[sides.size - 1]) else panic("one is left")
  partials.remove(at)
}

test "it gives the same loads as the plain method" (seed: u32) {
  var rng = random.new(seed)
  range = each(5, 100_000)
  equal_counts = each(false, true)
  group_count = 1 + rng.below(9)
  weights = List.filled_by(rng.below(40), _ => rng.below(range)).sorted().reversed()
  start = if each(false, true) {
    List.filled_by(group_count, _ => Tally { load: rng.below(range), count: 1 })
  } else {
    empty(group_count)
  }

  var partials = List<List<Int>>()
  for row in weights.chunks(if equal_counts { group_count } else { 1 }) {
    partials.push(List.filled_by(group_count, at => row.get(at) else 0).sorted())
  }

  partials.push(start.map(tally => tally.load).sorted())
  expect loads(weights, start, equal_counts) == plain_differencing(partials)
}

test "with uneven pins, it fills up greedily with the lightest items, and differences the rest" (
  seed: u32,
) {
  var rng = random.new(seed)
  range = each(5, 100_000)
  start =
    List.filled_by(1 + rng.below(6), _ => Tally { load: rng.below(range), count: rng.below(4) })
  fullest = start.map(tally => tally.count).max() else panic("there is a group")
  rest_count = rng.below(20)
  weights = List
    .filled_by(rest_count + start.sum(tally => fullest - tally.count), _ => rng.below(range))
    .sorted()
    .reversed()

  var filled = copy start
  for weight in weights[rest_count..] {
    at = filled.find_min_by(tally => (tally.count == fullest, tally.load, tally.count))
      else panic("there is a group")
    filled[at] = Tally { load: filled[at].load + weight, count: filled[at].count + 1 }
  }

  var partials = List<List<Int>>()
  for row in weights[..rest_count].chunks(start.size) {
    partials.push(List.filled_by(start.size, at => row.get(at) else 0).sorted())
  }

  partials.push(filled.map(tally => tally.load).sorted())
  expect loads(weights, start, true) == plain_differencing(partials)
}
