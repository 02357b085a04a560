// Times requests whose weights are evenly spaced and whose pins follow the order of the list. Each
// group can then only swap with its neighbors. It fails if one is slow, or breaks a rule.

import evenload { Item, Method, divide }
import random
import ./checks { check }

// Item i weighs `lightest` + i, and the odd ones are pinned.
fn spaced_items(item_count: Int, group_count: Int, lightest: Int) -> List<Item> {
  List.filled_by(item_count, at => Item {
    weight: lightest + at,
    pin: if at % 2 == 1 { at * group_count / item_count } else { none },
  })
}

fn measure(label: Str, items: [Item], group_count: Int, equal_counts: Bool, limit: Duration) {
  for method in Method.all {
    start = Clock.monotonic()
    division = divide(items, group_count, method, equal_counts)
    time = Clock.monotonic() - start
    Console.print(
      "{label}, {items.size} in {group_count}, {method}: {time.ms()} ms, gap {division.gap}"
    )
    check(items, division, equal_counts)
    if time >= limit { panic("it took too long") }
  }
}

// Draws a request of the same kind, with any count of groups, which seldom divides the items
// evenly. The weights rise in equal steps, in runs or at random, and the odd items are pinned or
// sticky.
fn measure_drawn(seed: Int) {
  var rng = random.new(seed), weight = [0, 1_000_000_000][rng.below(2)]
  equal_counts = weight == 0 or rng.below(2) == 0
  (item_count, group_count) = (200_000 + rng.below(1000), 50 + rng.below(400))
  (step, spacing, is_sticky) = (1 + rng.below(3), rng.below(3), rng.below(3) == 0)

  var items = List<Item>()
  for at in 0..item_count {
    weight += [step, Int(at % 7 == 0), rng.below(1000)][spacing]
    group = at * group_count / item_count
    items.push(
      if is_sticky {
        Item { weight, last_group: group, sticky: at % 2 == 1 }
      } else {
        Item { weight, pin: if at % 2 == 1 { group } else { none } }
      }
    )
  }

  measure("seed {seed}", items, group_count, equal_counts, limit: 10s)
}

fn main() {
  for seed in 0..12 { measure_drawn(seed) }

  measure("from 1", spaced_items(400_000, 200, 1), 200, equal_counts: true, limit: 10s)
  measure("from 1", spaced_items(500_000, 100, 1), 100, equal_counts: true, limit: 10s)
  measure("from 1", spaced_items(1_000_000, 200, 1), 200, equal_counts: true, limit: 30s)
  measure(
    "from a billion",
    spaced_items(160_000, 100, 1_000_000_000),
    100,
    equal_counts: false,
    limit: 10s,
  )
}
