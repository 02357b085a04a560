// Times requests whose weights are evenly spaced and whose pins follow the order of the list. Each
// group can then only swap with its neighbors. It fails if one is slow, or breaks a rule.

import evenload { Item, Method, divide }
import ./checks { check }

// Item i weighs `lightest` + i, and the odd ones are pinned.
fn spaced_items(item_count: Int, group_count: Int, lightest: Int) -> List<Item> {
  List.filled_by(item_count, at => Item {
    weight: lightest + at,
    pin: if at % 2 == 1 { at * group_count / item_count } else { none },
  })
}

fn measure(label: Str, items: [Item], group_count: Int, equal_counts: Bool, limit: Duration) {
  for method in Method.all {
    start = Clock.monotonic()
    division = divide(items, group_count, method, equal_counts)
    time = Clock.monotonic() - start
    Console.print(
      "{label}, {items.size} in {group_count}, {method}: {time.ms()} ms, gap {division.gap}"
    )
    check(items, division, equal_counts)
    if time >= limit { panic("it took too long") }
  }
}

fn main() {
  measure("from 1", spaced_items(400_000, 200, 1), 200, equal_counts: true, limit: 10s)
  measure("from 1", spaced_items(500_000, 100, 1), 100, equal_counts: true, limit: 10s)
  measure("from 1", spaced_items(1_000_000, 200, 1), 200, equal_counts: true, limit: 30s)
  measure(
    "from a billion",
    spaced_items(160_000, 100, 1_000_000_000),
    100,
    equal_counts: false,
    limit: 10s,
  )
}
