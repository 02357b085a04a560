// Times a request that needs many rounds of swaps, at sizes that double. The weights are
// consecutive numbers with a few far heavier ones among them, and there are two items to a group.
// That's the price of evening out every pair of groups, which README.md warns of.

import evenload { Item, divide }

fn main() {
  for item_count in [12_500, 25_000, 50_000, 100_000] {
    items = List.filled_by(item_count, at => Item {
      weight: if at % 100 == 0 { 1_000_000 } else { 1000 + at },
    })

    start = Clock.monotonic()
    division = divide(items, item_count / 2)
    time = Clock.monotonic() - start
    Console.print("{item_count} items: {time.ms()} ms, gap {division.gap}")
  }
}
