# evenload
Divides weighted items among a fixed number of groups so that their loads come out even, as when a test runner wants eight machines to finish together. Items can be pinned to a group, and the groups can be held to equal head counts.

Add it to a Stet program with `stet add DIR you/evenload`, where DIR is this folder.

```stet
import you/evenload { Item, divide }

fn main() {
  names = ["login", "search", "upload", "billing", "render"]
  items = [
    Item { weight: 80 },
    Item { weight: 70 },
    Item { weight: 60 },
    Item { weight: 50 },
    Item { weight: 40, pin: 0 },  // This one has to be in group 0.
  ]

  plan = divide(items, 2)
  for group in plan.groups {
    Console.print("{group.load} s: {group.items.map(at => names[at]).join(", ")}")
  }

  Console.print("gap: {plan.gap} s")
}
```
```text
150 s: upload, billing, render
150 s: login, search
gap: 0 s
```

demo/main.stet is a longer example, with 300 tests on eight machines.

## The call
`divide(items, group_count, method: :differencing, equal_counts: false)`. The last two can be left out. Weights are whole numbers, zero or more, and items and groups are numbered from 0.

| Option | What it does |
|-|-|
| `method: :differencing` | Karmarkar-Karp. It keeps merging the two most uneven partial groupings, so that heavy sides meet light ones. |
| `method: :greedy` | Puts each item in the lightest group so far, heaviest item first. |
| `equal_counts: true` | Keeps the groups' sizes within one of each other, even if that leaves a larger gap. Pinned items count. |

Either method is followed by moves and swaps, until none brings any two groups closer together. That's usually near the best division, but isn't always the best, and neither method always wins. If the last bit matters, try both. The same request always gives the same division.

| The result has | Which is |
|-|-|
| `groups` | For each group, its `items`, as positions in your list in rising order, and its `load`. |
| `group_of` | For each item, the position of its group. |
| `gap` | The heaviest load minus the lightest. A perfect division has 0, or 1 if the total doesn't divide evenly. |
| `excess` | The heaviest load minus an even share, rounded up. No division could lighten the heaviest group by more. |

It fails with a `Problem`, which prints as a sentence: `:no_groups`, `:negative_weight(item)`, `:pin_out_of_range(item)`, `:total_too_large` (for an Int), or `:pins_prevent_equal_counts`.

## Speed
Hundreds of items take under a millisecond. A million take under a second in 8 groups, and up to 7 seconds in 300,000, on the inputs in test/large.stet. The number of rounds of swaps has no useful proved limit. Memory grows with the items plus the groups, empty ones included, so set your own limit on a group count that comes from outside.

## What's proved
These hold for every division that `divide` returns, by either method. The exact words are its claims, and promises.stet.
- There are as many groups as you asked for, and each item is in exactly one.
- Every pinned item is in its group.
- No move of a free item, and no swap of two, would bring any two groups closer together, so none would for the heaviest and the lightest. With equal counts, only moves to a group with fewer items are permitted.
- Each load is the sum of its items' weights. `gap` is the heaviest load minus the lightest, and `excess` is the heaviest minus an even share.

It's also proved that the moves and swaps come to an end, that a request with no groups, a negative weight, a pin out of range or too large a total is refused, and that no other is refused unless it asks for equal counts.

**Checked on every call:** with equal counts, the sizes differ by at most one. The first placement is checked, and would panic if it were wrong. The moves and swaps are proved to keep it so.

**Only tested:**
- That equal counts are refused exactly when the pins rule them out, and which `Problem` a refusal names.
- That the two methods follow their descriptions. Differencing is compared with a plain version, and greedy with examples.
- That a call doesn't panic, and that the first placement comes to an end. tests/rules.tests checks whole divisions by trying every move and swap, with totals up to the largest Int.
