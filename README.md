# evenload
This package divides weighted items among a fixed number of groups so that their loads come out even, as when a test runner wants eight machines to finish together. You can pin an item to a group, or ask for equal head counts. A new division can start from the last one, so that few items move.

Add it to a Stet program with `stet add DIR you/evenload`, where DIR is this folder.

## Divide a suite, and then divide it again
This program shares five tests between two machines. Then it adds a test, and gives each of the others the group that it had last time.

```stet
import you/evenload { Division, Item, divide }

const names: List<Text> = ["login", "search", "upload", "billing", "render", "export"]

fn show(title: Str, plan: Division) {
  moved = plan.moved.map(at => names[at]).join(", ")
  Console.print("{title}: gap {plan.gap} s, moved [{moved}]")
  for machine, group in plan.groups {
    tests = group.items.map(at => names[at]).join(", ")
    Console.print("  machine {machine}, {group.load} s: {tests}")
  }
}

fn main() {
  var items: List<Item> = [
    Item { weight: 80 },
    Item { weight: 70 },
    Item { weight: 60 },
    Item { weight: 50 },
    Item { weight: 40, pin: 0 },  // This one has to be in group 0.
  ]

  first = divide(items, 2)
  show("First run", first)

  // Each test starts where it was. The new one has no last group.
  for at, group in first.group_of { items[at].last_group = group }
  items.push(Item { weight: 30 })
  show("Second run", divide(items, 2))

  // A test that's costly to move can be made to stay in its last group.
  items[1].sticky = true
  show("Second run, with search sticky", divide(items, 2))
}
```
```text
First run: gap 0 s, moved []
  machine 0, 150 s: upload, billing, render
  machine 1, 150 s: login, search
Second run: gap 10 s, moved [search, billing]
  machine 0, 170 s: search, upload, render
  machine 1, 160 s: login, billing, export
Second run, with search sticky: gap 10 s, moved [login, upload]
  machine 0, 170 s: login, billing, render
  machine 1, 160 s: search, upload, export
```

The gap is the heaviest load minus the lightest. It's usually near the smallest possible, but isn't always the smallest. demo/main.stet is a longer example, with 300 tests on eight machines.

## What's proved, and what's only tested
These promises are proved for both methods, and for any last groups and sticky marks. An item is *held* if it's pinned, or if it's sticky and in its last group. Any other item is *free*.

- Every call comes to an end, and none panics or overflows.
- Each item is in exactly one group, and every pinned item is in its own.
- With equal counts, the groups' sizes differ by at most one.
- No two groups could be brought closer together by moving one free item between them or swapping two. With equal counts, only moves to a group with fewer items are permitted.
- An unpinned sticky item stays in its last group, unless that group is gone or equal counts leave no room for it.
- The loads, the gap and the list of moved items are the true ones.
- If you hand a division back as the last groups, and change nothing else, you get that division again.

It's only tested that the gap is small, that few items move when some have to, and that the answer comes quickly. Hundreds of items take about a millisecond at most, but [some large requests take minutes](#speed).

The rest of this page is for reference, with [the proofs in full](#the-proofs-in-full) near its end.

## The call
The call is `divide(items, group_count, method: :differencing, equal_counts: false)`, and you can leave out the last two. Weights are whole numbers, zero or more, and items and groups are numbered from 0.

| Option | What it does |
|-|-|
| `method: :differencing` | This is Karmarkar-Karp. It keeps merging the two most uneven partial groupings, so that heavy sides meet light ones. |
| `method: :greedy` | It puts each item in the lightest group so far, heaviest item first. |
| `equal_counts: true` | It keeps the groups' sizes within one of each other, even if that leaves a larger gap. Pinned items count. |

Either method is followed by moves and swaps, until none brings any two groups closer together. Neither method always wins, so if the last bit matters, try both. The same request always gives the same division.

| The result has | Which is |
|-|-|
| `groups` | For each group, its `items`, as positions in your list in rising order, and its `load`. |
| `group_of` | For each item, the position of its group. |
| `gap` | The heaviest load minus the lightest. A perfect division has 0, or 1 if the total doesn't divide evenly. |
| `excess` | The heaviest load minus an even share, rounded up. No division could lighten the heaviest group by more. |
| `moved` | The positions, in rising order, of the items that have a last group and are now in another. |

The call fails with a `Problem`, which prints as a sentence: `:no_groups`, `:too_many_groups`, `:negative_weight(item)`, `:pin_out_of_range(item)`, `:negative_last_group(item)`, `:total_too_large` (for an Int), or `:pins_prevent_equal_counts`. There are too many groups when their count is both over 1,000,000 and over the number of items. That limit is fixed.

## Last groups
Usually most items stay in their last groups, and an item without one is new. These rules hold for either method, with or without equal counts:
- A last group is only a preference, and the item can be moved or swapped unless it's pinned or sticky.
- A pin wins over a last group, sticky or not. If they differ, the item is listed as moved.
- A last group of `group_count` or more is gone. Its items are placed as new ones are, and listed as moved. New items are placed by your method, around those that have a place.
- Last groups never prevent equal counts. A group that's too full gives items up.
- A negative last group is refused, even on a pinned item.

**The price is that the gap can be larger than a fresh start would give,** and it stays so for as long as no single move or swap helps. Weights of 9 and 9 in one group, with 7, 7, 4 and 4 in the other, keep their gap of 4, though a fresh start gives 0. If the gap matters more than the moves, leave the last groups out.

Few items move, though not always the fewest possible. test/reruns.stet draws 101 suites of 400 tests, timed like the demo's but unpinned, and divides each among eight machines. These are the medians for the run after a change, by whichever method did worse, with the gap as a part of an even share.

| The change | Tests moved | Gap | Tests moved, with equal counts | Gap |
|-|-:|-:|-:|-:|
| One test is added | 28 | 0.0003% | 29 | 0.0003% |
| One test is removed | 29 | 0.0003% | 29 | 0.0003% |
| Every time changes by up to 2% | 36 | 0.0003% | 37 | 0.0003% |
| The last of 50 such changes, each starting from the run before | 36 | 0.0003% | 37 | 0.0003% |
| A machine is added | 64 | 0.0025% | 94 | 0.0004% |
| A machine is taken away | 73 | 0.0002% | 88 | 0.0002% |

**Suites with a few long tests among many short ones move more, and so do those on more machines,** since every pair of groups still has to be evened out. These are medians too, without equal counts unless they say so. In each, the heaviest load's median is no more than 0.01% over a fresh start's.

| The suite | The change | Tests moved |
|-|-|-:|
| 399 like the demo's and one of 45 minutes | A ninth machine is added | 58 |
| The same, at the worst length from 5 minutes to a day | A ninth machine is added | 82 |
| 380 of 10 to 500 ms and 20 of 1 to 5 minutes | A test of 2 minutes is added | 85 |
| The same, with equal counts | A test of 2 minutes is added | 219 |
| The same, without equal counts | A ninth machine is added | 112 |
| 400 like the demo's, on 32 machines | One test is added | 108 |

With only a few items to a group, even a small change can move most of them. So can a large request whose swaps are slow to settle, as with the pins under Speed, since its items may then be dealt afresh.

## Sticky items
If an item is costly to move, but you don't care which group it gets, mark it as `sticky`. These rules hold for either method, with or without equal counts:
- A sticky item stays in its last group, even if moving or swapping it would bring two groups closer. The other items are divided around it, as they are around a pinned one.
- The mark changes nothing on an item that has no last group, or whose last group is gone. Those are placed, moved and swapped like any new item.

**Equal counts come before the mark.** A group that's too full gives up its other unpinned items first. If there's still no room for all of the sticky ones, as few leave as the counts need, and they're listed as moved. The weights decide which, so that the loads come out even, though **it isn't always the best choice.** Among equal weights in one group, the last in your list go. With all 400 tests sticky, a ninth machine takes 44 of them, and leaves a median gap of 0.2% of an even share.

**The mark can leave a larger gap.** Sticky weights of 8 and 7 in one group, with 2 and 1 in the other, keep their gap of 12, though without the marks it would be 0. A few marks among many items cost little. With 20 of the 400 tests marked, the median gaps in the table above stay under 0.004%.

## Items that weigh nothing
A weight of 0 can stand for one that you don't know yet. Without equal counts, these rules hold for either method:
- The items that have a weight or a pin are divided exactly as if the unpinned weightless ones weren't in the list.
- Then, going down your list, each unpinned weightless item stays in its last group if an even share is still possible with it there. That means that no group with an unpinned weightless item ends up with two more weightless items than another.
- Each of the rest, in the order of your list, goes to the group that has the fewest weightless items so far. Those that are pinned or that stayed count, wherever they are in the list.
- If groups tie, it goes to the lightest of them, by the loads in the result. If they still tie, it goes to the one with the fewest items so far, and then to the lowest numbered.

So weights of 5, 4 and 3 with thirty zeros give three groups of 11 items. **Even the heaviest group takes its share,** so if you can estimate a weight, give the estimate.

A sticky weightless item counts as pinned in all of this, if it has a last group that isn't gone.

With equal counts this rule doesn't apply, and weightless items are divided along with the others. They can then all end up in the heaviest group.

## Speed
A million items take up to about a second in 8 groups, and up to about half a minute in 300,000, on the inputs in test/large.stet.

With last groups, a million items in 8 groups take up to about 3 seconds, even if all were last in one, or all are sticky and equal counts make some leave.

These inputs are known to be slower:
- **Pins or sticky marks that follow the order of the weights,** so that each group holds a narrow band of them. In test/spaced_pins.stet, with evenly spaced weights in 200 groups, 400,000 items take under 2 seconds and a million take about 4. With drawn weights, a million in 10,000 groups took 14.
- **Last groups that are far from even, in hundreds of groups or more.** A million items that were all in one group took up to 26 seconds to spread over 1,000 groups, and a minute and a half over 300,000. The first million squares took half a minute in 727 groups, when their last groups followed their order.

**With thousands of groups and only a few items in each, the time can grow with the square of the items.** Evenly spaced weights are among the slow inputs. In slow/many_rounds.stet, with two items to a group, 12,500 items take under a second and 100,000 take over a minute. The number of rounds of swaps has no useful proved limit, so limit the size of a request that comes from outside.

Memory grows with the items plus the groups, empty ones included.

## The proofs in full
The exact words are the claims on `divide` in evenload.stet, the four public lemmas in lemmas.stet, and their terms in promises.stet. None rests on a last check of the answer. They prove the promises near the top of this page, even if the weights add up to the largest Int, and these as well.

**A request is refused** exactly when it has one of the problems listed under [The call](#the-call), and you're told the first in the order that NOTES.md gives. Pins only prevent equal counts if no way of dividing the items has both.

**In every division that's returned:**
- There are as many groups as you asked for, and each lists its items in rising order.
- An unpinned sticky item only leaves a group that's still there if the counts couldn't be equal with it there and the held items where they are.
- With equal counts, no other division that has them and keeps the pins would leave more of those sticky items in their last groups.
- Without equal counts, a group with a free weightless item never has two more weightless items than another group.
- `gap`, `excess` and `moved` are as the table above says. The limit that `excess` sets holds even for a division that ignores pins and counts.
- An item never makes way for its equal. If an unpinned item left a group, no unpinned item of the same weight came into it.

**Nothing moves** if every item has a last group, and leaving them all there keeps the promises.

**Without equal counts, adding free weightless items** anywhere in your list moves no item that weighs something. It can move other free weightless items, even out of their last groups. Adding a held one can move items that weigh something too.

**A sticky mark acts as a pin would.** You get the same division as if you had pinned each sticky item to its last group, unless those pins would be refused. The mark changes nothing on an item that's already pinned, that has no last group, or whose last group is gone.

**Where the proofs stop:**
- They don't limit time or memory. Some large requests take many minutes, and running out of memory stops your program.
- They take Stet's standard library at its word. That includes one claim that it doesn't prove itself: a sort only asks for the keys of the items in its list.
- It's proved that the method you asked for is called, and that `:greedy` never calls differencing. Which groups a method chooses isn't proved, beyond the rules above.
- They allow any division that no single move or swap improves, even if another has a much smaller gap.

**These are only tested:**
- That the two methods follow their descriptions. Each is compared with a plain version, with and without pins and equal counts.
- That `divide` hands the method its items heaviest first and starts from its answer, and that the defaults are differencing and any counts.
- How few items move when some have to, and how small the gap is then. The proofs would allow nearly all of them to move.
- That new items are placed around those that stay, and that an item whose group is gone is placed as a new one.
- Which sticky items leave when equal counts have no room for all: that the loads come out nearly even, and that the last of equal ones go.
- Which weightless items stay when not all can, that the rest are shared out in the order of your list, and how their ties are broken.
- That pins with evenly spaced weights take seconds.
- The sentence that a `Problem` prints as.

## The tests
`stet test` runs the .tests files, including those in tests/, which check whole divisions against slow models. test/ has scripts that measure times and moves on large requests, and they only run with `--scripts`. AGENTS.md says more.
