# Reviews

## 2027-01-07, of e66d70f
I found one bug, which is about time, and no wrong answer, panic or wrong refusal.

### What I tried
- 200,000 drawn requests of up to 16 items in up to 6 groups, against a checker written apart from the package. They mixed both methods, equal counts, pins, last groups, gone groups, sticky marks, zeros, ties and huge weights. Each division was also handed back, and asked for again with pins in place of the marks.
- The edges: no items, 0, 1,000,000 and 1,000,001 groups, the largest and smallest Int, and README.md's first example from another package.
- About 1,400 timed requests of 40,000 to 200,000 items, in 13 shapes of weights and 2 to 1,000 groups, and the slowest shape again at up to a million.

### Bug: with pins and evenly spaced weights, a few hundred groups take minutes
**Input.** The weights are 1 to n. Every second item is pinned, and each group gets the same number of pins, in the order of the list.

```stet
(n, k) = (400_000, 200)
items = List.filled_by(n, at => Item {
  weight: at + 1,
  pin: if at % 2 == 1 { at * k / n } else { none },
})
plan = divide(items, k, equal_counts: true)
```

**The right answer** is a division within seconds. README.md gives about 1 to 10 seconds for a million items on its own test's inputs. It warns only of uneven last groups, and of thousands of groups with a few items in each. This has no last groups, and 200 groups of 2,000 items. With a million items, the same request takes 0.3 s without the pins, and 0.5 s with the pins but without equal counts.

**What it did.** These times are from `stet build`, with up to four runs at once on four cores.

| n | Time |
|-:|-|
| 100,000 | 4.7 s |
| 200,000 | 27 s |
| 400,000 | 148 s, for a gap of 396 |
| 1,000,000 | Stopped after 520 s with no answer, by either method |

It isn't only 200 groups, equal counts or pins:
- With 100 groups, 500,000 items took 69 s. With 32, a million took 21 s.
- With weights of 1,000,000,000 + `at` and no equal counts, 160,000 items in 100 groups took about 15 s by either method.
- With those weights and no pins, but `at * k / n` as every item's last group and every second item sticky, 160,000 items took 7 s in 256 groups, against 0.05 s in 100 or 1,000.

The pattern has to be regular. In 100 groups, 400,000 items took 1.4 s when the pinned half was drawn at random, and 6 s when the weights were drawn and sorted.

### Known gaps, for the owner to decide
README.md or NOTES.md names each of these, so I don't count them as bugs. Here 8@0! is a sticky item of weight 8 whose last group is 0.
1. **Equal counts can move a sticky item, and its place in the list decides which.** In 2 groups, 1@0!, 1@0!, 600@0!, 600@1! moves the first 600 and gives loads of 2 and 1,200. With that 600 listed first, a 1 moves and the loads are 601 and 601. Only `moved` tells the caller that a mark was overruled. Should it refuse, or choose by weight? This is the open question in NOTES.md.
2. **One new test moves many others once there are more machines.** Adding one to 400 moved a median of 29 on 8 machines, but 125 on 32. Adding one to 2,000 on 64 moved 305. Each figure is from 21 suites timed like the demo's. Is it worth that many cold caches to even out every pair of groups? SPEC.md asks it only of the heaviest and the lightest.
3. **Many small groups are slow.** The request in slow/many_rounds.stet took 53 s for 100,000 items, and a caller can't limit the rounds.
4. **With equal counts, items of unknown weight can all land on the heaviest group.** 90, 10, 10, 10, 10, 0, 0, 0 in 2 groups puts all three zeros with the 90.
