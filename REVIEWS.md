# Reviews

## 2027-01-07, of e66d70f
I found one bug, which is about time, and no wrong answer, panic or wrong refusal.

### What I tried
- 200,000 drawn requests of up to 16 items in up to 6 groups, against a checker written apart from the package. They mixed both methods, equal counts, pins, last groups, gone groups, sticky marks, zeros, ties and huge weights. Each division was also handed back, and asked for again with pins in place of the marks.
- The edges: no items, 0, 1,000,000 and 1,000,001 groups, the largest and smallest Int, and README.md's first example from another package.
- About 1,400 timed requests of 40,000 to 200,000 items, in 13 shapes of weights and 2 to 1,000 groups, and the slowest shape again at up to a million.

### Bug: with pins and evenly spaced weights, a few hundred groups take minutes
**Input.** The weights are 1 to n. Every second item is pinned, and each group gets the same number of pins, in the order of the list.

```stet
(n, k) = (400_000, 200)
items = List.filled_by(n, at => Item {
  weight: at + 1,
  pin: if at % 2 == 1 { at * k / n } else { none },
})
plan = divide(items, k, equal_counts: true)
```

**The right answer** is a division within seconds. README.md gives about 1 to 10 seconds for a million items on its own test's inputs. It warns only of uneven last groups, and of thousands of groups with a few items in each. This has no last groups, and 200 groups of 2,000 items. With a million items, the same request takes 0.3 s without the pins, and 0.5 s with the pins but without equal counts.

**What it did.** These times are from `stet build`, with up to four runs at once on four cores.

| n | Time |
|-:|-|
| 100,000 | 4.7 s |
| 200,000 | 27 s |
| 400,000 | 148 s, for a gap of 396 |
| 1,000,000 | Stopped after 520 s with no answer, by either method |

It isn't only 200 groups, equal counts or pins:
- With 100 groups, 500,000 items took 69 s. With 32, a million took 21 s.
- With weights of 1,000,000,000 + `at` and no equal counts, 160,000 items in 100 groups took about 15 s by either method.
- With those weights and no pins, but `at * k / n` as every item's last group and every second item sticky, 160,000 items took 7 s in 256 groups, against 0.05 s in 100 or 1,000.

The pattern has to be regular. In 100 groups, 400,000 items took 1.4 s when the pinned half was drawn at random, and 6 s when the weights were drawn and sorted.

### Known gaps, for the owner to decide
README.md or NOTES.md names each of these, so I don't count them as bugs. Here 8@0! is a sticky item of weight 8 whose last group is 0.
1. **Equal counts can move a sticky item, and its place in the list decides which.** In 2 groups, 1@0!, 1@0!, 600@0!, 600@1! moves the first 600 and gives loads of 2 and 1,200. With that 600 listed first, a 1 moves and the loads are 601 and 601. Only `moved` tells the caller that a mark was overruled. Should it refuse, or choose by weight? This is the open question in NOTES.md.
2. **One new test moves many others once there are more machines.** Adding one to 400 moved a median of 29 on 8 machines, but 125 on 32. Adding one to 2,000 on 64 moved 305. Each figure is from 21 suites timed like the demo's. Is it worth that many cold caches to even out every pair of groups? SPEC.md asks it only of the heaviest and the lightest.
3. **Many small groups are slow.** The request in slow/many_rounds.stet took 53 s for 100,000 items, and a caller can't limit the rounds.
4. **With equal counts, items of unknown weight can all land on the heaviest group.** 90, 10, 10, 10, 10, 0, 0, 0 in 2 groups puts all three zeros with the 90.

## 2027-01-07, of e639a4d
I found one bug, which is about how many items move, and no panic, wrong load or broken rule of NOTES.md. The code hasn't changed since the review above, so its bug is still open. I looked mostly at what README.md calls only tested.

### What I tried
- Second runs of suites that aren't timed like the demo's: one very long test, a few long among many short, and nearly equal ones. I counted the moves, and compared them and the heaviest load with a fresh start's.
- The rules for weightless items, against a model written from README.md's words, on 60,000 drawn requests. They all agreed.
- On 40,000 more: which sticky items leave under equal counts, and that a gone group or a pinned item's last group changes no placement. They all agreed.
- 16,800 requests cut from a known perfect division, with and without pins. With 50 items to a group, `excess` was always under 0.01% of a share.
- Times: 24,000 mixes of patterned weights, pins, last groups and marks, with up to about 20,000 items in 2 to 32 groups, and 1,560 first and second runs of 60,000 items in 2 to 6,000 groups. None took half a second. Up to 100,000 items in a million groups took about 2 s at most.

### Bug: with one long test, adding a machine moves three tests in four
**Input.** 399 tests timed like the demo's and one of 45 minutes are divided among 8 machines, and then among 9. No pins, marks or equal counts.

```stet
var rng = random.new(0)
var items = List.filled_by(399, _ => Item { weight: 500 + (rng.below(240_000) >> rng.below(7)) })
items.push(Item { weight: 45m.ms() })

first = divide(items, 8)
next = List.filled_by(items.size, at => Item { ..items[at], last_group: first.group_of[at] })
second = divide(next, 9)
```

**The right answer** moves about 75. README.md says that "most will stay" and that "few items move", gives 75 for an added machine, and warns only of groups with a few items in each. These have about 50, but for the long test's.

Such a division exists, and the package can find it. Give the long test 2 hours in `next`, and 76 move. That division keeps every promise at the true 45 minutes too, since nothing moves when it's handed back, and its gap is no larger: 817,972 ms against 818,009.

**What it did.** It moved 293 of the 400, or 283 by `:greedy`. With no last groups at all, 346 change machine.

It isn't one unlucky suite:
- With seeds 0 to 100, it moved 268 to 311, and a median of 296. Those divisions with the 2 hours moved a median of 65, and all 101 kept the promises.
- It depends on the long test's length, when the other seven machines have about 33 minutes each. In 101 other suites, the median was 90 at 30 minutes, about 294 at 40, 45 and 60 minutes, and 64 at 70.
- With a million tests, and one that's half as long again as the other machines' loads, 646,600 moved.

With equal counts, suites with an hour's test moved a median of 87, so I didn't see it there.

### Known gaps, for the owner to decide
README.md says that the moves aren't always the fewest, and that the gap isn't always the smallest. The first two use suites of 380 tests of 10 to 500 ms and 20 of 1 to 5 minutes, on 8 machines.
1. **With a few long tests among many short ones, adding one long test moves most of the suite.** A new test of 2 minutes moved a median of 220 of the 400, in 41 suites. Always making the exchange that helps most moved 76. With equal counts it moved 345, against 189 that way, and only 273 changed machine with no last groups at all. Adding a machine moved a median of about 300. Part of this is the price of evening out every pair of groups, as in the second gap of the review above. Is that wanted for such suites? If so, README.md's "most will stay" needs a warning.
2. **Last groups can make the run end later.** After a ninth machine was added, the heaviest load was up to 9% over a fresh start's, in 101 suites, though the median was the same.
3. **With three items to a group, the answer can be far from the best.** In 8 groups with a tenth of the items pinned and equal counts, differencing's heaviest load was up to 23% over that of a known perfect division, in 200 requests. The median was 2%.
