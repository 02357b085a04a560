# Notes

## Open questions about the spec
- **What is the "gap from a perfect division"?** It could be the heaviest group against the lightest, or against an even share of the total. The result has both: `gap` is the first, and `excess` is the second.
- **Should every pair of groups be evened out, or only the heaviest and the lightest?** The spec asks only for those two, and doesn't say which they are when loads tie. The package promises more: no permitted move or swap brings *any* two groups closer together. That costs little with a few groups, but with thousands the time can grow with the square of the items. The largest request in slow/many_rounds.stet takes 75 s. A trial that stopped once no heaviest group could be brought closer to a lightest one took under 0.1 s, for the same gap. It would leave the groups in between less even, and withdraw a promise that README.md makes, so it's the owner's choice.
- **Can weights be fractions?** They are whole numbers, so that loads are exact. A caller picks a small enough unit, such as milliseconds.

## Rules that must always hold
1. Each of my items is in exactly one group, and I get as many groups as I asked for.
2. An item that I pinned is in the group that I pinned it to.
3. If I ask for equal counts, no group has two more items than another.
4. No permitted single move or swap would bring the heaviest and lightest groups closer together.
5. The loads and the gap that I'm told are the true ones.
6. My request is refused exactly when it has one of the problems that README.md lists, and I'm told the first.
7. No request makes the package panic, overflow or run forever, though a huge list of items can run out of memory.
8. Without equal counts, a group that was given an unpinned weightless item never has two more weightless items than another group.
9. Without equal counts, adding unpinned weightless items anywhere in my list moves no item that weighs something.

## Other rules that a user would notice
- With equal counts and pins, differencing first fills every group to the count of the fullest, greedily and with the lightest items, and only differences the rest.
- Asking for more groups than items isn't an error, up to 1,000,000 groups, and nor is an empty list. Some groups are then empty.
- If a request has several problems, the one reported is a group count below one or too many groups, or else the first that's met going through the items. An item's weight is checked first, then its pin, and then the total so far. Pins that prevent equal counts come last.
