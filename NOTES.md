# Notes

## Open questions about the spec
None.

## Rules that must always hold
1. Each of my items is in exactly one group, and I get as many groups as I asked for.
2. An item that I pinned is in the group that I pinned it to.
3. If I ask for equal counts, no group has two more items than another.
4. No permitted single move or swap would bring any two groups closer together, including the heaviest and the lightest.
5. The loads and the gap that I'm told are the true ones.
6. My request is refused exactly when it has one of the problems that README.md lists, and I'm told the first.
7. No request makes the package panic, overflow or run forever, though a huge list of items can run out of memory.
8. Without equal counts, a group that was given an unpinned weightless item never has two more weightless items than another group.
9. Without equal counts, adding unpinned weightless items anywhere in my list moves no item that weighs something.

## Other rules that a user would notice
- With equal counts and pins, differencing first fills every group to the count of the fullest, greedily and with the lightest items, and only differences the rest.
- Asking for more groups than items isn't an error, up to 1,000,000 groups, and nor is an empty list. Some groups are then empty.
- If a request has several problems, the one reported is a group count below one or too many groups, or else the first that's met going through the items. An item's weight is checked first, then its pin, and then the total so far. Pins that prevent equal counts come last.
