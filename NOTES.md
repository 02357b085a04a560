# Notes

## Open questions about the spec
None.

## Rules that must always hold
1. Each of my items is in exactly one group, and I get as many groups as I asked for.
2. An item that I pinned is in the group that I pinned it to.
3. If I ask for equal counts, no group has two more items than another.
4. No permitted single move or swap would bring any two groups closer together, including the heaviest and the lightest. None is permitted that takes a sticky item out of its last group.
5. The loads and the gap that I'm told are the true ones.
6. My request is refused exactly when it has one of the problems that README.md lists, and I'm told the first.
7. No request makes the package panic, overflow or run forever, though a huge list of items can run out of memory.
8. Without equal counts, a group that was given an unpinned weightless item never has two more weightless items than another group. Here and in rule 9, a sticky item whose last group still exists counts as pinned.
9. Without equal counts, adding unpinned weightless items anywhere in my list moves no item that weighs something.
10. If I hand a division back as the last groups, and change nothing else, I get that division again and nothing moves.
11. `moved` lists exactly the items that have a last group and aren't in it, in rising order.
12. Whatever last groups I give, all of these rules hold, and only a negative one can get my request refused. An item with a last group is free unless it's pinned, or is sticky and in that group.
13. If every item has a last group, and leaving them all there keeps these rules, nothing moves.
14. If an unpinned item left a group, no unpinned item of the same weight came into that group.
15. An unpinned sticky item never leaves its last group just to even out the loads. It only leaves if that group is gone, or if equal counts leave no room for it beside the pinned items and the sticky ones that stay. No more of them leave than the counts need.
16. The sticky mark changes nothing on an item that's pinned, that has no last group, or whose last group is gone.

## Other rules that a user would notice
- With equal counts, and items that are pinned or stay in their last groups, differencing first fills every group to the count of the fullest, greedily and with the lightest items, and only differences the rest.
- With equal counts, a group that's too full gives up its items that are neither pinned nor sticky, starting from the end of the list, and they're placed as new ones are. Moves and swaps can still bring them back.
- With equal counts, the places go to pinned items first, then to sticky ones, and then to the others. A sticky item that gets no place is treated as if it had no mark.
- If only some of the groups that are crowded with sticky items can keep one more than the rest, those whose pinned and sticky items are lightest on average do.
- A pinned item's last group, or one that's gone, changes only `moved`. If no other item has one, the groups are those of a request with no last groups.
- Asking for more groups than items isn't an error, up to 1,000,000 groups, and nor is an empty list. Some groups are then empty.
- If a request has several problems, the one reported is a group count below one or too many groups, or else the first that's met going through the items. An item's weight is checked first, then its pin, then its last group, and then the total so far. Pins that prevent equal counts come last.
