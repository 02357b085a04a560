# Notes

## Rules that must always hold
An item is *held* if it's pinned, or if it's sticky and in its last group. Any other item is *free*.

1. Each of my items is in exactly one group, and I get as many groups as I asked for.
2. An item that I pinned is in the group that I pinned it to.
3. If I ask for equal counts, no group has two more items than another.
4. No move of a free item, or swap of two, would bring any two groups closer together while keeping rule 3. That includes the heaviest and the lightest. An unpinned sticky item only leaves its last group if that group is gone, or if equal counts leave no room for it beside the held items, and no more of them leave than the counts need.
5. The loads and the gap that I'm told are the true ones.
6. My request is refused exactly when it has one of the problems that README.md lists, and I'm told the first. A last group is only a problem if it's negative.
7. No request makes the package panic, overflow or run forever, though a huge list of items can run out of memory.
8. Without equal counts, a group that has a free weightless item never has two more weightless items than another group.
9. Without equal counts, adding free weightless items anywhere in my list moves no item that weighs something.
10. If every item has a last group, and leaving them all there keeps these rules, nothing moves. So if I hand a division back, and change nothing else, I get that division again.
11. `moved` lists exactly the items that have a last group and aren't in it, in rising order.
12. If an unpinned item left a group, no unpinned item of the same weight came into that group.
13. The sticky mark changes nothing on an item that's pinned, that has no last group, or whose last group is gone.

## Other rules that a user would notice
- With equal counts, and items that are pinned or stay in their last groups, differencing first fills every group to the count of the fullest, greedily and with the lightest items, and only differences the rest.
- With equal counts, the places go to pinned items first, then to sticky ones, and then to the others. A sticky item that gets no place is treated as if it had no mark. A group that's too full gives up those others from the end of the list, and they're placed as new ones are. Moves and swaps can still bring them back.
- If only some of the groups that are crowded with sticky items can keep one more than the rest, those whose pinned and sticky items are lightest on average do.
- A pinned item's last group, or one that's gone, changes only `moved`. If no other item has one, the groups are those of a request with no last groups.
- An empty list of items isn't an error. Every group is then empty, as some are whenever there are more groups than items.
- If a request has several problems, the one reported is a group count below one or too many groups, or else the first that's met going through the items. An item's weight is checked first, then its pin, then its last group, and then the total so far. Pins that prevent equal counts come last.
