// Why every exchange that's proposed is between real items and groups, and does no harm.

part of rebalance

// The layout has the same items as `before`, keeps any equal counts, and is no different if nothing
// would have helped.
spec fn only_improves(layout: Layout, before: Layout, equal_counts: Bool) -> Bool {
  have_same_items(layout, before)
    and (not equal_counts or counts_are_within_one(layout.tallies))
    and (not nothing_helps(before, equal_counts) or identical(layout, before))
}

spec fn Member.is_in(self, layout: Layout) -> Bool { 0 <= @at < layout.free.size and @weight >= 0 }

spec fn Exchange.is_in(self, layout: Layout) -> Bool {
  @given.is_in(layout) and if @taken is some(taken) { taken.is_in(layout) }
}

spec fn Pair.is_in(self, layout: Layout) -> Bool {
  0 <= @giver < layout.tallies.size
    and 0 <= @taker < layout.tallies.size
    and (every given in @gives { given.is_in(layout) })
    and every taken in @takes { taken.is_in(layout) }
}

spec fn Round.is_for(self, layout: Layout) -> Bool {
  @members.size == layout.tallies.size
    and @is_paired.size == layout.tallies.size
    and @loads.size == layout.tallies.size
    and (every load in @loads { load >= 0 })
    and (every group in @order { 0 <= group < layout.tallies.size })
    and 0 <= @light
    and @heavy < @order.size
    and every group in @members {
      every member in group { member.is_in(layout) }
    }
}
