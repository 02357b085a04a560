import ./fixtures { Shape, draw_layout }

// Tries every move and swap from one group to another.
fn best_gain(layout: Layout, giver: Int, taker: Int, equal_counts: Bool) -> Int {
  (from, to) = (layout.tallies[giver], layout.tallies[taker])
  var returns = layout.free.filter(placed => placed.group == taker).map(placed => placed.weight)
  if not equal_counts or from.count > to.count { returns.push(0) }

  var best = 0
  for given in layout.free.filter(placed => placed.group == giver) {
    for weight in returns {
      amount = given.weight - weight
      best = max(best, from.load - max(from.load - amount, to.load + amount))
    }
  }

  best
}

test "each group's lead is the best of all its moves and swaps" (seed: u32) {
  (weights_below, equal_counts) = (each(5, 1000), each(false, true))
  var layout =
    draw_layout(seed, Shape { most_items: 29, weights_below, pins_one_in: 5, equal_counts })
  group_count = layout.tallies.size
  layout.sort_free()
  for giver, lead in find(layout, equal_counts) {
    gains = List.filled_by(group_count, taker => best_gain(layout, giver, taker, equal_counts))
    expect gains.max() == lead.gain and gains[lead.taker] == lead.gain
  }
}
