import random
import ./layout { Placed }

// Tries every move and swap from one group to another.
fn best_gain(layout: Layout, giver: Int, taker: Int, equal_counts: Bool) -> Int {
  (from, to) = (layout.tallies[giver], layout.tallies[taker])
  var returns = layout.free.filter(placed => placed.group == taker).map(placed => placed.weight)
  if not equal_counts or from.count > to.count { returns.push(0) }

  var best = 0
  for given in layout.free.filter(placed => placed.group == giver) {
    for weight in returns {
      amount = given.weight - weight
      best = max(best, from.load - max(from.load - amount, to.load + amount))
    }
  }

  best
}

test "each group's lead is the best of all its moves and swaps" (seed: u32) {
  (range, equal_counts) = (each(5, 1000), each(false, true))
  var rng = random.new(seed), layout = Layout.new(1 + rng.below(6))
  group_count = layout.tallies.size
  for item in 0..rng.below(30) {
    group = if equal_counts { item % group_count } else { rng.below(group_count) }
    placed = Placed { item, weight: rng.below(range), group }
    if rng.below(5) == 0 { layout.pin(placed) } else { layout.place(placed) }
  }

  layout.sort_free()
  for giver, lead in find(layout, equal_counts) {
    gains = List.filled_by(group_count, taker => best_gain(layout, giver, taker, equal_counts))
    expect gains.max() == lead.gain and gains[lead.taker] == lead.gain
  }
}
