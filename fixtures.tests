// Tallies and layouts for the private modules' tests to start from.

import random
import ./layout { Layout, Placed, Tally }

pub fn empty(group_count: Int) -> List<Tally> { List.filled(group_count, Tally {}) }

// Returns a layout that has free items of these weights in these groups.
pub fn layout_of(groups: [List<Int>]) -> Layout {
  var layout = Layout.new(groups.size)
  for group, weights in groups {
    for weight in weights {
      layout.place(Placed { item: layout.free.size, weight, group })
    }
  }

  layout
}

// What kind of layout to draw.
pub data Shape {
  fewest_groups: Int = 1,
  most_groups: Int = 6,
  most_items: Int,
  weights_below: Int,
  pins_one_in: Int? = none,
  equal_counts: Bool = false,

  // One item in eight is twenty times as heavy. Without equal counts, the later groups may be
  // empty.
  is_lopsided: Bool = false,
}

pub fn draw_layout(seed: u32, shape: Shape) -> Layout {
  var rng = random.new(seed)
  group_count = shape.fewest_groups + rng.below(shape.most_groups - shape.fewest_groups + 1)
  used_count = if shape.is_lopsided { 1 + rng.below(group_count) } else { group_count }

  var layout = Layout.new(group_count)
  for item in 0..rng.below(shape.most_items + 1) {
    var weight = rng.below(shape.weights_below)
    if shape.is_lopsided and rng.below(8) == 0 { weight *= 20 }

    group = if shape.equal_counts { item % group_count } else { rng.below(used_count) }
    placed = Placed { item, weight, group }
    is_pinned = shape.pins_one_in is some(odds) and rng.below(odds) == 0
    if is_pinned { layout.pin(placed) } else { layout.place(placed) }
  }

  layout
}
