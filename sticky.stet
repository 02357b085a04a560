// Keeps sticky items in their homes, by pinning them there before the items are divided.

part of evenload

// Returns the items with no marks, and with a pin on each sticky one that can stay in its home.
fn with_sticky_pinned(items: [Item], group_count: Int, equal_counts: Bool) -> List<Item>
    fails Problem {
  unmarked = items.map(item => Item { ..item, sticky: false })
  homes = items.map(item => if item.sticky { home_of(item, group_count) } else { none })
  if equal_counts {
    return pinned_while_there_is_room(unmarked, homes, group_count)
  }

  List.filled_by(items.size, at => Item { ..unmarked[at], pin: homes[at] else items[at].pin })
}

// Goes down the list, and pins each item to its entry in `homes`. A last group mustn't prevent
// equal counts, so an item that they leave no room for stays unpinned.
fn pinned_while_there_is_room(take items: List<Item>, homes: [Int?], group_count: Int) -> List<Item>
    fails Problem {
  var layout = Layout.new(group_count)
  free = place_pinned(edit layout, items)
  var quota = Quota.for_adding(free.size, layout.tallies) else fail :pins_prevent_equal_counts
  var counts = layout.tallies.map(tally => tally.count)
  for at, home in homes {
    if home is some(group) and quota.admit(counts[group]) {
      counts[group] += 1
      items[at].pin = group
    }
  }

  items
}
