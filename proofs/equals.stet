// What's known about the lists of visitors as items are sent home.

part of equals

spec fn listed(visitors: Map<Place, List<Int>>, place: Place) -> [Int] {
  if visitors.get(place) is some(positions) { positions } else { [] }
}

spec fn total_size(visitors: Map<Place, List<Int>>) -> Int {
  claim result >= 0

  visitors.values().sum(positions => positions.size)
}

// Each position is listed under its own place.
spec fn is_true_to(visitors: Map<Place, List<Int>>, layout: Layout) -> Bool {
  every place: Place {
    every at in listed(visitors, place) {
      0 <= at < layout.free.size and place == (layout.free[at].weight, layout.free[at].group)
    }
  }
}

spec fn lists_all(visitors: Map<Place, List<Int>>, free: [Placed], homes: [Int?]) -> Bool {
  every at, placed in free {
    homes[placed.item] == placed.group or listed(visitors, (placed.weight, placed.group)).has(at)
  }
}

// The item is at home or has none, or there's no visitor left to trade with.
spec fn is_done(placed: Placed, visitors: Map<Place, List<Int>>, homes: [Int?]) -> Bool {
  if homes[placed.item] is some(home) {
    home == placed.group or listed(visitors, (placed.weight, home)).is_empty()
  }
}
