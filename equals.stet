// Makes sure that no item has made way for its equal. Two items of the same weight can trade places
// without changing any load or count, so this undoes none of the moves and swaps.

import ./layout { Layout, have_same_items }

// A weight and a group.
type Place = (Int, Int)

// Sends each free item back to its home if a visitor of the same weight is there, which is an item
// that isn't at home. `homes` has an entry for each of the caller's items.
pub fn send_home(edit layout: Layout, homes: [Int?]) {
  var visitors = find_visitors(layout, homes)
  for at in 0..layout.free.size {
    // A trade puts the visitor at this position, and it may have a home to go to as well.
    loop {
      placed = layout.free[at]
      home = homes[placed.item] else break
      if home == placed.group { break }
      other = pop_visitor(edit visitors, (placed.weight, home)) else break
      if not is_at_home(layout, other, homes) { layout.trade_places(at, other) }
    }
  }
}

// Returns the visitors' positions in `layout.free`, by their place.
fn find_visitors(layout: Layout, homes: [Int?]) -> Map<Place, List<Int>> {
  var visitors = Map<Place, List<Int>>()
  for at, placed in layout.free {
    if not is_at_home(layout, at, homes) {
      visitors.get_or_insert((placed.weight, placed.group), []).push(at)
    }
  }

  visitors
}

fn pop_visitor(edit visitors: Map<Place, List<Int>>, place: Place) -> Int? {
  edit positions = visitors.get(place) else return none
  positions.pop()
}

fn is_at_home(layout: Layout, at: Int, homes: [Int?]) -> Bool {
  homes[layout.free[at].item] == layout.free[at].group
}
