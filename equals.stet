// Makes sure that no item has made way for its equal. Two items of the same weight can trade places
// without changing any load or count, so this undoes none of the moves and swaps.

part proofs/equals

import ./layout { Layout, Place, Placed, have_same_items }

pub spec fn are_at_home(free: [Placed], homes: [Int?]) -> Bool {
  every placed in free { homes[placed.item] == placed.group }
}

// No free item is away from a home in which a visitor weighs the same.
pub spec fn none_is_displaced(layout: Layout, homes: [Int?]) -> Bool {
  every resident in layout.free {
    every other in layout.free {
      if resident.weight == other.weight
          and homes[resident.item] == other.group
          and homes[other.item] != other.group {
        resident.group == other.group
      }
    }
  }
}

// Sends each free item back to its home if a visitor of the same weight is there, which is an item
// that isn't at home. `homes` has an entry for each of the caller's items.
pub fn send_home(edit layout: Layout, homes: [Int?]) {
  proved require every placed in layout.free { 0 <= placed.item < homes.size }
  claim have_same_items(layout, old layout) and layout.has_places_of(old layout)
  claim none_is_displaced(layout, homes)
  claim if are_at_home(old layout.free, homes) { layout.free == old layout.free }
  claim never panics
  claim terminates

  var visitors = find_visitors(layout, homes)
  for at in 0..layout.free.size {
    invariant have_same_items(layout, old layout) and layout.has_places_of(old layout)
    invariant every placed in layout.free { 0 <= placed.item < homes.size }
    invariant is_true_to(visitors, layout) and lists_all(visitors, layout.free, homes)
    invariant if are_at_home(old layout.free, homes) { layout.free == old layout.free }
    invariant every done in 0..at { is_done(layout.free[done], visitors, homes) }

    // A trade puts the visitor at this position, and it may have a home to go to as well.
    loop {
      invariant have_same_items(layout, old layout) and layout.has_places_of(old layout)
      invariant every placed in layout.free { 0 <= placed.item < homes.size }
      invariant is_true_to(visitors, layout) and lists_all(visitors, layout.free, homes)
      invariant if are_at_home(old layout.free, homes) { layout.free == old layout.free }
      invariant every done in 0..at { is_done(layout.free[done], visitors, homes) }
      decreases total_size(visitors)

      placed = layout.free[at]
      home = homes[placed.item] else break
      if home == placed.group { break }
      other = pop_visitor(edit visitors, (placed.weight, home)) else break
      if not is_at_home(layout, other, homes) { layout.trade_places(at, other) }
    }
  }
}

// Returns the visitors' positions in `layout.free`, by their place.
fn find_visitors(layout: Layout, homes: [Int?]) -> Map<Place, List<Int>> {
  proved require every placed in layout.free { 0 <= placed.item < homes.size }
  claim is_true_to(result, layout) and lists_all(result, layout.free, homes)
  claim never panics

  var visitors = Map<Place, List<Int>>()
  for at, placed in layout.free {
    invariant is_true_to(visitors, layout) and lists_all(visitors, layout.free[..at], homes)
    invariant visitors.size <= at and every _, positions in visitors { positions.size <= at }

    if not is_at_home(layout, at, homes) {
      visitors.get_or_insert((placed.weight, placed.group), []).push(at)
    }
  }

  visitors
}

fn pop_visitor(edit visitors: Map<Place, List<Int>>, place: Place) -> Int? {
  claim total_size(visitors) == total_size(old visitors) - Int(result is not none)
  claim every other: Place {
    other == place or listed(visitors, other) == listed(old visitors, other)
  }

  claim match result {
    some(at) => listed(old visitors, place) == listed(visitors, place) + [at]
    none => listed(old visitors, place).is_empty() and listed(visitors, place).is_empty()
  }

  edit positions = visitors.get(place) else return none
  positions.pop()
}

fn is_at_home(layout: Layout, at: Int, homes: [Int?]) -> Bool {
  homes[layout.free[at].item] == layout.free[at].group
}
