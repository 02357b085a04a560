// Works out new groups for all of the free items at once, keeping each group's count.
//
// Pins can leave each group needing items from a narrow band of weights, so that it can only swap
// with its neighbors. Load then creeps along that chain for thousands of rounds. A deal finds the
// loads that it's creeping toward, and gives each group items that add up to its own.
//
// It's only a proposal, so floats are close enough.

part proofs/deal

import ./layout { Layout }

// A deal is meant to cost about as much as a round of swaps. So it only looks back over the items
// this many times, and then makes do with those that are left ahead.
const look_back_limit = 16

// A free item. `at` is its position in `layout.free`.
data Card { weight: F64, at: Int }

// A group, with the count and the weight of its free items, and the rest of its load.
data Hand { group: Int, count: Int, weight: F64, fixed_load: F64 }

// A run of hands that can all have the same load.
data Pool { load: F64, size: Int }

// The cards that are left, split at the point that the deal has reached. Both lists end there, with
// the heavier cards in `passed`.
type Deck { passed: List<Card>, ahead: List<Card>, steps_back_left: Int }

// Returns a group for each free item. They have to be listed heaviest first.
pub fn choose_groups(layout: Layout) -> List<Int> {
  claim result.size == layout.free.size
  claim every group in result { 0 <= group < layout.tallies.size }
  claim never panics
  claim terminates

  // The counts don't change, so only differences matter, and a float holds those more exactly.
  lightest = layout.free.last()?.weight else 0
  cards = List.filled_by(layout.free.size, at => {
    Card { weight: F64(layout.free[at].weight - lightest), at }
  })

  hands = hands_of(layout, cards)
  var deck = Deck {
    passed: [],
    ahead: cards.reversed(),
    steps_back_left: cards.size * look_back_limit,
  }

  var groups = layout.free.map(placed => placed.group), waiting = hands[..]

  // What one hand is over or short by is made up by the next, so that it doesn't pile up.
  var owed = 0.0
  for pool in pools_of(hands, cards) {
    invariant deck.is_part_of(cards.size) and has_a_group_for_each(groups, layout)

    pooled = waiting.first_items(pool.size)
    waiting = waiting[pooled.size..]
    for hand in pooled {
      invariant deck.is_part_of(cards.size) and has_a_group_for_each(groups, layout)

      owed += pool.mean() - hand.fixed_load
      for card in deck.draw(hand.count, owed, proof_only(cards.size)) {
        groups[card.at] = hand.group
        owed -= card.weight
      }
    }
  }

  groups
}

// Returns the groups that have free items, starting with those whose items are heaviest on average.
fn hands_of(layout: Layout, cards: [Card]) -> List<Hand> {
  proved require cards.size == layout.free.size
  claim every hand in result { 0 <= hand.group < layout.tallies.size and hand.count >= 0 }
  claim never panics

  var hands = List.filled_by(layout.tallies.size, group => Hand {
    group,
    count: 0,
    weight: 0.0,
    fixed_load: F64(layout.tallies[group].load - layout.tallies[0].load),
  })

  for at, placed in layout.free {
    invariant every hand in hands { 0 <= hand.group < hands.size and 0 <= hand.count <= at }

    edit hand = hands[placed.group]
    hand.count += 1
    hand.weight += cards[at].weight
    hand.fixed_load -= cards[at].weight
  }

  hands.retain(hand => hand.count > 0)
  hands.sort_by(hand => -hand.weight / F64(hand.count))
  hands
}

// Supposes that each hand in turn takes the heaviest cards that are left. One that's then heavier
// than a later hand can share with it, but one that's lighter has all that it could get.
fn pools_of(hands: [Hand], cards: [Card]) -> List<Pool> {
  proved require every hand in hands { hand.count >= 0 }
  claim every pool in result { pool.size >= 1 }
  claim never panics
  claim terminates

  var pools = List<Pool>(), left = cards
  for at, hand in hands {
    taken = left.first_items(hand.count)
    left = left[taken.size..]

    var pool = Pool { load: hand.fixed_load + taken.sum(card => card.weight), size: 1 }
    while pools.last() is some(earlier) and earlier.mean() > pool.mean() {
      invariant pools.sum(other => other.size) + pool.size == at + 1
      invariant pool.size >= 1 and every other in pools { other.size >= 1 }

      pool = Pool { load: earlier.load + pool.load, size: earlier.size + pool.size }
      _ = pools.pop()
    }

    pools.push(pool)
  }

  pools
}

fn Pool.mean(self) -> F64 { @load / F64(@size) }

// Removes `count` cards that add up to just over `wanted`, or as near as they can. They're as alike
// as possible, which leaves both heavier and lighter ones for the later hands.
fn Deck.draw(edit self, count: Int, wanted: F64, size: ProofOnly<Int>) -> List<Card> {
  proved require count >= 0 and @is_part_of(size)
  claim @is_part_of(size) and are_cards(result, size)
  claim never panics
  claim terminates

  // The hand starts as the next `count` cards, and this is how much too heavy it is.
  var excess = @ahead.last_items(count).sum(card => card.weight) - wanted
  while @ahead.size < count or (excess < 0.0 and @steps_back_left > 0) {
    card = @passed.pop() else break
    excess += card.weight - (@ahead.get(@ahead.size - count)?.weight else 0.0)
    @ahead.push(card)
    if @steps_back_left > 0 { @steps_back_left -= 1 }
  }

  // Each card is passed over if the first one after the hand would do in its place.
  var drawn = List<Card>()
  while drawn.size < count and @ahead.pop() is some(card) {
    if @ahead.get(@ahead.size - (count - drawn.size)) is some(next)
        and card.weight - next.weight <= excess {
      excess -= card.weight - next.weight
      @passed.push(card)
    } else {
      drawn.push(card)
    }
  }

  drawn
}
