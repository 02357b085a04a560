// Finds the move or swap that would help each group most, among those with all of the other groups.
//
// A swap lightens the heavier of its two groups by the smaller of two amounts: how much heavier the
// item that's given is, and how much larger its rest is (see improve.stet). So an item is only
// worth taking in return if it has a smaller rest than every lighter one.

import ./layout { Layout }

// A group to give to, and how much lighter the heavier of the two would then be. The gain is 0 if
// no exchange helps.
pub data Lead { taker: Int, gain: Int }

// Something that could be taken in return. For a move, it weighs nothing.
data Offer { weight: Load, rest: Load, group: Int }

type Load = Int where it >= 0

// Returns a lead for each group. The free items have to be listed heaviest first.
pub fn find(layout: Layout, equal_counts: Bool) -> List<Lead> {
  claim result.size == layout.tallies.size
  claim every lead in result { 0 <= lead.taker < layout.tallies.size }
  claim never panics
  claim terminates

  // With equal counts, only the smaller groups can be given an item for nothing.
  lightest = layout.tallies.find_min_by(tally => {
    (if equal_counts { tally.count } else { 0 }, tally.load)
  }) else panic("there is at least one group")

  nothing = Offer { weight: 0, rest: layout.tallies[lightest].load, group: lightest }
  var leads = List.filled(layout.tallies.size, Lead { taker: lightest, gain: 0 })
  var offers = offers_worth_taking(layout)
  for at, placed in layout.free {
    invariant every offer in offers { 0 <= offer.group < layout.tallies.size }

    edit lead = leads[placed.group]
    if placed.weight <= lead.gain { continue }

    given = Offer { weight: placed.weight, rest: layout.rest(at), group: placed.group }
    if layout.permits_a_move(placed.group, lightest, equal_counts) { lead.consider(given, nothing) }

    while offers.last() is some(offer) and offer.weight >= given.weight { _ = offers.pop() }
    if offers.last() is some(lowest) and given.rest - lowest.rest > lead.gain {
      // One amount falls along the list and the other rises, so the best is where they cross.
      crossing =
        offers.partition_point(offer => given.weight - offer.weight > given.rest - offer.rest)
      for offer in offers[max(crossing - 1, 0)..].first_items(2) { lead.consider(given, offer) }
    }
  }

  leads
}

// Their weights rise along the list, and their rests fall.
fn offers_worth_taking(layout: Layout) -> List<Offer> {
  claim every offer in result { 0 <= offer.group < layout.tallies.size }
  claim never panics

  var offers = List<Offer>(), lowest_rest = Int.max_value()
  for at, placed in reverse layout.free {
    if layout.rest(at) < lowest_rest {
      lowest_rest = layout.rest(at)
      offers.push(Offer { weight: placed.weight, rest: lowest_rest, group: placed.group })
    }
  }

  offers
}

fn Lead.consider(edit self, given: Offer, taken: Offer) {
  gain = min(given.weight - taken.weight, given.rest - taken.rest)
  if gain > @gain { self = Lead { taker: taken.group, gain } }
}
