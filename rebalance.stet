// Evens out a layout while moving few items. The final pass makes any move or swap that helps at
// all, which shuffles many. This pass comes first, and makes those that help most, so that little
// is left for the final one to do.
//
// It only ever proposes an exchange. `try_move` and `try_swap` decide whether it's made.

part proofs/rebalance

import ./improve { is_reordering, nothing_helps, order_unsettles_nothing, try_move, try_swap }
import ./layout { Layout, have_same_items }
import ./leads { Lead }
import ./quota { counts_are_within_one }

// A round usually halves the larger gaps, or better. The final pass finishes whatever is left after
// this many, so the limit only stops a slow approach from taking too long.
const round_limit = 64

// An exchange is good enough if its gain is over the gap divided by the first of these, or over the
// best gain divided by the second.
const fair_part_of_gap = 8
const fair_part_of_best = 2

// A gap that's more than this many times the best gain takes many items to close, whichever go.
const wide_gap_in_gains = 64

// A free item. `at` is its position in `layout.free`.
data Member { weight: Int, at: Int }

// A swap, or a move if nothing is taken in return.
data Exchange { given: Member, taken: Member? }

// Two groups, and their free items from the lightest to the heaviest. An exchange between them has
// to gain more than `bar`.
type Pair { giver: Int, taker: Int, gives: [Member], takes: [Member], bar: Int }

// What's known during one round, in which each group is paired once at most. The round works inward
// from both ends of `order`, and the groups from `light` to `heavy` are still to have their turn.
type Round {
  loads: List<Int>,  // As they were when the round began.
  order: List<Int>,  // The groups, from the lightest to the heaviest.
  light: Int,
  heavy: Int,
  members: List<List<Member>>,
  is_paired: List<Bool>,
  most_passed: Int = 0,  // The largest load that a giver has passed on.
}

// The heaviest and the lightest of the groups that are still to have their turn.
data Ends { giver: Int, taker: Int, gap: Int }

pub fn narrow_gaps(edit layout: Layout, equal_counts: Bool) {
  proved require not equal_counts or counts_are_within_one(layout.tallies)
  claim have_same_items(layout, old layout)
  claim not equal_counts or counts_are_within_one(layout.tallies)
  claim if nothing_helps(old layout, equal_counts) { is_reordering(layout, old layout) }
  claim never panics
  claim terminates

  layout.sort_free()
  spec sorted = layout
  proof if nothing_helps(old layout, equal_counts) {
    order_unsettles_nothing(old layout, sorted, equal_counts)
  }

  for _ in 0..round_limit {
    if not pair_off(edit layout, equal_counts) { return }
  }
}

// Brings the groups closer together in pairs, and returns whether anything changed.
fn pair_off(edit layout: Layout, equal_counts: Bool) -> Bool {
  proved require not equal_counts or counts_are_within_one(layout.tallies)
  claim only_improves(layout, old layout, equal_counts)
  claim never panics

  var round = Round.new(layout)
  round.pair_the_ends(edit layout, equal_counts)

  // The leads take a pass over all of the items, so they're only found once a pairing has failed.
  if round.ends() is not none {
    round.pair_with_leads(edit layout, leads.find(layout, equal_counts), equal_counts)
  }

  round.most_passed > 0
}

fn Round.new(layout: Layout) -> Round {
  claim result.is_for(layout)
  claim never panics

  loads = layout.tallies.map(tally => tally.load)
  var order = List.filled_by(loads.size, group => group)
  order.sort_by_int(group => loads[group])
  Round {
    light: 0,
    heavy: order.size - 1,
    members: members_by_group(layout),
    is_paired: List.filled(order.size, false),
    loads,
    order,
  }
}

// Returns none once the round is over.
fn Round.ends(self) -> Ends? {
  if @light >= @heavy { return none }

  (giver, taker) = (@order[@heavy], @order[@light])
  gap = @loads[giver] - @loads[taker]

  // Work on a small gap would be undone when those groups take their share of a large one.
  if gap <= @most_passed { none } else { Ends { giver, taker, gap } }
}

// Pairs the heaviest group with the lightest, the next with the next, and so on, until a pair can't
// be brought closer together.
fn Round.pair_the_ends(edit self, edit layout: Layout, equal_counts: Bool) {
  proved require @is_for(layout)
  proved require not equal_counts or counts_are_within_one(layout.tallies)
  claim only_improves(layout, old layout, equal_counts) and @is_for(layout)
  claim never panics
  claim terminates

  while @ends() is some(Ends { giver, taker, gap }) {
    decreases @heavy - @light

    // Without the leads, the best gain isn't known, but the giver can't gain more than this.
    heaviest = @members[giver].last()?.weight else 0
    if not @try_pair(edit layout, giver, taker, bar_for(gap, heaviest), equal_counts) { return }
    @light += 1
    @heavy -= 1
  }
}

// Goes on with the round, but a giver that can't help the lightest group follows its lead instead.
fn Round.pair_with_leads(edit self, edit layout: Layout, lead_of: [Lead], equal_counts: Bool) {
  proved require @is_for(layout) and lead_of.size == layout.tallies.size
  proved require every lead in lead_of { 0 <= lead.taker < layout.tallies.size }
  proved require not equal_counts or counts_are_within_one(layout.tallies)
  claim only_improves(layout, old layout, equal_counts)
  claim never panics
  claim terminates

  best_gain = lead_of.map(lead => lead.gain).max() else panic("there is at least one group")
  while @ends() is some(Ends { giver, taker, gap }) {
    decreases @heavy - @light

    if @is_paired[taker] {
      @light += 1
      continue
    }

    @heavy -= 1
    (lead, bar) = (lead_of[giver], bar_for(gap, best_gain))
    if @is_paired[giver] or lead.gain <= bar { continue }

    has_given = @try_pair(edit layout, giver, taker, bar, equal_counts)
      or @try_pair(edit layout, giver, lead.taker, bar, equal_counts)

    // If the giver's lead is no use either, it may be the taker that's stuck.
    if not has_given { @light += 1 }
  }
}

// Brings two groups closer together, or returns false if it can't.
fn Round.try_pair(
  edit self,
  edit layout: Layout,
  giver: Int,
  taker: Int,
  bar: Int,
  equal_counts: Bool,
) -> Bool {
  proved require @is_for(layout)
  proved require 0 <= giver < layout.tallies.size and 0 <= taker < layout.tallies.size
  proved require not equal_counts or counts_are_within_one(layout.tallies)
  claim only_improves(layout, old layout, equal_counts)
  claim @is_for(layout) and @light == old @light and @heavy == old @heavy
  claim never panics

  if @is_paired[taker] { return false }

  load = layout.tallies[giver].load
  pair = Pair { giver, taker, gives: @members[giver], takes: @members[taker], bar }
  if not pass_in_bulk(edit layout, pair, equal_counts)
      and not pass_once(edit layout, pair, equal_counts) {
    return false
  }

  @is_paired[giver] = true
  @is_paired[taker] = true
  @most_passed = max(@most_passed, load - layout.tallies[giver].load)
  true
}

// Returns the gain that an exchange has to beat. Many light items mustn't be passed on while one
// heavy one, perhaps between two other groups, would do as much. So an exchange has to close a fair
// part of its gap, or be nearly as good as any. But a gap that even the best would hardly dent
// takes many items anyway, and then any will do.
fn bar_for(gap: Int, best_gain: Int) -> Int {
  if gap / wide_gap_in_gains > best_gain { return 0 }
  min(gap / fair_part_of_gap, best_gain / fair_part_of_best)
}

// The layout has to be sorted, for each group's items to be in order.
fn members_by_group(layout: Layout) -> List<List<Member>> {
  claim result.size == layout.tallies.size
  claim every group in result {
    every member in group { member.is_in(layout) }
  }

  claim never panics

  var members = List.filled(layout.tallies.size, List<Member>())
  for group, tally in layout.tallies { members[group].reserve(tally.count) }
  for at, placed in reverse layout.free {
    invariant members.size == layout.tallies.size
    invariant every group in members {
      group.size <= layout.free.size - at and every member in group { member.is_in(layout) }
    }

    members[placed.group].push(Member { weight: placed.weight, at })
  }

  members
}

// Passes on the giver's heaviest items, for as long as they clear the bar and leave it the heavier
// group. If they can't just be moved, it takes the lightest items in return. Returns whether any
// were passed on.
fn pass_in_bulk(edit layout: Layout, pair: Pair, equal_counts: Bool) -> Bool {
  proved require pair.is_in(layout)
  proved require not equal_counts or counts_are_within_one(layout.tallies)
  claim only_improves(layout, old layout, equal_counts)
  claim never panics

  // The items after these would pass on the whole gap, even in a swap.
  lightest = pair.takes.first()?.weight else 0
  light_enough = pair.gives.partition_point(given => given.weight - lightest < pair.gap(layout))
  var takes = pair.takes, changed = false
  for given in reverse pair.gives[..light_enough] {
    invariant only_improves(layout, old layout, equal_counts)
    invariant layout.free.size == old layout.free.size
    invariant every taken in takes { taken.is_in(old layout) }

    half = pair.gap(layout) / 2
    var exchange = Exchange { given, taken: none }
    if given.weight > half or not layout.permits_a_move(pair.giver, pair.taker, equal_counts) {
      exchange.taken = takes.first() else break
      takes = takes[1..]
    }

    if not (pair.bar < exchange.amount() <= half) { break }
    if not try_exchange(edit layout, exchange, pair.taker, equal_counts) { break }
    changed = true
  }

  changed
}

// Makes the one move or swap that brings the pair closest together, or returns false if none
// clears the bar.
fn pass_once(edit layout: Layout, pair: Pair, equal_counts: Bool) -> Bool {
  proved require pair.is_in(layout)
  proved require not equal_counts or counts_are_within_one(layout.tallies)
  claim only_improves(layout, old layout, equal_counts)
  claim never panics

  gap = pair.gap(layout)
  var best: Exchange? = none
  if layout.permits_a_move(pair.giver, pair.taker, equal_counts) {
    for given in nearest(pair.gives, 0, gap / 2) {
      best = better(best, Exchange { given, taken: none }, gap)
    }
  }

  // A group that finds no exchange can be paired many times, so only the shorter list is walked.
  if pair.gives.size <= pair.takes.size {
    for given in pair.gives {
      for taken in nearest(pair.takes, given.weight, -(gap / 2)) {
        best = better(best, Exchange { given, taken }, gap)
      }
    }
  } else {
    for taken in pair.takes {
      for given in nearest(pair.gives, taken.weight, gap / 2) {
        best = better(best, Exchange { given, taken }, gap)
      }
    }
  }

  best is some(exchange)
    and exchange.gain(gap) > pair.bar
    and try_exchange(edit layout, exchange, pair.taker, equal_counts)
}

// Returns the members on either side of `weight + offset`.
fn nearest(members: [Member], weight: Int, offset: Int) -> [Member] {
  proved require weight >= 0 and every member in members { member.weight >= 0 }
  claim every member in result { members.has(member) }

  above = members.partition_point(member => member.weight - weight < offset)
  members[max(above - 1, 0)..min(above + 1, members.size)]
}

fn better(best: Exchange?, other: Exchange, gap: Int) -> Exchange? {
  if other.gain(gap) > (best?.gain(gap) else 0) { other } else { best }
}

// Returns the load that passes from the giver to the taker.
fn Exchange.amount(self) -> Int { @given.weight - (@taken?.weight else 0) }

// Returns how much lighter the heavier of the two groups would be, or 0 if it wouldn't.
fn Exchange.gain(self, gap: Int) -> Int {
  if 0 < @amount() < gap { min(@amount(), gap - @amount()) } else { 0 }
}

fn Pair.gap(self, layout: Layout) -> Int {
  layout.tallies[@giver].load - layout.tallies[@taker].load
}

fn try_exchange(edit layout: Layout, exchange: Exchange, taker: Int, equal_counts: Bool) -> Bool {
  proved require exchange.is_in(layout) and 0 <= taker < layout.tallies.size
  proved require not equal_counts or counts_are_within_one(layout.tallies)
  claim only_improves(layout, old layout, equal_counts)
  claim never panics

  match exchange.taken {
    some(taken) => try_swap(edit layout, exchange.given.at, taken.at)
    none => try_move(edit layout, exchange.given.at, taker, equal_counts)
  }
}
