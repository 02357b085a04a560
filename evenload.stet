// Divides weighted items among a fixed number of groups, so that the groups' loads come out even.

pub module

part promises, sticky, proofs/evenload, proofs/homes, proofs/others, proofs/staying, proofs/sticky
part proofs/fewest

import ./choice { counts_after, is_placeable, places_each }
import ./crowding
import ./differencing
import ./equals
import ./greedy
import ./improve
import ./layout {
  Layout, Placed, Tally, count_in, have_same_items, load_in, starts_with_renumbered, total_count,
  total_load, without_groups,
}
import ./proofs/sums
import ./quota { Quota, are_groups, can_even_out, counts_are_within_one, refusals, times_named }
import ./rebalance
import ./weightless

// The result lists every group, so a mistaken count could use up the caller's memory. More groups
// than this are only allowed if there's an item for each.
const group_limit = 1_000_000

pub data Item {
  weight: Int,       // Zero or more, in any unit.
  pin: Int? = none,  // The position of the group that this item has to be in.

  // The group that this item was in last time, which it prefers to stay in. An item without one is
  // new, and so is one whose group is gone.
  last_group: Int? = none,

  // Keeps an unpinned item in its last group, even if moving it would even out the loads. It only
  // leaves if that group is gone, or if equal counts leave no room for it.
  sticky: Bool = false,
}

// How the items are divided at first. Either way, moves and swaps then improve the result.
pub type Method =
  | greedy        // Puts each item in the lightest group so far, heaviest item first.
  | differencing  // Karmarkar-Karp. It takes longer, and usually starts from a smaller gap.

pub data Group {
  items: List<Int>,  // Positions in the list that was divided, in rising order.
  load: Int,         // The sum of those items' weights.
}

pub data Division {
  groups: List<Group>,
  group_of: List<Int>,  // For each item, the position of its group.

  // The heaviest group's load minus the lightest's.
  gap: Int,

  // The heaviest group's load minus an even share of the total, rounded up. No other division could
  // lighten the heaviest group by more than this.
  excess: Int,

  // The positions of the items that have a last group and are now in another, in rising order.
  moved: List<Int> = [],
}

// Why a request was refused. A case that holds a number names an item by its position.
pub type Problem =
  | no_groups
  | too_many_groups
  | negative_weight(Int)
  | pin_out_of_range(Int)
  | negative_last_group(Int)
  | total_too_large
  | pins_prevent_equal_counts

Problem is Shown {
  fn text(self) -> Text {
    match self {
      :no_groups => "there has to be at least one group"
      :too_many_groups => "there are over a million groups, and more groups than items"
      :negative_weight(item) => "item {item} has a negative weight"
      :pin_out_of_range(item) => "item {item} is pinned to a group that doesn't exist"
      :negative_last_group(item) => "item {item} has a negative last group"
      :total_too_large => "the weights add up to more than an Int can hold"
      :pins_prevent_equal_counts => "too many items are pinned together for the counts to be equal"
    }
  }
}

// Divides the items among `group_count` groups. The same request always gives the same division.
// With `equal_counts`, the groups' sizes differ by at most one, counting their pinned items.
// Items that have a last group start there, and few are moved.
pub fn divide(
  items: [Item],
  group_count: Int,
  method: Method = :differencing,
  equal_counts: Bool = false,
) -> Division fails Problem {
  claim never panics
  claim terminates

  claim if not is_well_formed(items, group_count) { fails }
  claim if is_well_formed(items, group_count) and not equal_counts { succeeds }
  claim if fails problem { is_first_problem(problem, items, group_count) }

  claim if succeeds {
    result.groups.size == group_count and has_each_item_once(result, items)
  }

  claim if succeeds { lists_items_in_rising_order(result) }
  claim if succeeds { keeps_pins(result, items) }
  claim if succeeds and equal_counts { has_sizes_within_one(result) }
  claim if succeeds and not equal_counts { keeps_pins(result, as_pinned(items, group_count)) }
  claim if succeeds { sticky_items_only_leave_for_counts(result, items) }
  claim if succeeds and equal_counts { fewest_sticky_items_leave(result, items) }
  claim if succeeds and not equal_counts {
    shares_out_weightless(result, as_pinned(items, group_count))
  }

  claim if succeeds {
    no_move_narrows(result, pinned_where_stuck(items, result), equal_counts)
  }

  claim if succeeds { no_swap_narrows(result, pinned_where_stuck(items, result)) }
  claim if succeeds {
    has_true_loads(result, items) and has_gap_for(result, items.sum(item => item.weight))
  }

  claim if succeeds {
    every rival: List<Int> {
      if is_assignment(rival, items, group_count) { gains_at_most_excess(rival, result, items) }
    }
  }

  claim if succeeds { lists_what_moved(result, items) }
  claim if succeeds { none_makes_way_for_its_equal(result, items) }
  claim if succeeds and could_all_stay(as_pinned(items, group_count), group_count, equal_counts) {
    result.moved.is_empty()
  }

  // This is why `weightless_items_move_no_others` holds: their groups depend on them alone.
  claim if succeeds and not equal_counts {
    settled_layout(
      other_items(as_pinned(items, group_count)),
      group_count,
      method,
      false,
    ) returns alone and groups_of_others(result, as_pinned(items, group_count)) == groups_in(alone)
  }

  // These are why the mark does no more than a pin would, and nothing where it doesn't apply.
  claim if succeeds {
    checked_total(items, group_count) returns total
      and divide_unmarked(
        pinned_where_stuck(items, result),
        total,
        group_count,
        method,
        equal_counts,
      ) returns same
      and same == result
  }

  claim if succeeds and equal_counts and items.any(item => item.sticky) {
    pinned_for_equal_counts(
      without_marks(items),
      sticky_homes(items, group_count),
      group_count,
    ) returns pinned and pinned == pinned_where_stuck(items, result)
  }

  // Differencing may use the greedy method too, to fill the places beside the pinned items.
  claim if succeeds and method == :differencing { differencing.choose_groups called }
  claim if succeeds and method == :greedy { greedy.choose_groups called }
  claim if method == :greedy { differencing.choose_groups never called }

  if group_count < 1 { fail :no_groups }
  if group_count > max(group_limit, items.size) { fail :too_many_groups }
  total = checked_total(items, group_count)
  proof others_can_be_divided_as_pinned(items, group_count)
  if not items.any(item => item.sticky) {
    division = divide_unmarked(items, total, group_count, method, equal_counts)
    proof nothing_to_pin(items, group_count, equal_counts)
    proof none_can_leave(division, items)
    proof holds_with_the_marks(division, items, items, group_count, equal_counts)
    return division
  }

  pinned = with_sticky_pinned(items, group_count, equal_counts)
  proof can_still_be_divided(pinned, items, group_count)
  division = divide_unmarked(pinned, total, group_count, method, equal_counts)
  proof holds_with_the_marks(division, pinned, items, group_count, equal_counts)
  proof if equal_counts { no_rival_keeps_more(division, pinned, items) }
  division
}

// Divides items that have been checked, and of which none is sticky. `total` is their weight.
fn divide_unmarked(
  items: [Item],
  total: Int,
  group_count: Int,
  method: Method,
  equal_counts: Bool,
) -> Division fails Problem {
  proved require can_be_divided(items, group_count) and total == items.sum(item => item.weight)
  claim if fails problem {
    equal_counts
      and problem == :pins_prevent_equal_counts
      and pins_rule_out_equal_counts(items, group_count)
  }

  claim if pins_fit(items, group_count) { succeeds }
  claim if succeeds {
    keeps_unmarked_promises(result, items, group_count, equal_counts)
  }

  claim if succeeds and not equal_counts {
    settled_layout(other_items(items), group_count, method, false) returns alone
      and groups_of_others(result, items) == groups_in(alone)
  }

  claim if succeeds and method == :differencing { differencing.choose_groups called }
  claim if succeeds and method == :greedy { greedy.choose_groups called }
  claim if method == :greedy { differencing.choose_groups never called }
  claim never panics
  claim terminates

  layout = if equal_counts or not items.any(is_shared_out) {
    settled_layout(items, group_count, method, equal_counts)
  } else {
    with_weightless_last(items, group_count, method)
  }

  placements = layout.in_item_order()
  proof placements_line_up(layout, placements, items)
  division = describe(placements, layout.tallies, items, total)
  proof describes_the_layout(division, layout, placements, items)
  proof stays_settled(division, layout, placements, items, equal_counts)
  proof if not equal_counts { stays_shared_out(division, layout, placements, items) }
  proof if not equal_counts
      and settled_layout(other_items(items), group_count, method, false) returns alone {
    if every item in items { is_other(item) } { extends_itself(layout, items) }
    others_keep_their_groups(division, layout, alone, placements, items)
  }

  proof still_none_made_way(division, layout, placements, items)
  proof if could_all_stay(items, group_count, equal_counts) {
    none_is_listed(division, layout, placements, items)
  }

  division
}

// Without equal counts, adding unpinned weightless items anywhere in a list moves no other item.
// Those that stick to a group count as pinned.
pub proof fn weightless_items_move_no_others(
  a: [Item],
  b: [Item],
  group_count: Int,
  method: Method,
) {
  spec (held_a, held_b) = (as_pinned(a, group_count), as_pinned(b, group_count))

  require other_items(held_a) == other_items(held_b)

  claim if divide(a, group_count, method) returns of_a
      and divide(b, group_count, method) returns of_b {
    groups_of_others(of_a, held_a) == groups_of_others(of_b, held_b)
  }
}

// A division that's handed back as the last groups is returned again, by either method.
pub proof fn a_division_that_is_handed_back_stays(
  items: [Item],
  again: [Item],
  group_count: Int,
  method: Method,
  next_method: Method,
  equal_counts: Bool,
) {
  claim if divide(items, group_count, method, equal_counts) returns first
      and is_handed_back(again, items, first) {
    divide(again, group_count, next_method, equal_counts) returns second
      and is_repeated(second, first)
  }

  if divide(items, group_count, method, equal_counts) returns first
      and is_handed_back(again, items, first) {
    is_accepted_again(first, items, again, group_count, equal_counts)
    is_held_again(first, items, again, equal_counts)
    kept_promises_let_all_stay(
      first,
      pinned_where_stuck(items, first),
      as_pinned(again, group_count),
      equal_counts,
    )
    if divide(again, group_count, next_method, equal_counts) returns second {
      is_the_same_again(first, second, items, again)
    }
  }
}

// If the sticky items could be pinned to their last groups, the marks give the same division.
pub proof fn sticky_items_act_as_pinned_ones(
  items: [Item],
  pinned: [Item],
  group_count: Int,
  method: Method,
  equal_counts: Bool,
) {
  require pinned == as_pinned(items, group_count)
  claim if divide(pinned, group_count, method, equal_counts) returns division {
    divide(items, group_count, method, equal_counts) returns same and same == division
  }

  if divide(pinned, group_count, method, equal_counts) returns division {
    is_accepted_with_marks(division, pinned, items, group_count, equal_counts)
    if divide(items, group_count, method, equal_counts) returns same {
      all_stay_if_they_can(division, same, items, group_count, equal_counts)
    }
  }
}

// The mark changes nothing on an item that's pinned, that's new, or whose group is gone.
pub proof fn idle_marks_change_nothing(
  a: [Item],
  b: [Item],
  group_count: Int,
  method: Method,
  equal_counts: Bool,
) {
  require only_idle_marks_differ(a, b, group_count)
  claim if divide(a, group_count, method, equal_counts) returns division {
    divide(b, group_count, method, equal_counts) returns same and same == division
  }

  idle_marks_are_dropped(a, b, group_count)
  if divide(a, group_count, method, equal_counts) returns division {
    is_accepted_with_marks(division, a, b, group_count, equal_counts)
    if divide(b, group_count, method, equal_counts) returns same {
      prove pinned_where_stuck(a, division) == pinned_where_stuck(b, same)
    }
  }
}

// Checks each item, and returns the total weight. Since that fits in an Int, so does every load.
fn checked_total(items: [Item], group_count: Int) -> Int fails Problem {
  proved require group_count >= 1 and not has_too_many_groups(items, group_count)
  claim succeeds == is_well_formed(items, group_count)
  claim if succeeds { result == items.sum(item => item.weight) }
  claim if fails problem { is_first_problem(problem, items, group_count) }

  var total = 0
  for at, item in items {
    if item.weight < 0 { fail :negative_weight(at) }
    if item.pin is some(group) and not (0 <= group < group_count) { fail :pin_out_of_range(at) }
    if item.last_group is some(group) and group < 0 { fail :negative_last_group(at) }
    total = total.checked_add(item.weight) else fail :total_too_large
  }

  total
}

fn is_shared_out(item: Item) -> Bool { item.weight == 0 and item.pin is none }

// An item's "home" is its last group, unless that's gone or the item is pinned.
fn home_of(item: Item, group_count: Int) -> Int? {
  group = try item.last_group
  if item.pin is none and group < group_count { group } else { none }
}

// Divides the other items as a list of their own, and then shares out the unpinned weightless ones.
// It never really fails, since only equal counts can be refused here.
fn with_weightless_last(items: [Item], group_count: Int, method: Method) -> Layout fails Problem {
  proved require can_be_divided(items, group_count)
  claim succeeds and is_settled(result, items, group_count, false)
  claim if succeeds {
    weightless.is_shared_evenly(result) and none_made_way(result, items)
  }

  claim if succeeds and could_all_stay(items, group_count, false) {
    have_stayed(result.free, items)
  }

  claim if succeeds {
    settled_layout(other_items(items), group_count, method, false) returns alone
      and extends(result, alone, items)
  }

  claim never panics

  others = items.filter(item => not is_shared_out(item))
  positions = List.filled_by(items.size, at => at)
  kept = positions.filter(at => not is_shared_out(items[at]))
  left_out = positions.filter(at => is_shared_out(items[at]))
  prove others == other_items(items)
  prove positions == range_list(0, items.size)
  prove kept == other_positions(items)
  prove left_out == shared_positions(items)
  proof others_can_be_divided(items, group_count)
  proof positions_are_split(items)

  proof if were_settled(items, group_count, false) { others_were_settled(items, group_count) }

  var layout = settled_layout(others, group_count, method, equal_counts: false)
  spec settled = layout
  layout.renumber(kept)
  spec renumbered = layout
  homes = left_out.map(at => home_of(items[at], group_count))
  weightless.share_out(edit layout, left_out, homes)
  proof holds_every_item(settled, renumbered, layout, items)
  proof weightless_items_unsettle_nothing(settled, renumbered, layout, kept, left_out)
  proof neither_kind_made_way(settled, renumbered, layout, homes, items)
  proof if could_all_stay(items, group_count, false) {
    weightless_homes_are_even(renumbered, layout, homes, items)
    both_kinds_stay(settled, renumbered, layout, homes, items)
  }

  layout
}

// Places every item, and then makes all the moves and swaps that help.
fn settled_layout(items: [Item], group_count: Int, method: Method, equal_counts: Bool) -> Layout
    fails Problem {
  proved require can_be_divided(items, group_count)
  claim if not equal_counts or pins_fit(items, group_count) { succeeds }
  claim if fails problem {
    problem == :pins_prevent_equal_counts and pins_rule_out_equal_counts(items, group_count)
  }

  claim if succeeds { is_settled(result, items, group_count, equal_counts) }
  claim if succeeds { none_made_way(result, items) }
  claim if succeeds and were_settled(items, group_count, equal_counts) {
    have_stayed(result.free, items)
  }

  claim never panics
  claim terminates

  has_homes = items.any(item => home_of(item, group_count) is not none)
  var layout = first_layout(items, group_count, method, equal_counts, has_homes)
  spec first = layout
  spec could_stay = were_settled(items, group_count, equal_counts)
  proof if could_stay { starts_settled(first, items, equal_counts) }
  if has_homes { rebalance.narrow_gaps(edit layout, equal_counts) }
  proof if could_stay { improve.order_unsettles_nothing(first, layout, equal_counts) }
  improve.settle(edit layout, equal_counts)
  spec settled = layout
  prove if could_stay { have_stayed(settled.free, items) }
  if has_homes {
    proof still_holds(first, layout, items)
    homes = items.map(item => home_of(item, group_count))
    equals.send_home(edit layout, homes)
    proof still_holds(settled, layout, items)
    proof homes_are_last_groups(layout, homes, items)
    proof trades_unsettle_nothing(settled, layout, equal_counts)
  }

  proof still_holds(first, layout, items)
  layout
}

// Places the pinned items, then those that can stay, and then the others where the method chooses.
fn first_layout(
  items: [Item],
  group_count: Int,
  method: Method,
  equal_counts: Bool,
  has_homes: Bool,
) -> Layout fails Problem {
  proved require can_be_divided(items, group_count)
  claim if not equal_counts or pins_fit(items, group_count) { succeeds }
  claim if fails problem {
    problem == :pins_prevent_equal_counts and pins_rule_out_equal_counts(items, group_count)
  }

  claim if succeeds { result.tallies.size == group_count and holds(result, items) }
  claim if succeeds and equal_counts { counts_are_within_one(result.tallies) }
  claim if succeeds and has_homes and were_settled(items, group_count, equal_counts) {
    have_stayed(result.free, items)
  }

  claim if succeeds and method == :differencing { differencing.choose_groups called }
  claim if succeeds and method == :greedy { greedy.choose_groups called }
  claim if method == :greedy { differencing.choose_groups never called }
  claim never panics

  var layout = Layout.new(group_count)
  var free = place_pinned(edit layout, items)
  if equal_counts and Quota.for_adding(free.size, layout.tallies) is none {
    proof no_quota_means_no_division(items, layout.tallies, free.size)
    fail :pins_prevent_equal_counts
  }

  if has_homes { free = place_staying(edit layout, free, items, equal_counts) }

  spec unsorted = free
  prove holds_all_but(layout, free, items)
  sort_heaviest_first(edit free, items)
  proof in_any_order(layout, unsorted, free, items)
  weights = free.map(item => items[item].weight)
  groups = match method {
    :greedy => greedy.choose_groups(weights, layout.tallies, equal_counts)
    :differencing => differencing.choose_groups(weights, layout.tallies, equal_counts)
  }

  spec started = layout
  place_free(edit layout, free, weights, groups)
  proof holds_the_rest(started, layout, free, items)
  layout
}

fn sort_heaviest_first(edit positions: List<Int>, items: [Item]) {
  proved require every at in positions { 0 <= at < items.size and items[at].weight >= 0 }
  claim is_permutation(positions, old positions)
  claim never panics

  positions.sort_by_int(at => -items[at].weight)
}

// Puts each pinned item in its group, and returns the positions of the others.
fn place_pinned(edit layout: Layout, items: [Item]) -> List<Int> {
  proved require layout.pinned.is_empty() and layout.free.is_empty()
  proved require can_be_divided(items, layout.tallies.size)
  claim layout.tallies.size == old layout.tallies.size
    and holds_pinned(layout, result, items, items.size)

  var free = List<Int>()
  for at, item in items {
    invariant layout.tallies.size == old layout.tallies.size
      and holds_pinned(layout, free, items, at)

    match item.pin {
      some(group) => layout.pin(Placed { item: at, weight: item.weight, group })
      none => free.push(at)
    }
  }

  free
}

// Puts the free items in their homes, and returns the positions of those that have none. With equal
// counts, it also returns those that there's no room for.
fn place_staying(edit layout: Layout, free: [Int], items: [Item], equal_counts: Bool) -> List<Int> {
  proved require holds_pinned(layout, free, items, items.size)
  proved require can_be_divided(items, layout.tallies.size)
  proved require not equal_counts or can_even_out(free.size, layout.tallies)
  claim layout.tallies.size == old layout.tallies.size and holds_all_but(layout, result, items)
  claim not equal_counts or can_even_out(result.size, layout.tallies)
  claim if were_settled(items, layout.tallies.size, equal_counts) {
    result.is_empty() and have_stayed(layout.free, items)
  }

  claim never panics

  var homes = free.map(item => home_of(items[item], layout.tallies.size))
  if equal_counts {
    var quota = Quota.for_adding(free.size, layout.tallies) else panic("the pins were checked")
    var counts = layout.tallies.map(tally => tally.count)
    proof if were_settled(items, counts.size, true) {
      homes_have_equal_counts(layout, free, homes, counts, items)
    }

    homes = quota.admit_each(homes, edit counts)
    prove quota.has_places(refusals(homes), counts)
    proof admitted_even_out(quota, homes, counts, layout.tallies)
  }

  prove if were_settled(items, layout.tallies.size, equal_counts) {
    every at, item in free { homes[at] == last_of(items[item]) }
  }

  place_in_homes(edit layout, free, homes, items)
}

// `homes` has an entry for each of `free`. Returns those of them that have no home.
fn place_in_homes(edit layout: Layout, free: [Int], homes: [Int?], items: [Item]) -> List<Int> {
  proved require holds_all_but(layout, free, items) and can_be_divided(items, layout.tallies.size)
  proved require homes.size == free.size and are_groups(homes, layout.tallies.size)
  claim holds_all_but(layout, result, items) and result.size == refusals(homes)
  proved require layout.free.is_empty()
  claim has_counted(layout.tallies, homes, old layout.tallies)
  claim if every at, item in free { homes[at] == last_of(items[item]) } {
    have_stayed(layout.free, items)
  }

  claim never panics

  var homeless = List<Int>()
  for at, item in free {
    invariant holds_all_but(layout, homeless + free[at..], items)

    spec before = layout
    match homes[at] {
      some(group) => {
        proof has_room_for(layout, homeless, item, free[at + 1..], items)
        placed = Placed { item, weight: items[item].weight, group }
        layout.place(placed)
        proof holds_one_more(before, layout, placed, homeless, free[at + 1..], items)
      }
      none => homeless.push(item)
    }
  }

  homeless
}

// Puts each free item in the group that the method chose for it.
fn place_free(edit layout: Layout, free: [Int], weights: [Int], groups: [Int]) {
  proved require free.size == weights.size
  proved require is_placeable(weights, layout.tallies, false)
  proved require places_each(groups, weights, layout.tallies)
  claim layout.pinned == old layout.pinned and layout.tallies.size == old layout.tallies.size
  claim layout.free.size == old layout.free.size + free.size
  claim layout.free[..old layout.free.size] == old layout.free
  claim layout.tallies.map(tally => tally.count) == counts_after(groups, old layout.tallies)
  claim every at, placed in layout.free[old layout.free.size..] {
    placed.item == free[at] and placed.weight == weights[at]
  }

  for at, item in free {
    invariant total_load(layout.tallies) == total_load(old layout.tallies) + weights[..at].sum()
    invariant every g, tally in layout.tallies {
      tally.count == (old layout.tallies)[g].count + groups[..at].count_of(g)
    }

    layout.place(Placed { item, weight: weights[at], group: groups[at] })
  }
}

// `placements` has an entry for each item, in the caller's order.
fn describe(placements: [Placed], tallies: [Tally], items: [Item], total: Int) -> Division {
  proved require tallies.size >= 1 and total >= 0 and every tally in tallies { tally.load >= 0 }
  proved require every placed in placements { 0 <= placed.group < tallies.size }
  proved require placements.size == items.size
  claim describes(result, placements, tallies)
  claim lists_what_moved(result, items)
  claim has_gap_for(result, total)
  claim never panics

  var groups = tallies.map(tally => Group { items: [], load: tally.load })
  var moved = List<Int>()
  for at, placed in placements {
    invariant groups.size == tallies.size
    invariant moved == moved_among(placements.map(placed => placed.group), items, at)
    invariant every g, group in groups {
      group.load == tallies[g].load and group.items == members(placements[..at], g)
    }

    groups[placed.group].items.push(placed.item)
    if items[at].last_group is some(last) and last != placed.group { moved.push(at) }
  }

  loads = groups.map(group => group.load)
  heaviest = loads.max() else panic("there is at least one group")
  lightest = loads.min() else panic("there is at least one group")
  Division {
    groups,
    group_of: placements.map(placed => placed.group),
    gap: heaviest - lightest,
    excess: heaviest - total.ceil_div(groups.size),
    moved,
  }
}
