// Why differencing starts well: the fillers level the groups, and the rows hold each item once.

part of differencing

spec fn is_level(tallies: [Tally]) -> Bool {
  every tally in tallies { tally.count == tallies[0].count }
}

spec fn has_added(tallies: [Tally], groups: [Int], weights: [Int], start: [Tally]) -> Bool {
  tallies.size == start.size
    and (every g, tally in tallies {
      tally.load >= 0 and tally.count == start[g].count + groups.count_of(g)
    })
    and total_load(tallies) == total_load(start) + weights.sum()
    and total_count(tallies) == total_count(start) + groups.size
}

// There's a quota for the fillers alone: either they're all of the items, or they fill each group
// to the count of the fullest.
proof fn fillers_even_out(weights: [Int], start: [Tally], fullest: Int) {
  require is_placeable(weights, start, true), every tally in start { tally.count <= fullest }

  require any tally in start { tally.count == fullest }

  spec vacancies = fullest * start.size - total_count(start)
  claim is_placeable(weights[max(weights.size - vacancies, 0)..], start, true)
  claim 0 <= vacancies <= weights.size + start.size
}

// Counts that are within one of each other, and whose mean is a whole number, are all the same.
proof fn fillers_level(groups: [Int], start: [Tally], filled: [Tally], fullest: Int) {
  require start.size >= 1, filled.size == start.size, evens_out(groups, start)
  require every g, tally in filled { tally.count == start[g].count + groups.count_of(g) }
  require total_count(filled) == fullest * start.size
  claim is_level(filled)
}

proof fn counts_carry_over(later: [Int], earlier: [Int], start: [Tally], filled: [Tally]) {
  require filled.size == start.size
  require every g, tally in filled { tally.count == start[g].count + earlier.count_of(g) }
  claim counts_after(later + earlier, start) == counts_after(later, filled)
}

// It has one side for each tally, and their leaders are numbered from `first_node`.
spec fn is_made_of(partial: Partial, tallies: [Tally], first_node: Int) -> Bool {
  sides = partial.sides.items()
  sides.size == tallies.size
    and partial.heaviest_load >= 0
    and (every side in sides { tallies.get(side.leader - first_node) == side.tally })
    and (every node: Int {
      times_led(sides, node) == Int(first_node <= node < first_node + tallies.size)
    })
    and load_of(sides) == total_load(tallies)
    and sides.sum(side => side.tally.count) == total_count(tallies)
}

// Each weight is alone on one side of one row.
spec fn are_rows(rows: [Partial], weights: [Int], row_size: Int) -> Bool {
  sides = all_sides(rows)
  (every row in rows {
    1 <= row.sides.size <= row_size
      and row.heaviest_load >= 0
      and every side in row.sides.items() { is_single(side, weights.size) }
  })
    and (every node: Int { times_led(sides, node) == Int(0 <= node < weights.size) })
    and load_of(sides) == weights.sum()
    and sides.sum(side => side.tally.count) == weights.size
    and total_slack(rows, row_size) <= 1
}

spec fn is_single(side: Side, item_count: Int) -> Bool {
  0 <= side.leader < item_count and side.tally.count == 1 and side.tally.load >= 0
}

proof fn one_more_row(
  rows: [Partial],
  row: Partial,
  tallies: [Tally],
  weights: [Int],
  first: Int,
  row_size: Int,
) {
  require first >= 0, 1 <= tallies.size <= row_size, first + tallies.size <= weights.size
  require every at, tally in tallies {
    tally.count == 1 and tally.load == weights[first + at] and tally.load >= 0
  }

  require are_rows(rows, weights[..first], row_size), total_slack(rows, row_size) == 0
  require is_made_of(row, tallies, first)
  claim are_rows(rows + [row], weights[..first + tallies.size], row_size)
  claim tallies.size < row_size or total_slack(rows + [row], row_size) == 0

  prove every side in row.sides.items() { is_single(side, first + tallies.size) }
  prove slack(row, row_size) == Int(tallies.size < row_size) by {
    prove row.sides.items()[0].tally.count == 1
  }

  prove all_sides(rows + [row]) == all_sides(rows) + row.sides.items()
  prove tallies.map(tally => tally.load) == weights[first..first + tallies.size]
  prove total_count(tallies) == tallies.size
}

proof fn ready_to_merge(
  rows: [Partial],
  named: Partial,
  weights: [Int],
  row_size: Int,
  forest: Forest,
) {
  spec start = forest.start

  require is_placeable(weights, start, false), 1 <= row_size <= start.size
  require are_rows(rows, weights, row_size), is_made_of(named, start, weights.size)
  require forest.is_fresh(weights.size)

  claim can_merge(rows + [named], forest)
  claim if row_size == start.size and is_level(start) {
    total_slack(rows + [named], start.size) <= 1
  }

  prove every side in all_sides(rows) { is_single(side, weights.size) }
  prove every row in rows { named_sides(row, forest.item_count()) == 0 }
  prove named_sides(named, forest.item_count()) == start.size
  prove accounts_for(all_sides(rows) + named.sides.items(), forest)

  prove if is_level(start) { slack(named, start.size) == 0 }
}
