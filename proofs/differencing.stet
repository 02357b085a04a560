// Why differencing gives every item a group, and keeps equal counts equal.

part of differencing

proof fn vacancies_add_up(start: [Tally], fullest: Int) {
  claim start.sum(tally => fullest - tally.count) == fullest * start.size - total_count(start)
}

// There's a quota for the fillers alone: either they're all of the items, or they fill each group
// to the count of the fullest.
proof fn fillers_even_out(weights: [Int], start: [Tally], fullest: Int) {
  require is_placeable(weights, start, true), every tally in start { tally.count <= fullest }

  spec vacancies = start.sum(tally => fullest - tally.count)
  claim is_placeable(weights[max(weights.size - vacancies, 0)..], start, true)

  vacancies_add_up(start, fullest)
  if vacancies < weights.size {
    prove (total_count(start) + vacancies) / start.size == fullest
    prove quota.can_even_out(vacancies, start)
  }
}
