// Checks a request, and reports the first problem that it has.

part of evenload

// The result lists every group, so a mistaken count could use up the caller's memory. More groups
// than this are only allowed if there's an item for each.
const group_limit = 1_000_000

// Checks the group count and then each item, and returns the total weight. Since that fits in an
// Int, so does every load.
fn checked_total(items: [Item], group_count: Int) -> Int fails Problem {
  claim succeeds == is_well_formed(items, group_count)
  claim if succeeds { result == items.sum(item => item.weight) }
  claim if fails problem { is_first_problem(problem, items, group_count) }

  if group_count < 1 { fail :no_groups }
  if group_count > max(group_limit, items.size) { fail :too_many_groups }

  var total = 0
  for at, item in items {
    if item.weight < 0 { fail :negative_weight(at) }
    if item.pin is some(group) and not (0 <= group < group_count) { fail :pin_out_of_range(at) }
    if item.last_group is some(group) and group < 0 { fail :negative_last_group(at) }
    total = total.checked_add(item.weight) else fail :total_too_large
  }

  total
}
