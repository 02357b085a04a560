// Facts about sums that several modules' proofs use.

// If each entry belongs to one group, the groups' subtotals add up to the entries' total.
pub proof fn subtotals_add_up<T: Exact>(
  entries: [T],
  group_count: Int,
  group_of: fn(T) -> Int,
  amount: fn(T) -> Int,
  subtotal: fn(Int) -> Int,
) {
  require every entry in entries { 0 <= group_of(entry) < group_count }
  require every g in 0..group_count {
    subtotal(g) == entries.sum(entry => if group_of(entry) == g { amount(entry) } else { 0 })
  }

  claim range_list(0, group_count).sum(subtotal) == entries.sum(amount)

  prove every entry in entries {
    amount(entry)
      == range_list(0, group_count).sum(g => if group_of(entry) == g { amount(entry) } else { 0 })
  } by {
    one_term(group_count, group_of(entry), amount(entry))
  }

  sum_by_rows_or_columns(
    entries,
    range_list(0, group_count),
    (entry, g) => if group_of(entry) == g { amount(entry) } else { 0 },
    amount,
    subtotal,
  )
}

proof fn one_term(size: Int, at: Int, term: Int) {
  claim range_list(0, size).sum(g => if at == g { term } else { 0 })
    == if 0 <= at < size { term } else { 0 }
}
