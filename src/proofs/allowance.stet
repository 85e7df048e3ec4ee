// The steps behind the claims in allowance.stet.
part of allowance

// Adding up the rows that were picked, in any order, is the same as skipping the others.
proof fn sum_of_selection(
  picked: [(Text, Request)],
  rows: [(Text, Request)],
  is_picked: fn((Text, Request)) -> Bool,
  amount: fn((Text, Request)) -> Int,
) {
  require picked.all_distinct(it => it.0), rows.all_distinct(it => it.0)
  require every row in picked { rows.has(row) and is_picked(row) }
  require every row in rows {
    if is_picked(row) { picked.has(row) }
  }

  claim picked.sum(amount) == rows.sum(row => if is_picked(row) { amount(row) } else { 0 })

  if rows.size > 0 {
    if picked.find(rows[0]) is some(at) {
      sum_of_selection(picked.without(at), rows[1..], is_picked, amount)
    } else {
      sum_of_selection(picked, rows[1..], is_picked, amount)
    }
  }
}
