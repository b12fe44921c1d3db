// Lemmas for leaving out the rows that come after a cutoff.
part of record

spec fn is_in_order<T: Exact>(rows: [T], number: fn(T) -> Int) -> Bool {
  every later in 0..rows.size {
    every at in 0..later { number(rows[at]) < number(rows[later]) }
  }
}

proof fn filter_keeps_order<T: Exact>(rows: [T], number: fn(T) -> Int, keep: fn(T) -> Bool) {
  require is_in_order(rows, number)
  claim is_in_order(rows.filter(keep), number)

  if rows.is_empty() { return }
  earlier = rows[..rows.size - 1]
  filter_keeps_order(earlier, number, keep)
}
