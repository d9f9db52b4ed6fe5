part of searches

// Later steps make no difference to the truth after earlier ones.
proof fn same_steps<Batch, Row>(
  one: Search<Batch, Row>,
  other: Search<Batch, Row>,
  done: Int,
  row: Row,
) {
  require 0 <= done <= one.steps.size, done <= other.steps.size, identical(one.first, other.first)
  require every at in 0..done { identical(one.steps[at], other.steps[at]) }
  claim one.truth_after(done, row) == other.truth_after(done, row)

  if done > 0 { same_steps(one, other, done - 1, row) }
}

// Rows can be counted by their values in a field.
proof fn counts_through<Batch, Row, T: Ordered + Owned + Copy>(
  field: Field<Batch, Row, T>,
  condition: Condition<T>,
  rows: [Row],
) {
  spec values = rows.map(row => field.value(row))
  claim rows.count(row => condition.truth_of(field.value(row)) == :yes)
    == values.count(value => condition.truth_of(value) == :yes)
  claim rows.count(row => condition.truth_of(field.value(row)) == :no)
    == values.count(value => condition.truth_of(value) == :no)
}

spec fn Search.count_after(self, done: Int, rows: [Row], truth: Truth) -> Int {
  rows.count(row => @truth_after(done, row) == truth)
}

// What one step does to the numbers of true and false rows, however the columns line up.
spec fn Search.counts_follow(self, at: Int, rows: [Row]) -> Bool {
  if not (0 <= at < @steps.size) { return true }

  (were_true, were_false) = (@count_after(at, rows, :yes), @count_after(at, rows, :no))
  (are_true, are_false) = (@count_after(at + 1, rows, :yes), @count_after(at + 1, rows, :no))
  match @steps[at] {
    :opposite => are_true == were_false and are_false == were_true
    :both(other) => {
      other_true = rows.count(row => other.truth(row) == :yes)
      other_false = rows.count(row => other.truth(row) == :no)
      were_true + other_true - rows.size <= are_true <= min(were_true, other_true)
        and max(were_false, other_false) <= are_false <= were_false + other_false
    }
  }
}

proof fn step_counts<Batch, Row>(search: Search<Batch, Row>, at: Int, rows: [Row]) {
  claim search.counts_follow(at, rows)

  if rows.size > 0 { step_counts(search, at, rows[..rows.size - 1]) }
}
