// Shows how each step of a search changes the numbers of true and false rows.

part of searches

spec fn Search.count_after(self, done: Int, rows: [Row], truth: Truth) -> Int {
  rows.count(row => @truth_after(done, row) == truth)
}

// What one step does to the numbers of true and false rows, however the columns line up.
spec fn Search.counts_follow(self, at: Int, rows: [Row]) -> Bool {
  if not (0 <= at < @steps.size) { return true }

  (were_true, were_false) = (@count_after(at, rows, :yes), @count_after(at, rows, :no))
  (are_true, are_false) = (@count_after(at + 1, rows, :yes), @count_after(at + 1, rows, :no))
  match @steps[at] {
    :opposite => are_true == were_false and are_false == were_true
    :both(other) => {
      other_true = rows.count(row => other.truth(row) == :yes)
      other_false = rows.count(row => other.truth(row) == :no)
      were_true + other_true - rows.size <= are_true <= min(were_true, other_true)
        and max(were_false, other_false) <= are_false <= were_false + other_false
    }
  }
}

proof fn step_counts<Batch, Row>(search: Search<Batch, Row>, at: Int, rows: [Row]) {
  claim search.counts_follow(at, rows)

  if rows.size > 0 { step_counts(search, at, rows[..rows.size - 1]) }
}
