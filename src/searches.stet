// Searches of several columns. One search both asks about batches and tests their rows, so the two
// can't disagree.

import ./answers { Answer, MatchCount }
import ./columns { Column }
import ./conditions { Condition }
import ./tallies { Tally, TotalsDiffer }
import ./truths { Truth }

// Says where to find one column in a program's batches, and its value in the program's rows.
pub type Field<Batch, Row, T: Ordered + Owned + Copy> {
  column: fn(Batch) -> Column<T>,
  value: fn(Row) -> T?,
}

// `value` returns none for a row whose value is missing.
pub fn Field.new(
  take column: fn(Batch) -> Column<T>,
  take value: fn(Row) -> T?,
) -> Field<Batch, Row, T> {
  Field { column, value }
}

// Searches for the rows whose value in this field matches a condition.
pub fn Field.matching(self, take condition: Condition<T>) -> Search<Batch, Row> {
  first = Test<Batch, Row> {
    tally: tally_in(_, self, condition),
    truth: truth_in(_, self, condition),
  }

  Search { first, steps: [], depth: 0 }
}

// A condition on a field. The functions hide the field's type, so that a search can mix types.
type Test<Batch, Row> { tally: fn(Batch) -> Tally, truth: fn(Row) -> Truth }

fn tally_in<Batch, Row, T: Ordered + Owned + Copy>(
  batch: Batch,
  field: Field<Batch, Row, T>,
  condition: Condition<T>,
) -> Tally {
  Tally.of(field.column(batch), condition)
}

fn truth_in<Batch, Row, T: Ordered + Owned + Copy>(
  row: Row,
  field: Field<Batch, Row, T>,
  condition: Condition<T>,
) -> Truth {
  condition.truth_of(field.value(row))
}

// A test, and the steps that are applied to its result in turn. `depth` is how many levels of
// searches are inside the steps.
pub type Search<Batch, Row> { first: Test<Batch, Row>, steps: List<Step<Batch, Row>>, depth: Int }

type Step<Batch, Row> = opposite | both(Search<Batch, Row>)

pub fn Search.not(take self) -> Search<Batch, Row> { @then(:opposite, 0) }

// Order makes no difference to `and`, so the shallower search goes inside the deeper. It then
// takes 2^n tests to nest n levels, and no search can run out of stack, however it was written.
pub fn Search.and(take self, take other: Search<Batch, Row>) -> Search<Batch, Row> {
  (outer, inner) = if @depth >= other.depth { (self, other) } else { (other, self) }
  depth = inner.depth + 1
  outer.then(:both(inner), depth)
}

pub fn Search.or(take self, take other: Search<Batch, Row>) -> Search<Batch, Row> {
  @not().and(other.not()).not()
}

fn Search.then(take self, take step: Step<Batch, Row>, depth: Int) -> Search<Batch, Row> {
  var longer = self
  longer.steps.push(step)
  longer.depth = max(longer.depth, depth)
  longer
}

// Tests one row, as a program does in the batches that it can't skip. Only true is a match.
pub fn Search.matches(self, row: Row) -> Bool { @truth_of(row) == :yes }

fn Search.truth_of(self, row: Row) -> Truth {
  var truth = @first.truth(row)
  for step in @steps {
    match step {
      :opposite => truth = truth.not()
      :both(other) => truth = truth.and(other.truth_of(row))
    }
  }

  truth
}

// Says whether none, some or all of a batch's rows match, or that its columns don't show it.
pub fn Search.ask(self, batch: Batch) -> Answer fails TotalsDiffer {
  tally = @tally(batch)
  tally.yes.answer(tally.total)
}

// Returns the fewest and the most of a batch's rows that can match.
pub fn Search.count_matches(self, batch: Batch) -> MatchCount fails TotalsDiffer {
  @tally(batch).yes
}

// This visits every test, even once the answer is settled, so that it compares all the totals.
fn Search.tally(self, batch: Batch) -> Tally fails TotalsDiffer {
  var tally = @first.tally(batch)
  for step in @steps {
    match step {
      :opposite => tally = tally.not()
      :both(other) => tally = tally.and(other.tally(batch))
    }
  }

  tally
}
