// Searches of several columns. One search both asks about batches and tests their rows, so the two
// can't disagree.

part proofs/searches

import ./answers { Answer, MatchCount }
import ./columns { Column }
import ./conditions { Condition }
import ./ranges { Stream }
import ./tallies { Tally, TotalsDiffer }
import ./truths { Truth }

// Says where to find one column in a program's batches, and its value in the program's rows.
pub type Field<Batch, Row, T: Ordered + Owned + Copy> {
  column: fn(Batch) -> Column<T>,
  value: fn(Row) -> T?,
}

// `value` returns none for a row whose value is missing.
pub fn Field.new(
  take column: fn(Batch) -> Column<T>,
  take value: fn(Row) -> T?,
) -> Field<Batch, Row, T> {
  Field { column, value }
}

// Searches for the rows whose value in this field matches a condition.
pub fn Field.matching(self, take condition: Condition<T>) -> Search<Batch, Row> {
  claim every row: Row { result.truth(row) == (old condition).truth_of(@value(row)) }
  claim every batch: Batch {
    every total: Int {
      if tally_in(batch, self, old condition) returns _ {
        result.has_total(batch, total) == (@column(batch).count == total)
      }
    }
  }

  claim every batch: Batch {
    every seen: Stream<Row> {
      if tally_in(batch, self, old condition) returns _ {
        if @describes(batch, seen.values) { result.describes(batch, seen.values) }
      }
    }
  } by {
    prove every row in seen.values {
      result.first.truth(row) == (old condition).truth_of(@value(row))
    }
  }

  first = Test<Batch, Row> {
    tally: tally_in(_, self, condition),
    truth: truth_in(_, self, condition),
  }

  Search { first, steps: [], depth: 0 }
}

// A condition on a field. The functions hide the field's type, so that a search can mix types.
type Test<Batch, Row> { tally: fn(Batch) -> Tally, truth: fn(Row) -> Truth }

fn tally_in<Batch, Row, T: Ordered + Owned + Copy>(
  batch: Batch,
  field: Field<Batch, Row, T>,
  condition: Condition<T>,
) -> Tally {
  claim result.total == field.column(batch).count
  claim every seen: Stream<Row> {
    if field.describes(batch, seen.values) {
      result.describes(seen.values, row => condition.truth_of(field.value(row)))
    }
  }

  Tally.of(field.column(batch), condition)
}

fn truth_in<Batch, Row, T: Ordered + Owned + Copy>(
  row: Row,
  field: Field<Batch, Row, T>,
  condition: Condition<T>,
) -> Truth {
  condition.truth_of(field.value(row))
}

// A test, and the steps that are applied to its result in turn. `depth` is how many levels of
// searches are inside the steps.
pub type Search<Batch, Row> { first: Test<Batch, Row>, steps: List<Step<Batch, Row>>, depth: Int }

type Step<Batch, Row> = opposite | both(Search<Batch, Row>)

pub fn Search.not(take self) -> Search<Batch, Row> {
  claim every row: Row { result.truth(row) == (old self).truth(row).not() }
  claim result.has_fields_of(old self, old self)

  @then(:opposite, 0)
}

// Order makes no difference to `and`, so the shallower search goes inside the deeper. It then
// takes 2^n tests to nest n levels, and no search can run out of stack, however it was written.
pub fn Search.and(take self, take other: Search<Batch, Row>) -> Search<Batch, Row> {
  claim every row: Row {
    result.truth(row) == (old self).truth(row).and((old other).truth(row))
  }

  claim result.has_fields_of(old self, old other)

  (outer, inner) = if @depth >= other.depth { (self, other) } else { (other, self) }
  depth = inner.depth + 1
  outer.then(:both(inner), depth)
}

pub fn Search.or(take self, take other: Search<Batch, Row>) -> Search<Batch, Row> {
  claim every row: Row {
    (ours, theirs) = ((old self).truth(row), (old other).truth(row))
    (result.truth(row) == :yes) == (ours == :yes or theirs == :yes)
      and (result.truth(row) == :no) == (ours == :no and theirs == :no)
  }

  claim result.has_fields_of(old self, old other)

  @not().and(other.not()).not()
}

fn Search.then(take self, take step: Step<Batch, Row>, depth: Int) -> Search<Batch, Row> {
  claim every row: Row {
    result.truth(row) == (old step).applied_to((old self).truth(row), row)
  }

  var longer = self
  longer.steps.push(step)
  longer.depth = max(longer.depth, depth)
  longer
}

// Tests one row, as a program does in the batches that it can't skip. Only true is a match.
pub fn Search.matches(self, row: Row) -> Bool {
  claim result == (@truth(row) == :yes)

  @truth_of(row) == :yes
}

fn Search.truth_of(self, row: Row) -> Truth {
  claim result == @truth(row)

  var truth = @first.truth(row)
  for step in @steps {
    match step {
      :opposite => truth = truth.not()
      :both(other) => truth = truth.and(other.truth_of(row))
    }
  }

  truth
}

// Says whether none, some or all of a batch's rows match, or that its columns don't show it.
pub fn Search.ask(self, batch: Batch) -> Answer fails TotalsDiffer {
  claim succeeds == @has_total(batch, @first.tally(batch).total)
  claim every seen: Stream<Row> {
    if @describes(batch, seen.values) {
      succeeds
        and result.is_true_of(seen.values.count(row => @truth(row) == :yes), seen.values.size)
    }
  }

  // It gives every answer that the bounds show.
  claim every seen: Stream<Row> {
    if @describes(batch, seen.values) and succeeds {
      result.follows_from(@count_matches(batch), seen.values.size)
    }
  }

  tally = @tally(batch)
  tally.yes.answer(tally.total)
}

// Returns the fewest and the most of a batch's rows that can match.
pub fn Search.count_matches(self, batch: Batch) -> MatchCount fails TotalsDiffer {
  claim succeeds == @has_total(batch, @first.tally(batch).total)
  claim every seen: Stream<Row> {
    if @describes(batch, seen.values) {
      succeeds
        and result.at_least <= seen.values.count(row => @truth(row) == :yes) <= result.at_most
    }
  }

  @tally(batch).yes
}

// This visits every test, even once the answer is settled, so that it compares all the totals.
fn Search.tally(self, batch: Batch) -> Tally fails TotalsDiffer {
  claim if succeeds { result.total == @first.tally(batch).total }
  claim every total: Int {
    @has_total(batch, total) == (succeeds and result.total == total)
  }

  claim every seen: Stream<Row> {
    if @describes(batch, seen.values) {
      succeeds and result.describes(seen.values, row => @truth(row))
    }
  }

  var tally = @first.tally(batch)
  for at, step in @steps {
    invariant tally.total == @first.tally(batch).total
    invariant every done in @steps[..at] {
      if done is :both(other) { other.has_total(batch, tally.total) }
    }

    invariant every seen: Stream<Row> {
      if @describes(batch, seen.values) {
        tally.describes(seen.values, row => @truth_after(at, row))
      }
    }

    prove every seen: Stream<Row> { @counts_follow(at, seen.values) } by {
      step_counts(self, at, seen.values)
    }

    match step {
      :opposite => tally = tally.not()
      :both(other) => tally = tally.and(other.tally(batch))
    }
  }

  tally
}

// The claims are written in these terms.

// Whether this field's column in a batch is a true summary of its values in these rows. The prover
// can't follow a longer list of texts than code could hold.
pub spec fn Field.describes(self, batch: Batch, rows: [Row]) -> Bool {
  rows.size <= Size.max_items() and @column(batch).describes(rows.map(row => @value(row)))
}

// Whether that's so of each of a search's fields.
pub spec fn Search.describes(self, batch: Batch, rows: [Row]) -> Bool {
  @first.tally(batch).describes(rows, row => @first.truth(row)) and every step in @steps {
    if step is :both(other) { other.describes(batch, rows) }
  }
}

// Whether each of a search's columns has this many rows.
spec fn Search.has_total(self, batch: Batch, total: Int) -> Bool {
  @first.tally(batch).total == total and every step in @steps {
    if step is :both(other) { other.has_total(batch, total) }
  }
}

// What holds of all its fields is just what holds of all the fields of two other searches.
spec fn Search.has_fields_of(self, one: Search<Batch, Row>, other: Search<Batch, Row>) -> Bool {
  every batch: Batch {
    (every seen: Stream<Row> {
      @describes(batch, seen.values)
        == (one.describes(batch, seen.values) and other.describes(batch, seen.values))
    })
      and every total: Int {
        @has_total(batch, total) == (one.has_total(batch, total) and other.has_total(batch, total))
      }
  }
}

spec fn Search.truth(self, row: Row) -> Truth { @truth_after(@steps.size, row) }

spec fn Search.truth_after(self, done: Int, row: Row) -> Truth {
  if not (1 <= done <= @steps.size) { return @first.truth(row) }
  before = @truth_after(done - 1, row)
  match @steps[done - 1] {
    :opposite => before.not()
    :both(other) => before.and(other.truth_after(other.steps.size, row))
  }
}

spec fn Step.applied_to(self, before: Truth, row: Row) -> Truth {
  match self {
    :opposite => before.not()
    :both(other) => before.and(other.truth(row))
  }
}
