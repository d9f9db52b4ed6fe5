// Bounds on how many of a batch's rows make part of a search true, and how many make it false. The
// rest are unknown, so neither bound follows from the other.

part proofs/tallies

import ./answers { MatchCount }
import ./columns { Column }
import ./conditions { Condition }
import ./ranges { Stream }
import ./truths { Truth }

pub data Tally { total: Int, yes: MatchCount, no: MatchCount }

pub spec fn Tally.is_valid(self) -> Bool {
  0 <= @yes.at_least <= @yes.at_most <= @total and 0 <= @no.at_least <= @no.at_most <= @total
}

// Whether the bounds are right about some rows.
pub spec fn Tally.describes<Row>(self, rows: [Row], truth: fn(Row) -> Truth) -> Bool {
  @is_valid()
    and @total == rows.size
    and @yes.at_least <= rows.count(row => truth(row) == :yes) <= @yes.at_most
    and @no.at_least <= rows.count(row => truth(row) == :no) <= @no.at_most
}

// Two of a search's columns have different numbers of rows, so they can't be from one batch.
pub data TotalsDiffer { larger: Int, smaller: Int }

TotalsDiffer is Shown {
  fn text(self) -> LogLine {
    "columns of {@larger} and {@smaller} rows can't be from the same batch"
  }
}

pub fn Tally.of<T: Ordered + Owned + Copy>(column: Column<T>, condition: Condition<T>) -> Tally {
  claim result.total == column.count
  claim every seen: Stream<T?> {
    if column.describes(seen.values) {
      result.describes(seen.values, value => condition.truth_of(value))
    }
  } by {
    // The prover can do without this, but only by a long search.
    if column.describes(seen.values) { count_truths(seen.values, condition) }
  }

  yes = column.count_matches(condition)
  known = if condition.truth_of(none) == :unknown { column.present.count } else { column.count }
  no = MatchCount { at_least: known - yes.at_most, at_most: known - yes.at_least }
  Tally { total: column.count, yes, no }
}

pub fn Tally.not(self) -> Tally { Tally { total: @total, yes: @no, no: @yes } }

pub fn Tally.and(self, other: Tally) -> Tally fails TotalsDiffer {
  if @total != other.total {
    fail TotalsDiffer { larger: max(@total, other.total), smaller: min(@total, other.total) }
  }

  Tally {
    total: @total,
    yes: in_both(@yes, other.yes, @total),
    no: in_either(@no, other.no, @total),
  }
}

// Nothing says which rows two sets share, so they may overlap as much as they can, or as little.
// These two subtract first, since the sum of two counts may not fit in an Int.
fn in_both(one: MatchCount, other: MatchCount, total: Int) -> MatchCount {
  MatchCount {
    at_least: max(one.at_least - (total - other.at_least), 0),
    at_most: min(one.at_most, other.at_most),
  }
}

fn in_either(one: MatchCount, other: MatchCount, total: Int) -> MatchCount {
  MatchCount {
    at_least: max(one.at_least, other.at_least),
    at_most: one.at_most + min(other.at_most, total - one.at_most),
  }
}
