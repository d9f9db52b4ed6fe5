// Summarizes a stream of ordered values as a few ranges, so that a search can safely skip whole
// batches.
//
// No type here has a claim on its values, and no function has a `proved require`. Each importer
// would have to prove those again for their own types, which takes minutes and can fail. So the
// calls claim that they keep `is_valid` or `describes` instead. test/importing.sh checks that an
// importer's proof stays quick.
//
// The aliases `Summary`, `Column` and `Range` are frozen, as are the names of the types and modules
// that they lead to. A program that saves one records them, and may stop building if they change.

pub module

import ./src/answers
import ./src/column_summarizers
import ./src/columns
import ./src/conditions
import ./src/order
import ./src/ranges
import ./src/searches
import ./src/summaries
import ./src/summarizers
import ./src/tallies

// Takes in values, and keeps their Summary within a fixed number of ranges.
pub type Summarizer<T: Ordered + Owned + Copy, Gap: Ordered + Owned + Copy> =
  summarizers.Summarizer<T, Gap>

pub type Capacity = summarizers.Capacity

// What's known about a batch of values. Keep one beside each batch.
pub type Summary<T: Ordered + Owned + Copy> = summaries.Summary<T>
pub type Range<T: Ordered + Owned + Copy> = ranges.Range<T>

// The same two, for values that may be missing.
pub type ColumnSummarizer<T: Ordered + Owned + Copy, Gap: Ordered + Owned + Copy> =
  column_summarizers.ColumnSummarizer<T, Gap>

pub type Column<T: Ordered + Owned + Copy> = columns.Column<T>

// What a search is looking for. Build it once, and ask each batch's summary about it.
pub type Condition<T: Ordered + Owned + Copy> = conditions.Condition<T>
pub type Answer = answers.Answer
pub type MatchCount = answers.MatchCount

// Conditions on several columns, of a program's own types of batch and row.
pub type Field<Batch, Row, T: Ordered + Owned + Copy> = searches.Field<Batch, Row, T>
pub type Search<Batch, Row> = searches.Search<Batch, Row>

// Converts to a coarser unit, in which each value is `value.floor_div(divisor)`. This isn't a
// method, because a method can't be for Ints alone.
pub fn divide_summary(summary: Summary<Int>, divisor: Int) -> Summary<Int>
    fails NonPositiveDivisor {
  summaries.divide(summary, divisor)
}

// The same, for a column. Missing values stay missing.
pub fn divide_column(column: Column<Int>, divisor: Int) -> Column<Int> fails NonPositiveDivisor {
  columns.divide(column, divisor)
}

pub type Unordered = order.Unordered
pub type TooManyValues = summaries.TooManyValues
pub type NonPositiveDivisor = summaries.NonPositiveDivisor
pub type NegativeCount = column_summarizers.NegativeCount
pub type TotalsDiffer = tallies.TotalsDiffer
