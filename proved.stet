// This file is only here for its proofs, and the package's users can't import it. Generic code is
// proved for the types that it's called with, so this calls it with each kind of value.

import bytes { Anywhere, Bytes }
import json { Json }
import ./covering {
  Capacity, Column, ColumnSummarizer, Condition, Field, Range, Search, Summarizer, Summary,
}
import ./gaps
import ./src/proofs/panics { Call, ColumnCall }

// Two batches are summarized apart, and one is saved, read back and merged into the other. Returns
// whether the answer about them agrees with a search of every value.
fn answers_truly<T: Ordered + Owned + Copy, Gap: Ordered + Owned + Copy>(
  trial: Trial<T>,
  take measure: fn(T, T) -> Gap,
) -> Bool {
  claim if succeeds { result }

  var first = Summarizer.new(trial.first_capacity, measure)
  var second = Summarizer.new(trial.second_capacity, measure)
  first.add_all(trial.first)
  second.add_all(trial.second)
  saved = Summary.of_ranges(second.summary.ranges) else return false
  first.merge(saved)

  values = trial.first + trial.second
  matching = values.count(value => trial.condition.matches(value))
  match first.summary.ask(trial.condition) {
    :no_match => matching == 0
    :some_match => 0 < matching < values.size
    :all_match => matching == values.size
    :cannot_tell => true
  }
}

// A batch is never read for values that lie outside all of its ranges, whatever else is asked for.
fn skips_open_gaps<T: Ordered + Owned + Copy>(trial: Trial<T>) -> Bool {
  spec is_open = every range in trial.saved.ranges {
    range.high < trial.low or trial.high < range.low
  }

  claim if succeeds and trial.saved.is_valid() and trial.low <= trial.high and is_open { result }

  between = Condition.between(trial.low, trial.high)
  trial.saved.ask(Condition.equal_to(trial.low)) == :no_match
    and trial.saved.ask(between) == :no_match
    and trial.saved.ask(between.and(trial.condition)) == :no_match
}

// Nothing is given up while there's room, so a summary of a few values can always tell.
fn tells_while_there_is_room<T: Ordered + Owned + Copy, Gap: Ordered + Owned + Copy>(
  trial: Trial<T>,
  take measure: fn(T, T) -> Gap,
) -> Bool {
  claim if succeeds and trial.first.size <= trial.first_capacity { result }

  var summarizer = Summarizer.new(trial.first_capacity, measure)
  for at, value in trial.first {
    invariant summarizer.is_valid() and summarizer.capacity == trial.first_capacity
    invariant if at <= trial.first_capacity {
      summarizer.summary.count == at and summarizer.summary.ranges.all(range => range.is_point())
    }

    // Each range has a value, so there's still room.
    prove summarizer.summary.ranges.size <= summarizer.summary.count
    summarizer.add(value)
  }

  summarizer.summary.ask(trial.condition) != :cannot_tell
}

// A converted batch loses no rows, and is never skipped if one of its divided values matches.
pub fn converts_safely(
  values: [Int?],
  capacity: Capacity,
  divisor: Int,
  condition: Condition<Int>,
) -> Bool {
  claim succeeds == (divisor >= 1)
  claim if succeeds { result }

  var summarizer = ColumnSummarizer.new(capacity, gaps.ints)
  summarizer.add_all(values)
  original = summarizer.column()
  prove original.describes(values)
  column = covering.divide_column(original, divisor)

  divided = values.map(value => value?.floor_div(divisor))
  prove column.describes(divided)
  is_needed = divided.any(value => condition.matches_optional(value))
  column.count == values.size
    and column.missing == values.count(value => value is none)
    and column.present == covering.divide_summary(original.present, divisor)
    and not (is_needed and column.ask(condition) == :no_match)
}

// A stored summary reads back as it was. The prover can't follow JSON's reader from the ranges to a
// Summary, so that claim stops at the ranges.
pub proof fn reads_back<T: Ordered + Owned + Copy + Json + Bytes<Anywhere>>(summary: Summary<T>) {
  require summary.is_valid()
  claim bytes.try_decode<Summary<T>>(bytes.encode(summary)) == summary
  claim json.try_decode<List<Range<T>>>(json.encode(summary)) == summary.ranges
}

// So does a column.
pub proof fn column_reads_back<T: Ordered + Owned + Copy + Json + Bytes<Anywhere>>(
  column: Column<T>,
) {
  require column.is_valid()
  claim bytes.try_decode<Column<T>>(bytes.encode(column)) == column
}

// A search only ever passes these to its fields' functions, which here can be any.
pub data Batch { id: Int }
pub data Row { id: Int }

fn try_searching<T: Ordered + Owned + Copy>(trial: Trial<T>) {
  search = trial.field.matching(trial.condition).or(trial.search)
  _ = search.matches(trial.row)
  _ = search.ask(trial.batch)
  _ = search.count_matches(trial.batch)
}

pub data Trial<T: Ordered + Owned + Copy> {
  first: List<T>,
  first_capacity: Capacity,
  second: List<T>,
  second_capacity: Capacity,
  saved: Summary<T>,
  condition: Condition<T>,
  calls: List<Call<T>>,
  field: Field<Batch, Row, T>,
  search: Search<Batch, Row>,
  batch: Batch,
  row: Row,
  column: Column<T>,
  column_calls: List<ColumnCall<T>>,
  low: T,
  high: T,
}

fn try_each_law<T: Ordered + Owned + Copy + Json + Bytes<Anywhere>, Gap: Ordered + Owned + Copy>(
  trial: Trial<T>,
  take measure: fn(T, T) -> Gap,
) {
  _ = answers_truly(trial, measure)
  _ = skips_open_gaps(trial)
  _ = tells_while_there_is_room(trial, measure)
  try_searching(trial)
  panics.try_each_call(trial.calls, trial.first_capacity, measure)
  panics.try_each_column_call(trial.column_calls, trial.first_capacity, measure)
  _ = panics.make_condition(trial.low, trial.high, trial.first, [trial.condition])

  // Nothing here needs these lemmas, but citing them has them proved for each type.
  proof if trial.saved.is_valid() { reads_back(trial.saved) }
  proof if trial.column.is_valid() { column_reads_back(trial.column) }
}

pub fn with_ints(trial: Trial<Int>) { try_each_law(trial, gaps.ints) }

pub fn with_texts(trial: Trial<Text>) { try_each_law(trial, gaps.texts) }

pub fn with_moments(trial: Trial<Moment>) { try_each_law(trial, gaps.moments) }

pub fn with_floats(trial: Trial<F64>) { try_each_law(trial, gaps.floats) }

// A tuple can have a NaN inside it and still be less than another, which has caused two bugs.
pub fn with_pairs(trial: Trial<(Int, F64)>) { try_each_law(trial, pair_gap) }

fn pair_gap(low: (Int, F64), high: (Int, F64)) -> (i128, F64) {
  (gaps.ints(low.0, high.0), gaps.floats(low.1, high.1))
}
