// This file is only here for its proofs, and the package's users can't import it. Generic code is
// proved for the types that it's called with, so this calls it with each kind of value.

import bytes { Anywhere, Bytes }
import json { Json }
import ./covering {
  Capacity, Column, ColumnSummarizer, Condition, Field, Range, Search, Summarizer, Summary,
}
import ./gaps
import ./src/proofs/panics { Call, ColumnCall }

// A batch's values, and how many ranges its summary may have.
pub data Source<T: Owned + Copy> { values: List<T>, capacity: Capacity }

// Two batches are summarized apart, and one is saved, read back and merged into the other. Returns
// whether the answer about them agrees with a search of every value. It spells that out, and
// doesn't use `Answer.is_true_of`, so that it would catch a slip there.
fn answers_truly<T: Ordered + Owned + Copy, Gap: Ordered + Owned + Copy>(
  ours: Source<T>,
  theirs: Source<T>,
  condition: Condition<T>,
  take measure: fn(T, T) -> Gap,
) -> Bool {
  claim if succeeds { result }

  var first = Summarizer.new(ours.capacity, measure)
  var second = Summarizer.new(theirs.capacity, measure)
  first.add_all(ours.values)
  second.add_all(theirs.values)
  saved = Summary.of_ranges(second.summary.ranges) else return false
  first.merge(saved)

  values = ours.values + theirs.values
  matching = values.count(value => condition.matches(value))
  match first.summary.ask(condition) {
    :no_match => matching == 0
    :some_match => 0 < matching < values.size
    :all_match => matching == values.size
    :cannot_tell => true
  }
}

// A batch is never read for values that lie outside all of its ranges, whatever else is asked for.
fn skips_open_gaps<T: Ordered + Owned + Copy>(
  summary: Summary<T>,
  low: T,
  high: T,
  condition: Condition<T>,
) -> Bool {
  spec is_open = every range in summary.ranges { range.high < low or high < range.low }

  claim if succeeds and summary.is_valid() and low <= high and is_open { result }

  between = Condition.between(low, high)
  summary.ask(Condition.equal_to(low)) == :no_match
    and summary.ask(between) == :no_match
    and summary.ask(between.and(condition)) == :no_match
}

// Nothing is given up while there's room, so a summary of a few values can always tell.
fn tells_while_there_is_room<T: Ordered + Owned + Copy, Gap: Ordered + Owned + Copy>(
  source: Source<T>,
  condition: Condition<T>,
  take measure: fn(T, T) -> Gap,
) -> Bool {
  claim if succeeds and source.values.size <= source.capacity { result }

  var summarizer = Summarizer.new(source.capacity, measure)
  for at, value in source.values {
    invariant summarizer.is_valid() and summarizer.capacity == source.capacity
    invariant if at <= source.capacity {
      summarizer.summary.count == at and summarizer.summary.ranges.all(range => range.is_point())
    }

    // Each range has a value, so there's still room.
    prove summarizer.summary.ranges.size <= summarizer.summary.count
    summarizer.add(value)
  }

  summarizer.summary.ask(condition) != :cannot_tell
}

// A converted batch loses no rows, and is never skipped if one of its divided values matches.
pub fn converts_safely(
  values: [Int?],
  capacity: Capacity,
  divisor: Int,
  condition: Condition<Int>,
) -> Bool {
  claim succeeds == (divisor >= 1)
  claim if succeeds { result }

  var summarizer = ColumnSummarizer.new(capacity, gaps.ints)
  summarizer.add_all(values)
  original = summarizer.column()
  prove original.describes(values)
  column = covering.divide_column(original, divisor)

  divided = values.map(value => value?.floor_div(divisor))
  prove column.describes(divided)
  is_needed = divided.any(value => condition.matches_optional(value))
  column.count == values.size
    and column.missing == values.count(value => value is none)
    and column.present == covering.divide_summary(original.present, divisor)
    and not (is_needed and column.ask(condition) == :no_match)
}

// A stored summary reads back as it was. The prover can't follow JSON's reader from the ranges to a
// Summary, so that claim stops at the ranges.
pub proof fn reads_back<T: Ordered + Owned + Copy + Json + Bytes<Anywhere>>(summary: Summary<T>) {
  require summary.is_valid()
  claim bytes.try_decode<Summary<T>>(bytes.encode(summary)) == summary
  claim json.try_decode<List<Range<T>>>(json.encode(summary)) == summary.ranges
}

// So does a column.
pub proof fn column_reads_back<T: Ordered + Owned + Copy + Json + Bytes<Anywhere>>(
  column: Column<T>,
) {
  require column.is_valid()
  claim bytes.try_decode<Column<T>>(bytes.encode(column)) == column
}

// A search only ever passes these to its fields' functions, which here can be any.
pub data Batch { id: Int }
pub data Row { id: Int }

fn try_searching<T: Ordered + Owned + Copy>(
  field: Field<Batch, Row, T>,
  condition: Condition<T>,
  other: Search<Batch, Row>,
  batch: Batch,
  row: Row,
) {
  search = field.matching(condition).or(other)
  _ = search.matches(row)
  _ = search.ask(batch)
  _ = search.count_matches(batch)
}

// Each case is named for a law, and holds just the inputs of that law.
pub type Trial<T: Ordered + Owned + Copy> =
  | answers_truly(Source<T>, Source<T>, Condition<T>)
  | skips_open_gaps(Summary<T>, T, T, Condition<T>)
  | tells_while_there_is_room(Source<T>, Condition<T>)
  | searching(Field<Batch, Row, T>, Condition<T>, Search<Batch, Row>, Batch, Row)
  | each_call(List<Call<T>>, Capacity)
  | each_column_call(List<ColumnCall<T>>, Capacity)
  | make_condition(T, T, List<T>, List<Condition<T>>)
  | reads_back(Summary<T>)
  | column_reads_back(Column<T>)

fn try_law<T: Ordered + Owned + Copy + Json + Bytes<Anywhere>, Gap: Ordered + Owned + Copy>(
  trial: Trial<T>,
  take measure: fn(T, T) -> Gap,
) {
  match trial {
    :answers_truly(ours, theirs, condition) => _ = answers_truly(ours, theirs, condition, measure)
    :skips_open_gaps(summary, low, high, condition) =>
      _ = skips_open_gaps(summary, low, high, condition)
    :tells_while_there_is_room(source, condition) =>
      _ = tells_while_there_is_room(source, condition, measure)
    :searching(field, condition, other, batch, row) =>
      try_searching(field, condition, other, batch, row)
    :each_call(calls, capacity) => panics.try_each_call(calls, capacity, measure)
    :each_column_call(calls, capacity) => panics.try_each_column_call(calls, capacity, measure)
    :make_condition(low, high, values, others) =>
      _ = panics.make_condition(low, high, values, others)

    // Nothing here needs these lemmas, but citing them has them proved for each type.
    :reads_back(summary) => {
      proof if summary.is_valid() { reads_back(summary) }
    }
    :column_reads_back(column) => {
      proof if column.is_valid() { column_reads_back(column) }
    }
  }
}

pub fn with_ints(trial: Trial<Int>) { try_law(trial, gaps.ints) }

pub fn with_texts(trial: Trial<Text>) { try_law(trial, gaps.texts) }

pub fn with_moments(trial: Trial<Moment>) { try_law(trial, gaps.moments) }

pub fn with_floats(trial: Trial<F64>) { try_law(trial, gaps.floats) }

// A tuple can have a NaN inside it and still be less than another, which has caused two bugs.
pub fn with_pairs(trial: Trial<(Int, F64)>) { try_law(trial, pair_gap) }

fn pair_gap(low: (Int, F64), high: (Int, F64)) -> (i128, F64) {
  (gaps.ints(low.0, high.0), gaps.floats(low.1, high.1))
}
