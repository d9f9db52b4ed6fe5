// A summary of values of which some may be missing: building, asking and dividing one.
// column_storage.stet says how it's written and read.
//
// `Column`, its line for Equal, `of_parts` and `of_ranges` are frozen, as is all of
// column_storage.stet. A program that saves a column records that code, and may stop building if it
// changes. A Summary is frozen in the same way, which is why `missing` isn't one of its fields.

part column_storage, proofs/columns

import bytes { Bytes }
import format
import json { Json }
import ./answers { Answer, MatchCount }
import ./conditions { Condition }
import ./ranges { Range, Stream }
import ./summaries { NonPositiveDivisor, Summary }

// `count` is the number of rows, whether their values are present or missing.
pub type Column<T: Ordered + Owned + Copy> {
  pub readonly present: Summary<T>,
  pub readonly missing: Int,
  pub readonly count: Int,
} where 0 <= missing <= count and count - missing == present.count

Column is Equal

// This holds of every column.
pub spec fn Column.is_valid(self) -> Bool {
  @present.is_valid() and @count == @present.ranges.sum(range => range.count) + @missing
}

// Whether this is a true column of exactly these values, where none is a missing one.
pub spec fn Column.describes(self, values: [T?]) -> Bool {
  @present.describes(values.filter_map(value => value))
    and @missing == values.count(value => value is none)
    and @count == values.size
}

// A column with nothing missing.
pub fn Column.of(take present: Summary<T>) -> Column<T> {
  claim identical(result.present, old present) and result.missing == 0

  Column.of_parts(present, 0)
}

internal fn Column.of_parts(take present: Summary<T>, missing: Int) -> Column<T> {
  Column { count: present.count + missing, present, missing }
}

// Rebuilds a column from its `present.ranges` and its `missing`. Returns none if no column could
// have them.
pub fn Column.of_ranges(take saved: List<Range<T>>, missing: Int) -> Column<T>? {
  spec total = (old saved).sum(range => range.count) + missing
  claim (result is not none)
    == (ranges.are_apart(old saved) and missing >= 0 and total <= Int.max_value())
  claim if result is some(column) {
    column.is_valid() and identical(column.present.ranges, old saved) and column.missing == missing
  }

  present = try Summary.of_ranges(saved)
  if not (0 <= missing <= Int.max_value() - present.count) { return none }
  Column.of_parts(present, missing)
}

// Says whether none, some or all of the rows match a condition, or that the column doesn't show it.
pub fn Column.ask(self, condition: Condition<T>) -> Answer {
  // An answer is never wrong.
  claim every seen: Stream<T?> {
    if @describes(seen.values) {
      result.is_true_of(
        seen.values.count(value => condition.matches_optional(value)),
        seen.values.size,
      )
    }
  }

  // It gives every answer that the bounds show.
  claim if @is_valid() { result.follows_from(@count_matches(condition), @count) }

  @count_matches(condition).answer(@count)
}

// Returns the fewest and the most rows that can match a condition.
pub fn Column.count_matches(self, condition: Condition<T>) -> MatchCount {
  claim every seen: Stream<T?> {
    if @describes(seen.values) {
      result.at_least
        <= seen.values.count(value => condition.matches_optional(value))
        <= result.at_most
    }
  } by {
    count_apart(seen.values, condition)
  }

  // The bounds are as tight as the ranges allow.
  spec certain = if condition.matches_optional(none) { @missing } else { 0 }
  claim if @is_valid() {
    result.at_most == certain + @present.ranges.sum(range => condition.most_in(range, true))
      and result.at_least
        == certain + @present.ranges.sum(range => range.count - condition.most_in(range, false))
  }

  MatchCount { at_least, at_most } = @present.count_matches(condition)
  missing = if condition.matches_optional(none) { @missing } else { 0 }
  MatchCount { at_least: at_least + missing, at_most: at_most + missing }
}

// Divides the values that are present, as `summaries.divide` does.
pub fn divide(column: Column<Int>, divisor: Int) -> Column<Int> fails NonPositiveDivisor {
  claim fails == (divisor < 1)
  claim if succeeds {
    result.count == column.count and result.missing == column.missing
  }

  claim if succeeds { result.present == summaries.divide(column.present, divisor) }
  claim if succeeds and column.is_valid() { result.is_valid() }
  claim every seen: Stream<Int?> {
    if succeeds and column.describes(seen.values) {
      result.describes(seen.values.map(value => value?.floor_div(divisor)))
    }
  } by {
    divide_apart(seen.values, divisor)
  }

  Column.of_parts(summaries.divide(column.present, divisor), column.missing)
}
