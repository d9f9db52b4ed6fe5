// Counts a column's missing values, and leaves the rest to a Summarizer.

import ./columns { Column }
import ./order { Unordered }
import ./summaries { TooManyValues }
import ./summarizers { Capacity, Summarizer }

pub type ColumnSummarizer<T: Ordered + Owned + Copy, Gap: Ordered + Owned + Copy> {
  present: Summarizer<T, Gap>,
  missing: Int = 0,
}

// A negative number of missing values can't be added.
pub data NegativeCount {}

NegativeCount is Shown {
  fn text(self) -> LogLine { "a number of missing values can't be negative" }
}

// The capacity and the measure are those of `Summarizer.new`. Missing values use no range.
pub fn ColumnSummarizer.new(
  capacity: Capacity,
  take measure: fn(T, T) -> Gap,
) -> ColumnSummarizer<T, Gap> {
  ColumnSummarizer { present: Summarizer.new(capacity, measure) }
}

// Returns a copy of the column so far.
pub fn ColumnSummarizer.column(self) -> Column<T> { Column.of_parts(@present.summary, @missing) }

// Adds a value, or a missing one for none. If it fails, nothing has changed.
pub fn ColumnSummarizer.add(edit self, value: T?) fails Unordered | TooManyValues {
  @check_room(1)
  if value is some(present) { @present.add(present) } else { @missing += 1 }
}

// Adds the values in order. If it fails, none of them has been added.
pub fn ColumnSummarizer.add_all(edit self, values: [T?]) fails Unordered | TooManyValues {
  @check_room(values.size)
  present = values.filter_map(value => value)
  @present.add_all(present)
  @missing += values.size - present.size
}

// Adds any number of missing values at once. If it fails, nothing has changed.
pub fn ColumnSummarizer.add_missing(edit self, count: Int) fails NegativeCount | TooManyValues {
  if count < 0 { fail NegativeCount {} }
  @check_room(count)
  @missing += count
}

// Adds all the rows that a column stands for, as `Summarizer.merge` does. If it fails, nothing has
// changed.
pub fn ColumnSummarizer.merge(edit self, other: Column<T>) fails TooManyValues {
  @check_room(other.count)
  @present.merge(other.present)
  @missing += other.missing
}

// The Summarizer's own check doesn't count the missing values.
fn ColumnSummarizer.check_room(self, added: Int) fails TooManyValues {
  if added > Int.max_value() - @present.summary.count - @missing { fail TooManyValues {} }
}
