// Counts a column's missing values, and leaves the rest to a Summarizer.

import ./columns { Column }
import ./order { Unordered }
import ./ranges { Stream }
import ./summaries { TooManyValues }
import ./summarizers { Capacity, Summarizer }

pub type ColumnSummarizer<T: Ordered + Owned + Copy, Gap: Ordered + Owned + Copy> {
  present: Summarizer<T, Gap>,
  missing: Int = 0,
} where 0 <= missing <= Int.max_value() - present.summary.count
  claim every method { @present.capacity == old @present.capacity }
  claim every method except [merge] {
    if (old self).is_valid() { @is_valid() }
  }

// This holds of every summarizer.
pub spec fn ColumnSummarizer.is_valid(self) -> Bool { @present.is_valid() }

pub spec fn ColumnSummarizer.count(self) -> Int { @present.summary.count + @missing }

// Whether it has been given exactly these values, where none is a missing one.
pub spec fn ColumnSummarizer.describes(self, values: [T?]) -> Bool {
  @is_valid()
    and @present.summary.describes(values.filter_map(value => value))
    and @missing == values.count(value => value is none)
    and @count() == values.size
}

// A negative number of missing values can't be added.
pub data NegativeCount {}

NegativeCount is Shown {
  fn text(self) -> LogLine { "a number of missing values can't be negative" }
}

// The capacity and the measure are those of `Summarizer.new`. Missing values use no range.
pub fn ColumnSummarizer.new(
  capacity: Capacity,
  take measure: fn(T, T) -> Gap,
) -> ColumnSummarizer<T, Gap> {
  claim result.describes([]) and result.present.capacity == capacity

  ColumnSummarizer { present: Summarizer.new(capacity, measure) }
}

// Returns a copy of the column so far.
pub fn ColumnSummarizer.column(self) -> Column<T> {
  claim if @is_valid() {
    result.is_valid() and result.present.ranges.size <= @present.capacity
  }

  claim every seen: Stream<T?> {
    if @describes(seen.values) { result.describes(seen.values) }
  }

  Column.of_parts(@present.summary, @missing)
}

// Adds a value, or a missing one for none. If it fails, nothing has changed.
pub fn ColumnSummarizer.add(edit self, value: T?) fails Unordered | TooManyValues {
  claim fails == (value != value or (old self).count() == Int.max_value())
  claim if fails { identical(self, old self) }
  claim every seen: Stream<T?> {
    if succeeds and (old self).describes(seen.values) { @describes(seen.values + [value]) }
  }

  @check_room(1)
  if value is some(present) { @present.add(present) } else { @missing += 1 }
}

// Adds the values in order. If it fails, none of them has been added.
pub fn ColumnSummarizer.add_all(edit self, values: [T?]) fails Unordered | TooManyValues {
  claim fails
    == (values.any(value => value != value) or (old self).count() + values.size > Int.max_value())
  claim if fails { identical(self, old self) }
  claim every seen: Stream<T?> {
    if succeeds and (old self).describes(seen.values) { @describes(seen.values + values) }
  }

  @check_room(values.size)
  present = values.filter_map(value => value)
  @present.add_all(present)
  @missing += values.size - present.size
}

// Adds any number of missing values at once. If it fails, nothing has changed.
pub fn ColumnSummarizer.add_missing(edit self, count: Int) fails NegativeCount | TooManyValues {
  claim fails == (count < 0 or (old self).count() + count > Int.max_value())
  claim if fails or count == 0 { identical(self, old self) }
  claim identical(@present, old @present)
  claim every seen: Stream<T?> {
    every blanks: Stream<T?> {
      are_missing = blanks.values.size == count and blanks.values.all(value => value is none)
      if succeeds and are_missing and (old self).describes(seen.values) {
        @describes(seen.values + blanks.values)
      }
    }
  }

  if count < 0 { fail NegativeCount {} }
  @check_room(count)
  @missing += count
}

// Adds all the rows that a column stands for, as `Summarizer.merge` does. If it fails, nothing has
// changed.
pub fn ColumnSummarizer.merge(edit self, other: Column<T>) fails TooManyValues {
  claim fails == ((old self).count() + other.count > Int.max_value())
  claim if fails { identical(self, old self) }
  claim if (old self).is_valid() and other.is_valid() { @is_valid() }
  claim every ours: Stream<T?> {
    every theirs: Stream<T?> {
      if succeeds and (old self).describes(ours.values) and other.describes(theirs.values) {
        @describes(ours.values + theirs.values)
      }
    }
  }

  @check_room(other.count)
  @present.merge(other.present)
  @missing += other.missing
}

// The Summarizer's own check doesn't count the missing values.
fn ColumnSummarizer.check_room(self, added: Int) fails TooManyValues {
  if added > Int.max_value() - @present.summary.count - @missing { fail TooManyValues {} }
}
