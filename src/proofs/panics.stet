// Shows that no call of the package can panic or hang. The counts only fit because a summary is
// valid, which its type doesn't say (see covering.stet), so `never panics` is here and not on
// the calls themselves. Only proved.stet imports this.

import /covering { Capacity, Column, ColumnSummarizer, Condition, Range, Summarizer, Summary }
import /src/ranges { count_overflowed }
import /src/tallies { Tally }

pub type Call<T: Ordered + Owned + Copy> =
  | add(T)
  | add_all(List<T>)
  | merge(List<Range<T>>)
  | ask(Condition<T>)

// Makes any series of calls, and carries on after those that fail.
pub fn try_each_call<T: Ordered + Owned + Copy, Gap: Ordered + Owned + Copy>(
  calls: [Call<T>],
  capacity: Capacity,
  take measure: fn(T, T) -> Gap,
) {
  claim never panics except [count_overflowed]
  claim count_overflowed never called
  claim terminates

  var summarizer = Summarizer.new(capacity, measure)
  for call in calls {
    invariant summarizer.is_valid()

    match call {
      :add(value) => summarizer.add(value) catch _ {}
      :add_all(values) => summarizer.add_all(values) catch _ {}
      :merge(saved) => if Summary.of_ranges(saved) is some(other) {
        summarizer.merge(other) catch _ {}
      }
      :ask(condition) => ask(summarizer.summary, condition)
    }
  }
}

// The prover only follows asking to the end in a function of its own.
fn ask<T: Ordered + Owned + Copy>(summary: Summary<T>, condition: Condition<T>) {
  proved require summary.is_valid()
  claim never panics

  _ = summary.ask(condition)
  _ = summary.count_matches(condition)
}

pub type ColumnCall<T: Ordered + Owned + Copy> =
  | add(T?)
  | add_all(List<T?>)
  | add_missing(Int)
  | merge(List<Range<T>>, Int)
  | ask(Condition<T>)

// The same, for a column.
pub fn try_each_column_call<T: Ordered + Owned + Copy, Gap: Ordered + Owned + Copy>(
  calls: [ColumnCall<T>],
  capacity: Capacity,
  take measure: fn(T, T) -> Gap,
) {
  claim never panics except [count_overflowed]
  claim count_overflowed never called
  claim terminates

  var summarizer = ColumnSummarizer.new(capacity, measure)
  for call in calls {
    invariant summarizer.is_valid()

    match call {
      :add(value) => summarizer.add(value) catch _ {}
      :add_all(values) => summarizer.add_all(values) catch _ {}
      :add_missing(count) => summarizer.add_missing(count) catch _ {}
      :merge(saved, missing) => if Column.of_ranges(saved, missing) is some(other) {
        summarizer.merge(other) catch _ {}
      }
      :ask(condition) => ask_column(summarizer.column(), condition)
    }
  }
}

fn ask_column<T: Ordered + Owned + Copy>(column: Column<T>, condition: Condition<T>) {
  proved require column.is_valid()
  claim never panics

  _ = column.ask(condition)
  _ = Column.of(column.present)
  _ = Tally.of(column, condition)
}

// Dividing never overflows, even with the extreme values and the largest totals.
pub fn divide(column: Column<Int>, divisor: Int) {
  proved require column.is_valid()
  claim never panics except [count_overflowed]
  claim count_overflowed never called
  claim terminates

  _ = covering.divide_summary(column.present, divisor) catch _ {}
  _ = covering.divide_column(column, divisor) catch _ {}
}

// A search's bounds never overflow, even with the largest totals.
pub fn combine(one: Tally, other: Tally) {
  proved require one.is_valid() and other.is_valid()
  claim never panics

  _ = one.and(other.not()) catch _ {}
}

// Between them, these reach every way to make or use a condition. `any_of` halves its list at each
// level, so it recurses at most 48 deep, but a claim can't say so.
pub fn make_condition<T: Ordered + Owned + Copy>(
  low: T,
  high: T,
  values: [T],
  others: [Condition<T>],
) -> Bool {
  claim never panics except ["deep recursion"]
  claim terminates

  made = [
    Condition.anything(),
    Condition.present(),
    Condition.below(low),
    Condition.between(low, high),
    Condition.one_of(values),
  ]
  Condition.all_of(made).or(Condition.any_of(others)).matches_optional(low)
}
