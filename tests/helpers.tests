// What the other test files share: small inputs, measures, and ways to build and check a summary.

import covering {
  Answer, Capacity, ColumnSummarizer, Condition, MatchCount, Range, Summarizer, TotalsDiffer,
}

// The lines for Askable can't name these by their aliases in covering.stet.
import /src/columns { Column }
import /src/searches { Search }
import /src/summaries { Summary }

// With so few of each, generated values often repeat, gaps often tie, and space soon runs out.
pub type Small = Int where 0 <= it <= 40
pub type Few = Int where 1 <= it <= 6

pub fn difference(low: Int, high: Int) -> Int {
  require low < high

  high - low
}

// A measure that has nothing to do with distance, and is often NaN.
pub fn nonsense(low: Int, high: Int) -> F64 { F64(low * 7 % 5 - high % 3).sqrt() }

// Unlike a plain NaN, (0, NaN) is less than (1, 0).
pub fn partly_nonsense(low: Int, high: Int) -> (Int, F64) { (high - low, nonsense(low, high)) }

// Divides without the `floor_div` that the package uses.
pub fn rounded_down(value: Int, divisor: Int) -> Int { value / divisor - Int(value % divisor < 0) }

pub fn ints(values: [Small]) -> List<Int> { values.map(value => Int(value)) }

pub fn optional_ints(values: [Small?]) -> List<Int?> {
  values.map(value => value.map(present => Int(present)))
}

pub fn summary_of<T: Ordered + Owned + Copy, Gap: Ordered + Owned + Copy>(
  values: [T],
  capacity: Capacity,
  take measure: fn(T, T) -> Gap = difference,
) -> Summary<T> {
  var summarizer = Summarizer.new(capacity, measure)
  summarizer.add_all(values)
  summarizer.summary
}

// Each range is given as its low end, its high end and its count.
pub fn summary_with<T: Ordered + Owned + Copy>(ranges: [(T, T, Int)]) -> Summary<T> {
  saved = ranges.map(((low, high, count)) => Range { low, high, count })
  Summary.of_ranges(saved) else panic("no summary has these ranges")
}

pub fn column_of<T: Ordered + Owned + Copy, Gap: Ordered + Owned + Copy>(
  values: [T?],
  capacity: Capacity,
  take measure: fn(T, T) -> Gap = difference,
) -> Column<T> {
  var summarizer = ColumnSummarizer.new(capacity, measure)
  summarizer.add_all(values)
  summarizer.column()
}

pub fn all_missing(count: Int) -> Column<Int> {
  var summarizer = ColumnSummarizer.new(2, difference)
  summarizer.add_missing(count)
  summarizer.column()
}

// It has 10 to 14 (3), 900 (1) and two missing values.
pub fn delays() -> Column<Int> { column_of([10, 12, 14, 900, none, none], 2) }

// Writes an answer and its bounds, as in "some_match, 2 to 3".
pub fn asked<About, S: Askable<About>>(subject: S, about: About) -> Text {
  (answer, count) = subject.reply(about)
  "{answer}, {count.at_least} to {count.at_most}"
}

// A summary or a column is asked about a condition, and a search about a batch.
pub trait Askable<About> {
  reply(self, about: About) -> (Answer, MatchCount) fails TotalsDiffer
}

pub Summary<T: Ordered + Owned + Copy> is Askable<Condition<T>> {
  fn reply(self, about: Condition<T>) -> (Answer, MatchCount) {
    (@ask(about), @count_matches(about))
  }
}

pub Column<T: Ordered + Owned + Copy> is Askable<Condition<T>> {
  fn reply(self, about: Condition<T>) -> (Answer, MatchCount) {
    (@ask(about), @count_matches(about))
  }
}

pub Search<Batch, Row> is Askable<Batch> {
  fn reply(self, about: Batch) -> (Answer, MatchCount) { (@ask(about), @count_matches(about)) }
}

// Writes the ranges as in "1..5 x3, 9 x1".
pub fn sketch<T: Ordered + Owned + Copy + Shown>(summary: Summary<T>) -> Text {
  parts = summary.ranges.map(range => {
    ends = if range.is_point() { "{range.low}" } else { "{range.low}..{range.high}" }
    "{ends} x{range.count}"
  })

  parts.join(", ")
}

// Checks a summary against the values that it was given, by rules 1 to 3 of NOTES.md. It means
// what the claims' `Summary.describes` does, and is written apart so that each checks the other.
pub fn describes<T: Ordered + Owned + Copy>(summary: Summary<T>, values: [T]) -> Bool {
  ranges = summary.ranges
  values.all(value => ranges.any(range => range.low <= value <= range.high))
    and (every at in 1..ranges.size { ranges[at - 1].high < ranges[at].low })
    and ranges.all(range => values.has(range.low) and values.has(range.high))
    and ranges.all(range => range.count == values.count(value => range.low <= value <= range.high))
    and summary.count == values.size
}
