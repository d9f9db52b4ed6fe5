// A summary, and the changes that keep it true. Choosing which gaps to close is the summarizer's
// job, and nothing here relies on a good choice.
//
// `Summary`, its lines for Equal and StandIn, and `of_ranges` are frozen. A program that saves a
// summary or a column records that code, and may stop building if it changes.

import ./answers { Answer, MatchCount }
import ./conditions { Condition }
import ./order { Unordered }
import ./ranges { Range, Stream }

// The ranges are in rising order, and `count` is the number of values in all of them.
pub type Summary<T: Ordered + Owned + Copy> {
  pub readonly ranges: List<Range<T>>,
  pub readonly count: Int,
} where count >= 0
  claim every method except [unite] {
    if (old self).is_valid() { @is_valid() }
  }

Summary is Equal

// The number of values would no longer fit in an Int.
pub data TooManyValues {}

TooManyValues is Shown {
  fn text(self) -> LogLine { "a summary can't count more than 2^63 - 1 values" }
}

// A summary can only be divided by 1 or more.
pub data NonPositiveDivisor {}

NonPositiveDivisor is Shown {
  fn text(self) -> LogLine { "a divisor has to be at least 1" }
}

pub spec fn Summary.is_valid(self) -> Bool {
  ranges.are_apart(@ranges) and @count == @ranges.sum(range => range.count)
}

// Whether this is a true summary of exactly these values. See `ranges.describe`.
pub spec fn Summary.describes(self, values: [T]) -> Bool {
  @is_valid() and ranges.describe(@ranges, values) and @count == values.size
}

pub fn Summary.empty() -> Summary<T> {
  claim result.describes([])

  Summary { ranges: [], count: 0 }
}

// Rebuilds a summary from its `ranges`. Returns none if no summary could have them.
pub fn Summary.of_ranges(take saved: List<Range<T>>) -> Summary<T>? {
  claim (result is not none)
    == (ranges.are_apart(old saved) and (old saved).sum(range => range.count) <= Int.max_value())
  claim if result is some(summary) { summary.is_valid() and identical(summary.ranges, old saved) }

  var count = 0
  for at, range in saved {
    if not range.is_possible() or (at > 0 and saved[at - 1].high >= range.low) { return none }
    count = try count.checked_add(range.count)
  }

  Summary { ranges: saved, count }
}

// In JSON or bytes, a summary is written as its ranges, which are checked as they're read.
pub Summary<T: Ordered + Owned + Copy> is StandIn {
  rejection = "must be rising ranges that don't overlap, with counts that fit their ends"

  fn stand_in(self) -> List<Range<T>> { @ranges }

  fn from_stand_in(take saved: List<Range<T>>) -> Summary<T>? { Summary.of_ranges(saved) }
}

// Says whether none, some or all of the values match a condition, or that the ranges don't show it.
pub fn Summary.ask(self, condition: Condition<T>) -> Answer {
  // An answer is never wrong.
  claim every seen: Stream<T> {
    if @describes(seen.values) {
      result.is_true_of(seen.values.count(value => condition.matches(value)), seen.values.size)
    }
  }

  // It gives every answer that the ranges show.
  spec may_match = any range in @ranges { condition.most_in(range, true) > 0 }
  spec may_miss = any range in @ranges { condition.most_in(range, false) > 0 }
  spec must_match = any range in @ranges { condition.most_in(range, false) < range.count }
  spec must_miss = any range in @ranges { condition.most_in(range, true) < range.count }
  claim if @is_valid() {
    (result == :no_match) == (not may_match)
      and (result == :all_match) == (may_match and not may_miss)
      and (result == :some_match) == (must_match and must_miss)
  }

  prove if @is_valid() {
    must_miss == (@ranges.sum(range => condition.most_in(range, true)) < @count)
  }

  @count_matches(condition).answer(@count)
}

// Returns the fewest and the most values that can match a condition.
pub fn Summary.count_matches(self, condition: Condition<T>) -> MatchCount {
  claim every seen: Stream<T> {
    if @describes(seen.values) {
      result.at_least <= seen.values.count(value => condition.matches(value)) <= result.at_most
    }
  }

  // The bounds are as tight as the ranges allow.
  claim if @is_valid() {
    result.at_most == @ranges.sum(range => condition.most_in(range, true))
      and result.at_least == @ranges.sum(range => range.count - condition.most_in(range, false))
  }

  condition.count_in(@ranges)
}

// Counts a value in the range that covers it. If there's none, it adds a point and returns its
// position.
internal fn Summary.insert(edit self, value: T) -> Size? fails Unordered | TooManyValues {
  claim fails == (value != value or old @count == Int.max_value())
  claim if fails { identical(self, old self) }
  claim if (old self).is_valid() { ranges.count_overflowed never called }
  claim if succeeds and (old self).is_valid() {
    (result is none) == (old @ranges).any(range => range.low <= value <= range.high)
  }

  spec point = Range { low: value, high: value, count: 1 }
  claim if succeeds and (old self).is_valid() { ranges.is_union(@ranges, old @ranges + [point]) }
  claim if succeeds and result is some(at) {
    at < @ranges.size and identical(@ranges[at], point) and every i in 0..old @ranges.size {
      identical((old @ranges)[i], @ranges[if i < at { i } else { i + 1 }])
    }
  }

  claim if succeeds { @ranges.size == old @ranges.size + Int(result is not none) }
  claim every seen: Stream<T> {
    if succeeds and (old self).describes(seen.values) { @describes(seen.values + [value]) }
  }

  order.check(value)
  @count = @count.checked_add(1) else fail TooManyValues {}

  proof if (old self).is_valid() { ranges.ranges_group_themselves(@ranges) }
  at = @ranges.partition_point(range => range.high < value)
  if at < @ranges.size and @ranges[at].low <= value {
    prove if (old self).is_valid() { @ranges[at].count <= old @count }
    @ranges[at].count = @ranges[at].count.checked_add(1) else ranges.count_overflowed()
    proof if (old self).is_valid() {
      ranges.widening_groups(old @ranges, old @ranges, point, at, @ranges)
    }

    return none
  }

  @ranges.insert(at, Range { low: value, high: value, count: 1 })
  proof if (old self).is_valid() {
    ranges.inserting_groups(old @ranges, old @ranges, point, at, @ranges)
  }

  at
}

// Joins the range at `at` with the next one.
internal fn Summary.close_gap(edit self, at: Size) {
  require at + 1 < @ranges.size
  claim if (old self).is_valid() { ranges.count_overflowed never called }
  claim @ranges.size == old @ranges.size - 1
  claim if (old self).is_valid() {
    @ranges[at].low == (old @ranges)[at].low and @ranges[at].high == (old @ranges)[at + 1].high
  }

  claim if (old self).is_valid() {
    ranges.is_grouping(@ranges, old @ranges) and every gap in 0..@ranges.size {
      ranges.spans_gap(@ranges, old @ranges, gap) == (gap == at)
    }
  }

  claim every seen: Stream<T> {
    if (old self).describes(seen.values) { @describes(seen.values) }
  }

  later = @ranges.remove(at + 1)
  @ranges[at].absorb(later)
  proof if (old self).is_valid() {
    ranges.closing_groups(old @ranges, at, @ranges)
    ranges.regrouping_describes(@ranges, old @ranges)
  }
}

// Closes many gaps in one pass. `is_closed` has an item for each gap.
internal fn Summary.close_gaps(edit self, is_closed: [Bool]) {
  require is_closed.size == @ranges.size - 1
  claim if (old self).is_valid() { ranges.count_overflowed never called }
  claim every seen: Stream<T> {
    if (old self).describes(seen.values) { @describes(seen.values) }
  }

  claim @ranges.size <= old @ranges.size - is_closed.count_of(true)
  claim if (old self).is_valid() {
    @ranges.size == old @ranges.size - is_closed.count_of(true)
      and ranges.is_grouping(@ranges, old @ranges)
      and every at in 0..is_closed.size {
        ranges.spans_gap(@ranges, old @ranges, at) == is_closed[at]
      }
  }

  @ranges = ranges.join(@ranges, is_closed)
  proof if (old self).is_valid() { ranges.regrouping_describes(@ranges, old @ranges) }
}

// Takes in another summary's values. Ranges that overlap become one, since nothing says how their
// counts would split.
internal fn Summary.unite(edit self, other: Summary<T>) fails TooManyValues {
  claim fails == (old @count + other.count > Int.max_value())
  claim if fails { identical(self, old self) }
  claim if (old self).is_valid() and other.is_valid() { ranges.count_overflowed never called }
  claim if (old self).is_valid() and other.is_valid() { @is_valid() }
  claim if succeeds and (old self).is_valid() and other.is_valid() {
    ranges.is_union(@ranges, old @ranges + other.ranges)
  }

  claim every ours: Stream<T> {
    every theirs: Stream<T> {
      if succeeds and (old self).describes(ours.values) and other.describes(theirs.values) {
        @describes(ours.values + theirs.values)
      }
    }
  }

  @count = @count.checked_add(other.count) else fail TooManyValues {}

  parts = ranges.sorted(@ranges + other.ranges)
  @ranges = ranges.join_overlapping(parts)
  proof if (old self).is_valid() and other.is_valid() {
    ranges.union_of_reordered(@ranges, parts, old @ranges + other.ranges)
    ranges.uniting_describes(@ranges, old @ranges, other.ranges)
  }
}

// Returns a summary of each `value.floor_div(divisor)`. Ranges that come to share an end become
// one, since nothing says how their counts would split.
pub fn divide(summary: Summary<Int>, divisor: Int) -> Summary<Int> fails NonPositiveDivisor {
  claim fails == (divisor < 1)
  claim if summary.is_valid() { ranges.count_overflowed never called }
  claim if succeeds {
    result.count == summary.count and result.ranges.size <= summary.ranges.size
  }

  claim if succeeds and summary.is_valid() { result.is_valid() }
  claim if divisor == 1 and summary.is_valid() { succeeds and result == summary }
  claim every seen: Stream<Int> {
    if succeeds and summary.describes(seen.values) {
      result.describes(seen.values.map(value => value.floor_div(divisor)))
    }
  }

  // Only the ranges that overlap are joined.
  claim if succeeds and summary.is_valid() {
    ranges.is_union(result.ranges, summary.ranges.map(range => ranges.divide(range, divisor)))
  }

  if divisor < 1 { fail NonPositiveDivisor {} }

  parts = summary.ranges.map(range => ranges.divide(range, divisor))
  proof if summary.is_valid() { ranges.dividing_keeps_order(summary.ranges, divisor, parts) }
  joined = ranges.join_overlapping(parts)
  proof if summary.is_valid() {
    ranges.dividing_describes(joined, summary.ranges, divisor, parts)
  }

  Summary { ranges: joined, count: summary.count }
}
