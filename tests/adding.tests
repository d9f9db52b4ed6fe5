// Adding values to a summarizer, and which gaps that closes.

import covering { Summarizer, Unordered }
import ./helpers { Few, Small, describes, ints, nonsense, partly_nonsense, sketch, summary_of }

test "values stay as points while there's room" {
  expect sketch(summary_of([], 3)) == ""
  expect sketch(summary_of([7, 2, 7, 3], 3)) == "2 x1, 3 x1, 7 x2"
}

test "a stray value doesn't stretch the dense ranges" {
  expect sketch(summary_of([10, 9000, 12, 50, 11, 53, 14], 3)) == "10..14 x4, 50..53 x2, 9000 x1"
}

test "the narrowest gap is closed even if it's far from the new value" {
  expect sketch(summary_of([1, 3, 50, 100], 3)) == "1..3 x2, 50 x1, 100 x1"
}

test "of equal gaps, one beside the new value closes first, and then the lowest" {
  expect sketch(summary_of([0, 10, 20, 30], 3)) == "0 x1, 10 x1, 20..30 x2"
  expect sketch(summary_of([0, 10, 30, 20], 3)) == "0 x1, 10..20 x2, 30 x1"
  expect sketch(summary_of([0, 10, 20, 99], 3)) == "0..10 x2, 20 x1, 99 x1"
}

test "with a capacity of 1, the range is the minimum and the maximum" {
  expect sketch(summary_of([5, -3, 9, 0], 1)) == "-3..9 x4"
}

fn ratio(low: F64, high: F64) -> F64 { high / low }

test "the caller's measure decides what's narrow" {
  summary = summary_of([1.0, 2.0, 1000.0, 1100.0], 3, ratio)
  expect sketch(summary) == "1 x1, 2 x1, 1000..1100 x2"
}

fn log_ratio(low: F64, high: F64) -> F64 { (high / low).ln() }

test "a gap that measures as NaN is the last to close" {
  summary = summary_of([-1.0, 10.0, 11.0, 1000.0], 3, log_ratio)
  expect sketch(summary) == "-1 x1, 10..11 x2, 1000 x1"

  var smaller = Summarizer.new(2, log_ratio)
  smaller.merge(summary)
  expect sketch(smaller.summary) == "-1 x1, 10..1000 x3"
}

test "a gap whose width has a NaN inside it is the last to close" {
  expect partly_nonsense(0, 1).1.is_nan()
  summary = summary_of([1, 2, 4, 0], 2, partly_nonsense)
  expect sketch(summary) == "0 x1, 1..4 x3"
}

test "a NaN is refused, along with the rest of its batch" {
  var summarizer = Summarizer.new(3, ratio)
  summarizer.add(1.0)
  expect summarizer.add(0.0 / 0.0) fails Unordered {}
  expect summarizer.add_all([2.0, 0.0 / 0.0]) fails Unordered {}
  expect sketch(summarizer.summary) == "1 x1"
}

fn first_difference(low: (Int, F64), high: (Int, F64)) -> Int { high.0 - low.0 }

test "a value that contains a NaN is refused" {
  var summarizer = Summarizer.new(3, first_difference)
  expect summarizer.add((1, 0.0 / 0.0)) fails Unordered {}
}

test "a summary describes its values" (values: List<Small>, capacity: Few) {
  summary = summary_of(ints(values), capacity)
  expect describes(summary, ints(values))
  expect summary.ranges.size == min(capacity, Set.of(ints(values)).size)
}

test "a summary describes its values even if the measure is nonsense, or NaN" (
  values: List<Small>,
  capacity: Few,
) {
  summary = summary_of(ints(values), capacity, nonsense)
  expect describes(summary, ints(values))
  expect summary.ranges.size <= capacity
}
