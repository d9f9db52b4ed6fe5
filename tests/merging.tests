// Merging summaries, and which gaps that closes.

import covering { Capacity, Summarizer, Summary, TooManyValues }
import ./helpers { Few, Small, describes, difference, ints, nonsense, sketch, summary_of }

fn merged(summaries: [Summary<Int>], capacity: Capacity) -> Text {
  var summarizer = Summarizer.new(capacity, difference)
  for summary in summaries { summarizer.merge(summary) }
  sketch(summarizer.summary)
}

test "merged ranges that are apart stay apart while there's room" {
  expect merged([summary_of([1, 9], 2), summary_of([4, 6], 1)], 3) == "1 x1, 4..6 x2, 9 x1"
}

test "merged ranges that overlap, touch or nest become one" {
  expect merged([summary_of([1, 5], 1), summary_of([3, 8], 1)], 4) == "1..8 x4"
  expect merged([summary_of([1, 5], 1), summary_of([5, 8], 1)], 4) == "1..8 x4"
  expect merged([summary_of([2, 4, 6], 3), summary_of([1, 8], 1)], 4) == "1..8 x5"
  expect merged([summary_of([3], 1), summary_of([3], 1)], 4) == "3 x2"
}

test "merging into a smaller summarizer keeps the widest gaps" {
  expect merged([summary_of([1, 2, 10, 12, 15, 40], 6)], 3) == "1..2 x2, 10..15 x3, 40 x1"
}

test "a count that would overflow is refused, and nothing changes" {
  var summarizer = Summarizer.new(2, difference)
  for _ in 0..63 {
    summarizer.merge(summarizer.summary)
    summarizer.add(7)
  }

  expect summarizer.add(8) fails TooManyValues {}
  expect summarizer.add_all([7]) fails TooManyValues {}
  expect summarizer.merge(summary_of([1], 1)) fails TooManyValues {}
  expect sketch(summarizer.summary) == "7 x{Int.max_value()}"
}

test "a nonsense measure doesn't spoil a merge" (values: List<Small>, capacity: Few) {
  var summarizer = Summarizer.new(capacity, nonsense)
  summarizer.merge(summary_of(ints(values), 40))
  expect describes(summarizer.summary, ints(values))
  expect summarizer.summary.ranges.size <= capacity
}

test "of equal gaps, a merge closes the lowest first, whichever summary they came from" {
  (low, high) = (summary_of([0, 10], 2), summary_of([20, 30], 2))
  expect merged([low, high], 3) == "0..10 x2, 20 x1, 30 x1"
  expect merged([high, low], 3) == "0..10 x2, 20 x1, 30 x1"
  expect merged([summary_of([0, 20], 2), summary_of([10, 30], 2)], 2) == "0..20 x3, 30 x1"
  expect merged([summary_of([0, 10, 20, 21, 31], 5)], 3) == "0..10 x2, 20..21 x2, 31 x1"
}
