// Moving a summary to a coarser unit.

import covering { Condition, NonPositiveDivisor, Summarizer, Summary, divide_summary }
import json
import covering/gaps
import ./helpers {
  Few, Small, asked, describes, difference, rounded_down, sketch, summary_of, summary_with,
}

fn millis() -> Summary<Int> {
  summary_with([(1200, 4800, 5), (9000, 9000, 1), (61_000, 75_999, 3)])
}

test "a divided summary answers in the new unit, and the original is unchanged" {
  original = millis()
  seconds = divide_summary(original, 1000)
  expect sketch(seconds) == "1..4 x5, 9 x1, 61..75 x3" and seconds.count == 9
  expect asked(seconds, Condition.between(10, 60)) == "no_match, 0 to 0"
  expect asked(seconds, Condition.equal_to(9)) == "some_match, 1 to 1"
  expect asked(seconds, Condition.at_most(75)) == "all_match, 9 to 9"
  expect asked(seconds, Condition.equal_to(3)) == "cannot_tell, 0 to 3"
  expect sketch(original) == "1200..4800 x5, 9000 x1, 61000..75999 x3"
}

test "divided ends round down below zero too, and a range can become a point" {
  divided = divide_summary(summary_with([(-2500, -1, 4), (3000, 3999, 3)]), 1000)
  expect sketch(divided) == "-3..-1 x4, 3 x3"
  expect asked(divided, Condition.equal_to(0)) == "no_match, 0 to 0"
  expect asked(divided, Condition.equal_to(3)) == "some_match, 3 to 3"
}

test "a divided summary can be stored and merged" {
  stored = json.encode(divide_summary(millis(), 1000))
  expect stored
    == `[{"low":1,"high":4,"count":5},{"low":9,"high":9,"count":1},{"low":61,"high":75,"count":3}]`

  var summarizer = Summarizer.new(3, difference)
  summarizer.add(77)
  summarizer.merge(json.decode<Summary<Int>>(stored))
  expect sketch(summarizer.summary) == "1..4 x5, 9 x1, 61..77 x4"
}

test "dividing by 1 gives an equal summary, and an empty one stays empty" {
  expect divide_summary(millis(), 1) == millis()
  expect divide_summary(Summary<Int>.empty(), 1000) == Summary<Int>.empty()
}

test "dividing by 10 and then by 100 is dividing by 1000" {
  summary = summary_with([(-1001, -1, 4), (999, 999, 1), (1000, 2500, 3)])
  twice = divide_summary(divide_summary(summary, 10), 100)
  expect sketch(twice) == "-2..-1 x4, 0 x1, 1..2 x3"
  expect twice == divide_summary(summary, 1000)
}

test "a divisor under 1 is refused, even by an empty summary" {
  summary = each(millis(), Summary<Int>.empty())
  expect divide_summary(summary, each(0, -1, -1000, Int.min_value())) fails NonPositiveDivisor {}
}

test "the extreme values can be divided, even by the largest divisor" {
  (least, most) = (Int.min_value(), Int.max_value())
  extremes = summary_with([(least, least, 1), (most, most, 1)])
  expect sketch(divide_summary(extremes, 1000)) == "-9223372036854776 x1, 9223372036854775 x1"
  expect sketch(divide_summary(extremes, most)) == "-2 x1, 1 x1"
}

test "divided ranges that come to share an end become one" {
  pair = summary_with([(1200, 4800, 5), (4900, 7000, 3)])
  expect sketch(divide_summary(pair, 1000)) == "1..7 x8"
  expect sketch(divide_summary(summary_of([4100, 4200, 4300], 3), 1000)) == "4 x3"

  chain = summary_with([(-15, -3, 2), (-2, -2, 1), (-1, 21, 4), (29, 29, 1), (50, 50, 1)])
  expect sketch(divide_summary(chain, 10)) == "-2..2 x8, 5 x1"
}

test "divided ranges that only become neighbors stay apart" {
  divided = divide_summary(summary_with([(1200, 4999, 5), (5000, 7000, 3)]), 1000)
  expect sketch(divided) == "1..4 x5, 5..7 x3"
}

test "counts that dividing joins can add up to the largest total" {
  most = Int.max_value()
  fullest = summary_with([(1, 1, most - 1), (2, 2, 1)])
  expect sketch(divide_summary(fullest, 10)) == "0 x{most}"
}

// Checks a division against the values themselves. A gap stays open unless its two ends become
// equal.
fn divides_truly(values: [Int], capacity: Few, divisor: Int) -> Bool {
  summary = summary_of(values, capacity, gaps.ints)
  (before, divided) = (summary.ranges, divide_summary(summary, divisor))

  var lows = List<Int>()
  for at, range in before {
    low = rounded_down(range.low, divisor)
    if at == 0 or rounded_down(before[at - 1].high, divisor) < low { lows.push(low) }
  }

  describes(divided, values.map(value => rounded_down(value, divisor)))
    and divided.ranges.map(range => range.low) == lows
    and Summary.of_ranges(divided.ranges) == divided
}

test "a divided summary is true of the divided values, and keeps every gap that's left" (
  values: List<Small>,
  capacity: Few,
) {
  expect divides_truly(values.map(value => value - 20), capacity, each(1, 2, 3, 7, 20, 21))
}

type Divisor = Int where it >= 1

test "a divided summary is true of any Ints, with any divisor" (
  values: List<Int>,
  capacity: Few,
  divisor: Divisor,
) {
  expect divides_truly(values, capacity, divisor)
}
