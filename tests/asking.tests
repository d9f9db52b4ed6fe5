// What a summary answers about a condition.

import covering { Condition, MatchCount, Summary }
import ./formulas { Formula }
import ./helpers { Few, Small, ints, sketch, summary_of }

fn sample() -> Summary<Int> { summary_of([10, 11, 12, 14, 50, 55, 9000], 3) }

expect sketch(sample()) == "10..14 x4, 50..55 x2, 9000 x1"

test "asking about a value" {
  expect sample().ask(Condition.equal_to(each(9, 15, 500, 9001))) == :no_match
  expect sample().ask(Condition.equal_to(each(10, 14, 9000))) == :some_match
  expect sample().ask(Condition.equal_to(each(12, 13))) == :cannot_tell
  expect summary_of([4, 4], 1).ask(Condition.equal_to(4)) == :all_match
}

test "a range of two values has nothing between its ends" {
  expect sample().ask(Condition.between(51, 54)) == :no_match
}

test "asking about a range" {
  expect sample().ask(Condition.between(56, 8999)) == :no_match
  expect sample().ask(Condition.between(12, 50)) == :some_match
  expect sample().ask(Condition.between(10, 9000)) == :all_match
  expect sample().ask(Condition.between(11, 13)) == :cannot_tell
  expect sample().count_matches(Condition.between(12, 50)) == MatchCount { at_least: 2, at_most: 4 }
}

test "a combination is judged as a whole" {
  twelve = Condition.equal_to(12)
  expect sample().ask(twelve.or(twelve.not())) == :all_match
  expect sample().ask(twelve.and(Condition.equal_to(13))) == :no_match
  expect sample().ask(Condition.above(14).and(Condition.below(50))) == :no_match
  expect sample().ask(Condition.below(12).or(Condition.at_least(12))) == :all_match
}

test "the answer isn't some if it might be all" {
  condition = Condition.equal_to(13).not()
  expect sample().ask(condition) == :cannot_tell
  expect sample().count_matches(condition) == MatchCount { at_least: 5, at_most: 7 }
}

test "an empty batch can always be skipped" {
  expect Summary<Int>.empty().ask(Condition.anything()) == :no_match
}

test "an answer is never wrong" (values: List<Small>, capacity: Few, formula: Formula) {
  summary = summary_of(ints(values), capacity)
  matching = values.count(value => formula.holds(F64(value)))
  count = summary.count_matches(formula.condition())
  expect count.at_least <= matching <= count.at_most

  match summary.ask(formula.condition()) {
    :no_match => expect matching == 0
    :some_match => expect 0 < matching < values.size
    :all_match => expect matching == values.size
    :cannot_tell => {
      expect count.at_least < count.at_most
      expect count.at_least == 0 or count.at_most == values.size
    }
  }
}

test "the bounds are as tight as the ranges allow" (
  values: List<Small>,
  capacity: Few,
  formula: Formula,
) {
  summary = summary_of(ints(values), capacity)
  var at_least = 0, at_most = 0
  for range in summary.ranges {
    // The values between the ends could all be at any one place in the range.
    ends = if range.count == 1 { [range.low].list() } else { [range.low, range.high].list() }
    known = ends.count(end => formula.holds(F64(end)))
    var possible = List<Int>()
    for halves in 2 * range.low..=2 * range.high {
      possible.push(known + (range.count - ends.size) * Int(formula.holds(F64(halves) / 2.0)))
    }

    possible.sort()
    at_least += possible[0]
    at_most += possible[possible.size - 1]
  }

  expect summary.count_matches(formula.condition()) == MatchCount { at_least, at_most }
}
