// Building and asking columns, whose values may be missing.

import covering {
  Column, ColumnSummarizer, Condition, NegativeCount, Summarizer, TooManyValues, Unordered,
}
import covering/gaps
import ./formulas { Formula, yes }
import ./helpers {
  Few, Small, all_missing, asked, column_of, delays, describes, difference, optional_ints, sketch,
  summary_of,
}

test "missing values are counted in the total, and use no range" {
  expect sketch(delays().present) == "10..14 x3, 900 x1"
  expect (delays().missing, delays().count) == (2, 6)
}

test "a missing value keeps a comparison from matching every row" {
  quick = Condition.below(1000)
  expect asked(delays(), quick) == "some_match, 4 to 4"
  expect asked(delays(), Condition.below(5).or(Condition.at_least(5))) == "some_match, 4 to 4"
  expect asked(delays(), quick.not()) == "no_match, 0 to 0"
  expect asked(delays(), quick.or(Condition.missing())) == "all_match, 6 to 6"
  expect asked(delays(), Condition.equal_to(12)) == "cannot_tell, 0 to 1"
}

test "in a column that a batch never had, every row answers as a missing value does" {
  column = all_missing(3)
  expect column.present.ranges.is_empty() and column.count == 3

  one = Condition.equal_to(1)
  unmatched = each(one, one.not(), Condition.between(5, 3).not())
  expect asked(column, unmatched) == "no_match, 0 to 0"

  matched = each(
    Condition<Int>.missing(),
    Condition<Int>.one_of([]).not(),
    Condition<Int>.present().and(one).not(),
  )
  expect asked(column, matched) == "all_match, 3 to 3"
}

test "a summary has nothing missing" {
  summary = summary_of([1, 3, 5], 1)
  expect summary.ask(Condition.missing()) == :no_match
  expect summary.ask(Condition.present()) == :all_match
  expect Column.of(summary) == column_of([1, 3, 5], 1)
}

test "a column's summarizer can merge its own column" {
  var summarizer = ColumnSummarizer.new(2, difference)
  summarizer.add_all([10, 12, 14, 900, none, none])
  summarizer.merge(summarizer.column())
  column = summarizer.column()
  expect (sketch(column.present), column.missing, column.count) == ("10..14 x6, 900 x2", 4, 12)
  expect asked(column, Condition.equal_to(12)) == "cannot_tell, 0 to 4"
}

test "missing values count toward the limit, and a call that passes it changes nothing" {
  var summarizer = ColumnSummarizer.new(2, difference)
  summarizer.add_missing(Int.max_value() - 1)
  almost_full = summarizer.column()
  expect summarizer.add_all([7, none]) fails TooManyValues {}
  expect summarizer.add_missing(each(2, Int.max_value())) fails TooManyValues {}
  expect summarizer.merge(column_of([7, none], 1)) fails TooManyValues {}
  expect summarizer.column() == almost_full

  summarizer.add(if each(true, false) { 7 } else { none })
  full = summarizer.column()
  expect full.count == Int.max_value()
  expect summarizer.add(7) fails TooManyValues {}
  expect summarizer.add(none) fails TooManyValues {}
  expect summarizer.add_missing(1) fails TooManyValues {}
  summarizer.add_missing(0)
  expect summarizer.column() == full
}

test "a negative number of missing values is refused, and 0 changes nothing" {
  var summarizer = ColumnSummarizer.new(2, difference)
  expect summarizer.add_missing(each(-1, Int.min_value())) fails NegativeCount {}
  summarizer.add_missing(0)
  expect summarizer.column() == column_of([], 2)
}

test "a NaN isn't taken for a missing value, and the rest of its batch is refused too" {
  var summarizer = ColumnSummarizer.new(2, gaps.floats)
  expect summarizer.add(0.0 / 0.0) fails Unordered {}
  expect summarizer.add_all([none, 1.0, 0.0 / 0.0]) fails Unordered {}
  expect summarizer.column().count == 0
}

type Step = add(Small?) | add_all(List<Small?>) | add_missing(Small) | merge(List<Small?>, Few)

test "each step keeps the column true" (steps: List<Step>, capacity: Few) {
  var summarizer = ColumnSummarizer.new(capacity, difference), seen = List<Small?>()
  var without_blanks = Summarizer.new(capacity, difference)
  for step in steps {
    match step {
      :add(value) => {
        summarizer.add(value.map(present => Int(present)))
        if value is some(present) { without_blanks.add(present) }
        seen.push(value)
      }
      :add_all(values) => {
        summarizer.add_all(optional_ints(values))
        without_blanks.add_all(optional_ints(values).filter_map(value => value))
        seen.extend(values)
      }
      :add_missing(count) => {
        summarizer.add_missing(count)
        seen.grow_by(count, none)
      }
      :merge(values, their_capacity) => {
        other = column_of(optional_ints(values), their_capacity)
        summarizer.merge(other)
        without_blanks.merge(other.present)
        seen.extend(values)
      }
    }

    column = summarizer.column()
    expect describes(column.present, optional_ints(seen).filter_map(value => value))
    expect column.present.ranges.size <= capacity and column.present == without_blanks.summary
    expect column.missing == seen.count(value => value is none) and column.count == seen.size
  }
}

test "missing values make no difference to which gaps close" (values: List<Small?>, capacity: Few) {
  present = optional_ints(values).filter_map(value => value)
  expect column_of(optional_ints(values), capacity).present == summary_of(present, capacity)
}

test "a column's bounds are never wrong" (values: List<Small?>, capacity: Few, formula: Formula) {
  count = column_of(optional_ints(values), capacity).count_matches(formula.condition())
  matching = values.count(value => formula.truth(value.map(present => F64(present))) == yes)
  expect count.at_least <= matching <= count.at_most
}
