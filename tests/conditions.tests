// Which values a condition matches, one at a time.

import covering { Condition, Unordered }
import ./formulas { Formula, no, yes }

test "a condition matches just what its formula says" (formula: Formula) {
  condition = formula.condition()
  for value in -1..=41 { expect condition.matches(value) == formula.holds(F64(value)) }
}

test "a range includes its ends, and a backward one is empty" {
  value = each(0..10)
  expect Condition.between(3, 5).matches(value) == [3, 4, 5].has(value)
  expect not Condition.between(5, 3).matches(value)
}

test "a NaN can't be a bound, and matches nothing" {
  nan = 0.0 / 0.0
  expect Condition.below(nan) fails Unordered {}
  expect Condition.between(1.0, nan) fails Unordered {}
  expect Condition.one_of([1.0, nan]) fails Unordered {}
  expect not Condition.below(1.0).matches(nan) and not Condition.at_least(1.0).matches(nan)
}

test "a value with a NaN inside it matches nothing, though it's above the bound" {
  bound = (0, 0.0)
  value = (1, 0.0 / 0.0)
  expect value > bound
  expect not Condition.above(bound).matches(value) and not Condition.at_most(bound).matches(value)
}

test "the two zeros are the same value" {
  expect Condition.equal_to(0.0).matches(-0.0)
  expect Condition.equal_to(0.0).and(Condition.equal_to(-0.0)).matches(0.0)
}

test "a condition can list many values" {
  condition = Condition.one_of(List.filled_by(20_000, at => at * 7919 % 20_000 * 2))
  for value in 0..40_000 { expect condition.matches(value) == (value % 2 == 0) }
}

test "on a missing value, a condition has the truth that its formula has" (formula: Formula) {
  expect formula.condition().matches_optional(none) == (formula.truth(none) == yes)
  expect formula.condition().not().matches_optional(none) == (formula.truth(none) == no)
  expect formula.condition().matches_optional(7) == formula.holds(7.0)
}

test "a comparison with a missing value is unknown, and so is its opposite" {
  comparison = each(Condition.equal_to(1), Condition.between(5, 3), Condition.one_of([1, 2]))
  expect not comparison.matches_optional(none) and not comparison.not().matches_optional(none)
  expect not comparison.or(comparison.not()).matches_optional(none)

  // The other side can still settle a combination.
  expect comparison.or(Condition.missing()).matches_optional(none)
  expect comparison.and(Condition.present()).not().matches_optional(none)
}

test "a condition made from an empty list is true or false on a missing value" {
  expect Condition<Int>.one_of([]).not().matches_optional(none)
  expect Condition<Int>.any_of([]).not().matches_optional(none)
  expect Condition<Int>.all_of([]).matches_optional(none)
}

test "a NaN is neither missing nor present" {
  condition = each(Condition<F64>.missing(), Condition<F64>.present())
  expect not condition.matches_optional(0.0 / 0.0)
}
