// Searches of rows that hold a NaN. Their batch has no true summary, so the README has programs
// treat each NaN as missing.

import covering { Column, Condition, Field }
import covering/gaps
import ./helpers { Few, column_of }

fn itself(column: Column<F64>) -> Column<F64> { column }

fn unless_nan(reading: F64) -> F64? {
  if reading.is_nan() { none } else { reading }
}

test "a search is right about a batch whose NaNs are treated as missing" (
  drawn: List<F64?>,
  bound: F64,
  capacity: Few,
) {
  // Each none stands for a NaN, so that there are plenty.
  readings = drawn.map(reading => reading else (0.0 / 0.0))
  column = column_of(readings.map(unless_nan), capacity, gaps.floats)
  expect column.count == readings.size

  limit = unless_nan(bound) else 2.0
  (condition, rows) = each(
    (Condition.below(limit), readings.map(reading => reading < limit)),
    (Condition.below(limit).not(), readings.map(reading => reading >= limit)),
    (Condition<F64>.missing(), readings.map(reading => reading.is_nan())),
  )

  search = Field(itself, unless_nan).matching(condition)
  expect readings.map(reading => search.matches(reading)) == rows

  matching = rows.count(is_match => is_match)
  bounds = search.count_matches(column)
  expect bounds.at_least <= matching <= bounds.at_most
  expect search.ask(column) != :no_match or matching == 0
  expect search.ask(column) != :all_match or matching == readings.size
}

fn as_it_is(reading: F64) -> F64? { reading }

test "every condition on a row's NaN is unknown" {
  condition = each(Condition.below(1.0), Condition<F64>.missing(), Condition<F64>.anything())
  search = Field(itself, as_it_is).matching(condition)
  expect not search.matches(0.0 / 0.0) and not search.not().matches(0.0 / 0.0)
}
