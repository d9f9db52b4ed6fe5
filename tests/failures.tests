// What a person reads when a call fails.

import covering { Condition, NegativeCount, NonPositiveDivisor, TooManyValues, Unordered }
import ./helpers { all_missing }
import ./requests { Batch, delay, status, statuses }

test "each failure says what went wrong" {
  expect "{Unordered {}}" == "a NaN can't be compared with other values"
  expect "{TooManyValues {}}" == "a summary can't count more than 2^63 - 1 values"
  expect "{NegativeCount {}}" == "a number of missing values can't be negative"
  expect "{NonPositiveDivisor {}}" == "a divisor has to be at least 1"
}

test "a search of columns whose totals differ gives the larger first" {
  search = status(Condition.present()).and(delay(Condition.present()))
  _ = search.ask(Batch(all_missing(3), statuses())) catch e {
    expect "{e}" == "columns of 6 and 3 rows can't be from the same batch"
    return
  }

  panic("it was answered")
}
