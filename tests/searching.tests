// Fixed examples of searching several columns. lineups.tests has the generated ones.

import covering { Column, Condition, TotalsDiffer }
import ./helpers { all_missing, asked, delays, summary_of }
import ./requests { Batch, Request, delay, region, sample, status, statuses }

test "the bounds allow for any way that the columns line up" {
  failed = status(Condition.at_least(500))
  expect asked(failed.and(region("eu")), sample()) == "some_match, 2 to 3"
  expect asked(status(Condition.equal_to(404)).and(region("eu")), sample()) == "no_match, 0 to 0"
  expect asked(status(Condition.equal_to(200)).and(delay(Condition.equal_to(900))), sample())
    == "cannot_tell, 0 to 1"
  expect asked(failed.or(delay(Condition.below(1000))), sample()) == "cannot_tell, 4 to 6"
}

test "a negated search matches the rows that are false, and not those that are unknown" {
  quick = delay(Condition.below(1000))
  expect asked(status(Condition.below(600)).and(quick).not(), sample()) == "no_match, 0 to 0"
  expect asked(status(Condition.equal_to(404)).and(quick).not(), sample()) == "all_match, 6 to 6"
  expect asked(region("us").or(delay(Condition.above(100))).not(), sample()) == "some_match, 2 to 3"
}

test "a search tests a single row by SQL's logic" {
  request = Request { status: 200, delay: none }
  slow = delay(Condition.above(100))
  expect status(Condition.equal_to(500)).and(slow).not().matches(request)

  unknown = status(Condition.equal_to(200)).and(slow)
  expect not unknown.matches(request) and not unknown.not().matches(request)
}

test "columns whose totals differ are refused, even if one part would settle the search" {
  batch = Batch(statuses(), all_missing(3))
  (not_found, blank) = (status(Condition.equal_to(404)), delay(Condition.missing()))
  search =
    each(not_found.and(blank), blank.or(not_found), not_found.and(region("eu").or(blank.not())))
  expect search.ask(batch) fails TotalsDiffer { larger: 6, smaller: 3 }
  expect search.count_matches(batch) fails TotalsDiffer { larger: 6, smaller: 3 }
  expect search.ask(Batch(statuses(), all_missing(0))) fails TotalsDiffer { larger: 6, smaller: 0 }
}

test "a batch of no rows answers none" {
  search = status(Condition.equal_to(404)).and(delay(Condition.missing()))
  expect asked(each(search, search.not()), Batch(all_missing(0), all_missing(0)))
    == "no_match, 0 to 0"
}

test "the largest totals don't overflow" {
  most = Int.max_value()
  batch = Batch(all_missing(most), all_missing(most))
  (first, second) = (status(Condition.missing()), delay(Condition.missing()))
  search = each(first.and(second), first.or(second))
  expect asked(search, batch) == "all_match, {most} to {most}"
  expect asked(search.not(), batch) == "no_match, 0 to 0"
}

test "a summary serves as a column" {
  batch = Batch(Column.of(summary_of([200, 200, 200, 500, 500, 503], 2)), delays())
  expect asked(status(Condition.at_least(500)).and(region("eu")), batch) == "some_match, 2 to 3"
}

test "a column that appears twice gets looser bounds than it does under one condition" {
  (low, high) = (Condition.below(500), Condition.at_least(500))
  expect asked(status(low).and(status(high)), sample()) == "cannot_tell, 0 to 3"
  expect asked(status(low.and(high)), sample()) == "no_match, 0 to 0"
}

test "a search can be nested to any depth, on either side" {
  (ok, slow) = (status(Condition.equal_to(200)), delay(Condition.above(100)))
  is_on_left = each(true, false)
  var search = copy slow
  for _ in 0..100_000 {
    search = if is_on_left { search.not().and(ok) } else { ok.and(search.not()) }
  }

  expect search.matches(Request { delay: 900 }) and not search.matches(Request { delay: 10 })
  expect not search.matches(Request {}) and not search.not().matches(Request {})
  expect asked(search, sample()) == "cannot_tell, 0 to 3"
}
