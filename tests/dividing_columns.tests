// Moving a column to a coarser unit, and then searching it.

import covering { ColumnSummarizer, Condition, NonPositiveDivisor, divide_column }
import ./formulas { Formula, yes }
import ./helpers {
  Few, Small, all_missing, asked, column_of, delays, describes, difference, rounded_down, sketch,
}
import ./requests { Batch, Request, delay, delay_of, status, status_of, statuses }
import ./storage/formats { check_reads_back }

test "a divided column keeps its missing values, and can be searched beside another" {
  divided = divide_column(delays(), 10)
  expect (sketch(divided.present), divided.missing, divided.count) == ("1 x3, 90 x1", 2, 6)

  search = status(Condition.at_least(500)).and(delay(Condition.below(100)))
  expect asked(search, Batch(statuses(), divided)) == "some_match, 1 to 3"
}

test "dividing by 1 gives an equal column, and so does dividing only missing values" {
  expect divide_column(delays(), 1) == delays()

  blanks = all_missing(each(0, 3, Int.max_value()))
  expect divide_column(blanks, 1000) == blanks
}

test "a divisor under 1 is refused, even if no value is present" {
  column = each(delays(), all_missing(3), all_missing(0))
  expect divide_column(column, each(0, -1000)) fails NonPositiveDivisor {}
}

test "a column whose ranges were joined can be stored and merged" {
  divided = divide_column(column_of([1200, 4800, 4900, 9000, none], 4), 1000)
  check_reads_back(divided)

  var summarizer = ColumnSummarizer.new(2, difference)
  summarizer.add_all([10, none])
  summarizer.merge(divided)
  merged = summarizer.column()
  expect (sketch(merged.present), merged.missing, merged.count) == ("1..4 x3, 9..10 x2", 2, 7)
}

// Once they're divided, these lie around the bounds that a Formula can have.
type OldDelay = Int where -20 <= it <= 130

test "a search of a converted batch is never wrong about its divided rows" (
  stored: List<(Small?, OldDelay?)>,
  capacity: Few,
  divisor: Few,
  on_status: Formula,
  on_delay: Formula,
) {
  old_rows = stored.map(pair => {
    Request { status: pair.0.map(value => Int(value)), delay: pair.1.map(value => Int(value)) }
  })

  batch = Batch(
    column_of(old_rows.map(status_of), capacity),
    divide_column(column_of(old_rows.map(delay_of), capacity), divisor),
  )

  rows = old_rows.map(row => {
    Request { ..row, delay: row.delay.map(value => rounded_down(value, divisor)) }
  })

  expect describes(batch.delay.present, rows.filter_map(delay_of))
  expect batch.delay.missing == rows.count(row => row.delay is none)
    and batch.delay.count == rows.size

  search = status(on_status.condition()).and(delay(on_delay.condition()))
  matching = rows.count(row => {
    on_status.truth(row.status.map(value => F64(value))) == yes
      and on_delay.truth(row.delay.map(value => F64(value))) == yes
  })

  count = search.count_matches(batch)
  expect count.at_least <= matching <= count.at_most
  expect matching == 0 or search.ask(batch) != :no_match
}
