import bytes
import covering { Column, ColumnSummarizer, Condition, Field, NonPositiveDivisor, divide_column }
import json
import ./formulas { Formula, yes }
import ./helpers {
  Few, Small, all_missing, column_of, describes, difference, rounded_down, sketch, verdict,
}

data Row { status: Small?, delay: Int? }
data Batch { status: Column<Int>, delay: Column<Int> }

fn statuses(batch: Batch) -> Column<Int> { batch.status }
fn status_of(row: Row) -> Int? { row.status.map(status => Int(status)) }

fn delays(batch: Batch) -> Column<Int> { batch.delay }
fn delay_of(row: Row) -> Int? { row.delay }

fn old_delays() -> Column<Int> { column_of([10, 12, 14, 900, none, none], 2) }

test "a divided column keeps its missing values, and can be searched beside another" {
  delay = divide_column(old_delays(), 10)
  expect (sketch(delay.present), delay.missing, delay.count) == ("1 x3, 90 x1", 2, 6)

  batch = Batch { status: column_of([200, 200, 200, 500, 500, 503], 2), delay }
  failed = Field(statuses, status_of).matching(Condition.at_least(500))
  search = failed.and(Field(delays, delay_of).matching(Condition.below(100)))
  expect verdict(search.ask(batch), search.count_matches(batch)) == "some_match, 1 to 3"
}

test "dividing by 1 gives an equal column, and so does dividing only missing values" {
  expect divide_column(old_delays(), 1) == old_delays()

  blanks = all_missing(each(0, 3, Int.max_value()))
  expect divide_column(blanks, 1000) == blanks
}

test "a divisor under 1 is refused, even if no value is present" {
  column = each(old_delays(), all_missing(3), all_missing(0))
  expect divide_column(column, each(0, -1000)) fails NonPositiveDivisor {}
}

test "a column whose ranges were joined can be stored and merged" {
  divided = divide_column(column_of([1200, 4800, 4900, 9000, none], 4), 1000)
  expect json.try_decode<Column<Int>>(json.encode(divided)) == divided
  expect bytes.try_decode<Column<Int>>(bytes.encode(divided)) == divided

  var summarizer = ColumnSummarizer.new(2, difference)
  summarizer.add_all([10, none])
  summarizer.merge(divided)
  merged = summarizer.column()
  expect (sketch(merged.present), merged.missing, merged.count) == ("1..4 x3, 9..10 x2", 2, 7)
}

// Once they're divided, these lie around the bounds that a Formula can have.
type OldDelay = Int where -20 <= it <= 130

test "a search of a converted batch is never wrong about its divided rows" (
  stored: List<(Small?, OldDelay?)>,
  capacity: Few,
  divisor: Few,
  on_status: Formula,
  on_delay: Formula,
) {
  old_rows = stored.map(((status, delay)) => Row { status, delay: delay.map(value => Int(value)) })
  batch = Batch {
    status: column_of(old_rows.map(status_of), capacity),
    delay: divide_column(column_of(old_rows.map(delay_of), capacity), divisor),
  }

  rows =
    old_rows.map(row => Row { ..row, delay: row.delay.map(value => rounded_down(value, divisor)) })
  expect describes(batch.delay.present, rows.filter_map(delay_of))
  expect batch.delay.missing == rows.count(row => row.delay is none)
    and batch.delay.count == rows.size

  status = Field(statuses, status_of).matching(on_status.condition())
  search = status.and(Field(delays, delay_of).matching(on_delay.condition()))
  matching = rows.count(row => {
    on_status.truth(row.status.map(value => F64(value))) == yes
      and on_delay.truth(row.delay.map(value => F64(value))) == yes
  })

  count = search.count_matches(batch)
  expect count.at_least <= matching <= count.at_most
  expect matching == 0 or search.ask(batch) != :no_match
}
