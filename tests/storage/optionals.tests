// Values that are stored as optionals. Their bytes have to be read as the kind that was written,
// and their JSON doesn't.

import bytes
import covering { Column, Condition, Range, Summary }
import json
import ../helpers { Few, Small, asked, column_of }
import ./formats { check_reads_back, from_hex }

// "Never" sorts last, and is stored as none.
pub data Expiry { is_never: Bool, day: Int }

Expiry is Ordered

pub Expiry is StandIn {
  fn stand_in(self) -> Int? {
    if @is_never { none } else { some(@day) }
  }

  fn from_stand_in(take day: Int?) -> Expiry? { Expiry { is_never: day is none, day: day else 0 } }
}

const no_end = Expiry { is_never: true, day: 0 }

fn on_day(day: Int) -> Expiry { Expiry { is_never: false, day } }

fn point(expiry: Expiry, count: Int) -> Range<Expiry> { Range { low: expiry, high: expiry, count } }

// This is a summary of three nevers, and also a column of three missing values.
const three_hex = "a103d025208445e4e0e003"

test "the bytes of three nevers are read as a summary, which then makes a column" {
  summary = bytes.try_decode<Summary<Expiry>>(from_hex(three_hex)) else panic("it was refused")
  expect summary.ranges == [point(no_end, 3)]
  expect bytes.encode(summary) == from_hex(three_hex)

  column = Column.of(summary)
  expect column.present.ranges == [point(no_end, 3)] and column.missing == 0
  expect asked(column, Condition.equal_to(no_end)) == "all_match, 3 to 3"
}

test "the bytes of three nevers are also those of a column of three missing values" {
  column = bytes.try_decode<Column<Expiry>>(from_hex(three_hex)) else panic("it was refused")
  expect column.present.ranges.is_empty() and column.missing == 3
  expect bytes.encode(column) == from_hex(three_hex)
}

test "a stored column tells never from a missing value" {
  hex = "a303d025208445e4610561050161e061e001e0e001"
  text = `[{"low":5,"high":5,"count":1},{"low":null,"high":null,"count":1},{"count":1}]`
  column = bytes.try_decode<Column<Expiry>>(from_hex(hex)) else panic("it was refused")
  expect column.present.ranges == [point(on_day(5), 1), point(no_end, 1)] and column.missing == 1
  expect asked(column, Condition.equal_to(no_end)) == "some_match, 1 to 1"

  expect json.decode<Column<Expiry>>(text) == column
  expect bytes.encode(column) == from_hex(hex) and json.encode(column) == text
}

test "in JSON, null ends are a range of nevers" {
  column = json.decode<Column<Expiry>>(`[{"low":null,"high":null,"count":3}]`)
  expect column.present.ranges == [point(no_end, 3)] and column.missing == 0
}

type Row = blank | endless | ends(Small)

fn Row.expiry(self) -> Expiry? {
  match self {
    :blank => none
    :endless => no_end
    :ends(day) => on_day(day)
  }
}

fn days(low: Expiry, high: Expiry) -> (Bool, Int) { (high.is_never, high.day - low.day) }

test "a summary or a column of optionals reads back, and in JSON also as the other kind" (
  rows: List<Row>,
  capacity: Few,
) {
  column = column_of(rows.map(row => row.expiry()), capacity, days)
  summary = column.present

  check_reads_back(summary)
  check_reads_back(column)

  expect json.try_decode<Column<Expiry>>(json.encode(summary)) == Column.of(summary)
  expect json.try_decode<Summary<Expiry>>(json.encode(column))
    == if column.missing == 0 { some(summary) } else { none }
}
