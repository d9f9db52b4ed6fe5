// What no summary or column could have is refused: in JSON, in bytes, and from a program's own
// format.

import bytes
import covering { Column, Range, Summary }
import json
import ./formats { from_hex }
import ./samples { float_sample, two_ranges }

test "JSON is refused if no summary could have its ranges" {
  saved = each(
    `[{"low":3,"high":1,"count":2}]`,
    `[{"low":1,"high":3,"count":1}]`,
    `[{"low":1,"high":1,"count":0}]`,
    `[{"low":1,"high":1,"count":-1}]`,
    `[{"low":1,"high":3,"count":2},{"low":3,"high":4,"count":2}]`,
    `[{"low":5,"high":5,"count":1},{"low":1,"high":1,"count":1}]`,
    `[{"low":1,"high":1,"count":9223372036854775807},{"low":2,"high":2,"count":1}]`,
  )

  expect json.try_decode<Summary<Int>>(saved) is none
}

test "bytes are refused if no summary could have their ranges" {
  expect bytes.try_decode<Summary<Int>>(from_hex("{two_ranges}  01 03 02  04 04 01")) is not none

  values = each(
    "03 01 02  04 04 01",                  // The first range is backward,
    "01 03 01  04 04 01",                  // or has two ends and one value.
    "01 03 02  04 04 00",                  // The second has no values,
    "01 03 02  04 04 20",                  // or -1 of them,
    "01 03 02  03 03 01",                  // or it touches the first,
    "01 03 02  00 00 01",                  // or lies below it.
    "01 03 02  04 04 1fffffffffffffff7f",  // The total is too large.
  )

  expect bytes.try_decode<Summary<Int>>(from_hex("{two_ranges}  {values}")) is none
}

test "a stored NaN is refused, in either format" {
  hex = float_sample().hex.replace("f83f", "f87f")
  expect bytes.try_decode<Summary<F64>>(from_hex(hex)) is none
  expect json.try_decode<Summary<F64>>(float_sample().json.replace("1.5", `"NaN"`)) is none
}

test "a range that ends in a NaN is refused" {
  nan = 0.0 / 0.0
  (low, high) = each((nan, 1.0), (1.0, nan), (nan, nan))
  expect Summary.of_ranges([Range { low, high, count: 2 }]) is none
}

test "a range with a NaN inside an end is refused" {
  nan = 0.0 / 0.0
  (low, high) = each(((0, nan), (1, 0.0)), ((0, 0.0), (1, nan)))
  expect Summary.of_ranges([Range { low, high, count: 2 }]) is none
}

test "JSON is refused if no column could have its entries" {
  saved = each(
    `[{"count":-1}]`,
    `[{"count":1},{"count":1}]`,
    `[{"count":1},{"low":1,"high":1,"count":1}]`,
    `[{"low":1,"count":1}]`,
    `[{"high":1,"count":1}]`,
    `[{"low":3,"high":1,"count":2},{"count":1}]`,
    `[{"low":1,"high":1,"count":1},{"count":9223372036854775807}]`,
  )

  expect json.try_decode<Column<Int>>(saved) is none
}

test "ranges and a missing count are refused if no column could have them" {
  point = Range { low: 1, high: 1, count: 1 }
  expect Column.of_ranges([point], each(-1, Int.min_value(), Int.max_value())) is none
  expect Column.of_ranges([point, point], 0) is none
}
