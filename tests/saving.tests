import bytes { Bytes }
import covering { Range, Summarizer, Summary }
import json { Json }
import covering/gaps
import ./helpers { difference, sketch, summary_of }

data Footer { name: Text, readings: Summary<F64> }

Footer is Json, Bytes

test "a summary inside a record reads back, as JSON or as bytes" (floats: List<F64>) {
  summary = summary_of(floats.filter(value => not value.is_nan()), 4, gaps.floats)
  footer = Footer { name: "boiler", readings: summary }
  expect json.decode<Footer>(json.encode(footer)) == footer
  expect bytes.try_decode<Footer>(bytes.encode(footer)) == footer
}

test "a saved summary can be carried on with" {
  var summarizer = Summarizer.new(2, difference)
  summarizer.merge(json.decode<Summary<Int>>(`[{"low":1,"high":3,"count":3}]`))
  summarizer.add_all([2, 70])
  expect sketch(summarizer.summary) == "1..3 x4, 70 x1"
}

test "ranges that no summary could have are refused" {
  saved = each(
    `[{"low":3,"high":1,"count":2}]`,
    `[{"low":1,"high":3,"count":1}]`,
    `[{"low":1,"high":1,"count":0}]`,
    `[{"low":1,"high":1,"count":-1}]`,
    `[{"low":1,"high":3,"count":2},{"low":3,"high":4,"count":2}]`,
    `[{"low":5,"high":5,"count":1},{"low":1,"high":1,"count":1}]`,
    `[{"low":1,"high":1,"count":9223372036854775807},{"low":2,"high":2,"count":1}]`,
  )

  expect json.try_decode<Summary<Int>>(saved) is none
}

test "so is a range that ends in a NaN" {
  nan = 0.0 / 0.0
  (low, high) = each((nan, 1.0), (1.0, nan), (nan, nan))
  expect Summary.of_ranges([Range { low, high, count: 2 }]) is none
}

test "so is one with a NaN inside an end" {
  nan = 0.0 / 0.0
  (low, high) = each(((0, nan), (1, 0.0)), ((0, 0.0), (1, nan)))
  expect Summary.of_ranges([Range { low, high, count: 2 }]) is none
}
