// What's stored reads back as it was, and can be carried on with.

import bytes { Bytes }
import covering { Column, ColumnSummarizer, Summarizer, Summary }
import json { Json }
import covering/gaps
import ../helpers {
  Few, Small, all_missing, column_of, delays, difference, optional_ints, sketch, summary_of,
}
import ./formats { Format, check_reads_back }

test "any summary of Ints reads back" (values: List<Int>, capacity: Few) {
  check_reads_back(summary_of(values, capacity, gaps.ints))
}

test "any summary of texts reads back" (values: List<Text>, capacity: Few) {
  check_reads_back(summary_of(values, capacity, gaps.texts))
}

test "any summary of moments reads back" (values: List<Moment>, capacity: Few) {
  check_reads_back(summary_of(values, capacity, gaps.moments))
}

test "a summary of moments whose years don't have four digits reads back" {
  far = [Moment.from_seconds(-400_000_000_000), Moment.from_seconds(400_000_000_000)]
  check_reads_back(summary_of(far, each(1, 2), gaps.moments))
}

data Footer is Json, Bytes { name: Text, readings: Summary<F64> }

test "a summary inside a record reads back, as JSON or as bytes" (floats: List<F64>) {
  readings = summary_of(floats.filter(value => not value.is_nan()), 4, gaps.floats)
  check_reads_back(Footer { name: "boiler", readings })
}

test "a saved summary can be carried on with" {
  var summarizer = Summarizer.new(2, difference)
  summarizer.merge(json.decode<Summary<Int>>(`[{"low":1,"high":3,"count":3}]`))
  summarizer.add_all([2, 70])
  expect sketch(summarizer.summary) == "1..3 x4, 70 x1"
}

// A program with a format of its own stores just these two parts.
fn rebuilt(column: Column<Int>) -> Column<Int> {
  Column.of_ranges(column.present.ranges, column.missing) else panic("its parts were refused")
}

test "any column reads back" (values: List<Small?>, capacity: Few) {
  column = column_of(optional_ints(values), capacity)
  check_reads_back(column)
  expect rebuilt(column) == column
}

test "the largest count of missing values reads back" {
  column = all_missing(Int.max_value())
  check_reads_back(column)
  expect rebuilt(column) == column
}

test "missing values survive storing and then merging" {
  var summarizer = ColumnSummarizer.new(1, difference)
  for column in [delays(), all_missing(3)] {
    summarizer.merge(
      each(Format.as_json.round_trip(column), Format.as_bytes.round_trip(column), rebuilt(column))
    )
  }

  merged = summarizer.column()
  expect (sketch(merged.present), merged.missing, merged.count) == ("10..900 x4", 5, 9)
}
