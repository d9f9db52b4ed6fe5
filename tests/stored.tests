// Summaries are stored for years, so every later version has to read these samples. If the format
// changes, add new samples and keep reading the old ones.

import bytes { Anywhere, Bytes }
import codec
import covering { Column, Condition, Range, Summarizer, Summary }
import json { Json }
import covering/gaps
import ./helpers { Few, summary_of }

// Ranges, and how they were stored. The bytes are in hex.
type Sample<T: Ordered + Owned + Copy> { ranges: List<Range<T>>, hex: Text, json: Text }

// In bytes: two records, with the three names low, high and count. Their values follow.
const two_ranges = "a2 03 d025 2084 45e4"

fn int_sample() -> Sample<Int> {
  Sample {
    ranges: [
      Range { low: -5, high: 300, count: 3 },
      Range { low: Int.max_value(), high: Int.max_value(), count: 1 },
    ],
    hex: "{two_ranges}  24 192c01 03  1fffffffffffffff7f 1fffffffffffffff7f 01",
    json: `[{"low":-5,"high":300,"count":3},`
      + `{"low":9223372036854775807,"high":9223372036854775807,"count":1}]`,
  }
}

fn float_sample() -> Sample<F64> {
  Sample {
    ranges: [
      Range { low: -0.0, high: 1.5, count: 3 },
      Range { low: F64.infinity(), high: F64.infinity(), count: 1 },
    ],
    hex: "{two_ranges}  e20000000000000080 e2000000000000f83f 03"
      + "  e2000000000000f07f e2000000000000f07f 01",
    json: `[{"low":-0.0,"high":1.5,"count":3},{"low":"Infinity","high":"Infinity","count":1}]`,
  }
}

fn text_sample() -> Sample<Text> {
  Sample {
    ranges: [Range { low: "", high: "ape", count: 2 }, Range { low: "é\"", high: "é\"", count: 1 }],
    hex: "{two_ranges}  40 43617065 02  43c3a922 43c3a922 01",
    json: `[{"low":"","high":"ape","count":2},{"low":"é\"","high":"é\"","count":1}]`,
  }
}

fn moment_sample() -> Sample<Moment> {
  start = Moment.from_seconds(1_800_000_000)
  Sample {
    ranges: [
      Range { low: Moment.epoch(), high: Moment.epoch(), count: 1 },
      Range { low: start, high: start + 1us, count: 2 },
    ],
    hex: "{two_ranges}  00 00 01  1e00809828176506 1e01809828176506 02",
    json: `[{"low":"1970-01-01T00:00:00.000Z","high":"1970-01-01T00:00:00.000Z","count":1},`
      + `{"low":"2027-01-15T08:00:00.000Z","high":"2027-01-15T08:00:00.000001Z","count":2}]`,
  }
}

fn from_hex(hex: Str) -> List<u8> { codec.from_hex(hex.replace(" ", "")) else panic("not hex") }

fn check_format<T: Ordered + Owned + Copy + Json + Bytes<Anywhere>>(sample: Sample<T>) {
  summary = Summary.of_ranges(sample.ranges) else panic("not a summary")
  expect bytes.try_decode<Summary<T>>(from_hex(sample.hex)) == summary
  expect json.try_decode<Summary<T>>(sample.json) == summary
  expect bytes.encode(summary) == from_hex(sample.hex)
  expect json.encode(summary) == sample.json

  // It's also a column with nothing missing.
  column = Column.of(summary)
  expect bytes.try_decode<Column<T>>(from_hex(sample.hex)) == column
  expect json.try_decode<Column<T>>(sample.json) == column
  expect bytes.encode(column) == from_hex(sample.hex)
  expect json.encode(column) == sample.json
}

test "stored summaries are read, and new ones are written the same way" {
  check_format(int_sample())
  check_format(float_sample())
  check_format(text_sample())
  check_format(moment_sample())
  check_format(Sample<Int> { ranges: [], hex: "60", json: "[]" })
}

fn reads_back<T: Ordered + Owned + Copy + Json + Bytes<Anywhere>, Gap: Ordered + Owned + Copy>(
  values: [T],
  capacity: Few,
  take measure: fn(T, T) -> Gap,
) -> Bool {
  summary = summary_of(values, capacity, measure)
  bytes.try_decode<Summary<T>>(bytes.encode(summary)) == summary
    and json.try_decode<Summary<T>>(json.encode(summary)) == summary
}

test "any summary of Ints reads back" (values: List<Int>, capacity: Few) {
  expect reads_back(values, capacity, gaps.ints)
}

test "so does one of texts" (values: List<Text>, capacity: Few) {
  expect reads_back(values, capacity, gaps.texts)
}

test "so does one of moments" (values: List<Moment>, capacity: Few) {
  expect reads_back(values, capacity, gaps.moments)
}

test "so does one of moments whose years don't have four digits" {
  far = [Moment.from_seconds(-400_000_000_000), Moment.from_seconds(400_000_000_000)]
  expect reads_back(far, each(1, 2), gaps.moments)
}

test "bytes are refused if no summary could have their ranges" {
  expect bytes.try_decode<Summary<Int>>(from_hex("{two_ranges}  01 03 02  04 04 01")) is not none

  values = each(
    "03 01 02  04 04 01",                  // The first range is backward,
    "01 03 01  04 04 01",                  // or has two ends and one value.
    "01 03 02  04 04 00",                  // The second has no values,
    "01 03 02  04 04 20",                  // or -1 of them,
    "01 03 02  03 03 01",                  // or it touches the first,
    "01 03 02  00 00 01",                  // or lies below it.
    "01 03 02  04 04 1fffffffffffffff7f",  // The total is too large.
  )

  expect bytes.try_decode<Summary<Int>>(from_hex("{two_ranges}  {values}")) is none
}

test "so is a NaN, in either format" {
  hex = float_sample().hex.replace("f83f", "f87f")
  expect bytes.try_decode<Summary<F64>>(from_hex(hex)) is none
  expect json.try_decode<Summary<F64>>(float_sample().json.replace("1.5", `"NaN"`)) is none
}

// Damage can leave plausible ranges. They then have to make a summary that works like any other.
fn check_usable<T: Ordered + Owned + Copy, Gap: Ordered + Owned + Copy>(
  summary: Summary<T>,
  take measure: fn(T, T) -> Gap,
) {
  expect summary.count == summary.ranges.sum(range => range.count)
  var summarizer = Summarizer.new(1, measure)
  summarizer.merge(summary)
  for at, range in summary.ranges {
    expect range.low <= range.high and range.count > Int(range.low != range.high)
    expect at == 0 or summary.ranges[at - 1].high < range.low
    expect summary.count_matches(Condition.between(range.low, range.high)).at_least == range.count
    expect summarizer.summary.count_matches(Condition.equal_to(range.high)).at_most > 0
  }
}

fn check_damage<T: Ordered + Owned + Copy + Json + Bytes<Anywhere>, Gap: Ordered + Owned + Copy>(
  sample: Sample<T>,
  take measure: fn(T, T) -> Gap,
) {
  for is_json in [false, true] {
    stored = if is_json { copy sample.json.bytes } else { from_hex(sample.hex) }
    expect read<T>(stored + [0], is_json) is none
    for at in 0..stored.size {
      // A summary that was cut short would skip the values that it had lost.
      expect read<T>(stored[..at], is_json) is none

      var damaged = copy stored
      for byte in 0..256 {
        damaged[at] = u8(byte)
        if read<T>(damaged, is_json) is some(summary) { check_usable(summary, measure) }
      }
    }
  }
}

fn read<T: Ordered + Owned + Copy + Json + Bytes<Anywhere>>(
  stored: [u8],
  is_json: Bool,
) -> Summary<T>? {
  if is_json { json.try_decode<Summary<T>>(try stored.utf8()) } else { bytes.try_decode(stored) }
}

test "a summary that's cut short is refused, and one with a wrong byte is refused or still works" {
  check_damage(int_sample(), gaps.ints)
  check_damage(float_sample(), gaps.floats)
  check_damage(text_sample(), gaps.texts)
  check_damage(moment_sample(), gaps.moments)
}
