// Summaries and columns are stored for years, so every later version has to read these samples. If
// a format changes, add new samples and keep reading the old ones. The same goes for the samples in
// optionals.tests.

import bytes { Anywhere, Bytes }
import covering { Column, Summary }
import json { Json }
import ../helpers { delays, summary_of, summary_with }
import ./formats { Format, from_hex }

// A summary or a column, and how it was stored. The bytes are in hex.
pub data Sample<S: Owned> { value: S, hex: Text, json: Text }

pub fn Sample.stored(self, format: Format) -> List<u8> {
  match format {
    :as_json => copy @json.bytes
    :as_bytes => from_hex(@hex)
  }
}

// In bytes: two records, with the three names low, high and count. Their values follow.
pub const two_ranges = "a2 03 d025 2084 45e4"

pub fn int_sample() -> Sample<Summary<Int>> {
  Sample {
    value: summary_with([(-5, 300, 3), (Int.max_value(), Int.max_value(), 1)]),
    hex: "{two_ranges}  24 192c01 03  1fffffffffffffff7f 1fffffffffffffff7f 01",
    json: `[{"low":-5,"high":300,"count":3},`
      + `{"low":9223372036854775807,"high":9223372036854775807,"count":1}]`,
  }
}

pub fn float_sample() -> Sample<Summary<F64>> {
  Sample {
    value: summary_with([(-0.0, 1.5, 3), (F64.infinity(), F64.infinity(), 1)]),
    hex: "{two_ranges}  e20000000000000080 e2000000000000f83f 03"
      + "  e2000000000000f07f e2000000000000f07f 01",
    json: `[{"low":-0.0,"high":1.5,"count":3},{"low":"Infinity","high":"Infinity","count":1}]`,
  }
}

pub fn text_sample() -> Sample<Summary<Text>> {
  Sample {
    value: summary_with<Text>([("", "ape", 2), ("é\"", "é\"", 1)]),
    hex: "{two_ranges}  40 43617065 02  43c3a922 43c3a922 01",
    json: `[{"low":"","high":"ape","count":2},{"low":"é\"","high":"é\"","count":1}]`,
  }
}

pub fn moment_sample() -> Sample<Summary<Moment>> {
  start = Moment.from_seconds(1_800_000_000)
  Sample {
    value: summary_with([(Moment.epoch(), Moment.epoch(), 1), (start, start + 1us, 2)]),
    hex: "{two_ranges}  00 00 01  1e00809828176506 1e01809828176506 02",
    json: `[{"low":"1970-01-01T00:00:00.000Z","high":"1970-01-01T00:00:00.000Z","count":1},`
      + `{"low":"2027-01-15T08:00:00.000Z","high":"2027-01-15T08:00:00.000001Z","count":2}]`,
  }
}

// In bytes, e0 is an end that isn't there.
pub fn column_sample() -> Sample<Column<Int>> {
  Sample {
    value: delays(),
    hex: "a3 03 d025 2084 45e4  0a 0e 03  198403 198403 01  e0 e0 02",
    json: `[{"low":10,"high":14,"count":3},{"low":900,"high":900,"count":1},{"count":2}]`,
  }
}

fn check_sample<S: Equal + Owned + Json + Bytes<Anywhere>>(sample: Sample<S>) {
  for format in Format.all {
    expect format.read<S>(sample.stored(format)) == sample.value
    expect format.write(sample.value) == sample.stored(format)
  }
}

// A summary's sample is also that of a column with nothing missing.
fn check_as_both<T: Ordered + Owned + Copy + Json + Bytes<Anywhere>>(sample: Sample<Summary<T>>) {
  check_sample(sample)
  check_sample(Sample { value: Column.of(sample.value), hex: sample.hex, json: sample.json })
}

test "stored summaries are read, and new ones are written the same way" {
  check_as_both(int_sample())
  check_as_both(float_sample())
  check_as_both(text_sample())
  check_as_both(moment_sample())
  check_as_both(Sample { value: Summary<Int>.empty(), hex: "60", json: "[]" })
}

test "a stored column is read, and a new one is written the same way" {
  check_sample(column_sample())
}

test "a summary is written as its ranges" {
  expect json.encode(summary_of([1, 2, 3, 50], 2))
    == `[{"low":1,"high":3,"count":3},{"low":50,"high":50,"count":1}]`
}
