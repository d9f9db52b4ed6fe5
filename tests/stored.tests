import bytes { Anywhere, Bytes }
import covering { Summary }
import json { Json }
import covering/gaps
import ./helpers { Few, summary_of }
import ./storage/formats { from_hex }
import ./storage/samples { float_sample, two_ranges }

fn reads_back<T: Ordered + Owned + Copy + Json + Bytes<Anywhere>, Gap: Ordered + Owned + Copy>(
  values: [T],
  capacity: Few,
  take measure: fn(T, T) -> Gap,
) -> Bool {
  summary = summary_of(values, capacity, measure)
  bytes.try_decode<Summary<T>>(bytes.encode(summary)) == summary
    and json.try_decode<Summary<T>>(json.encode(summary)) == summary
}

test "any summary of Ints reads back" (values: List<Int>, capacity: Few) {
  expect reads_back(values, capacity, gaps.ints)
}

test "so does one of texts" (values: List<Text>, capacity: Few) {
  expect reads_back(values, capacity, gaps.texts)
}

test "so does one of moments" (values: List<Moment>, capacity: Few) {
  expect reads_back(values, capacity, gaps.moments)
}

test "so does one of moments whose years don't have four digits" {
  far = [Moment.from_seconds(-400_000_000_000), Moment.from_seconds(400_000_000_000)]
  expect reads_back(far, each(1, 2), gaps.moments)
}

test "bytes are refused if no summary could have their ranges" {
  expect bytes.try_decode<Summary<Int>>(from_hex("{two_ranges}  01 03 02  04 04 01")) is not none

  values = each(
    "03 01 02  04 04 01",                  // The first range is backward,
    "01 03 01  04 04 01",                  // or has two ends and one value.
    "01 03 02  04 04 00",                  // The second has no values,
    "01 03 02  04 04 20",                  // or -1 of them,
    "01 03 02  03 03 01",                  // or it touches the first,
    "01 03 02  00 00 01",                  // or lies below it.
    "01 03 02  04 04 1fffffffffffffff7f",  // The total is too large.
  )

  expect bytes.try_decode<Summary<Int>>(from_hex("{two_ranges}  {values}")) is none
}

test "so is a NaN, in either format" {
  hex = float_sample().hex.replace("f83f", "f87f")
  expect bytes.try_decode<Summary<F64>>(from_hex(hex)) is none
  expect json.try_decode<Summary<F64>>(float_sample().json.replace("1.5", `"NaN"`)) is none
}
