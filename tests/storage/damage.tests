// What's read from a stored copy that's cut short, has a byte too many, or has one byte wrong.

import bytes { Anywhere, Bytes }
import covering { Condition, Summarizer, Summary }
import json { Json }
import covering/gaps
import ./formats { Format }
import ./samples { Sample, column_sample, float_sample, int_sample, moment_sample, text_sample }

// Checks that a copy of the wrong length is refused, and returns all that's accepted with a wrong
// byte.
fn read_damaged<S: Owned + Json + Bytes<Anywhere>>(sample: Sample<S>) -> List<S> {
  var accepted = List<S>()
  for format in Format.all {
    stored = sample.stored(format)
    expect format.read<S>(stored + [0]) is none
    for at in 0..stored.size {
      // One that was cut short would skip the values that it had lost.
      expect format.read<S>(stored[..at]) is none

      var damaged = copy stored
      for byte in 0..256 {
        damaged[at] = u8(byte)
        if take format.read<S>(damaged) is some(value) { accepted.push(value) }
      }
    }
  }

  accepted
}

// Damage can leave plausible ranges. They then have to make a summary that works like any other.
fn check_usable<T: Ordered + Owned + Copy, Gap: Ordered + Owned + Copy>(
  summary: Summary<T>,
  take measure: fn(T, T) -> Gap,
) {
  expect summary.count == summary.ranges.sum(range => range.count)
  var summarizer = Summarizer.new(1, measure)
  summarizer.merge(summary)
  for at, range in summary.ranges {
    expect range.low <= range.high and range.count > Int(range.low != range.high)
    expect at == 0 or summary.ranges[at - 1].high < range.low
    expect summary.count_matches(Condition.between(range.low, range.high)).at_least == range.count
    expect summarizer.summary.count_matches(Condition.equal_to(range.high)).at_most > 0
  }
}

test "a summary that's cut short is refused, and one with a wrong byte is refused or still works" {
  for summary in read_damaged(int_sample()) { check_usable(summary, gaps.ints) }
  for summary in read_damaged(float_sample()) { check_usable(summary, gaps.floats) }
  for summary in read_damaged(text_sample()) { check_usable(summary, gaps.texts) }
  for summary in read_damaged(moment_sample()) { check_usable(summary, gaps.moments) }
}

test "a column that's cut short is refused, and one with a wrong byte is refused or still adds up" {
  for column in read_damaged(column_sample()) {
    expect column.missing >= 0
    expect column.present.ranges.sum(range => range.count) + column.missing == column.count
  }
}
