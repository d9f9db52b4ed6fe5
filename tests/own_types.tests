// The proofs cover five types, and the package takes any that has `<`.

import bytes { Anywhere, Bytes }
import covering { Column, Condition, Summarizer }
import json { Json }
import time
import ./helpers { Few, describes, summary_of }
import ./storage/formats { Format, check_reads_back }

data Reading is Json, Bytes { is_indoors: Bool, levels: List<F32>, room: Text }

Reading is Ordered

type Trial<T: Owned + Copy> { first: List<T>, second: List<T>, bounds: List<T>, capacity: Few }

// Makes two summaries, stores one in each format, merges them, and searches between two bounds.
fn check_search<T: Ordered + Owned + Copy + Json + Bytes<Anywhere>>(trial: Trial<T>) {
  Trial { first, second, bounds, capacity } = trial
  (ours, theirs) = (without_nans(first), without_nans(second))
  our_summary = summary_of(ours, capacity, higher)
  their_summary = summary_of(theirs, capacity, higher)
  check_reads_back(our_summary)

  var merged = Summarizer<T, T>.new(capacity, higher)
  merged.merge(Format.as_json.round_trip(our_summary))
  merged.merge(Format.as_bytes.round_trip(their_summary))

  values = ours + theirs
  expect describes(merged.summary, values)
  expect merged.summary.ranges.size <= capacity

  column = Column.of_ranges(merged.summary.ranges, bounds.size) else panic("not a column")
  check_reads_back(column)
  expect bytes.try_decode<Column<T>>(bytes.encode(their_summary)) == Column.of(their_summary)

  places = without_nans(bounds.first_items(2)) + values.first_items(2)
  for low in places {
    for high in places {
      matching = values.count(value => low <= value <= high)
      count = merged.summary.count_matches(Condition.between(low, high))
      expect count.at_least <= matching <= count.at_most
    }
  }
}

// A measure for any type.
fn higher<T: Ordered + Owned + Copy>(low: T, high: T) -> T {
  require low < high

  high
}

fn without_nans<T: Ordered + Owned + Copy>(values: [T]) -> List<T> {
  values.filter(value => value == value)
}

test "a search finds every record" (trial: Trial<Reading>) { check_search(trial) }

test "a search finds every key of bytes" (trial: Trial<List<u8>>) { check_search(trial) }

test "a search finds every number too wide for an Int" (trial: Trial<i128>) { check_search(trial) }

test "a search finds every date" (trial: Trial<time.Date>) { check_search(trial) }
