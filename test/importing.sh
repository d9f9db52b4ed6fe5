#!/bin/sh
# Adds the package to a program of its own, and uses it at that program's types.
. test/common/importer.sh

cat >src/main.stet <<'END'
import bytes { Anywhere, Bytes }
import json { Json }
import local/covering { Condition, Summarizer, Summary }

data Version { major: u8, minor: u8 }
Version is Ordered, Json, Bytes

type OrderId = distinct u32
OrderId is Json, Bytes

type Price = Decimal(2)

fn versions(low: Version, high: Version) -> (Int, Int) {
  (Int(high.major) - Int(low.major), Int(high.minor) - Int(low.minor))
}

fn orders(low: OrderId, high: OrderId) -> u32 { u32(high) - u32(low) }

fn prices(low: Price, high: Price) -> Price { high - low }

fn readings(low: (Text, F64), high: (Text, F64)) -> (Bool, F64) {
  (low.0 != high.0, high.1 - low.1)
}

// The values rise, and the widest gap is around the fourth, which isn't added.
fn works<T: Ordered + Owned + Copy + Json + Bytes<Anywhere>, Gap: Ordered + Owned + Copy>(
  values: [T; 5],
  take measure: fn(T, T) -> Gap,
) -> Bool {
  var first = Summarizer.new(2, measure), second = Summarizer.new(2, measure)
  first.add_all([values[4], values[0], values[1]])
  second.add(values[2])
  first.merge(json.decode<Summary<T>>(json.encode(second.summary)))
  summary = bytes.try_decode<Summary<T>>(bytes.encode(first.summary)) else return false

  summary.ranges.map(range => range.count) == [3, 1]
    and summary.ask(Condition.equal_to(values[3])) == :no_match
    and summary.ask(Condition.one_of([values[3], values[4]])) == :some_match
    and summary.ask(Condition.all_of([Condition.at_least(values[0])])) == :all_match
    and summary.ask(Condition.equal_to(values[1])) == :cannot_tell
}

fn version(major: u8, minor: u8) -> Version { Version { major, minor } }

fn reading(room: Str, degrees: F64) -> (Text, F64) { (room, degrees) }

fn main() {
  releases = [version(1, 0), version(1, 5), version(1, 200), version(2, 0), version(2, 1)]
  ids = [OrderId(1), OrderId(2), OrderId(4), OrderId(50), OrderId(99)]
  amounts: [Price; 5] = [0.99, 1.49, 1.99, 20.00, 99.95]
  rooms = [
    reading("attic", -5.0),
    reading("attic", 0.5),
    reading("attic", 40.0),
    reading("cellar", 9.0),
    reading("hall", 41.0),
  ]

  Console.print("records {works(releases, versions)}, distinct {works(ids, orders)}")
  Console.print("decimals {works(amounts, prices)}, tuples {works(rooms, readings)}")
}
END

# This takes about a second. A claim on one of the package's types, or a `proved require`, may have
# to be proved again for each of the types above, which has taken minutes and failed.
stet prove --time-limit 30

stet run >printed
diff - printed <<'END'
records true, distinct true
decimals true, tuples true
END

# The proofs take it that a summary only comes from the package's own calls.
refuses() {
  cat >src/main.stet <<END
import local/covering { Summarizer }
import local/covering/gaps

fn main() {
  var summarizer = Summarizer.new(2, gaps.ints), summary = summarizer.summary
  $2
}
END
  stet check 2>&1 | grep -q "^src/main.stet:6:.* error: $1:" || {
    echo "expected $1 for: $2"
    exit 1
  }
}

refuses private-field 'summary.count = 3'
refuses private-field 'summary.ranges.clear()'
refuses private-field 'summarizer.capacity = 1'
refuses private-field 'summarizer.summary = summary'
refuses not-public 'summary.close_gap(0)'
