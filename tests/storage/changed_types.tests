// What's read after a value type has changed: UPGRADING.md's examples of which changes call for
// rebuilding, and a type with an `upgrade`.

import bytes { Anywhere, Bytes }
import covering { Column, Condition, Summary }
import json { Json }
import ../helpers { summary_with }

fn from_bytes<T: Ordered + Owned + Copy + Bytes<Anywhere>>(stored: [u8]) -> Summary<T> {
  bytes.try_decode<Summary<T>>(stored) else panic("it was refused")
}

test "in JSON, an F32 doesn't read back as itself widened" {
  reading: F32 = 0.1
  stale = json.decode<Summary<F64>>(json.encode(summary_with([(reading, reading, 1)])))
  expect stale.ranges[0].low == 0.1
  expect stale.ask(Condition.equal_to(F64(reading))) == :no_match
}

type Cents = Decimal(2)
type Mills = Decimal(3)

test "in bytes, a Decimal with more places reads back as a smaller number" {
  price: Cents = 1.50
  expect from_bytes<Mills>(bytes.encode(summary_with([(price, price, 1)]))).ranges[0].low == 0.150
}

data ByDay is Json { day: Int, hour: Int }
data ByHour is Json { hour: Int, day: Int }

ByDay is Ordered
ByHour is Ordered

test "a record whose fields are reordered reads back, but a value leaves its range" {
  summary = summary_with([(ByDay { day: 1, hour: 5 }, ByDay { day: 3, hour: 6 }, 3)])
  expect summary.ask(Condition.equal_to(ByDay { day: 2, hour: 23 })) == :cannot_tell

  stale = json.decode<Summary<ByHour>>(json.encode(summary))
  expect stale.ask(Condition.equal_to(ByHour { day: 2, hour: 23 })) == :no_match
}

test "a summary of u32s needs no rebuilding as one of Ints" (a: u32, b: u32) {
  (low, high) = (min(a, b), max(a, b))
  summary = summary_with([(low, high, 2)])
  widened = summary_with([(Int(low), Int(high), 2)])
  expect json.decode<Summary<Int>>(json.encode(summary)) == widened
  expect from_bytes<Int>(bytes.encode(summary)) == widened
}

data Price is Ordered { cents: Int }
data PriceV1 is Json { dollars: u8 }
data Till { prices: Column<(Price, Bool)> }

Price is Json {
  version = 2
  fn upgrade(take old: PriceV1) -> Price { Price { cents: Int(old.dollars) * 100 } }
}

Till is Json { is_saved = true }

fn till_json(price: Text) -> Text {
  `{"prices":[{"low":[` + price + `,false],"high":[` + price + `,true],"count":2},{"count":1}]}`
}

test "a saved column's values are upgraded, and keep their versions" {
  upgraded = till_json(`{"stet_version":2,"cents":300}`)
  saved = each(till_json(`{"dollars":3}`), upgraded)
  expect json.encode(json.decode_saved<Till>(saved)) == upgraded
}
