import bytes { Bytes }
import covering { Column, Condition, Summary }
import json { Json }
import ./helpers { sketch, summary_of }
import ./storage/formats { from_hex }
import ./storage/samples { column_sample }

test "a stored summary is a column with nothing missing" {
  column = json.decode<Column<Int>>(`[{"low":1,"high":5,"count":3}]`)
  expect column.count == 3 and column.ask(Condition.missing()) == :no_match
}

data OldFooter is Json, Bytes { name: Text, delays: Summary<Int> }
data Footer is Json, Bytes { name: Text, delays: Column<Int> }

test "so is one inside a program's own record" {
  before = OldFooter { name: "Mon", delays: summary_of([1, 3, 5, 90], 2) }
  footer = Footer { name: "Mon", delays: Column.of(before.delays) }
  expect json.try_decode<Footer>(json.encode(before)) == footer
  expect bytes.try_decode<Footer>(bytes.encode(before)) == footer
}

test "a column with missing values isn't read as a summary, which would drop them" {
  expect json.try_decode<Summary<Int>>(column_sample().json) is none
  expect bytes.try_decode<Summary<Int>>(from_hex(column_sample().hex)) is none
}

test "an entry that's neither a range nor a bare count isn't taken for missing values" {
  saved = each(
    `[{"min":1,"max":5,"count":3}]`,
    `[{"Low":1,"High":5,"count":3}]`,
    `[{"low":null,"high":null,"count":3}]`,
    `[{"low":1,"high":2,"count":2},{"min":4,"max":5,"count":3}]`,
    `[{"low":1,"high":5,"count":3},{"count":2,"note":"x"}]`,
  )

  expect json.try_decode<Column<Int>>(saved) is none
  expect json.try_decode<Footer>(`{"name":"Mon","delays":` + saved + "}") is none
}

test "a bare count is missing values, and a range may have names that a summary would skip" {
  (saved, ranges, missing) = each(
    (`[{"count":3}]`, "", 3),
    (`[{"low":1,"high":5,"count":3},{"count":2}]`, "1..5 x3", 2),
    (`[{"low":1,"high":5,"count":3,"note":"x"}]`, "1..5 x3", 0),
  )

  column = json.decode<Column<Int>>(saved)
  expect sketch(column.present) == ranges and column.missing == missing
  expect json.decode<Footer>(`{"name":"Mon","delays":` + saved + "}").delays == column
}

test "a refusal says which name an entry lacks" {
  (entry, path) = each(
    (`{"min":4,"max":5,"count":3}`, "[1].low"),
    (`{"low":4,"max":5,"count":3}`, "[1].high"),
    (`{"low":4,"high":5}`, "[1].count"),
  )

  _ = json.decode<Column<Int>>(`[{"low":1,"high":2,"count":2},` + entry + "]") catch e {
    expect e.path == path and e.cause == :missing
    return
  }

  panic("it was accepted")
}

data Price is Ordered { cents: Int }
data PriceV1 is Json { dollars: u8 }
data Till { prices: Column<(Price, Bool)> }

Price is Json {
  version = 2
  fn upgrade(take old: PriceV1) -> Price { Price { cents: Int(old.dollars) * 100 } }
}

Till is Json { is_saved = true }

fn till_json(price: Text) -> Text {
  `{"prices":[{"low":[` + price + `,false],"high":[` + price + `,true],"count":2},{"count":1}]}`
}

test "a saved column's values are upgraded, and keep their versions" {
  upgraded = till_json(`{"stet_version":2,"cents":300}`)
  saved = each(till_json(`{"dollars":3}`), upgraded)
  expect json.encode(json.decode_saved<Till>(saved)) == upgraded
}
