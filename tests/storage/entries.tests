// Other tools write JSON too. Whatever an entry holds, a column has to read it as a summary would,
// unless it's the last and has only a count.

import covering { Column, Summary }
import json { Json }
import ../helpers { sketch }
import ./optionals { Expiry }

data Footer is Json { name: Text, delays: Column<Int> }

test "an entry that's neither a range nor a bare count isn't taken for missing values" {
  saved = each(
    `[{"min":1,"max":5,"count":3}]`,
    `[{"Low":1,"High":5,"count":3}]`,
    `[{"low":null,"high":null,"count":3}]`,
    `[{"low":1,"high":2,"count":2},{"min":4,"max":5,"count":3}]`,
    `[{"low":1,"high":5,"count":3},{"count":2,"note":"x"}]`,
  )

  expect json.try_decode<Column<Int>>(saved) is none
  expect json.try_decode<Footer>(`{"name":"Mon","delays":` + saved + "}") is none
}

test "a bare count is missing values, and a range may have names that a summary would skip" {
  (saved, ranges, missing) = each(
    (`[{"count":3}]`, "", 3),
    (`[{"low":1,"high":5,"count":3},{"count":2}]`, "1..5 x3", 2),
    (`[{"low":1,"high":5,"count":3,"note":"x"}]`, "1..5 x3", 0),
  )

  column = json.decode<Column<Int>>(saved)
  expect sketch(column.present) == ranges and column.missing == missing
  expect json.decode<Footer>(`{"name":"Mon","delays":` + saved + "}").delays == column
}

test "a bare count of 0 is nothing missing, and isn't written back" {
  saved = `[{"low":1,"high":5,"count":3},{"count":0}]`
  column = json.decode<Column<Int>>(saved)
  expect sketch(column.present) == "1..5 x3" and column.missing == 0
  expect json.encode(column) == `[{"low":1,"high":5,"count":3}]`
  expect json.try_decode<Summary<Int>>(saved) is none

  empty = json.decode<Column<Int>>(`[{"count":0}]`)
  expect empty.count == 0 and json.encode(empty) == "[]"
}

test "a refusal says which name an entry lacks" {
  (entry, path) = each(
    (`{"min":4,"max":5,"count":3}`, "[1].low"),
    (`{"low":4,"max":5,"count":3}`, "[1].high"),
    (`{"low":4,"high":5}`, "[1].count"),
  )

  _ = json.decode<Column<Int>>(`[{"low":1,"high":2,"count":2},` + entry + "]") catch e {
    expect e.path == path and e.cause == :missing
    return
  }

  panic("it was accepted")
}

const count = `"count":2`

const members: List<Text> = [
  count,
  `"low":3`,
  `"high":5`,
  `"low":null`,
  `"high":null`,
  `"count":null`,
  `"min":3`,
  `"Count":2`,
  `"note":{"low":3}`,
  `"stet_version":1`,
  `"stet_version":2`,
]

// Every list of up to `most` members, in every order and with repeats.
fn member_lists(most: Size) -> List<List<Text>> {
  var lists: List<List<Text>> = [[]]
  if most > 0 {
    for rest in member_lists(most - 1) {
      for member in members { lists.push([member] + rest) }
    }
  }

  lists
}

type Reader = trying | plain | strict | saved

fn Reader.read<T: Json + Owned>(self, entries: [Text]) -> T? {
  text = "[" + entries.join(",") + "]"
  match self {
    :trying => json.try_decode<T>(text)
    :plain => json.decode<T>(text) catch _ { return none }
    :strict => json.decode_strict<T>(text) catch _ { return none }
    :saved => json.decode_saved<T>(text) catch _ { return none }
  }
}

// Tries the entry by itself, after a range, and before each kind of entry.
fn check_entry<T: Ordered + Owned + Copy + Json>(reader: Reader, entry: Text) {
  (below, above) = (`{"low":1,"high":1,"count":1}`, `{"low":9,"high":9,"count":1}`)
  bare_count = "\{{count}}"
  lists: List<List<Text>> = [[entry], [below, entry], [entry, above], [entry, bare_count]]
  for entries in lists {
    (ranges, missing) = if entries.last() == bare_count {
      (entries[..entries.size - 1], 2)
    } else {
      (entries[..], 0)
    }

    expected = reader.read<Summary<T>>(ranges).map(summary => (summary, missing))
    found = reader.read<Column<T>>(entries).map(column => (column.present, column.missing))
    expect (entries, found) == (entries, expected)
  }
}

test "a column's JSON is a summary's, and then at most a bare count" {
  reader = each(Reader.all)
  ends: List<Text> = each([], [`"low":3`, `"high":5`])
  for rest in member_lists(3) {
    entry = "\{" + (ends + rest).join(",") + "}"
    check_entry<Int>(reader, entry)
    check_entry<Expiry>(reader, entry)
  }
}
