#!/bin/sh
# A program that recorded its saved columns before their JSON reader refused unknown ranges has to
# build once it has confirmed that as UPGRADING.md says, and then read what it stored.
#
# test/recorded_columns is that program's saved/ folder, as `stet accept` wrote it then. Don't record
# it again.
. test/common/importer.sh
cp -R "$package/test/recorded_columns" saved

cat >src/main.stet <<'END'
import bytes { Bytes }
import json { Json }
import local/covering { Column, Condition }

// Only a column holds a Price, so only the column's reader calls its `upgrade`.
data Price { cents: Int }
data PriceV1 is Json { dollars: u8 }
Price is Ordered
Price is Json {
  version = 2
  fn upgrade(take old: PriceV1) -> Price { Price { cents: Int(old.dollars) * 100 } }
}

data Footer is Bytes { delays: Column<Int> }
data Till { delays: Column<Int>, prices: Column<Price> }
Till is Json { is_saved = true }

fn main() {
  delays = `[{"low":1,"high":5,"count":3},{"count":2}]`
  prices = `[{"low":{"dollars":3},"high":{"dollars":3},"count":1}]`
  till = json.decode_saved<Till>(`{"delays":` + delays + `,"prices":` + prices + "}")
  Console.print(json.encode(till))

  stored = bytes.encode(Footer { delays: till.delays })
  footer = bytes.try_decode<Footer>(stored) else panic("its bytes were refused")
  Console.print("{footer.delays.ask(Condition.missing())}")
}
END

# This runs the page's one shell example.
sed -n '/^```sh$/,/^```$/p' "$package/UPGRADING.md" | grep -v '^```' >"$work/confirm.sh"
sh -e "$work/confirm.sh"

stet run >printed
diff - printed <<'END'
{"delays":[{"low":1,"high":5,"count":3},{"count":2}],"prices":[{"low":{"stet_version":2,"cents":300},"high":{"stet_version":2,"cents":300},"count":1}]}
some_match
END

# A program that reads columns as JSON, but hasn't said that it saves them, has nothing to record.
rm -r saved
cat >src/main.stet <<'END'
import json
import local/covering { Column }

fn main() { Console.print("{json.decode<Column<Int>>("[]").count}") }
END

stet accept
test ! -e saved
