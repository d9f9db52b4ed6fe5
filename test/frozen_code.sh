#!/bin/sh
# A program that has recorded its saved summaries and columns has to build with nothing to confirm,
# and read what it stored. So this fails if the code that reads them changes.
#
# test/recorded_footer is that program's saved/ folder, as `stet accept` wrote it once columns had
# their own JSON reader. Don't record it again.
. test/common/importer.sh
cp -R "$package/test/recorded_footer" saved

cat >src/main.stet <<'END'
import bytes { Bytes }
import codec
import json { Json }
import local/covering { Column, Condition, Summary }

data Version is Ordered, Json, Bytes { major: Int, minor: Int }

data Footer { sizes: Summary<Int>, delays: Column<Int>, clients: Column<Version> }
Footer is Bytes
Footer is Json { is_saved = true }

// More of the column's reader is recorded if its values have an `upgrade`.
data Price is Ordered { cents: Int }
data PriceV1 is Json { dollars: u8 }

Price is Json {
  version = 2
  fn upgrade(take old: PriceV1) -> Price { Price { cents: Int(old.dollars) * 100 } }
}

data Till { prices: Column<Price> }
Till is Json { is_saved = true }

// That version wrote these.
const footer_json = `{"sizes":[{"low":1,"high":5,"count":3}],`
  + `"delays":[{"low":10,"high":14,"count":3},{"count":2}],`
  + `"clients":[{"low":{"major":1,"minor":0},"high":{"major":2,"minor":7},"count":4},{"count":1}]}`

const footer_hex = "835b4fc8a14ecfa203d025208445e482dc819e9d010082dc819e9d020704e0e001"
  + "a103d025208445e4010503a203d025208445e40a0e03e0e002"

const till_json = `{"prices":[{"low":{"dollars":3},"high":{"dollars":3},"count":1}]}`

fn show(footer: Footer) {
  sizes = footer.sizes.ask(Condition.below(9))
  delays = footer.delays.count_matches(Condition.missing())
  clients = footer.clients.count_matches(Condition.at_least(Version { major: 2, minor: 0 }))
  Console.print("{sizes}, {delays.at_least} missing, {clients.at_least} to {clients.at_most} new")

  is_same = json.encode(footer) == footer_json and codec.hex(bytes.encode(footer)) == footer_hex
  Console.print("written the same: {is_same}")
}

fn main() {
  show(json.decode_saved<Footer>(footer_json))
  stored = codec.from_hex(footer_hex) else panic("not hex")
  show(bytes.try_decode<Footer>(stored) else panic("its bytes were refused"))
  Console.print("{json.decode_saved<Till>(till_json).prices.present.ranges[0].low.cents} cents")
}
END

# There's nothing to confirm, and nothing new to record.
stet check
stet accept
diff -r "$package/test/recorded_footer" saved

stet run >printed
diff - printed <<'END'
all_match, 2 missing, 1 to 3 new
written the same: true
all_match, 2 missing, 1 to 3 new
written the same: true
300 cents
END
