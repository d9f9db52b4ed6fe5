#!/bin/sh
# A program that was written before columns existed has to build unchanged with this version.
#
# test/recorded is that program's saved/ folder, as `stet accept` wrote it then. It has a copy of the
# code that reads a Summary, and the program's build stops if that code changes. Don't record it again.
. test/common/importer.sh
cp -R "$package/test/recorded" saved

cat >src/main.stet <<'END'
import bytes { Bytes }
import json { Json }
import local/covering { Condition, Summary }

data Footer { name: Text, delays: Summary<Int> }
Footer is Bytes
Footer is Json { is_saved = true }

fn main() {
  stored = json.decode<Footer>(`{"name":"Mon","delays":[{"low":1,"high":5,"count":3}]}`)
  footer = bytes.try_decode<Footer>(bytes.encode(stored)) else panic("its bytes were refused")
  Summary { ranges, count } = footer.delays
  Console.print("{ranges.size} of {count}, {footer.delays.ask(Condition.below(9))}")
}
END

stet run >printed
diff - printed <<'END'
1 of 3, all_match
END

# It then turns its summary into a column, and searches rows that borrow their texts.
cat >src/main.stet <<'END'
must only panic explicitly

import bytes { Bytes }
import json { Json }
import local/covering { Column, ColumnSummarizer, Condition, Field }
import local/covering/gaps

data Footer { name: Text, delays: Column<Int> }
Footer is Bytes
Footer is Json { is_saved = true }

data Batch { footer: Footer, regions: Column<Text> }
data Line { region: Str, delay: Int? }

fn delays_in(batch: Batch) -> Column<Int> { batch.footer.delays }
fn delay_of(line: Line) -> Int? { line.delay }

fn regions_in(batch: Batch) -> Column<Text> { batch.regions }
fn region_of(line: Line) -> Text? { line.region }

fn main() {
  stored = json.decode<Footer>(`{"name":"Mon","delays":[{"low":1,"high":5,"count":3}]}`)
  footer = bytes.try_decode<Footer>(bytes.encode(stored)) else panic("its bytes were refused")
  var regions = ColumnSummarizer.new(2, gaps.texts)
  regions.add_missing(footer.delays.count)

  slow = Field(delays_in, delay_of).matching(Condition.above(9))
  search = slow.or(Field(regions_in, region_of).matching(Condition.present()))
  answer = search.ask(Batch { footer, regions: regions.column() })
  Console.print("{answer}, {search.matches(Line { region: "eu", delay: none })}")
}
END

from=from_deps/local_covering/src
stet accept src/main.stet $from/summaries.Summary=$from/columns.Column \
  $from/ranges.Range=$from/columns.Entry $from/columns.Column:same
stet prove --time-limit 30

stet run >printed
diff - printed <<'END'
no_match, true
END
