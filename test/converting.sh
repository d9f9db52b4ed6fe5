#!/bin/sh
# A program whose values are stored as optionals turns its saved summaries into columns, as
# UPGRADING.md says. One build writes a footer, and the next has to read it.
. test/common/importer.sh

cat >src/expiries.stet <<'END'
pub data Expiry { is_never: Bool, day: Int }
Expiry is Ordered
pub Expiry is StandIn {
  fn stand_in(self) -> Int? { if @is_never { none } else { some(@day) } }
  fn from_stand_in(take day: Int?) -> Expiry? { Expiry { is_never: day is none, day: day else 0 } }
}

pub const no_end = Expiry { is_never: true, day: 0 }
END

cat >src/main.stet <<'END'
import bytes { Bytes }
import codec
import local/covering { Range, Summary }
import ./expiries { Expiry, no_end }

data Footer is Bytes { expiries: Summary<Expiry> }

fn main() {
  nevers = Range { low: no_end, high: no_end, count: 3 }
  summary = Summary.of_ranges([nevers]) else panic("not a summary")
  stored = bytes.encode(Footer { expiries: summary })
  if bytes.try_decode<Footer>(stored) is some(_) { Console.print(codec.hex(stored)) }
}
END

stet accept
old_footer=$(stet run)

cat >src/main.stet <<END
import bytes { Bytes }
import codec
import local/covering { Column, Condition, Summary }
import ./expiries { Expiry, no_end }

data FooterV1 is Bytes { expiries: Summary<Expiry> }
data Footer { expiries: Column<Expiry> }
Footer is Bytes {
  is_saved = true
  version = 2
  fn upgrade(take old: FooterV1) -> Footer { Footer { expiries: Column.of(old.expiries) } }
}

fn show(stored: [u8]) -> Footer {
  footer = bytes.try_decode<Footer>(stored) else panic("its bytes were refused")
  answer = footer.expiries.ask(Condition.equal_to(no_end))
  Console.print("{footer.expiries.missing} missing, {answer}")
  footer
}

fn main() {
  upgraded = show(codec.from_hex("$old_footer") else panic("not hex"))
  _ = show(bytes.encode(upgraded))

  // This column has the same bytes as the old summary, so only the version tells them apart.
  blanks = Column<Expiry>.of_ranges([], 3) else panic("not a column")
  _ = show(bytes.encode(Footer { expiries: blanks }))
}
END

stet accept src/main.stet src/main.Footer:same
stet run >printed
diff - printed <<'END'
0 missing, all_match
0 missing, all_match
3 missing, no_match
END
