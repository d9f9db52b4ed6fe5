# Upgrading
This page is for a program that has already [stored](README.md#storing) summaries or columns. Its example
runs as [those in the README](README.md#getting-started) do.

## Changing a value type
**When you change a value type, rebuild its summaries and columns from their rows, unless every stored
value reads back as exactly the value that its row now has, and all values compare as they did.** A
summary doesn't record its type, so otherwise it may be accepted, and then skip a batch that matches.
`stet check` allows some of these changes. If you aren't sure, rebuild.

| Change | Rebuild? |
|-|-|
| F32 to F64 | Yes. In JSON, 0.1 reads back as an F64's 0.1, which isn't the F32 widened. |
| A Decimal's places | Yes. In bytes, 1.50 reads back with three places as 0.150. |
| Reordering a record's fields | Yes. The values read back, but sort differently. |
| A different unit | Yes, or [divide](README.md#a-coarser-unit) them if they're Ints. |
| A u32 to an Int | No. Each number reads back as it was, and in the same order. |

## From a stored summary to a column
A stored Summary reads as a Column with nothing missing, by itself or in a record of yours, so you can
change a field's type and keep your data. A column with missing values is refused if it's read as a
Summary. Both of those hold in JSON for every type, and in bytes with one exception.

**If a type's values are stored as optionals, its bytes have to be read as the kind that was written,
summary or column.** That's a type whose stand-in is an optional, such as an expiry whose "never" is
stored as none. A summary of three "never"s has the same bytes as a column of three missing values, so
reading one as the other gives wrong answers with no warning.

For such a type, read each old summary as a Summary, and pass it to `Column.of`. Keep track of which
kind each one is. In a record, a version does both:

```stet
import bytes { Bytes }
import local/covering { Column, Condition, Range, Summary }

data Expiry { is_never: Bool, day: Int }
Expiry is Ordered
Expiry is StandIn {
  fn stand_in(self) -> Int? {
    if @is_never { none } else { some(@day) }
  }

  fn from_stand_in(take day: Int?) -> Expiry? { Expiry { is_never: day is none, day: day else 0 } }
}

data FooterV1 is Bytes { expiries: Summary<Expiry> }  // This is the record as you used to write it.

data Footer { expiries: Column<Expiry> }
Footer is Bytes {
  is_saved = true  // This writes the version. It goes on the outermost type that you save.
  version = 2
  fn upgrade(take old: FooterV1) -> Footer { Footer { expiries: Column.of(old.expiries) } }
}

test "an old summary of three nevers" {
  no_end = Expiry { is_never: true, day: 0 }
  summary = Summary.of_ranges([Range { low: no_end, high: no_end, count: 3 }]) else panic("refused")

  // If it was stored by itself,
  stored = bytes.encode(summary)
  column = Column.of(bytes.try_decode<Summary<Expiry>>(stored) else panic("refused"))
  expect column.missing == 0 and column.ask(Condition.equal_to(no_end)) == :all_match

  // or in a record.
  old_footer = bytes.encode(FooterV1 { expiries: summary })
  expect bytes.try_decode<Footer>(old_footer) == Footer { expiries: column }
}
```

If your program has a saved/ folder, `stet check` asks you to confirm either change with `stet accept`.
Where you may just change a field's type, its `Summary=Column`, `Range=Entry` and `Column:same` are all
true. For a value type that you declared, it may also ask for `Entry:same`, or for your record's own, as
in `Footer:same`. Those are true too, after either change. But if it says that your record may be saved
where versions aren't written, don't confirm that. Add `is_saved = true` to the type that holds it.

## If the code that reads a column has changed
An early version took an entry such as `{"min":1,"max":5,"count":3}` for missing values, and didn't refuse
it. If your saved/ folder recorded columns with that version, `stet check` may say that the code that reads
them has changed. Everything that the package wrote still reads as it did, and is written the same way. So
run the command that it prints, with `Entry:same` only if it asks for that too:

```sh
from=from_deps/local_covering/src
stet accept src/main.stet $from/columns.Column:same $from/columns.Entry:same
```

A program that has only saved summaries has nothing to confirm.
