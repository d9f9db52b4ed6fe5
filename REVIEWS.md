# Reviews

## 2027-01-08, at fb721fb
**No bug found.**

### What I tried
All of it ran in programs that had added the package.
- A million random searches of Int, float and text columns, against a row-by-row model of SQL's logic.
  The columns were built by mixed adds and merges, and stored as JSON and as bytes. The Ints were
  divided up to twice. The values had many ties and blanks, the extreme Ints, infinities, -0.0 and odd
  texts.
- Building, storing and asking with 14 more pools of values, including u64s, F32s, decimals, lists,
  records with defaults and the extreme moments. A Summary read as a Column, and the reverse, also in
  an optional field and a list.
- Merging a column into itself until it's refused, and dividing and searching 2^63 - 1 rows.
- Times for ten shapes of stream at 64 and 4,096 ranges, for a `one_of` of 100,000 texts, and for
  chains of 32,000 searches or conditions.
- Slips in a scratch copy. The prover caught those that only floats or pairs can show. It passed one
  that keeps a `Search` from ever skipping a batch with rows, which seven tests caught. README.md could
  be read as calling that skipping proved.

### For the owner to decide
README.md or NOTES.md names each of these gaps, or the kind that it belongs to. The first five give a
wrong answer with no warning.
1. **A Column's JSON reader takes a last entry whose ends it doesn't recognize for missing values.**
   `[{"min":1,"max":5,"count":3}]` reads as three missing values, so "equal to 5" is `:no_match`. So
   does `[{"low":null,"high":null,"count":3}]`. A Summary's reader refuses both. The package never
   writes either, so it takes another writer. Should an entry with unknown names be refused?
2. **A summary doesn't record its unit.** Take a column of -1 and 5000, divided by 1000. Divided again
   by mistake, it says `:no_match` for 5. It also says that for 0, which is how a program that uses `/`
   reads the -1. And a `Field` that pairs a divided column with undivided rows skips rows that
   `matches` accepts.
3. **A stored summary of a program's own record can go wrong.** Summarize the `{ day, hour }` values
   (1, 5), (2, 23) and (3, 6) in one range, store it, and swap the two fields in the type. It's
   accepted, and says `:no_match` for day 2, hour 23. With `skip hour`, a stored point of (1, 5) says
   `:no_match` for itself.
4. **A batch with a NaN has no true summary.** A program that catches `Unordered` and carries on gets
   `:all_match` for "below 2" on 1.0 and NaN, though the second row doesn't match. README.md warns
   against dropping blanks, but doesn't say what to do with such a batch.
5. **Plausible damage isn't seen.** If a stored `"high":5` becomes `"high":4`, it's accepted, and 5 is
   skipped.
6. **Adding can be slow.** A million squares in rising order took 36 s at 4,096 ranges, which is within
   the advised "few thousand". Scattered values took under a second. At 65,536 ranges, 200,000
   scattered values took 32 s.

## 2027-01-08, at 0dafd9b
**One bug found.** It gives a wrong answer with no warning, but only for one kind of value type.

### Bug: in bytes, a Summary doesn't read as a Column if its values are stored as optionals
The input is a program's own type, in which "never" sorts last and is stored as none.

```stet
data Expiry { is_never: Bool, day: Int }
Expiry is Ordered
Expiry is StandIn {
  fn stand_in(self) -> Int? { if @is_never { none } else { some(@day) } }
  fn from_stand_in(take day: Int?) -> Expiry? { Expiry { is_never: day is none, day: day else 0 } }
}

fn days(low: Expiry, high: Expiry) -> (Bool, Int) { (high.is_never, high.day - low.day) }
```

"Never" is `Expiry { is_never: true, day: 0 }`. Summarize each row's values with `days` and a capacity
of 3, write the result with `bytes.encode`, and read it with `bytes.try_decode`.

| Stored | Read as | The right answer | What it did |
|-|-|-|-|
| A Summary of never, three times (`a103d025208445e4e0e003` in hex) | `Column<Expiry>` | Never (3) and nothing missing, so "equal to never" is `:all_match` | No ranges and 3 missing. "Equal to never" is **`:no_match`**, so a search skips three matching rows |
| A Column of three missing values | `Summary<Expiry>` | Refused | Never (3). "Equal to never" is **`:all_match`**, though no row matches |
| A Summary of days 5 and 9, or of day 5 and never | `Column<Expiry>` | The same ranges, and nothing missing | Refused |

README.md says that values "can be of any type that has `<`", that "a stored Summary reads as a Column
with nothing missing", and that "a column with missing values is refused if it's read as a Summary".
It also breaks rules 4 and 8 of NOTES.md. The warning about a program's own types doesn't apply, since
an Expiry reads back whole and in the same order.

How far it goes:
- The first row also happens when a record's field is changed from a Summary to a Column.
- All three rows are right in JSON, and in both formats when they're read as the type that was written.
- A program with a saved/ folder gets no wrong answer from that change of a field, but can't make it.
  `stet check` says that `Entry.low` may be misread, and `stet accept` refuses the three confirmations
  that README.md gives.

### What else I tried
All of it gave the right answers, in programs that had added the package.
- 20,000 random columns of each of 21 types, which were built, merged, stored and asked. They included
  Bools, Chars, durations, UUIDs, arrays, lists of signed bytes or with -0.0, Box, Frozen and a record
  with no fields. Also Timestamps, and types stored as raw JSON, as a case or by a writer of their own.
- A value type that gains a version and an `upgrade`, in a saved record's Summary and Column.
- Three million adds and merges of divided columns on a `ColumnSummarizer`, against a separate model of
  which gaps close and how ties are settled.
- A released program under `must only panic explicitly`, in which 400 tasks shared one `Search`, and
  merged into one shared summarizer. `stet release` of the package passes too, and the demo runs.
- Storing, dividing and merging a million ranges, with a capacity of 2^63 - 1. A balanced search of
  262,144 conditions, and times for URLs, time stamps and counters as texts.

I didn't try a JavaScript or Wasm build, or formats other than JSON and bytes.

### For the owner to decide
These add to gaps 3 and 6 of the last review.
1. **Widening a value's type can also make a stored summary wrong.** A `Summary<F32>` of 0.1, read from
   JSON as a `Summary<F64>`, says `:no_match` for that F32 widened to an F64. A `Summary<Decimal(2)>` of
   1.50, read from bytes as a `Summary<Decimal(3)>`, holds 0.150. README.md only warns of skipped and
   reordered fields.
2. **A merge costs as much as the summary that it goes into, however little it adds.** At 4,096 ranges,
   20,000 merges of eight text ranges took 9 s, and 20,000 of a column with only blanks took 5 s. So a
   million small batches would take minutes. At 64 ranges, both took under half a second.
3. **Texts are slow to add at a large capacity, even in ordinary shapes.** At 4,096 ranges, 100 batches
   of 10,000 scattered URLs took 17 s, and a million URLs in falling order took 12 s. At 64 ranges, each
   took under 0.3 s. README.md only gives times for Ints.
