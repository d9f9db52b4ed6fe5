# Reviews

## 2027-01-08, at fb721fb
**No bug found.**

### What I tried
All of it ran in programs that had added the package.
- A million random searches of Int, float and text columns, against a row-by-row model of SQL's logic.
  The columns were built by mixed adds and merges, and stored as JSON and as bytes. The Ints were
  divided up to twice. The values had many ties and blanks, the extreme Ints, infinities, -0.0 and odd
  texts.
- Building, storing and asking with 14 more pools of values, including u64s, F32s, decimals, lists,
  records with defaults and the extreme moments. A Summary read as a Column, and the reverse, also in
  an optional field and a list.
- Merging a column into itself until it's refused, and dividing and searching 2^63 - 1 rows.
- Times for ten shapes of stream at 64 and 4,096 ranges, for a `one_of` of 100,000 texts, and for
  chains of 32,000 searches or conditions.
- Slips in a scratch copy. The prover caught those that only floats or pairs can show. It passed one
  that keeps a `Search` from ever skipping a batch with rows, which seven tests caught. README.md could
  be read as calling that skipping proved.

### For the owner to decide
README.md or NOTES.md names each of these gaps, or the kind that it belongs to. The first five give a
wrong answer with no warning.
1. **A Column's JSON reader takes a last entry whose ends it doesn't recognize for missing values.**
   `[{"min":1,"max":5,"count":3}]` reads as three missing values, so "equal to 5" is `:no_match`. So
   does `[{"low":null,"high":null,"count":3}]`. A Summary's reader refuses both. The package never
   writes either, so it takes another writer. Should an entry with unknown names be refused?
2. **A summary doesn't record its unit.** Take a column of -1 and 5000, divided by 1000. Divided again
   by mistake, it says `:no_match` for 5. It also says that for 0, which is how a program that uses `/`
   reads the -1. And a `Field` that pairs a divided column with undivided rows skips rows that
   `matches` accepts.
3. **A stored summary of a program's own record can go wrong.** Summarize the `{ day, hour }` values
   (1, 5), (2, 23) and (3, 6) in one range, store it, and swap the two fields in the type. It's
   accepted, and says `:no_match` for day 2, hour 23. With `skip hour`, a stored point of (1, 5) says
   `:no_match` for itself.
4. **A batch with a NaN has no true summary.** A program that catches `Unordered` and carries on gets
   `:all_match` for "below 2" on 1.0 and NaN, though the second row doesn't match. README.md warns
   against dropping blanks, but doesn't say what to do with such a batch.
5. **Plausible damage isn't seen.** If a stored `"high":5` becomes `"high":4`, it's accepted, and 5 is
   skipped.
6. **Adding can be slow.** A million squares in rising order took 36 s at 4,096 ranges, which is within
   the advised "few thousand". Scattered values took under a second. At 65,536 ranges, 200,000
   scattered values took 32 s.
