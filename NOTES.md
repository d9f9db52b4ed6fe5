# Notes

## Open questions about the spec
- **Does "some" rule out "all"?** We take it that it does: `:some_match` means that one value
  certainly matches and another certainly doesn't. If only one of those is known, the answer is
  `:cannot_tell`.
- **What does an empty summary answer?** Both "none" and "all" would be true. It says "none", so that
  a search skips the batch.
- **Is a combination about one value or several columns?** One value. A program with several columns
  keeps a summary for each.
- **How many is "a few"?** We take it to be up to a few thousand, but refuse no capacity. With tens
  of thousands, a million adds take a minute or so. Making that fast needs a tree of ranges and a heap
  of gaps, in place of the list that callers read.
- **Should it know that no Int lies between 200 and 201?** It doesn't. Asked whether the values of a
  range from 200 to 201 are `one_of([200, 201])`, it may say `:cannot_tell`, which costs a read. To
  do better, the caller would have to say which values are neighbors.
- **Should a stored summary notice that it's no longer true?** It has no checksum, and doesn't record
  its values' type. So a changed digit, or a record type whose fields were reordered, can give a wrong
  "none". Guarding against those is left to the program that stores it.
- **Must every later version read a stored summary?** The spec doesn't say. Rule 8 promises it.

## Rules that must always hold
1. Every value that I added lies within a kept range, also after merges.
2. Ranges never overlap, and both ends of each are values that I really added.
3. Each range's count is exactly the number of my values in it, so the counts add up to my total.
4. An answer of none, some or all is never wrong, so a search never skips a batch that it needs.
5. A summary never has more ranges than I allowed.
6. A gap is only closed when space runs out, and then it's the narrowest.
7. I'm only told "can't tell" when the ranges leave the answer open, so a search in an open gap skips
   the batch.
8. A summary that I stored can be read by every later version.

## Other rules
- Any two values are taken to have others between them. So "above 3 and below 4" may get
  `:cannot_tell`, though no Int is both.
- A merge joins ranges that overlap even if there's room, since nothing says how their counts split.
- A closed gap never reopens, so the ranges depend on the order of the adds and merges.
- Of equally narrow gaps, one beside the value that's being added closes first, and then the lowest.
  In a merge it's the lowest, whichever summary it came from.
- A gap that measures as NaN, or as a width with a NaN inside it, counts as the widest.
- `gaps.floats` rounds, so gaps that differ by less than an F64 can show are equally narrow. The gap
  from -1e308 to 1e308 is as wide as one that ends at infinity.
- Making a condition from a NaN fails with `Unordered`, and a NaN matches no condition, even a `not`.
- 0.0 and -0.0 are the same value, and texts are ordered by their bytes.
