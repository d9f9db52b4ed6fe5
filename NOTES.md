# Notes

## Open questions about the spec
None.

## Rules that must always hold
They hold after adding, merging, storing and dividing. Once I've divided a summary or a column, they're
about my divided values.

1. Every value that I added lies within a kept range. A missing value uses no range.
2. Ranges never overlap, and both ends of each are values that I really added.
3. Each range's count is exactly the number of my values in it, and a column's missing count is exactly
   the number that were missing. Together they add up to my total.
4. An answer of none, some or all is never wrong, and nor are its bounds, so a search never skips a
   batch that it needs. With several columns, that's about the rows that match the search one by one,
   whatever is missing and however the columns line up. It holds so long as I keep to README.md: I
   treat a NaN as missing and don't drop it, keep to rule 7's limit on bytes, and rebuild my summaries
   after a change of type that alters what a value reads back as, or how values compare.
5. A summary never has more ranges than I allowed. A gap is only closed when that space runs out, and
   then it's the narrowest.
6. When each column appears once, I'm only told "can't tell" if the summaries leave the answer open,
   so a search in an open gap skips the batch.
7. A summary or a column that I stored can be read by every later version, as the kind that was written
   and with the same meaning, and what's written doesn't change. A stored summary serves as a column
   with nothing missing, and a column with missing values is refused as a summary. The one limit: if a
   type's values are stored as optionals, its bytes have to be read as the kind that was written.
8. A column read from JSON has missing values only if its last entry is a bare count, with no other
   name. Every other entry has to be one that a summary would accept as a range.
9. A call that fails changes nothing.

## Other rules
- Of equally narrow gaps, one beside the value that's being added closes first, and then the lowest.
  In a merge it's the lowest, whichever summary it came from.
- A gap that measures as NaN, or as a width with a NaN inside it, counts as the widest.
- `gaps.floats` rounds, so gaps that differ by less than an F64 can show are equally narrow. The gap
  from -1e308 to 1e308 is as wide as one that ends at infinity.
- A closed gap never reopens, so the ranges depend on the order of the adds and merges.
- A merge joins ranges that overlap even if there's room, since nothing says how their counts split.
- 0.0 and -0.0 are the same value, and texts are ordered by their bytes.
- Making a condition from a NaN fails with `Unordered`. In a row that a search tests, every condition
  on a NaN is unknown, even `missing` and `present`.
- A search whose columns have different totals fails even if one part would settle it, and gives the
  larger total first.
- A search names at least one column, since only a column says how many rows a batch has.
