# Notes

## Open questions about the spec
None.

## Rules that must always hold
1. Every value that I added lies within a kept range, also after merges. A missing value uses no
   range.
2. Ranges never overlap, and both ends of each are values that I really added.
3. Each range's count is exactly the number of my values in it. Those counts and a column's missing
   count add up exactly to my total, also after merging and storing.
4. An answer of none, some or all is never wrong, and nor are its bounds, so a search never skips a
   batch that it needs. With several columns, that's about the rows that match the search one by one,
   whatever is missing and however the columns line up. It holds so long as I keep to README.md: I
   treat a NaN as missing and don't drop it, keep to rule 8's limit on bytes, and rebuild my summaries
   after a change of type that alters what a value reads back as, or how values compare.
5. A summary never has more ranges than I allowed.
6. A gap is only closed when space runs out, and then it's the narrowest.
7. When each column appears once, I'm only told "can't tell" if the summaries leave the answer open,
   so a search in an open gap skips the batch.
8. A summary or a column that I stored can be read by every later version, as the kind that was written
   and with the same meaning, and what's written doesn't change. A stored summary serves as a column
   with nothing missing, and a column with missing values is refused as a summary. The one limit: if a
   type's values are stored as optionals, its bytes have to be read as the kind that was written.
9. A call that fails changes nothing.
10. Dividing a summary or a column changes neither its total nor its missing count. The rules above
    then hold of my divided values, so a search never skips a row whose divided value matches.
11. A column read from JSON has missing values only if its last entry is a bare count, with no other
    name. Every other entry has to be one that a summary would accept as a range.

## Other rules
- "Some" rules out "all": one row certainly matches, and another is certainly false or unknown.
- An empty summary, or a batch of no rows, answers "none", though "all" would be true too.
- Any two values, even whole numbers, are taken to have others between them. So "above 3 and below 4"
  may get `:cannot_tell`, though no Int is both.
- Checksums, type tags and units are the storing program's job.
- A merge joins ranges that overlap even if there's room, since nothing says how their counts split.
- Dividing joins ranges that come to share an end, for the same reason: by 1000, 1200 to 4800 and 4900
  to 7000 become 1 to 7. Ranges that only become neighbors, such as 1 to 4 and 5 to 7, stay apart.
- Only Ints can be divided, and they round down, also below zero. A divisor under 1 is refused, even
  if there's nothing to divide.
- A closed gap never reopens, so the ranges depend on the order of the adds and merges.
- Of equally narrow gaps, one beside the value that's being added closes first, and then the lowest.
  In a merge it's the lowest, whichever summary it came from.
- A gap that measures as NaN, or as a width with a NaN inside it, counts as the widest.
- `gaps.floats` rounds, so gaps that differ by less than an F64 can show are equally narrow. The gap
  from -1e308 to 1e308 is as wide as one that ends at infinity.
- Making a condition from a NaN fails with `Unordered`, and a NaN matches no condition, even a `not`.
  It's neither missing nor present. In a row that a search tests, every condition on it is unknown.
- 0.0 and -0.0 are the same value, and texts are ordered by their bytes.
- Missing values count toward a column's total and its limit. Adding a negative number of them is
  refused, and adding 0 changes nothing.
- Conditions and searches follow SQL, and only true is a match. On a missing value every comparison
  is unknown, even a backward `between`. `anything` and `all_of([])` are true, and `nothing`,
  `one_of([])` and `any_of([])` are false.
- A search whose columns have different totals fails, even if one part would settle it. It gives two
  totals that differ, with the larger first.
- A search names at least one column, since only a column says how many rows a batch has.
