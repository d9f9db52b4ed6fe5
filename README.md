# covering
This Stet package summarizes a batch of ordered values as a few ranges, so that a search can safely skip
the batches that have no match. It's for programs that keep data in batches, such as stores and logs.

A batch's minimum and maximum say little once one stray value stretches them. A summary keeps points
and ranges with their counts instead, and closes the narrowest gap whenever it runs out of space. Asked
about a condition, it says that none, some or all of the values match, or that it can't tell. For Ints,
floats, moments and texts, those answers are [proved](#whats-proved) never to be wrong.

## Getting started
You summarize each batch once, and ask its summary before you read it. To try that, make a program with
`stet new trial tool empty`. In its folder, run `stet add DIR local/covering`, where DIR is this package's
folder. Then save this as src/example.stet, and run `stet test src/example.stet`.

```stet
import local/covering { Condition, Summarizer }
import local/covering/gaps

test "a batch with a stray value" {
  var summarizer = Summarizer.new(3, gaps.ints)  // It keeps at most three ranges.
  summarizer.add_all([10, 9000, 12, 50, 11, 53, 14])
  summary = summarizer.summary  // They're 10 to 14, 50 to 53, and 9000.

  expect summary.ask(Condition.between(100, 8000)) == :no_match  // So skip the batch.
  expect summary.ask(Condition.equal_to(9000)) == :some_match
  expect summary.ask(Condition.below(60).or(Condition.above(8000))) == :all_match
  expect summary.ask(Condition.equal_to(13)) == :cannot_tell
}
```

The test passes, and the other examples run in the same way. For a whole program, see demo/, which is a
tiny log store. Run `stet run demo/main.stet` in this package's folder.

## Summarizing
| Call | What it does |
|-|-|
| `Summarizer.new(capacity, measure)` | Starts a summary of at most `capacity` ranges. A point counts as one. [Start with 64](#speed). A capacity under 1 panics. |
| `add(value)`, `add_all(values)` | Adds values, in any order. |
| `merge(summary)` | Adds what another summary stands for. Merge into a new summarizer to shrink a summary, or to carry on with a saved one. |
| `summary` | Holds the `Summary` so far. It has `ranges`, each with a `low`, a `high` and a `count`, and a total `count`. |

The values can be of any type that has `<`. The measure is a named function that takes a lower and a
higher value, and returns the width of their gap as any type that has `<`. The module `gaps` has
`ints`, `floats`, `moments` and `texts`, or you can write your own. A poor measure makes for fewer
skips, but never for a wrong answer.

Adding a NaN fails with `Unordered`, and a total over 2^63 - 1 fails with `TooManyValues`. A call that
fails changes nothing. **Don't drop the NaN and carry on,** but [treat it as missing](#a-batch-with-a-nan).

## Asking
Make a `Condition` with `equal_to`, `one_of`, `between` (which includes both ends), `below`, `at_most`,
`above`, `at_least`, `missing`, `present`, `anything` or `nothing`. Combine them with `a.and(b)`,
`a.or(b)`, `a.not()`, `Condition.all_of` and `Condition.any_of`. The last two are much faster for long
lists. In the batches that you do read, `condition.matches(value)` tests one value.

| `summary.ask(condition)` | Means |
|-|-|
| `:no_match` | No value matches, or the batch is empty. This is the only answer that lets a search skip the batch. |
| `:some_match` | At least one value matches, and at least one doesn't. |
| `:all_match` | Every value matches. |
| `:cannot_tell` | The ranges don't show which of those is true. |

`summary.count_matches(condition)` says how many values can match, as `at_least` and `at_most`.

## Missing values
If some of a batch's values are blank, don't drop them, or "all" won't be true of its rows. Use a
`ColumnSummarizer`, which makes a `Column`: a summary of the values that are present, and an exact
count of those that aren't.

```stet
import local/covering { ColumnSummarizer, Condition }
import local/covering/gaps

test "a batch with blanks" {
  var summarizer = ColumnSummarizer.new(2, gaps.ints)
  summarizer.add_all([10, 12, none, 14, 900])
  summarizer.add_missing(1)
  delays = summarizer.column()
  expect delays.missing == 2 and delays.count == 6

  quick = Condition.below(1000)
  expect delays.ask(quick) == :some_match
  expect delays.ask(quick.not()) == :no_match  // A missing value matches neither.
  expect delays.ask(quick.or(Condition.missing())) == :all_match
}
```

| Call | What it does |
|-|-|
| `ColumnSummarizer.new(capacity, measure)` | Starts a column. Missing values use none of its ranges. |
| `add(value)`, `add_all(values)` | Adds optional values, where none is a missing one. A NaN still fails, so [pass none for it](#a-batch-with-a-nan). |
| `add_missing(count)` | Adds any number at once, as for a column that an old batch never had. Adding 0 changes nothing, and a negative number fails with `NegativeCount`. |
| `merge(column)` | Adds what another column stands for. |
| `column()` | Returns a copy of the `Column` so far. It has a Summary called `present`, a count called `missing`, and a total `count`. The limit of 2^63 - 1 is on that total. |
| `column.ask(condition)`, `column.count_matches(condition)` | Answers as a summary does, but about all of the rows. |
| `condition.matches_optional(value)` | Tests one value that may be missing. |
| `Column.of(summary)` | Makes a column with nothing missing. |

Conditions follow SQL, and only true is a match. So `:some_match` means that one row certainly matches,
and another is certainly false or unknown.
- On a missing value, `missing`, `anything` and `all_of([])` are true. `present`, `nothing`,
  `one_of([])` and `any_of([])` are false. Every comparison is unknown, even a backward `between`.
- "Not" unknown is unknown. False "and" unknown is false, true "or" unknown is true, and otherwise
  unknown stays unknown.

## Several columns
A `Field` says where one column is in your batches, and where its value is in your rows.
`field.matching(condition)` makes a `Search`, and searches combine with `a.and(b)`, `a.or(b)` and
`a.not()`, to any depth and with the same logic. Their columns can differ in type and capacity.

```stet
import local/covering { Column, ColumnSummarizer, Condition, Field, MatchCount }
import local/covering/gaps

data Request { region: Text, delay: Int? }
data Batch { regions: Column<Text>, delays: Column<Int> }

fn regions_in(batch: Batch) -> Column<Text> { batch.regions }
fn region_of(request: Request) -> Text? { request.region }

fn delays_in(batch: Batch) -> Column<Int> { batch.delays }
fn delay_of(request: Request) -> Int? { request.delay }

test "slow requests in Europe" {
  requests = [
    Request { region: "eu", delay: 2500 },
    Request { region: "us", delay: 1800 },
    Request { region: "eu", delay: 4000 },
    Request { region: "eu", delay: none },
  ]

  var regions = ColumnSummarizer.new(2, gaps.texts), delays = ColumnSummarizer.new(3, gaps.ints)
  for request in requests {
    regions.add(request.region)
    delays.add(request.delay)
  }

  batch = Batch { regions: regions.column(), delays: delays.column() }

  // Write the search once.
  (region, delay) = (Field(regions_in, region_of), Field(delays_in, delay_of))
  in_europe = region.matching(Condition<Text>.equal_to("eu"))
  search = in_europe.and(delay.matching(Condition.below(1000)).not())

  // Ask it about each batch, and test the rows of those that you read.
  expect search.ask(batch) == :some_match
  expect search.count_matches(batch) == MatchCount { at_least: 2, at_most: 3 }
  expect requests.count(request => search.matches(request)) == 2
}
```

Nothing records which values share a row, so an answer holds however the columns line up. If their
totals differ, they can't be from one batch, so `ask` and `count_matches` fail with `TotalsDiffer`,
which has two of the totals. A batch of no rows answers `:no_match`.

**For the tightest bounds, use each field once,** and combine its conditions before you call `matching`.
Write `delay.matching(a.and(b))`, and not `delay.matching(a).and(delay.matching(b))`. The second is never
wrong, but it's judged as if it had two unrelated columns, so it can get `:cannot_tell` where the first
wouldn't. If a field is in several branches, factor it out where you can: "(a and b) or (a and c)" is
"a and (b or c)".

A field's two functions have to be named ones, and have to be about the same column. To choose a column
at run time, store an argument with them, as in `Field(column_named(_, name), value_named(_, name))`. If
a batch holds a Summary, return `Column.of` it.

## A batch with a NaN
Adding a NaN fails, and you mustn't drop it. A summary of 1.0 alone says that all of its values are
below 2, which isn't true of a batch of 1.0 and NaN. Treat each NaN as missing, both when you summarize
a batch and when you test its rows. Use one function for both, so that they agree.

```stet
import local/covering { Column, ColumnSummarizer, Condition, Field, MatchCount }
import local/covering/gaps

data Row { reading: F64 }
data Batch { readings: Column<F64> }

fn readings_in(batch: Batch) -> Column<F64> { batch.readings }

fn reading_of(row: Row) -> F64? {
  if row.reading.is_nan() { none } else { row.reading }
}

test "a batch with a NaN" {
  rows = [Row { reading: 1.0 }, Row { reading: 0.0 / 0.0 }]
  var summarizer = ColumnSummarizer.new(8, gaps.floats)
  summarizer.add_all(rows.map(reading_of))
  batch = Batch { readings: summarizer.column() }
  expect batch.readings.count == 2

  reading = Field(readings_in, reading_of)
  low = reading.matching(Condition.below(2.0))
  expect low.ask(batch) == :some_match
  expect low.count_matches(batch) == MatchCount { at_least: 1, at_most: 1 }
  expect rows.map(row => low.matches(row)) == [true, false]

  blank = reading.matching(Condition.missing())
  expect blank.ask(batch) == :some_match
  expect blank.count_matches(batch) == MatchCount { at_least: 1, at_most: 1 }
  expect rows.map(row => blank.matches(row)) == [false, true]

  expect low.not().ask(batch) == :no_match  // The NaN matches neither.
}
```

Without a search, test a row with `condition.matches_optional(reading_of(row))`. Do the same for a value
that has a NaN inside it, such as a pair. Those are the values for which `value != value`.

## Storing
A Summary or a Column can be written as JSON or bytes, by itself or in a record of yours. Once it's read
back, it can be asked or merged like any other.

```stet
import json
import local/covering { Summarizer, Summary }
import local/covering/gaps

test "a stored summary is merged into another" {
  var batch = Summarizer.new(3, gaps.ints)
  batch.add_all([10, 9000, 12, 50, 11, 53, 14])
  stored = json.encode(batch.summary)

  var whole_file = Summarizer.new(2, gaps.ints)
  whole_file.add(70)
  whole_file.merge(json.decode<Summary<Int>>(stored))
  expect whole_file.summary.ranges.map(range => range.count) == [7, 1]
}
```

For a format of your own, save a summary's `ranges`, and pass them to `Summary.of_ranges`. For a column,
save its `present.ranges` and its `missing`, and pass both to `Column.of_ranges`.

- Ranges that no summary could have are refused in every format. Damage that leaves them plausible can't
  be seen, so use a checksum if you need one.
- In JSON, a column is its ranges, and then an entry such as `{"count":2}` if any values are missing. Only
  a last entry that has a count and no other name stands for missing values. Every other entry has to be
  one that a Summary would accept as a range, so `[{"min":1,"max":5,"count":3}]` is refused.
- A stored Summary reads as a Column with nothing missing, and a column with missing values is refused as
  a Summary. There's one exception. **If a type's values are stored as optionals, its bytes have to be read
  as the kind that was written, summary or column,** or you may get wrong answers with no warning.
- A stored summary is only true if its values read back whole, and in the same order. So don't `skip` a
  field of your value type, or give it a stand-in that loses anything.
- A summary doesn't record its type. **When you change a value type, rebuild its summaries and columns from
  their rows, unless every stored value reads back as exactly the value that its row now has, and all
  values compare as they did.**

[UPGRADING.md](UPGRADING.md) says which changes of type call for a rebuild, how to turn stored summaries
into columns, and what to confirm if `stet check` says that a column's reader has changed.

## A coarser unit
If a column of Ints moves to a coarser unit, such as milliseconds to seconds, you can convert its old
summaries without reading their batches. `divide_summary(summary, divisor)` and
`divide_column(column, divisor)` return a new one that stands for the divided values. It can be asked,
searched, merged and stored like any other, and the original is unchanged.

**Your program has to round its own values the same way: down, also below zero.** So write
`value.floor_div(divisor)`, and not `value / divisor`, which rounds toward zero. With a divisor of 1000,
1999 becomes 1, and -1 becomes -1. If you read that -1 as 0, a search for 0 could skip its batch.

```stet
import local/covering { ColumnSummarizer, Condition, NonPositiveDivisor, divide_column }
import local/covering/gaps

test "milliseconds to seconds" {
  stored: List<Int?> = [-1, 1200, 4800, none, 61_000]
  var summarizer = ColumnSummarizer.new(3, gaps.ints)
  summarizer.add_all(stored)
  millis = summarizer.column()

  seconds = divide_column(millis, 1000)  // Its ranges are -1 to 1, 4, and 61.
  expect seconds.missing == 1 and seconds.count == 5
  expect seconds.ask(Condition.between(10, 60)) == :no_match

  // In a batch that you do read, round each value down.
  early = Condition.below(0)
  expect seconds.ask(early) == :some_match
  expect stored.count(value => early.matches_optional(value?.floor_div(1000))) == 1

  expect divide_column(millis, 0) fails NonPositiveDivisor {}
}
```

- The total stays the same, and missing values stay missing.
- Ranges that come to share an end are joined, so there may be fewer. Divided by 1000, 1200 to 4800 and
  4900 to 7000 become 1 to 7. Ranges that only become neighbors, such as 1 to 4 and 5 to 7, stay apart.
- A divisor of 0 or less fails with `NonPositiveDivisor`, even if the summary is empty.
- A summary doesn't record its unit. Keep track of which ones you've converted, so that you don't
  divide one twice, or merge two that are in different units.

## Speed
**Start with a capacity of 64.** Raise it only if that skips more of your batches, and time your own data
when you do. No capacity is refused for being large, but adding and merging both get slower with it.

bench/main.stet gave about these times, on streams of two million Ints.

| Each call | 16 ranges | 64 ranges | 1,024 ranges |
|-|-|-|-|
| `add`, scattered values | 10 ns | 10 ns | 60 ns |
| `add`, rising values | 40 ns | 40 ns | 50 ns |
| `add`, falling values | 50 ns | 90 ns | 750 ns |
| `add` at its worst, when it measures every gap | 150 ns | 600 ns | 8 µs |
| `ask` about a value | 60 ns | 300 ns | 4 µs |
| `merge` into half the space | 300 ns | 1.5 µs | 60 µs |
| A column's `add`, scattered values | 15 ns | 20 ns | 60 ns |
| `ask` of a search of two columns | 160 ns | 500 ns | 6 µs |

That search tests a row in about 15 ns. Asking copies a column for each condition on it, which costs
more if its values are texts.

It gave these totals for texts, which were scattered URLs, and for small merges into a full column.

| Ranges | 16 | 64 | 256 | 1,024 | 4,096 |
|-|-|-|-|-|-|
| Summarizing 100 batches of 10,000 URLs | 0.05 s | 0.07 s | 0.16 s | 1.0 s | 6.6 s |
| Merging in 20,000 columns of eight URLs | 0.03 s | 0.07 s | 0.22 s | 0.9 s | 4.8 s |
| Merging in 20,000 columns of eight Ints | 0.004 s | 0.01 s | 0.03 s | 0.24 s | 2.0 s |

**A merge's cost depends on the number of ranges in both summaries,** and not on how many values they
stand for. It copies and sorts all of them, so merging into a full summary costs about the same however
little it adds, even a column with only missing values. Texts cost more to copy and compare than Ints.

An `add` that closes a gap may go through every range too, and scattered values close gaps more often in a
short batch than in a long stream. With 1,024 ranges, batches of 10,000 scattered Ints took 1.4 µs a value.
With 65,536, one batch of a million took over a minute.

## What's proved
The proofs cover five types of value: Ints, floats, moments, texts, and pairs of an Int and a float.
They also hold with a measure of your own, if it returns the same type as the one in `gaps`. For pairs,
that type is `(i128, F64)`.

These are proved of one summary or column:
- After any adds and merges, every value that's present lies within a range. Ranges never overlap,
  their ends are values that were added, and there are never more than the capacity.
- Each range's count, the missing count and the total are exact.
- An answer of none, some or all is never wrong, and the real number of matches is within the bounds
  of `count_matches`.
- Those bounds are as tight as the ranges allow, and the answer is only `:cannot_tell` when they leave
  it open. So asking about a value or a range that lies in an open gap always gets `:no_match`. Any two
  values are taken to have others between them, so "above 3 and below 4" may get `:cannot_tell` for Ints.
- A `Summarizer` only closes as many gaps as it must, and those are the narrowest by your measure, with
  ties settled as NOTES.md says. `add_all` chooses again after each value, and a merge also joins the
  ranges that overlap.
- Adding and merging only fail for a NaN, too many values or a negative number of missing ones, and
  then change nothing.
- With the measures in `gaps`, no series of adds, merges and questions can panic or hang.
- `of_ranges` accepts just the ranges that rise without overlapping, whose counts fit their ends, and
  whose total fits in an Int. A column's total includes its missing count, which can't be negative.
- What's saved as bytes reads back as it was. A summary's JSON holds exactly its ranges, but reading
  JSON back is only tested.

These are proved of a `Condition`:
- Each one, and each combination, matches just the values that its name says, and follows SQL on a
  missing value. A NaN matches none of them, not even `anything`.
- Making or combining them can't panic or hang.

These are proved of a `Search`:
- It matches a row just when SQL's logic makes it true.
- If each field's column is a true summary of that field in the rows, its answer and bounds are never
  wrong, so it never skips a batch that has a match. That holds at any depth, however often a column
  appears, and however the columns line up.
- It only says `:cannot_tell` when its bounds leave the answer open. That those bounds are tight, and so
  that it skips the batches that it could, is only tested.
- It fails just when its columns' totals differ, and combining bounds can't overflow.

These are proved of dividing, which is only for Ints:
- It changes neither the total nor the missing count.
- If a summary or a column is true of some values, the result is true of those values divided and
  rounded down. So a batch is never skipped if one of its divided values matches.
- It only joins the ranges that overlap once they're divided, and never makes more ranges. A divisor
  of 1 gives an equal summary.
- It fails just when the divisor is 0 or less, and can't panic or hang.

The proofs have these limits:
- They don't cover other types, such as your own records, and your build doesn't prove them again for
  yours.
- They don't cover a measure or a field's function of yours that panics or hangs. After a measure
  panics, drop the summarizer.
- A search is proved for one sample type of batch and of row, with any functions in its fields, and
  for batches of up to 2^48 rows.
- They don't cover running out of memory, or out of stack in `one_of`, `any_of` and `all_of`, which
  recurse once for each halving of their list.
- They rely on what Stet's library says of itself, such as that its sort is stable.

These are only tested:
- A search's bounds are as tight as the summaries allow when each column appears once. The test
  generates three columns of up to five rows, and tries every way that they could line up.
- A whole search doesn't panic, even 100,000 levels deep, and `TotalsDiffer` gives two totals that differ.
- A search is right about a batch whose NaNs are treated as missing, as shown above.
- A `ColumnSummarizer` closes the gaps that a summary of its present values would.
- JSON reads back into a Summary or a Column, by passing its ranges to `of_ranges`. A column only has
  missing values if its last entry is a bare count, and its other entries are read as a summary's are.
- A stored Summary reads as a Column, apart from the bytes of values that are stored as optionals. Those
  read back as the kind that was written, and convert as UPGRADING.md shows.
- Neither format changes, and a copy that's cut short or has a wrong byte is refused or still makes a
  working summary. There are fixed samples for Ints, floats, moments and texts, and for a column of Ints.
- A program that has recorded its saved summaries and columns still builds. If it recorded columns with
  their old JSON reader, it first has to confirm the change.
- The changes of value type in UPGRADING.md do what it says, apart from a change of unit.
- The ready-made measures give sensible widths, and a measure is only called with a lower and a higher
  value.
- Other types work. There are generated searches of records, byte keys, i128s and dates, and a fixed
  example each of another program's records, distinct types, decimals and tuples.

`stet add` reports guards that could panic. They're checks at run time of some indexes and sums, and of
the order of a condition's bounds. For the five types above, the guards in summaries, columns and
conditions are proved never to fail. Your build can't see those proofs, so it rejects calls such as
`add_all` and `ask` under `must not panic`. It accepts them under `must only panic explicitly`.
