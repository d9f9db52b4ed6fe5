# covering
Summarizes a stream of ordered values as a few ranges, so that a search can safely skip whole batches.

A batch's minimum and maximum say little once one stray value stretches them. A summary keeps points
and ranges with their counts instead, and closes the narrowest gap whenever it runs out of space.

Add it to your project with `stet add DIR local/covering`, where DIR is this folder.

```stet
import json
import local/covering { Condition, Summarizer, Summary }
import local/covering/gaps

test "a batch with a stray value" {
  var summarizer = Summarizer.new(3, gaps.ints)  // It keeps at most three ranges.
  summarizer.add_all([10, 9000, 12, 50, 11, 53, 14])
  summary = summarizer.summary  // They're 10 to 14, 50 to 53, and 9000.

  expect summary.ask(Condition.between(100, 8000)) == :no_match  // So skip the batch.
  expect summary.ask(Condition.equal_to(9000)) == :some_match
  expect summary.ask(Condition.below(60).or(Condition.above(8000))) == :all_match
  expect summary.ask(Condition.equal_to(13)) == :cannot_tell

  // Save it beside its batch. It can be asked again later, or merged with others.
  saved = json.decode<Summary<Int>>(json.encode(summary))
  var whole_file = Summarizer.new(2, gaps.ints)
  whole_file.add(70)
  whole_file.merge(saved)
  expect whole_file.summary.ranges.map(range => range.count) == [7, 1]
}
```

demo/main.stet is a tiny log store to start from. Build it with
`stet build demo/main.stet -o tmp/demo`, and run `tmp/demo`.

## Summarizing
| Call | What it does |
|-|-|
| `Summarizer.new(capacity, measure)` | Starts a summary of at most `capacity` ranges. A point counts as one. A capacity under 1 panics. |
| `add(value)`, `add_all(values)` | Adds values, in any order. |
| `merge(summary)` | Adds what another summary stands for. Merge into a new summarizer to shrink a summary, or to carry on with a saved one. |
| `summary` | The `Summary` so far. It has `ranges`, each with a `low`, a `high` and a `count`, and a total `count`. |

The values can be of any type that has `<`. The measure is a named function that takes a lower and a
higher value, and returns the width of their gap as any type that has `<`. The module `gaps` has
`ints`, `floats`, `moments` and `texts`, or you can write your own. A poor measure makes for fewer
skips, but never for a wrong answer.

A Summary can be written as JSON or bytes, by itself or in a record of yours. For a format of your
own, save its `ranges`, and pass them to `Summary.of_ranges`. Either way, ranges that no summary could
have are refused. Damage that leaves them plausible can't be seen, so use a checksum if you need one.

A saved summary of your own type is only true if its values read back whole, and in the same order.
So don't `skip` a field of that type, and rebuild your summaries if you reorder its fields. Otherwise
they may be accepted, and then skip a batch that matches.

Adding a NaN fails with `Unordered`, and a total over 2^63 - 1 fails with `TooManyValues`. A call that
fails changes nothing.

## Asking
Make a `Condition` with `equal_to`, `one_of`, `between` (which includes both ends), `below`, `at_most`,
`above`, `at_least`, `anything` or `nothing`. Combine them with `a.and(b)`, `a.or(b)`, `a.not()`,
`Condition.all_of` and `Condition.any_of`. The last two are much faster for long lists.
`condition.matches(value)` tests one value, for the batches that you do read.

| `summary.ask(condition)` | Means |
|-|-|
| `:no_match` | No value matches. This is the only answer that lets a search skip the batch. |
| `:some_match` | At least one value matches, and at least one doesn't. |
| `:all_match` | Every value matches. |
| `:cannot_tell` | The ranges don't show which of those is true. |

`summary.count_matches(condition)` says more: `at_least` and `at_most` how many values match.

## Speed
bench/main.stet gave about these times, on streams of two million Ints.

| Each call | 16 ranges | 64 ranges | 1,024 ranges |
|-|-|-|-|
| `add`, scattered values | 10 ns | 10 ns | 60 ns |
| `add`, rising values | 40 ns | 40 ns | 50 ns |
| `add`, falling values | 50 ns | 90 ns | 750 ns |
| `add` at its worst, when it measures every gap | 150 ns | 600 ns | 8 µs |
| `ask` about a value | 60 ns | 300 ns | 4 µs |
| `merge` into half the space | 300 ns | 1.5 µs | 60 µs |

Keep the capacity to a few thousand at most, since an `add` that closes a gap may go through every
range. With 1,024 ranges, batches of 10,000 scattered values took 1.4 µs a value. With 65,536, one
batch of a million took over a minute.

## What's proved
These are proved for Ints, floats, moments, texts and pairs of an Int and a float. They hold with any
measure whose widths have the same type as the ready-made one's, or for pairs, are an `(i128, F64)`.
- After any adds and merges, every value lies within a range. Ranges never overlap, their ends are
  values that were added, and each count and the total are exact.
- An answer of none, some or all is never wrong, and the real number of matches is within the bounds
  of `count_matches`.
- Those bounds are as tight as the ranges allow, and `:cannot_tell` is only the answer when they leave
  it open. So a search for a value or a range that lies in an open gap always gets `:no_match`. This
  takes any two values to have others between them, even 3 and 4 (see NOTES.md).
- Each condition, and each combination, matches just the values that its name says.
- A summarizer never keeps more ranges than its capacity.
- `add`, `add_all` and `merge` only close as many gaps as they must, and those are the narrowest by
  your measure, with ties settled as NOTES.md says. `add_all` chooses again after each value. A merge
  also joins the ranges that overlap.
- Adding and merging only fail for the two reasons above, and then change nothing.
- `Summary.of_ranges` accepts just the lists of ranges that rise without overlapping, whose counts fit
  their ends, and whose total fits in an Int.
- A summary that's saved as bytes reads back as it was, and its JSON holds exactly its ranges.
- With the ready-made measures, no series of adds, merges and questions can panic or hang, and nor can
  making or combining conditions.

Where the proofs stop:
- They don't cover other types, such as your own records. Your build doesn't prove them again.
- They don't cover a measure of yours that panics or hangs. After such a panic, drop the summarizer.
- They don't cover running out of memory, or out of stack in `one_of`, `any_of` and `all_of`, which
  recurse once for each halving of their list.
- They rely on what Stet's library says of itself, such as that its sort is stable.

These are only tested:
- Reading JSON back into a Summary, which passes its ranges to `of_ranges`.
- That neither format changes, and that a copy that's cut short or has a wrong byte is refused or
  still makes a working summary. There are fixed samples for Ints, floats, moments and texts.
- That the ready-made measures give sensible widths, and that a measure is only called with a lower
  and a higher value.
- Other types: generated searches of records, byte keys, i128s and dates, and a fixed example each of
  another program's records, distinct types, decimals and tuples.

Some indexes and sums, and the order of a condition's bounds, are still checked at run time, and
`stet add` counts them as guards that could panic. For the five types at the top of this section,
they're proved never to fail. Your build can't see that, so it rejects calls such as `add_all` and
`ask` under `must not panic`. It accepts them under `must only panic explicitly`.
