// Times adding, merging and asking, on streams of Ints of several shapes, and on URLs.
//
// Each timing also prints something of its result, so that the compiler can't drop the work.

import covering { Capacity, Column, ColumnSummarizer, Condition, Field, Summarizer, Summary }
import random
import covering/gaps

// README.md gives its times for these sizes.
const stream_size = 2_000_000
const batch_size = 10_000    // This is enough values to fill the largest capacity that's timed.
const small_merges = 20_000  // This is enough to show in milliseconds at the smallest.

fn nanoseconds_each(start: MonotonicTime, count: Size) -> Int {
  (Clock.monotonic() - start).micros() * 1000 / count
}

fn time_adding(shape: Str, values: [Int], capacity: Capacity) -> Summary<Int> {
  var summarizer = Summarizer.new(capacity, gaps.ints)
  start = Clock.monotonic()
  summarizer.add_all(values)
  Console.print("  add, {shape}: {nanoseconds_each(start, summarizer.summary.count)} ns")
  summarizer.summary
}

fn time_merging(summary: Summary<Int>, capacity: Capacity) {
  start = Clock.monotonic()
  var kept = 0
  for _ in 0..1000 {
    var summarizer = Summarizer.new(capacity, gaps.ints)
    summarizer.merge(summary)
    kept += summarizer.summary.ranges.size
  }

  Console.print("  merge: {nanoseconds_each(start, 1000)} ns, into {kept / 1000} ranges")
}

fn time_asking(summary: Summary<Int>, values: [Int]) {
  conditions = values.map(value => Condition.equal_to(value))
  start = Clock.monotonic()
  skips = conditions.count(condition => summary.ask(condition) == :no_match)
  Console.print("  ask: {nanoseconds_each(start, conditions.size)} ns, with {skips} skips")
}

fn time_adding_to_column(values: [Int], capacity: Capacity) -> Column<Int> {
  var summarizer = ColumnSummarizer.new(capacity, gaps.ints)
  start = Clock.monotonic()
  for value in values { summarizer.add(value) }
  Console.print("  add to a column, scattered: {nanoseconds_each(start, values.size)} ns")
  summarizer.column()
}

type Place = Int where 0 <= it <= 1

fn column_at(batch: [Column<Int>; 2], at: Place) -> Column<Int> { batch[at] }
fn value_at(row: [Int; 2], at: Place) -> Int? { row[at] }

fn time_searching(column: Column<Int>, values: [Int]) {
  first = Field(column_at(_, 0), value_at(_, 0)).matching(Condition.below(500_000_000))
  second = Field(column_at(_, 1), value_at(_, 1)).matching(Condition.above(100_000_000))
  (search, batch) = (first.and(second), [column, column])

  var start = Clock.monotonic()
  skips = values.count(_ => search.ask(batch) == :no_match)
  Console.print(
    "  search two columns: {nanoseconds_each(start, values.size)} ns, with {skips} skips"
  )

  start = Clock.monotonic()
  found = values.count(value => search.matches([value, value]))
  Console.print("  test a row: {nanoseconds_each(start, values.size)} ns, with {found} matches")
}

fn url(edit rng: random.Rng) -> Text {
  "https://example.com/users/{rng.below(1_000_000)}/posts/{rng.below(1_000_000)}"
}

fn summarizer_of<T: Ordered + Owned + Copy, Gap: Ordered + Owned + Copy>(
  values: [T],
  capacity: Capacity,
  take measure: fn(T, T) -> Gap,
) -> ColumnSummarizer<T, Gap> {
  var summarizer = ColumnSummarizer.new(capacity, measure)
  for value in values { summarizer.add(value) }
  summarizer
}

fn time_adding_texts(urls: [Text], capacity: Capacity) {
  start = Clock.monotonic()
  var batches = 0, kept = 0
  for batch in urls.chunks(batch_size) {
    batches += 1
    kept += summarizer_of(batch, capacity, gaps.texts).column().present.ranges.size
  }

  time = (Clock.monotonic() - start).ms()
  Console.print("  add {batches} batches of URLs: {time} ms, into {kept / batches} ranges each")
}

// Merges columns of eight values each into one that has used all of its ranges.
fn time_small_merges<T: Ordered + Owned + Copy, Gap: Ordered + Owned + Copy>(
  kind: Str,
  values: [T],
  capacity: Capacity,
  take measure: fn(T, T) -> Gap,
) {
  // The full column has other values than the small ones, so that they aren't all covered already.
  split = small_merges * 8
  small = values[..split].chunks(8).map(eight => summarizer_of(eight, 8, measure).column())
  var full = summarizer_of(values[split..split + batch_size], capacity, measure)

  start = Clock.monotonic()
  for column in small { full.merge(column) }
  time = (Clock.monotonic() - start).ms()
  kept = full.column().present.ranges.size
  Console.print("  merge {small.size} columns of eight {kind}: {time} ms, into {kept} ranges")
}

fn main() {
  var rng = random.new(1)
  scattered = List.filled_by(stream_size, _ => rng.below(1_000_000_000))
  for capacity in [16, 64, 1024] {
    Console.print("{capacity} ranges")
    _ = time_adding("rising", List.filled_by(stream_size, at => at), capacity)
    _ = time_adding("falling", List.filled_by(stream_size, at => -at), capacity)
    _ = time_adding("rising unevenly", scattered.sorted(), capacity)
    _ = time_adding("ever wider gaps", List.filled_by(stream_size, at => at * at), capacity)
    summary = time_adding("scattered", scattered, capacity)
    time_merging(summary, capacity / 2)
    time_asking(summary, scattered[..100_000])
    time_searching(time_adding_to_column(scattered, capacity), scattered[..100_000])
  }

  urls = List.filled_by(1_000_000, _ => url(edit rng))
  for capacity in [16, 64, 256, 1024, 4096] {
    Console.print("{capacity} ranges")
    time_adding_texts(urls, capacity)
    time_small_merges("URLs", urls, capacity, gaps.texts)
    time_small_merges("Ints", scattered, capacity, gaps.ints)
  }
}
