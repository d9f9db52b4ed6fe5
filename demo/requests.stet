// A store of rows. A request that timed out has no delay, and the oldest batch is from before
// delays were recorded.

import covering { Column, ColumnSummarizer, Condition, Field, Search }
import covering/gaps

const max_ranges = 2

data Request { region: Text, delay: Int? = none }
data Batch { day: Text, requests: List<Request>, regions: Column<Text>, delays: Column<Int> }

fn Batch.new(day: Str, requests: [Request]) -> Batch {
  var regions = ColumnSummarizer.new(max_ranges, gaps.texts)
  var delays = ColumnSummarizer.new(max_ranges, gaps.ints)
  for request in requests {
    regions.add(request.region)
    delays.add(request.delay)
  }

  Batch { day, requests, regions: regions.column(), delays: delays.column() }
}

fn regions_in(batch: Batch) -> Column<Text> { batch.regions }
fn region_of(request: Request) -> Text? { request.region }

fn delays_in(batch: Batch) -> Column<Int> { batch.delays }
fn delay_of(request: Request) -> Int? { request.delay }

// The same search decides which batches to read, and then which of their rows match.
fn search(batches: [Batch], title: Str, wanted: Search<Batch, Request>) {
  var found = 0, reads = 0
  for batch in batches {
    match wanted.ask(batch) {
      :no_match => {}
      :all_match => found += batch.requests.size
      :some_match | :cannot_tell => {
        reads += 1
        found += batch.requests.count(request => wanted.matches(request))
      }
    }
  }

  Console.print("{title}: found {found}, by reading {reads} of {batches.size} batches")
}

fn timed(region: Str, delay: Int) -> Request { Request { region, delay } }

pub fn run() {
  batches = [
    Batch("Mon", [Request { region: "eu" }, Request { region: "us" }, Request { region: "eu" }]),
    Batch("Tue", [timed("eu", 12), timed("us", 15), Request { region: "eu" }, timed("eu", 40)]),
    Batch("Wed", [timed("eu", 10), timed("eu", 2500), timed("us", 1800), timed("us", 14)]),
  ]

  for batch in batches {
    Console.print("{batch.day}: {batch.delays.missing} of {batch.delays.count} delays are missing")
  }

  (region, delay) = (Field(regions_in, region_of), Field(delays_in, delay_of))
  in_europe = region.matching(Condition<Text>.equal_to("eu"))
  quick = delay.matching(Condition.below(1000))

  // A missing delay is neither below 1000 nor not below it, so the first search skips those rows.
  search(batches, "In Europe and not quick", in_europe.and(quick.not()))
  search(batches, "In Europe or quick", in_europe.or(quick))
  search(batches, "No delay", delay.matching(Condition.missing()))
}
