// A tiny log store. Each batch mostly mentions recent orders, but a refund of an old order or a
// test order stretches its minimum and maximum over nearly everything.
//
// requests.stet goes on to rows with several columns and missing values.

import covering { Condition, Summarizer, Summary }
import covering/gaps
import ./requests

const max_ranges = 3

data Batch { day: Text, orders: List<Int>, summary: Summary<Int> }

fn Batch.new(day: Str, orders: [Int]) -> Batch {
  var summarizer = Summarizer.new(max_ranges, gaps.ints)
  summarizer.add_all(orders)
  Batch { day, orders, summary: summarizer.summary }
}

fn show(title: Str, summary: Summary<Int>) {
  parts = summary.ranges.map(range => {
    ends = if range.is_point() { "{range.low}" } else { "{range.low} to {range.high}" }
    "{ends} ({range.count})"
  })

  Console.print("{title}: {parts.join(", ")}")
}

// Counts the matches, and only reads a batch if its summary doesn't settle the matter.
fn search(batches: [Batch], title: Str, condition: Condition<Int>) {
  var found = 0, reads = 0
  for batch in batches {
    match batch.summary.ask(condition) {
      :no_match => {}
      :all_match => found += batch.summary.count
      :some_match | :cannot_tell => {
        reads += 1
        found += batch.orders.count(order => condition.matches(order))
      }
    }
  }

  Console.print("{title}: found {found}, by reading {reads} of {batches.size} batches")
}

fn main() {
  batches = [
    Batch("Mon", [1001, 1004, 17, 1002, 1009, 9999, 1006]),
    Batch("Tue", [2003, 9999, 2001, 2008, 250, 2005, 9999]),
    Batch("Wed", [3002, 3001, 1004, 3007, 3004, 9999, 3005]),
  ]

  var week = Summarizer.new(5, gaps.ints)
  for batch in batches {
    show(batch.day, batch.summary)
    week.merge(batch.summary)
  }

  show("All", week.summary)
  search(batches, "Order 2005", Condition.equal_to(2005))
  search(batches, "Orders 4000 to 5000", Condition.between(4000, 5000))
  search(batches, "Orders from 1000", Condition.at_least(1000))
  search(
    batches,
    "Real orders from 3000",
    Condition.at_least(3000).and(Condition.equal_to(9999).not()),
  )

  requests.run()
}
