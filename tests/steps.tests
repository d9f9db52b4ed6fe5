// Runs any mix of adds and merges, and checks the rules after each.

import covering { Summarizer, Summary }
import ./helpers { Few, Small, describes, difference, ints, summary_of }

type Step = add(Small) | merge(List<Small>, Few)

// The ends of each stretch that lies between these summaries' ranges.
fn gaps_of(summaries: [Summary<Int>]) -> List<(Int, Int)> {
  ranges = summaries.flat_map(summary => summary.ranges)
  var gaps = List<(Int, Int)>()
  for range in ranges {
    next_low = ranges.filter(other => other.high > range.high).map(other => other.low).min()
    if next_low is some(low) and low > range.high { gaps.push_unique((range.high, low)) }
  }

  gaps
}

test "each step keeps the summary true, and the widest gaps open" (
  steps: List<Step>,
  capacity: Few,
) {
  var summarizer = Summarizer.new(capacity, difference), seen = List<Int>()
  for step in steps {
    var sources: List<Summary<Int>> = [summarizer.summary]
    match step {
      :add(value) => {
        sources.push(summary_of([Int(value)], 1))
        summarizer.add(value)
        seen.push(value)
      }
      :merge(values, their_capacity) => {
        sources.push(summary_of(ints(values), their_capacity))
        summarizer.merge(sources[1])
        seen.append(ints(values))
      }
    }

    expect describes(summarizer.summary, seen)

    (offered, kept) = (gaps_of(sources), gaps_of([summarizer.summary]))
    expect kept.size == min(offered.size, capacity - 1)
    expect kept.all(gap => offered.has(gap))
    for closed in offered.filter(gap => not kept.has(gap)) {
      expect kept.all(gap => closed.1 - closed.0 <= gap.1 - gap.0)
    }
  }
}
