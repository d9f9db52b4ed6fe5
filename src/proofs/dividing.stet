// Divided ranges may overlap, so they don't describe the divided values. These lemmas show that a
// grouping of them does.

part of ranges

proof fn rounding_keeps_order(low: Int, high: Int, divisor: Int) {
  require divisor >= 1
  claim if low <= high { low.floor_div(divisor) <= high.floor_div(divisor) }
}

spec fn are_divided(parts: [Range<Int>], ranges: [Range<Int>], divisor: Int) -> Bool {
  divisor >= 1 and parts.size == ranges.size and every at, range in ranges {
    parts[at].low == range.low.floor_div(divisor)
      and parts[at].high == range.high.floor_div(divisor)
      and parts[at].count == range.count
  }
}

pub proof fn dividing_keeps_order(ranges: [Range<Int>], divisor: Int, parts: [Range<Int>]) {
  require are_apart(ranges), are_divided(parts, ranges, divisor)
  claim are_sorted(parts)
  claim parts.sum(part => part.count) == ranges.sum(range => range.count)
}

// A range that's made of whole parts covers as many divided values as they stand for.
proof fn divided_parts_count(
  whole: Range<Int>,
  ranges: [Range<Int>],
  divisor: Int,
  parts: [Range<Int>],
  values: [Int],
) {
  require are_apart(ranges), describe(ranges, values), are_divided(parts, ranges, divisor)
  require every part in parts {
    whole.encloses(part) or part.high < whole.low or whole.high < part.low
  }

  claim whole.count_among(parts)
    == values.count(value => whole.low <= value.floor_div(divisor) <= whole.high)

  // The lemma needs a test that can't panic, whatever the divisor is.
  count_by_range(
    ranges,
    values,
    value => divisor >= 1 and whole.low <= value.floor_div(divisor) <= whole.high,
  )
  prove every at, range in ranges {
    every value in values {
      if range.low <= value <= range.high {
        parts[at].low <= value.floor_div(divisor) <= parts[at].high
      }
    }
  } by {
    rounding_keeps_order(range.low, value, divisor)
    rounding_keeps_order(value, range.high, divisor)
  }
}

pub proof fn dividing_describes(
  grouped: [Range<Int>],
  ranges: [Range<Int>],
  divisor: Int,
  parts: [Range<Int>],
) {
  require are_apart(ranges), are_divided(parts, ranges, divisor)
  require are_apart(grouped), is_grouping(grouped, parts)
  claim every seen: Stream<Int> {
    if describe(ranges, seen.values) {
      describe(grouped, seen.values.map(value => value.floor_div(divisor)))
    }
  } by {
    prove every whole in grouped {
      whole.count == seen.values.count(value => whole.low <= value.floor_div(divisor) <= whole.high)
    } by {
      divided_parts_count(whole, ranges, divisor, parts, seen.values)
    }
  }
}
