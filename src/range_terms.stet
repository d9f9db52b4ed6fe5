// The terms in which the claims speak of a list of ranges, and of the values that it stands for.
// None of this runs.

part of ranges

// Values that a summary was given. Unlike a List, this has no limit on its size.
pub spec data Stream<T> { values: List<T> }

// The ranges are in rising order, and none overlap.
pub spec fn are_apart<T: Ordered + Owned + Copy>(ranges: [Range<T>]) -> Bool {
  (every range in ranges { range.is_possible() }) and every j in 0..ranges.size {
    every i in 0..j { ranges[i].high < ranges[j].low }
  }
}

// The ranges may overlap, but they're in the order of their low ends.
pub spec fn are_sorted<T: Ordered + Owned + Copy>(ranges: [Range<T>]) -> Bool {
  (every range in ranges { range.is_possible() }) and every j in 0..ranges.size {
    every i in 0..j { ranges[i].low <= ranges[j].low }
  }
}

// Every value lies within a range, and none holds a NaN. Both ends of each range are among the
// values, and its count is exactly the number of values within it.
pub spec fn describe<T: Ordered + Owned + Copy>(ranges: [Range<T>], values: [T]) -> Bool {
  (every value in values {
    value == value and any range in ranges { range.low <= value <= range.high }
  })
    and (every range in ranges { values.has(range.low) and values.has(range.high) })
    and every range in ranges {
      range.count == values.count(value => range.low <= value <= range.high)
    }
}

// Each range is made of whole parts, and no part is left out.
pub spec fn is_grouping<T: Ordered + Owned + Copy>(ranges: [Range<T>], parts: [Range<T>]) -> Bool {
  (every part in parts {
    any range in ranges { range.encloses(part) }
  })
    and (every range in ranges {
      any part in parts { part.low == range.low }
    })
    and (every range in ranges {
      any part in parts { part.high == range.high }
    })
    and every range in ranges { range.count == range.count_among(parts) }
}

// The ranges come from joining the parts that overlap, and no others: a range only runs on past the
// start of a part if an earlier part reaches that far.
pub spec fn is_union<T: Ordered + Owned + Copy>(ranges: [Range<T>], parts: [Range<T>]) -> Bool {
  are_apart(ranges) and is_grouping(ranges, parts) and every part in parts {
    if straddles(ranges, part.low) { straddles(parts, part.low) }
  }
}

// Whether one of the ranges starts below a value, and reaches it.
spec fn straddles<T: Ordered + Owned + Copy>(ranges: [Range<T>], value: T) -> Bool {
  any range in ranges { range.low < value <= range.high }
}

// Whether one of the ranges has closed the gap between the parts `at` and `at + 1`.
pub spec fn spans_gap<T: Ordered + Owned + Copy>(
  ranges: [Range<T>],
  parts: [Range<T>],
  at: Int,
) -> Bool {
  0 <= at < parts.size - 1 and straddles(ranges, parts[at + 1].low)
}

spec fn Range.encloses(self, part: Range<T>) -> Bool { @low <= part.low and part.high <= @high }

spec fn Range.count_among(self, parts: [Range<T>]) -> Int {
  parts.sum(part => if @encloses(part) { part.count } else { 0 })
}
