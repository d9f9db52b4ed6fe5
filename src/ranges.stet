// A range of values.
//
// `Range`, its lines for Json and Bytes, and `is_possible` are frozen. A program that saves a
// summary or a column records that code, and may stop building if it changes.

part proofs/ranges, proofs/dividing

import bytes { Bytes }
import json { Json }
import ./order

// Stands for `count` values from `low` to `high`. Both ends are among those values.
pub data Range<T: Ordered + Owned + Copy> { low: T, high: T, count: Int }

Range<T: Ordered + Owned + Copy + Json> is Json
Range<T: Ordered + Owned + Copy + Bytes<For>> is Bytes

// Whether all of the range's values are equal.
pub fn Range.is_point(self) -> Bool { @low == @high }

// Whether some values could have made this range. `<` alone wouldn't rule out a NaN inside an end,
// since (0, NaN) < (1, 0).
internal fn Range.is_possible(self) -> Bool {
  claim result
    == (@low == @low and @high == @high and @low <= @high and @count > Int(@low != @high))

  order.is_ordered(@low)
    and order.is_ordered(@high)
    and ((@low == @high and @count >= 1) or (@low < @high and @count >= 2))
}

// Takes in the values of a range that starts no earlier.
internal fn Range.absorb(edit self, take later: Range<T>) {
  @count = @count.checked_add(later.count) else count_overflowed()
  if later.high > @high { @high = later.high }
}

// Rounding down keeps values in order, so the divided ends are those of the divided values.
pub fn divide(range: Range<Int>, divisor: Int) -> Range<Int> {
  require divisor >= 1

  Range { ..range, low: range.low.floor_div(divisor), high: range.high.floor_div(divisor) }
}

// A range's count is part of a total that fits. This has a name so that claims can rule it out.
pub fn count_overflowed() -> never { panic("a range's count is more than its summary's") }

pub fn sorted<T: Ordered + Owned + Copy>(take parts: List<Range<T>>) -> List<Range<T>> {
  claim never panics
  claim is_permutation(result, old parts)
  claim result.sum(part => part.count) == (old parts).sum(part => part.count)
  claim if (old parts).all(part => part.is_possible()) { are_sorted(result) }

  parts.sort_with((a, b) => a.low < b.low)
  parts
}

// Joins the parts that overlap, and part `at` with the next wherever `is_closed[at]`. The parts
// have to be sorted by their low ends.
pub fn join<T: Ordered + Owned + Copy>(parts: [Range<T>], is_closed: [Bool]) -> List<Range<T>> {
  require is_closed.size >= parts.size - 1
  spec is_sorted = are_sorted(parts)
  claim if is_sorted { are_apart(result) and is_grouping(result, parts) }
  claim result.sum(range => range.count) == parts.sum(part => part.count)
  claim parts.is_empty() or result.size <= parts.size - is_closed[..parts.size - 1].count_of(true)
  claim if is_sorted and not is_closed.has(true) { is_union(result, parts) }
  claim if are_apart(parts) and not parts.is_empty() {
    result.size == parts.size - is_closed[..parts.size - 1].count_of(true)
      and every at in 0..parts.size - 1 { spans_gap(result, parts, at) == is_closed[at] }
  }

  claim if is_sorted and parts.sum(part => part.count) <= Int.max_value() {
    count_overflowed never called
  }

  var joined = List<Range<T>>()
  for at, part in parts {
    // The ranges so far are a grouping of the parts so far.
    invariant if is_sorted { are_apart(joined) and is_grouping(joined, parts[..at]) }
    invariant at == 0 or joined.size <= at - is_closed[..at - 1].count_of(true)
    invariant if is_sorted and not is_closed.has(true) { is_union(joined, parts[..at]) }
    invariant if are_apart(parts) and at > 0 {
      joined.size == at - is_closed[..at - 1].count_of(true)
        and joined[joined.size - 1].high == parts[at - 1].high
        and every gap in 0..at - 1 { spans_gap(joined, parts, gap) == is_closed[gap] }
    }

    spec before = joined
    last = joined.size - 1
    if at > 0 and (part.low <= joined[last].high or is_closed[at - 1]) {
      prove if is_sorted {
        0 < joined[last].count + part.count <= parts.sum(one => one.count)
      }

      joined[last].absorb(part)
      proof if is_sorted { widening_groups(before, parts[..at], part, last, joined) }
    } else {
      joined.push(part)
      proof if is_sorted {
        inserting_groups(before, parts[..at], part, before.size, joined)
      }
    }
  }

  joined
}

// The claims are written in these terms.

// Values that a summary was given. Unlike a List, this has no limit on its size.
pub spec data Stream<T> { values: List<T> }

// The ranges are in rising order, and none overlap.
pub spec fn are_apart<T: Ordered + Owned + Copy>(ranges: [Range<T>]) -> Bool {
  (every range in ranges { range.is_possible() }) and every j in 0..ranges.size {
    every i in 0..j { ranges[i].high < ranges[j].low }
  }
}

// The ranges may overlap, but they're in the order of their low ends.
pub spec fn are_sorted<T: Ordered + Owned + Copy>(ranges: [Range<T>]) -> Bool {
  (every range in ranges { range.is_possible() }) and every j in 0..ranges.size {
    every i in 0..j { ranges[i].low <= ranges[j].low }
  }
}

// Every value lies within a range, and none holds a NaN. Both ends of each range are among the
// values, and its count is exactly the number of values within it.
pub spec fn describe<T: Ordered + Owned + Copy>(ranges: [Range<T>], values: [T]) -> Bool {
  (every value in values {
    value == value and any range in ranges { range.low <= value <= range.high }
  })
    and (every range in ranges { values.has(range.low) and values.has(range.high) })
    and every range in ranges {
      range.count == values.count(value => range.low <= value <= range.high)
    }
}

// Each range is made of whole parts, and no part is left out.
pub spec fn is_grouping<T: Ordered + Owned + Copy>(ranges: [Range<T>], parts: [Range<T>]) -> Bool {
  (every part in parts {
    any range in ranges { range.encloses(part) }
  })
    and (every range in ranges {
      any part in parts { part.low == range.low }
    })
    and (every range in ranges {
      any part in parts { part.high == range.high }
    })
    and every range in ranges { range.count == range.count_among(parts) }
}

// The ranges come from joining the parts that overlap, and no others: a range only runs on past the
// start of a part if an earlier part reaches that far.
pub spec fn is_union<T: Ordered + Owned + Copy>(ranges: [Range<T>], parts: [Range<T>]) -> Bool {
  are_apart(ranges) and is_grouping(ranges, parts) and every part in parts {
    if straddles(ranges, part.low) { straddles(parts, part.low) }
  }
}

// Whether one of the ranges starts below a value, and reaches it.
spec fn straddles<T: Ordered + Owned + Copy>(ranges: [Range<T>], value: T) -> Bool {
  any range in ranges { range.low < value <= range.high }
}

// Whether one of the ranges has closed the gap between the parts `at` and `at + 1`.
pub spec fn spans_gap<T: Ordered + Owned + Copy>(
  ranges: [Range<T>],
  parts: [Range<T>],
  at: Int,
) -> Bool {
  0 <= at < parts.size - 1 and straddles(ranges, parts[at + 1].low)
}

spec fn Range.encloses(self, part: Range<T>) -> Bool { @low <= part.low and part.high <= @high }

spec fn Range.count_among(self, parts: [Range<T>]) -> Int {
  parts.sum(part => if @encloses(part) { part.count } else { 0 })
}
