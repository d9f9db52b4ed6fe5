// Measures the gaps between ranges. Gap number `at` is the one between the ranges `at` and
// `at + 1`.

import ./closing { is_less }
import ./order
import ./ranges { Range }

// A gap that hasn't been closed.
pub data Opening<Gap> { at: Size, width: Gap }

pub fn width<T: Ordered + Owned + Copy, Gap: Ordered + Owned + Copy>(
  ranges: [Range<T>],
  at: Size,
  measure: fn(T, T) -> Gap,
) -> Gap {
  require at + 1 < ranges.size
  claim identical(result, measure(ranges[at].high, ranges[at + 1].low))

  measure(ranges[at].high, ranges[at + 1].low)
}

// A width of NaN counts as the widest, or else it would hide narrower gaps from a search for them.
pub fn is_narrower<Gap: Ordered>(one: Gap, other: Gap) -> Bool {
  order.is_ordered(one) and (one < other or not order.is_ordered(other))
}

// Returns the gaps beside a range, with the narrower first. A range at either end has only one.
pub fn beside<T: Ordered + Owned + Copy, Gap: Ordered + Owned + Copy>(
  ranges: [Range<T>],
  at: Size,
  measure: fn(T, T) -> Gap,
) -> (Opening<Gap>, Opening<Gap>?) {
  require ranges.size >= 2, at < ranges.size

  if at == 0 {
    return (Opening { at, width: width(ranges, at, measure) }, none)
  }

  before = Opening { at: at - 1, width: width(ranges, at - 1, measure) }
  if at == ranges.size - 1 { return (before, none) }
  after = Opening { at, width: width(ranges, at, measure) }
  if is_narrower(after.width, before.width) { (after, some(before)) } else { (before, some(after)) }
}

// Of equally narrow gaps, it returns the lowest.
pub fn narrowest<T: Ordered + Owned + Copy, Gap: Ordered + Owned + Copy>(
  ranges: [Range<T>],
  measure: fn(T, T) -> Gap,
) -> Opening<Gap> {
  require ranges.size >= 2
  claim result.at < ranges.size - 1 and identical(result.width, width(ranges, result.at, measure))
  claim none_narrower(ranges, result.width, measure)
  claim every at in 0..result.at {
    is_less(result.width, measure(ranges[at].high, ranges[at + 1].low))
  }

  var least = Opening { at: 0, width: width(ranges, 0, measure) }
  for at in 1..ranges.size - 1 {
    opening = Opening { at, width: width(ranges, at, measure) }
    if is_narrower(opening.width, least.width) { least = opening }
  }

  least
}

// Says for each gap whether it's among the `count` narrowest. Of equal ones, the lower come first.
pub fn mark_narrowest<Gap: Ordered>(widths: [Gap], count: Size) -> List<Bool> {
  require count <= widths.size
  claim never panics
  claim result.size == widths.size and result.count_of(true) == count
  claim every closed in 0..widths.size {
    every open in 0..widths.size {
      if result[closed] and not result[open] {
        is_less(widths[closed], widths[open])
          or (closed < open and not is_less(widths[open], widths[closed]))
      }
    }
  }

  var by_width = List.filled_by(widths.size, at => at)
  by_width.sort_with((a, b) => is_narrower(widths[a], widths[b]))
  var marks = List.filled(widths.size, false)
  for rank in 0..count {
    invariant every later in rank..by_width.size { not marks[by_width[later]] }
    invariant every earlier in 0..rank { marks[by_width[earlier]] }

    marks[by_width[rank]] = true
  }

  marks
}

// Every gap is at least `limit` wide, or is NaN.
pub spec fn none_narrower<T: Ordered + Owned + Copy, Gap: Ordered + Owned + Copy>(
  ranges: [Range<T>],
  limit: Gap,
  measure: fn(T, T) -> Gap,
) -> Bool {
  every at in 0..ranges.size - 1 {
    not is_less(measure(ranges[at].high, ranges[at + 1].low), limit)
  }
}
