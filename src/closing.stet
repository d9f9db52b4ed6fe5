// Says which gaps should close, for the summarizer's claims. None of this runs, and it shares
// nothing with the code that chooses them, so that one slip can't change both.

part proofs/closing

import ./ranges { Range }

// Any list of ranges.
pub spec data Layout<T: Ordered + Owned + Copy> { ranges: List<Range<T>> }

// `kept` is what's left after joining the parts that overlap, and then closing the narrowest gaps
// until the rest fit. `added` holds the value that's being added, if there is one.
pub spec fn keeps_widest<T: Ordered + Owned + Copy, Gap: Ordered + Owned + Copy>(
  kept: [Range<T>],
  parts: [Range<T>],
  added: [T],
  capacity: Int,
  measure: fn(T, T) -> Gap,
) -> Bool {
  any united: Layout<T> {
    ranges.is_union(united.ranges, parts)
      and kept.size == min(united.ranges.size, capacity)
      and closes_narrowest(kept, united.ranges, added, measure)
  }
}

// `kept` is what's left after adding the values to `start` one at a time, each by `keeps_widest`.
pub spec fn keeps_widest_in_turn<T: Ordered + Owned + Copy, Gap: Ordered + Owned + Copy>(
  kept: [Range<T>],
  start: [Range<T>],
  values: [T],
  capacity: Int,
  measure: fn(T, T) -> Gap,
) -> Bool {
  any history: History<T> {
    is_history(history.layouts, values, capacity, measure)
      and identical(history.layouts[0].ranges, start)
      and identical(history.layouts[values.size].ranges, kept)
  }
}

pub spec data History<T: Ordered + Owned + Copy> { layouts: List<Layout<T>> }

// The layouts are the ranges at the start, and then after each value.
pub spec fn is_history<T: Ordered + Owned + Copy, Gap: Ordered + Owned + Copy>(
  layouts: [Layout<T>],
  values: [T],
  capacity: Int,
  measure: fn(T, T) -> Gap,
) -> Bool {
  layouts.size == values.size + 1 and every at, value in values {
    parts = layouts[at].ranges + [Range { low: value, high: value, count: 1 }]
    keeps_widest(layouts[at + 1].ranges, parts, [value], capacity, measure)
  }
}

// `kept` comes from closing some of the gaps in `united`, and each was due before all that are
// open.
pub spec fn closes_narrowest<T: Ordered + Owned + Copy, Gap: Ordered + Owned + Copy>(
  kept: [Range<T>],
  united: [Range<T>],
  added: [T],
  measure: fn(T, T) -> Gap,
) -> Bool {
  ranges.are_apart(kept)
    and ranges.is_grouping(kept, united)
    and every closed in 0..united.size - 1 {
      every open in 0..united.size - 1 {
        if ranges.spans_gap(kept, united, closed) and not ranges.spans_gap(kept, united, open) {
          closes_before(united, closed, open, added, measure)
        }
      }
    }
}

// The narrower of two gaps closes first. Of equal ones, it's one beside the added value, and then
// the lower.
pub spec fn closes_before<T: Ordered + Owned + Copy, Gap: Ordered + Owned + Copy>(
  united: [Range<T>],
  one: Int,
  other: Int,
  added: [T],
  measure: fn(T, T) -> Gap,
) -> Bool {
  if not (0 <= one < united.size - 1 and 0 <= other < united.size - 1) { return false }

  width = measure(united[one].high, united[one + 1].low)
  other_width = measure(united[other].high, united[other + 1].low)
  is_beside = added.has(united[one].high) or added.has(united[one + 1].low)
  is_other_beside = added.has(united[other].high) or added.has(united[other + 1].low)

  if is_less(width, other_width) { return true }
  if is_less(other_width, width) { return false }
  if is_beside == is_other_beside { one < other } else { is_beside }
}

// Orders widths, with every NaN last.
pub spec fn is_less<Gap: Ordered>(width: Gap, other: Gap) -> Bool {
  if other == other { width == width and width < other } else { width == width }
}
