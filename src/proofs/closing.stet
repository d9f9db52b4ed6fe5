// Lemmas that help a summarizer show that it closed the gaps that closing.stet says it should.

part of closing

// This names the ranges that `keeps_widest` says exist.
pub proof fn keeps_widest_of<T: Ordered + Owned + Copy, Gap: Ordered + Owned + Copy>(
  united: Layout<T>,
  kept: [Range<T>],
  parts: [Range<T>],
  added: [T],
  capacity: Int,
  measure: fn(T, T) -> Gap,
) {
  require ranges.is_union(united.ranges, parts), kept.size == min(united.ranges.size, capacity)
  require closes_narrowest(kept, united.ranges, added, measure)
  claim keeps_widest(kept, parts, added, capacity, measure)
}

// Ranges that fit are kept as they are.
pub proof fn keeps_all<T: Ordered + Owned + Copy, Gap: Ordered + Owned + Copy>(
  kept: [Range<T>],
  parts: [Range<T>],
  added: [T],
  capacity: Int,
  measure: fn(T, T) -> Gap,
) {
  require ranges.is_union(kept, parts), kept.size <= capacity
  claim keeps_widest(kept, parts, added, capacity, measure)

  ranges.ranges_group_themselves(kept)
  keeps_widest_of(Layout { ranges: kept }, kept, parts, added, capacity, measure)
}

// Restates `closes_before` by the position of the added point.
pub proof fn is_first<T: Ordered + Owned + Copy, Gap: Ordered + Owned + Copy>(
  united: [Range<T>],
  point: Int,
  closed: Int,
  measure: fn(T, T) -> Gap,
) {
  require ranges.are_apart(united), 0 <= closed < united.size - 1
  require 0 <= point < united.size, united[point].low == united[point].high

  spec width = measure(united[closed].high, united[closed + 1].low)

  require every open in 0..united.size - 1 {
    other = measure(united[open].high, united[open + 1].low)
    wins_tie = if point - 1 <= open <= point {
      point - 1 <= closed <= open
    } else {
      closed <= open or point - 1 <= closed <= point
    }

    is_less(width, other) or (not is_less(other, width) and wins_tie)
  }

  claim every open in 0..united.size - 1 {
    open == closed or closes_before(united, closed, open, [united[point].low], measure)
  }
}

// This names the history that `keeps_widest_in_turn` says exists.
pub proof fn keeps_widest_through<T: Ordered + Owned + Copy, Gap: Ordered + Owned + Copy>(
  history: History<T>,
  kept: [Range<T>],
  start: [Range<T>],
  values: [T],
  capacity: Int,
  measure: fn(T, T) -> Gap,
) {
  require is_history(history.layouts, values, capacity, measure)
  require identical(history.layouts[0].ranges, start)
  require identical(history.layouts[values.size].ranges, kept)
  claim keeps_widest_in_turn(kept, start, values, capacity, measure)
}
