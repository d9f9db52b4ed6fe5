part of closing

// This names the ranges that `keeps_widest` says exist.
pub proof fn keeps_widest_of<T: Ordered + Owned + Copy, Gap: Ordered + Owned + Copy>(
  united: Layout<T>,
  kept: [Range<T>],
  parts: [Range<T>],
  added: [T],
  capacity: Int,
  measure: fn(T, T) -> Gap,
) {
  require ranges.is_union(united.ranges, parts), kept.size == min(united.ranges.size, capacity)
  require closes_narrowest(kept, united.ranges, added, measure)
  claim keeps_widest(kept, parts, added, capacity, measure)
}

// Ranges that fit are kept as they are.
pub proof fn keeps_all<T: Ordered + Owned + Copy, Gap: Ordered + Owned + Copy>(
  kept: [Range<T>],
  parts: [Range<T>],
  added: [T],
  capacity: Int,
  measure: fn(T, T) -> Gap,
) {
  require ranges.is_union(kept, parts), kept.size <= capacity
  claim keeps_widest(kept, parts, added, capacity, measure)

  ranges.ranges_group_themselves(kept)
  keeps_widest_of(Layout { ranges: kept }, kept, parts, added, capacity, measure)
}
