part of conditions

proof fn cuts_rise<T: Ordered + Owned + Copy>(condition: Condition<T>) {
  claim are_rising(condition.cuts)
}

proof fn holds_by_position<T: Ordered + Owned + Copy>(
  starts_true: Bool,
  cuts: [Cut<T>],
  value: T,
  count: Int,
) {
  require is_position(cuts, value, count)
  claim holds(starts_true, cuts, value) == (starts_true == (count % 2 == 0))

  if cuts.size > 0 {
    holds_by_position(starts_true, cuts[..cuts.size - 1], value, min(count, cuts.size - 1))
  }
}

spec fn Condition.matches_within(self, range: Range<T>, values: [T]) -> Int {
  values.count(value => range.low <= value <= range.high and @matches(value))
}

// With no cut inside a range, all of its values go the same way. Otherwise its ends are still
// known.
proof fn bounds_for_range<T: Ordered + Owned + Copy>(
  condition: Condition<T>,
  range: Range<T>,
  values: [T],
  first: Size,
  last: Size,
) {
  require range.is_possible(), values.has(range.low), values.has(range.high)
  require range.count == values.count(value => range.low <= value <= range.high)
  require is_position(condition.cuts, range.low, first),
    is_position(condition.cuts, range.high, last)

  spec matching = condition.matches_within(range, values)
  spec at_low = flipped(condition.starts_true, first)
  spec at_high = flipped(condition.starts_true, last)
  claim if first == last {
    matching == if at_low { range.count } else { 0 }
  }

  claim if first != last {
    0 <= matching - Int(at_low) - Int(at_high) <= range.count - 2
  }
}
