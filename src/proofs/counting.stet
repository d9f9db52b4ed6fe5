// Shows that the bounds for one range are right, and as tight as they can be.

part of conditions

spec fn Condition.matches_within(self, range: Range<T>, values: [T]) -> Int {
  values.count(value => range.low <= value <= range.high and @matches(value))
}

// With no cut inside a range, all of its values go the same way. Otherwise its ends are still
// known.
proof fn bounds_for_range<T: Ordered + Owned + Copy>(
  condition: Condition<T>,
  range: Range<T>,
  values: [T],
  first: Size,
  last: Size,
) {
  require range.is_possible(), values.has(range.low), values.has(range.high)
  require every value in values { value == value }
  require range.count == values.count(value => range.low <= value <= range.high)
  require is_position(condition.cuts, place_of(range.low), first),
    is_position(condition.cuts, place_of(range.high), last)

  spec matching = condition.matches_within(range, values)
  spec at_low = flipped(condition.starts_true, first)
  spec at_high = flipped(condition.starts_true, last)
  claim if first == last {
    matching == if at_low { range.count } else { 0 }
  }

  claim if first != last {
    0 <= matching - Int(at_low) - Int(at_high) <= range.count - 2
  }
}

// With no cut inside a range, it has just one outcome. Otherwise it has the other at the first cut.
proof fn tightest_for_range<T: Ordered + Owned + Copy>(
  condition: Condition<T>,
  range: Range<T>,
  first: Size,
  last: Size,
) {
  require range.is_possible()
  require is_position(condition.cuts, place_of(range.low), first),
    is_position(condition.cuts, place_of(range.high), last)

  spec at_low = flipped(condition.starts_true, first)
  claim condition.matches(range.low) == at_low
  claim condition.matches(range.high) == flipped(condition.starts_true, last)
  claim condition.can_give(range, at_low)
  claim condition.can_give(range, not at_low) == (first != last)

  if first == last {
    prove every place: Cut<T> {
      if place_of(range.low) <= place <= place_of(range.high) {
        holds(condition.starts_true, condition.cuts, place) == at_low
      }
    } by {
      holds_by_position(condition.starts_true, condition.cuts, place, first)
    }
  } else {
    cut = condition.cuts[first]
    holds_by_position(condition.starts_true, condition.cuts, cut, first + 1)

    // This is the place that `can_give` says exists.
    prove if cut.is_after {
      range.low <= cut.value < range.high and condition.matches_just_above(cut.value) != at_low
    } else {
      range.low <= cut.value <= range.high and condition.matches(cut.value) != at_low
    }
  }
}
