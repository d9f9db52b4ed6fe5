// One range of values, and what can be done to it. Lists of ranges are sorted and joined in
// joining.stet, and range_terms.stet has the terms that the claims use for them.
//
// `Range`, its lines for Json and Bytes, and `is_possible` are frozen. A program that saves a
// summary or a column records that code, and may stop building if it changes.

part joining, range_terms, proofs/ranges, proofs/dividing

import bytes { Bytes }
import json { Json }
import ./order

// Stands for `count` values from `low` to `high`. Both ends are among those values.
pub data Range<T: Ordered + Owned + Copy> { low: T, high: T, count: Int }

Range<T: Ordered + Owned + Copy + Json> is Json
Range<T: Ordered + Owned + Copy + Bytes<For>> is Bytes

// Whether all of the range's values are equal.
pub fn Range.is_point(self) -> Bool { @low == @high }

// Whether some values could have made this range. `<` alone wouldn't rule out a NaN inside an end,
// since (0, NaN) < (1, 0).
internal fn Range.is_possible(self) -> Bool {
  claim result
    == (@low == @low and @high == @high and @low <= @high and @count > Int(@low != @high))

  order.is_ordered(@low)
    and order.is_ordered(@high)
    and ((@low == @high and @count >= 1) or (@low < @high and @count >= 2))
}

// Takes in the values of a range that starts no earlier.
internal fn Range.absorb(edit self, take later: Range<T>) {
  @count = @count.checked_add(later.count) else count_overflowed()
  if later.high > @high { @high = later.high }
}

// Rounding down keeps values in order, so the divided ends are those of the divided values.
pub fn divide(range: Range<Int>, divisor: Int) -> Range<Int> {
  require divisor >= 1

  Range { ..range, low: range.low.floor_div(divisor), high: range.high.floor_div(divisor) }
}

// A range's count is part of a total that fits. This has a name so that claims can rule it out.
pub fn count_overflowed() -> never { panic("a range's count is more than its summary's") }
