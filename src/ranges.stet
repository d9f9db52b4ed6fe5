// Stands for `count` values from `low` to `high`. Both ends are among those values.
pub data Range<T: Ordered + Owned + Copy> { low: T, high: T, count: Int }

// Whether all of the range's values are equal.
pub fn Range.is_point(self) -> Bool { @low == @high }

// Whether a value lies within the range. It needn't have been seen.
pub fn Range.covers(self, value: T) -> Bool { @low <= value <= @high }

// Takes in the values of a range that starts no earlier.
internal fn Range.absorb(edit self, take later: Range<T>) {
  @count += later.count
  if later.high > @high { @high = later.high }
}
