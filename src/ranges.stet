import bytes { Bytes }
import json { Json }

// Stands for `count` values from `low` to `high`. Both ends are among those values.
pub data Range<T: Ordered + Owned + Copy> { low: T, high: T, count: Int }

Range<T: Ordered + Owned + Copy + Json> is Json
Range<T: Ordered + Owned + Copy + Bytes<For>> is Bytes

// Whether all of the range's values are equal.
pub fn Range.is_point(self) -> Bool { @low == @high }

// Whether a value lies within the range. It needn't have been seen.
pub fn Range.covers(self, value: T) -> Bool { @low <= value <= @high }

// Whether some values could have made this range. A NaN at either end makes it false.
internal fn Range.is_possible(self) -> Bool {
  (@low == @high and @count >= 1) or (@low < @high and @count >= 2)
}

// Takes in the values of a range that starts no earlier.
internal fn Range.absorb(edit self, take later: Range<T>) {
  @count += later.count
  if later.high > @high { @high = later.high }
}

// Joins the parts that overlap, and part `at` with the next wherever `is_closed(at)`. The parts
// have to be sorted by their low ends.
pub fn join<T: Ordered + Owned + Copy>(
  parts: [Range<T>],
  is_closed: fn(Size) -> Bool,
) -> List<Range<T>> {
  var joined = List<Range<T>>()
  for at, part in parts {
    last = joined.size - 1
    if at > 0 and (part.low <= joined[last].high or is_closed(at - 1)) {
      joined[last].absorb(part)
    } else {
      joined.push(part)
    }
  }

  joined
}
