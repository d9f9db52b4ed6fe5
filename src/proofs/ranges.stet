// Adding, closing gaps and merging all group whole ranges into larger ones. These lemmas show that
// they do, and that a grouping describes the same values as its parts.

part of ranges

// Values can be counted a range at a time.
pub proof fn count_by_range<T: Ordered + Owned + Copy>(
  ranges: [Range<T>],
  values: [T],
  is_wanted: fn(T) -> Bool,
) {
  require are_apart(ranges), describe(ranges, values)
  claim values.count(is_wanted) == ranges.sum(
    range => values.count(value => range.low <= value <= range.high and is_wanted(value))
  )

  count_covered(ranges, values, is_wanted)
}

spec fn is_covered<T: Ordered + Owned + Copy>(ranges: [Range<T>], value: T) -> Bool {
  any range in ranges { range.low <= value <= range.high }
}

proof fn count_covered<T: Ordered + Owned + Copy>(
  ranges: [Range<T>],
  values: [T],
  is_wanted: fn(T) -> Bool,
) {
  require are_apart(ranges)
  claim values.count(value => is_covered(ranges, value) and is_wanted(value)) == ranges.sum(
    range => values.count(value => range.low <= value <= range.high and is_wanted(value))
  )

  if ranges.last() is some(last) {
    rest = ranges[..ranges.size - 1]
    count_covered(rest, values, is_wanted)
  }
}

pub proof fn ranges_group_themselves<T: Ordered + Owned + Copy>(ranges: [Range<T>]) {
  require are_apart(ranges)
  claim is_grouping(ranges, ranges)
}

// A new part becomes a range of its own.
pub proof fn inserting_groups<T: Ordered + Owned + Copy>(
  before: [Range<T>],
  parts: [Range<T>],
  part: Range<T>,
  at: Int,
  after: [Range<T>],
) {
  require every old_part in parts { old_part.is_possible() }
  require is_grouping(before, parts), are_apart(after)
  require 0 <= at <= before.size, identical(after, before[..at] + [part] + before[at..])
  claim is_grouping(after, parts + [part])

  prove identical(after[at], part)
  prove every i in 0..before.size {
    identical(before[i], after[if i < at { i } else { i + 1 }])
  }

  prove every range in before { range.high < part.low or part.high < range.low }
  prove every old_part in parts { not part.encloses(old_part) }
  prove part.count_among(parts) == 0
}

// A new part is taken into the range at `at`.
pub proof fn widening_groups<T: Ordered + Owned + Copy>(
  before: [Range<T>],
  parts: [Range<T>],
  part: Range<T>,
  at: Int,
  after: [Range<T>],
) {
  require part.is_possible(), every old_part in parts { old_part.is_possible() }
  require is_grouping(before, parts), are_apart(after)
  require 0 <= at < before.size, after.size == before.size
  require every i in 0..before.size { i == at or identical(after[i], before[i]) }
  require after[at].encloses(before[at]), after[at].encloses(part), after[at].low == before[at].low
  require after[at].high == before[at].high or after[at].high == part.high
  require after[at].count == before[at].count + part.count
  claim is_grouping(after, parts + [part])

  prove every old_part in parts {
    after[at].encloses(old_part) == before[at].encloses(old_part)
  }
}

// A range that's made of whole parts covers as many values as they do.
proof fn whole_parts_count<T: Ordered + Owned + Copy>(
  range: Range<T>,
  parts: [Range<T>],
  values: [T],
) {
  require are_apart(parts), describe(parts, values)
  require every part in parts {
    range.encloses(part) or part.high < range.low or range.high < part.low
  }

  claim range.count_among(parts) == values.count(value => range.low <= value <= range.high)

  count_by_range(parts, values, value => range.low <= value <= range.high)
}

pub proof fn grouping_describes<T: Ordered + Owned + Copy>(
  grouped: [Range<T>],
  ours: [Range<T>],
  our_values: [T],
  theirs: [Range<T>],
  their_values: [T],
) {
  require are_apart(grouped), is_grouping(grouped, ours + theirs)
  require are_apart(ours), describe(ours, our_values)
  require are_apart(theirs), describe(theirs, their_values)
  claim describe(grouped, our_values + their_values)

  prove every range in grouped {
    range.count == (our_values + their_values).count(value => range.low <= value <= range.high)
  } by {
    whole_parts_count(range, ours, our_values)
    whole_parts_count(range, theirs, their_values)
  }
}

pub proof fn closing_groups<T: Ordered + Owned + Copy>(
  before: [Range<T>],
  at: Int,
  after: [Range<T>],
) {
  require are_apart(before), 0 <= at < after.size, after.size == before.size - 1
  require every i in 0..after.size {
    i == at or identical(after[i], before[if i < at { i } else { i + 1 }])
  }

  require after[at].low == before[at].low, after[at].high == before[at + 1].high
  require after[at].count == before[at].count + before[at + 1].count
  claim are_apart(after) and is_grouping(after, before)

  ranges_group_themselves(before)
  prove every i in 0..before.size {
    after[if i <= at { i } else { i - 1 }].encloses(before[i])
  }

  prove after[at].count_among(before[..at]) == 0
  prove after[at].count_among(before[at + 2..]) == 0
}

pub proof fn regrouping_describes<T: Ordered + Owned + Copy>(
  grouped: [Range<T>],
  parts: [Range<T>],
) {
  require are_apart(grouped), are_apart(parts), is_grouping(grouped, parts)
  claim every seen: Stream<T> {
    if describe(parts, seen.values) { describe(grouped, seen.values) }
  } by {
    grouping_describes(grouped, parts, seen.values, parts[..0], seen.values[..0])
  }
}

pub proof fn uniting_describes<T: Ordered + Owned + Copy>(
  grouped: [Range<T>],
  ours: [Range<T>],
  theirs: [Range<T>],
) {
  require are_apart(grouped),
    are_apart(ours),
    are_apart(theirs),
    is_grouping(grouped, ours + theirs)
  claim every we_saw: Stream<T> {
    every they_saw: Stream<T> {
      if describe(ours, we_saw.values) and describe(theirs, they_saw.values) {
        describe(grouped, we_saw.values + they_saw.values)
      }
    }
  } by {
    grouping_describes(grouped, ours, we_saw.values, theirs, they_saw.values)
  }
}

// The order of the parts makes no difference to their union.
pub proof fn union_of_reordered<T: Ordered + Owned + Copy>(
  united: [Range<T>],
  sorted: [Range<T>],
  parts: [Range<T>],
) {
  require is_union(united, sorted), is_permutation(sorted, parts)
  claim is_union(united, parts)
}
