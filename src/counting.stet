// Counts the fewest and the most of a summary's values that can match a condition, in one pass over
// its ranges and the condition's cuts.

part of conditions

// The ranges have to be in rising order, as a summary's are.
internal fn Condition.count_in(self, rising: [Range<T>]) -> MatchCount {
  spec is_apart = ranges.are_apart(rising)
  claim every seen: Stream<T> {
    if is_apart and ranges.describe(rising, seen.values) {
      result.at_least <= seen.values.count(value => @matches(value)) <= result.at_most
    }
  }

  claim if is_apart {
    result.at_most == rising.sum(range => @most_in(range, true))
      and result.at_least == rising.sum(range => range.count - @most_in(range, false))
  }

  var at_least = 0, at_most = 0, last: Size = 0
  for at, range in rising {
    invariant if at == 0 {
      last == 0
    } else if is_apart {
      is_position(@cuts, place_of(rising[at - 1].high), last)
    }

    invariant every seen: Stream<T> {
      if is_apart and ranges.describe(rising, seen.values) {
        at_least <= rising[..at].sum(done => @matches_within(done, seen.values)) <= at_most
      }
    }

    invariant if is_apart {
      at_most == rising[..at].sum(done => @most_in(done, true))
        and at_least == rising[..at].sum(done => done.count - @most_in(done, false))
    }

    invariant if is_apart {
      0 <= at_least <= at_most <= rising[..at].sum(done => done.count)
    }

    prove if is_apart {
      range.count >= 1 and at_most + range.count <= rising.sum(one => one.count)
    }

    first = @advance(last, range.low)
    last = @advance(first, range.high)
    in_range = @count_between(first, last, range.count)
    prove every seen: Stream<T> {
      if is_apart and ranges.describe(rising, seen.values) {
        in_range.at_least <= @matches_within(range, seen.values) <= in_range.at_most
      }
    } by {
      bounds_for_range(self, range, seen.values, first, last)
    }

    proof if is_apart { tightest_for_range(self, range, first, last) }
    at_least += in_range.at_least
    at_most += in_range.at_most
  }

  prove every seen: Stream<T> {
    if is_apart and ranges.describe(rising, seen.values) {
      seen.values.count(value => @matches(value))
        == rising.sum(range => @matches_within(range, seen.values))
    }
  } by {
    ranges.count_by_range(rising, seen.values, value => @matches(value))
  }

  MatchCount { at_least, at_most }
}

// Judges a range of `count` values, whose ends have `first` and `last` cuts below them.
fn Condition.count_between(self, first: Size, last: Size, count: Int) -> MatchCount {
  if first == last {
    matching = if flipped(@starts_true, first) { count } else { 0 }
    return MatchCount { at_least: matching, at_most: matching }
  }

  // The condition flips inside the range, so only the values at its two ends are known.
  ends = Int(flipped(@starts_true, first)) + Int(flipped(@starts_true, last))
  MatchCount { at_least: ends, at_most: count - 2 + ends }
}

// Counts the cuts below a value, given that `passed` of them are. Usually no more are, which saves
// the search.
inline fn Condition.advance(self, passed: Size, value: T) -> Size {
  claim if passed <= @cuts.size and @cuts[..passed].all(cut => cut.is_below(value)) {
    is_position(@cuts, place_of(value), result)
  }

  if passed < @cuts.size and @cuts[passed].is_below(value) { @cuts_below(value) } else { passed }
}

// The claims that the bounds are tight are written in these terms.

// The most of a range's values for which `matches` could give this outcome. Its ends are known, and
// the rest could all be at any one place within it.
pub spec fn Condition.most_in(self, range: Range<T>, outcome: Bool) -> Int {
  claim if range.count >= 1 { 0 <= result <= range.count }

  at_low = Int(@matches(range.low) == outcome)
  if range.count == 1 { return at_low }
  at_high = Int(@matches(range.high) == outcome)
  at_low + at_high + if @can_give(range, outcome) { range.count - 2 } else { 0 }
}

// Whether there's a place within a range at which the condition has this outcome.
spec fn Condition.can_give(self, range: Range<T>, outcome: Bool) -> Bool {
  any value: T {
    at_value = range.low <= value <= range.high and @matches(value) == outcome
    above_value = range.low <= value < range.high and @matches_just_above(value) == outcome
    value == value and (at_value or above_value)
  }
}
