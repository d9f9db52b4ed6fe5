// Builds and combines conditions, and tests one value against them. counting.stet judges a whole
// summary.
//
// However a condition is put together, it's kept as the sorted places where it turns from false to
// true or back. That's worked out once, and not again for each batch, and it lets a combination be
// judged as a whole: "below 5 or at least 5" is plainly always true.

part counting, proofs/conditions, proofs/counting

import ./answers { MatchCount }
import ./order { Unordered }
import ./ranges { Range, Stream }
import ./truths { Truth }

// The place just before a value, or just after it.
type Cut<T: Ordered + Owned + Copy> { value: T, is_after: Bool }

Cut is Ordered

fn Cut.is_below(self, value: T) -> Bool {
  if @is_after { @value < value } else { @value <= value }
}

// Below the first cut the condition is `starts_true`, and it flips at each cut.
pub type Condition<T: Ordered + Owned + Copy> {
  starts_true: Bool,
  cuts: List<Cut<T>>,
  if_missing: Truth,
}
  where every at, cut in cuts {
    order.is_ordered(cut.value) and (at == 0 or cuts[at - 1] < cut)
  }

pub fn Condition.anything() -> Condition<T> {
  claim result.if_missing == :yes
  claim every value: T { result.matches(value) == (value == value) }
  claim every value: T { result.matches_just_above(value) == (value == value) }

  Condition { starts_true: true, cuts: [], if_missing: :yes }
}

pub fn Condition.nothing() -> Condition<T> {
  claim result.if_missing == :no
  claim every value: T {
    not result.matches(value) and not result.matches_just_above(value)
  }

  Condition { starts_true: false, cuts: [], if_missing: :no }
}

pub fn Condition.missing() -> Condition<T> {
  claim result.if_missing == :yes
  claim every value: T {
    not result.matches(value) and not result.matches_just_above(value)
  }

  Condition { starts_true: false, cuts: [], if_missing: :yes }
}

pub fn Condition.present() -> Condition<T> {
  claim result.if_missing == :no
  claim every value: T { result.matches(value) == (value == value) }
  claim every value: T { result.matches_just_above(value) == (value == value) }

  Condition<T>.missing().not()
}

pub fn Condition.at_least(bound: T) -> Condition<T> fails Unordered {
  claim fails == (bound != bound)
  claim if succeeds { result.if_missing == :unknown }
  claim if succeeds {
    every value: T {
      result.matches(value) == (value == value and value >= bound)
        and result.matches_just_above(value) == (value == value and value >= bound)
    }
  }

  order.check(bound)
  cut = Cut { value: bound, is_after: false }
  Condition { starts_true: false, cuts: [cut], if_missing: :unknown }
}

pub fn Condition.above(bound: T) -> Condition<T> fails Unordered {
  claim fails == (bound != bound)
  claim if succeeds { result.if_missing == :unknown }
  claim if succeeds {
    every value: T {
      result.matches(value) == (value == value and value > bound)
        and result.matches_just_above(value) == (value == value and value >= bound)
    }
  }

  order.check(bound)
  cut = Cut { value: bound, is_after: true }
  Condition { starts_true: false, cuts: [cut], if_missing: :unknown }
}

pub fn Condition.below(bound: T) -> Condition<T> fails Unordered {
  claim fails == (bound != bound)
  claim if succeeds { result.if_missing == :unknown }
  claim if succeeds {
    every value: T {
      result.matches(value) == (value == value and value < bound)
        and result.matches_just_above(value) == (value == value and value < bound)
    }
  }

  Condition.at_least(bound).not()
}

pub fn Condition.at_most(bound: T) -> Condition<T> fails Unordered {
  claim fails == (bound != bound)
  claim if succeeds { result.if_missing == :unknown }
  claim if succeeds {
    every value: T {
      result.matches(value) == (value == value and value <= bound)
        and result.matches_just_above(value) == (value == value and value < bound)
    }
  }

  Condition.above(bound).not()
}

// Includes both ends. If `low` is above `high`, nothing matches.
pub fn Condition.between(low: T, high: T) -> Condition<T> fails Unordered {
  claim fails == (low != low or high != high)
  claim if succeeds { result.if_missing == :unknown }
  claim if succeeds {
    every value: T {
      result.matches(value) == (value == value and low <= value <= high)
        and result.matches_just_above(value) == (value == value and low <= value < high)
    }
  }

  Condition.at_least(low).and(Condition.at_most(high))
}

pub fn Condition.equal_to(wanted: T) -> Condition<T> fails Unordered {
  claim fails == (wanted != wanted)
  claim if succeeds { result.if_missing == :unknown }
  claim if succeeds {
    every value: T {
      result.matches(value) == (value == wanted) and not result.matches_just_above(value)
    }
  }

  Condition.between(wanted, wanted)
}

pub fn Condition.one_of(wanted: [T]) -> Condition<T> fails Unordered {
  claim fails == wanted.any(value => value != value)
  claim if succeeds {
    result.if_missing == if wanted.is_empty() { :no } else { :unknown }
  }

  claim if succeeds {
    every value: T {
      result.matches(value) == wanted.has(value) and not result.matches_just_above(value)
    }
  }

  Condition.any_of(wanted.map(value => Condition.equal_to(value)))
}

pub fn Condition.not(self) -> Condition<T> {
  claim result.if_missing == @if_missing.not()
  claim every value: T {
    result.matches(value) == (value == value and not @matches(value))
      and result.matches_just_above(value) == (value == value and not @matches_just_above(value))
  }

  prove every place: Cut<T> {
    holds(not @starts_true, @cuts, place) != holds(@starts_true, @cuts, place)
  } by {
    holds_opposite(@starts_true, @cuts, place)
  }

  Condition { starts_true: not @starts_true, cuts: @cuts, if_missing: @if_missing.not() }
}

pub fn Condition.and(self, other: Condition<T>) -> Condition<T> {
  claim result.if_missing == @if_missing.and(other.if_missing)
  claim every value: T {
    result.matches(value) == (@matches(value) and other.matches(value))
      and result.matches_just_above(value)
        == (@matches_just_above(value) and other.matches_just_above(value))
  }

  proof {
    cuts_rise(self)
    cuts_rise(other)
  }

  starts_true = @starts_true and other.starts_true
  var cuts = List<Cut<T>>(), ours: Size = 0, theirs: Size = 0

  // Passes the cuts of both in order, and keeps those at which the combination flips.
  while ours < @cuts.size or theirs < other.cuts.size {
    invariant ours <= @cuts.size and theirs <= other.cuts.size and are_rising(cuts)
    invariant ours == @cuts.size or every kept in cuts { kept < @cuts[ours] }
    invariant theirs == other.cuts.size or every kept in cuts { kept < other.cuts[theirs] }
    invariant ours == 0 or theirs == other.cuts.size or @cuts[ours - 1] < other.cuts[theirs]
    invariant theirs == 0 or ours == @cuts.size or other.cuts[theirs - 1] < @cuts[ours]
    invariant flipped(starts_true, cuts.size)
      == (flipped(@starts_true, ours) and flipped(other.starts_true, theirs))
    invariant every place: Cut<T> {
      holds(starts_true, cuts, place)
        == (holds(@starts_true, @cuts[..ours], place)
          and holds(other.starts_true, other.cuts[..theirs], place))
    }

    decreases @cuts.size - ours + other.cuts.size - theirs

    is_ours = theirs == other.cuts.size or (ours < @cuts.size and @cuts[ours] <= other.cuts[theirs])
    cut = if is_ours { @cuts[ours] } else { other.cuts[theirs] }
    if is_ours { ours += 1 }
    if theirs < other.cuts.size and other.cuts[theirs] == cut { theirs += 1 }

    is_true = flipped(@starts_true, ours) and flipped(other.starts_true, theirs)
    prove every place: Cut<T> {
      if cut <= place {
        holds(starts_true, cuts, place) == flipped(starts_true, cuts.size)
          and holds(@starts_true, @cuts[..ours], place) == flipped(@starts_true, ours)
          and holds(other.starts_true, other.cuts[..theirs], place)
            == flipped(other.starts_true, theirs)
      }
    } by {
      holds_by_position(@starts_true, @cuts[..ours], place, ours)
      holds_by_position(other.starts_true, other.cuts[..theirs], place, theirs)
    }

    if is_true != flipped(starts_true, cuts.size) { cuts.push(cut) }
  }

  Condition { starts_true, cuts, if_missing: @if_missing.and(other.if_missing) }
}

pub fn Condition.or(self, other: Condition<T>) -> Condition<T> {
  claim (result.if_missing == :yes) == (@if_missing == :yes or other.if_missing == :yes)
  claim (result.if_missing == :no) == (@if_missing == :no and other.if_missing == :no)
  claim every value: T {
    result.matches(value) == (@matches(value) or other.matches(value))
      and result.matches_just_above(value)
        == (@matches_just_above(value) or other.matches_just_above(value))
  }

  @not().and(other.not()).not()
}

// Combines them by halves, so a long list takes n log n steps, where a chain of `or` would take
// n^2.
pub fn Condition.any_of(conditions: [Condition<T>]) -> Condition<T> {
  claim (result.if_missing == :yes) == conditions.any(one => one.if_missing == :yes)
  claim (result.if_missing == :no) == conditions.all(one => one.if_missing == :no)
  claim every value: T {
    result.matches(value) == conditions.any(one => one.matches(value))
      and result.matches_just_above(value) == conditions.any(one => one.matches_just_above(value))
  }

  decreases conditions.size

  if conditions.is_empty() { return Condition.nothing() }
  if conditions.size == 1 { return conditions[0] }
  half = conditions.size / 2
  Condition.any_of(conditions[..half]).or(Condition.any_of(conditions[half..]))
}

pub fn Condition.all_of(conditions: [Condition<T>]) -> Condition<T> {
  claim (result.if_missing == :yes) == conditions.all(one => one.if_missing == :yes)
  claim (result.if_missing == :no) == conditions.any(one => one.if_missing == :no)
  claim every value: T {
    result.matches(value) == (value == value and conditions.all(one => one.matches(value)))
      and result.matches_just_above(value)
        == (value == value and conditions.all(one => one.matches_just_above(value)))
  }

  Condition.any_of(conditions.map(condition => condition.not())).not()
}

// Tests one value, as a search does in the batches that it can't skip. A NaN matches no condition.
pub fn Condition.matches(self, value: T) -> Bool {
  claim result == (value == value and holds(@starts_true, @cuts, place_of(value)))

  proof holds_by_position(@starts_true, @cuts, place_of(value), @cuts_below(value))
  order.is_ordered(value) and flipped(@starts_true, @cuts_below(value))
}

// The same, for a value that may be missing. Only true is a match, and unknown isn't.
pub fn Condition.matches_optional(self, value: T?) -> Bool {
  claim result == if value is some(present) { @matches(present) } else { @if_missing == :yes }

  @truth_of(value) == :yes
}

// A NaN is unknown, so that it doesn't match a search's `not` either.
internal fn Condition.truth_of(self, value: T?) -> Truth {
  claim (result == :yes)
    == if value is some(present) { @matches(present) } else { @if_missing == :yes }
  claim (result == :no)
    == if value is some(present) {
      present == present and not @matches(present)
    } else {
      @if_missing == :no
    }

  present = value else return @if_missing
  if order.is_ordered(present) { Truth.of(@matches(present)) } else { :unknown }
}

// Any two values are taken to have others between them. This says whether the ones just above a
// value match.
pub spec fn Condition.matches_just_above(self, value: T) -> Bool {
  value == value and holds(@starts_true, @cuts, Cut { value, is_after: true })
}

fn Condition.cuts_below(self, value: T) -> Size {
  claim is_position(@cuts, place_of(value), result)

  @cuts.partition_point(cut => cut.is_below(value))
}

fn flipped(start: Bool, times: Size) -> Bool { start == (times % 2 == 0) }

spec fn are_rising<T: Ordered + Owned + Copy>(cuts: [Cut<T>]) -> Bool {
  (every cut in cuts { cut.value == cut.value }) and every j in 0..cuts.size {
    every i in 0..j { cuts[i] < cuts[j] }
  }
}

// In the proofs a cut also stands for the place that follows it, which is either a value, or the
// stretch just above one.
spec fn place_of<T: Ordered + Owned + Copy>(value: T) -> Cut<T> { Cut { value, is_after: false } }

// Whether the cuts up to a place are exactly the first `count`.
spec fn is_position<T: Ordered + Owned + Copy>(cuts: [Cut<T>], place: Cut<T>, count: Int) -> Bool {
  0 <= count <= cuts.size and every at, cut in cuts { (cut <= place) == (at < count) }
}

// What a list of cuts means: each one up to the place flips the answer.
spec fn holds<T: Ordered + Owned + Copy>(starts_true: Bool, cuts: [Cut<T>], place: Cut<T>) -> Bool {
  last = cuts.last() else return starts_true
  holds(starts_true, cuts[..cuts.size - 1], place) != (last <= place)
}
