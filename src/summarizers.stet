// Decides which gaps to close. Gap number `at` is the one between the ranges `at` and `at + 1`.

import ./order { Unordered }
import ./ranges { Stream }
import ./summaries { Summary, TooManyValues }

// The most ranges that a summary may keep. A point counts as one.
pub type Capacity = Int where it >= 1

pub type Summarizer<T: Ordered + Owned + Copy, Gap: Ordered + Owned + Copy> {
  pub readonly summary: Summary<T>,
  pub readonly capacity: Capacity,
  measure: fn(T, T) -> Gap,

  // No open gap is narrower than this. It saves measuring them all for each value of a rising
  // stream.
  floor: Gap? = none,
}

// A gap that hasn't been closed.
type Opening<Gap> { at: Size, width: Gap }

// `measure(low, high)` gives the width of the gap between two values, and is only called with
// `low < high`. Widths are just compared with each other. A poor measure makes for more answers of
// `:cannot_tell`, but never for a wrong one.
pub fn Summarizer.new(capacity: Capacity, take measure: fn(T, T) -> Gap) -> Summarizer<T, Gap> {
  claim result.summary.describes([]) and result.capacity == capacity

  Summarizer { summary: Summary.empty(), capacity, measure }
}

// Adds a value, and closes the narrowest gap if that makes one range too many. If it fails, nothing
// has changed.
pub fn Summarizer.add(edit self, value: T) fails Unordered | TooManyValues {
  claim fails == (value != value or old @summary.count == Int.max_value())
  claim if fails { identical(self, old self) }
  claim every seen: Stream<T> {
    if succeeds and (old @summary).describes(seen.values) {
      @summary.describes(seen.values + [value])
    }
  }

  point = @summary.insert(value) else return
  if @summary.ranges.size <= @capacity { return }

  // The floor doesn't cover the new point's gaps. They win ties, so that the choice is the same
  // with no floor.
  (nearer, farther) = @openings_beside(point)
  if @floor is some(floor) and nearer.width <= floor {
    if farther is some(other) and other.width < floor { @floor = other.width }
    @summary.close_gap(nearer.at)
  } else {
    narrowest = @narrowest_opening()
    @summary.close_gap(if narrowest.width < nearer.width { narrowest.at } else { nearer.at })
    if @capacity > 1 { @floor = @narrowest_opening().width }
  }
}

// Adds the values in order. If it fails, none of them has been added.
pub fn Summarizer.add_all(edit self, values: [T]) fails Unordered | TooManyValues {
  claim fails
    == (values.any(value => value != value) or old @summary.count + values.size > Int.max_value())
  claim if fails { identical(self, old self) }
  claim every seen: Stream<T> {
    if succeeds and (old @summary).describes(seen.values) {
      @summary.describes(seen.values + values)
    }
  }

  for value in values { order.check(value) }
  if @summary.count.checked_add(values.size) is none { fail TooManyValues {} }

  for at, value in values {
    invariant @summary.count == old @summary.count + at
    invariant every seen: Stream<T> {
      if (old @summary).describes(seen.values) { @summary.describes(seen.values + values[..at]) }
    }

    @add(value)
  }
}

// Adds all the values that a summary stands for, whatever capacity and measure it was made with.
// Ranges that overlap become one, and then the narrowest gaps are closed until the rest fit. If it
// fails, nothing has changed.
pub fn Summarizer.merge(edit self, other: Summary<T>) fails TooManyValues {
  claim fails == (old @summary.count + other.count > Int.max_value())
  claim if fails { identical(self, old self) }
  claim every ours: Stream<T> {
    every theirs: Stream<T> {
      if succeeds and (old @summary).describes(ours.values) and other.describes(theirs.values) {
        @summary.describes(ours.values + theirs.values)
      }
    }
  }

  @summary.unite(other)
  @floor = none
  excess = @summary.ranges.size - @capacity
  if excess <= 0 { return }

  // Closing a gap leaves the others as they were, so they can all be chosen at once.
  widths = List.filled_by(@summary.ranges.size - 1, at => @opening(at).width)
  @summary.close_gaps(mark_narrowest(widths, excess))
}

fn mark_narrowest<Gap: Ordered>(widths: [Gap], count: Size) -> List<Bool> {
  require count <= widths.size

  var by_width = List.filled_by(widths.size, at => at)
  by_width.sort_with((a, b) => widths[a] < widths[b])
  var marks = List.filled(widths.size, false)
  for at in by_width[..count] { marks[at] = true }
  marks
}

fn Summarizer.opening(self, at: Size) -> Opening<Gap> {
  Opening { at, width: @measure(@summary.ranges[at].high, @summary.ranges[at + 1].low) }
}

// Returns the narrower one first. A range at either end has only one.
fn Summarizer.openings_beside(self, at: Size) -> (Opening<Gap>, Opening<Gap>?) {
  if at == 0 { return (@opening(at), none) }
  if at == @summary.ranges.size - 1 { return (@opening(at - 1), none) }
  (before, after) = (@opening(at - 1), @opening(at))
  if after.width < before.width { (after, some(before)) } else { (before, some(after)) }
}

fn Summarizer.narrowest_opening(self) -> Opening<Gap> {
  var narrowest = @opening(0)
  for at in 1..@summary.ranges.size - 1 {
    opening = @opening(at)
    if opening.width < narrowest.width { narrowest = opening }
  }

  narrowest
}
