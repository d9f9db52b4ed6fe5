// Decides which gaps to close.

import ./closing { History, Layout }
import ./openings
import ./order { Unordered }
import ./ranges { Range, Stream }
import ./summaries { Summary, TooManyValues }

// The most ranges that a summary may keep. A point counts as one.
pub type Capacity = Int where it >= 1

pub type Summarizer<T: Ordered + Owned + Copy, Gap: Ordered + Owned + Copy> {
  pub readonly summary: Summary<T>,
  pub readonly capacity: Capacity,
  measure: fn(T, T) -> Gap,

  // No open gap is narrower than this. It saves measuring them all for each value of a rising
  // stream.
  floor: Gap? = none,
}
  claim every method {
    @capacity == old @capacity and identical(@measure, old @measure)
  }
  claim every method except [merge] {
    if (old self).is_valid() { @is_valid() }
  }

// This holds of every summarizer.
pub spec fn Summarizer.is_valid(self) -> Bool {
  @summary.is_valid()
    and @summary.ranges.size <= @capacity
    and if @floor is some(floor) {
      @summary.ranges.size == @capacity and openings.none_narrower(@summary.ranges, floor, @measure)
    }
}

// `measure(low, high)` gives the width of the gap between two values, and is only called with
// `low < high`. Widths are just compared with each other. A poor measure makes for more answers of
// `:cannot_tell`, but never for a wrong one.
pub fn Summarizer.new(capacity: Capacity, take measure: fn(T, T) -> Gap) -> Summarizer<T, Gap> {
  claim result.is_valid() and result.summary.describes([]) and result.capacity == capacity
  claim identical(result.measure, old measure)

  Summarizer { summary: Summary.empty(), capacity, measure }
}

// Adds a value, and closes the narrowest gap if that makes one range too many. If it fails, nothing
// has changed.
pub fn Summarizer.add(edit self, value: T) fails Unordered | TooManyValues {
  claim fails == (value != value or old @summary.count == Int.max_value())
  claim if fails { identical(self, old self) }
  claim if (old self).is_valid() { ranges.count_overflowed never called }
  claim every seen: Stream<T> {
    if succeeds and (old @summary).describes(seen.values) {
      @summary.describes(seen.values + [value])
    }
  }

  // A gap is only closed when space has run out, and then it's the narrowest.
  spec parts = old @summary.ranges + [Range { low: value, high: value, count: 1 }]
  claim if succeeds and (old self).is_valid() {
    closing.keeps_widest(@summary.ranges, parts, [value], @capacity, @measure)
  }

  // While there's room, no range grows wider.
  claim if (old self).is_valid() and old @summary.ranges.size < @capacity {
    every range in @summary.ranges {
      range.is_point() or any was in old @summary.ranges {
        identical(was.low, range.low) and identical(was.high, range.high)
      }
    }
  }

  inserted = @summary.insert(value)

  // These are the ranges that `keeps_widest` says exist.
  spec united = Layout { ranges: @summary.ranges }
  if inserted is some(point) and @summary.ranges.size > @capacity {
    @close_narrowest(point)

    // The prover can find them by itself, but only by a long search.
    proof if (old self).is_valid() {
      closing.keeps_widest_of(united, @summary.ranges, parts, [value], @capacity, @measure)
    }
  } else {
    proof if (old self).is_valid() {
      closing.keeps_all(@summary.ranges, parts, [value], @capacity, @measure)
    }
  }
}

// Makes room for the point that was just inserted.
fn Summarizer.close_narrowest(edit self, point: Size) {
  require @summary.ranges.size > @capacity, point < @summary.ranges.size
  spec united = old @summary.ranges
  spec was_valid = (old self).is_valid_but_for(point)
  claim if (old @summary).is_valid() { ranges.count_overflowed never called }
  claim @summary.count == old @summary.count
  claim every seen: Stream<T> {
    if (old @summary).describes(seen.values) { @summary.describes(seen.values) }
  }

  claim if was_valid {
    @is_valid()
      and @summary.ranges.size == @capacity
      and closing.closes_narrowest(@summary.ranges, united, [united[point].low], @measure)
  }

  // The floor doesn't cover the new point's gaps. They win ties, so that the choice is the same
  // with no floor.
  (nearer, farther) = openings.beside(@summary.ranges, point, @measure)
  if @floor is some(floor) and not openings.is_narrower(floor, nearer.width) {
    if farther is some(other) and openings.is_narrower(other.width, floor) { @floor = other.width }
    proof if was_valid { closing.is_first(united, point, nearer.at, @measure) }
    @summary.close_gap(nearer.at)
  } else {
    narrowest = openings.narrowest(@summary.ranges, @measure)
    at = if openings.is_narrower(narrowest.width, nearer.width) { narrowest.at } else { nearer.at }
    proof if was_valid { closing.is_first(united, point, at, @measure) }
    @summary.close_gap(at)
    if @capacity > 1 { @floor = openings.narrowest(@summary.ranges, @measure).width }
  }
}

// A new point has made one range too many, and the floor may not hold for the gaps beside it.
spec fn Summarizer.is_valid_but_for(self, point: Int) -> Bool {
  united = @summary.ranges
  @summary.is_valid()
    and united.size == @capacity + 1
    and 0 <= point < united.size
    and united[point].low == united[point].high
    and if @floor is some(floor) {
      every at in 0..united.size - 1 {
        point - 1 <= at <= point
          or not closing.is_less(@measure(united[at].high, united[at + 1].low), floor)
      }
    }
}

// Adds the values in order. If it fails, none of them has been added.
pub fn Summarizer.add_all(edit self, values: [T]) fails Unordered | TooManyValues {
  claim fails
    == (values.any(value => value != value) or old @summary.count + values.size > Int.max_value())
  claim if fails { identical(self, old self) }
  claim if succeeds { @summary.count == old @summary.count + values.size }
  claim if (old self).is_valid() { ranges.count_overflowed never called }
  claim every seen: Stream<T> {
    if succeeds and (old @summary).describes(seen.values) {
      @summary.describes(seen.values + values)
    }
  }

  // Each value closes the gap that `add` would.
  spec start = old @summary.ranges
  claim if succeeds and (old self).is_valid() {
    closing.keeps_widest_in_turn(@summary.ranges, start, values, @capacity, @measure)
  }

  for value in values { order.check(value) }
  if @summary.count.checked_add(values.size) is none { fail TooManyValues {} }

  spec var layouts: List<Layout<T>> = [Layout { ranges: start }]
  for at, value in values {
    invariant @summary.count == old @summary.count + at
    invariant if (old self).is_valid() { @is_valid() }
    invariant every seen: Stream<T> {
      if (old @summary).describes(seen.values) { @summary.describes(seen.values + values[..at]) }
    }

    invariant identical(layouts[at].ranges, @summary.ranges)
    invariant if (old self).is_valid() {
      closing.is_history(layouts, values[..at], @capacity, @measure)
    }

    @add(value)
    spec layouts = layouts + [Layout { ranges: @summary.ranges }]
  }

  proof if (old self).is_valid() {
    closing.keeps_widest_through(
      History { layouts },
      @summary.ranges,
      start,
      values,
      @capacity,
      @measure,
    )
  }
}

// Adds all the values that a summary stands for, whatever capacity and measure it was made with.
// Ranges that overlap become one, and then the narrowest gaps are closed until the rest fit. If it
// fails, nothing has changed.
pub fn Summarizer.merge(edit self, other: Summary<T>) fails TooManyValues {
  claim fails == (old @summary.count + other.count > Int.max_value())
  claim if fails { identical(self, old self) }
  claim if (old self).is_valid() and other.is_valid() { ranges.count_overflowed never called }
  claim if (old self).is_valid() and other.is_valid() { @is_valid() }
  claim every ours: Stream<T> {
    every theirs: Stream<T> {
      if succeeds and (old @summary).describes(ours.values) and other.describes(theirs.values) {
        @summary.describes(ours.values + theirs.values)
      }
    }
  }

  // It closes the narrowest gaps, and no more of them than it has to.
  claim if succeeds and (old self).is_valid() and other.is_valid() {
    closing.keeps_widest(
      @summary.ranges,
      old @summary.ranges + other.ranges,
      [],
      @capacity,
      @measure,
    )
  }

  @summary.unite(other)
  @floor = none
  excess = @summary.ranges.size - @capacity
  spec united = Layout { ranges: @summary.ranges }
  spec parts = old @summary.ranges + other.ranges
  spec are_valid = (old self).is_valid() and other.is_valid()
  if excess <= 0 {
    proof if are_valid {
      closing.keeps_all(@summary.ranges, parts, [], @capacity, @measure)
    }

    return
  }

  // Closing a gap leaves the others as they were, so they can all be chosen at once.
  widths =
    List.filled_by(@summary.ranges.size - 1, at => openings.width(@summary.ranges, at, @measure))
  @summary.close_gaps(openings.mark_narrowest(widths, excess))
  proof if are_valid {
    closing.keeps_widest_of(united, @summary.ranges, parts, [], @capacity, @measure)
  }
}
