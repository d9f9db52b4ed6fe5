// Compares a summarizer with a slow model of NOTES.md, which says exactly which gap closes.

import covering { Capacity, Range, Summarizer, Summary }
import random
import covering/gaps
import ./helpers { Few, Small, difference, nonsense, partly_nonsense, summary_of }

type Model<T: Ordered + Owned + Copy, Gap: Ordered + Owned + Copy> {
  capacity: Capacity,
  measure: fn(T, T) -> Gap,
  ranges: List<Range<T>> = [],
}

// Takes in a range, along with all those that it overlaps.
fn Model.take_in(edit self, range: Range<T>) {
  var joined = copy range
  for other in @ranges.filter(one => one.low <= range.high and range.low <= one.high) {
    if other.low < joined.low { joined.low = other.low }
    if other.high > joined.high { joined.high = other.high }
    joined.count += other.count
  }

  @ranges = @ranges.filter(one => one.high < range.low)
    + [joined]
    + @ranges.filter(one => one.low > range.high)
}

// Closes one gap at a time until the ranges fit, and measures them all afresh for each.
fn Model.shrink(edit self, added: [T]) {
  while @ranges.size > @capacity {
    var places = List.filled_by(@ranges.size - 1, at => at)
    widths = places.map(at => @measure(@ranges[at].high, @ranges[at + 1].low))

    // The narrowest that isn't NaN, then one beside the added value, and then the lowest.
    if places.filter(at => widths[at] == widths[at]).min_by(at => widths[at]) is some(least) {
      places.retain(at => widths[at] == widths[least])
    }

    beside = places.filter(at => added.has(@ranges[at].high) or added.has(@ranges[at + 1].low))
    closed = beside.first() else places[0]
    @take_in(Range { low: @ranges[closed].high, high: @ranges[closed + 1].low, count: 0 })
  }
}

fn Model.add(edit self, value: T) {
  @take_in(Range { low: value, high: value, count: 1 })
  @shrink([value])
}

fn Model.merge(edit self, other: Summary<T>) {
  for range in other.ranges { @take_in(range) }
  @shrink([])
}

type Step<T: Owned + Copy> = add(T) | add_all(List<T>) | merge(List<T>, Capacity)

// Whether a summarizer and the model have the same ranges after each step.
fn agrees<T: Ordered + Owned + Copy, Gap: Ordered + Owned + Copy>(
  steps: [Step<T>],
  capacity: Capacity,
  take measure: fn(T, T) -> Gap,
) -> Bool {
  var summarizer = Summarizer.new(capacity, measure), model = Model { capacity, measure }
  for step in steps {
    match step {
      :add(value) => {
        summarizer.add(value)
        model.add(value)
      }
      :add_all(values) => {
        summarizer.add_all(values)
        for value in values { model.add(value) }
      }
      :merge(values, their_capacity) => {
        other = summary_of(values, their_capacity, measure)
        summarizer.merge(other)
        model.merge(other)
      }
    }

    if summarizer.summary.ranges != model.ranges { return false }
  }

  true
}

// Turns each value of the steps into another, and drops those that become a NaN.
fn converted<From: Owned + Copy, T: Ordered + Owned + Copy>(
  steps: [Step<From>],
  convert: fn(From) -> T,
) -> List<Step<T>> {
  steps.map(step => match step {
    :add(value) if convert(value) == convert(value) => Step<T>.add(convert(value))
    :add(_) => Step<T>.add_all([])
    :add_all(values) => Step<T>.add_all(values.map(convert).filter(value => value == value))
    :merge(values, capacity) =>
      Step<T>.merge(values.map(convert).filter(value => value == value), capacity)
  })
}

test "a summarizer agrees with the model when many tie" (steps: List<Step<Small>>, capacity: Few) {
  expect agrees(converted(steps, value => Int(value)), capacity, difference)
}

test "a summarizer agrees with the model if the measure is nonsense, or NaN" (
  steps: List<Step<Small>>,
  capacity: Few,
) {
  expect agrees(converted(steps, value => Int(value)), capacity, nonsense)
}

test "a summarizer agrees with the model if a width has a NaN inside it" (
  steps: List<Step<Small>>,
  capacity: Few,
) {
  expect agrees(converted(steps, value => Int(value)), capacity, partly_nonsense)
}

test "a summarizer agrees with the model for any Ints" (steps: List<Step<Int>>, capacity: Few) {
  expect agrees(steps, capacity, gaps.ints)
}

test "a summarizer agrees with the model for any floats" (steps: List<Step<F64>>, capacity: Few) {
  expect agrees(converted(steps, value => value), capacity, gaps.floats)
}

test "a summarizer agrees with the model for any moments" (
  steps: List<Step<Moment>>,
  capacity: Few,
) {
  expect agrees(steps, capacity, gaps.moments)
}

test "a summarizer agrees with the model for any texts" (steps: List<Step<Text>>, capacity: Few) {
  expect agrees(steps, capacity, gaps.texts)
}

// Each takes a different path through `add`. All but the last make many equal gaps.
type Shape = rising | falling | ever_wider | dense | scattered

fn Shape.value(self, at: Int, edit rng: random.Rng) -> Int {
  match self {
    :rising => 4 * at + rng.below(3)
    :falling => -4 * at - rng.below(3)
    :ever_wider => at * at / 50
    :dense => rng.below(2000)
    :scattered => rng.below(1 << 62) - rng.below(1 << 62)
  }
}

// Generated lists are short, and a sort may treat ties differently in a long one.
test "a summarizer agrees with the model in long streams, with hundreds of ranges" {
  (shape, capacity) = (each(Shape.all), each(7, 64, 300))
  var rng = random.new(1), steps = List<Step<Int>>()
  for round in 0..3 {
    for at in 0..400 { steps.push(:add(shape.value(600 * round + at, edit rng))) }
    batch = List.filled_by(200, at => shape.value(600 * round + 400 + at, edit rng))
    steps.push(:merge(batch, 150))
  }

  expect agrees(steps, capacity, gaps.ints)
}
