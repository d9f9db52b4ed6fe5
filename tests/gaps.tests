// The ready-made measures, and summaries of the types that they measure.

import covering { Condition }
import covering/gaps
import ./helpers { describes, sketch, summary_of, summary_with }

test "gaps between Ints are exact, even the widest" {
  expect gaps.ints(Int.min_value(), Int.max_value()) == (i128(1) << 64) - 1
  expect gaps.ints(0, Int.max_value()) < gaps.ints(Int.min_value(), 0)
}

test "infinities stay apart from the finite values" {
  summary = summary_of([F64.infinity(), -1e300, -F64.infinity(), 1e300, 0.0], 3, gaps.floats)
  expect summary.ranges.map(range => range.count) == [1, 3, 1]
}

test "a gap that's too wide for an F64 ties with one that ends at infinity" {
  least = -F64.infinity()
  expect summary_of([least, -1e308, 1e308], 2, gaps.floats)
    == summary_with([(least, least, 1), (-1e308, 1e308, 2)])
  expect summary_of([-1e308, 1e308, least], 2, gaps.floats)
    == summary_with([(least, -1e308, 2), (1e308, 1e308, 1)])
}

test "the two zeros make one point" {
  summary = summary_of([0.0, -0.0], 4, gaps.floats)
  expect summary == summary_with([(0.0, 0.0, 2)])
  expect summary.ask(Condition.below(0.0)) == :no_match
  expect summary.ask(Condition.equal_to(-0.0)) == :all_match
}

test "a moment from a wrong clock stays apart" {
  start = Moment.from_seconds(1_800_000_000)
  summary = summary_of([start, Moment.epoch(), start + 1h, start + 2h], 2, gaps.moments)
  expect summary.ranges.map(range => range.count) == [1, 3]
}

test "texts are ordered by their bytes" {
  letters: List<Text> = ["é", "a", "Z", "z"]
  summary = summary_of(letters, 4, gaps.texts)
  expect sketch(summary) == "Z x1, a x1, z x1, é x1"
  expect summary.ask(Condition<Text>.between("b", "y")) == :no_match
}

test "texts are grouped by how they start" {
  paths: List<Text> = ["/api/users", "/img/b.png", "/api/orders", "/img/a.png"]
  summary = summary_of(paths, 2, gaps.texts)
  expect sketch(summary) == "/api/orders../api/users x2, /img/a.png../img/b.png x2"
}

test "a long shared prefix doesn't hide a difference" {
  prefix = "x".repeat(each(0, 5000))
  expect gaps.texts("{prefix}a", "{prefix}b") < gaps.texts("{prefix}b", "{prefix}d")
  expect gaps.texts("{prefix}a", "{prefix}az") < gaps.texts("{prefix}a", "{prefix}b")
}

test "any Ints can be summarized" (values: List<Int>) {
  summary = summary_of(values, 3, gaps.ints)
  expect describes(summary, values)
}

test "any floats but NaN can be summarized" (floats: List<F64>) {
  values = floats.filter(value => not value.is_nan())
  summary = summary_of(values, 3, gaps.floats)
  expect describes(summary, values)
}

test "any texts can be summarized" (values: List<Text>) {
  summary = summary_of(values, 3, gaps.texts)
  expect describes(summary, values)
}
