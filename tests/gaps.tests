import covering { Summarizer }
import covering/gaps
import ./helpers { is_true_of, sketch }

test "gaps between Ints are exact, even the widest" {
  expect gaps.ints(Int.min_value(), Int.max_value()) == (i128(1) << 64) - 1
  expect gaps.ints(0, Int.max_value()) < gaps.ints(Int.min_value(), 0)
}

test "infinities stay apart from the finite values" {
  var summarizer = Summarizer.new(3, gaps.floats)
  summarizer.add_all([F64.infinity(), -1e300, -F64.infinity(), 1e300, 0.0])
  expect summarizer.summary.ranges.map(range => range.count) == [1, 3, 1]
}

test "a moment from a wrong clock stays apart" {
  var summarizer = Summarizer.new(2, gaps.moments)
  start = Moment.from_seconds(1_800_000_000)
  summarizer.add_all([start, Moment.epoch(), start + 1h, start + 2h])
  expect summarizer.summary.ranges.map(range => range.count) == [1, 3]
}

test "texts are grouped by how they start" {
  var summarizer = Summarizer.new(2, gaps.texts)
  paths: List<Text> = ["/api/users", "/img/b.png", "/api/orders", "/img/a.png"]
  summarizer.add_all(paths)
  expect sketch(summarizer.summary) == "/api/orders../api/users x2, /img/a.png../img/b.png x2"
}

test "a long shared prefix doesn't hide a difference" {
  prefix = "x".repeat(each(0, 5000))
  expect gaps.texts("{prefix}a", "{prefix}b") < gaps.texts("{prefix}b", "{prefix}d")
  expect gaps.texts("{prefix}a", "{prefix}az") < gaps.texts("{prefix}a", "{prefix}b")
}

test "any Ints can be summarized" (values: List<Int>) {
  var summarizer = Summarizer.new(3, gaps.ints)
  summarizer.add_all(values)
  expect is_true_of(summarizer.summary, values)
}

test "so can any floats but NaN" (floats: List<F64>) {
  values = floats.filter(value => not value.is_nan())
  var summarizer = Summarizer.new(3, gaps.floats)
  summarizer.add_all(values)
  expect is_true_of(summarizer.summary, values)
}

test "so can any texts" (values: List<Text>) {
  var summarizer = Summarizer.new(3, gaps.texts)
  summarizer.add_all(values)
  expect is_true_of(summarizer.summary, values)
}
