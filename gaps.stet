// Ready-made ways to measure the gap between two values, for `Summarizer.new`.

pub module

// Two Ints can be further apart than an Int can hold.
pub fn ints(low: Int, high: Int) -> i128 { i128(high) - i128(low) }

// A gap is infinite if it's too wide for an F64.
pub fn floats(low: F64, high: F64) -> F64 { high - low }

pub fn moments(low: Moment, high: Moment) -> Duration { high - low }

// `scale` is minus the size of the shared prefix, and `step` is the difference in the next byte.
pub type TextGap { scale: Int, step: Int }

TextGap is Ordered

// Texts are closer the more bytes they share at the start, however many that is. After that, the
// first byte that differs decides.
pub fn texts(low: Text, high: Text) -> TextGap {
  shared = low.bytes.common_prefix(high.bytes).size
  TextGap { scale: -shared, step: rank(high, shared) - rank(low, shared) }
}

// The end of a text sorts before any byte.
fn rank(text: Str, at: Size) -> Int {
  if text.get(at) is some(byte) { Int(byte) } else { -1 }
}
