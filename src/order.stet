// Tells the values that have a place in the order from those that don't.
//
// `is_ordered` is frozen. A program that saves a summary or a column records it, since their
// readers call it, and may stop building if it changes.

// A value has no place in the order, because it's a NaN or contains one.
pub data Unordered {}

Unordered is Shown {
  fn text(self) -> LogLine { "a NaN can't be compared with other values" }
}

pub fn is_ordered<T: Ordered>(value: T) -> Bool { value == value }

// No range could contain a NaN, and every comparison with one is false, which would mislead a
// search.
pub fn check<T: Ordered>(value: T) fails Unordered {
  if not is_ordered(value) { fail Unordered {} }
}
