// Shows how a column's matches give its numbers of true and false rows.

part of tallies

// Only a missing value can be unknown, and every other one matches or is false.
proof fn count_truths<T: Ordered + Owned + Copy>(values: [T?], condition: Condition<T>) {
  require every value in values { value == value }

  spec matching = values.count(value => condition.matches_optional(value))
  spec unknown = if condition.truth_of(none) == :unknown {
    values.count(value => value is none)
  } else {
    0
  }

  claim values.count(value => condition.truth_of(value) == :yes) == matching
  claim values.count(value => condition.truth_of(value) == :no) == values.size - matching - unknown

  if values.size > 0 { count_truths(values[..values.size - 1], condition) }
}
