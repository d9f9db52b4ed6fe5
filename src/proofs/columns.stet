// Lemmas that treat a column's present values and its missing ones apart.

part of columns

// The present values and the missing ones can be counted apart.
proof fn count_apart<T: Ordered + Owned + Copy>(values: [T?], condition: Condition<T>) {
  spec missing = if condition.matches_optional(none) {
    values.count(value => value is none)
  } else {
    0
  }

  claim values.count(value => condition.matches_optional(value))
    == values.filter_map(value => value).count(value => condition.matches(value)) + missing

  if values.size > 0 { count_apart(values[..values.size - 1], condition) }
}

// They can be divided apart too.
proof fn divide_apart(values: [Int?], divisor: Int) {
  require divisor >= 1

  spec divided = values.map(value => value?.floor_div(divisor))
  claim divided.filter_map(value => value)
    == values.filter_map(value => value).map(value => value.floor_div(divisor))
  claim divided.count(value => value is none) == values.count(value => value is none)

  if values.size > 0 { divide_apart(values[..values.size - 1], divisor) }
}
