// Lemmas about what a condition's cuts mean.

part of conditions

proof fn cuts_rise<T: Ordered + Owned + Copy>(condition: Condition<T>) {
  claim are_rising(condition.cuts)
}

proof fn holds_by_position<T: Ordered + Owned + Copy>(
  starts_true: Bool,
  cuts: [Cut<T>],
  place: Cut<T>,
  count: Int,
) {
  require is_position(cuts, place, count)
  claim holds(starts_true, cuts, place) == (starts_true == (count % 2 == 0))

  if cuts.size > 0 {
    holds_by_position(starts_true, cuts[..cuts.size - 1], place, min(count, cuts.size - 1))
  }
}

proof fn holds_opposite<T: Ordered + Owned + Copy>(
  starts_true: Bool,
  cuts: [Cut<T>],
  place: Cut<T>,
) {
  claim holds(not starts_true, cuts, place) != holds(starts_true, cuts, place)

  if cuts.size > 0 { holds_opposite(starts_true, cuts[..cuts.size - 1], place) }
}
