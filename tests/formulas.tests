// A model of conditions, as trees that are evaluated the obvious way.

import covering { Condition }
import ./helpers { Small, ints }

pub type Formula =
  | below(Small)
  | at_most(Small)
  | above(Small)
  | at_least(Small)
  | equal_to(Small)
  | between(Small, Small)
  | one_of(List<Small>)
  | opposite(Formula)
  | both(Formula, Formula)
  | either(Formula, Formula)
  | all_of(List<Formula>)
  | any_of(List<Formula>)

// The value is a float so that it can lie between any two bounds.
pub fn Formula.holds(self, value: F64) -> Bool {
  match self {
    :below(bound) => value < F64(bound)
    :at_most(bound) => value <= F64(bound)
    :above(bound) => value > F64(bound)
    :at_least(bound) => value >= F64(bound)
    :equal_to(wanted) => value == F64(wanted)
    :between(low, high) => F64(low) <= value <= F64(high)
    :one_of(wanted) => wanted.any(one => value == F64(one))
    :opposite(inner) => not inner.holds(value)
    :both(left, right) => left.holds(value) and right.holds(value)
    :either(left, right) => left.holds(value) or right.holds(value)
    :all_of(parts) => parts.all(part => part.holds(value))
    :any_of(parts) => parts.any(part => part.holds(value))
  }
}

pub fn Formula.condition(self) -> Condition<Int> {
  match self {
    :below(bound) => Condition<Int>.below(bound)
    :at_most(bound) => Condition<Int>.at_most(bound)
    :above(bound) => Condition<Int>.above(bound)
    :at_least(bound) => Condition<Int>.at_least(bound)
    :equal_to(wanted) => Condition<Int>.equal_to(wanted)
    :between(low, high) => Condition<Int>.between(low, high)
    :one_of(wanted) => Condition.one_of(ints(wanted))
    :opposite(inner) => inner.condition().not()
    :both(left, right) => left.condition().and(right.condition())
    :either(left, right) => left.condition().or(right.condition())
    :all_of(parts) => Condition.all_of(parts.map(part => part.condition()))
    :any_of(parts) => Condition.any_of(parts.map(part => part.condition()))
  }
}
