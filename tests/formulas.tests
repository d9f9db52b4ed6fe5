// A model of conditions, as trees that are evaluated the obvious way.

import covering { Condition }
import ./helpers { Small, ints }

pub type Formula =
  | below(Small)
  | at_most(Small)
  | above(Small)
  | at_least(Small)
  | equal_to(Small)
  | between(Small, Small)
  | one_of(List<Small>)
  | opposite(Formula)
  | both(Formula, Formula)
  | either(Formula, Formula)
  | all_of(List<Formula>)
  | any_of(List<Formula>)

pub fn Formula.holds(self, value: Int) -> Bool {
  match self {
    :below(bound) => value < bound
    :at_most(bound) => value <= bound
    :above(bound) => value > bound
    :at_least(bound) => value >= bound
    :equal_to(wanted) => value == wanted
    :between(low, high) => low <= value <= high
    :one_of(wanted) => ints(wanted).has(value)
    :opposite(inner) => not inner.holds(value)
    :both(left, right) => left.holds(value) and right.holds(value)
    :either(left, right) => left.holds(value) or right.holds(value)
    :all_of(parts) => parts.all(part => part.holds(value))
    :any_of(parts) => parts.any(part => part.holds(value))
  }
}

pub fn Formula.condition(self) -> Condition<Int> {
  match self {
    :below(bound) => Condition<Int>.below(bound)
    :at_most(bound) => Condition<Int>.at_most(bound)
    :above(bound) => Condition<Int>.above(bound)
    :at_least(bound) => Condition<Int>.at_least(bound)
    :equal_to(wanted) => Condition<Int>.equal_to(wanted)
    :between(low, high) => Condition<Int>.between(low, high)
    :one_of(wanted) => Condition.one_of(ints(wanted))
    :opposite(inner) => inner.condition().not()
    :both(left, right) => left.condition().and(right.condition())
    :either(left, right) => left.condition().or(right.condition())
    :all_of(parts) => Condition.all_of(parts.map(part => part.condition()))
    :any_of(parts) => Condition.any_of(parts.map(part => part.condition()))
  }
}
