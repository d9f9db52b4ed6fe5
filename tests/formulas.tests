// A model of conditions, as trees that are evaluated the obvious way.

import covering { Condition }
import ./helpers { Small, ints }

pub type Formula =
  | anything
  | nothing
  | missing
  | present
  | below(Small)
  | at_most(Small)
  | above(Small)
  | at_least(Small)
  | equal_to(Small)
  | between(Small, Small)
  | one_of(List<Small>)
  | opposite(Formula)
  | both(Formula, Formula)
  | either(Formula, Formula)
  | all_of(List<Formula>)
  | any_of(List<Formula>)

// The value is a float so that it can lie between any two bounds.
pub fn Formula.holds(self, value: F64) -> Bool {
  match self {
    :anything | :present => true
    :nothing | :missing => false
    :below(bound) => value < F64(bound)
    :at_most(bound) => value <= F64(bound)
    :above(bound) => value > F64(bound)
    :at_least(bound) => value >= F64(bound)
    :equal_to(wanted) => value == F64(wanted)
    :between(low, high) => F64(low) <= value <= F64(high)
    :one_of(wanted) => wanted.any(one => value == F64(one))
    :opposite(inner) => not inner.holds(value)
    :both(left, right) => left.holds(value) and right.holds(value)
    :either(left, right) => left.holds(value) or right.holds(value)
    :all_of(parts) => parts.all(part => part.holds(value))
    :any_of(parts) => parts.any(part => part.holds(value))
  }
}

// SQL's truths are numbered so that "and" is the least of its parts, "or" is the greatest, and
// "not" changes the sign.
pub const yes = 1
pub const unknown = 0
pub const no = -1

pub fn Formula.truth(self, value: F64?) -> Int {
  if value is some(present) {
    return if @holds(present) { yes } else { no }
  }

  match self {
    :anything | :missing => yes
    :nothing | :present => no
    :below(_) | :at_most(_) | :above(_) | :at_least(_) | :equal_to(_) | :between(_, _) => unknown
    :one_of(wanted) => if wanted.is_empty() { no } else { unknown }
    :opposite(inner) => -inner.truth(none)
    :both(left, right) => min(left.truth(none), right.truth(none))
    :either(left, right) => max(left.truth(none), right.truth(none))
    :all_of(parts) => parts.map(part => part.truth(none)).min() else yes
    :any_of(parts) => parts.map(part => part.truth(none)).max() else no
  }
}

pub fn Formula.condition(self) -> Condition<Int> {
  match self {
    :anything => Condition<Int>.anything()
    :nothing => Condition<Int>.nothing()
    :missing => Condition<Int>.missing()
    :present => Condition<Int>.present()
    :below(bound) => Condition<Int>.below(bound)
    :at_most(bound) => Condition<Int>.at_most(bound)
    :above(bound) => Condition<Int>.above(bound)
    :at_least(bound) => Condition<Int>.at_least(bound)
    :equal_to(wanted) => Condition<Int>.equal_to(wanted)
    :between(low, high) => Condition<Int>.between(low, high)
    :one_of(wanted) => Condition.one_of(ints(wanted))
    :opposite(inner) => inner.condition().not()
    :both(left, right) => left.condition().and(right.condition())
    :either(left, right) => left.condition().or(right.condition())
    :all_of(parts) => Condition.all_of(parts.map(part => part.condition()))
    :any_of(parts) => Condition.any_of(parts.map(part => part.condition()))
  }
}
