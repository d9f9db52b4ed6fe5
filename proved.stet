// This file is only here for its proofs, and the package's users can't import it. Generic code is
// proved for the types that it's called with, so this calls it with each kind of value.

import ./covering { Capacity, Condition, Summarizer, Summary }
import ./gaps

// Two batches are summarized apart, and one is saved, read back and merged into the other. Returns
// whether the answer about them agrees with a search of every value.
fn answers_truly<T: Ordered + Owned + Copy, Gap: Ordered + Owned + Copy>(
  trial: Trial<T>,
  take measure: fn(T, T) -> Gap,
) -> Bool {
  claim if succeeds { result }

  var first = Summarizer.new(trial.first_capacity, measure)
  var second = Summarizer.new(trial.second_capacity, measure)
  first.add_all(trial.first)
  second.add_all(trial.second)
  saved = Summary.of_ranges(second.summary.ranges) else return false
  first.merge(saved)

  values = trial.first + trial.second
  matching = values.count(value => trial.condition.matches(value))
  match first.summary.ask(trial.condition) {
    :no_match => matching == 0
    :some_match => 0 < matching < values.size
    :all_match => matching == values.size
    :cannot_tell => true
  }
}

pub data Trial<T: Ordered + Owned + Copy> {
  first: List<T>,
  first_capacity: Capacity,
  second: List<T>,
  second_capacity: Capacity,
  condition: Condition<T>,
}

pub fn with_ints(trial: Trial<Int>) -> Bool { answers_truly(trial, gaps.ints) }

pub fn with_texts(trial: Trial<Text>) -> Bool { answers_truly(trial, gaps.texts) }

pub fn with_moments(trial: Trial<Moment>) -> Bool { answers_truly(trial, gaps.moments) }

pub fn with_floats(trial: Trial<F64>) -> Bool { answers_truly(trial, gaps.floats) }

// Between them, these reach every way to make a condition.
fn each_condition<T: Ordered + Owned + Copy>(value: T) -> Condition<T> {
  Condition.all_of([Condition.one_of([value]), Condition.below(value), Condition.anything()])
}

pub fn conditions_on_each_type(number: Int, text: Text, moment: Moment, float: F64) {
  _ = each_condition(number)
  _ = each_condition(text)
  _ = each_condition(moment)
  _ = each_condition(float)
}
