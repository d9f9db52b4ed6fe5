// A summary of values of which some may be missing.
//
// This isn't a field of Summary, because a program that has recorded its saved types stops building
// if the code that reads a Summary changes. See test/upgrading.sh.

import ./answers { Answer, MatchCount }
import ./conditions { Condition }
import ./summaries { Summary }

// `count` is the number of rows, whether their values are present or missing.
pub type Column<T: Ordered + Owned + Copy> {
  pub readonly present: Summary<T>,
  pub readonly missing: Int,
  pub readonly count: Int,
} where 0 <= missing <= count and count - missing == present.count

Column is Equal

// A column with nothing missing.
pub fn Column.of(take present: Summary<T>) -> Column<T> { Column.of_parts(present, 0) }

internal fn Column.of_parts(take present: Summary<T>, missing: Int) -> Column<T> {
  Column { count: present.count + missing, present, missing }
}

// Says whether none, some or all of the rows match a condition, or that the column doesn't show it.
pub fn Column.ask(self, condition: Condition<T>) -> Answer {
  @count_matches(condition).answer(@count)
}

// Returns the fewest and the most rows that can match a condition.
pub fn Column.count_matches(self, condition: Condition<T>) -> MatchCount {
  MatchCount { at_least, at_most } = @present.count_matches(condition)
  missing = if condition.matches_optional(none) { @missing } else { 0 }
  MatchCount { at_least: at_least + missing, at_most: at_most + missing }
}
