// A summary of values of which some may be missing.
//
// This isn't a field of Summary, because a program that has recorded its saved types stops building
// if the code that reads a Summary changes. See test/upgrading.sh.

import bytes { Bytes }
import json { Json }
import ./answers { Answer, MatchCount }
import ./conditions { Condition }
import ./ranges { Range }
import ./summaries { Summary }

// `count` is the number of rows, whether their values are present or missing.
pub type Column<T: Ordered + Owned + Copy> {
  pub readonly present: Summary<T>,
  pub readonly missing: Int,
  pub readonly count: Int,
} where 0 <= missing <= count and count - missing == present.count

Column is Equal

// A column with nothing missing.
pub fn Column.of(take present: Summary<T>) -> Column<T> { Column.of_parts(present, 0) }

internal fn Column.of_parts(take present: Summary<T>, missing: Int) -> Column<T> {
  Column { count: present.count + missing, present, missing }
}

// Rebuilds a column from its `present.ranges` and its `missing`. Returns none if no column could
// have them.
pub fn Column.of_ranges(take saved: List<Range<T>>, missing: Int) -> Column<T>? {
  present = try Summary.of_ranges(saved)
  if not (0 <= missing <= Int.max_value() - present.count) { return none }
  Column.of_parts(present, missing)
}

// A stored range, or with no ends, the count of missing values.
pub data Entry<T: Ordered + Owned + Copy> { low: T?, high: T?, count: Int }

Entry<T: Ordered + Owned + Copy + Json> is Json
Entry<T: Ordered + Owned + Copy + Bytes<For>> is Bytes

// In JSON or bytes, a column is written as its ranges, and then one more entry if any values are
// missing. So a stored Summary reads as a Column, and a Summary's reader refuses a column whose
// missing values it would lose.
pub Column<T: Ordered + Owned + Copy> is StandIn {
  rejection = "must be rising ranges that don't overlap, with counts that fit their ends, and then any count of missing values"

  fn stand_in(self) -> List<Entry<T>> { @entries() }

  fn from_stand_in(take entries: List<Entry<T>>) -> Column<T>? { Column.of_entries(entries) }
}

fn Column.entries(self) -> List<Entry<T>> {
  var entries = @present.ranges.map(Range { low, high, count } => Entry<T> { low, high, count })
  if @missing > 0 {
    entries.push(Entry { low: none, high: none, count: @missing })
  }

  entries
}

fn Column.of_entries(entries: [Entry<T>]) -> Column<T>? {
  var saved = List<Range<T>>(), missing = 0
  for at, entry in entries {
    if at == entries.size - 1 and entry.low is none and entry.high is none {
      missing = entry.count
    } else {
      saved.push(Range { low: try entry.low, high: try entry.high, count: entry.count })
    }
  }

  Column.of_ranges(saved, missing)
}

// Says whether none, some or all of the rows match a condition, or that the column doesn't show it.
pub fn Column.ask(self, condition: Condition<T>) -> Answer {
  @count_matches(condition).answer(@count)
}

// Returns the fewest and the most rows that can match a condition.
pub fn Column.count_matches(self, condition: Condition<T>) -> MatchCount {
  MatchCount { at_least, at_most } = @present.count_matches(condition)
  missing = if condition.matches_optional(none) { @missing } else { 0 }
  MatchCount { at_least: at_least + missing, at_most: at_most + missing }
}
