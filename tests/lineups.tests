// Compares searches with a slow model, which tries every batch that could have the same columns.

import covering { Answer, Column, Field, MatchCount, Search }
import ./formulas { Formula, no, yes }
import ./helpers { Few, Small, column_of, optional_ints }

type Name = Int where 0 <= it <= 2
type Row = [Small?; 3]
type Batch = List<Column<Int>>

type Query = on(Name, Formula) | opposite(Query) | both(Query, Query) | either(Query, Query)

fn column_at(batch: Batch, name: Name) -> Column<Int> { batch[name] }
fn value_at(row: Row, name: Name) -> Int? { row[name].map(value => Int(value)) }

fn Query.search(self) -> Search<Batch, Row> {
  match self {
    :on(name, formula) => Field(column_at(_, name), value_at(_, name)).matching(formula.condition())
    :opposite(inner) => inner.search().not()
    :both(left, right) => left.search().and(right.search())
    :either(left, right) => left.search().or(right.search())
  }
}

// The truths are numbered as in formulas.tests.
fn Query.truth(self, of_column: fn(Name, Formula) -> Int) -> Int {
  match self {
    :on(name, formula) => of_column(name, formula)
    :opposite(inner) => -inner.truth(of_column)
    :both(left, right) => min(left.truth(of_column), right.truth(of_column))
    :either(left, right) => max(left.truth(of_column), right.truth(of_column))
  }
}

fn Query.truth_of(self, row: Row) -> Int {
  @truth((name, formula) => formula.truth(row[name].map(value => F64(value))))
}

fn batch_of(rows: [Row], capacities: [Few; 3]) -> Batch {
  List.filled_by(3, name => column_of(optional_ints(rows.map(row => row[name])), capacities[name]))
}

fn answer_for(matching: Int, total: Int) -> Answer {
  if matching == 0 { :no_match } else if matching == total { :all_match } else { :some_match }
}

test "a row matches just when its query is true" (query: Query, row: Row) {
  expect query.search().matches(row) == (query.truth_of(row) == yes)
  expect query.search().not().matches(row) == (query.truth_of(row) == no)
}

test "a search is never wrong, however often a column appears" (
  query: Query,
  rows: List<Row>,
  capacities: [Few; 3],
) {
  (search, batch) = (query.search(), batch_of(rows, capacities))
  matching = rows.count(row => query.truth_of(row) == yes)
  count = search.count_matches(batch)
  expect 0 <= count.at_least <= matching <= count.at_most <= rows.size
  expect [answer_for(matching, rows.size), :cannot_tell].has(search.ask(batch))
}

// Every list of truths that a formula could have on a column's rows, in any order.
fn lineups(column: Column<Int>, formula: Formula) -> List<List<Int>> {
  var choices = List.filled(column.missing, [formula.truth(none)].list())
  for range in column.present.ranges {
    choices.push([formula.truth(F64(range.low))])
    if range.count > 1 { choices.push([formula.truth(F64(range.high))]) }

    // Each of the other values could be at any place in the range.
    halves = List.filled_by(2 * (range.high - range.low) + 1, at => 2 * range.low + at)
    inside = Set.of(halves.map(half => formula.truth(F64(half) / 2.0))).keys()
    for _ in 2..range.count { choices.push(inside) }
  }

  var found: List<List<Int>> = [[]]
  for truths in choices {
    var longer = Set<List<Int>>()
    for lineup in found {
      for at in 0..=lineup.size {
        for truth in truths { longer.add(lineup[..at] + [truth] + lineup[at..]) }
      }
    }

    found = longer.keys()
  }

  found
}

// How two parts are combined. Between them, these make every search of two parts.
data Joint { is_and: Bool, negates_left: Bool, negates_right: Bool, negates_all: Bool }

fn Joint.join(self, left: Query, right: Query) -> Query {
  (one, other) = (left.negated_if(@negates_left), right.negated_if(@negates_right))
  joined = if @is_and { Query.both(one, other) } else { Query.either(one, other) }
  joined.negated_if(@negates_all)
}

fn Query.negated_if(self, negates: Bool) -> Query {
  if negates { :opposite(self) } else { self }
}

// The lineups multiply quickly.
type FewRows = List<Row> where it.size <= 5

test "when each column appears once, the bounds and the answer are just what the lineups allow" (
  rows: FewRows,
  capacities: [Few; 3],
  formulas: [Formula; 3],
  joints: [Joint; 2],
) {
  pair = joints[0].join(:on(0, formulas[0]), :on(1, formulas[1]))
  last = Query.on(2, formulas[2])
  query = if each(true, false) { joints[1].join(pair, last) } else { joints[1].join(last, pair) }
  batch = batch_of(rows, capacities)

  // Reordering whole rows changes nothing, so the first column can stay in order.
  possible = List.filled_by(3, name => lineups(batch[name], formulas[name]))
  var counts = Set<Int>()
  for first in possible[0].filter(lineup => lineup.is_sorted()) {
    for second in possible[1] {
      for third in possible[2] {
        truths = List.filled_by(rows.size, at => [first[at], second[at], third[at]])
        counts.add(truths.count(row => query.truth((name, _) => row[name]) == yes))
      }
    }
  }

  reached = counts.keys().sorted()
  expect query.search().count_matches(batch)
    == MatchCount { at_least: reached[0], at_most: reached[reached.size - 1] }

  answers = Set.of(reached.map(matching => answer_for(matching, rows.size))).keys()
  expect query.search().ask(batch) == if answers.size == 1 { answers[0] } else { :cannot_tell }
}
