// Reading a stored summary as a column, and a stored column as a summary. optionals.tests has the
// one exception.

import bytes { Bytes }
import covering { Column, Condition, Summary }
import json { Json }
import ../helpers { summary_of }
import ./formats { Format }
import ./samples { column_sample }

test "a stored summary is a column with nothing missing" {
  column = json.decode<Column<Int>>(`[{"low":1,"high":5,"count":3}]`)
  expect column.count == 3 and column.ask(Condition.missing()) == :no_match
}

data OldFooter is Json, Bytes { name: Text, delays: Summary<Int> }
data Footer is Json, Bytes { name: Text, delays: Column<Int> }

test "a stored summary inside a program's own record reads as a column" {
  before = OldFooter { name: "Mon", delays: summary_of([1, 3, 5, 90], 2) }
  format = each(Format.all)
  expect format.read<Footer>(format.write(before))
    == Footer { name: "Mon", delays: Column.of(before.delays) }
}

test "a column with missing values isn't read as a summary, which would drop them" {
  format = each(Format.all)
  expect format.read<Summary<Int>>(column_sample().stored(format)) is none
}
