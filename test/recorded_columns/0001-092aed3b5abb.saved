// `stet accept` wrote this. Don't edit it (stet doc SCHEMAS).
stet 55
program src/main.stet

type ./src/main.Footer in bytes by std/format.Coded<std/bytes.Format<std/bytes.Anywhere>>
  sum -	1ea16e387fdb39f81acf6533cc150240 read
  step 1 6909bd76	-	928221eec90a3300	new

type ./src/main.Till in json by std/format.Coded<std/jsonwalk.Format>
  sum -	15484c98f360a7558da16b1adb088558 read
  step 1 6909bd76	-	45b7f7f60dba3cf8	new

copy from_deps/local_covering/covering.stet	import
  import ./src/columns

copy from_deps/local_covering/covering.stet	Column
  pub type Column<T: Ordered + Owned + Copy> = columns.Column<T>

copy from_deps/local_covering/src/columns.stet	import
  import bytes { Bytes }
  import json { Json }
  import ./ranges { Range }
  import ./summaries { Summary }

copy from_deps/local_covering/src/columns.stet	Column
  pub type Column<T: Ordered + Owned + Copy> {
    pub readonly present: Summary<T>,
    pub readonly missing: Int,
    pub readonly count: Int,
  } where 0 <= missing <= count and count - missing == present.count

copy from_deps/local_covering/src/columns.stet	Column is Equal
  Column is Equal

copy from_deps/local_covering/src/columns.stet	Column.of_parts
  internal fn Column.of_parts(take present: Summary<T>, missing: Int) -> Column<T> {
    Column { count: present.count + missing, present, missing }
  }

copy from_deps/local_covering/src/columns.stet	Column.of_ranges
  pub fn Column.of_ranges(take saved: List<Range<T>>, missing: Int) -> Column<T>? {
    present = try Summary.of_ranges(saved)
    if not (0 <= missing <= Int.max_value() - present.count) { return none }
    Column.of_parts(present, missing)
  }

copy from_deps/local_covering/src/columns.stet	Entry
  pub data Entry<T: Ordered + Owned + Copy> { low: T?, high: T?, count: Int }

copy from_deps/local_covering/src/columns.stet	Entry is Json
  Entry<T: Ordered + Owned + Copy + Json> is Json

copy from_deps/local_covering/src/columns.stet	Entry is Bytes
  Entry<T: Ordered + Owned + Copy + Bytes<For>> is Bytes

copy from_deps/local_covering/src/columns.stet	Column is StandIn
  pub Column<T: Ordered + Owned + Copy> is StandIn {
    rejection = "must be a summary's ranges, and then the count of any missing values"

    fn stand_in(self) -> List<Entry<T>> { @entries() }

    fn from_stand_in(take entries: List<Entry<T>>) -> Column<T>? { Column.of_entries(entries) }
  }

copy from_deps/local_covering/src/columns.stet	Column.entries
  fn Column.entries(self) -> List<Entry<T>> {
    var entries = @present.ranges.map(Range { low, high, count } => Entry<T> { low, high, count })
    if @missing > 0 {
      entries.push(Entry { low: none, high: none, count: @missing })
    }

    entries
  }

copy from_deps/local_covering/src/columns.stet	Column.of_entries
  fn Column.of_entries(entries: [Entry<T>]) -> Column<T>? {
    var saved = List<Range<T>>(), missing = 0
    for at, entry in entries {
      if at == entries.size - 1 and entry.low is none and entry.high is none {
        missing = entry.count
      } else {
        saved.push(Range { low: try entry.low, high: try entry.high, count: entry.count })
      }
    }

    Column.of_ranges(saved, missing)
  }

copy from_deps/local_covering/src/order.stet	is_ordered
  pub fn is_ordered<T: Ordered>(value: T) -> Bool { value == value }

copy from_deps/local_covering/src/ranges.stet	import
  import bytes { Bytes }
  import json { Json }
  import ./order

copy from_deps/local_covering/src/ranges.stet	Range
  pub data Range<T: Ordered + Owned + Copy> { low: T, high: T, count: Int }

copy from_deps/local_covering/src/ranges.stet	Range is Json
  Range<T: Ordered + Owned + Copy + Json> is Json

copy from_deps/local_covering/src/ranges.stet	Range is Bytes
  Range<T: Ordered + Owned + Copy + Bytes<For>> is Bytes

copy from_deps/local_covering/src/ranges.stet	Range.is_possible
  internal fn Range.is_possible(self) -> Bool {
    order.is_ordered(@low)
      and order.is_ordered(@high)
      and ((@low == @high and @count >= 1) or (@low < @high and @count >= 2))
  }

copy from_deps/local_covering/src/summaries.stet	import
  import ./ranges { Range }

copy from_deps/local_covering/src/summaries.stet	Summary
  pub type Summary<T: Ordered + Owned + Copy> {
    pub readonly ranges: List<Range<T>>,
    pub readonly count: Int,
  } where count >= 0

copy from_deps/local_covering/src/summaries.stet	Summary is Equal
  Summary is Equal

copy from_deps/local_covering/src/summaries.stet	Summary.of_ranges
  pub fn Summary.of_ranges(take saved: List<Range<T>>) -> Summary<T>? {
    var count = 0
    for at, range in saved {
      if not range.is_possible() or (at > 0 and saved[at - 1].high >= range.low) { return none }
      count = try count.checked_add(range.count)
    }

    Summary { ranges: saved, count }
  }

copy from_deps/local_covering/src/summaries.stet	Summary is StandIn
  pub Summary<T: Ordered + Owned + Copy> is StandIn {
    rejection = "must be rising ranges that don't overlap, with counts that fit their ends"

    fn stand_in(self) -> List<Range<T>> { @ranges }

    fn from_stand_in(take saved: List<Range<T>>) -> Summary<T>? { Summary.of_ranges(saved) }
  }

copy src/main.stet	import
  import bytes { Bytes }
  import json { Json }
  import ../from_deps/local_covering/covering { Column }

copy src/main.stet	Price
  data Price { cents: Int }

copy src/main.stet	PriceV1
  data PriceV1 is Json { dollars: u8 }

copy src/main.stet	Price is Ordered
  Price is Ordered

copy src/main.stet	Price is Json
  Price is Json {
    version = 2
    fn upgrade(take old: PriceV1) -> Price { Price { cents: Int(old.dollars) * 100 } }
  }

copy src/main.stet	Footer
  data Footer is Bytes { delays: Column<Int> }

copy src/main.stet	Till
  data Till { delays: Column<Int>, prices: Column<Price> }

copy src/main.stet	Till is Json
  Till is Json { is_saved = true }
