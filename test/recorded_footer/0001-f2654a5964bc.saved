// `stet accept` wrote this. Don't edit it (stet doc SCHEMAS).
stet 55
program src/main.stet

type ./from_deps/local_covering/src/columns.VersionedValue<./src/main.Price> in json by std/format.Coded<std/jsonwalk.Format>
  sum -	565347fb7d33e15ef8a441e59e220d78
  step 1 98b9fc19	-	8c6ae62a4f3ad95f	new

type ./src/main.Footer in bytes by std/format.Coded<std/bytes.Format<std/bytes.Anywhere>>
  sum -	7f894322fb7cb2c2d65134be50e5b282 read
  step 1 98b9fc19	-	928221eec90a3300	new

type ./src/main.Footer in json by std/format.Coded<std/jsonwalk.Format>
  sum -	7f894322fb7cb2c2d65134be50e5b282 read
  step 1 98b9fc19	-	928221eec90a3300	new

type ./src/main.Till in json by std/format.Coded<std/jsonwalk.Format>
  sum -	17b4b48196af4843768700ead204b4ae read
  step 1 98b9fc19	-	45b7f7f60dba3cf8	new

type ./src/main.Version in bytes by std/format.Coded<std/bytes.Format<std/bytes.Anywhere>>
  sum -	62d6684c8bc3c2cd5ffc345b80a5c49f
  step 1 98b9fc19	-	61e15c2244c66a01	new

copy from_deps/local_covering/covering.stet	import
  import ./src/columns
  import ./src/summaries

copy from_deps/local_covering/covering.stet	Summary
  pub type Summary<T: Ordered + Owned + Copy> = summaries.Summary<T>

copy from_deps/local_covering/covering.stet	Column
  pub type Column<T: Ordered + Owned + Copy> = columns.Column<T>

copy from_deps/local_covering/src/columns.stet	import
  import bytes { Bytes }
  import format
  import json { Json }
  import ./ranges { Range }
  import ./summaries { Summary }

copy from_deps/local_covering/src/columns.stet	entry_names
  const entry_names = format.Names { all: ["low", "high", "count", format.version_member] }

copy from_deps/local_covering/src/columns.stet	low_name
  const low_name = member_name("low", 0)

copy from_deps/local_covering/src/columns.stet	high_name
  const high_name = member_name("high", 1)

copy from_deps/local_covering/src/columns.stet	count_name
  const count_name = member_name("count", 2)

copy from_deps/local_covering/src/columns.stet	member_name
  fn member_name(text: Str, place: Int) -> format.Name {
    (first, second) = json.Format.spellings(text, :member)
    format.Name { text, place, first, second }
  }

copy from_deps/local_covering/src/columns.stet	Entry is Json
  pub Entry<T: Ordered + Owned + Copy + Json> is Json {
    fn features() -> format.Features { format.features_of<T, json.Format> }

    fn put_to(self, edit out: json.Out, depth: format.Levels) {
      if @low is some(low) and @high is some(high) {
        out.open_record(3)
        out.member(low_name, false)
        low.put_to(edit out, depth)
        out.member(high_name, true)
        high.put_to(edit out, depth)
        out.member(count_name, true)
      } else {
        out.open_record(1)
        out.member(count_name, false)
      }

      out.put_int(@count)
      out.close(:record)
    }

    fn get_from<I: format.Reader of json.In>(edit input: I, depth: format.Levels) -> Entry<T>? {
      _ = format.to_keep<VersionedValue<T>, json.Format>

      record = try input.begin_record()
      var low: T? = none, high: T? = none, count: Int? = none, has_version: Bool? = none
      for seen in 0..input.most() {
        match try input.member(entry_names, min(seen, 4), seen) {
          -1 => _ = try input.skip_unknown(record)
          0 if low is none => low = try T.get_from(edit input, depth)
          1 if high is none => high = try T.get_from(edit input, depth)
          2 if count is none => count = try input.int()
          3 if has_version is none => has_version = try input.version(1)
          0..=3 => {
            input.unfit(:duplicate)
            return none
          }
          else => {
            has_ends = low is not none and high is not none
            if count is some(number) and (has_ends or seen == 1) {
              return Entry { low, high, count: number }
            }

            input.missing(if count is none { "count" } else if low is none { "low" } else { "high" })
            return none
          }
        }
      }

      input.unfit(:too_many)
      none
    }
  }

copy from_deps/local_covering/src/columns.stet	VersionedValue
  pub data VersionedValue<T> { value: T }

copy from_deps/local_covering/src/columns.stet	VersionedValue is Json
  VersionedValue<T: Json> is Json { is_saved = has_upgrade<T> }

copy from_deps/local_covering/src/columns.stet	has_upgrade
  const has_upgrade<T: Json>: Bool = format.layout<T, json.Format>.types.any(type => {
    type.laid is :record(record) and record.version > 1
  })

copy from_deps/local_covering/src/columns.stet	Column
  pub type Column<T: Ordered + Owned + Copy> {
    pub readonly present: Summary<T>,
    pub readonly missing: Int,
    pub readonly count: Int,
  } where 0 <= missing <= count and count - missing == present.count

copy from_deps/local_covering/src/columns.stet	Column is Equal
  Column is Equal

copy from_deps/local_covering/src/columns.stet	Column.of_parts
  internal fn Column.of_parts(take present: Summary<T>, missing: Int) -> Column<T> {
    Column { count: present.count + missing, present, missing }
  }

copy from_deps/local_covering/src/columns.stet	Column.of_ranges
  pub fn Column.of_ranges(take saved: List<Range<T>>, missing: Int) -> Column<T>? {
    present = try Summary.of_ranges(saved)
    if not (0 <= missing <= Int.max_value() - present.count) { return none }
    Column.of_parts(present, missing)
  }

copy from_deps/local_covering/src/columns.stet	Entry
  pub data Entry<T: Ordered + Owned + Copy> { low: T?, high: T?, count: Int }

copy from_deps/local_covering/src/columns.stet	Entry is Bytes
  Entry<T: Ordered + Owned + Copy + Bytes<For>> is Bytes

copy from_deps/local_covering/src/columns.stet	Column is StandIn
  pub Column<T: Ordered + Owned + Copy> is StandIn {
    rejection = "must be a summary's ranges, and then the count of any missing values"

    fn stand_in(self) -> List<Entry<T>> { @entries() }

    fn from_stand_in(take entries: List<Entry<T>>) -> Column<T>? { Column.of_entries(entries) }
  }

copy from_deps/local_covering/src/columns.stet	Column.entries
  fn Column.entries(self) -> List<Entry<T>> {
    var entries = @present.ranges.map(Range { low, high, count } => Entry<T> { low, high, count })
    if @missing > 0 {
      entries.push(Entry { low: none, high: none, count: @missing })
    }

    entries
  }

copy from_deps/local_covering/src/columns.stet	Column.of_entries
  fn Column.of_entries(entries: [Entry<T>]) -> Column<T>? {
    var saved = List<Range<T>>(), missing = 0
    for at, entry in entries {
      if at == entries.size - 1 and entry.low is none and entry.high is none {
        missing = entry.count
      } else {
        saved.push(Range { low: try entry.low, high: try entry.high, count: entry.count })
      }
    }

    Column.of_ranges(saved, missing)
  }

copy from_deps/local_covering/src/order.stet	is_ordered
  pub fn is_ordered<T: Ordered>(value: T) -> Bool { value == value }

copy from_deps/local_covering/src/ranges.stet	import
  import bytes { Bytes }
  import json { Json }
  import ./order

copy from_deps/local_covering/src/ranges.stet	Range
  pub data Range<T: Ordered + Owned + Copy> { low: T, high: T, count: Int }

copy from_deps/local_covering/src/ranges.stet	Range is Json
  Range<T: Ordered + Owned + Copy + Json> is Json

copy from_deps/local_covering/src/ranges.stet	Range is Bytes
  Range<T: Ordered + Owned + Copy + Bytes<For>> is Bytes

copy from_deps/local_covering/src/ranges.stet	Range.is_possible
  internal fn Range.is_possible(self) -> Bool {
    order.is_ordered(@low)
      and order.is_ordered(@high)
      and ((@low == @high and @count >= 1) or (@low < @high and @count >= 2))
  }

copy from_deps/local_covering/src/summaries.stet	import
  import ./ranges { Range }

copy from_deps/local_covering/src/summaries.stet	Summary
  pub type Summary<T: Ordered + Owned + Copy> {
    pub readonly ranges: List<Range<T>>,
    pub readonly count: Int,
  } where count >= 0

copy from_deps/local_covering/src/summaries.stet	Summary is Equal
  Summary is Equal

copy from_deps/local_covering/src/summaries.stet	Summary.of_ranges
  pub fn Summary.of_ranges(take saved: List<Range<T>>) -> Summary<T>? {
    var count = 0
    for at, range in saved {
      if not range.is_possible() or (at > 0 and saved[at - 1].high >= range.low) { return none }
      count = try count.checked_add(range.count)
    }

    Summary { ranges: saved, count }
  }

copy from_deps/local_covering/src/summaries.stet	Summary is StandIn
  pub Summary<T: Ordered + Owned + Copy> is StandIn {
    rejection = "must be rising ranges that don't overlap, with counts that fit their ends"

    fn stand_in(self) -> List<Range<T>> { @ranges }

    fn from_stand_in(take saved: List<Range<T>>) -> Summary<T>? { Summary.of_ranges(saved) }
  }

copy src/main.stet	import
  import bytes { Bytes }
  import json { Json }
  import ../from_deps/local_covering/covering { Column, Summary }

copy src/main.stet	Version
  data Version is Ordered, Json, Bytes { major: Int, minor: Int }

copy src/main.stet	Footer
  data Footer { sizes: Summary<Int>, delays: Column<Int>, clients: Column<Version> }

copy src/main.stet	Footer is Bytes
  Footer is Bytes

copy src/main.stet	Footer is Json
  Footer is Json { is_saved = true }

copy src/main.stet	Price
  data Price is Ordered { cents: Int }

copy src/main.stet	PriceV1
  data PriceV1 is Json { dollars: u8 }

copy src/main.stet	Price is Json
  Price is Json {
    version = 2
    fn upgrade(take old: PriceV1) -> Price { Price { cents: Int(old.dollars) * 100 } }
  }

copy src/main.stet	Till
  data Till { prices: Column<Price> }

copy src/main.stet	Till is Json
  Till is Json { is_saved = true }
