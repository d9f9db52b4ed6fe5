// `stet accept` wrote this. Don't edit it (stet doc SCHEMAS).
stet 55
program src/main.stet

type ./src/main.Footer in bytes by std/format.Coded<std/bytes.Format<std/bytes.Anywhere>>
  sum -	bbd8645f0b38ff979f7e1ad33f55f18e read
  step 1 48392c63	-	928221eec90a3300	new

type ./src/main.Footer in json by std/format.Coded<std/jsonwalk.Format>
  sum -	bbd8645f0b38ff979f7e1ad33f55f18e read
  step 1 48392c63	-	928221eec90a3300	new

copy from_deps/local_covering/covering.stet	import
  import ./src/summaries

copy from_deps/local_covering/covering.stet	Summary
  pub type Summary<T: Ordered + Owned + Copy> = summaries.Summary<T>

copy from_deps/local_covering/src/order.stet	is_ordered
  pub fn is_ordered<T: Ordered>(value: T) -> Bool { value == value }

copy from_deps/local_covering/src/ranges.stet	import
  import bytes { Bytes }
  import json { Json }
  import ./order

copy from_deps/local_covering/src/ranges.stet	Range
  pub data Range<T: Ordered + Owned + Copy> { low: T, high: T, count: Int }

copy from_deps/local_covering/src/ranges.stet	Range is Json
  Range<T: Ordered + Owned + Copy + Json> is Json

copy from_deps/local_covering/src/ranges.stet	Range is Bytes
  Range<T: Ordered + Owned + Copy + Bytes<For>> is Bytes

copy from_deps/local_covering/src/ranges.stet	Range.is_possible
  internal fn Range.is_possible(self) -> Bool {
    order.is_ordered(@low)
      and order.is_ordered(@high)
      and ((@low == @high and @count >= 1) or (@low < @high and @count >= 2))
  }

copy from_deps/local_covering/src/summaries.stet	import
  import ./ranges { Range }

copy from_deps/local_covering/src/summaries.stet	Summary
  pub type Summary<T: Ordered + Owned + Copy> {
    pub readonly ranges: List<Range<T>>,
    pub readonly count: Int,
  } where count >= 0

copy from_deps/local_covering/src/summaries.stet	Summary is Equal
  Summary is Equal

copy from_deps/local_covering/src/summaries.stet	Summary.of_ranges
  pub fn Summary.of_ranges(take saved: List<Range<T>>) -> Summary<T>? {
    var count = 0
    for at, range in saved {
      if not range.is_possible() or (at > 0 and saved[at - 1].high >= range.low) { return none }
      count = try count.checked_add(range.count)
    }

    Summary { ranges: saved, count }
  }

copy from_deps/local_covering/src/summaries.stet	Summary is StandIn
  pub Summary<T: Ordered + Owned + Copy> is StandIn {
    rejection = "must be rising ranges that don't overlap, with counts that fit their ends"

    fn stand_in(self) -> List<Range<T>> { @ranges }

    fn from_stand_in(take saved: List<Range<T>>) -> Summary<T>? { Summary.of_ranges(saved) }
  }

copy src/main.stet	import
  import bytes { Bytes }
  import json { Json }
  import ../from_deps/local_covering/covering { Summary }

copy src/main.stet	Footer
  data Footer { name: Text, delays: Summary<Int> }

copy src/main.stet	Footer is Bytes
  Footer is Bytes

copy src/main.stet	Footer is Json
  Footer is Json { is_saved = true }
