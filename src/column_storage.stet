// How a column is written and read, as JSON and as bytes.
//
// All of this code is frozen. A program that saves a column has a copy of it in its saved/ folder.
// If the code changes, even with the same behavior, that program may stop building until its author
// confirms the change. Comments and claims aren't recorded, so they can be edited.
// test/frozen_code.sh builds such a program.

part of columns

// A stored range, or with no ends, the count of missing values.
pub data Entry<T: Ordered + Owned + Copy> { low: T?, high: T?, count: Int }

Entry<T: Ordered + Owned + Copy + Bytes<For>> is Bytes

// In JSON or bytes, a column is written as its ranges, and then one more entry if any values are
// missing. So a stored Summary reads as a Column, and a Summary's reader refuses a column whose
// missing values it would lose. Neither holds for the bytes of a T that's stored as an optional,
// where a range's end can look like one that isn't there.
pub Column<T: Ordered + Owned + Copy> is StandIn {
  rejection = "must be a summary's ranges, and then the count of any missing values"

  fn stand_in(self) -> List<Entry<T>> { @entries() }

  fn from_stand_in(take entries: List<Entry<T>>) -> Column<T>? { Column.of_entries(entries) }
}

fn Column.entries(self) -> List<Entry<T>> {
  claim @is_stored_as(result)

  var entries = @present.ranges.map(Range { low, high, count } => Entry<T> { low, high, count })
  if @missing > 0 {
    entries.push(Entry { low: none, high: none, count: @missing })
  }

  entries
}

fn Column.of_entries(entries: [Entry<T>]) -> Column<T>? {
  claim if result is some(column) { column.is_valid() }
  claim every column: Column<T> {
    if column.is_valid() and column.is_stored_as(entries) {
      result is some(read) and identical(read, column)
    }
  }

  var saved = List<Range<T>>(), missing = 0
  for at, entry in entries {
    invariant every column: Column<T> {
      if column.is_stored_as(entries) {
        identical(saved, column.present.ranges[..min(at, column.present.ranges.size)])
          and missing == if at == entries.size { column.missing } else { 0 }
      }
    }

    if at == entries.size - 1 and entry.low is none and entry.high is none {
      missing = entry.count
    } else {
      saved.push(Range { low: try entry.low, high: try entry.high, count: entry.count })
    }
  }

  Column.of_ranges(saved, missing)
}

spec fn Column.is_stored_as(self, entries: [Entry<T>]) -> Bool {
  size = @present.ranges.size
  entries.size == size + Int(@missing > 0)
    and (every at, range in @present.ranges {
      identical(entries[at].low, some(range.low))
        and identical(entries[at].high, some(range.high))
        and entries[at].count == range.count
    })
    and if @missing > 0 {
      entries[size].low is none and entries[size].high is none and entries[size].count == @missing
    }
}

// The rest is an entry's JSON, whose reader is written by hand.
//
// A record's usual reader skips the names that it doesn't know, so it can't tell a bare count from
// a range whose ends have other names. A `json.Unknown` field could, but then the strict readers
// would accept unknown names too, and the bytes couldn't be proved to read back.

const entry_names = format.Names { all: ["low", "high", "count", format.version_member] }

const low_name = member_name("low", 0)
const high_name = member_name("high", 1)
const count_name = member_name("count", 2)

fn member_name(text: Str, place: Int) -> format.Name {
  (first, second) = json.Format.spellings(text, :member)
  format.Name { text, place, first, second }
}

// Stet can't see which types a hand-written reader reads, and it rejects an `upgrade` that it
// thinks is never called. So the reader names this in `to_keep`. It only counts as saved if there's
// an `upgrade` in T, so that other programs have nothing more to record.
pub data VersionedValue<T> { value: T }

VersionedValue<T: Json> is Json { is_saved = has_upgrade<T> }

const has_upgrade<T: Json>: Bool = format.layout<T, json.Format>.types.any(type => {
  type.laid is :record(record) and record.version > 1
})

pub Entry<T: Ordered + Owned + Copy + Json> is Json {
  fn features() -> format.Features { format.features_of<T, json.Format> }

  fn put_to(self, edit out: json.Out, depth: format.Levels) {
    if @low is some(low) and @high is some(high) {
      out.open_record(3)
      out.member(low_name, false)
      low.put_to(edit out, depth)
      out.member(high_name, true)
      high.put_to(edit out, depth)
      out.member(count_name, true)
    } else {
      out.open_record(1)
      out.member(count_name, false)
    }

    out.put_int(@count)
    out.close(:record)
  }

  // Accepts a bare count, or what a Range's reader would.
  fn get_from<I: format.Reader of json.In>(edit input: I, depth: format.Levels) -> Entry<T>? {
    // This reads nothing. It tells Stet that a T is read here, so T's `upgrade` counts as used.
    _ = format.to_keep<VersionedValue<T>, json.Format>

    record = try input.begin_record()
    var low: T? = none, high: T? = none, count: Int? = none, has_version: Bool? = none

    // `seen` is how many members have been read, whatever their names were.
    for seen in 0..input.most() {
      // `member` gives a position in `entry_names`, or -1 for another name, or 4 at the end of the
      // object. Its second argument is only a guess at that result, for speed. Members tend to come
      // in order, so the guess is `seen`, but no result is above 4.
      match try input.member(entry_names, min(seen, 4), seen) {
        -1 => _ = try input.skip_unknown(record)
        0 if low is none => low = try T.get_from(edit input, depth)
        1 if high is none => high = try T.get_from(edit input, depth)
        2 if count is none => count = try input.int()

        // A Range's reader accepts a version, so this does too. `has_version` is only set so that a
        // second one reaches the next arm, which refuses any of the four names that's repeated.
        3 if has_version is none => has_version = try input.version(1)
        0..=3 => {
          input.unfit(:duplicate)
          return none
        }
        else => {
          // The object has ended. With `seen == 1` the count was its only member, so it's a bare
          // count of missing values. Any other entry needs both ends, or else a range whose ends
          // have names that we don't know would be taken for missing values.
          has_ends = low is not none and high is not none
          if count is some(number) and (has_ends or seen == 1) {
            return Entry { low, high, count: number }
          }

          input.missing(if count is none { "count" } else if low is none { "low" } else { "high" })
          return none
        }
      }
    }

    input.unfit(:too_many)
    none
  }
}
