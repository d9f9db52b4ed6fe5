// How a column's entries are written and read as JSON.
//
// A record's usual reader skips the names that it doesn't know, so it can't tell a bare count from
// a range whose ends have other names. A `json.Unknown` field could, but then the strict readers
// would accept unknown names too, and the bytes couldn't be proved to read back.

part of columns

const entry_names = format.Names { all: ["low", "high", "count", format.version_member] }

const low_name = member_name("low", 0)
const high_name = member_name("high", 1)
const count_name = member_name("count", 2)

fn member_name(text: Str, place: Int) -> format.Name {
  (first, second) = json.Format.spellings(text, :member)
  format.Name { text, place, first, second }
}

pub Entry<T: Ordered + Owned + Copy + Json> is Json {
  fn features() -> format.Features { format.features_of<T, json.Format> }

  fn put_to(self, edit out: json.Out, depth: format.Levels) {
    if @low is some(low) and @high is some(high) {
      out.open_record(3)
      out.member(low_name, false)
      low.put_to(edit out, depth)
      out.member(high_name, true)
      high.put_to(edit out, depth)
      out.member(count_name, true)
    } else {
      out.open_record(1)
      out.member(count_name, false)
    }

    out.put_int(@count)
    out.close(:record)
  }

  // Accepts a bare count, or what a Range's reader would. `member` gives a position in
  // `entry_names`, or -1 for another name, or 4 at the end of the object.
  fn get_from<I: format.Reader of json.In>(edit input: I, depth: format.Levels) -> Entry<T>? {
    _ = format.to_keep<VersionedValue<T>, json.Format>

    record = try input.begin_record()
    var low: T? = none, high: T? = none, count: Int? = none, has_version: Bool? = none
    for seen in 0..input.most() {
      match try input.member(entry_names, min(seen, 4), seen) {
        -1 => _ = try input.skip_unknown(record)
        0 if low is none => low = try T.get_from(edit input, depth)
        1 if high is none => high = try T.get_from(edit input, depth)
        2 if count is none => count = try input.int()
        3 if has_version is none => has_version = try input.version(1)
        0..=3 => {
          input.unfit(:duplicate)
          return none
        }
        else => {
          has_ends = low is not none and high is not none
          if count is some(number) and (has_ends or seen == 1) {
            return Entry { low, high, count: number }
          }

          input.missing(if count is none { "count" } else if low is none { "low" } else { "high" })
          return none
        }
      }
    }

    input.unfit(:too_many)
    none
  }
}

// Stet can't see which types a hand-written reader reads, and it rejects an `upgrade` that it
// thinks is never called. So the reader names this, which counts as saved if there's one in T.
pub data VersionedValue<T> { value: T }

VersionedValue<T: Json> is Json { is_saved = has_upgrade<T> }

const has_upgrade<T: Json>: Bool = format.layout<T, json.Format>.types.any(type => {
  type.laid is :record(record) and record.version > 1
})
