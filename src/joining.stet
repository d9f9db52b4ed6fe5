// Sorts a list of ranges, and joins them into fewer, for merging, dividing and closing many gaps.

part of ranges

pub fn sorted<T: Ordered + Owned + Copy>(take parts: List<Range<T>>) -> List<Range<T>> {
  claim never panics
  claim is_permutation(result, old parts)
  claim result.sum(part => part.count) == (old parts).sum(part => part.count)
  claim if (old parts).all(part => part.is_possible()) { are_sorted(result) }

  parts.sort_with((a, b) => a.low < b.low)
  parts
}

// Joins the parts that overlap, and leaves every gap open. The parts have to be sorted by their low
// ends.
pub fn join_overlapping<T: Ordered + Owned + Copy>(parts: [Range<T>]) -> List<Range<T>> {
  claim if are_sorted(parts) { is_union(result, parts) }
  claim result.sum(range => range.count) == parts.sum(part => part.count)
  claim result.size <= parts.size
  claim if are_apart(parts) { result == parts }
  claim if are_sorted(parts) and parts.sum(part => part.count) <= Int.max_value() {
    count_overflowed never called
  }

  join(parts, is_closed: List.filled(parts.size, false))
}

// Joins the parts that overlap, and part `at` with the next wherever `is_closed[at]`. The parts
// have to be sorted by their low ends.
pub fn join<T: Ordered + Owned + Copy>(parts: [Range<T>], is_closed: [Bool]) -> List<Range<T>> {
  require is_closed.size >= parts.size - 1
  spec is_sorted = are_sorted(parts)
  claim if is_sorted { are_apart(result) and is_grouping(result, parts) }
  claim result.sum(range => range.count) == parts.sum(part => part.count)
  claim parts.is_empty() or result.size <= parts.size - is_closed[..parts.size - 1].count_of(true)
  claim if is_sorted and not is_closed.has(true) { is_union(result, parts) }
  claim if are_apart(parts) and not parts.is_empty() {
    result.size == parts.size - is_closed[..parts.size - 1].count_of(true)
      and every at in 0..parts.size - 1 { spans_gap(result, parts, at) == is_closed[at] }
  }

  claim if is_sorted and parts.sum(part => part.count) <= Int.max_value() {
    count_overflowed never called
  }

  var joined = List<Range<T>>()
  for at, part in parts {
    // The ranges so far are a grouping of the parts so far.
    invariant if is_sorted { are_apart(joined) and is_grouping(joined, parts[..at]) }
    invariant at == 0 or joined.size <= at - is_closed[..at - 1].count_of(true)
    invariant if is_sorted and not is_closed.has(true) { is_union(joined, parts[..at]) }
    invariant if are_apart(parts) and at > 0 {
      joined.size == at - is_closed[..at - 1].count_of(true)
        and joined[joined.size - 1].high == parts[at - 1].high
        and every gap in 0..at - 1 { spans_gap(joined, parts, gap) == is_closed[gap] }
    }

    spec before = joined
    last = joined.size - 1
    if at > 0 and (part.low <= joined[last].high or is_closed[at - 1]) {
      prove if is_sorted {
        0 < joined[last].count + part.count <= parts.sum(one => one.count)
      }

      joined[last].absorb(part)
      proof if is_sorted { widening_groups(before, parts[..at], part, last, joined) }
    } else {
      joined.push(part)
      proof if is_sorted {
        inserting_groups(before, parts[..at], part, before.size, joined)
      }
    }
  }

  joined
}
