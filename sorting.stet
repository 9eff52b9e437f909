// The merge sort itself, on a buffer that has been validated.

import ./framing { Prefix, prefetch_distance }
import ./merging { merge }
import ./records { Be16, Be32, Byte, Format, Le16, Le32, Varint, record_at }
import ./stretch { sort_stretch, stretch_limit }

// The records at start..end are sorted.
data Run { start: Int, end: Int }

fn Run.center(self) -> Int { @start + (@end - @start) / 2 }

// Sorts all the records, and returns how many bytes it copied. Since it's inlined, a caller whose
// prefix is a constant gets only the code for that one.
pub inline fn sort_records<E>(
  edit buffer: [u8],
  prefix: Prefix,
  edit scratch: [u8],
  before: fn([u8], [u8]) -> Bool fails E,
) -> Int fails E {
  match prefix {
    :byte => sort_in_format(edit buffer, Byte {}, edit scratch, before)
    :le16 => sort_in_format(edit buffer, Le16 {}, edit scratch, before)
    :be16 => sort_in_format(edit buffer, Be16 {}, edit scratch, before)
    :le32 => sort_in_format(edit buffer, Le32 {}, edit scratch, before)
    :be32 => sort_in_format(edit buffer, Be32 {}, edit scratch, before)
    :varint => sort_in_format(edit buffer, Varint {}, edit scratch, before)
  }
}

fn sort_in_format<E>(
  edit bytes: [u8],
  format: any Format,
  edit scratch: [u8],
  before: fn([u8], [u8]) -> Bool fails E,
) -> Int fails E {
  var run = Run { start: 0, end: 0 }
  moved = make_next_run(edit bytes, edit run, format, edit scratch, before)
  if run.end == bytes.size { return moved }
  moved + sort_span(edit bytes, edit run, 0, bytes.size, format, edit scratch, before)
}

// Merges all the runs whose centers are in low..high, of which `run` is the first, and leaves `run`
// as the one after them. Halving the span balances the merges, however long each run turns out to
// be (as in powersort).
fn sort_span<E>(
  edit bytes: [u8],
  edit run: Run,
  low: Int,
  high: Int,
  format: any Format,
  edit scratch: [u8],
  before: fn([u8], [u8]) -> Bool fails E,
) -> Int fails E {
  if run.center() >= high { return 0 }
  if run.end >= high {
    return make_next_run(edit bytes, edit run, format, edit scratch, before)
  }

  start = run.start
  half = low + (high - low) / 2

  // allow(may-not-terminate): Each span is half of this one, and a span of one byte isn't split.
  var moved = sort_span(edit bytes, edit run, low, half, format, edit scratch, before)
  middle = run.start
  moved += sort_span(edit bytes, edit run, half, high, format, edit scratch, before)
  moved + merge(edit bytes[start..run.start], middle - start, format, edit scratch, before)
}

// Moves `run` on to the next one, and returns how many bytes it copied. That's the records that are
// in order already if there are enough of them, and otherwise a stretch that it sorts. After the
// last run comes an empty one.
fn make_next_run<E>(
  edit bytes: [u8],
  edit run: Run,
  format: any Format,
  edit scratch: [u8],
  before: fn([u8], [u8]) -> Bool fails E,
) -> Int fails E {
  start = run.end
  in_order = size_in_order(bytes[start..], format, before)
  run = Run { start, end: start + in_order }
  if run.end == bytes.size or in_order >= stretch_limit(scratch.size) / 2 { return 0 }
  size = sort_stretch(edit bytes[start..], in_order, format, edit scratch, before) else return 0
  run.end = start + size
  2 * size
}

// Returns the size of the sorted run that the records begin with.
fn size_in_order<E>(bytes: [u8], format: any Format, before: fn([u8], [u8]) -> Bool fails E) -> Int
    fails E {
  if bytes.is_empty() { return 0 }
  var last = record_at(bytes, format, 0)
  while last.end() < bytes.size {
    bytes.prefetch(last.end() + prefetch_distance)
    next = record_at(bytes, format, last.end())
    if before(next.payload(), last.payload()) { break }
    last = next
  }

  last.end()
}
