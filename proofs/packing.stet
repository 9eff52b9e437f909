part of packing

proof fn varint_ignores_the_rest(a: [u8], b: [u8], size: Int) {
  require 0 <= size <= min(a.size, b.size), a[..size] == b[..size]
  claim every i in 0..11 {
    if 0 < leb128.end(a, i) <= size { leb128.end(b, i) == leb128.end(a, i) }
  }

  claim every n in 0..size + 1 { leb128.value(a, n) == leb128.value(b, n) }
}

// A record's size depends only on the bytes of its prefix.
pub proof fn same_prefix(a: [u8], b: [u8], prefix: Prefix) {
  spec size = prefix_size(a, prefix)

  require 0 < size <= b.size, a[..size] == b[..size]

  claim prefix_size(b, prefix) == size, first_size(b, prefix) == first_size(a, prefix)

  varint_ignores_the_rest(a, b, size)
}

// Whole records don't change how the bytes after them are read.
pub proof fn joined(a: [u8], b: [u8], prefix: Prefix) {
  require is_whole(a, prefix)
  decreases a.size
  claim is_whole(a + b, prefix) == is_whole(b, prefix)
  claim records_in(a + b, prefix) == records_in(a, prefix) + records_in(b, prefix)

  if a.size == 0 {} else {
    size = first_size(a, prefix)
    same_prefix(a, a + b, prefix)
    joined(a[size..], b, prefix)
  }
}

// The first record is whole by itself.
pub proof fn first_record(bytes: [u8], prefix: Prefix) {
  spec size = first_size(bytes, prefix)

  require 0 < size <= bytes.size

  claim is_whole(bytes[..size], prefix), records_in(bytes[..size], prefix) == [bytes[..size]]
  claim first_size(bytes[..size], prefix) == size,
    prefix_size(bytes[..size], prefix) == prefix_size(bytes, prefix)

  same_prefix(bytes, bytes[..size], prefix)
}

// After one boundary, there's another just where the bytes between are whole.
pub proof fn between(bytes: [u8], prefix: Prefix, start: Int, end: Int) {
  require is_boundary(bytes, prefix, start), start <= end <= bytes.size
  claim is_boundary(bytes, prefix, end) == is_whole(bytes[start..end], prefix)

  joined(bytes[..start], bytes[start..end], prefix)
}

// A record that starts at a boundary and fits ends at one.
pub proof fn step(bytes: [u8], prefix: Prefix, at: Int) {
  require is_boundary(bytes, prefix, at), 0 < first_size(bytes[at..], prefix) <= bytes.size - at
  claim is_boundary(bytes, prefix, at + first_size(bytes[at..], prefix))

  size = first_size(bytes[at..], prefix)
  first_record(bytes[at..], prefix)
  between(bytes, prefix, at, at + size)
}

// The record at a boundary never reaches past a later one.
pub proof fn next_boundary(bytes: [u8], prefix: Prefix, at: Int, end: Int) {
  require is_boundary(bytes, prefix, at), is_boundary(bytes, prefix, end), at < end
  claim 0 < first_size(bytes[at..], prefix) <= end - at
  claim is_boundary(bytes, prefix, at + first_size(bytes[at..], prefix))

  between(bytes, prefix, at, end)
  same_prefix(bytes[at..end], bytes[at..], prefix)
  step(bytes, prefix, at)
}

pub proof fn packed_is_whole(bytes: [u8], prefix: Prefix, start: Int) {
  require 0 <= start <= bytes.size
  decreases bytes.size - start
  claim framing.is_packed(bytes, prefix, start) == is_whole(bytes[start..], prefix)

  size = first_size(bytes[start..], prefix)
  if 0 < size <= bytes.size - start { packed_is_whole(bytes, prefix, start + size) }
}

// The prover uses the lemmas that have an `about` by itself.

proof fn end_is_boundary(bytes: [u8], prefix: Prefix) {
  about is_whole(bytes, prefix)
  claim is_whole(bytes, prefix) == is_boundary(bytes, prefix, bytes.size)
}

proof fn record_ends_at_boundary(bytes: [u8], prefix: Prefix, at: Int, end: Int) {
  about record_end(bytes, prefix, at), is_boundary(bytes, prefix, end)
  spec next = record_end(bytes, prefix, at)
  claim if is_boundary(bytes, prefix, at) and is_boundary(bytes, prefix, end) and at < end {
    at < next <= end and is_boundary(bytes, prefix, next)
  }

  if is_boundary(bytes, prefix, at) and is_boundary(bytes, prefix, end) and at < end {
    next_boundary(bytes, prefix, at, end)
  }
}

proof fn same_as_itself(bytes: [u8], prefix: Prefix) {
  about is_whole(bytes, prefix)
  claim if is_whole(bytes, prefix) { has_same_records(bytes, bytes, prefix) }
}

proof fn same_in_two_steps(a: [u8], b: [u8], c: [u8], prefix: Prefix) {
  about has_same_records(a, b, prefix), has_same_records(b, c, prefix)
  claim if has_same_records(a, b, prefix) and has_same_records(b, c, prefix) {
    has_same_records(a, c, prefix)
  }
}

// The boundaries before a change stay where they are.
pub proof fn same_start(now: [u8], was: [u8], prefix: Prefix, end: Int) {
  require 0 <= end <= min(now.size, was.size), now[..end] == was[..end]
  claim every at: Int {
    if at <= end { is_boundary(now, prefix, at) == is_boundary(was, prefix, at) }
  }
}

// Bytes that move from one boundary to another take their own boundaries with them.
pub proof fn moved_boundaries(now: [u8], was: [u8], prefix: Prefix, to: Int, from: Int, size: Int) {
  require is_boundary(now, prefix, to), is_boundary(was, prefix, from)
  require 0 <= size <= min(now.size - to, was.size - from),
    now[to..to + size] == was[from..from + size]
  claim every at: Int {
    if from <= at <= from + size and is_boundary(was, prefix, at) {
      is_boundary(now, prefix, at - from + to)
    }
  } by {
    between(was, prefix, from, at)
  }
}

// A buffer's records are those before, between and after two boundaries.
pub proof fn three_parts(bytes: [u8], prefix: Prefix, start: Int, end: Int) {
  require is_boundary(bytes, prefix, start),
    start <= end <= bytes.size,
    is_whole(bytes[start..end], prefix)
  claim is_whole(bytes[..start], prefix), is_boundary(bytes, prefix, end)
  claim is_whole(bytes, prefix) == is_whole(bytes[end..], prefix)
  claim records_in(bytes, prefix)
    == records_in(bytes[..start], prefix)
      + records_in(bytes[start..end], prefix)
      + records_in(bytes[end..], prefix)

  between(bytes, prefix, start, end)
  joined(bytes[start..end], bytes[end..], prefix)
  joined(bytes[..start], bytes[start..end] + bytes[end..], prefix)
}

// Reordering the records between two boundaries rearranges the buffer.
pub proof fn replaced(now: [u8], was: [u8], prefix: Prefix, start: Int, end: Int) {
  require is_whole(was, prefix),
    is_boundary(was, prefix, start),
    start <= end <= was.size,
    now.size == was.size
  require now[..start] == was[..start], now[end..] == was[end..]
  require has_same_records(now[start..end], was[start..end], prefix)
  claim is_rearranged(now, was, prefix, start, end)

  same_start(now, was, prefix, start)
  three_parts(was, prefix, start, end)
  three_parts(now, prefix, start, end)
  prove has_same_records(now, was, prefix) by {
    unfold has_same_records(now[start..end], was[start..end], prefix)
  }

  moved_boundaries(now, was, prefix, end, end, was.size - end)
}

// A rotation between boundaries rearranges the buffer, and each side keeps its own boundaries.
pub proof fn rotation_keeps_records(
  now: [u8],
  was: [u8],
  prefix: Prefix,
  start: Int,
  middle: Int,
  end: Int,
) {
  require is_whole(was, prefix), start <= middle <= end
  require is_boundary(was, prefix, start),
    is_boundary(was, prefix, middle),
    is_boundary(was, prefix, end)
  require now == exchanged(was, start, middle, end)
  claim is_rearranged(now, was, prefix, start, end)
  claim is_boundary(now, prefix, start + (end - middle))
  claim every at: Int {
    if start <= at <= middle and is_boundary(was, prefix, at) {
      is_boundary(now, prefix, at + (end - middle))
    }
  }

  claim every at: Int {
    if middle <= at <= end and is_boundary(was, prefix, at) {
      is_boundary(now, prefix, at - (middle - start))
    }
  }

  (left, right) = (was[start..middle], was[middle..end])
  between(was, prefix, start, middle)
  joined(left, right, prefix)
  joined(right, left, prefix)
  prove now[start..end] == right + left, was[start..end] == left + right

  replaced(now, was, prefix, start, end)
  moved_boundaries(now, was, prefix, start, middle, end - middle)
}

// A record that's all there is whole by itself.
pub proof fn one_record(bytes: [u8], prefix: Prefix, at: Int) {
  spec record = record_from(bytes, prefix, at)

  require at < record_end(bytes, prefix, at) <= bytes.size

  claim 0 <= at, is_whole(record, prefix), records_in(record, prefix) == [record]
  claim prefix_size(record, prefix) == prefix_size(bytes[at..], prefix)

  first_record(bytes[at..], prefix)
}

// Adding a record to whole ones.
pub proof fn one_more(whole: [u8], bytes: [u8], prefix: Prefix, at: Int) {
  spec record = record_from(bytes, prefix, at)

  require is_whole(whole, prefix), at < record_end(bytes, prefix, at) <= bytes.size

  claim is_whole(whole + record, prefix),
    records_in(whole + record, prefix) == records_in(whole, prefix) + [record]

  one_record(bytes, prefix, at)
  joined(whole, record, prefix)
}

// A record's bytes are that record, wherever they are.
pub proof fn same_record(a: [u8], at: Int, b: [u8], to: Int, prefix: Prefix) {
  spec end = record_end(a, prefix, at)

  require 0 <= at < end <= a.size,
    0 <= to <= b.size - (end - at),
    b[to..to + (end - at)] == a[at..end]

  claim record_end(b, prefix, to) == to + (end - at),
    record_from(b, prefix, to) == record_from(a, prefix, at)

  same_prefix(a[at..], b[to..], prefix)
}

pub proof fn records_are_inside(bytes: [u8], prefix: Prefix) {
  decreases bytes.size
  claim every record in records_in(bytes, prefix) { record.size <= bytes.size }

  size = first_size(bytes, prefix)
  if 0 < size <= bytes.size { records_are_inside(bytes[size..], prefix) }
}
