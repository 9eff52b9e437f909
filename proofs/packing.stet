part of packing

proof fn varint_ignores_the_rest(a: [u8], b: [u8], size: Int) {
  require 0 <= size <= min(a.size, b.size), a[..size] == b[..size]
  claim every i in 0..11 {
    if 0 < leb128.end(a, i) <= size { leb128.end(b, i) == leb128.end(a, i) }
  }

  claim every n in 0..size + 1 { leb128.value(a, n) == leb128.value(b, n) }
}

proof fn prefix_ignores_the_rest(a: [u8], b: [u8], prefix: Prefix) {
  spec size = prefix_size(a, prefix)

  require 0 < size <= b.size, a[..size] == b[..size]

  claim prefix_size(b, prefix) == size, prefix_value(b, prefix) == prefix_value(a, prefix)

  varint_ignores_the_rest(a, b, size)
}

// A record's sizes depend only on its bytes up to the end of its length.
pub proof fn same_prefix(a: [u8], b: [u8], layout: Layout) {
  spec size = length_end(a, layout)

  require 0 < size <= b.size, a[..size] == b[..size]

  claim length_end(b, layout) == size, payload_size(b, layout) == payload_size(a, layout)
  claim first_size(b, layout) == first_size(a, layout)

  prefix_ignores_the_rest(a[layout.before_length..], b[layout.before_length..], layout.form)
}

// Whole records don't change how the bytes after them are read.
pub proof fn joined(a: [u8], b: [u8], layout: Layout) {
  require is_whole(a, layout)
  decreases a.size
  claim is_whole(a + b, layout) == is_whole(b, layout)
  claim records_in(a + b, layout) == records_in(a, layout) + records_in(b, layout)

  if a.size == 0 {} else {
    size = first_size(a, layout)
    same_prefix(a, a + b, layout)
    joined(a[size..], b, layout)
  }
}

// The first record is whole by itself.
pub proof fn first_record(bytes: [u8], layout: Layout) {
  spec size = first_size(bytes, layout)

  require 0 < size <= bytes.size

  claim is_whole(bytes[..size], layout), records_in(bytes[..size], layout) == [bytes[..size]]
  claim first_size(bytes[..size], layout) == size,
    length_end(bytes[..size], layout) == length_end(bytes, layout)

  same_prefix(bytes, bytes[..size], layout)
}

// After one boundary, there's another just where the bytes between are whole.
pub proof fn between(bytes: [u8], layout: Layout, start: Int, end: Int) {
  require is_boundary(bytes, layout, start), start <= end <= bytes.size
  claim is_boundary(bytes, layout, end) == is_whole(bytes[start..end], layout)

  joined(bytes[..start], bytes[start..end], layout)
}

// A record that starts at a boundary and fits ends at one.
pub proof fn step(bytes: [u8], layout: Layout, at: Int) {
  require is_boundary(bytes, layout, at), 0 < first_size(bytes[at..], layout) <= bytes.size - at
  claim is_boundary(bytes, layout, at + first_size(bytes[at..], layout))

  size = first_size(bytes[at..], layout)
  first_record(bytes[at..], layout)
  between(bytes, layout, at, at + size)
}

// The record at a boundary never reaches past a later one.
pub proof fn next_boundary(bytes: [u8], layout: Layout, at: Int, end: Int) {
  require is_boundary(bytes, layout, at), is_boundary(bytes, layout, end), at < end
  claim 0 < first_size(bytes[at..], layout) <= end - at
  claim is_boundary(bytes, layout, at + first_size(bytes[at..], layout))

  between(bytes, layout, at, end)
  same_prefix(bytes[at..end], bytes[at..], layout)
  step(bytes, layout, at)
}

// The two accounts of a record's size agree.
pub proof fn packed_step(bytes: [u8], layout: Layout, start: Int) {
  spec size = first_size(bytes[start..], layout)

  require 0 <= start < bytes.size

  claim framing.is_packed(bytes, layout, start)
    == (0 < size <= bytes.size - start and framing.is_packed(bytes, layout, start + size))
}

pub proof fn packed_is_whole(bytes: [u8], layout: Layout, start: Int) {
  require 0 <= start <= bytes.size
  decreases bytes.size - start
  claim framing.is_packed(bytes, layout, start) == is_whole(bytes[start..], layout)

  size = first_size(bytes[start..], layout)
  if 0 < size <= bytes.size - start { packed_is_whole(bytes, layout, start + size) }
}

// The prover uses the lemmas that have an `about` by itself.

proof fn end_is_boundary(bytes: [u8], layout: Layout) {
  about is_whole(bytes, layout)
  claim is_whole(bytes, layout) == is_boundary(bytes, layout, bytes.size)
}

proof fn record_ends_at_boundary(bytes: [u8], layout: Layout, at: Int, end: Int) {
  about record_end(bytes, layout, at), is_boundary(bytes, layout, end)
  spec next = record_end(bytes, layout, at)
  claim if is_boundary(bytes, layout, at) and is_boundary(bytes, layout, end) and at < end {
    at < next <= end and is_boundary(bytes, layout, next)
  }

  if is_boundary(bytes, layout, at) and is_boundary(bytes, layout, end) and at < end {
    next_boundary(bytes, layout, at, end)
  }
}

proof fn same_as_itself(bytes: [u8], layout: Layout) {
  about is_whole(bytes, layout)
  claim if is_whole(bytes, layout) { has_same_records(bytes, bytes, layout) }
}

proof fn same_in_two_steps(a: [u8], b: [u8], c: [u8], layout: Layout) {
  about has_same_records(a, b, layout), has_same_records(b, c, layout)
  claim if has_same_records(a, b, layout) and has_same_records(b, c, layout) {
    has_same_records(a, c, layout)
  }
}

// The boundaries before a change stay where they are.
pub proof fn same_start(now: [u8], was: [u8], layout: Layout, end: Int) {
  require 0 <= end <= min(now.size, was.size), now[..end] == was[..end]
  claim every at: Int {
    if at <= end { is_boundary(now, layout, at) == is_boundary(was, layout, at) }
  }
}

// Bytes that move from one boundary to another take their own boundaries with them.
pub proof fn moved_boundaries(now: [u8], was: [u8], layout: Layout, to: Int, from: Int, size: Int) {
  require is_boundary(now, layout, to), is_boundary(was, layout, from)
  require 0 <= size <= min(now.size - to, was.size - from),
    now[to..to + size] == was[from..from + size]
  claim every at: Int {
    if from <= at <= from + size and is_boundary(was, layout, at) {
      is_boundary(now, layout, at - from + to)
    }
  } by {
    between(was, layout, from, at)
  }
}

// A buffer's records are those before, between and after two boundaries.
pub proof fn three_parts(bytes: [u8], layout: Layout, start: Int, end: Int) {
  require is_boundary(bytes, layout, start),
    start <= end <= bytes.size,
    is_whole(bytes[start..end], layout)
  claim is_whole(bytes[..start], layout), is_boundary(bytes, layout, end)
  claim is_whole(bytes, layout) == is_whole(bytes[end..], layout)
  claim records_in(bytes, layout)
    == records_in(bytes[..start], layout)
      + records_in(bytes[start..end], layout)
      + records_in(bytes[end..], layout)

  between(bytes, layout, start, end)
  joined(bytes[start..end], bytes[end..], layout)
  joined(bytes[..start], bytes[start..end] + bytes[end..], layout)
}

// Reordering the records between two boundaries rearranges the buffer.
pub proof fn replaced(now: [u8], was: [u8], layout: Layout, start: Int, end: Int) {
  require is_whole(was, layout),
    is_boundary(was, layout, start),
    start <= end <= was.size,
    now.size == was.size
  require now[..start] == was[..start], now[end..] == was[end..]
  require has_same_records(now[start..end], was[start..end], layout)
  claim is_rearranged(now, was, layout, start, end)

  same_start(now, was, layout, start)
  three_parts(was, layout, start, end)
  three_parts(now, layout, start, end)
  prove has_same_records(now, was, layout) by {
    unfold has_same_records(now[start..end], was[start..end], layout)
  }

  moved_boundaries(now, was, layout, end, end, was.size - end)
}

// A rotation between boundaries rearranges the buffer, and each side keeps its own boundaries.
pub proof fn rotation_keeps_records(
  now: [u8],
  was: [u8],
  layout: Layout,
  start: Int,
  middle: Int,
  end: Int,
) {
  require is_whole(was, layout), start <= middle <= end
  require is_boundary(was, layout, start),
    is_boundary(was, layout, middle),
    is_boundary(was, layout, end)
  require now == exchanged(was, start, middle, end)
  claim is_rearranged(now, was, layout, start, end)
  claim is_boundary(now, layout, start + (end - middle))
  claim every at: Int {
    if start <= at <= middle and is_boundary(was, layout, at) {
      is_boundary(now, layout, at + (end - middle))
    }
  }

  claim every at: Int {
    if middle <= at <= end and is_boundary(was, layout, at) {
      is_boundary(now, layout, at - (middle - start))
    }
  }

  (left, right) = (was[start..middle], was[middle..end])
  between(was, layout, start, middle)
  joined(left, right, layout)
  joined(right, left, layout)
  prove now[start..end] == right + left, was[start..end] == left + right

  replaced(now, was, layout, start, end)
  moved_boundaries(now, was, layout, start, middle, end - middle)
}

// A record that's all there is whole by itself.
pub proof fn one_record(bytes: [u8], layout: Layout, at: Int) {
  spec record = record_from(bytes, layout, at)

  require at < record_end(bytes, layout, at) <= bytes.size

  claim 0 <= at, is_whole(record, layout), records_in(record, layout) == [record]
  claim length_end(record, layout) == length_end(bytes[at..], layout)

  first_record(bytes[at..], layout)
}

// A record's parts are the same whether it's read by itself or where it lies.
pub proof fn parts_are_read(bytes: [u8], layout: Layout, at: Int) {
  spec record = record_from(bytes, layout, at)
  spec body = at + header_size(bytes[at..], layout)
  spec trailer = body + payload_size(bytes[at..], layout)

  require 0 <= at < record_end(bytes, layout, at) <= bytes.size

  claim trailer + layout.trailer_size <= record_end(bytes, layout, at)
  claim header_of(record, layout) == bytes[at..body]
  claim payload_of(record, layout) == bytes[body..trailer]
  claim trailer_of(record, layout) == bytes[trailer..trailer + layout.trailer_size]

  same_prefix(bytes[at..], record, layout)
}

// Adding a record to whole ones.
pub proof fn one_more(whole: [u8], bytes: [u8], layout: Layout, at: Int) {
  spec record = record_from(bytes, layout, at)

  require is_whole(whole, layout), at < record_end(bytes, layout, at) <= bytes.size

  claim is_whole(whole + record, layout),
    records_in(whole + record, layout) == records_in(whole, layout) + [record]

  one_record(bytes, layout, at)
  joined(whole, record, layout)
}

// A record's bytes are that record, wherever they are.
pub proof fn same_record(a: [u8], at: Int, b: [u8], to: Int, layout: Layout) {
  spec end = record_end(a, layout, at)

  require 0 <= at < end <= a.size,
    0 <= to <= b.size - (end - at),
    b[to..to + (end - at)] == a[at..end]

  claim record_end(b, layout, to) == to + (end - at),
    record_from(b, layout, to) == record_from(a, layout, at)

  same_prefix(a[at..], b[to..], layout)
}

pub proof fn records_are_inside(bytes: [u8], layout: Layout) {
  decreases bytes.size
  claim every record in records_in(bytes, layout) { record.size <= bytes.size }

  size = first_size(bytes, layout)
  if 0 < size <= bytes.size { records_are_inside(bytes[size..], layout) }
}

pub proof fn end_to_end(bytes: [u8], layout: Layout) {
  require is_whole(bytes, layout)
  decreases bytes.size
  claim records_in(bytes, layout).flat_map(record => record) == bytes
  claim records_in(bytes, layout).sum(record => record.size) == bytes.size

  if bytes.size > 0 { end_to_end(bytes[first_size(bytes, layout)..], layout) }
}

// After the records up to a boundary comes another, or else there are no more.
pub proof fn read_up_to(bytes: [u8], layout: Layout, at: Int) {
  spec (done, end) = (records_in(bytes[..at], layout), record_end(bytes, layout, at))

  require is_boundary(bytes, layout, at)

  claim done.sum(record => record.size) == at
  claim if at < end <= bytes.size {
    records_in(bytes[..end], layout) == done + [record_from(bytes, layout, at)]
  } else {
    records_in(bytes, layout) == done and is_whole(bytes, layout) == (at == bytes.size)
  }

  end_to_end(bytes[..at], layout)
  if at < end <= bytes.size {
    one_more(bytes[..at], bytes, layout, at)
  } else {
    joined(bytes[..at], bytes[at..], layout)
  }
}
