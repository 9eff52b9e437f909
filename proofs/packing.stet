part of packing

proof fn varint_ignores_the_rest(a: [u8], b: [u8], size: Int) {
  require 0 <= size <= min(a.size, b.size), a[..size] == b[..size]
  claim every i in 0..11 {
    if 0 < leb128.end(a, i) <= size { leb128.end(b, i) == leb128.end(a, i) }
  } by {
    varint_end(a, b, size, i)
  }

  claim every n in 0..size + 1 { leb128.value(a, n) == leb128.value(b, n) }
}

proof fn varint_end(a: [u8], b: [u8], size: Int, i: Int) {
  require 0 <= size <= min(a.size, b.size), a[..size] == b[..size], 0 <= i
  decreases max(0, 10 - i)
  claim if 0 < leb128.end(a, i) <= size {
    i < leb128.end(a, i) and leb128.end(b, i) == leb128.end(a, i)
  }

  claim leb128.end(a, i) == 0 or i < leb128.end(a, i)

  if i < 10 { varint_end(a, b, size, i + 1) }
}

// A record's size depends only on the bytes of its prefix.
pub proof fn same_prefix(a: [u8], b: [u8], prefix: Prefix) {
  spec size = prefix_size(a, prefix)

  require 0 < size <= b.size, a[..size] == b[..size]

  claim prefix_size(b, prefix) == size, first_size(b, prefix) == first_size(a, prefix)

  varint_ignores_the_rest(a, b, size)
  unfold first_size(a, prefix)
  unfold first_size(b, prefix)
  cases prefix
}

// Whole records don't change how the bytes after them are read.
pub proof fn joined(a: [u8], b: [u8], prefix: Prefix) {
  require is_whole(a, prefix)
  decreases a.size
  claim is_whole(a + b, prefix) == is_whole(b, prefix)
  claim records_in(a + b, prefix) == records_in(a, prefix) + records_in(b, prefix)

  if a.size == 0 {
    prove a + b == b
  } else {
    size = first_size(a, prefix)
    unfold is_whole(a, prefix)
    same_prefix(a, a + b, prefix)
    joined(a[size..], b, prefix)
    prove (a + b)[size..] == a[size..] + b
    prove (a + b)[..size] == a[..size]
    unfold is_whole(a + b, prefix)
    unfold records_in(a + b, prefix)
    unfold records_in(a, prefix)
  }
}

// The first record is whole by itself.
pub proof fn first_record(bytes: [u8], prefix: Prefix) {
  spec size = first_size(bytes, prefix)

  require 0 < size <= bytes.size

  claim is_whole(bytes[..size], prefix), records_in(bytes[..size], prefix) == [bytes[..size]]
  claim first_size(bytes[..size], prefix) == size,
    prefix_size(bytes[..size], prefix) == prefix_size(bytes, prefix)

  same_prefix(bytes, bytes[..size], prefix)
  unfold is_whole(bytes[..size], prefix)
  unfold records_in(bytes[..size], prefix)
}

// After one boundary, there's another just where the bytes between are whole.
pub proof fn between(bytes: [u8], prefix: Prefix, start: Int, end: Int) {
  require is_boundary(bytes, prefix, start), start <= end <= bytes.size
  claim is_boundary(bytes, prefix, end) == is_whole(bytes[start..end], prefix)

  unfold is_boundary(bytes, prefix, start)
  unfold is_boundary(bytes, prefix, end)
  joined(bytes[..start], bytes[start..end], prefix)
  prove bytes[..start] + bytes[start..end] == bytes[..end]
}

// A record that starts at a boundary and fits ends at one.
pub proof fn step(bytes: [u8], prefix: Prefix, at: Int) {
  require is_boundary(bytes, prefix, at), 0 < first_size(bytes[at..], prefix) <= bytes.size - at
  claim is_boundary(bytes, prefix, at + first_size(bytes[at..], prefix))

  size = first_size(bytes[at..], prefix)
  first_record(bytes[at..], prefix)
  prove bytes[at..][..size] == bytes[at..at + size]
  between(bytes, prefix, at, at + size)
}

// The record at a boundary never reaches past a later one.
pub proof fn next_boundary(bytes: [u8], prefix: Prefix, at: Int, end: Int) {
  require is_boundary(bytes, prefix, at), is_boundary(bytes, prefix, end), at < end
  claim 0 < first_size(bytes[at..], prefix) <= end - at
  claim is_boundary(bytes, prefix, at + first_size(bytes[at..], prefix))

  between(bytes, prefix, at, end)
  unfold is_whole(bytes[at..end], prefix)
  same_prefix(bytes[at..end], bytes[at..], prefix)
  step(bytes, prefix, at)
}

pub proof fn packed_is_whole(bytes: [u8], prefix: Prefix, start: Int) {
  require 0 <= start <= bytes.size
  decreases bytes.size - start
  claim framing.is_packed(bytes, prefix, start) == is_whole(bytes[start..], prefix)

  size = first_size(bytes[start..], prefix)
  unfold is_whole(bytes[start..], prefix)
  unfold first_size(bytes[start..], prefix)
  unfold framing.is_packed(bytes, prefix, start) 2
  if 0 < size <= bytes.size - start {
    packed_is_whole(bytes, prefix, start + size)
    prove bytes[start..][size..] == bytes[start + size..]
  }

  cases prefix
}

// The prover uses the lemmas that have an `about` by itself.

proof fn end_is_boundary(bytes: [u8], prefix: Prefix) {
  about is_whole(bytes, prefix)
  claim is_whole(bytes, prefix) == is_boundary(bytes, prefix, bytes.size)

  unfold is_boundary(bytes, prefix, bytes.size)
  prove bytes[..bytes.size] == bytes
}

proof fn record_ends_at_boundary(bytes: [u8], prefix: Prefix, at: Int, end: Int) {
  about record_end(bytes, prefix, at), is_boundary(bytes, prefix, end)
  spec next = record_end(bytes, prefix, at)
  claim if is_boundary(bytes, prefix, at) and is_boundary(bytes, prefix, end) and at < end {
    at < next <= end and is_boundary(bytes, prefix, next)
  }

  unfold record_end(bytes, prefix, at)
  if is_boundary(bytes, prefix, at) and is_boundary(bytes, prefix, end) and at < end {
    next_boundary(bytes, prefix, at, end)
  }
}
