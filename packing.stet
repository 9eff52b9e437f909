// What it means for bytes to be whole records. Only claims and proofs use this.

import leb128
import ./framing
import ./layouts { Layout, Prefix }

part proofs/packing

// How many bytes the length at the start of `bytes` takes, or 0 if it can't be read.
pub spec fn prefix_size(bytes: [u8], prefix: Prefix) -> Int {
  claim 0 <= result <= min(10, bytes.size), result == 0 or result >= prefix.width

  match prefix {
    :byte => if bytes.size >= 1 { 1 } else { 0 }
    :le16 | :be16 => if bytes.size >= 2 { 2 } else { 0 }
    :le32 | :be32 => if bytes.size >= 4 { 4 } else { 0 }
    :varint => leb128.end(bytes, 0)
  }
}

// That length, or else 0.
pub spec fn prefix_value(bytes: [u8], prefix: Prefix) -> Int {
  claim result >= 0

  if prefix_size(bytes, prefix) == 0 { return 0 }
  match prefix {
    :byte => bytes[0]
    :le16 => bytes[0] + 0x100 * bytes[1]
    :be16 => bytes[1] + 0x100 * bytes[0]
    :le32 => bytes[0] + 0x100 * bytes[1] + 0x1_0000 * bytes[2] + 0x100_0000 * bytes[3]
    :be32 => bytes[3] + 0x100 * bytes[2] + 0x1_0000 * bytes[1] + 0x100_0000 * bytes[0]
    :varint => leb128.first(bytes)
  }
}

// How many bytes of the header a length counts, if it's written in `width` bytes.
pub spec fn counted_size(layout: Layout, width: Int) -> Int {
  match layout.counts_from {
    :payload => 0
    :length => width + layout.after_length
    :record => layout.before_length + width + layout.after_length
  }
}

// Where the length of the record at the start of `bytes` ends, or 0 if it has a bad prefix.
pub spec fn length_end(bytes: [u8], layout: Layout) -> Int {
  opaque

  claim result == 0
    or layout.before_length + layout.form.width
      <= result
      <= min(layout.before_length + leb128.max_size, bytes.size)

  if bytes.size < layout.before_length { return 0 }
  rest = bytes[layout.before_length..]
  width = prefix_size(rest, layout.form)
  if width == 0 or prefix_value(rest, layout.form) < counted_size(layout, width) { return 0 }
  layout.before_length + width
}

// These two are the sizes that its parts are said to have.
pub spec fn header_size(bytes: [u8], layout: Layout) -> Int {
  length_end(bytes, layout) + layout.after_length
}

pub spec fn payload_size(bytes: [u8], layout: Layout) -> Int {
  opaque

  claim result >= 0

  if length_end(bytes, layout) == 0 { return 0 }
  rest = bytes[layout.before_length..]
  prefix_value(rest, layout.form) - counted_size(layout, prefix_size(rest, layout.form))
}

// The fewest bytes that bring `size` up to a multiple of the alignment.
pub spec fn padding_size(size: Int, layout: Layout) -> Int {
  opaque

  claim 0 <= result < layout.alignment

  match layout.alignment {
    1 => 0
    2 => (-size).floor_mod(2)
    4 => (-size).floor_mod(4)
    else => (-size).floor_mod(8)
  }
}

// The size that the whole of that record is said to have, or 0 if it has a bad prefix.
pub spec fn first_size(bytes: [u8], layout: Layout) -> Int {
  opaque

  claim result >= length_end(bytes, layout)
  claim (result == 0) == (length_end(bytes, layout) == 0)

  if length_end(bytes, layout) == 0 { return 0 }
  size = header_size(bytes, layout) + payload_size(bytes, layout) + layout.trailer_size
  size + padding_size(size, layout)
}

// Where the record at `at` is said to end, or `at` itself if its length can't be read.
pub spec fn record_end(bytes: [u8], layout: Layout, at: Int) -> Int {
  opaque

  if 0 <= at <= bytes.size { at + first_size(bytes[at..], layout) } else { at }
}

// The record at `at`, or nothing if it isn't all there.
pub spec fn record_from(bytes: [u8], layout: Layout, at: Int) -> [u8] {
  end = record_end(bytes, layout, at)
  if 0 <= at <= end <= bytes.size { bytes[at..end] } else { [] }
}

// These three are the parts of a record that's all there.
pub spec fn header_of(record: [u8], layout: Layout) -> [u8] {
  part_at(record, 0, header_size(record, layout))
}

pub spec fn payload_of(record: [u8], layout: Layout) -> [u8] {
  part_at(record, header_size(record, layout), payload_size(record, layout))
}

pub spec fn trailer_of(record: [u8], layout: Layout) -> [u8] {
  part_at(record, header_size(record, layout) + payload_size(record, layout), layout.trailer_size)
}

spec fn part_at(record: [u8], at: Int, size: Int) -> [u8] {
  if 0 <= at <= at + size <= record.size { record[at..at + size] } else { [] }
}

// Whether the bytes are whole records from end to end.
pub spec fn is_whole(bytes: [u8], layout: Layout) -> Bool {
  opaque

  decreases bytes.size
  claim if bytes.size == 0 { result }

  size = first_size(bytes, layout)
  bytes.size == 0 or (0 < size <= bytes.size and is_whole(bytes[size..], layout))
}

// The whole records that the bytes begin with.
pub spec fn records_in(bytes: [u8], layout: Layout) -> [[u8]] {
  opaque

  decreases bytes.size
  claim if bytes.size == 0 { result.size == 0 }

  size = first_size(bytes, layout)
  if 0 < size <= bytes.size { [bytes[..size]] + records_in(bytes[size..], layout) } else { [] }
}

// Whether whole records lead up to `at`.
pub spec fn is_boundary(bytes: [u8], layout: Layout, at: Int) -> Bool {
  opaque

  claim if result { 0 <= at <= bytes.size }
  claim if at == 0 { result }

  0 <= at <= bytes.size and is_whole(bytes[..at], layout)
}

// Whether both are whole records, and have each record as often, byte for byte.
pub spec fn has_same_records(a: [u8], b: [u8], layout: Layout) -> Bool {
  opaque

  claim if result {
    a.size == b.size and is_whole(a, layout) and is_whole(b, layout)
  }

  a.size == b.size
    and is_whole(a, layout)
    and is_whole(b, layout)
    and is_permutation(records_in(a, layout), records_in(b, layout))
}

// Whether the records have only changed places within start..end.
pub spec fn is_rearranged(now: [u8], was: [u8], layout: Layout, start: Int, end: Int) -> Bool {
  has_same_records(now, was, layout)
    and (every i in 0..was.size { start <= i < end or now[i] == was[i] })
    and every at: Int {
      if is_boundary(was, layout, at) { start < at < end or is_boundary(now, layout, at) }
    }
}

// The bytes, once start..middle has changed places with middle..end.
pub spec fn exchanged(bytes: [u8], start: Int, middle: Int, end: Int) -> [u8] {
  require 0 <= start <= middle <= end <= bytes.size

  bytes[..start] + bytes[middle..end] + bytes[start..middle] + bytes[end..]
}
