// What it means for bytes to be whole records. Only claims and proofs use this.

import leb128
import ./framing
import ./layouts { Prefix }

part proofs/packing

// How many bytes the length at the start of `bytes` takes, or 0 if it can't be read.
pub spec fn prefix_size(bytes: [u8], prefix: Prefix) -> Int {
  claim 0 <= result <= min(10, bytes.size)

  match prefix {
    :byte => if bytes.size >= 1 { 1 } else { 0 }
    :le16 | :be16 => if bytes.size >= 2 { 2 } else { 0 }
    :le32 | :be32 => if bytes.size >= 4 { 4 } else { 0 }
    :varint => leb128.end(bytes, 0)
  }
}

// The size that the record at the start of `bytes` is said to have, with its prefix, or else 0.
pub spec fn first_size(bytes: [u8], prefix: Prefix) -> Int {
  opaque

  claim result >= prefix_size(bytes, prefix)
  claim (result == 0) == (prefix_size(bytes, prefix) == 0)

  if prefix_size(bytes, prefix) == 0 { return 0 }
  match prefix {
    :byte => 1 + bytes[0]
    :le16 => 2 + bytes[0] + 0x100 * bytes[1]
    :be16 => 2 + bytes[1] + 0x100 * bytes[0]
    :le32 => 4 + bytes[0] + 0x100 * bytes[1] + 0x1_0000 * bytes[2] + 0x100_0000 * bytes[3]
    :be32 => 4 + bytes[3] + 0x100 * bytes[2] + 0x1_0000 * bytes[1] + 0x100_0000 * bytes[0]
    :varint => leb128.end(bytes, 0) + leb128.first(bytes)
  }
}

// Where the record at `at` is said to end, or `at` itself if its length can't be read.
pub spec fn record_end(bytes: [u8], prefix: Prefix, at: Int) -> Int {
  opaque

  if 0 <= at <= bytes.size { at + first_size(bytes[at..], prefix) } else { at }
}

// The record at `at`, with its prefix, or nothing if it isn't all there.
pub spec fn record_from(bytes: [u8], prefix: Prefix, at: Int) -> [u8] {
  end = record_end(bytes, prefix, at)
  if 0 <= at <= end <= bytes.size { bytes[at..end] } else { [] }
}

// Whether the bytes are whole records from end to end.
pub spec fn is_whole(bytes: [u8], prefix: Prefix) -> Bool {
  opaque

  decreases bytes.size
  claim if bytes.size == 0 { result }

  size = first_size(bytes, prefix)
  bytes.size == 0 or (0 < size <= bytes.size and is_whole(bytes[size..], prefix))
}

// The whole records that the bytes begin with, each with its prefix.
pub spec fn records_in(bytes: [u8], prefix: Prefix) -> [[u8]] {
  opaque

  decreases bytes.size
  claim if bytes.size == 0 { result.size == 0 }

  size = first_size(bytes, prefix)
  if 0 < size <= bytes.size { [bytes[..size]] + records_in(bytes[size..], prefix) } else { [] }
}

// Whether whole records lead up to `at`.
pub spec fn is_boundary(bytes: [u8], prefix: Prefix, at: Int) -> Bool {
  opaque

  claim if result { 0 <= at <= bytes.size }
  claim if at == 0 { result }

  0 <= at <= bytes.size and is_whole(bytes[..at], prefix)
}

// Whether both are whole records, and have each record as often, byte for byte.
pub spec fn has_same_records(a: [u8], b: [u8], prefix: Prefix) -> Bool {
  opaque

  claim if result {
    a.size == b.size and is_whole(a, prefix) and is_whole(b, prefix)
  }

  a.size == b.size
    and is_whole(a, prefix)
    and is_whole(b, prefix)
    and is_permutation(records_in(a, prefix), records_in(b, prefix))
}

// Whether the records have only changed places within start..end.
pub spec fn is_rearranged(now: [u8], was: [u8], prefix: Prefix, start: Int, end: Int) -> Bool {
  has_same_records(now, was, prefix)
    and (every i in 0..was.size { start <= i < end or now[i] == was[i] })
    and every at: Int {
      if is_boundary(was, prefix, at) { start < at < end or is_boundary(now, prefix, at) }
    }
}

// The bytes, once start..middle has changed places with middle..end.
pub spec fn exchanged(bytes: [u8], start: Int, middle: Int, end: Int) -> [u8] {
  require 0 <= start <= middle <= end <= bytes.size

  bytes[..start] + bytes[middle..end] + bytes[start..middle] + bytes[end..]
}
