// Reads and copies records, in a buffer that has been validated.

import leb128
import ./framing { prefetch_distance }
import ./layouts { Prefix }
import ./ordering { between, is_cut_below }
import ./packing { first_size, is_boundary, is_whole, prefix_size, record_end, record_from }
import ./ranking { Order }

// A Prefix as a type, so that the sort is compiled for each one and never has to test for it.
pub trait Format {
  prefix(self) -> Prefix

  // Returns where the payload of the record at `start` begins, and its length.
  read(self, bytes: [u8], start: Size) -> (Size, Size)
    proved require start <= bytes.size, 0 < first_size(bytes[start..], @prefix()) <= max_size
    claim is_reading(result, bytes, @prefix(), start)
    claim start < result.0

  // The same for a record at 0. If that's longer than `short_size`, so is the answer, but it may
  // be wrong.
  read_short(self, bytes: [u8]) -> (Size, Size) {
    require bytes.size == short_size
    claim result.0 + result.1 > short_size or is_reading(result, bytes, @prefix(), 0)

    @read(bytes, 0)
  }
}

// No buffer is larger than this.
pub const max_size = 1 << 56

// Whether this is where the payload of the record at `start` begins, and its length, as the check
// of the buffer read them.
spec fn is_reading(answer: (Size, Size), bytes: [u8], prefix: Prefix, start: Int) -> Bool {
  0 <= start <= bytes.size
    and start < answer.0 == start + prefix_size(bytes[start..], prefix)
    and answer.0 + answer.1 == start + first_size(bytes[start..], prefix)
}

pub data Byte {}
pub data Le16 {}
pub data Be16 {}
pub data Le32 {}
pub data Be32 {}
pub data Varint {}

pub Byte is Format {
  fn prefix(self) -> Prefix { :byte }
  fn read(self, bytes: [u8], start: Size) -> (Size, Size) { (start + 1, bytes[start]) }
}

pub Le16 is Format {
  fn prefix(self) -> Prefix { :le16 }
  fn read(self, bytes: [u8], start: Size) -> (Size, Size) { (start + 2, bytes.load_le16(start)) }
}

pub Be16 is Format {
  fn prefix(self) -> Prefix { :be16 }
  fn read(self, bytes: [u8], start: Size) -> (Size, Size) { (start + 2, bytes.load_be16(start)) }
}

pub Le32 is Format {
  fn prefix(self) -> Prefix { :le32 }
  fn read(self, bytes: [u8], start: Size) -> (Size, Size) { (start + 4, bytes.load_le32(start)) }
}

pub Be32 is Format {
  fn prefix(self) -> Prefix { :be32 }
  fn read(self, bytes: [u8], start: Size) -> (Size, Size) { (start + 4, bytes.load_be32(start)) }
}

pub Varint is Format {
  fn prefix(self) -> Prefix { :varint }

  fn read(self, bytes: [u8], start: Size) -> (Size, Size) {
    first = bytes[start]
    if first < 0x80 { return (start + 1, first) }
    read_long_varint(bytes, start)
  }

  fn read_short(self, bytes: [u8]) -> (Size, Size) { (1, bytes[0]) }
}

fn read_long_varint(bytes: [u8], start: Size) -> (Size, Size) {
  proved require start <= bytes.size, 0 < first_size(bytes[start..], :varint) <= max_size
  claim is_reading(result, bytes, :varint, start)
  claim start < result.0

  var at: Int = start
  length = leb128.read(bytes, edit at) else never
  (at, Int(length))
}

// A record's place in `source`. Its prefix is at start..body, and its payload at body..end.
pub type Record {
  pub readonly source: [u8],
  pub readonly start: Size,
  pub readonly body: Size,
  pub readonly length: Size,
}
  claim @start < @body and @body + @length <= @source.size

// Whether this is the record at `start` in `source`.
pub spec fn Record.is_at(self, source: [u8], prefix: Prefix, start: Int) -> Bool {
  @source == source
    and @start == start
    and 0 <= start <= source.size
    and @body == start + prefix_size(source[start..], prefix)
    and @body + @length == record_end(source, prefix, start)
}

pub inline fn Record.end(self) -> Int { @body + @length }
pub inline fn Record.size(self) -> Int { @end() - @start }
pub inline fn Record.payload(self) -> [u8] { @source[@body..@end()] }

pub inline fn record_at(source: [u8], format: any Format, start: Size) -> Record {
  proved require start < record_end(source, format.prefix(), start) <= source.size
  claim result.is_at(source, format.prefix(), start)

  (body, length) = format.read(source, start)
  Record { source, start, body, length }
}

// Whether this record is where the lengths in its source say that one is.
pub spec fn Record.is_real(self, prefix: Prefix) -> Bool { @is_at(@source, prefix, @start) }

pub spec fn Record.bytes(self, prefix: Prefix) -> [u8] { record_from(@source, prefix, @start) }

pub spec fn Record.rank(self, order: Order, prefix: Prefix) -> Int { order.rank(@bytes(prefix)) }

// Whether the order allows every answer that `before` gives.
pub spec fn agrees<E>(
  before: fn(Record, Record) -> Bool fails E,
  order: Order,
  prefix: Prefix,
) -> Bool {
  opaque

  every a: Record {
    every b: Record {
      if a.is_real(prefix) and b.is_real(prefix) and before(a, b) returns answer {
        order.allows(a.bytes(prefix), b.bytes(prefix), answer)
      }
    }
  }
}

// Calls `before`, and tells the proofs what its answer means.
pub inline fn goes_before<E>(
  a: Record,
  b: Record,
  format: any Format,
  before: fn(Record, Record) -> Bool fails E,
) -> Bool fails E {
  spec prefix = format.prefix()
  proved require a.is_real(prefix), b.is_real(prefix)
  claim if succeeds {
    every order: Order {
      if agrees(before, order, prefix) { order.allows(a.bytes(prefix), b.bytes(prefix), result) }
    }
  }

  before(a, b)
}

// A record of up to this size is copied as this many bytes, which is faster than branching on it.
pub const short_size = 128

// Returns the record that begins `window`, unless it's longer than that.
pub inline fn short_record_at(window: [u8], format: any Format) -> Record? {
  require window.size == short_size
  claim if result is some(record) { record.is_at(window, format.prefix(), 0) }

  (body, length) = format.read_short(window)
  if body + length <= short_size { Record { source: window, start: 0, body, length } } else { none }
}

// Finds the record that holds the byte at `target`, by walking from the one that begins at `start`.
pub fn record_around(buffer: [u8], format: any Format, start: Size, target: Int) -> Record {
  spec prefix = format.prefix()
  require start <= target < buffer.size
  proved require is_whole(buffer, prefix), is_boundary(buffer, prefix, start)
  claim result.is_at(buffer, prefix, result.start), is_boundary(buffer, prefix, result.start)
  claim start <= result.start <= target < result.end()

  var record = record_at(buffer, format, start)
  while record.end() <= target {
    invariant record.is_at(buffer, prefix, record.start), is_boundary(buffer, prefix, record.start)
    decreases buffer.size - record.start

    buffer.prefetch(record.end() + prefetch_distance)
    record = record_at(buffer, format, record.end())
  }

  record
}

// A search usually stops soon, so it asks for memory less far ahead than other walks do.
const search_prefetch_distance = 1024

// Returns the first record in start..end that isn't low, or else `end`. A record is low if it goes
// before the pivot, or if it ties with that and `are_ties_low`.
pub inline fn end_of_low<E>(
  bytes: [u8],
  format: any Format,
  start: Size,
  end: Size,
  pivot: Record,
  are_ties_low: Bool,
  before: fn(Record, Record) -> Bool fails E,
) -> Size fails E {
  spec prefix = format.prefix()
  proved require start <= end, is_boundary(bytes, prefix, start), is_boundary(bytes, prefix, end)
  proved require pivot.is_real(prefix)
  claim if succeeds {
    start <= result <= end and is_boundary(bytes, prefix, result)
  }

  claim if succeeds {
    every order: Order {
      if agrees(before, order, prefix) and pivot.rank(order, prefix) >= 0 {
        is_cut_below(
          order,
          bytes,
          prefix,
          start,
          result,
          end,
          pivot.rank(order, prefix) + Int(are_ties_low),
        )
      }
    }
  }

  var at = start
  while at < end {
    invariant start <= at <= end, is_boundary(bytes, prefix, at)
    invariant every order: Order {
      if agrees(before, order, prefix)
          and pivot.rank(order, prefix) >= 0
          and order.is_sorted(between(bytes, prefix, start, end)) {
        order.highest(between(bytes, prefix, start, at))
          < pivot.rank(order, prefix) + Int(are_ties_low)
      }
    }

    decreases end - at

    bytes.prefetch(at + search_prefetch_distance)
    record = record_at(bytes, format, at)
    proof ordering.record_in_run(bytes, prefix, start, at, end)
    is_low = if are_ties_low {
      not goes_before(pivot, record, format, before)
    } else {
      goes_before(record, pivot, format, before)
    }

    if not is_low { break }
    at = record.end()
  }

  at
}

// Copies `size` bytes from the start of one slice to the start of another. It may overwrite the
// bytes after those too.
pub inline fn copy_record(from: [u8], edit to: [u8], size: Size) {
  proved require 0 <= size <= min(from.size, to.size)
  claim to[..size] == from[..size]

  if size <= short_size and from.size >= short_size and to.size >= short_size {
    to[..short_size].copy_from(from[..short_size])
  } else {
    to[..size].copy_from(from[..size])
  }
}
