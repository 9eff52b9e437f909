// Reads and copies records, in a buffer that has been validated.

import leb128
import ./framing { prefetch_distance }

// A Prefix as a type, so that the sort is compiled for each one and never has to test for it.
// Each type reads the Prefix of the same name.
pub trait Format {
  // Returns where the payload of the record at `start` begins, and its length.
  read(self, bytes: [u8], start: Int) -> (Size, Size)

  // The same for a record at 0. If that's longer than `short_size`, so is the answer, but it may
  // be wrong.
  read_short(self, bytes: [u8]) -> (Size, Size) { @read(bytes, 0) }
}

pub data Byte {}
pub data Le16 {}
pub data Be16 {}
pub data Le32 {}
pub data Be32 {}
pub data Varint {}

pub Byte is Format {
  fn read(self, bytes: [u8], start: Int) -> (Size, Size) { (start + 1, bytes[start]) }
}

pub Le16 is Format {
  fn read(self, bytes: [u8], start: Int) -> (Size, Size) { (start + 2, bytes.load_le16(start)) }
}

pub Be16 is Format {
  fn read(self, bytes: [u8], start: Int) -> (Size, Size) { (start + 2, bytes.load_be16(start)) }
}

pub Le32 is Format {
  fn read(self, bytes: [u8], start: Int) -> (Size, Size) { (start + 4, bytes.load_le32(start)) }
}

pub Be32 is Format {
  fn read(self, bytes: [u8], start: Int) -> (Size, Size) { (start + 4, bytes.load_be32(start)) }
}

pub Varint is Format {
  fn read(self, bytes: [u8], start: Int) -> (Size, Size) {
    first = bytes[start]
    if first < 0x80 { return (start + 1, first) }
    read_long_varint(bytes, start)
  }

  fn read_short(self, bytes: [u8]) -> (Size, Size) { (1, bytes[0]) }
}

fn read_long_varint(bytes: [u8], start: Int) -> (Size, Size) {
  var at = start
  length = leb128.read(bytes, edit at) else panic("the buffer was validated")
  (at, Int(length))
}

// A record's place in `source`. Its prefix is at start..body, and its payload at body..end.
pub data Record { source: [u8], start: Size, body: Size, length: Size }

pub inline fn Record.end(self) -> Int { @body + @length }
pub inline fn Record.size(self) -> Int { @end() - @start }
pub inline fn Record.payload(self) -> [u8] { @source[@body..@end()] }

pub inline fn record_at(source: [u8], format: any Format, start: Int) -> Record {
  (body, length) = format.read(source, start)
  Record { source, start, body, length }
}

// A record of up to this size is copied as this many bytes, which is faster than branching on it.
pub const short_size = 128

// Returns the record that begins `window`, unless it's longer than that.
pub inline fn short_record_at(window: [u8], format: any Format) -> Record? {
  require window.size == short_size

  (body, length) = format.read_short(window)
  if body + length <= short_size { Record { source: window, start: 0, body, length } } else { none }
}

// Finds the record that holds the byte at `target`, by walking from the one that begins at `start`.
pub fn record_around(buffer: [u8], format: any Format, start: Int, target: Int) -> Record {
  require start <= target < buffer.size

  var record = record_at(buffer, format, start)
  while record.end() <= target {
    buffer.prefetch(record.end() + prefetch_distance)
    record = record_at(buffer, format, record.end())
  }

  record
}

// A search usually stops soon, so it asks for memory less far ahead than other walks do.
const search_prefetch_distance = 1024

// Returns the first record in start..end that isn't low, or else `end`.
pub inline fn end_of_low<E>(
  bytes: [u8],
  format: any Format,
  start: Int,
  end: Int,
  is_low: fn(Record) -> Bool fails E,
) -> Int fails E {
  var at = start
  while at < end {
    bytes.prefetch(at + search_prefetch_distance)
    record = record_at(bytes, format, at)
    if not is_low(record) { break }
    at = record.end()
  }

  at
}

// Copies `size` bytes from the start of one slice to the start of another. It may overwrite the
// bytes after those too.
pub inline fn copy_record(from: [u8], edit to: [u8], size: Int) {
  if size <= short_size and from.size >= short_size and to.size >= short_size {
    to[..short_size].copy_from(from[..short_size])
  } else {
    to[..size].copy_from(from[..size])
  }
}
