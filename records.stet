// Reads and copies records, in a buffer that has been checked.

import leb128
import ./framing { Extent, checked_extent, extent_of, prefetch_distance, read_header }
import ./layouts { Layout, plain }
import ./ordering { between, is_cut_below }
import ./packing {
  first_size, header_size, is_boundary, is_whole, payload_size, record_end, record_from,
}
import ./ranking { Order }

// How the sort reads a length. It's compiled for each type that has this trait. Each plain prefix
// is a type, so that the sort never has to test for it, and all layouts share one.
pub trait Format {
  layout(self) -> Layout

  // Reads the length of the record at `start`, as the check of the buffer did.
  read(self, bytes: [u8], start: Size) -> Extent
    proved require start <= bytes.size, 0 < first_size(bytes[start..], @layout()) <= max_size
    claim result.is_at(bytes, @layout(), start)
    claim start < result.body

  // The same for a record at 0. If that's longer than `short_size`, so is the answer, but it may
  // be wrong.
  read_short(self, bytes: [u8]) -> Extent {
    require bytes.size == short_size
    claim result.end() > short_size or result.is_at(bytes, @layout(), 0)

    @read(bytes, 0)
  }
}

// No buffer is larger than this.
pub const max_size = 1 << 56

pub data Byte {}
pub data Le16 {}
pub data Be16 {}
pub data Le32 {}
pub data Be32 {}
pub data Varint {}

pub Byte is Format {
  fn layout(self) -> Layout { plain(:byte) }

  fn read(self, bytes: [u8], start: Size) -> Extent {
    Extent { body: start + 1, length: bytes[start] }
  }
}

pub Le16 is Format {
  fn layout(self) -> Layout { plain(:le16) }

  fn read(self, bytes: [u8], start: Size) -> Extent {
    Extent { body: start + 2, length: bytes.load_le16(start) }
  }
}

pub Be16 is Format {
  fn layout(self) -> Layout { plain(:be16) }

  fn read(self, bytes: [u8], start: Size) -> Extent {
    Extent { body: start + 2, length: bytes.load_be16(start) }
  }
}

pub Le32 is Format {
  fn layout(self) -> Layout { plain(:le32) }

  fn read(self, bytes: [u8], start: Size) -> Extent {
    Extent { body: start + 4, length: bytes.load_le32(start) }
  }
}

pub Be32 is Format {
  fn layout(self) -> Layout { plain(:be32) }

  fn read(self, bytes: [u8], start: Size) -> Extent {
    Extent { body: start + 4, length: bytes.load_be32(start) }
  }
}

pub Varint is Format {
  fn layout(self) -> Layout { plain(:varint) }

  fn read(self, bytes: [u8], start: Size) -> Extent {
    first = bytes[start]
    (body, length) = if first < 0x80 {
      (start + 1, Int(first))
    } else {
      read_long_varint(bytes, start)
    }

    Extent { body, length }
  }

  fn read_short(self, bytes: [u8]) -> Extent { Extent { body: 1, length: bytes[0] } }
}

// Returns where the varint at `start` ends, and its value.
fn read_long_varint(bytes: [u8], start: Size) -> (Size, Size) {
  proved require start <= bytes.size, leb128.end(bytes[start..], 0) > 0
  proved require leb128.first(bytes[start..]) <= max_size
  claim result.0 == start + leb128.end(bytes[start..], 0), result.1 == leb128.first(bytes[start..])
  claim start < result.0

  var at: Int = start
  length = leb128.read(bytes, edit at) else never
  (at, Int(length))
}

pub Layout is Format {
  fn layout(self) -> Layout { self }

  fn read(self, bytes: [u8], start: Size) -> Extent {
    (body, length) = read_header(bytes, self, start) else never
    extent_of(self, start, body, Int(length))
  }

  fn read_short(self, bytes: [u8]) -> Extent {
    checked_extent(bytes, self, 0) catch _ { Extent { body: short_size, length: 1 } }
  }
}

// What a key or a comparison is given of a record that has a layout. The header has the length too.
pub data RecordParts { header: [u8], payload: [u8], trailer: [u8] }

// A record's place in `source`. Its header is at start..body, and its payload is the next `length`
// bytes.
pub type Record {
  pub readonly source: [u8],
  pub readonly start: Size,
  pub readonly body: Size,
  pub readonly length: Size,
  pub readonly trailer_size: u8,
  pub readonly padding: u8,
}
  claim @start < @body and @body + @length + @trailer_size + @padding <= @source.size

// Whether this is the record at `start` in `source`.
pub spec fn Record.is_at(self, source: [u8], layout: Layout, start: Int) -> Bool {
  @source == source
    and @start == start
    and 0 <= start <= source.size
    and @body == start + header_size(source[start..], layout)
    and @length == payload_size(source[start..], layout)
    and @trailer_size == layout.trailer_size
    and @end() == record_end(source, layout, start)
}

pub inline fn Record.end(self) -> Int { @body + @length + @trailer_size + @padding }
pub inline fn Record.size(self) -> Int { @end() - @start }
pub inline fn Record.payload(self) -> [u8] { @source[@body..@body + @length] }

pub inline fn Record.parts(self) -> RecordParts {
  RecordParts {
    header: @source[@start..@body],
    payload: @payload(),
    trailer: @source[@body + @length..@body + @length + @trailer_size],
  }
}

pub inline fn record_at(source: [u8], format: any Format, start: Size) -> Record {
  proved require start < record_end(source, format.layout(), start) <= source.size
  claim result.is_at(source, format.layout(), start)

  Extent { body, length, trailer_size, padding } = format.read(source, start)
  Record { source, start, body, length, trailer_size, padding }
}

// Whether this record is where the lengths in its source say that one is.
pub spec fn Record.is_real(self, layout: Layout) -> Bool { @is_at(@source, layout, @start) }

pub spec fn Record.bytes(self, layout: Layout) -> [u8] { record_from(@source, layout, @start) }

pub spec fn Record.rank(self, order: Order, layout: Layout) -> Int { order.rank(@bytes(layout)) }

// Whether the order allows every answer that `before` gives.
pub spec fn agrees<E>(
  before: fn(Record, Record) -> Bool fails E,
  order: Order,
  layout: Layout,
) -> Bool {
  opaque

  every a: Record {
    every b: Record {
      if a.is_real(layout) and b.is_real(layout) and before(a, b) returns answer {
        order.allows(a.bytes(layout), b.bytes(layout), answer)
      }
    }
  }
}

// Calls `before`, and tells the proofs what its answer means.
pub inline fn goes_before<E>(
  a: Record,
  b: Record,
  format: any Format,
  before: fn(Record, Record) -> Bool fails E,
) -> Bool fails E {
  spec layout = format.layout()
  proved require a.is_real(layout), b.is_real(layout)
  claim if succeeds {
    every order: Order {
      if agrees(before, order, layout) { order.allows(a.bytes(layout), b.bytes(layout), result) }
    }
  }

  before(a, b)
}

// A record of up to this size is copied as this many bytes, which is faster than branching on it.
pub const short_size = 128

// Returns the record that begins `window`, unless it's longer than that.
pub inline fn short_record_at(window: [u8], format: any Format) -> Record? {
  require window.size == short_size
  claim if result is some(record) { record.is_at(window, format.layout(), 0) }

  extent = format.read_short(window)
  if extent.end() > short_size { return none }
  Extent { body, length, trailer_size, padding } = extent
  Record { source: window, start: 0, body, length, trailer_size, padding }
}

// Finds the record that holds the byte at `target`, by walking from the one that begins at `start`.
pub fn record_around(buffer: [u8], format: any Format, start: Size, target: Int) -> Record {
  spec layout = format.layout()
  require start <= target < buffer.size
  proved require is_whole(buffer, layout), is_boundary(buffer, layout, start)
  claim result.is_at(buffer, layout, result.start), is_boundary(buffer, layout, result.start)
  claim start <= result.start <= target < result.end()

  var record = record_at(buffer, format, start)
  while record.end() <= target {
    invariant record.is_at(buffer, layout, record.start), is_boundary(buffer, layout, record.start)
    decreases buffer.size - record.start

    buffer.prefetch(record.end() + prefetch_distance)
    record = record_at(buffer, format, record.end())
  }

  record
}

// A search usually stops soon, so it asks for memory less far ahead than other walks do.
const search_prefetch_distance = 1024

// A record is low if it goes before the pivot, or if it ties with that and `are_ties_low`.
inline fn is_low<E>(
  record: Record,
  format: any Format,
  pivot: Record,
  are_ties_low: Bool,
  before: fn(Record, Record) -> Bool fails E,
) -> Bool fails E {
  proved require record.is_real(format.layout()), pivot.is_real(format.layout())

  if are_ties_low {
    not goes_before(pivot, record, format, before)
  } else {
    goes_before(record, pivot, format, before)
  }
}

// Returns the first record in start..end that isn't low, or else `end`.
pub inline fn end_of_low<E>(
  bytes: [u8],
  format: any Format,
  start: Size,
  end: Size,
  pivot: Record,
  are_ties_low: Bool,
  before: fn(Record, Record) -> Bool fails E,
) -> Size fails E {
  spec layout = format.layout()
  proved require start <= end, is_boundary(bytes, layout, start), is_boundary(bytes, layout, end)
  proved require pivot.is_real(layout)
  claim if succeeds {
    start <= result <= end and is_boundary(bytes, layout, result)
  }

  claim if succeeds {
    every order: Order {
      if agrees(before, order, layout) and pivot.rank(order, layout) >= 0 {
        is_cut_below(
          order,
          bytes,
          layout,
          start,
          result,
          end,
          pivot.rank(order, layout) + Int(are_ties_low),
        )
      }
    }
  }

  var at = start
  while at < end {
    invariant start <= at <= end, is_boundary(bytes, layout, at)
    invariant every order: Order {
      if agrees(before, order, layout)
          and pivot.rank(order, layout) >= 0
          and order.is_sorted(between(bytes, layout, start, end)) {
        order.highest(between(bytes, layout, start, at))
          < pivot.rank(order, layout) + Int(are_ties_low)
      }
    }

    decreases end - at

    bytes.prefetch(at + search_prefetch_distance)
    record = record_at(bytes, format, at)
    proof ordering.record_in_run(bytes, layout, start, at, end)
    if not is_low(record, format, pivot, are_ties_low, before) { break }
    at = record.end()
  }

  at
}

// The same, in about two comparisons for each doubling of the bytes that are low. Its steps double
// until one goes too far, and then they halve.
pub fn gallop<E>(
  bytes: [u8],
  format: any Format,
  start: Size,
  end: Size,
  pivot: Record,
  are_ties_low: Bool,
  before: fn(Record, Record) -> Bool fails E,
) -> Size fails E {
  spec layout = format.layout()
  proved require start <= end, is_boundary(bytes, layout, start), is_boundary(bytes, layout, end)
  proved require is_whole(bytes, layout), pivot.is_real(layout)
  claim if succeeds {
    start <= result <= end and is_boundary(bytes, layout, result)
  }

  claim if succeeds {
    every order: Order {
      if agrees(before, order, layout) and pivot.rank(order, layout) >= 0 {
        is_cut_below(
          order,
          bytes,
          layout,
          start,
          result,
          end,
          pivot.rank(order, layout) + Int(are_ties_low),
        )
      }
    }
  }

  var low = start, high = end
  while low < high {
    invariant start <= low <= high <= end
    invariant is_boundary(bytes, layout, low), is_boundary(bytes, layout, high)
    invariant every order: Order {
      if agrees(before, order, layout)
          and pivot.rank(order, layout) >= 0
          and order.is_sorted(between(bytes, layout, start, end)) {
        order.highest(between(bytes, layout, start, low))
          < pivot.rank(order, layout) + Int(are_ties_low)
          <= order.lowest(between(bytes, layout, high, end))
      }
    }

    decreases high - low

    probe = record_around(bytes, format, low, low + min(low - start, (high - low) / 2))
    proof ordering.record_in_run(bytes, layout, start, probe.start, end)
    if is_low(probe, format, pivot, are_ties_low, before) {
      low = probe.end()
    } else {
      high = probe.start
    }
  }

  low
}

// Copies `size` bytes from the start of one slice to the start of another. It may overwrite the
// bytes after those too.
pub inline fn copy_record(from: [u8], edit to: [u8], size: Size) {
  proved require 0 <= size <= min(from.size, to.size)
  claim to[..size] == from[..size]

  if size <= short_size and from.size >= short_size and to.size >= short_size {
    to[..short_size].copy_from(from[..short_size])
  } else {
    to[..size].copy_from(from[..size])
  }
}
