// Finds the records in bytes that nothing has checked yet.

import leb128
import ./layouts { Layout, Prefix }
import ./packing {
  counted_size, first_size, header_size, is_boundary, length_end, padding_size, payload_size,
  prefix_size, prefix_value,
}

// Each case has the offset at which the bad record starts.
//
// It's a bad prefix if the buffer ends before the length does, or the length is a varint of over 64
// bits, or it's less than the bytes of the header that it counts. Otherwise it's an overrun if any
// part of the record lies past the end, even its padding.
pub type Malformed = bad_prefix(Size) | overrun(Size)

Malformed is Shown {
  fn text(self) -> Text {
    match self {
      :bad_prefix(offset) => "the record at byte {offset} has no readable length"
      :overrun(offset) => "the record at byte {offset} runs past the end of the buffer"
    }
  }
}

// A walk waits for each length before it can read the next, so it asks for memory this far ahead.
pub const prefetch_distance = 4096

// Where a record's payload begins, and the sizes of that and of what follows it.
pub data Extent { body: Size, length: Size, trailer_size: u8 = 0, padding: u8 = 0 }

pub inline fn Extent.end(self) -> Int { @body + @length + @trailer_size + @padding }

// Whether this is what the length of the record at `start` says.
pub spec fn Extent.is_at(self, bytes: [u8], layout: Layout, start: Int) -> Bool {
  0 <= start <= bytes.size
    and start < @body == start + header_size(bytes[start..], layout)
    and @length == payload_size(bytes[start..], layout)
    and @trailer_size == layout.trailer_size
    and @body + @length + @trailer_size + @padding == start + first_size(bytes[start..], layout)
}

// Checks that the buffer is whole records from end to end, which the rest of the package assumes.
// Returns the size of the largest.
pub inline fn checked_largest_size(buffer: [u8], layout: Layout) -> Size fails Malformed {
  claim fails == (not is_packed(buffer, layout, 0))
  claim if fails problem { is_first_problem(problem, buffer, layout) }
  claim never panics
  claim terminates

  var start: Size = 0, largest: Size = 0
  while start < buffer.size {
    // The records so far are whole, so the answer depends only on the rest.
    invariant is_packed(buffer, layout, start) == is_packed(buffer, layout, 0)

    buffer.prefetch(start + prefetch_distance)
    proof packing.packed_step(buffer, layout, start)
    end = checked_extent(buffer, layout, start).end()
    proof packing.step(buffer, layout, start)
    largest = max(largest, end - start)
    start = end
  }

  largest
}

// Reads the record at `start`, and checks that all of it is there.
pub inline fn checked_extent(bytes: [u8], layout: Layout, start: Size) -> Extent fails Malformed {
  require start < bytes.size
  claim succeeds == (0 < first_size(bytes[start..], layout) <= bytes.size - start)
  claim if succeeds { result.is_at(bytes, layout, start) }
  claim if succeeds { start < result.end() <= bytes.size }
  claim if fails problem {
    problem
      == if length_end(bytes[start..], layout) == 0 { :bad_prefix(start) } else { :overrun(start) }
  }

  (body, length) = read_header(bytes, layout, start) else fail :bad_prefix(start)
  if body > bytes.size or length > u64(bytes.size - body) { fail :overrun(start) }
  extent = extent_of(layout, start, body, Int(length))
  if extent.end() > bytes.size { fail :overrun(start) }
  extent
}

// Returns where the payload of the record at `start` begins, and the size that it's said to have.
pub inline fn read_header(bytes: [u8], layout: Layout, start: Size) -> (Size, u64)? {
  require start <= bytes.size
  claim (result is none) == (length_end(bytes[start..], layout) == 0)
  claim if result is some((body, length)) {
    start < body == start + header_size(bytes[start..], layout)
      and length == payload_size(bytes[start..], layout)
  }

  at = start + layout.before_length
  if at >= bytes.size { return none }
  (end, length) = try read_prefix(bytes, layout.form, at)
  body = end + layout.after_length
  counted = match layout.counts_from {
    :payload => 0
    :length => body - at
    :record => body - start
  }

  if length < u64(counted) { return none }
  (body, length - u64(counted))
}

// Returns where the length at `at` ends, and its value.
inline fn read_prefix(bytes: [u8], prefix: Prefix, at: Size) -> (Size, u64)? {
  require at < bytes.size
  claim if result is some((end, length)) {
    at < end == at + prefix_size(bytes[at..], prefix)
      and length == prefix_value(bytes[at..], prefix)
  } else {
    prefix_size(bytes[at..], prefix) == 0
  }

  match prefix {
    :byte => (at + 1, u64(bytes[at]))
    :le16 => (at + 2, u64(try bytes.le16(at)))
    :be16 => (at + 2, u64(try bytes.be16(at)))
    :le32 => (at + 4, u64(try bytes.le32(at)))
    :be32 => (at + 4, u64(try bytes.be32(at)))
    :varint => {
      var end: Int = at
      length = try leb128.read(bytes, edit end)
      (end, length)
    }
  }
}

// Adds the trailer and the padding to a record that begins at `start` and has this payload.
pub inline fn extent_of(layout: Layout, start: Size, body: Size, length: Size) -> Extent {
  claim result.body == body, result.length == length, result.trailer_size == layout.trailer_size
  claim result.padding == padding_size(body - start + length + layout.trailer_size, layout)

  size = body - start + length + layout.trailer_size
  padding = u8(-size & (layout.alignment - 1))
  Extent { body, length, trailer_size: layout.trailer_size, padding }
}

// Whether the bytes from `start` on are whole records, with nothing left over.
pub spec fn is_packed(bytes: [u8], layout: Layout, start: Int) -> Bool {
  decreases max(0, bytes.size - start)

  if start < 0 or start >= bytes.size { return start == bytes.size }
  at = start + layout.before_length
  if bytes.size - at < layout.form.width { return false }
  rest = bytes[at..]
  width = if layout.form is :varint { leb128.end(rest, 0) } else { layout.form.width }
  if width == 0 { return false }
  length: Int = match layout.form {
    :byte => rest[0]
    :le16 => rest[0] + 0x100 * rest[1]
    :be16 => rest[1] + 0x100 * rest[0]
    :le32 => rest[0] + 0x100 * rest[1] + 0x1_0000 * rest[2] + 0x100_0000 * rest[3]
    :be32 => rest[3] + 0x100 * rest[2] + 0x1_0000 * rest[1] + 0x100_0000 * rest[0]
    :varint => leb128.first(rest)
  }

  body = at + width + layout.after_length
  payload_end = length + match layout.counts_from {
    :payload => body
    :length => at
    :record => start
  }

  if payload_end < body { return false }
  size = payload_end + layout.trailer_size - start
  is_packed(bytes, layout, start + size + (-size).floor_mod(layout.alignment))
}

// Whether whole records lead up to the problem's offset, and the record there has that problem.
pub spec fn is_first_problem(problem: Malformed, bytes: [u8], layout: Layout) -> Bool {
  match problem {
    :bad_prefix(at) =>
      at < bytes.size and is_boundary(bytes, layout, at) and length_end(bytes[at..], layout) == 0
    :overrun(at) =>
      is_boundary(bytes, layout, at) and at + first_size(bytes[at..], layout) > bytes.size
  }
}
