// Checks that a buffer holds whole records. A record is a length and then that many bytes, its
// payload.

import leb128
import ./layouts { Prefix }
import ./packing { first_size, is_boundary, prefix_size }

// Each case has the offset at which the bad record starts.
pub type Malformed =
  | bad_prefix(Size)  // The buffer ends inside the length, or it's a varint of over 64 bits.
  | overrun(Size)     // The length is more than the bytes that follow it.

Malformed is Shown {
  fn text(self) -> Text {
    match self {
      :bad_prefix(offset) => "the record at byte {offset} has no readable length"
      :overrun(offset) => "the record at byte {offset} runs past the end of the buffer"
    }
  }
}

// A walk waits for each length before it can read the next, so it asks for memory this far ahead.
pub const prefetch_distance = 4096

// Checks that the buffer is whole records from end to end, which the rest of the package assumes.
pub inline fn validate(buffer: [u8], prefix: Prefix) fails Malformed {
  claim fails == (not is_packed(buffer, prefix, 0))
  claim if fails problem { is_first_problem(problem, buffer, prefix) }
  claim never panics
  claim terminates

  var start: Size = 0
  while start < buffer.size {
    // The records so far are whole, so the answer depends only on the rest.
    invariant is_packed(buffer, prefix, start) == is_packed(buffer, prefix, 0)

    buffer.prefetch(start + prefetch_distance)
    (payload, length) = read_prefix(buffer, prefix, start) else fail :bad_prefix(start)
    if length > u64(buffer.size - payload) { fail :overrun(start) }
    proof packing.step(buffer, prefix, start)
    start = payload + Int(length)
  }
}

// Returns where the payload of the record at `start` begins, and the length that it's said to have.
inline fn read_prefix(buffer: [u8], prefix: Prefix, start: Size) -> (Size, u64)? {
  require start < buffer.size
  claim if result is some((payload, length)) {
    start < payload == start + prefix_size(buffer[start..], prefix)
      and payload + length == start + first_size(buffer[start..], prefix)
  } else {
    prefix_size(buffer[start..], prefix) == 0
  }

  match prefix {
    :byte => (start + 1, u64(buffer[start]))
    :le16 => (start + 2, u64(try buffer.le16(start)))
    :be16 => (start + 2, u64(try buffer.be16(start)))
    :le32 => (start + 4, u64(try buffer.le32(start)))
    :be32 => (start + 4, u64(try buffer.be32(start)))
    :varint => {
      var at: Int = start
      length = try leb128.read(buffer, edit at)
      (at, length)
    }
  }
}

// Whether the bytes from `start` on are whole records, with nothing left over.
pub spec fn is_packed(bytes: [u8], prefix: Prefix, start: Int) -> Bool {
  decreases max(0, bytes.size - start)

  if start < 0 or start >= bytes.size { return start == bytes.size }
  rest = bytes[start..]
  if rest.size < prefix.width { return false }
  if prefix is :varint and leb128.end(rest, 0) == 0 { return false }
  size = match prefix {
    :byte => 1 + rest[0]
    :le16 => 2 + rest[0] + 0x100 * rest[1]
    :be16 => 2 + rest[1] + 0x100 * rest[0]
    :le32 => 4 + rest[0] + 0x100 * rest[1] + 0x1_0000 * rest[2] + 0x100_0000 * rest[3]
    :be32 => 4 + rest[3] + 0x100 * rest[2] + 0x1_0000 * rest[1] + 0x100_0000 * rest[0]
    :varint => leb128.end(rest, 0) + leb128.first(rest)
  }

  is_packed(bytes, prefix, start + size)
}

// Whether whole records lead up to the problem's offset, and the record there has that problem.
pub spec fn is_first_problem(problem: Malformed, bytes: [u8], prefix: Prefix) -> Bool {
  match problem {
    :bad_prefix(at) =>
      at < bytes.size and is_boundary(bytes, prefix, at) and prefix_size(bytes[at..], prefix) == 0
    :overrun(at) =>
      is_boundary(bytes, prefix, at) and at + first_size(bytes[at..], prefix) > bytes.size
  }
}
