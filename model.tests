// A plain version of the format and the sort, for the tests to compare with.
// It calls none of the package's code.
import random
import ./layouts { Prefix }

pub fn pack(payloads: [List<u8>], prefix: Prefix) -> List<u8> {
  var buffer = List<u8>()
  for payload in payloads {
    match prefix {
      :byte => buffer.push(u8(payload.size))
      :le16 => buffer.put_le16(u16(payload.size))
      :be16 => buffer.put_be16(u16(payload.size))
      :le32 => buffer.put_le32(u32(payload.size))
      :be32 => buffer.put_be32(u32(payload.size))
      :varint => {
        var rest = payload.size
        while rest >= 128 {
          buffer.push(u8(128 + rest % 128))
          rest /= 128
        }

        buffer.push(u8(rest))
      }
    }

    buffer.extend(payload)
  }

  buffer
}

// Reads back what `pack` wrote.
pub fn unpack(buffer: [u8], prefix: Prefix) -> List<List<u8>> {
  var payloads = List<List<u8>>(), at = 0
  while at < buffer.size {
    digits: List<u8> = match prefix {
      :byte => [buffer[at]]
      :le16 => buffer[at..at + 2].reversed()
      :be16 => buffer[at..at + 2].list()
      :le32 => buffer[at..at + 4].reversed()
      :be32 => buffer[at..at + 4].list()
      :varint =>
        buffer[at..at + 1 + (buffer[at..].find_where(b => b < 128) else panic("no end"))].reversed()
    }

    base = if prefix is :varint { 128 } else { 256 }
    var length = 0
    for digit in digits { length = length * base + Int(digit) % base }
    at += digits.size
    payloads.push(buffer[at..at + length].list())
    at += length
  }

  payloads
}

// Returns where each record starts, in what `pack` wrote.
pub fn record_starts(buffer: [u8], prefix: Prefix) -> List<Int> {
  var starts = List<Int>(), at = 0
  for payload in unpack(buffer, prefix) {
    starts.push(at)
    at += pack([payload], prefix).size
  }

  starts
}

// These convert a list of marks to bytes and back.
pub fn marks_of(offsets: [Int]) -> List<u8> {
  offsets.flat_map(offset => u64(offset).le_bytes().list())
}

pub fn offsets_of(marks: [u8]) -> List<Int> { marks.load_le64s(offset => Int(offset)) }

// Most tests sort by the first byte alone, so that the others show whether ties kept their order.
pub fn first_byte(payload: [u8]) -> Int {
  if payload.is_empty() { -1 } else { Int(payload[0]) }
}

pub fn sorted_by_first_byte(payloads: [List<u8>]) -> List<List<u8>> {
  payloads.sorted_by(payload => first_byte(payload))
}

// Makes payloads of 0 to `max_size` random bytes, whose first bytes take `keys` different values.
pub fn random_payloads(seed: u64, count: Size, max_size: Size, keys: Size) -> List<List<u8>> {
  var rng = random.new(seed)
  List.filled_by(count, _ => {
    List.filled_by(rng.below(max_size + 1), i => u8(rng.below(if i == 0 { keys } else { 256 })))
  })
}
