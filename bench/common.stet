// How the benchmarks write records and print times.
import leb128
import recordsort { Prefix }

pub const mebibyte = 1 << 20

pub fn put_record(edit buffer: List<u8>, prefix: Prefix, payload: [u8]) {
  match prefix {
    :byte => buffer.push(u8(payload.size))
    :le16 => buffer.put_le16(u16(payload.size))
    :be16 => buffer.put_be16(u16(payload.size))
    :le32 => buffer.put_le32(u32(payload.size))
    :be32 => buffer.put_be32(u32(payload.size))
    :varint => leb128.put(edit buffer, u64(payload.size))
  }

  buffer.extend(payload)
}

// Makes a payload of `size` bytes, which begins with a key for `be32_key` and then repeats `rest`.
pub fn keyed_payload(key: u32, size: Int, rest: u8) -> List<u8> {
  var payload = key.be_bytes().list()
  payload.grow_to(size, rest)
  payload
}

pub fn ms(time: Duration) -> Text { "{(1000.0 * time.float_seconds()).to_fixed(1)} ms" }
