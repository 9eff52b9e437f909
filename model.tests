// A plain version of the format for the tests to compare with. It calls none of the package's code.
import ./framing { Prefix }

pub fn pack(payloads: [List<u8>], prefix: Prefix) -> List<u8> {
  var buffer = List<u8>()
  for payload in payloads {
    match prefix {
      :byte => buffer.push(u8(payload.size))
      :le16 => buffer.put_le16(u16(payload.size))
      :be16 => buffer.put_be16(u16(payload.size))
      :le32 => buffer.put_le32(u32(payload.size))
      :be32 => buffer.put_be32(u32(payload.size))
      :varint => {
        var rest = payload.size
        while rest >= 128 {
          buffer.push(u8(128 + rest % 128))
          rest /= 128
        }

        buffer.push(u8(rest))
      }
    }

    buffer.extend(payload)
  }

  buffer
}
