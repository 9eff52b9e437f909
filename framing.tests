import ./model { pack }

test "a buffer may be cut only between records" {
  prefix = each(Prefix.all)
  payloads = [3, 0, 200, 1].map(size => List.filled(size, u8(0xff)))
  buffer = pack(payloads, prefix)
  for index, payload in payloads {
    start = pack(payloads[..index], prefix).size
    end = pack(payloads[..index + 1], prefix).size
    expect validate(buffer[..start], prefix) succeeds
    for cut in start + 1..end {
      expected: Malformed = if cut < end - payload.size {
        :bad_prefix(start)
      } else {
        :overrun(start)
      }

      expect validate(buffer[..cut], prefix) fails Malformed(problem) and problem == expected
    }
  }

  expect validate(buffer, prefix) succeeds
}

test "the largest lengths don't overflow" {
  expect validate([0, 0, 0, 0, 0xff, 0xff, 0xff, 0xff, 7], :le32) fails :overrun(4)
  nine_full_bytes = List.filled(9, u8(0xff))
  expect validate(nine_full_bytes + [1], :varint) fails :overrun(0)
  expect validate(nine_full_bytes + [2], :varint) fails :bad_prefix(0)
}

test "a varint may be padded" { expect validate([0x81, 0x80, 0, 'a'], :varint) succeeds }

test "a failure's message says where" {
  expect "{Malformed.overrun(7)}" == "the record at byte 7 runs past the end of the buffer"
  expect "{Malformed.bad_prefix(7)}" == "the record at byte 7 has no readable length"
}
