import ./layouts { Origin, plain }
import ./model { hex, pack, parse, random_damage, random_layout }

test "a buffer may be cut only between records" {
  prefix = each(Prefix.all)
  payloads = [3, 0, 200, 1].map(size => List.filled(size, u8(0xff)))
  buffer = pack(payloads, prefix)
  for index, payload in payloads {
    start = pack(payloads[..index], prefix).size
    end = pack(payloads[..index + 1], prefix).size
    expect checked_largest_size(buffer[..start], plain(prefix)) succeeds
    for cut in start + 1..end {
      expected: Malformed = if cut < end - payload.size {
        :bad_prefix(start)
      } else {
        :overrun(start)
      }

      expect checked_largest_size(buffer[..cut], plain(prefix)) fails Malformed(problem)
        and problem == expected
    }
  }

  expect checked_largest_size(buffer, plain(prefix)) == pack([payloads[2]], prefix).size
}

test "the largest lengths don't overflow" {
  expect checked_largest_size([0, 0, 0, 0, 0xff, 0xff, 0xff, 0xff, 7], plain(:le32)) fails :overrun(
    4
  )
  nine_full_bytes = List.filled(9, u8(0xff))
  expect checked_largest_size(nine_full_bytes + [1], plain(:varint)) fails :overrun(0)
  expect checked_largest_size(nine_full_bytes + [2], plain(:varint)) fails :bad_prefix(0)
}

test "a varint may be padded" {
  expect checked_largest_size([0x81, 0x80, 0, 'a'], plain(:varint)) succeeds
}

test "a failure's message says where" {
  expect "{Malformed.overrun(7)}" == "the record at byte 7 runs past the end of the buffer"
  expect "{Malformed.bad_prefix(7)}" == "the record at byte 7 has no readable length"
}

fn problem_in(buffer: [u8], layout: Layout) -> Malformed? {
  _ = checked_largest_size(buffer, layout) catch problem { return problem }
  none
}

fn problem_in_pcap_zeros(size: Size) -> Malformed? {
  problem_in(List.filled(size, u8(0)), Layout(:le32, before_length: 8, after_length: 4))
}

test problem_in_pcap_zeros {
  0  => none
  16 => none
  17 => :bad_prefix(16)
  27 => :bad_prefix(16)
  28 => :overrun(16)
  31 => :overrun(16)
  32 => none
}

test "the largest length doesn't overflow with a trailer and padding" {
  layout = Layout(:varint, counts_from: each(Origin.all), trailer_size: 4, alignment: 8)
  expect problem_in(hex("{"ff".repeat(9)} 01 {"00".repeat(6)}"), layout) == :overrun(0)
}

test "a length that's too small is a bad prefix, even if the header is cut short too" {
  layout = Layout(:byte, after_length: 4, counts_from: each(Origin.length, :record))
  expect problem_in(hex("04 00"), layout) == :bad_prefix(0)
  expect problem_in(hex("05 00"), layout) == :overrun(0)
}

test "the check finds the damage that the model does, in any layout" (seed: u64) {
  layout = random_layout(seed)
  buffer = random_damage(layout, seed)
  expect problem_in(buffer, layout) == parse(buffer, layout).1
}
