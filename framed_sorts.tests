// Tries the sorts of records that have a layout.
import codec
import ./helpers { Erratic, GaveUp }
import ./model { Piece, frame, hex, join, parse, random_damage, random_layout, random_payloads }
import ./recordsort {
  Layout, Malformed, Origin, Prefix, RecordParts, sort, sort_framed, sort_framed_by,
  sort_framed_with, walk_framed,
}

pub fn by_header_byte(
  edit buffer: [u8],
  layout: Layout,
  at: Size,
  scratch_size: Size = 512,
) -> Int {
  var scratch = List.filled(scratch_size, u8(0xff))
  sort_framed_by(edit buffer, layout, edit scratch, record => record.header[at])
}

pub fn by_payload(edit buffer: [u8], layout: Layout, scratch_size: Size = 512) -> Int {
  var scratch = List.filled(scratch_size, u8(0xff))
  sort_framed(edit buffer, layout, edit scratch)
}

// Checks that a sort fails with this problem and changes nothing.
pub fn expect_refused(original: [u8], layout: Layout, expected: Malformed) {
  var buffer = original.list()
  expect by_header_byte(edit buffer, layout, 0) fails problem and problem == expected
  expect by_payload(edit buffer, layout) fails problem and problem == expected
  expect buffer == original
}

pub const tlv = Layout(:byte, before_length: 1)
const tlv_records = "09 01 61 | 02 02 61 62 | 01 01 7a | 02 01 61 | 01 00"

test "TLV records are sorted by their type" {
  var buffer = hex(tlv_records)
  expect by_header_byte(edit buffer, tlv, 0) == 2 * buffer.size
  expect buffer == hex("01 01 7a | 01 00 | 02 02 61 62 | 02 01 61 | 09 01 61")
  expect by_header_byte(edit buffer, tlv, 0) == 0
}

test "headers don't break a tie between payloads" {
  var buffer = hex(tlv_records)
  _ = by_payload(edit buffer, tlv)
  expect buffer == hex("01 00 | 09 01 61 | 02 01 61 | 02 02 61 62 | 01 01 7a")
  expect by_payload(edit buffer, tlv) == 0
}

test "an MQTT packet keeps its padded varint" {
  var buffer = hex("30 82 00 62 62 | c0 00 | 30 01 61")
  _ = by_payload(edit buffer, Layout(:varint, before_length: 1))
  expect buffer == hex("c0 00 | 30 01 61 | 30 82 00 62 62")
}

test "netlink attributes keep their padding, which counts as moved, and the last must have it" {
  layout = Layout(:le16, after_length: 2, counts_from: :record, alignment: 4)
  original = hex("05 00 02 00 41 ee ee ee | 04 00 03 00 | 06 00 01 00 42 43 dd dd")
  var buffer = copy original
  expect by_header_byte(edit buffer, layout, 2) == 2 * buffer.size
  expect buffer == hex("06 00 01 00 42 43 dd dd | 05 00 02 00 41 ee ee ee | 04 00 03 00")

  expect_refused(original[..original.size - 2], layout, :overrun(12))
  expect_refused(concat([original[..8], [u8(each(3, 0))], original[9..]]), layout, :bad_prefix(8))
}

test "a length may count from its own first byte" {
  layout = Layout(:be32, before_length: 1, counts_from: :length)
  var buffer = hex("44 00 00 00 06 68 69 | 53 00 00 00 04 | 43 00 00 00 05 21")
  _ = by_header_byte(edit buffer, layout, 0)
  expect buffer == hex("43 00 00 00 05 21 | 44 00 00 00 06 68 69 | 53 00 00 00 04")

  damaged = hex("44 00 00 00 06 68 69 | 53 00 00 00 03 | 43 00 00 00 05 21")
  expect_refused(damaged, layout, :bad_prefix(7))
}

test "a key can be the trailer" {
  layout = Layout(:byte, trailer_size: 2, alignment: 4)
  var buffer = hex("02 61 61 c1 c2 ee ee ee | 01 62 a1 a2 | 00 b1 b2 ff"), scratch = List<u8>()
  _ = sort_framed_by(edit buffer, layout, edit scratch, record => record.trailer)
  expect buffer == hex("01 62 a1 a2 | 00 b1 b2 ff | 02 61 61 c1 c2 ee ee ee")
}

test "a layout that has only a form does just what that prefix does" (seed: u64, count: u8) {
  prefix = each(Prefix.all)
  layout = Layout(prefix)
  original =
    frame(random_payloads(seed, count / 4, 200, 4), layout, seed) + random_damage(layout, seed)
  var buffer = copy original, expected = copy original, scratch = [u8(0); 512]
  moved = sort(edit expected, prefix, edit scratch) catch problem {
    return expect_refused(original, layout, problem)
  }

  expect by_payload(edit buffer, layout) == moved and buffer == expected
}

test "the sorts find the damage that the walk does, and change nothing" (seed: u64) {
  layout = random_layout(seed)
  var buffer = random_damage(layout, seed)
  _ = walk_framed(buffer, layout).count() catch problem {
    return expect_refused(buffer, layout, problem)
  }

  expect by_payload(edit buffer, layout) succeeds
}

// Sorts by whole payloads and by the header's first byte, and checks both against the model.
fn check_layout(original: [u8], layout: Layout, scratch_size: Size) {
  (pieces, problem) = parse(original, layout)
  expect problem is none
  var buffer = original.list()
  moved = by_payload(edit buffer, layout, scratch_size)
  expect buffer == join(pieces.sorted_by(piece => piece.payload[..]))
  expect (moved == 0) == (buffer == original)

  buffer = original.list()
  _ = by_header_byte(edit buffer, layout, 0, scratch_size)
  expect buffer == join(pieces.sorted_by(piece => piece.header[0]))
}

pub type ScratchSize = Int where 0 <= it <= 1500

test "any layout agrees with sorting a list" (seed: u64, count: u8, scratch_size: ScratchSize) {
  layout = random_layout(seed)
  payloads = random_payloads(seed, count / 2, each(2, 160), 4)
  check_layout(frame(payloads, layout, seed), layout, scratch_size)
}

test "1,000 records with the largest header and trailer" {
  (form, counts_from) = each((Prefix.le32, Origin.payload), (:varint, :record))
  layout =
    Layout(form, before_length: 255, after_length: 255, counts_from: counts_from, trailer_size: 255)
  check_layout(frame(random_payloads(1, 1000, 60, 4), layout, 1), layout, each(0, 300, 4096))
}

// As the scratch area grows, a batch of held records ends at each byte of a header in turn.
test "a length that's far into a header isn't read until all of it is held" {
  layout = Layout(each(Prefix.be32, :varint), before_length: each(126, 255))
  original = frame(random_payloads(2, 24, 9, 256), layout, 2)
  for scratch_size in 256..850 { check_layout(original, layout, scratch_size) }
}

pub fn has_parts(piece: Piece, record: RecordParts) -> Bool {
  piece.header == record.header
    and piece.payload == record.payload
    and piece.trailer == record.trailer
}

test "a comparison only sees real parts, and loses no record if it answers at random or fails" (
  seed: u64,
  count: u8,
  scratch_size: ScratchSize,
) {
  layout = random_layout(seed)
  var buffer = frame(random_payloads(seed, count / 2, 160, 256), layout, seed)
  pieces = parse(buffer, layout).0
  var scratch = List.filled(scratch_size, u8(0xff))
  var erratic = Erratic(seed, 8 * pieces.size, yes_in_four: 2)
  _ = sort_framed_with(edit buffer, layout, edit scratch, (a, b) => {
    expect pieces.any(piece => has_parts(piece, a)) and pieces.any(piece => has_parts(piece, b))
    erratic.answer()
  }) catch GaveUp(_) {
    0
  }

  (after, problem) = parse(buffer, layout)
  expect problem is none
  expect after.map(piece => join([piece])).sorted() == pieces.map(piece => join([piece])).sorted()
}

// Walks a sample of a format, and returns its payloads.
fn payloads_in(sample: Str, layout: Layout) -> List<Text> {
  buffer = hex(sample)
  walk_framed(buffer, layout).map(record => codec.hex(record.payload))
}

// The tests above have README.md's layouts for TLV, MQTT and netlink attributes.
test "README.md's layouts read pcap packets, netlink messages and PNG chunks" {
  // Two bytes were captured of a packet that had 60.
  packets = "00f15365 40e20100 02000000 3c000000 abcd | 01f15365 00000000 01000000 01000000 ef"
  expect payloads_in(packets, Layout(:le32, before_length: 8, after_length: 4)) == ["abcd", "ef"]

  // RTM_GETLINK has one byte of payload here, and then comes NLMSG_DONE.
  messages =
    "11000000 1200 0103 01000000 00000000 11 000000 | 14000000 0300 0200 01000000 00000000 00000000"
  netlink = Layout(:le32, after_length: 12, counts_from: :record, alignment: 4)
  expect payloads_in(messages, netlink) == ["11", "00000000"]

  // These are gAMA and IEND.
  chunks = "00000004 67414d41 0000b18f 0bfc6105 | 00000000 49454e44 ae426082"
  expect payloads_in(chunks, Layout(:be32, after_length: 4, trailer_size: 4)) == ["0000b18f", ""]
}
