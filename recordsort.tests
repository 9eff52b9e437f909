import codec
import ./helpers { Erratic, GaveUp, spend_call }
import ./model {
  Piece, first_byte, frame, hex, join, pack, parse, random_damage, random_layout, random_page,
  random_payloads, sorted_by_first_byte, unpack,
}

fn packed(words: Str) -> List<u8> { pack(words.split(' ').map(word => word.bytes.list()), :byte) }

test "sort compares whole payloads, and not their lengths" {
  var buffer = packed("pear fig  figs apple"), scratch = [u8(0); 512]
  _ = sort(edit buffer, :byte, edit scratch)
  expect buffer == packed(" apple fig figs pear")
}

test "sort agrees with sorting a list" (payloads: List<List<u8>>) {
  var buffer = pack(payloads, :varint), scratch = [u8(0); 512]
  _ = sort(edit buffer, :varint, edit scratch)
  expect buffer == pack(payloads.sorted(), :varint)
}

test "sort merges payloads that begin alike, for more than a row or less" {
  topics = "hall3/temp hall3/te hall30 {"plant/hall3/".repeat(4)}".words().list()
  payloads = random_payloads(6, 400, each(2, 150), 3)
    .map(payload => { concat([topics[payload.size % topics.size], payload]) })

  prefix = each(Prefix.all)
  var buffer = pack(payloads, prefix), scratch = List.filled(each(0, 4096), u8(0))
  _ = sort(edit buffer, prefix, edit scratch)
  expect buffer == pack(payloads.sorted(), prefix)
}

test "a key can be a number or a part of the payload, and ties keep their order" {
  var buffer = packed("pear fig plum apple kiwi"), scratch = [u8(0); 512]
  _ = sort_by(edit buffer, :byte, edit scratch, payload => payload.size)
  expect buffer == packed("fig pear plum kiwi apple")
  _ = sort_by(edit buffer, :byte, edit scratch, payload => payload[1..2])
  expect buffer == packed("pear fig kiwi plum apple")
}

test "a reading that isn't a number goes last, and doesn't upset the others" {
  var buffer = packed("3 ? 1 2"), scratch = [u8(0); 512]
  _ = sort_by(edit buffer, :byte, edit scratch, payload => payload.to_float() else F64.nan())
  expect buffer == packed("1 2 3 ?")
}

const floats = [F64.nan(), -F64.infinity(), -1.5, -0.0, 0.0, 1.5, F64.infinity(), -F64.nan()]

fn float_at(payload: [u8], at: Size) -> F64 { floats[Int(payload[at]) % floats.size] }

fn expect_as_in_a_list<K: Ordered + Copy>(payloads: [List<u8>], key: fn([u8]) -> K) {
  original = pack(payloads, :byte)
  var buffer = copy original, scratch = List<u8>()
  moved = sort_by(edit buffer, :byte, edit scratch, key)
  expect buffer == pack(payloads.sorted_by(payload => key(payload)), :byte)
  expect (moved == 0) == (buffer == original)
}

test "sort_by agrees with a list's for each kind of key" (seed: u64, count: u8) {
  payloads = random_payloads(seed, count, 8, 256).map(payload => payload + [1, 2])
  expect_as_in_a_list(payloads, payload => float_at(payload, 0))
  expect_as_in_a_list(payloads, payload => (payload[0] % 3, float_at(payload, 1)))
  expect_as_in_a_list(payloads, payload => [float_at(payload, 0), float_at(payload, 1)].list())
  expect_as_in_a_list(payloads, payload => (payload[0] < 128, "{payload[1] % 20}"))
}

// Looking for a NaN by `key != key` would read it that often, and run past the test's time limit.
test "a huge key isn't read in full for each record that it passes" {
  huge = List.filled(16 << 20, u8(0xff))
  small = List.filled_by(100_000, i => u32(i).be_bytes().list())
  var buffer = pack([huge].list() + small, :le32), scratch = List<u8>()
  _ = sort_by(edit buffer, :le32, edit scratch, payload => payload[1..])
  expect buffer == pack(small + [huge], :le32)
}

test "sort_with can sort downward, and only touches the slice that it's given" {
  var message = concat(["head", packed("a ccc bb"), "tail"]), scratch = [u8(0); 512]
  _ = sort_with(edit message[4..13], :byte, edit scratch, (a, b) => b.less(a))
  expect message == concat(["head", packed("ccc bb a"), "tail"])
}

test "any scratch area will do, even for records that are larger" {
  payloads = random_payloads(1, 60, 600, 10)
  var buffer = pack(payloads, :le16), scratch = List.filled(each(0, 1, 255, 256, 257), u8(0))
  _ = sort_by(edit buffer, :le16, edit scratch, payload => first_byte(payload))
  expect buffer == pack(sorted_by_first_byte(payloads), :le16)
}

test "an empty buffer is sorted already" {
  var buffer = List<u8>(), scratch = List<u8>()
  expect sort(edit buffer, each(Prefix.all), edit scratch) == 0
}

test "a length that runs past the end is reported before anything is compared or moved" {
  original = packed("c b a") + [5, 'x']
  var buffer = copy original, scratch = [u8(7); 512], comparisons = 0
  expect sort_with(edit buffer, :byte, edit scratch, (a, b) => {
    comparisons += 1
    a.less(b)
  }) fails Malformed.overrun(6)

  expect buffer == original and scratch == [7; 512] and comparisons == 0
}

data NoKey {}

test "a key's own failure reaches the caller" {
  var buffer = packed("bb a"), scratch = [u8(0); 512]
  expect sort_by(
    edit buffer,
    :byte,
    edit scratch,
    payload => payload.be16(0) else fail NoKey {},
  ) fails NoKey {}
}

test "a key's own Malformed isn't the buffer's, and may come after records have moved" {
  payloads = random_payloads(9, 100, 9, 256).map(payload => payload + [0]) + [[]]
  original = pack(payloads, :byte)
  var buffer = copy original, scratch = List<u8>()
  expect sort_by(
    edit buffer,
    :byte,
    edit scratch,
    payload => payload.first() else fail Malformed.bad_prefix(0),
  ) fails Malformed.bad_prefix(0)

  expect buffer != original and unpack(buffer, :byte).sorted() == payloads.sorted()
}

test "a walk by a plain prefix fails at the damage, unless the caller stops first" {
  buffer = hex("01 61 | 02 62")
  expect walk(buffer, :byte).count() fails Malformed.overrun(2)
  for record in walk(buffer, :byte) {
    expect record == PlacedRecord { offset: 0, header: [1], payload: "a", trailer: [] }
    break
  }
}

fn by_header_byte(edit buffer: [u8], layout: Layout, at: Size, scratch_size: Size = 512) -> Int {
  var scratch = List.filled(scratch_size, u8(0xff))
  sort_framed_by(edit buffer, layout, edit scratch, record => record.header[at])
}

fn by_payload(edit buffer: [u8], layout: Layout, scratch_size: Size = 512) -> Int {
  var scratch = List.filled(scratch_size, u8(0xff))
  sort_framed(edit buffer, layout, edit scratch)
}

// Checks that a sort fails with this problem and changes nothing.
fn expect_refused(original: [u8], layout: Layout, expected: Malformed) {
  var buffer = original.list()
  expect by_header_byte(edit buffer, layout, 0) fails problem and problem == expected
  expect by_payload(edit buffer, layout) fails problem and problem == expected
  expect buffer == original
}

const tlv = Layout(:byte, before_length: 1)
const tlv_records = "09 01 61 | 02 02 61 62 | 01 01 7a | 02 01 61 | 01 00"

test "TLV records are sorted by their type" {
  var buffer = hex(tlv_records)
  expect by_header_byte(edit buffer, tlv, 0) == 2 * buffer.size
  expect buffer == hex("01 01 7a | 01 00 | 02 02 61 62 | 02 01 61 | 09 01 61")
  expect by_header_byte(edit buffer, tlv, 0) == 0
}

test "headers don't break a tie between payloads" {
  var buffer = hex(tlv_records)
  _ = by_payload(edit buffer, tlv)
  expect buffer == hex("01 00 | 09 01 61 | 02 01 61 | 02 02 61 62 | 01 01 7a")
  expect by_payload(edit buffer, tlv) == 0
}

test "an MQTT packet keeps its padded varint" {
  var buffer = hex("30 82 00 62 62 | c0 00 | 30 01 61")
  _ = by_payload(edit buffer, Layout(:varint, before_length: 1))
  expect buffer == hex("c0 00 | 30 01 61 | 30 82 00 62 62")
}

test "netlink attributes keep their padding, which counts as moved, and the last must have it" {
  layout = Layout(:le16, after_length: 2, counts_from: :record, alignment: 4)
  original = hex("05 00 02 00 41 ee ee ee | 04 00 03 00 | 06 00 01 00 42 43 dd dd")
  var buffer = copy original
  expect by_header_byte(edit buffer, layout, 2) == 2 * buffer.size
  expect buffer == hex("06 00 01 00 42 43 dd dd | 05 00 02 00 41 ee ee ee | 04 00 03 00")

  expect_refused(original[..original.size - 2], layout, :overrun(12))
  expect_refused(concat([original[..8], [u8(each(3, 0))], original[9..]]), layout, :bad_prefix(8))
}

test "a length may count from its own first byte" {
  layout = Layout(:be32, before_length: 1, counts_from: :length)
  var buffer = hex("44 00 00 00 06 68 69 | 53 00 00 00 04 | 43 00 00 00 05 21")
  _ = by_header_byte(edit buffer, layout, 0)
  expect buffer == hex("43 00 00 00 05 21 | 44 00 00 00 06 68 69 | 53 00 00 00 04")

  damaged = hex("44 00 00 00 06 68 69 | 53 00 00 00 03 | 43 00 00 00 05 21")
  expect_refused(damaged, layout, :bad_prefix(7))
}

test "a key can be the trailer" {
  layout = Layout(:byte, trailer_size: 2, alignment: 4)
  var buffer = hex("02 61 61 c1 c2 ee ee ee | 01 62 a1 a2 | 00 b1 b2 ff"), scratch = List<u8>()
  _ = sort_framed_by(edit buffer, layout, edit scratch, record => record.trailer)
  expect buffer == hex("01 62 a1 a2 | 00 b1 b2 ff | 02 61 61 c1 c2 ee ee ee")
}

test "a layout that has only a form does just what that prefix does" (seed: u64, count: u8) {
  prefix = each(Prefix.all)
  layout = Layout(prefix)
  original =
    frame(random_payloads(seed, count / 4, 200, 4), layout, seed) + random_damage(layout, seed)
  var buffer = copy original, expected = copy original, scratch = [u8(0); 512]
  moved = sort(edit expected, prefix, edit scratch) catch problem {
    return expect_refused(original, layout, problem)
  }

  expect by_payload(edit buffer, layout) == moved and buffer == expected
}

test "the sorts find the damage that the walk does, and change nothing" (seed: u64) {
  layout = random_layout(seed)
  var buffer = random_damage(layout, seed)
  _ = walk_framed(buffer, layout).count() catch problem {
    return expect_refused(buffer, layout, problem)
  }

  expect by_payload(edit buffer, layout) succeeds
}

// Sorts by whole payloads and by the header's first byte, and checks both against the model.
fn check_layout(original: [u8], layout: Layout, scratch_size: Size) {
  (pieces, problem) = parse(original, layout)
  expect problem is none
  var buffer = original.list()
  moved = by_payload(edit buffer, layout, scratch_size)
  expect buffer == join(pieces.sorted_by(piece => piece.payload[..]))
  expect (moved == 0) == (buffer == original)

  buffer = original.list()
  _ = by_header_byte(edit buffer, layout, 0, scratch_size)
  expect buffer == join(pieces.sorted_by(piece => piece.header[0]))
}

type ScratchSize = Int where 0 <= it <= 1500

test "any layout agrees with sorting a list" (seed: u64, count: u8, scratch_size: ScratchSize) {
  layout = random_layout(seed)
  payloads = random_payloads(seed, count / 2, each(2, 160), 4)
  check_layout(frame(payloads, layout, seed), layout, scratch_size)
}

test "1,000 records with the largest header and trailer" {
  (form, counts_from) = each((Prefix.le32, Origin.payload), (:varint, :record))
  layout =
    Layout(form, before_length: 255, after_length: 255, counts_from: counts_from, trailer_size: 255)
  check_layout(frame(random_payloads(1, 1000, 60, 4), layout, 1), layout, each(0, 300, 4096))
}

// As the scratch area grows, a batch of held records ends at each byte of a header in turn.
test "a length that's far into a header isn't read until all of it is held" {
  layout = Layout(each(Prefix.be32, :varint), before_length: each(126, 255))
  original = frame(random_payloads(2, 24, 9, 256), layout, 2)
  for scratch_size in 256..850 { check_layout(original, layout, scratch_size) }
}

fn has_parts(piece: Piece, record: RecordParts) -> Bool {
  piece.header == record.header
    and piece.payload == record.payload
    and piece.trailer == record.trailer
}

test "a comparison only sees real parts, and loses no record if it answers at random or fails" (
  seed: u64,
  count: u8,
  scratch_size: ScratchSize,
) {
  layout = random_layout(seed)
  var buffer = frame(random_payloads(seed, count / 2, 160, 256), layout, seed)
  pieces = parse(buffer, layout).0
  var scratch = List.filled(scratch_size, u8(0xff))
  var erratic = Erratic(seed, 8 * pieces.size, yes_in_four: 2)
  _ = sort_framed_with(edit buffer, layout, edit scratch, (a, b) => {
    expect pieces.any(piece => has_parts(piece, a)) and pieces.any(piece => has_parts(piece, b))
    erratic.answer()
  }) catch GaveUp(_) {
    0
  }

  (after, problem) = parse(buffer, layout)
  expect problem is none
  expect after.map(piece => join([piece])).sorted() == pieces.map(piece => join([piece])).sorted()
}

// Walks a sample of a format, and returns its payloads.
fn payloads_in(sample: Str, layout: Layout) -> List<Text> {
  buffer = hex(sample)
  walk_framed(buffer, layout).map(record => codec.hex(record.payload))
}

// The tests above have README.md's layouts for TLV, MQTT and netlink attributes.
test "README.md's layouts read pcap packets, netlink messages and PNG chunks" {
  // Two bytes were captured of a packet that had 60.
  packets = "00f15365 40e20100 02000000 3c000000 abcd | 01f15365 00000000 01000000 01000000 ef"
  expect payloads_in(packets, Layout(:le32, before_length: 8, after_length: 4)) == ["abcd", "ef"]

  // RTM_GETLINK has one byte of payload here, and then comes NLMSG_DONE.
  messages =
    "11000000 1200 0103 01000000 00000000 11 000000 | 14000000 0300 0200 01000000 00000000 00000000"
  netlink = Layout(:le32, after_length: 12, counts_from: :record, alignment: 4)
  expect payloads_in(messages, netlink) == ["11", "00000000"]

  // These are gAMA and IEND.
  chunks = "00000004 67414d41 0000b18f 0bfc6105 | 00000000 49454e44 ae426082"
  expect payloads_in(chunks, Layout(:be32, after_length: 4, trailer_size: 4)) == ["0000b18f", ""]
}

fn page_by_payload(edit page: [u8], layout: Layout, filler: u8) -> Int {
  var scratch = [u8(0); 512]
  sort_page(edit page, layout, filler, edit scratch)
}

fn page_by_header_byte(edit page: [u8], layout: Layout, filler: u8, at: Size) -> Int {
  var scratch = [u8(0); 512]
  sort_page_by(edit page, layout, filler, edit scratch, record => record.header[at])
}

test "zeros stay at the end of a page if they're its filler, and are otherwise empty records" {
  var page = hex("02 62 62 | 01 61 | 00 00 00"), buffer = copy page
  expect page_by_payload(edit page, Layout(:byte), 0) == 10
  expect page == hex("01 61 | 02 62 62 | 00 00 00")
  expect page_by_payload(edit page, Layout(:byte), 0) == 0

  _ = by_payload(edit buffer, Layout(:byte))
  expect buffer == hex("00 00 00 01 61 02 62 62")
}

test "a page can be sorted, added to and sorted again" {
  var page = hex("ff 01 61 | 02 02 62 ff | ff ff ff")
  _ = page_by_header_byte(edit page, tlv, 0xff, 0)
  expect page == hex("02 02 62 ff | ff 01 61 | ff ff ff")
  expect filler_start(page, tlv, 0xff) == 7

  page[7..].copy_from(hex("01 01 7a"))
  expect filler_start(page, tlv, 0xff) == 10
  _ = page_by_header_byte(edit page, tlv, 0xff, 0)
  expect page == hex("01 01 7a | 02 02 62 ff | ff 01 61")
}

test "a record that ends with the filler's value may go last" {
  var page = hex("03 62 00 00 | 01 61")
  _ = page_by_payload(edit page, Layout(:byte), 0)
  expect page == hex("01 61 | 03 62 00 00")
}

test "zeros after netlink attributes are damage, unless they're the filler" {
  layout = Layout(:le16, after_length: 2, counts_from: :record, alignment: 4)
  var page = hex("05 00 02 00 41 00 00 00 | 04 00 01 00 | 00 00 00 00 00")
  expect_refused(page, layout, :bad_prefix(12))
  _ = page_by_header_byte(edit page, layout, 0, 2)
  expect page == hex("04 00 01 00 | 05 00 02 00 41 00 00 00 | 00 00 00 00 00")
}

// Its key fails if it's ever called.
fn page_by_no_key(edit page: [u8], layout: Layout, filler: u8) -> Int {
  var scratch = List<u8>()
  sort_page_by(
    edit page,
    layout,
    filler,
    edit scratch,
    record => record.header.get(-1) else fail NoKey {},
  )
}

test "a page that's empty or all filler is sorted already, in any layout" (seed: u64) {
  var page = List.filled(each(0, 4096), u8(0xff))
  expect page_by_no_key(edit page, random_layout(seed), 0xff) == 0
  expect page.all(byte => byte == 0xff)
}

test "the filler may look like the start of a varint" {
  var page = hex("01 62 | 01 61 | a5")
  _ = page_by_payload(edit page, Layout(:varint), 0xa5)
  expect page == hex("01 61 | 01 62 | a5")
}

fn expect_page_refused(original: [u8], layout: Layout, filler: u8, expected: Malformed) {
  var page = original.list()
  expect page_by_payload(edit page, layout, filler) fails Malformed(found) and found == expected
  expect page_by_no_key(edit page, layout, filler) fails Malformed(found) and found == expected
  expect page == original
}

test "damage in front of the filler is reported, and nothing is compared or moved" {
  expect_page_refused(hex("01 62 01 61 ff ff 07"), Layout(:byte), 0xff, :overrun(4))
  expect_page_refused(hex("01 62 05 61 ff ff"), Layout(:byte), 0xff, :overrun(2))
  expect_page_refused(hex("01 62 01 61 ff ff"), Layout(:byte), 0, :overrun(4))
}

test "a key's own failure reaches the caller of a page's sort, even if it's a Malformed" {
  var page = hex("01 62 | 01 61 | 00"), scratch = List<u8>()
  expect page_by_no_key(edit page, Layout(:byte), 0) fails NoKey {}
  expect sort_page_by(
    edit page,
    Layout(:byte),
    0,
    edit scratch,
    record => record.trailer.first() else fail Malformed.overrun(9),
  ) fails Malformed.overrun(9)
}

test "a blank record is sorted like any other, unless it would go last and be lost" {
  var page = hex("01 61 | 00 | 01 62 | 00 00"), scratch = List<u8>()
  _ = page_by_payload(edit page, Layout(:byte), 0)
  expect page == hex("00 | 01 61 | 01 62 | 00 00")

  expect sort_page_with(
    edit page,
    Layout(:byte),
    0,
    edit scratch,
    (a, b) => b.payload.less(a.payload),
  ) fails BlankGoesLast {}
  expect page == hex("00 | 01 62 | 01 61 | 00 00")
  expect "{BlankGoesLast {}}" == "the record that goes last is all filler, so it would be lost"
}

test "a plain sort fails too if a blank record is the highest, and keeps it" {
  original = List.filled(256, u8(0xff)) + hex("01 61")
  var page = copy original
  expect page_by_payload(edit page, Layout(:byte), 0xff) fails BlankGoesLast {}
  expect page == original and walk_page(page, Layout(:byte), 0xff).count() == 2
}

// Checks that the page has the records that it had, and the same filler in the same place.
fn expect_nothing_lost(page: [u8], original: [u8], layout: Layout, filler: u8) {
  (pieces, was) = (parse(page, layout, filler).0, parse(original, layout, filler).0)
  expect pieces.map(piece => join([piece])).sorted() == was.map(piece => join([piece])).sorted()
  expect page[join(was).size..] == original[join(was).size..]
}

// Checks a sort of a page against the same sort of its records alone.
fn check_page(
  seed: u64,
  as_page: fn(edit [u8], Layout, u8) -> Int fails Malformed | BlankGoesLast,
  alone: fn(edit [u8], Layout) -> Int fails Malformed,
) {
  (layout, filler, original) = random_page(seed)
  (pieces, problem) = parse(original, layout, filler)
  if problem is some(expected) {
    return expect_page_refused(original, layout, filler, expected)
  }

  var page = copy original, records = join(pieces)
  moved = alone(edit records, layout)
  if parse(records, layout, filler).0.size < pieces.size {
    expect as_page(edit page, layout, filler) fails BlankGoesLast {}
  } else {
    expect as_page(edit page, layout, filler) == moved and page.starts_with(records)
  }

  expect_nothing_lost(page, original, layout, filler)
}

test "a page is sorted as its records alone are, with any layout, filler and damage" (seed: u64) {
  var scratch = List.filled(each(0, 1500), u8(0)), other = copy scratch
  check_page(
    seed,
    (edit page, layout, filler) => sort_page(edit page, layout, filler, edit scratch),
    (edit records, layout) => sort_framed(edit records, layout, edit other),
  )
  check_page(
    seed,
    (edit page, layout, filler) => page_by_header_byte(edit page, layout, filler, 0),
    (edit records, layout) => by_header_byte(edit records, layout, 0),
  )
  check_page(
    seed,
    (edit page, layout, filler) => sort_page_with(
      edit page,
      layout,
      filler,
      edit scratch,
      is_higher,
    ),
    (edit records, layout) => sort_framed_with(edit records, layout, edit other, is_higher),
  )
}

fn is_higher(a: RecordParts, b: RecordParts) -> Bool { b.payload.less(a.payload) }

test "a comparison never sees the filler, and loses no record to it by answering at random or failing" (
  seed: u64,
  scratch_size: ScratchSize,
) {
  (layout, filler, original) = random_page(seed)
  pieces = parse(original, layout, filler).0
  var page = copy original, scratch = List.filled(scratch_size, filler)
  var erratic = Erratic(seed, 8 * pieces.size, yes_in_four: 2)
  _ = sort_page_with(edit page, layout, filler, edit scratch, (a, b) => {
    expect pieces.any(piece => has_parts(piece, a)) and pieces.any(piece => has_parts(piece, b))
    erratic.answer()
  }) catch _ {
    0
  }

  expect_nothing_lost(page, original, layout, filler)
}

// The stretches are sorted before they're merged, so the blank record is last for some of the time.
test "a blank record isn't left last, whenever the comparison fails" {
  original = pack(List.filled_by(60, i => [u8(i), 1, 2]) + [[], [9]], :byte) + [0, 0]
  var page = copy original, scratch = List<u8>(), calls_left = each(0..400)
  expect sort_page_with(edit page, Layout(:byte), 0, edit scratch, (a, b) => {
    spend_call(edit calls_left)
    is_higher(a, b)
  }) fails _

  expect_nothing_lost(page, original, Layout(:byte), 0)
}
