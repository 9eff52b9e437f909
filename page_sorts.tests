// Tries the sorts of a page that ends in a filler.
import ./framed_sorts { ScratchSize, by_header_byte, by_payload, expect_refused, has_parts, tlv }
import ./helpers { Erratic, GaveUp, NoKey, spend_call }
import ./model { hex, join, pack, parse, random_layout, random_page }
import ./recordsort {
  BlankGoesLast, Layout, Malformed, RecordParts, filler_start, sort_framed, sort_framed_with,
  sort_page, sort_page_by, sort_page_with, walk_page,
}

fn page_by_payload(edit page: [u8], layout: Layout, filler: u8) -> Int {
  var scratch = [u8(0); 512]
  sort_page(edit page, layout, filler, edit scratch)
}

fn page_by_header_byte(edit page: [u8], layout: Layout, filler: u8, at: Size) -> Int {
  var scratch = [u8(0); 512]
  sort_page_by(edit page, layout, filler, edit scratch, record => record.header[at])
}

test "zeros stay at the end of a page if they're its filler, and are otherwise empty records" {
  var page = hex("02 62 62 | 01 61 | 00 00 00"), buffer = copy page
  expect page_by_payload(edit page, Layout(:byte), 0) == 10
  expect page == hex("01 61 | 02 62 62 | 00 00 00")
  expect page_by_payload(edit page, Layout(:byte), 0) == 0

  _ = by_payload(edit buffer, Layout(:byte))
  expect buffer == hex("00 00 00 01 61 02 62 62")
}

test "a page can be sorted, added to and sorted again" {
  var page = hex("ff 01 61 | 02 02 62 ff | ff ff ff")
  _ = page_by_header_byte(edit page, tlv, 0xff, 0)
  expect page == hex("02 02 62 ff | ff 01 61 | ff ff ff")
  expect filler_start(page, tlv, 0xff) == 7

  page[7..].copy_from(hex("01 01 7a"))
  expect filler_start(page, tlv, 0xff) == 10
  _ = page_by_header_byte(edit page, tlv, 0xff, 0)
  expect page == hex("01 01 7a | 02 02 62 ff | ff 01 61")
}

test "NaN keys go last in the order that they had, in front of the filler" {
  var page = hex("01 01 33 | 02 01 3f | 03 01 31 | 04 01 78 | 05 01 32 | ff ff")
  var scratch = [u8(0); 512]
  _ = sort_page_by(edit page, tlv, 0xff, edit scratch, record => {
    record.payload.to_float() else F64.nan()
  })

  expect page == hex("03 01 31 | 05 01 32 | 01 01 33 | 02 01 3f | 04 01 78 | ff ff")
}

test "a record that ends with the filler's value may go last" {
  var page = hex("03 62 00 00 | 01 61")
  _ = page_by_payload(edit page, Layout(:byte), 0)
  expect page == hex("01 61 | 03 62 00 00")
}

test "zeros after netlink attributes are damage, unless they're the filler" {
  layout = Layout(:le16, after_length: 2, counts_from: :record, alignment: 4)
  var page = hex("05 00 02 00 41 00 00 00 | 04 00 01 00 | 00 00 00 00 00")
  expect_refused(page, layout, :bad_prefix(12))
  _ = page_by_header_byte(edit page, layout, 0, 2)
  expect page == hex("04 00 01 00 | 05 00 02 00 41 00 00 00 | 00 00 00 00 00")
}

// Its key fails if it's ever called.
fn page_by_no_key(edit page: [u8], layout: Layout, filler: u8) -> Int {
  var scratch = List<u8>()
  sort_page_by(
    edit page,
    layout,
    filler,
    edit scratch,
    record => record.header.get(-1) else fail NoKey {},
  )
}

test "a page that's empty or all filler is sorted already, in any layout" (seed: u64) {
  var page = List.filled(each(0, 4096), u8(0xff))
  expect page_by_no_key(edit page, random_layout(seed), 0xff) == 0
  expect page.all(byte => byte == 0xff)
}

test "the filler may look like the start of a varint" {
  var page = hex("01 62 | 01 61 | a5")
  _ = page_by_payload(edit page, Layout(:varint), 0xa5)
  expect page == hex("01 61 | 01 62 | a5")
}

fn expect_page_refused(original: [u8], layout: Layout, filler: u8, expected: Malformed) {
  var page = original.list()
  expect page_by_payload(edit page, layout, filler) fails Malformed(found) and found == expected
  expect page_by_no_key(edit page, layout, filler) fails Malformed(found) and found == expected
  expect page == original
}

test "damage in front of the filler is reported, and nothing is compared or moved" {
  expect_page_refused(hex("01 62 01 61 ff ff 07"), Layout(:byte), 0xff, :overrun(4))
  expect_page_refused(hex("01 62 05 61 ff ff"), Layout(:byte), 0xff, :overrun(2))
  expect_page_refused(hex("01 62 01 61 ff ff"), Layout(:byte), 0, :overrun(4))
}

test "a key's own failure reaches the caller of a page's sort, even if it's a Malformed" {
  var page = hex("01 62 | 01 61 | 00"), scratch = List<u8>()
  expect page_by_no_key(edit page, Layout(:byte), 0) fails NoKey {}
  expect sort_page_by(
    edit page,
    Layout(:byte),
    0,
    edit scratch,
    record => record.trailer.first() else fail Malformed.overrun(9),
  ) fails Malformed.overrun(9)
}

test "a blank record is sorted like any other, unless it would go last and be lost" {
  var page = hex("01 61 | 00 | 01 62 | 00 00"), scratch = List<u8>()
  _ = page_by_payload(edit page, Layout(:byte), 0)
  expect page == hex("00 | 01 61 | 01 62 | 00 00")

  expect sort_page_with(
    edit page,
    Layout(:byte),
    0,
    edit scratch,
    (a, b) => b.payload.less(a.payload),
  ) fails BlankGoesLast {}
  expect page == hex("00 | 01 62 | 01 61 | 00 00")
  expect "{BlankGoesLast {}}" == "the record that goes last is all filler, so it would be lost"
}

test "a plain sort fails too if a blank record is the highest, and keeps it" {
  original = List.filled(256, u8(0xff)) + hex("01 61")
  var page = copy original
  expect page_by_payload(edit page, Layout(:byte), 0xff) fails BlankGoesLast {}
  expect page == original and walk_page(page, Layout(:byte), 0xff).count() == 2
}

// Checks that the page has the records that it had, and the same filler in the same place.
fn expect_nothing_lost(page: [u8], original: [u8], layout: Layout, filler: u8) {
  (pieces, was) = (parse(page, layout, filler).0, parse(original, layout, filler).0)
  expect pieces.map(piece => join([piece])).sorted() == was.map(piece => join([piece])).sorted()
  expect page[join(was).size..] == original[join(was).size..]
}

test "two blank records that would go last are both kept" {
  original = hex("00 | 01 61 | 00 | 02 62 62 | 00 00")
  var page = copy original, scratch = [u8(0); 512]
  expect sort_page_with(edit page, Layout(:byte), 0, edit scratch, (a, b) => {
    a.header[0] > b.header[0]
  }) fails BlankGoesLast {}

  expect_nothing_lost(page, original, Layout(:byte), 0)
  expect filler_start(page, Layout(:byte), 0) == 7
}

// Checks a sort of a page against the same sort of its records alone.
fn check_page(
  seed: u64,
  as_page: fn(edit [u8], Layout, u8) -> Int fails Malformed | BlankGoesLast,
  alone: fn(edit [u8], Layout) -> Int fails Malformed,
) {
  (layout, filler, original) = random_page(seed)
  (pieces, problem) = parse(original, layout, filler)
  if problem is some(expected) {
    return expect_page_refused(original, layout, filler, expected)
  }

  var page = copy original, records = join(pieces)
  moved = alone(edit records, layout)
  if parse(records, layout, filler).0.size < pieces.size {
    expect as_page(edit page, layout, filler) fails BlankGoesLast {}
  } else {
    expect as_page(edit page, layout, filler) == moved and page.starts_with(records)
  }

  expect_nothing_lost(page, original, layout, filler)
}

test "a page is sorted as its records alone are, with any layout, filler and damage" (seed: u64) {
  var scratch = List.filled(each(0, 1500), u8(0)), other = copy scratch
  check_page(
    seed,
    (edit page, layout, filler) => sort_page(edit page, layout, filler, edit scratch),
    (edit records, layout) => sort_framed(edit records, layout, edit other),
  )
  check_page(
    seed,
    (edit page, layout, filler) => page_by_header_byte(edit page, layout, filler, 0),
    (edit records, layout) => by_header_byte(edit records, layout, 0),
  )
  check_page(
    seed,
    (edit page, layout, filler) => sort_page_with(
      edit page,
      layout,
      filler,
      edit scratch,
      is_higher,
    ),
    (edit records, layout) => sort_framed_with(edit records, layout, edit other, is_higher),
  )
}

fn is_higher(a: RecordParts, b: RecordParts) -> Bool { b.payload.less(a.payload) }

test "a comparison never sees the filler, and loses no record to it by answering at random or failing" (
  seed: u64,
  scratch_size: ScratchSize,
) {
  (layout, filler, original) = random_page(seed)
  pieces = parse(original, layout, filler).0
  var page = copy original, scratch = List.filled(scratch_size, filler)
  var erratic = Erratic(seed, 8 * pieces.size, yes_in_four: 2)
  _ = sort_page_with(edit page, layout, filler, edit scratch, (a, b) => {
    expect pieces.any(piece => has_parts(piece, a)) and pieces.any(piece => has_parts(piece, b))
    erratic.answer()
  }) catch _ {
    0
  }

  expect_nothing_lost(page, original, layout, filler)
}

// The stretches are sorted before they're merged, so the blank record is last for some of the time.
test "a blank record isn't left last, whenever the comparison fails" {
  original = pack(List.filled_by(60, i => [u8(i), 1, 2]) + [[], [9]], :byte) + [0, 0]
  var page = copy original, scratch = List<u8>(), calls_left = each(0..400)
  expect sort_page_with(edit page, Layout(:byte), 0, edit scratch, (a, b) => {
    spend_call(edit calls_left)
    is_higher(a, b)
  }) fails _

  expect_nothing_lost(page, original, Layout(:byte), 0)
}

// Makes a record with a type, a four-byte length, a trailer of two bytes and an alignment of 8. The
// tag tells its trailer and padding from the others'.
fn tagged_record(kind: u8, payload: Str, tag: u8) -> List<u8> {
  var record = concat([[kind], u32(payload.size).le_bytes(), payload, [tag, tag]])
  record.grow_to(record.size.round_up(8), ~tag)
  record
}

test "a page's large records are sorted, and none is lost wherever the comparison fails" {
  set_time_limit(120s)
  layout = Layout(:le32, before_length: 1, trailer_size: 2, alignment: 8)
  (a, d) = (tagged_record(2, "a".repeat(2 << 20), 1), tagged_record(3, "d".repeat(2 << 20), 2))
  (b, c) = (tagged_record(1, "b", 3), tagged_record(2, "c", 4))
  (empty, e) = (tagged_record(2, "", 5), tagged_record(1, "e", 6))
  filler = List.filled(5, u8(0xff))
  original = concat([a, b, c, d, empty, e, filler])
  var scratch = List.filled(each(0, 4096, 8 << 20), u8(0)), failures = 0
  loop {
    var page = copy original, calls_left = failures
    _ = sort_page_with(edit page, layout, 0xff, edit scratch, (x, y) => {
      spend_call(edit calls_left)
      x.header[0] > y.header[0]
    }) catch GaveUp(_) {
      expect_nothing_lost(page, original, layout, 0xff)
      expect filler_start(page, layout, 0xff) == 4_194_352
      failures += 1
      continue
    }

    expect failures > 0 and page == concat([d, a, c, empty, b, e, filler])
    expect walk_page(page, layout, 0xff).map(record => record.offset)
      == [0, 2_097_160, 4_194_320, 4_194_328, 4_194_336, 4_194_344]
    break
  }
}
