// Tries the functions that README.md gives callers to copy.
import random
import ./model { hex, join, pack, parse, random_damage, random_page, unpack }
import ./recordsort { Layout, Malformed }

const readme: [u8] = embed "README.md"
const this_file: [u8] = embed "readme.tests"

test "README.md has these functions, word for word" {
  name = each("append", "nested_count", "sort_by_nested_count")
  rest = this_file.cut_bytes("\nfn {name}(").1 else panic("it isn't in this file")
  expect readme.contains(concat(["\nfn {name}(", rest.cut_bytes("\n}\n").0, "\n}\n"]))
}

data NotOneRecord {}
data AllFiller {}
data PageIsFull {}

fn append(edit page: [u8], layout: Layout, filler: u8, record: [u8]) {
  count = recordsort.walk_framed(record, layout).count() catch _ { fail NotOneRecord {} }
  if count != 1 { fail NotOneRecord {} }

  // No walk would find such a record, and the next would be written over it.
  if record.all(byte => byte == filler) { fail AllFiller {} }
  at = recordsort.filler_start(page, layout, filler)
  if record.size > page.size - at { fail PageIsFull {} }
  page[at..at + record.size].copy_from(record)
}

const tlv = Layout(:byte, before_length: 1)

test "an empty message is refused under the filler 00" {
  var page = [u8(0); 16]
  append(edit page, Layout(:varint), 0, hex("01 61"))
  expect append(edit page, Layout(:varint), 0, hex("00")) fails AllFiller {}
  expect page[..] == hex("01 61 | {"00".repeat(14)}")
  append(edit page, Layout(:varint), 0, hex("01 62"))
  expect page[..] == hex("01 61 | 01 62 | {"00".repeat(12)}")
}

test "a record may have the filler's value in all but one of its bytes" {
  var page = List.filled(4096, u8(0xff))
  expect append(edit page, tlv, 0xff, List.filled(257, u8(0xff))) fails AllFiller {}
  append(edit page, tlv, 0xff, hex("ff 01 ff"))
  expect recordsort.filler_start(page, tlv, 0xff) == 3
}

test "an append that succeeds adds just that record, and one that fails changes nothing" (
  seed: u64,
) {
  (layout, filler, source) = random_page(seed)
  var rng = random.new(seed), added = List<List<u8>>()
  var page = List.filled(rng.below(2 * source.size + 1), filler)
  for piece in parse(source, layout).0 {
    // Some are cut short, or run on into the records that follow.
    whole = join([piece])
    size = if rng.below(4) == 0 { rng.below(3 * whole.size) } else { whole.size }
    record = source[piece.offset..].first_items(size).list()
    was = copy page
    if record == whole
        and record.any(byte => byte != filler)
        and added.sum(earlier => earlier.size) + record.size <= page.size {
      append(edit page, layout, filler, record)
      added.push(record)
    } else {
      expect append(edit page, layout, filler, record) fails problem and problem is not Malformed(_)
      expect page == was
    }

    starts = recordsort.walk_page(page, layout, filler).map(found => found.offset)
    cuts = starts + [recordsort.filler_start(page, layout, filler)]
    expect List.filled_by(starts.size, i => page[cuts[i]..cuts[i + 1]].list()) == added
  }
}

data BadPayload { problem: Malformed }

fn nested_count(payload: [u8]) -> Int fails BadPayload {
  recordsort.walk(payload, :byte).count() catch problem { fail BadPayload { problem } }
}

fn sort_by_nested_count(edit buffer: [u8]) -> Int {
  var scratch = [u8(0); 256]
  recordsort.sort_by(edit buffer, :byte, edit scratch, nested_count)
}

fn nested_records(last: Str) -> List<u8> { hex("04 01 09 01 09 | 02 01 09 |".repeat(30) + last) }

test "damage inside a payload isn't reported as the buffer's" {
  original = nested_records("02 05 07")
  var buffer = copy original
  expect sort_by_nested_count(edit buffer) fails BadPayload { problem: :overrun(0) }
  expect unpack(buffer, :byte).sorted() == unpack(original, :byte).sorted()
}

test "damage to the buffer is still reported, before anything moves" {
  var buffer = nested_records("03 05 07")
  expect sort_by_nested_count(edit buffer) fails Malformed.overrun(240)
  expect buffer == nested_records("03 05 07")
}

test "a sort by nested records only fails with a Malformed if that's the buffer's" (seed: u64) {
  var rng = random.new(seed)
  payloads = List.filled_by(2 + rng.below(4), i => random_damage(Layout(:byte), seed +% u64(i)))
  var buffer = pack(payloads, :byte) + random_damage(Layout(:byte), ~seed).first_items(each(0, 1))
  (pieces, damage) = parse(buffer, Layout(:byte))
  if damage is some(expected) {
    expect sort_by_nested_count(edit buffer) fails Malformed(found) and found == expected
  } else if pieces.any(piece => parse(piece.payload, Layout(:byte)).1 is not none) {
    expect sort_by_nested_count(edit buffer) fails BadPayload(_)
  } else {
    _ = sort_by_nested_count(edit buffer)
    expect buffer == join(pieces.sorted_by(piece => parse(piece.payload, Layout(:byte)).0.size))
  }
}
