import ./model { hex, join, parse, random_layout, random_page }
import ./recordsort { filler_start, walk_page }

// Returns the offsets of the records that a walk gives, and then where the filler begins or what
// the damage is. It checks that the walk and the question agree on that.
fn account_of(page: [u8], layout: Layout, filler: u8) -> Text {
  var offsets = List<Int>()
  {
    for record in walk_page(page, layout, filler) { offsets.push(record.offset) }
  } catch problem {
    expect filler_start(page, layout, filler) fails other and other == problem
    return match problem {
      :bad_prefix(at) => "{offsets}, bad prefix at {at}"
      :overrun(at) => "{offsets}, overrun at {at}"
    }
  }

  "{offsets}, filler at {filler_start(page, layout, filler)}"
}

fn with_one_byte_lengths(page: Str, filler: u8) -> Text {
  account_of(hex(page), Layout(:byte), filler)
}

test with_one_byte_lengths {
  "01 61 | 02 62 62 | 00 00 00", 0x00 => "[0, 2], filler at 5"
  "03 62 00 00 | 01 61", 0x00         => "[0, 4], filler at 6"
  "01 61 | 03 62 00 00", 0x00         => "[0, 2], filler at 6"
  "01 61 | 03 62 00 00 | 00", 0x00    => "[0, 2], filler at 6"
  "00 | 00 | 01 61 | 00 00", 0x00     => "[0, 1, 2], filler at 4"
  "01 62 01 61 ff ff 07", 0xff        => "[0, 2], overrun at 4"
  "01 62 05 61 ff ff", 0xff           => "[0], overrun at 2"
  "01 62 01 61 ff ff", 0x00           => "[0, 2], overrun at 4"
}

test "a record may begin or end with the filler's value" {
  page = hex("ff 01 61 | 02 02 62 ff | ff ff ff")
  expect account_of(page, Layout(:byte, before_length: 1), 0xff) == "[0, 3], filler at 7"
}

test "a write that was cut short takes the rest of its record from the filler" {
  (page, tlv) = (hex("09 04 70 65 ff ff ff ff"), Layout(:byte, before_length: 1))
  expect account_of(page, tlv, 0xff) == "[0], filler at 6"
  expect walk_page(page, tlv, 0xff).map(record => record.payload.list()) == [hex("70 65 ff ff")]
}

test "the filler may be shorter than a header, and needn't be a multiple of the alignment" {
  layout = Layout(:le16, after_length: 2, counts_from: :record, alignment: 4)
  page = hex("05 00 02 00 41 00 00 00 | 04 00 01 00 | {"00".repeat(each(0..10))}")
  expect account_of(page, layout, 0) == "[0, 8], filler at 12"
}

test "a page that's empty or all filler has no records, in any layout" (seed: u64) {
  page = List.filled(each(0, 4096), u8(0xff))
  expect account_of(page, random_layout(seed), 0xff) == "[], filler at 0"
}

test "a walk stays at the filler or the damage" {
  (whole, damaged) = (hex("01 61 | ff ff"), hex("01 61 | ff 62"))
  var ending = walk_page(whole, Layout(:byte), 0xff)
  var failing = walk_page(damaged, Layout(:byte), 0xff)
  expect ending.next()?.offset == 0 and failing.next()?.offset == 0
  for _ in 0..2 {
    expect ending.next() is none
    expect failing.next() fails :overrun(2)
  }
}

// Searching again from each of them would run past the test's time limit.
test "a long run of blank records is only searched once" {
  page = List.filled(1 << 20, u8(0)) + hex("01 61 | 00 00")
  expect filler_start(page, Layout(:byte), 0) == page.size - 2
}

test "it sees what the model does, with any layout, filler and damage" (seed: u64) {
  (layout, filler, page) = random_page(seed)
  (pieces, problem) = parse(page, layout, filler)
  var walk = walk_page(page, layout, filler)
  for piece in pieces {
    record = walk.next() else panic("a record is missing")
    expect record.offset == piece.offset and record.header == piece.header
    expect record.payload == piece.payload and record.trailer == piece.trailer
  }

  if problem is some(expected) {
    expect walk.next() fails found and found == expected
    expect filler_start(page, layout, filler) fails found and found == expected
  } else {
    expect walk.next() is none
    expect filler_start(page, layout, filler) == join(pieces).size
  }
}
