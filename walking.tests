import ./layouts { plain }
import ./model { hex, parse, random_damage, random_layout }

// Returns the offsets of the records that a walk gives, and its failure.
fn offsets_in(text: Str, layout: Layout) -> (List<Int>, Malformed?) {
  buffer = hex(text)
  var offsets = List<Int>()
  {
    for record in start(buffer, layout) { offsets.push(record.offset) }
  } catch problem {
    return (offsets, problem)
  }

  (offsets, none)
}

test "a header has its varint as it was written" {
  buffer = hex("30 82 00 62 62 | c0 00 | 30 01 61")
  records = start(buffer, Layout(:varint, before_length: 1)).list()
  expect records.map(record => record.offset) == [0, 5, 7]
  expect records.map(record => record.header.list())
    == [hex("30 82 00"), hex("c0 00"), hex("30 01")]
  expect records.map(record => record.payload.list()) == [hex("62 62"), hex(""), hex("61")]
}

test "a varint that counts itself takes as many bytes as it's written in" {
  buffer = hex("30 85 00 62 62 | c0 02 | 30 03 61")
  records = start(buffer, Layout(:varint, before_length: 1, counts_from: :record)).list()
  expect records.map(record => record.offset) == [0, 5, 7]
  expect records.map(record => record.payload.list()) == [hex("62 62"), hex(""), hex("61")]
}

test "a trailer comes without its padding" {
  buffer = hex("02 61 61 c1 c2 ee ee ee | 01 62 a1 a2 | 00 b1 b2 ff")
  records = start(buffer, Layout(:byte, trailer_size: 2, alignment: 4)).list()
  expect records.map(record => record.offset) == [0, 8, 12]
  expect records.map(record => record.trailer.list()) == [hex("c1 c2"), hex("a1 a2"), hex("b1 b2")]
}

test "the whole records come before the damage" {
  layout = Layout(:le16, after_length: 2, counts_from: :record, alignment: 4)
  (offsets, problem) =
    offsets_in("05 00 02 00 41 ee ee ee | 04 00 03 00 | 06 00 01 00 42 43", layout)
  expect offsets == [0, 8] and problem == :overrun(12)

  short = "05 00 02 00 41 ee ee ee | {each("03", "00")} 00 03 00 | 06 00 01 00 42 43 dd dd"
  (earlier, other) = offsets_in(short, layout)
  expect earlier == [0] and other == :bad_prefix(8)
}

test "a buffer of zeros has a pcap record for each 16 bytes" {
  count = each(0, 1, 2)
  buffer = List.filled(16 * count, u8(0))
  expect start(buffer, Layout(:le32, before_length: 8, after_length: 4)).count() == count
}

test "a walk that has failed stays at the damage" {
  buffer = hex("01 61 | 02 62")
  var walk = start(buffer, plain(:byte))
  expect walk.next()?.offset == 0
  expect walk.next() fails :overrun(2)
  expect walk.next() fails :overrun(2)
}

test "it sees what the model does, in any layout and with any damage" (seed: u64) {
  layout = random_layout(seed)
  buffer = random_damage(layout, seed)
  (pieces, problem) = parse(buffer, layout)
  var walk = start(buffer, layout)
  for piece in pieces {
    record = walk.next() else panic("a record is missing")
    expect record.offset == piece.offset and record.header == piece.header
    expect record.payload == piece.payload and record.trailer == piece.trailer
  }

  if problem is some(expected) {
    expect walk.next() fails found and found == expected
  } else {
    expect walk.next() is none
  }
}
