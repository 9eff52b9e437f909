// Tries the sorts by a plain prefix. framed_sorts.tests and page_sorts.tests have the others.
import ./helpers { NoKey }
import ./model { first_byte, hex, pack, random_payloads, sorted_by_first_byte, unpack }

fn packed(words: Str) -> List<u8> { pack(words.split(' ').map(word => word.bytes.list()), :byte) }

test "sort compares whole payloads, and not their lengths" {
  var buffer = packed("pear fig  figs apple"), scratch = [u8(0); 512]
  _ = sort(edit buffer, :byte, edit scratch)
  expect buffer == packed(" apple fig figs pear")
}

test "sort agrees with sorting a list" (payloads: List<List<u8>>) {
  var buffer = pack(payloads, :varint), scratch = [u8(0); 512]
  _ = sort(edit buffer, :varint, edit scratch)
  expect buffer == pack(payloads.sorted(), :varint)
}

test "sort merges payloads that begin alike, for more than a row or less" {
  topics = "hall3/temp hall3/te hall30 {"plant/hall3/".repeat(4)}".words().list()
  payloads = random_payloads(6, 400, each(2, 150), 3)
    .map(payload => { concat([topics[payload.size % topics.size], payload]) })

  prefix = each(Prefix.all)
  var buffer = pack(payloads, prefix), scratch = List.filled(each(0, 4096), u8(0))
  _ = sort(edit buffer, prefix, edit scratch)
  expect buffer == pack(payloads.sorted(), prefix)
}

test "a key can be a number or a part of the payload, and ties keep their order" {
  var buffer = packed("pear fig plum apple kiwi"), scratch = [u8(0); 512]
  _ = sort_by(edit buffer, :byte, edit scratch, payload => payload.size)
  expect buffer == packed("fig pear plum kiwi apple")
  _ = sort_by(edit buffer, :byte, edit scratch, payload => payload[1..2])
  expect buffer == packed("pear fig kiwi plum apple")
}

test "a reading that isn't a number goes last, and doesn't upset the others" {
  var buffer = packed("3 ? 1 2"), scratch = [u8(0); 512]
  _ = sort_by(edit buffer, :byte, edit scratch, payload => payload.to_float() else F64.nan())
  expect buffer == packed("1 2 3 ?")
}

const floats = [F64.nan(), -F64.infinity(), -1.5, -0.0, 0.0, 1.5, F64.infinity(), -F64.nan()]

fn float_at(payload: [u8], at: Size) -> F64 { floats[Int(payload[at]) % floats.size] }

fn expect_as_in_a_list<K: Ordered + Copy>(payloads: [List<u8>], key: fn([u8]) -> K) {
  original = pack(payloads, :byte)
  var buffer = copy original, scratch = List<u8>()
  moved = sort_by(edit buffer, :byte, edit scratch, key)
  expect buffer == pack(payloads.sorted_by(payload => key(payload)), :byte)
  expect (moved == 0) == (buffer == original)
}

test "sort_by agrees with a list's for each kind of key" (seed: u64, count: u8) {
  payloads = random_payloads(seed, count, 8, 256).map(payload => payload + [1, 2])
  expect_as_in_a_list(payloads, payload => float_at(payload, 0))
  expect_as_in_a_list(payloads, payload => (payload[0] % 3, float_at(payload, 1)))
  expect_as_in_a_list(payloads, payload => [float_at(payload, 0), float_at(payload, 1)].list())
  expect_as_in_a_list(payloads, payload => (payload[0] < 128, "{payload[1] % 20}"))
}

fn counted_payloads() -> List<List<u8>> { List.filled_by(100_000, i => u32(i).be_bytes().list()) }

test "a key can be a slice of a large record" {
  (large, small) = (List.filled(16 << 20, u8(0xff)), counted_payloads())
  var buffer = pack([large].list() + small, :le32), scratch = List<u8>()
  _ = sort_by(edit buffer, :le32, edit scratch, payload => payload[1..])
  expect buffer == pack(small + [large], :le32)
}

// Looking for a NaN by `key == key` would read it that often, and run past the test's time limit.
// A large record is seldom compared, so the long key stands for an empty one.
test "a huge key isn't read in full for each record that it passes" {
  (huge, small) = (List.filled(64 << 20, u8(0xff)), counted_payloads())
  var buffer = pack([List<u8>()].list() + small, :le32), scratch = List<u8>(), huge_calls = 0
  _ = sort_by(edit buffer, :le32, edit scratch, payload => {
    if payload.is_empty() { huge_calls += 1 }
    if payload.is_empty() { huge[..] } else { payload }
  })

  expect buffer == pack(small + [[]], :le32)

  // With far fewer comparisons, reading it all would take too little time to be caught.
  expect huge_calls >= 50_000
}

test "sort_with can sort downward, and only touches the slice that it's given" {
  var message = concat(["head", packed("a ccc bb"), "tail"]), scratch = [u8(0); 512]
  _ = sort_with(edit message[4..13], :byte, edit scratch, (a, b) => b.less(a))
  expect message == concat(["head", packed("ccc bb a"), "tail"])
}

test "any scratch area will do, even for records that are larger" {
  payloads = random_payloads(1, 60, 600, 10)
  var buffer = pack(payloads, :le16), scratch = List.filled(each(0, 1, 255, 256, 257), u8(0))
  _ = sort_by(edit buffer, :le16, edit scratch, payload => first_byte(payload))
  expect buffer == pack(sorted_by_first_byte(payloads), :le16)
}

test "an empty buffer is sorted already" {
  var buffer = List<u8>(), scratch = List<u8>()
  expect sort(edit buffer, each(Prefix.all), edit scratch) == 0
}

test "a length that runs past the end is reported before anything is compared or moved" {
  original = packed("c b a") + [5, 'x']
  var buffer = copy original, scratch = [u8(7); 512], comparisons = 0
  expect sort_with(edit buffer, :byte, edit scratch, (a, b) => {
    comparisons += 1
    a.less(b)
  }) fails Malformed.overrun(6)

  expect buffer == original and scratch == [7; 512] and comparisons == 0
}

test "a varint keeps up to ten bytes of padded length, and an eleventh is a bad prefix" {
  padded = "81 80 80 80 80 80 80 80 80"
  var buffer = hex("01 62 | {padded} 00 61"), scratch = [u8(0); 512]
  expect sort(edit buffer, :varint, edit scratch) == 26
  expect buffer == hex("{padded} 00 61 | 01 62")

  too_long = hex("01 62 | {padded} 80 00 61")
  buffer = copy too_long
  expect sort(edit buffer, :varint, edit scratch) fails Malformed.bad_prefix(2)
  expect buffer == too_long
}

test "a key's own failure reaches the caller" {
  var buffer = packed("bb a"), scratch = [u8(0); 512]
  expect sort_by(
    edit buffer,
    :byte,
    edit scratch,
    payload => payload.be16(0) else fail NoKey {},
  ) fails NoKey {}
}

test "a key's own Malformed isn't the buffer's, and may come after records have moved" {
  payloads = random_payloads(9, 100, 9, 256).map(payload => payload + [0]) + [[]]
  original = pack(payloads, :byte)
  var buffer = copy original, scratch = List<u8>()
  expect sort_by(
    edit buffer,
    :byte,
    edit scratch,
    payload => payload.first() else fail Malformed.bad_prefix(0),
  ) fails Malformed.bad_prefix(0)

  expect buffer != original and unpack(buffer, :byte).sorted() == payloads.sorted()
}

test "a walk by a plain prefix fails at the damage, unless the caller stops first" {
  buffer = hex("01 61 | 02 62")
  expect walk(buffer, :byte).count() fails Malformed.overrun(2)
  for record in walk(buffer, :byte) {
    expect record == PlacedRecord { offset: 0, header: [1], payload: "a", trailer: [] }
    break
  }
}
