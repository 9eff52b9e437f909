import random
import ./helpers { Erratic, GaveUp, by_first_byte, fail_later_and_later }
import ./model { pack, random_payloads, sorted_by_first_byte, unpack }

type Count = Int where 0 <= it <= 120
type MaxSize = Int where 0 <= it <= 160
type Keys = Int where 1 <= it <= 256
type ScratchSize = Int where 0 <= it <= 700

// Sorts by first bytes, checks the buffer and the count against the model, and returns the count.
fn checked_sort(payloads: [List<u8>], prefix: Prefix, scratch_size: Size) -> Int {
  original = pack(payloads, prefix)
  var buffer = copy original, scratch = List.filled(scratch_size, u8(0xff))
  moved = sort_records(edit buffer, prefix, edit scratch, by_first_byte)
  expect buffer == pack(sorted_by_first_byte(payloads), prefix)
  expect (moved == 0) == (buffer == original)
  expect moved >= List.filled_by(buffer.size, i => Int(buffer[i] != original[i])).sum()
  moved
}

test "it agrees with sorting a list" (
  payloads: List<List<u8>>,
  prefix: Prefix,
  scratch_size: ScratchSize,
) {
  _ = checked_sort(payloads.map(payload => payload.first_items(255).list()), prefix, scratch_size)
}

test "it agrees on more records, with few or many ties" (
  seed: u64,
  count: Count,
  max_size: MaxSize,
  keys: Keys,
  prefix: Prefix,
  scratch_size: ScratchSize,
) {
  _ = checked_sort(random_payloads(seed, count, max_size, keys), prefix, scratch_size)
}

test "every order of five records with three keys" {
  // The larger records don't all fit in one stretch, and some don't fit in the scratch area.
  (scale, scratch_size) = each((1, 0), (12, 5), (28, 24), (28, 100), (28, 400))
  sizes = [2, 9, 3, 2, 6].map(size => scale * size)
  for digits in 0..3.pow(5) {
    payloads =
      List.filled_by(5, i => [u8(digits / 3.pow(i) % 3)].list() + List.filled(sizes[i], u8(i)))
    _ = checked_sort(payloads, :byte, scratch_size)
  }
}

test "records far larger than the scratch area, among small ones" {
  var payloads = random_payloads(1, 100, 12, 20)
  for index, at in [0, 17, 18, 60, 99] {
    payloads[at] = List.filled_by(3000 + at, i => u8.wrap(19 - 4 * index + i))
  }

  _ = checked_sort(payloads, each(Prefix.be16, :le32, :varint), each(0, 1, 64, 1000))
}

test "records that are sorted, reversed, or sorted but for one" {
  scratch_size = each(0, 64, 1000)
  sorted = sorted_by_first_byte(random_payloads(2, 300, 20, 256))
  expect checked_sort(sorted, :le16, scratch_size) == 0
  _ = checked_sort(sorted.reversed(), :le16, scratch_size)
  _ = checked_sort(sorted + [sorted[100]], :le16, scratch_size)
  _ = checked_sort([sorted[200]].list() + sorted, :le16, scratch_size)
}

test "the count adds up both halves and their merge" {
  // Only two records of 100 bytes fit in a stretch, and they go out and back. In the merge, so does
  // c, while b moves down.
  payloads = "cadb".bytes.map(letter => List.filled(99, letter))
  expect checked_sort(payloads, :byte, 0) == 400 + 400 + 300
}

test "sorted batches that lie end to end" {
  var payloads = List<List<u8>>()
  for batch in 0..each(2, 3, 8) {
    payloads.append(sorted_by_first_byte(random_payloads(u64(batch), 30 + 10 * batch, 40, 256)))
  }

  _ = checked_sort(payloads, :le32, each(0, 200, 1000))
}

test "no record is lost if the comparison answers at random, or fails" (
  seed: u64,
  count: Count,
  max_size: MaxSize,
  prefix: Prefix,
  scratch_size: ScratchSize,
) {
  payloads = random_payloads(seed, count, max_size, 256)
  var buffer = pack(payloads, prefix), scratch = List.filled(scratch_size, u8(0xff))
  var erratic = Erratic(seed, 8 * count)
  _ = sort_records(edit buffer, prefix, edit scratch, (a, b) => {
    expect payloads.any(payload => payload == a.payload())
      and payloads.any(payload => payload == b.payload())
    erratic.answer()
  }) catch GaveUp(_) {
    0
  }

  expect unpack(buffer, prefix).sorted() == payloads.sorted()
}

// With 1 KiB of scratch there are 32 marks. A merge of 32 to 80 KiB has too few of those, and makes
// a list of its own.
test "merges that are long enough for two lists of marks" {
  var payloads = random_payloads(4, 2500, 500, each(3, 256))
  payloads[1000] = List.filled(70_000, u8(1))
  _ = checked_sort(payloads, :varint, 1024)
}

test "a scratch area that's large enough to share with the marks" {
  _ = checked_sort(random_payloads(7, 2000, 140, each(4, 256)), :be32, each(1028, 3001))
}

test "no record is lost in a long merge if the comparison answers at random" {
  payloads = random_payloads(5, 1000, 200, 256)
  var buffer = pack(payloads, :be16), scratch = List.filled(1024, u8(0xff)), rng = random.new(5)
  _ = sort_records(edit buffer, :be16, edit scratch, (_, _) => rng.below(2) == 0)
  expect unpack(buffer, :be16).sorted() == payloads.sorted()
}

// With no scratch the merges make their own marks, with 1 KiB they share a list on the stack, and
// with 2 KiB the list is in the scratch area.
test "no record is lost if the comparison fails in a sort that has long merges" {
  scratch_size = each(0, 1024, 2048)
  var payloads = random_payloads(8, 700, 220, 256)
  payloads[200] = List.filled(30_000, u8(200))
  var scratch = List.filled(scratch_size, u8(0xff))
  failures = fail_later_and_later(payloads, :be16, (edit buffer, before) => {
    sort_records(edit buffer, :be16, edit scratch, before)
  }, step: 101)

  expect failures > 50
}
