// Counts the calls of a comparison, each of which may read all of a large record.
import random
import ./model { pack }
import ./recordsort { Layout }

const mebibyte = 1 << 20

// Sorts by whole payloads, checks the order, and returns how many calls were given a payload of at
// least `counted_size` bytes.
fn calls_to_sort(payloads: [List<u8>], scratch_size: Size, counted_size: Size = 0) -> Int {
  var buffer = pack(payloads, :le32), scratch = List.filled(scratch_size, u8(0)), calls = 0
  _ = recordsort.sort_with(edit buffer, :le32, edit scratch, (a, b) => {
    if max(a.size, b.size) >= counted_size { calls += 1 }
    a.less(b)
  })

  expect buffer == pack(payloads.sorted(), :le32)
  calls
}

// Makes payloads that are all zeros but for their last bytes.
fn ending_in(last_bytes: [u8], size: Size) -> List<List<u8>> {
  last_bytes.map(last => List.filled(size - 1, u8(0)) + [last])
}

test "four large records that begin alike take few calls, with any scratch area" {
  set_time_limit(120s)
  expect calls_to_sort(ending_in([1, 2, 4, 3], 16 * mebibyte), each(0, 4, 16) * mebibyte) <= 24
}

const shuffled: [u8] = [3, 10, 1, 8, 15, 6, 13, 4, 11, 2, 9, 0, 7, 14, 5, 12]

test "so do sixteen" {
  set_time_limit(120s)
  expect calls_to_sort(ending_in(shuffled, 4 * mebibyte), each(0, 1, 4, 64) * mebibyte) <= 200
}

test "so do sixteen in a page" {
  set_time_limit(120s)
  filler = List.filled(100, u8(0xff))
  var page = pack(ending_in(shuffled, 4 * mebibyte), :le32) + filler
  var scratch = List.filled(each(0, 1, 4) * mebibyte, u8(0)), calls = 0
  _ = recordsort.sort_page_with(edit page, Layout(:le32), 0xff, edit scratch, (a, b) => {
    calls += 1
    a.payload.less(b.payload)
  })

  expect page == pack(ending_in(shuffled.sorted(), 4 * mebibyte), :le32) + filler
  expect calls <= 200
}

// This allows for a merge sort's four calls a record, and for finding runs and comparing all pairs
// in a small group. It's the same however many bytes there are, and so however many marks.
test "the calls for a few records are limited by their number, whatever the sizes" (seed: u64) {
  var rng = random.new(seed)
  max_size = 1 << rng.below(17)
  payloads =
    List.filled_by(rng.below(17), _ => { List.filled(1 + rng.below(max_size), u8(rng.below(256))) })

  for scratch_size in [0, max_size / 4, max_size, 4 * max_size, 32 * max_size] {
    expect calls_to_sort(payloads, scratch_size) <= 10 * payloads.size
  }
}

fn line(number: Int) -> List<u8> { "line {number.zero_pad(8)}".into_bytes() }

// The last of these can hold the large record.
const scratch_sizes = [0, 4096, 65_536, 1_000_000, 32 * mebibyte]

test "a large record passes 20,000 lines in few calls" {
  set_time_limit(120s)
  large = List.filled(16 * mebibyte, u8('z'))
  payloads = [large].list() + List.filled_by(20_000, i => line(i))
  expect calls_to_sort(payloads, each(scratch_sizes), large.size) <= 500
}

test "or finds its place among shuffled ones, and ten times as many don't take ten times the calls" {
  set_time_limit(120s)
  (count, limit) = each((20_000, 500), (200_000, 1000))
  var payloads = List.filled_by(count, i => line(7919 * i % count)), large = line(10_000)
  large.grow_to(16 * mebibyte, 'z')
  payloads.insert(count / 2, large)
  expect calls_to_sort(payloads, each(scratch_sizes), large.size) <= limit
}

// Makes a few batches of payloads that begin with a key, each with its own range of keys and order.
fn small_payloads(count: Size, edit rng: random.Rng) -> List<List<u8>> {
  var payloads = List<List<u8>>()
  (batches, max_size) = (1 << rng.below(4), 1 << rng.below(10))
  for _ in 0..batches {
    (lowest, range) = (1 + (rng.below(3) << 20), 1 << rng.below(23))
    var batch = List.filled_by(
      count / batches,
      _ => keyed(lowest + rng.below(range), 4 + rng.below(max_size)),
    )
    order = rng.below(3)
    if order > 0 { batch.sort() }
    if order == 1 { batch.reverse() }
    payloads.append(batch)
  }

  payloads
}

fn keyed(key: Int, size: Size) -> List<u8> {
  u32(key).be_bytes().list() + List.filled(size - 4, u8(0))
}

test "each large record takes few calls, wherever it starts and belongs, with any scratch area" {
  set_time_limit(120s)
  var rng = random.new(u64(each(0..40)))
  var payloads = small_payloads(20_000, edit rng)

  // Their sizes tell them apart. The smallest is a record of one byte over 1 MiB.
  sizes = List.filled_by(1 << rng.below(4), i => (mebibyte << rng.below(3)) - 3 + i)
  for size in sizes {
    key = [0, 1 << 30, Int(payloads[rng.below(payloads.size)].load_be32(0))][min(rng.below(4), 2)]
    payloads.insert(
      [0, payloads.size, rng.below(payloads.size)][min(rng.below(4), 2)],
      keyed(key, size),
    )
  }

  (original, expected) = (pack(payloads, :le32), pack(payloads.sorted(), :le32))
  for scratch_size in scratch_sizes {
    var buffer = copy original, scratch = List.filled(scratch_size, u8(0)), calls = Map<Int, Int>()
    _ = recordsort.sort_with(edit buffer, :le32, edit scratch, (a, b) => {
      if sizes.has(a.size) { calls.increment(a.size) }
      if sizes.has(b.size) { calls.increment(b.size) }
      a.less(b)
    })

    expect buffer == expected
    for _, count in calls { expect count <= 500 }
  }
}
