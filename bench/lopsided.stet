// Sorts buffers whose records differ hugely in size, and checks the work against README.md's bound.
// The argument says how many random shapes to try after the fixed ones.
import random
import recordsort
import ./common { keyed_payload, mebibyte, put_record }
import ./keys { be32_key }

// A record's key, and the size of its payload.
data Entry { key: u32, size: Int }

fn pack(entries: [Entry]) -> List<u8> {
  var buffer = List<u8>()
  for entry in entries {
    put_record(edit buffer, :le32, keyed_payload(entry.key, entry.size, u8.wrap(entry.size)))
  }

  buffer
}

data WrongOrder { title: Text }
data TooMuchWork { title: Text, moves: Int, limit: Int }

// Sorts the records, checks their order, and returns how many times each byte was moved.
fn moves_for(title: Str, entries: [Entry], scratch_size: Size) -> Int {
  var buffer = pack(entries), scratch = List.filled(scratch_size, u8(0))
  moved = recordsort.sort_by(edit buffer, :le32, edit scratch, be32_key)
  if buffer != pack(entries.sorted_by(entry => entry.key)) { fail WrongOrder { title } }
  moved.ceil_div(buffer.size)
}

fn check_work(title: Str, entries: [Entry], scratch_size: Size, limit: Int) {
  moves = moves_for(title, entries, scratch_size)
  Console.print("{title}: {moves} moves a byte, of {limit} allowed")
  if moves > limit { fail TooMuchWork { title, moves, limit } }
}

// The square of the logarithm, with some allowance for the last, short merges.
fn readme_bound(entries: [Entry], scratch_size: Size) -> Int {
  ratio = entries.sum(entry => 4 + entry.size) / max(scratch_size, 256)
  levels = F64(max(ratio, 1)).log2().ceil().to_int_clamped(0, 64)
  levels * levels + 16
}

fn in_order(count: Int) -> List<Entry> {
  List.filled_by(count, i => Entry { key: u32(1 + i), size: 24 })
}

// One huge record has to pass all the small ones. That takes one rotation, either way.
fn check_one_huge_record(size: Int, count: Int) {
  title = "{size / mebibyte} MiB past {count} records"
  check_work("{title}, upward", [Entry { key: 1 << 30, size }].list() + in_order(count), 512, 2)
  check_work("{title}, downward", in_order(count) + [Entry { key: 0, size }], 512, 2)
}

fn check_random_keys(scratch_size: Size) {
  var rng = random.new(1)
  entries =
    List.filled_by(200_000, _ => Entry { key: u32(rng.below(1 << 32)), size: 4 + rng.below(53) })
  check_work(
    "random keys, scratch of {scratch_size}",
    entries,
    scratch_size,
    readme_bound(entries, scratch_size),
  )
}

// Placing each large record by a rotation would take too many moves, if there's much scratch.
fn check_many_large_records(scratch_size: Size) {
  var rng = random.new(1)
  entries = List.filled_by(20_000, i => {
    Entry { key: u32(rng.below(1 << 32)), size: if i % 100 == 0 { mebibyte + i } else { 24 } }
  })

  check_work(
    "200 large records, scratch of {scratch_size}",
    entries,
    scratch_size,
    readme_bound(entries, scratch_size),
  )
}

// Makes a few batches, each with its own count, sizes, range of keys and order.
fn random_shape(edit rng: random.Rng) -> List<Entry> {
  var entries = List<Entry>()
  for _ in 0..2 + rng.below(6) {
    size = 1 << (if rng.below(2) == 0 { 2 + rng.below(7) } else { 9 + rng.below(15) })
    count = 1 + rng.below(max(1, (1 << (10 + rng.below(12))) / size))
    (lowest, range) = (rng.below(3) << 20, 1 << rng.below(23))
    var batch = List.filled_by(count, _ => {
      Entry { key: u32(lowest + rng.below(range)), size: size + rng.below(size) }
    })

    order = rng.below(4)
    if order > 0 { batch.sort_by(entry => entry.key) }
    if order == 1 { batch.reverse() }
    entries.append(batch)
  }

  entries
}

fn check_random_shape(seed: Int) {
  var rng = random.new(u64(seed))
  entries = random_shape(edit rng)
  scratch_size = [0, 300, 512, 2000, 65_536][rng.below(5)]
  check_work("shape {seed}", entries, scratch_size, readme_bound(entries, scratch_size))
}

fn main() -> u8 {
  shapes = Env.args().first()?.to_int() else -1
  if shapes < 0 {
    Log.line("usage: lopsided SHAPES")
    return 2
  }

  for mebibytes in [8, 16, 32] {
    for count in [200, 400, 5000, 100_000] { check_one_huge_record(mebibytes * mebibyte, count) }
  }

  for scratch_size in [0, 512, 4096, 65_536] { check_random_keys(scratch_size) }
  for mebibytes in [1, 16, 256] { check_many_large_records(mebibytes * mebibyte) }
  for seed in 0..shapes { check_random_shape(seed) }
  0
}
