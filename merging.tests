import random
import ./helpers { by_first_byte, fail_later_and_later }
import ./model {
  marks_of, offsets_of, pack, random_payloads, record_starts, sorted_by_first_byte, unpack,
}
import ./records { Le16 }

fn expect_at_records(marks: [u8], bytes: [u8]) {
  starts = record_starts(bytes, :le16)
  expect offsets_of(marks).is_sorted() and offsets_of(marks).all(mark => starts.has(mark))
}

// Merges two runs that have the given marks, checks the order and the marks, and returns the count.
fn checked_merge(
  left: [List<u8>],
  right: [List<u8>],
  marked: [Int],
  scratch_size: Size,
  free_lists: ListCount = max_lists,
) -> Int {
  var bytes = pack(left + right, :le16), scratch = List.filled(scratch_size, u8(0xff))
  old_starts = record_starts(bytes, :le16)
  var marks = marks_of(marked.map(index => old_starts[index]))
  runs = Runs { start: 0, middle: pack(left, :le16).size, end: bytes.size }
  moved = merge(
    edit bytes,
    runs,
    edit marks,
    Le16 {},
    edit scratch,
    by_first_byte,
    free_lists: free_lists,
  )
  expect bytes == pack(sorted_by_first_byte(left + right), :le16)
  expect_at_records(marks, bytes)
  moved
}

// Merges two runs of one-letter records by rotations alone.
fn merge_letters(left: Str, right: Str) -> Int {
  checked_merge(left.bytes.map(c => [c].list()), right.bytes.map(c => [c].list()), [], 0)
}

// Each record has three bytes, so swapping a pair of them counts six.
test merge_letters {
  "ab", "bc"  => 0
  "bd", "ac"  => 18  // Three pairs are out of order, and each is swapped.
  "ace", "bd" => 18
}

test "a dominant record that goes last isn't moved again for each mark that it passes" {
  dominant = List.filled(60_000, u8(0xff))
  right = sorted_by_first_byte(random_payloads(1, 600, 100, 200))
  marked = List.filled_by(30, i => 10 + 20 * i)
  expect checked_merge([dominant], right, marked, 2048) < 4 * dominant.size
}

test "nor for each list of marks that's made, or for each batch that's held" {
  dominant = List.filled(60_000, u8(each(100, 0xff)))

  // In a short merge, a dominant record behind small ones does slide once for each batch, as they
  // do. There are up to 24 batches.
  (ahead, right_count, moves) = each((0, 200, 3), (0, 1500, 3), (5, 1500, 3), (5, 200, 26))
  left = sorted_by_first_byte(random_payloads(1, ahead, 9, 3) + [dominant])
  right = sorted_by_first_byte(random_payloads(2, right_count, 20, 200))
  expect checked_merge(left, right, [], 256) < moves * (dominant.size + pack(right, :le16).size)
}

// Through the scratch area alone, the first of these would move each byte over 100 times.
test "a long merge that may make no list of marks is still cut" {
  (left_count, right_count, dominant_size) =
    each((2000, 2000, 0), (200, 4000, 0), (200, 200, 60_000))
  dominant = List.filled(dominant_size, u8(each(0, 100, 0xff)))
  left = sorted_by_first_byte(random_payloads(1, left_count, 100, 256) + [dominant])
  right = sorted_by_first_byte(random_payloads(2, right_count, 100, 256) + [dominant])
  expect checked_merge(left, right, [], 256, free_lists: 0) < 20 * pack(left + right, :le16).size
}

type Count = Int where 1 <= it <= 60
type ScratchSize = Int where 0 <= it <= 300

test "any marks will do, and they end up at records" (
  seed: u64,
  left_count: Count,
  right_count: Count,
  marked: List<u8>,
  scratch_size: ScratchSize,
  free_lists: ListCount,
) {
  keys = each(3, 256)
  left = sorted_by_first_byte(random_payloads(seed, left_count, 150, keys))
  right = sorted_by_first_byte(random_payloads(~seed, right_count, 150, keys))
  indexes = marked.map(index => Int(index) % (left_count + right_count)).sorted()
  _ = checked_merge(left, right, indexes, scratch_size, free_lists)
}

test "no record or mark is lost if the comparison answers at random" (
  seed: u64,
  left_count: Count,
  right_count: Count,
  marked: List<u8>,
  scratch_size: ScratchSize,
) {
  payloads = random_payloads(seed, left_count + right_count, 200, 256)
  var bytes = pack(payloads, :le16), scratch = List.filled(scratch_size, u8(0xff))
  old_starts = record_starts(bytes, :le16)
  var marks = marks_of(marked.map(index => old_starts[Int(index) % payloads.size]).sorted())
  var rng = random.new(seed)
  yes_in_four = rng.below(5)
  runs = Runs { start: 0, middle: old_starts[left_count], end: bytes.size }
  _ = merge(
    edit bytes,
    runs,
    edit marks,
    Le16 {},
    edit scratch,
    (_, _) => rng.below(4) < yes_in_four,
  )
  expect unpack(bytes, :le16).sorted() == payloads.sorted()
  expect_at_records(marks, bytes)
}

// With 16 bytes of scratch, these are long merges. They cut at the marks that they're given, at
// marks of their own, at the dominant record, or with no marks at all.
test "no record is lost wherever the comparison fails in a long merge" {
  (mark_step, dominant_size) = each((1, 0), (7, 0), (100, 0), (7, 4000), (100, 4000))
  free_lists: ListCount = each(0, max_lists)
  dominant = List.filled(dominant_size, u8(150))
  left = sorted_by_first_byte(random_payloads(1, 40, 30, 256) + [dominant])
  right = sorted_by_first_byte(random_payloads(2, 40, 30, 256))
  original = pack(left + right, :le16)
  starts = record_starts(original, :le16)
  runs = Runs { start: 0, middle: starts[left.size], end: original.size }
  var scratch = [u8(0xff); 16]
  _ = fail_later_and_later(left + right, :le16, (edit bytes, before) => {
    var marks = marks_of(List.filled_by(starts.size / mark_step, i => starts[i * mark_step]))
    merge(edit bytes, runs, edit marks, Le16 {}, edit scratch, before, free_lists: free_lists)
  })
}
