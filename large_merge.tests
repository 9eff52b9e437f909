import ./helpers { Erratic, GaveUp, by_first_byte }
import ./model {
  marks_of, offsets_of, pack, random_payloads, record_starts, sorted_by_first_byte, unpack,
}
import ./records { Le16 }

type Count = Int where 0 <= it <= 40
type ScratchSize = Int where 0 <= it <= 2000

// The records have 2 to 62 bytes, so all, some or none of them are large.
type MaxOrdinary = Int where 0 <= it <= 62

test "it agrees with sorting a list, and leaves the marks at records" (
  seed: u64,
  left_count: Count,
  right_count: Count,
  max_ordinary: MaxOrdinary,
  scratch_size: ScratchSize,
) {
  keys = each(3, 256)
  left = sorted_by_first_byte(random_payloads(seed, left_count, 60, keys))
  right = sorted_by_first_byte(random_payloads(~seed, right_count, 60, keys))
  original = pack(left + right, :le16)
  var bytes = copy original, scratch = List.filled(scratch_size, u8(0xff))
  var marks = marks_of(record_starts(bytes, :le16).filter(start => start % 3 == 0))
  runs = Runs { start: 0, middle: pack(left, :le16).size, end: bytes.size }
  moved = merge_with_large(
    edit bytes,
    runs,
    edit marks,
    Le16 {},
    edit scratch,
    by_first_byte,
    max_ordinary,
  )
  expect bytes == pack(sorted_by_first_byte(left + right), :le16)
  expect (moved == 0) == (bytes == original)
  starts = record_starts(bytes, :le16)
  expect offsets_of(marks).is_sorted() and offsets_of(marks).all(mark => starts.has(mark))
}

test "no record is lost if the comparison answers at random, or fails" (
  seed: u64,
  left_count: Count,
  right_count: Count,
  max_ordinary: MaxOrdinary,
  scratch_size: ScratchSize,
) {
  payloads = random_payloads(seed, left_count + right_count, 60, 256)
  var bytes = pack(payloads, :le16), scratch = List.filled(scratch_size, u8(0xff))
  var marks = List<u8>(), erratic = Erratic(seed, 2 * payloads.size)
  runs = Runs { start: 0, middle: pack(payloads[..left_count], :le16).size, end: bytes.size }
  _ = merge_with_large(
    edit bytes,
    runs,
    edit marks,
    Le16 {},
    edit scratch,
    (_, _) => erratic.answer(),
    max_ordinary,
  ) catch GaveUp(_) {
    0
  }

  expect unpack(bytes, :le16).sorted() == payloads.sorted()
}
