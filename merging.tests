import ./model { pack }
import ./records { Byte }

// Merges two runs of one-letter records by rotations alone, checks the order, and returns the
// count.
fn checked_merge(left: Str, right: Str) -> Int {
  payloads = concat([left, right]).map(letter => [letter].list())
  var bytes = pack(payloads, :byte), scratch = List<u8>()
  moved = merge(edit bytes, 2 * left.size, Byte {}, edit scratch, (a, b) => a < b)
  expect bytes == pack(payloads.sorted(), :byte)
  moved
}

// Each record has two bytes, so swapping a pair of them counts four.
test checked_merge {
  "ab", "bc"  => 0
  "bd", "ac"  => 12  // d passes a and c, and then b passes a in the low merge.
  "ace", "bd" => 12  // b passes c and e, and then e passes d in the high merge.
}

test marks_wanted {
  1 << 20, no_marks(), 4096         => 128
  1 << 20, no_marks(), 511          => 0    // There's no room.
  100_000, no_marks(), 4096         => 0    // One split will do.
  1 << 20, Marks([], 1 << 16), 4096 => 0    // It has 16 already.
  1 << 20, Marks([], 1 << 19), 4096 => 128  // Two are too few.
}
