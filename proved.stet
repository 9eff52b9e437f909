// Claims that need a caller. `sort_by` is proved for the types of key that it's given here.

import ./counting { add_moves }
import ./layouts { plain }
import ./recordsort { Malformed, Prefix, RecordParts }
import ./stability { has_lower_key, is_consistent, is_in_order }

// Whatever a comparison answers, the sort doesn't panic unless that does.
pub fn sort_with_any<E>(
  edit buffer: [u8],
  prefix: Prefix,
  edit scratch: [u8],
  before: fn([u8], [u8]) -> Bool fails E,
) -> Int fails Malformed | E {
  claim never panics except [add_moves, "deep recursion"]

  recordsort.sort_with(edit buffer, prefix, edit scratch, before)
}

// The key is unknown, and may fail.
pub fn sort_by_int<E>(
  edit buffer: [u8],
  prefix: Prefix,
  edit scratch: [u8],
  key: fn([u8]) -> Int fails E,
) -> Int fails Malformed | E {
  recordsort.sort_by(edit buffer, prefix, edit scratch, key)
}

// A float that may be anything, including a NaN.
fn reading(payload: [u8]) -> F64 { F64.from_bits(payload.le64(0) else 0) }

spec fn is_lower_reading(a: RecordParts, b: RecordParts) -> Bool {
  reading(a.payload) < reading(b.payload)
    or (reading(b.payload).is_nan() and not reading(a.payload).is_nan())
}

// No number comes after a higher one or a NaN, whatever the readings are.
pub fn sort_readings(edit buffer: [u8], edit scratch: [u8]) -> Int fails Malformed {
  claim if succeeds { is_in_order(buffer, plain(:byte), is_lower_reading) }

  proof readings_have_an_order(buffer)
  moved = recordsort.sort_by(edit buffer, :byte, edit scratch, reading)
  proof readings_have_an_order(buffer)
  moved
}

proof fn readings_have_an_order(bytes: [u8]) {
  require bytes.size <= Size.max_items()
  claim is_consistent(bytes, plain(:byte), (a, b) => has_lower_key(a.payload, b.payload, reading))
  claim if is_in_order(
    bytes,
    plain(:byte),
    (a, b) => has_lower_key(a.payload, b.payload, reading),
  ) {
    is_in_order(bytes, plain(:byte), is_lower_reading)
  }
}
