// Proves `sort_by` for a float key, which can be a NaN. Its own proof is for an Int.

import ./recordsort { Malformed }
import ./stability { is_in_order }

// A float that may be anything, including a NaN.
fn reading(payload: [u8]) -> F64 { F64.from_bits(payload.le64(0) else 0) }

spec fn is_lower_reading(a: [u8], b: [u8]) -> Bool {
  reading(a) < reading(b) or (reading(b).is_nan() and not reading(a).is_nan())
}

// No number comes after a higher one or a NaN, whatever the readings are.
pub fn sort_readings(edit buffer: [u8], edit scratch: [u8]) -> Int fails Malformed {
  claim if succeeds { is_in_order(buffer, :byte, is_lower_reading) }

  recordsort.sort_by(edit buffer, :byte, edit scratch, reading)
}
