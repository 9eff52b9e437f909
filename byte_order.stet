// Compares whole payloads, a byte at a time, as `sort` does.

import masks { bitmask_x32 }
import ./records { Record }

part proofs/byte_order

// This many bytes of each payload are compared at once.
const row_size = 32

// Whether a's payload goes strictly before b's.
//
// It reads a whole row even of a shorter payload, and ignores the surplus. Unless the payloads are
// longer than a row and begin alike, no branch depends on their bytes or their lengths.
pub inline fn is_payload_less(a: Record, b: Record) -> Bool {
  claim result == a.payload().less(b.payload())

  if a.body + row_size > a.source.size or b.body + row_size > b.source.size {
    return is_less(a.payload(), b.payload())
  }

  x = a.source[a.body..][..row_size]
  y = b.source[b.body..][..row_size]
  at_least = bitmask_x32(k => x[k] >= y[k])
  at_most = bitmask_x32(k => x[k] <= y[k])
  common = min(a.length, b.length)
  if at_least & at_most == u32.max_value() {
    if common > row_size {
      prove a.payload()[..row_size] == b.payload()[..row_size]
      return is_less(a.payload()[row_size..], b.payload()[row_size..])
    }
  }

  // Bit k is for byte k, and the bit after the row is for the lengths. `higher - 1` has all the
  // bits before the first of `higher`, and otherwise only ones that `lower` can't have.
  in_both = (u64(1) << min(common, row_size)) - 1
  higher = in_both & ~u64(at_most)
  lower = (in_both & ~u64(at_least)) | (u64(a.length < b.length) << row_size)
  proof bits_decide(a.payload(), b.payload(), lower, higher)
  lower & (higher -% 1) != 0
}

fn is_less(a: [u8], b: [u8]) -> Bool { a.less(b) }
