// The merge sort itself, on a buffer that has been validated.

import ./framing { Prefix, record_at }
import ./merging { merge }

// The first `size` bytes are sorted records, and `moved` bytes were copied to make them so.
data Run { size: Int, moved: Int }

// Sorts all the records, and returns how many bytes it copied.
pub fn sort_records<E>(
  edit buffer: [u8],
  prefix: Prefix,
  edit scratch: [u8],
  before: fn([u8], [u8]) -> Bool fails E,
) -> Int fails E {
  if buffer.is_empty() { return 0 }
  sort_run(edit buffer, buffer.size, prefix, edit scratch, before).moved
}

// Sorts the records that start before `goal`. Halving by bytes balances the merges with no need to
// count records, and the first half's size says where the second starts.
fn sort_run<E>(
  edit bytes: [u8],
  goal: Int,
  prefix: Prefix,
  edit scratch: [u8],
  before: fn([u8], [u8]) -> Bool fails E,
) -> Run fails E {
  first = record_at(bytes, prefix, 0)
  if first.end >= goal { return Run { size: first.end, moved: 0 } }

  left = sort_run(edit bytes, goal / 2, prefix, edit scratch, before)
  if left.size >= goal { return left }
  right = sort_run(edit bytes[left.size..], goal - left.size, prefix, edit scratch, before)
  size = left.size + right.size
  merged = merge(edit bytes[..size], left.size, prefix, edit scratch, before)
  Run { size, moved: left.moved + right.moved + merged }
}
