// The merge sort itself, on a buffer that has been validated.

import ./framing { Prefix, record_at }
import ./merging { merge }
import ./stretch { Run, sort_stretch }

// Sorts all the records, and returns how many bytes it copied.
pub fn sort_records<E>(
  edit buffer: [u8],
  prefix: Prefix,
  edit scratch: [u8],
  before: fn([u8], [u8]) -> Bool fails E,
) -> Int fails E {
  if buffer.is_empty() { return 0 }
  in_order = size_in_order(buffer, prefix, before)
  sort_run(edit buffer, buffer.size, in_order, prefix, edit scratch, before).moved
}

// Returns the size of the sorted run that the buffer begins with.
fn size_in_order<E>(buffer: [u8], prefix: Prefix, before: fn([u8], [u8]) -> Bool fails E) -> Int
    fails E {
  var last = record_at(buffer, prefix, 0)
  while last.end < buffer.size {
    next = record_at(buffer, prefix, last.end)
    if before(next.payload_in(buffer), last.payload_in(buffer)) { break }
    last = next
  }

  last.end
}

// Sorts at least the records that start before `goal`, given that the first `in_order` bytes are a
// sorted run already. Halving by bytes balances the merges with no need to count records, and the
// first half's size says where the second starts.
fn sort_run<E>(
  edit bytes: [u8],
  goal: Int,
  in_order: Int,
  prefix: Prefix,
  edit scratch: [u8],
  before: fn([u8], [u8]) -> Bool fails E,
) -> Run fails E {
  if in_order >= goal { return Run { size: in_order, moved: 0 } }
  if sort_stretch(edit bytes, goal, prefix, edit scratch, before) is some(run) { return run }

  // allow(may-not-terminate): Each half's goal is at most half of this one's, rounded up.
  left = sort_run(edit bytes, goal / 2, in_order, prefix, edit scratch, before)
  if left.size >= goal { return left }
  first_size = record_at(bytes, prefix, left.size).size()
  right =
    sort_run(edit bytes[left.size..], goal - left.size, first_size, prefix, edit scratch, before)
  size = left.size + right.size
  merged = merge(edit bytes[..size], left.size, prefix, edit scratch, before)
  Run { size, moved: left.moved + right.moved + merged }
}
