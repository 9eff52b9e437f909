// The merge sort itself, on a buffer that has been validated.

import ./framing { Prefix }
import ./merging { merge }
import ./records { Be16, Be32, Byte, Format, Le16, Le32, Varint, record_at }
import ./stretch { Run, sort_stretch }

// Sorts all the records, and returns how many bytes it copied. Since it's inlined, a caller whose
// prefix is a constant gets only the code for that one.
pub inline fn sort_records<E>(
  edit buffer: [u8],
  prefix: Prefix,
  edit scratch: [u8],
  before: fn([u8], [u8]) -> Bool fails E,
) -> Int fails E {
  match prefix {
    :byte => sort_in_format(edit buffer, Byte {}, edit scratch, before)
    :le16 => sort_in_format(edit buffer, Le16 {}, edit scratch, before)
    :be16 => sort_in_format(edit buffer, Be16 {}, edit scratch, before)
    :le32 => sort_in_format(edit buffer, Le32 {}, edit scratch, before)
    :be32 => sort_in_format(edit buffer, Be32 {}, edit scratch, before)
    :varint => sort_in_format(edit buffer, Varint {}, edit scratch, before)
  }
}

fn sort_in_format<E>(
  edit buffer: [u8],
  format: any Format,
  edit scratch: [u8],
  before: fn([u8], [u8]) -> Bool fails E,
) -> Int fails E {
  if buffer.is_empty() { return 0 }
  in_order = size_in_order(buffer, format, before)
  sort_run(edit buffer, buffer.size, in_order, format, edit scratch, before).moved
}

// Returns the size of the sorted run that the buffer begins with.
fn size_in_order<E>(buffer: [u8], format: any Format, before: fn([u8], [u8]) -> Bool fails E) -> Int
    fails E {
  var last = record_at(buffer, format, 0)
  while last.end() < buffer.size {
    next = record_at(buffer, format, last.end())
    if before(next.payload(), last.payload()) { break }
    last = next
  }

  last.end()
}

// Sorts at least the records that start before `goal`, given that the first `in_order` bytes are a
// sorted run already. Halving by bytes balances the merges with no need to count records, and the
// first half's size says where the second starts.
fn sort_run<E>(
  edit bytes: [u8],
  goal: Int,
  in_order: Int,
  format: any Format,
  edit scratch: [u8],
  before: fn([u8], [u8]) -> Bool fails E,
) -> Run fails E {
  if in_order >= goal { return Run { size: in_order, moved: 0 } }
  if sort_stretch(edit bytes, goal, format, edit scratch, before) is some(run) { return run }

  // allow(may-not-terminate): Each half's goal is at most half of this one's, rounded up.
  left = sort_run(edit bytes, goal / 2, in_order, format, edit scratch, before)
  if left.size >= goal { return left }
  first_size = record_at(bytes, format, left.size).size()
  right =
    sort_run(edit bytes[left.size..], goal - left.size, first_size, format, edit scratch, before)
  size = left.size + right.size
  merged = merge(edit bytes[..size], left.size, format, edit scratch, before)
  Run { size, moved: left.moved + right.moved + merged }
}
