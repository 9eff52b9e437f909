// Sorts a stretch of records that's small enough for the scratch area to hold it and its index.
//
// The index has each record's offset, and comes first in the scratch area. The space after it is
// used to merge the index, and then to gather the records in their new order.

import ./framing { prefetch_distance }
import ./marks { Marker }
import ./records { Format, copy_record, record_at }

const entry_size = 4

// A longer stretch would fall out of the cache. This also keeps its offsets within 32 bits.
const max_stretch = 1 << 20

pub fn stretch_limit(scratch_size: Int) -> Int { min(scratch_size, max_stretch) }

// Sorts as many records from `start` as the scratch area can take, and returns their size. Each
// byte is copied twice. It returns none if they're all among the first `in_order` bytes.
pub fn sort_stretch<E>(
  edit buffer: [u8],
  start: Int,
  in_order: Int,
  edit marker: Marker,
  edit marks: [u8],
  format: any Format,
  edit scratch: [u8],
  before: fn([u8], [u8]) -> Bool fails E,
) -> Int? fails E {
  edit bytes = buffer[start..]
  limit = stretch_limit(scratch.size)
  var size = 0, index_size = 0
  while size < bytes.size {
    bytes.prefetch(size + prefetch_distance)
    end = record_at(bytes, format, size).end()
    next_index_size = index_size + entry_size
    if next_index_size + max(next_index_size, end) > limit { break }
    scratch.store_le32(index_size, u32(size))
    index_size = next_index_size
    size = end
  }

  if size <= in_order { return none }

  sort_index(edit scratch[..index_size], edit scratch[index_size..][..index_size], (a, b) => {
    before(record_at(bytes, format, a).payload(), record_at(bytes, format, b).payload())
  })

  gather(
    bytes,
    format,
    scratch[..index_size],
    edit scratch[index_size..],
    offset => marker.reach(edit marks, start + offset),
  )
  bytes[..size].copy_from(scratch[index_size..][..size])
  size
}

// A bottom-up merge sort, whose passes go back and forth between the index and the spare space.
fn sort_index<E>(edit index: [u8], edit spare: [u8], before: fn(Int, Int) -> Bool fails E) fails E {
  var width = entry_size
  while width < index.size {
    merge_pass(index, edit spare, width, before)
    if 2 * width >= index.size { return index.copy_from(spare) }
    merge_pass(spare, edit index, 2 * width, before)
    width *= 4
  }
}

// Merges each pair of neighboring runs, which are `width` bytes long.
fn merge_pass<E>(from: [u8], edit to: [u8], width: Int, before: fn(Int, Int) -> Bool fails E)
    fails E {
  var start = 0
  while start < from.size {
    end = min(start + 2 * width, from.size)
    merge_entries(from[start..end], min(width, end - start), edit to[start..end], before)
    start = end
  }
}

// Merges from both ends at once, since each comparison has to wait for the one before it and the
// two ends don't wait for each other. Neither end can use up a run in as many steps as the shorter
// has.
inline fn merge_entries<E>(
  from: [u8],
  middle: Int,
  edit to: [u8],
  before: fn(Int, Int) -> Bool fails E,
) fails E {
  var left = 0, left_end = middle, right = middle, right_end = from.size
  shorter = min(middle, from.size - middle)
  for done in 0..shorter by entry_size {
    to.store_le32(done, take_first(from, edit left, edit right, before))
    to.store_le32(
      to.size - entry_size - done,
      take_last(from, edit left_end, edit right_end, before),
    )
  }

  // If `before` contradicts itself, both ends may have taken one entry, and so lost another.
  if left > left_end or right > right_end { return to.copy_from(from) }

  var filled = shorter
  while left < left_end and right < right_end {
    to.store_le32(filled, take_first(from, edit left, edit right, before))
    filled += entry_size
  }

  rest = if left < left_end { from[left..left_end] } else { from[right..right_end] }
  to[filled..to.size - shorter].copy_from(rest)
}

inline fn take_first<E>(
  from: [u8],
  edit left: Int,
  edit right: Int,
  before: fn(Int, Int) -> Bool fails E,
) -> u32 fails E {
  a = from.load_le32(left)
  b = from.load_le32(right)
  is_right = before(b, a)
  left += entry_size * Int(not is_right)
  right += entry_size * Int(is_right)
  if is_right { b } else { a }
}

inline fn take_last<E>(
  from: [u8],
  edit left_end: Int,
  edit right_end: Int,
  before: fn(Int, Int) -> Bool fails E,
) -> u32 fails E {
  a = from.load_le32(left_end - entry_size)
  b = from.load_le32(right_end - entry_size)
  is_left = before(b, a)
  left_end -= entry_size * Int(is_left)
  right_end -= entry_size * Int(not is_left)
  if is_left { a } else { b }
}

fn gather(bytes: [u8], format: any Format, index: [u8], edit to: [u8], note_start: fn(Int)) {
  var filled = 0
  for at in 0..index.size by entry_size {
    record = record_at(bytes, format, index.load_le32(at))
    note_start(filled)
    copy_record(bytes[record.start..], edit to[filled..], record.size())
    filled += record.size()
  }
}
