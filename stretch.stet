// Sorts a stretch of records that's small enough for the scratch area to hold it and its index.
//
// The index has each record's offset, and comes first in the scratch area. The space after it is
// used to merge the index, and then to gather the records in their new order.

import ./framing { prefetch_distance }
import ./index_sort { entry_size, sort_index }
import ./marks { Marker }
import ./records { Format, Record, copy_record, record_at }

// A longer stretch would fall out of the cache. This also keeps its offsets within 32 bits.
const max_stretch = 1 << 20

pub fn stretch_limit(scratch_size: Int) -> Int { min(scratch_size, max_stretch) }

// Sorts as many records from `start` as the scratch area can take, and returns their size. Each
// byte is copied twice. It returns none if they're all among the first `in_order` bytes.
pub fn sort_stretch<E>(
  edit buffer: [u8],
  start: Int,
  in_order: Int,
  edit marker: Marker,
  edit marks: [u8],
  format: any Format,
  edit scratch: [u8],
  before: fn(Record, Record) -> Bool fails E,
) -> Int? fails E {
  edit bytes = buffer[start..]
  limit = stretch_limit(scratch.size)
  var size = 0, index_size = 0
  while size < bytes.size {
    bytes.prefetch(size + prefetch_distance)
    end = record_at(bytes, format, size).end()
    next_index_size = index_size + entry_size
    if next_index_size + max(next_index_size, end) > limit { break }
    scratch.store_le32(index_size, u32(size))
    index_size = next_index_size
    size = end
  }

  if size <= in_order { return none }

  sort_index(
    edit scratch[..index_size],
    edit scratch[index_size..][..index_size],
    bytes,
    format,
    before,
  )

  gather(
    bytes,
    format,
    scratch[..index_size],
    edit scratch[index_size..],
    offset => marker.reach(edit marks, start + offset),
  )
  bytes[..size].copy_from(scratch[index_size..][..size])
  size
}

simd fn gather(bytes: [u8], format: any Format, index: [u8], edit to: [u8], note_start: fn(Int)) {
  var filled = 0
  for at in 0..index.size by entry_size {
    record = record_at(bytes, format, index.load_le32(at))
    note_start(filled)
    copy_record(bytes[record.start..], edit to[filled..], record.size())
    filled += record.size()
  }
}
