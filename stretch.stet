// Sorts a stretch of records that's small enough for the scratch area to hold it and its index.
//
// The index has each record's offset, and comes first in the scratch area. The space after it is
// used to merge the index, and then to gather the records in their new order.

import ./framing { prefetch_distance }
import ./index_sort {
  entries, entry_at, entry_size, indexed, is_index_of, listed, set_entry, sort_index,
}
import ./marks { Marker, offsets }
import ./ordering { between, is_sorted_from }
import ./packing { has_same_records, is_boundary, is_rearranged, is_whole, record_from, records_in }
import ./ranking { Order }
import ./records { Format, Record, agrees, copy_record, record_at }

// A longer stretch would fall out of the cache. This also keeps its offsets within 32 bits.
const max_stretch = 1 << 20

pub fn stretch_limit(scratch_size: Int) -> Int { min(scratch_size, max_stretch) }

// Sorts as many records from `start` as the scratch area can take, and returns their size. Each
// byte is copied twice. It returns none if they're all among the first `in_order` bytes.
pub fn sort_stretch<E>(
  edit buffer: [u8],
  start: Size,
  in_order: Int,
  edit marker: Marker,
  edit marks: [u8],
  format: any Format,
  edit scratch: [u8],
  before: fn(Record, Record) -> Bool fails E,
) -> Size? fails E {
  spec layout = format.layout()
  proved require is_whole(buffer, layout), is_boundary(buffer, layout, start), 0 <= in_order
  proved require marker.fits(marks), marker.end == buffer.size
  claim has_same_records(buffer, old buffer, layout)
  claim if succeeds {
    if result is some(size) {
      in_order < size
        and is_boundary(buffer, layout, start + size)
        and is_rearranged(buffer, old buffer, layout, start, start + size)
        and marker.has_set(marks, old marker, old marks, start, start + size - 1)
        and marker.has_set_boundaries(marks, old marker, buffer, layout)
    } else {
      buffer == old buffer and marks == old marks and identical(marker, old marker)
    }
  }

  claim if succeeds and result is some(size) {
    every order: Order {
      if agrees(before, order, layout)
          and order.lowest(between(old buffer, layout, start, start + size)) >= 0 {
        is_sorted_from(order, buffer, old buffer, layout, start, start + size)
      }
    }
  }

  proof packing.between(buffer, layout, start, buffer.size)
  edit bytes = buffer[start..]
  spec was = bytes
  limit = stretch_limit(scratch.size)
  var size = 0, index_size = 0
  while size < bytes.size {
    spec list = entries(scratch)[..index_size / entry_size]

    invariant 0 <= index_size,
      index_size % entry_size == 0,
      index_size + max(index_size, size) <= limit
    invariant is_boundary(bytes, layout, size), is_whole(bytes[..size], layout)
    invariant every entry in list { entry < packing.record_end(bytes, layout, entry) <= size }
    invariant indexed(list, bytes, layout) == records_in(bytes[..size], layout)
    invariant list.sum(entry => record_from(bytes, layout, entry).size) == size
    decreases bytes.size - size

    bytes.prefetch(size + prefetch_distance)
    end = record_at(bytes, format, size).end()
    next_index_size = index_size + entry_size
    if next_index_size + max(next_index_size, end) > limit { break }
    spec earlier = entries(scratch)[..index_size / entry_size]
    set_entry(edit scratch, index_size, u32(size))
    prove entries(scratch)[..next_index_size / entry_size] == earlier + [size]
    proof packing.one_more(bytes[..size], bytes, layout, size)
    prove bytes[..end] == bytes[..size] + record_from(bytes, layout, size)
    index_size = next_index_size
    size = end
  }

  if size <= in_order { return none }

  proof index_sort.part_of(scratch, 0, index_size)
  spec first_index = scratch[..index_size]
  spec unsorted = entries(first_index)
  prove listed(first_index, bytes, layout) == between(buffer, layout, start, start + size) by {
    prove buffer[start..start + size] == bytes[..size]
    unfold listed(first_index, bytes, layout)
    unfold between(buffer, layout, start, start + size)
  }

  sort_index(
    edit scratch[..index_size],
    edit scratch[index_size..][..index_size],
    bytes,
    format,
    before,
  )

  spec sorted_index = scratch[..index_size]
  spec sorted = entries(sorted_index)
  proof permutation_sum(sorted, unsorted, entry => record_from(bytes, layout, entry).size)
  proof permutation_map(sorted, unsorted, entry => record_from(bytes, layout, entry))
  gather(
    bytes,
    format,
    scratch[..index_size],
    edit scratch[index_size..],
    start,
    edit marker,
    edit marks,
  )
  spec gathered = scratch[index_size..][..size]
  bytes[..size].copy_from(scratch[index_size..][..size])
  prove has_same_records(gathered, was[..size], layout) by {
    unfold has_same_records(gathered, was[..size], layout)
  }

  prove buffer[start..start + size] == gathered, (old buffer)[start..start + size] == was[..size]
  prove between(buffer, layout, start, start + size) == listed(sorted_index, was, layout) by {
    unfold listed(sorted_index, was, layout)
    unfold between(buffer, layout, start, start + size)
  }

  proof packing.replaced(buffer, old buffer, layout, start, start + size)
  proof packing.moved_boundaries(buffer, gathered, layout, start, 0, size)
  size
}

// Copies the records to `to` in the index's order, and marks them as if `to` began at `start`.
simd fn gather(
  bytes: [u8],
  format: any Format,
  index: [u8],
  edit to: [u8],
  start: Size,
  edit marker: Marker,
  edit marks: [u8],
) {
  spec layout = format.layout()
  spec list = entries(index)
  spec size = list.sum(entry => record_from(bytes, layout, entry).size)
  proved require is_index_of(index, bytes, layout), 0 <= size <= to.size
  proved require marker.fits(marks), start + size <= marker.end
  claim is_whole(to[..size], layout), records_in(to[..size], layout) == indexed(list, bytes, layout)
  claim marker.has_set(marks, old marker, old marks, start, start + size - 1)
  claim every i in old marker.index..marker.index {
    is_boundary(to[..size], layout, offsets(marks)[i] - start)
  }

  var filled = 0
  for done in 0..index.size / entry_size {
    invariant 0 <= filled <= size,
      filled == list[..done].sum(entry => record_from(bytes, layout, entry).size)
    invariant is_whole(to[..filled], layout),
      records_in(to[..filled], layout) == indexed(list[..done], bytes, layout)
    invariant marker.has_set(marks, old marker, old marks, start, start + filled - 1)
    invariant every i in old marker.index..marker.index {
      is_boundary(to[..filled], layout, offsets(marks)[i] - start)
    }

    record = record_at(bytes, format, entry_at(index, done * entry_size))
    prove list == list[..done] + [list[done]] + list[done + 1..]
    prove filled + record.size() <= size
    marker.reach(edit marks, start + filled)
    spec was = to[..filled]
    copy_record(bytes[record.start..], edit to[filled..], record.size())
    filled += record.size()
    prove to[..filled] == was + record_from(bytes, layout, record.start),
      list[..done + 1] == list[..done] + [list[done]]
    proof packing.one_more(was, bytes, layout, record.start)
    proof packing.same_start(to[..filled], was, layout, was.size)
  }

  prove list[..list.size] == list
}
