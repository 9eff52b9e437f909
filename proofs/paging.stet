part of paging

// No unused place comes before the first.
proof fn none_earlier(page: [u8], layout: Layout, filler: u8, at: Int) {
  claim if is_unused_from(page, layout, filler, at) { used_size(page, layout, filler) <= at }
}

// The used part is whole records, unless it's all of a damaged page.
pub proof fn used_part_is_whole(page: [u8], layout: Layout, filler: u8) {
  spec end = used_size(page, layout, filler)

  claim is_packed(page[..end], layout, 0) == is_boundary(page, layout, end)
  claim is_whole(page[..end], layout) == is_boundary(page, layout, end)
  claim if is_whole(page, layout) { is_boundary(page, layout, end) }

  packing.packed_is_whole(page[..end], layout, 0)
}

// Cutting off some of the filler doesn't change where it begins.
proof fn filler_is_ignored(page: [u8], layout: Layout, filler: u8, end: Int) {
  require is_unused_from(page, layout, filler, end)
  claim used_size(page[..end], layout, filler) == used_size(page, layout, filler)

  none_earlier(page, layout, filler, used_size(page[..end], layout, filler))
  none_earlier(page[..end], layout, filler, used_size(page, layout, filler))
}

proof fn blank_by_records(bytes: [u8], layout: Layout, filler: u8) {
  require is_whole(bytes, layout)
  decreases bytes.size
  claim is_blank(bytes, filler)
    == every record in records_in(bytes, layout) { is_blank(record, filler) }

  if bytes.size > 0 {
    size = first_size(bytes, layout)
    blank_by_records(bytes[size..], layout, filler)
  }
}

// Whether some or all of the records are blank doesn't depend on their order.
proof fn same_blanks(now: [u8], was: [u8], layout: Layout, filler: u8) {
  require has_same_records(now, was, layout)
  claim has_blank_record(now, layout, filler) == has_blank_record(was, layout, filler)
  claim is_blank(now, filler) == is_blank(was, filler)

  blank_by_records(now, layout, filler)
}

// Once the last blank records are at the front, no record looks like filler, unless they all do.
proof fn blanks_go_first(now: [u8], was: [u8], layout: Layout, filler: u8) {
  spec end = used_size(was, layout, filler)

  require is_whole(was, layout), end < was.size, now == was[end..] + was[..end]

  claim has_same_records(now, was, layout), has_blank_record(was, layout, filler)
  claim is_blank(was, filler) or used_size(now, layout, filler) == now.size

  packing.rotation_keeps_records(now, was, layout, 0, end, was.size)
  packing.three_parts(was, layout, end, end)
  (at, shift) = (used_size(now, layout, filler), was.size - end)

  // Any filler among the records that moved back would have been filler before they moved.
  if shift <= at < now.size {
    packing.moved_boundaries(was, now, layout, 0, shift, end)
    prove was[at - shift..] == now[at..] + was[end..]
    none_earlier(was, layout, filler, at - shift)
  }
}

// If the records were only reordered, and the last isn't blank, the filler begins where it did.
proof fn filler_stays(now: [u8], was: [u8], layout: Layout, filler: u8) {
  spec end = used_size(was, layout, filler)

  require now.size == was.size,
    now[end..] == was[end..],
    has_same_records(now[..end], was[..end], layout)
  require is_blank(was[..end], filler) or used_size(now[..end], layout, filler) == end

  claim used_size(now, layout, filler) == end

  filler_is_ignored(now, layout, filler, end)
  none_earlier(was, layout, filler, 0)
}
