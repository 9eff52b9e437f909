// Claims that need a caller. `sort_by` is proved for the types of key that it's given here.

import ./counting { add_moves }
import ./framing { is_first_problem, is_packed }
import ./layouts { plain }
import ./packing { header_of, is_boundary, payload_of, records_in, trailer_of }
import ./paging { used_size }
import ./recordsort { BlankGoesLast, Layout, Malformed, PlacedRecord, Prefix, RecordParts }
import ./stability { has_lower_key, is_consistent, is_in_order }

// Whatever a comparison answers, the sort doesn't panic unless that does.
pub fn sort_with_any<E>(
  edit buffer: [u8],
  prefix: Prefix,
  edit scratch: [u8],
  before: fn([u8], [u8]) -> Bool fails E,
) -> Int fails Malformed | E {
  claim never panics except [add_moves, "deep recursion"]

  recordsort.sort_with(edit buffer, prefix, edit scratch, before)
}

// The key is unknown, and may fail.
pub fn sort_by_int<E>(
  edit buffer: [u8],
  prefix: Prefix,
  edit scratch: [u8],
  key: fn([u8]) -> Int fails E,
) -> Int fails Malformed | E {
  recordsort.sort_by(edit buffer, prefix, edit scratch, key)
}

// The same two, with any layout.
pub fn sort_framed_with_any<E>(
  edit buffer: [u8],
  layout: Layout,
  edit scratch: [u8],
  before: fn(RecordParts, RecordParts) -> Bool fails E,
) -> Int fails Malformed | E {
  claim never panics except [add_moves, "deep recursion"]

  recordsort.sort_framed_with(edit buffer, layout, edit scratch, before)
}

pub fn sort_framed_by_int<E>(
  edit buffer: [u8],
  layout: Layout,
  edit scratch: [u8],
  key: fn(RecordParts) -> Int fails E,
) -> Int fails Malformed | E {
  recordsort.sort_framed_by(edit buffer, layout, edit scratch, key)
}

// The same two, with any filler too.
pub fn sort_page_with_any<E>(
  edit page: [u8],
  layout: Layout,
  filler: u8,
  edit scratch: [u8],
  before: fn(RecordParts, RecordParts) -> Bool fails E,
) -> Int fails Malformed | BlankGoesLast | E {
  claim never panics except [add_moves, "deep recursion"]

  recordsort.sort_page_with(edit page, layout, filler, edit scratch, before)
}

pub fn sort_page_by_int<E>(
  edit page: [u8],
  layout: Layout,
  filler: u8,
  edit scratch: [u8],
  key: fn(RecordParts) -> Int fails E,
) -> Int fails Malformed | BlankGoesLast | E {
  recordsort.sort_page_by(edit page, layout, filler, edit scratch, key)
}

// A float that may be anything, including a NaN.
fn reading(payload: [u8]) -> F64 { F64.from_bits(payload.le64(0) else 0) }

spec fn is_lower_reading(a: RecordParts, b: RecordParts) -> Bool {
  reading(a.payload) < reading(b.payload)
    or (reading(b.payload).is_nan() and not reading(a.payload).is_nan())
}

// No number comes after a higher one or a NaN, whatever the readings are.
pub fn sort_readings(edit buffer: [u8], edit scratch: [u8]) -> Int fails Malformed {
  claim if succeeds { is_in_order(buffer, plain(:byte), is_lower_reading) }

  proof readings_have_an_order(buffer)
  recordsort.sort_by(edit buffer, :byte, edit scratch, reading)
}

proof fn readings_have_an_order(bytes: [u8]) {
  require bytes.size <= Size.max_items()
  claim is_consistent(bytes, plain(:byte), (a, b) => has_lower_key(a.payload, b.payload, reading))
  claim if is_in_order(
    bytes,
    plain(:byte),
    (a, b) => has_lower_key(a.payload, b.payload, reading),
  ) {
    is_in_order(bytes, plain(:byte), is_lower_reading)
  }
}

// A whole walk gives the records that the sorts' claims are about, even if damage follows them. It
// fails on just the buffers that the sorts refuse.
pub fn walk_to_the_end(buffer: [u8], layout: Layout) -> (List<PlacedRecord>, Malformed?) {
  claim are_placed(result.0, records_in(buffer, layout), layout)
  claim (result.1 is none) == is_packed(buffer, layout, 0)
  claim if result.1 is some(problem) { is_first_problem(problem, buffer, layout) }
  claim terminates

  var walk = recordsort.walk_framed(buffer, layout), seen = List<PlacedRecord>()
  proof packing.packed_is_whole(buffer, layout, 0)
  loop {
    // What has been seen is the records before the walk's offset.
    invariant are_placed(seen, records_in(buffer[..walk.offset], layout), layout)
    decreases buffer.size - walk.offset

    spec at = walk.offset
    proof packing.read_up_to(buffer, layout, at)
    next = walk.next() catch problem { return (seen, problem) }
    record = next else return (seen, none)
    proof one_more_placed(
      seen,
      record,
      records_in(buffer[..at], layout),
      packing.record_from(buffer, layout, at),
      layout,
    )
    seen.push(record)
  }
}

// The same for a page, whose records are those in front of the filler.
pub fn walk_to_the_filler(
  page: [u8],
  layout: Layout,
  filler: u8,
) -> (List<PlacedRecord>, Malformed?) {
  spec used = page[..used_size(page, layout, filler)]

  claim are_placed(result.0, records_in(used, layout), layout)
  claim (result.1 is none) == is_packed(used, layout, 0)
  claim if result.1 is some(problem) { is_first_problem(problem, page, layout) }
  claim terminates

  var records = recordsort.walk_page(page, layout, filler), seen = List<PlacedRecord>()
  proof paging.used_part_is_whole(page, layout, filler)
  loop {
    // What has been seen is the records before the walk's offset.
    invariant are_placed(seen, records_in(page[..records.walk.offset], layout), layout)
    decreases page.size - records.walk.offset

    spec at = records.walk.offset
    proof packing.read_up_to(page, layout, at)
    next = records.next() catch problem { return (seen, problem) }
    record = next else return (seen, none)
    seen.push(record)
  }
}

// Whether these have the parts of those records, and the offsets that they'd have end to end.
spec fn are_placed(seen: [PlacedRecord], records: [[u8]], layout: Layout) -> Bool {
  seen.size == records.size and every i in 0..seen.size {
    seen[i].offset == records[..i].sum(record => record.size)
      and seen[i].header == header_of(records[i], layout)
      and seen[i].payload == payload_of(records[i], layout)
      and seen[i].trailer == trailer_of(records[i], layout)
  }
}

proof fn one_more_placed(
  seen: [PlacedRecord],
  next: PlacedRecord,
  records: [[u8]],
  last: [u8],
  layout: Layout,
) {
  require are_placed(seen, records, layout), next.offset == records.sum(record => record.size)
  require next.header == header_of(last, layout),
    next.payload == payload_of(last, layout),
    next.trailer == trailer_of(last, layout)
  claim are_placed(seen + [next], records + [last], layout)
}

// A buffer has only one first problem, so the walk and the sorts report the same one.
pub proof fn first_problem_is_unique(a: Malformed, b: Malformed, buffer: [u8], layout: Layout) {
  require is_first_problem(a, buffer, layout), is_first_problem(b, buffer, layout)
  claim a == b

  (x, y) = (offset_of(a), offset_of(b))
  if x < y { packing.next_boundary(buffer, layout, x, y) }
  if y < x { packing.next_boundary(buffer, layout, y, x) }
}

spec fn offset_of(problem: Malformed) -> Int {
  match problem {
    :bad_prefix(at) | :overrun(at) => at
  }
}

// The records of a buffer that has no damage are all of it, end to end.
pub proof fn records_are_the_buffer(buffer: [u8], layout: Layout) {
  require is_packed(buffer, layout, 0)
  claim records_in(buffer, layout).flat_map(record => record) == buffer

  packing.packed_is_whole(buffer, layout, 0)
  packing.end_to_end(buffer, layout)
}
