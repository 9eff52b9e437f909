// Goes through a buffer's records in order, checking each as it comes to it.

import ./framing { Malformed, checked_extent, is_first_problem, prefetch_distance }
import ./layouts { Layout }
import ./packing { header_of, is_boundary, payload_of, record_end, record_from, trailer_of }

// A record that starts at `offset`. Its parts are slices of the buffer.
pub data PlacedRecord { offset: Size, header: [u8], payload: [u8], trailer: [u8] }

// Whether this has the offset and the parts of the record at `start`.
pub spec fn PlacedRecord.is_at(self, buffer: [u8], layout: Layout, start: Int) -> Bool {
  record = record_from(buffer, layout, start)
  @offset == start
    and @header == header_of(record, layout)
    and @payload == payload_of(record, layout)
    and @trailer == trailer_of(record, layout)
}

// `offset` is where the next record starts.
pub type Walk { pub readonly buffer: [u8], pub readonly layout: Layout, pub readonly offset: Size }
  claim is_boundary(@buffer, @layout, @offset)

pub inline fn start(buffer: [u8], layout: Layout) -> Walk {
  claim result.buffer == buffer, result.layout == layout, result.offset == 0

  Walk { buffer, layout, offset: 0 }
}

pub Walk is Iterator {
  // Returns the next record, or none at the end of the buffer. If the record is damaged, it fails
  // and stays where it is.
  inline fn next(edit self) -> PlacedRecord? fails Malformed {
    spec start = old @offset
    spec end = record_end(old @buffer, old @layout, start)
    claim @buffer == old @buffer, @layout == old @layout
    claim succeeds == (start == @buffer.size or start < end <= @buffer.size)
    claim if fails problem {
      is_first_problem(problem, @buffer, @layout) and @offset == start
    }

    claim if succeeds {
      if result is some(record) {
        start < end == @offset and record.is_at(@buffer, @layout, start)
      } else {
        start == @offset == @buffer.size
      }
    }

    claim never panics
    claim never allocates
    claim terminates

    offset = @offset
    if offset == @buffer.size { return none }
    @buffer.prefetch(offset + prefetch_distance)
    extent = checked_extent(@buffer, @layout, offset)
    proof packing.step(@buffer, @layout, offset)
    proof packing.parts_are_read(@buffer, @layout, offset)
    @offset = extent.end()
    payload_end = extent.body + extent.length
    PlacedRecord {
      offset,
      header: @buffer[offset..extent.body],
      payload: @buffer[extent.body..payload_end],
      trailer: @buffer[payload_end..payload_end + extent.trailer_size],
    }
  }
}
