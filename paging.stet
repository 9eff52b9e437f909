// Finds the records in a page, which is a buffer whose unused end is all one byte, the filler.

import ./framing { Malformed, is_first_problem, is_packed }
import ./layouts { Layout }
import ./packing { first_size, has_same_records, is_boundary, is_whole, record_end, records_in }
import ./walking { PlacedRecord, Walk }

part proofs/paging

// A sort would have put a record last that has no byte but the filler, and so have lost it.
pub data BlankGoesLast {}

BlankGoesLast is Shown {
  fn text(self) -> Text {
    "the record that goes last is all filler, so it would be lost"
  }
}

// Whether every byte is the filler.
pub spec fn is_blank(bytes: [u8], filler: u8) -> Bool {
  every byte in bytes { byte == filler }
}

pub spec fn has_blank_record(bytes: [u8], layout: Layout, filler: u8) -> Bool {
  any record in records_in(bytes, layout) { is_blank(record, filler) }
}

// Whether a record would start at `at`, and every byte from there on is filler.
pub spec fn is_unused_from(page: [u8], layout: Layout, filler: u8, at: Int) -> Bool {
  is_boundary(page, layout, at) and is_blank(page[at..], filler)
}

// The first such place. If damage comes before any, it's the page's size.
pub spec fn used_size(page: [u8], layout: Layout, filler: u8) -> Int {
  opaque

  claim 0 <= result <= page.size
  claim result == page.size or is_unused_from(page, layout, filler, result)

  range_list(0, page.size).find_where(at => is_unused_from(page, layout, filler, at)) else page.size
}

// `seen_end` is just past the last byte that was seen not to be filler. Records that start before
// it need no search, so a long run of blank ones is only searched once.
pub type PageWalk { pub readonly walk: Walk, pub readonly filler: u8, seen_end: Size }
  claim @seen_end <= @walk.buffer.size
  claim @seen_end == 0 or @walk.buffer[@seen_end - 1] != @filler
  claim @walk.offset <= used_size(@walk.buffer, @walk.layout, @filler)

pub inline fn start(page: [u8], layout: Layout, filler: u8) -> PageWalk {
  claim result.walk.buffer == page, result.walk.layout == layout, result.walk.offset == 0
  claim result.filler == filler

  PageWalk { walk: walking.start(page, layout), filler, seen_end: 0 }
}

pub PageWalk is Iterator {
  // Returns none at the filler, and otherwise does as a walk of the whole page would.
  inline fn next(edit self) -> PlacedRecord? fails Malformed {
    spec page = old @walk.buffer
    spec layout = old @walk.layout
    spec start = old @walk.offset
    spec end = record_end(page, layout, start)
    spec used = used_size(page, layout, old @filler)
    claim @walk.buffer == page, @walk.layout == layout, @filler == old @filler
    claim succeeds == (start == used or start < end <= page.size)
    claim if fails problem {
      is_first_problem(problem, page, layout) and @walk.offset == start
    }

    claim if succeeds {
      if result is some(record) {
        start < end == @walk.offset and record.is_at(page, layout, start)
      } else {
        start == @walk.offset == used
      }
    }

    claim never panics
    claim never allocates
    claim terminates

    offset = @walk.offset
    proof none_earlier(page, layout, @filler, offset)
    if offset >= @seen_end {
      blank_size = try @walk.buffer[offset..].find_where(byte => byte != @filler)
      @seen_end = offset + blank_size + 1
    }

    @walk.next()
  }
}
