// A page is a buffer whose unused end is all one byte, the filler. This finds its records, and
// keeps a sort from losing any to the filler.

import ./framing { Malformed, is_first_problem, is_packed }
import ./layouts { Layout }
import ./packing { first_size, has_same_records, is_boundary, is_whole, record_end, records_in }
import ./walking { PlacedRecord, Walk }

part proofs/paging

// A sort would have put a record last that has no byte but the filler, and so have lost it.
pub data BlankGoesLast {}

BlankGoesLast is Shown {
  fn text(self) -> Text {
    "the record that goes last is all filler, so it would be lost"
  }
}

// Whether every byte is the filler.
pub spec fn is_blank(bytes: [u8], filler: u8) -> Bool {
  every byte in bytes { byte == filler }
}

pub spec fn has_blank_record(bytes: [u8], layout: Layout, filler: u8) -> Bool {
  any record in records_in(bytes, layout) { is_blank(record, filler) }
}

// Whether a record would start at `at`, and every byte from there on is filler.
pub spec fn is_unused_from(page: [u8], layout: Layout, filler: u8, at: Int) -> Bool {
  is_boundary(page, layout, at) and is_blank(page[at..], filler)
}

// The first such place. If damage comes before any, it's the page's size.
pub spec fn used_size(page: [u8], layout: Layout, filler: u8) -> Int {
  opaque

  claim 0 <= result <= page.size
  claim result == page.size or is_unused_from(page, layout, filler, result)

  range_list(0, page.size).find_where(at => is_unused_from(page, layout, filler, at)) else page.size
}

// `seen_end` is just past the last byte that was seen not to be filler. Records that start before
// it need no search, so a long run of blank ones is only searched once.
pub type PageWalk { pub readonly walk: Walk, pub readonly filler: u8, seen_end: Size }
  claim @seen_end <= @walk.buffer.size
  claim @seen_end == 0 or @walk.buffer[@seen_end - 1] != @filler
  claim @walk.offset <= used_size(@walk.buffer, @walk.layout, @filler)

pub inline fn start(page: [u8], layout: Layout, filler: u8) -> PageWalk {
  claim result.walk.buffer == page, result.walk.layout == layout, result.walk.offset == 0
  claim result.filler == filler

  PageWalk { walk: walking.start(page, layout), filler, seen_end: 0 }
}

pub PageWalk is Iterator {
  // Returns none at the filler, and otherwise does as a walk of the whole page would.
  inline fn next(edit self) -> PlacedRecord? fails Malformed {
    spec page = old @walk.buffer
    spec layout = old @walk.layout
    spec start = old @walk.offset
    spec end = record_end(page, layout, start)
    spec used = used_size(page, layout, old @filler)
    claim @walk.buffer == page, @walk.layout == layout, @filler == old @filler
    claim succeeds == (start == used or start < end <= page.size)
    claim if fails problem {
      is_first_problem(problem, page, layout) and @walk.offset == start
    }

    claim if succeeds {
      if result is some(record) {
        start < end == @walk.offset and record.is_at(page, layout, start)
      } else {
        start == @walk.offset == used
      }
    }

    claim never panics
    claim never allocates
    claim terminates

    offset = @walk.offset
    proof none_earlier(page, layout, @filler, offset)
    if offset >= @seen_end {
      blank_size = try @walk.buffer[offset..].find_where(byte => byte != @filler)
      @seen_end = offset + blank_size + 1
    }

    @walk.next()
  }
}

// Returns where the filler begins, by walking through the records in front of it.
pub fn find_filler(page: [u8], layout: Layout, filler: u8) -> Size fails Malformed {
  spec end = used_size(page, layout, filler)

  claim fails == (not is_packed(page[..end], layout, 0))
  claim if fails problem {
    is_first_problem(problem, page, layout) and page[..end] == page
  }

  claim if succeeds { result == end }

  proof used_part_is_whole(page, layout, filler)
  var records = start(page, layout, filler)
  while records.next() is not none { decreases page.size - records.walk.offset }

  records.walk.offset
}

// Runs `sort` on the records in front of the filler, and returns its count. However that ends, the
// filler begins where it did. The sorts that call this have the claims.
pub inline fn sort_used_part<E>(
  edit page: [u8],
  layout: Layout,
  filler: u8,
  sort: fn(edit [u8]) -> Int fails Malformed | E,
) -> Int fails Malformed | BlankGoesLast | E {
  spec was = page
  size = find_filler(page, layout, filler)
  moved = sort(edit page[..size]) catch problem {
    // A sort that stops partway may have left any record last.
    _ = rescue_blanks(edit page, size, proof_only(was), layout, filler)
    fail problem
  }

  if rescue_blanks(edit page, size, proof_only(was), layout, filler) { fail BlankGoesLast {} }
  moved
}

// Whether the records in front of the filler, which was at `size`, have only changed places.
spec fn is_reordered(now: [u8], was: [u8], size: Int, layout: Layout, filler: u8) -> Bool {
  size == used_size(was, layout, filler)
    and now.size == was.size
    and has_same_records(now[..size], was[..size], layout)
    and now[size..] == was[size..]
}

// Once a sort has reordered the page's first `size` bytes, this moves any blank records that it
// left last to the front, where they can't be taken for filler. Returns whether there were any.
fn rescue_blanks(
  edit page: [u8],
  size: Size,
  was: ProofOnly<List<u8>>,
  layout: Layout,
  filler: u8,
) -> Bool fails Malformed {
  require size <= page.size
  claim if is_reordered(old page, was, size, layout, filler) {
    succeeds
      and is_reordered(page, was, size, layout, filler)
      and used_size(page, layout, filler) == size
      and if result { has_blank_record(was[..size], layout, filler) } else { page == old page }
  }

  had_blank_last = rotate_blanks(edit page[..size], layout, filler)
  proof if is_reordered(old page, was, size, layout, filler) {
    same_blanks((old page)[..size], was[..size], layout, filler)
    filler_stays(page, was, layout, filler)
  }

  had_blank_last
}

// The same, for those bytes by themselves.
fn rotate_blanks(edit used: [u8], layout: Layout, filler: u8) -> Bool fails Malformed {
  claim if is_whole(old used, layout) {
    succeeds
      and has_same_records(used, old used, layout)
      and (is_blank(old used, filler) or used_size(used, layout, filler) == used.size)
      and if result { has_blank_record(old used, layout, filler) } else { used == old used }
  }

  if used.last() != filler { return false }
  proof used_part_is_whole(used, layout, filler)
  blanks_start = find_filler(used, layout, filler)
  if blanks_start == used.size { return false }
  used.rotate_left(blanks_start)
  proof if is_whole(old used, layout) { blanks_go_first(used, old used, layout, filler) }
  true
}
