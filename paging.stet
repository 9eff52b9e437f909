// A page is a buffer whose unused end is all one byte, the filler. This finds its records, and
// keeps a sort from losing any to the filler.

import ./framing { Malformed, is_first_problem, is_packed }
import ./layouts { Layout }
import ./packing { first_size, has_same_records, is_boundary, is_whole, record_end, records_in }
import ./walking { PlacedRecord, Walk }

part proofs/paging

// A sort would have put a record last that has no byte but the filler, and so have lost it.
pub data BlankGoesLast {}

BlankGoesLast is Shown {
  fn text(self) -> Text {
    "the record that goes last is all filler, so it would be lost"
  }
}

// Whether every byte is the filler.
pub spec fn is_blank(bytes: [u8], filler: u8) -> Bool {
  every byte in bytes { byte == filler }
}

pub spec fn has_blank_record(bytes: [u8], layout: Layout, filler: u8) -> Bool {
  any record in records_in(bytes, layout) { is_blank(record, filler) }
}

// Whether a record would start at `at`, and every byte from there on is filler.
pub spec fn is_unused_from(page: [u8], layout: Layout, filler: u8, at: Int) -> Bool {
  is_boundary(page, layout, at) and is_blank(page[at..], filler)
}

// The first such place. If damage comes before any, it's the page's size.
pub spec fn used_size(page: [u8], layout: Layout, filler: u8) -> Int {
  opaque

  claim 0 <= result <= page.size
  claim result == page.size or is_unused_from(page, layout, filler, result)

  range_list(0, page.size).find_where(at => is_unused_from(page, layout, filler, at)) else page.size
}

// `seen_end` is just past the last byte that was seen not to be filler. Records that start before
// it need no search, so a long run of blank ones is only searched once.
pub type PageWalk { pub readonly walk: Walk, pub readonly filler: u8, seen_end: Size }
  claim @seen_end <= @walk.buffer.size
  claim @seen_end == 0 or @walk.buffer[@seen_end - 1] != @filler
  claim @walk.offset <= used_size(@walk.buffer, @walk.layout, @filler)

pub inline fn start(page: [u8], layout: Layout, filler: u8) -> PageWalk {
  claim result.walk.buffer == page, result.walk.layout == layout, result.walk.offset == 0
  claim result.filler == filler

  PageWalk { walk: walking.start(page, layout), filler, seen_end: 0 }
}

pub PageWalk is Iterator {
  // Returns none at the filler, and otherwise does as a walk of the whole page would.
  inline fn next(edit self) -> PlacedRecord? fails Malformed {
    spec page = old @walk.buffer
    spec layout = old @walk.layout
    spec start = old @walk.offset
    spec end = record_end(page, layout, start)
    spec used = used_size(page, layout, old @filler)
    claim @walk.buffer == page, @walk.layout == layout, @filler == old @filler
    claim succeeds == (start == used or start < end <= page.size)
    claim if fails problem {
      is_first_problem(problem, page, layout) and @walk.offset == start
    }

    claim if succeeds {
      if result is some(record) {
        start < end == @walk.offset and record.is_at(page, layout, start)
      } else {
        start == @walk.offset == used
      }
    }

    claim never panics
    claim never allocates
    claim terminates

    offset = @walk.offset
    proof none_earlier(page, layout, @filler, offset)
    if offset >= @seen_end {
      blank_size = try @walk.buffer[offset..].find_where(byte => byte != @filler)
      @seen_end = offset + blank_size + 1
    }

    @walk.next()
  }
}

// Returns where the filler begins, by walking through the records in front of it.
pub fn find_filler(page: [u8], layout: Layout, filler: u8) -> Size fails Malformed {
  claim fails == (not is_packed(page[..used_size(page, layout, filler)], layout, 0))
  claim if fails problem { is_first_problem(problem, page, layout) }
  claim if succeeds { result == used_size(page, layout, filler) }

  proof used_part_is_whole(page, layout, filler)
  var records = start(page, layout, filler)
  while records.next() is not none { decreases page.size - records.walk.offset }

  records.walk.offset
}

// Runs `sort` on the records in front of the filler, and returns its count. However that ends, the
// filler begins where it did. The sorts that call this have the claims.
pub inline fn sort_used_part<E>(
  edit page: [u8],
  layout: Layout,
  filler: u8,
  sort: fn(edit [u8]) -> Int fails Malformed | E,
) -> Int fails Malformed | BlankGoesLast | E {
  spec was = page
  size = find_filler(page, layout, filler)
  moved = sort(edit page[..size]) catch problem {
    // A sort that stops partway may have left any record last.
    _ = rescue_blanks(edit page, size, proof_only(was), layout, filler)
    fail problem
  }

  if rescue_blanks(edit page, size, proof_only(was), layout, filler) { fail BlankGoesLast {} }
  moved
}

// The page is `was`, with the records in its first `size` bytes reordered. If the last of those are
// blank, this moves them to the front, where they can't be taken for filler, and returns true.
fn rescue_blanks(
  edit page: [u8],
  size: Size,
  was: ProofOnly<List<u8>>,
  layout: Layout,
  filler: u8,
) -> Bool {
  proved require size == used_size(was, layout, filler), page.size == was.size
  proved require has_same_records(page[..size], was[..size], layout), page[size..] == was[size..]
  claim has_same_records(page[..size], was[..size], layout), page[size..] == was[size..]
  claim used_size(page, layout, filler) == size
  claim if result { has_blank_record(was[..size], layout, filler) } else { page == old page }

  proof same_blanks(page[..size], was[..size], layout, filler)
  had_blank_last = rotate_blanks(edit page[..size], layout, filler)
  proof filler_stays(page, was, layout, filler)
  had_blank_last
}

// Moves any blank records at the end to the front, and returns whether there were any.
fn rotate_blanks(edit used: [u8], layout: Layout, filler: u8) -> Bool {
  proved require is_whole(used, layout)
  claim has_same_records(used, old used, layout)
  claim if result { has_blank_record(old used, layout, filler) } else { used == old used }
  claim is_blank(old used, filler) or used_size(used, layout, filler) == used.size

  if used.last() != filler { return false }
  proof used_part_is_whole(used, layout, filler)
  blanks_start = find_filler(used, layout, filler) catch _ { never }
  if blanks_start == used.size { return false }
  used.rotate_left(blanks_start)
  proof blanks_go_first(used, old used, layout, filler)
  true
}
