// Sorts length-prefixed records inside their own packed buffer, without using the heap.
//
// A record is a length and then that many bytes, its payload. With a Layout, it may also have other
// bytes around the length, a trailer and padding, which all travel with it.
//
// Every sort here is stable, and takes a scratch area of any size, whose contents it overwrites. It
// returns how many bytes of records it copied, counting each time that it copied them. If the
// buffer isn't whole records from end to end, it fails with Malformed before anything moves.
//
// A page is a buffer whose unused end is all one byte, the filler, which its sorts leave alone.
//
// The nine sorts make the same claims, in the words of promises.stet, with these differences:
// - The three by whole payloads claim `is_stable_sort` outright, and never to panic or allocate.
// - The six by a key or a comparison claim `obeys` instead. No other claim calls that function, so
//   the rest hold even if it has effects.
// - The three for pages also keep the filler, and may fail with BlankGoesLast.

pub module

import ./byte_order { is_payload_less }
import ./counting { add_moves, changed_count }
import ./framing { is_first_problem, is_packed }
import ./layouts { plain }
import ./paging { has_blank_record, sort_used_part, used_size }
import ./promises { is_refused, is_stable_sort, keeps_filler, keeps_records, obeys }
import ./records
import ./sorting
import ./stability { by_payloads, has_lower_key, has_lower_payload }
import ./walking

pub type Prefix = layouts.Prefix
pub type Layout = layouts.Layout
pub type Origin = layouts.Origin
pub type Alignment = layouts.Alignment
pub type BadLayout = layouts.BadLayout
pub type Malformed = framing.Malformed
pub type BlankGoesLast = paging.BlankGoesLast
pub type RecordParts = records.RecordParts
pub type Walk = walking.Walk
pub type PageWalk = paging.PageWalk
pub type PlacedRecord = walking.PlacedRecord

// Sorts by whole payloads, a byte at a time. A payload goes before any longer one that it begins.
pub inline fn sort(edit buffer: [u8], prefix: Prefix, edit scratch: [u8]) -> Int fails Malformed {
  spec layout = plain(prefix)

  claim if fails Malformed(problem) { is_refused(problem, buffer, old buffer, layout) }
  claim (fails Malformed) or keeps_records(buffer, old buffer, layout)
  claim if succeeds {
    is_stable_sort(buffer, old buffer, result, layout, has_lower_payload)
  }

  claim if succeeds { changed_count(buffer, old buffer) <= result }
  claim terminates
  claim never panics except [add_moves, "deep recursion"]
  claim never allocates

  proof stability.answers_are_allowed(buffer, layout, has_lower_payload)
  moved = sorting.sort_records(edit buffer, prefix, edit scratch, is_payload_less)
  proof stability.sorted_by_ranks(buffer, old buffer, layout, has_lower_payload)
  moved
}

// Sorts by a key, which is worked out from the payload for each comparison. A key that is or
// contains a NaN goes last, as in a list's `sort_by`.
pub inline fn sort_by<K: Ordered + Copy, E>(
  edit buffer: [u8],
  prefix: Prefix,
  edit scratch: [u8],
  key: fn([u8]) -> K fails E,
) -> Int fails Malformed | E {
  spec layout = plain(prefix)

  claim if fails Malformed(problem) { is_refused(problem, buffer, old buffer, layout) }
  claim (fails Malformed) or keeps_records(buffer, old buffer, layout)
  claim if succeeds {
    obeys(buffer, old buffer, result, layout, (a, b) => has_lower_key(a.payload, b.payload, key))
  }

  claim if succeeds { changed_count(buffer, old buffer) <= result }
  claim terminates

  sort_with(edit buffer, prefix, edit scratch, (a, b) => is_key_before(key(a), key(b)))
}

// Sorts by a function that says whether one payload goes strictly before another. If that fails or
// contradicts itself, the buffer still has all of its records, in no particular order.
pub inline fn sort_with<E>(
  edit buffer: [u8],
  prefix: Prefix,
  edit scratch: [u8],
  before: fn([u8], [u8]) -> Bool fails E,
) -> Int fails Malformed | E {
  spec layout = plain(prefix)

  claim if fails Malformed(problem) { is_refused(problem, buffer, old buffer, layout) }
  claim (fails Malformed) or keeps_records(buffer, old buffer, layout)
  claim if succeeds {
    obeys(buffer, old buffer, result, layout, (a, b) => by_payloads(a, b, before))
  }

  claim if succeeds { changed_count(buffer, old buffer) <= result }
  claim terminates

  proof stability.answers_are_allowed(buffer, layout, (a, b) => by_payloads(a, b, before))
  moved = sorting.sort_records(
    edit buffer,
    prefix,
    edit scratch,
    (a, b) => before(a.payload(), b.payload()),
  )
  proof stability.sorted_by_ranks(buffer, old buffer, layout, (a, b) => by_payloads(a, b, before))
  moved
}

// Like `sort`, for records that have a layout. It looks at payloads alone, so headers don't break
// ties.
pub fn sort_framed(edit buffer: [u8], layout: Layout, edit scratch: [u8]) -> Int fails Malformed {
  claim if fails Malformed(problem) { is_refused(problem, buffer, old buffer, layout) }
  claim (fails Malformed) or keeps_records(buffer, old buffer, layout)
  claim if succeeds {
    is_stable_sort(buffer, old buffer, result, layout, has_lower_payload)
  }

  claim if succeeds { changed_count(buffer, old buffer) <= result }
  claim terminates
  claim never panics except [add_moves, "deep recursion"]
  claim never allocates

  proof stability.answers_are_allowed(buffer, layout, has_lower_payload)
  moved = sorting.sort_in_format(edit buffer, layout, edit scratch, is_payload_less)
  proof stability.sorted_by_ranks(buffer, old buffer, layout, has_lower_payload)
  moved
}

// Like `sort_by`, with a key that's worked out from a record's header, payload and trailer.
pub fn sort_framed_by<K: Ordered + Copy, E>(
  edit buffer: [u8],
  layout: Layout,
  edit scratch: [u8],
  key: fn(RecordParts) -> K fails E,
) -> Int fails Malformed | E {
  claim if fails Malformed(problem) { is_refused(problem, buffer, old buffer, layout) }
  claim (fails Malformed) or keeps_records(buffer, old buffer, layout)
  claim if succeeds {
    obeys(buffer, old buffer, result, layout, (a, b) => has_lower_key(a, b, key))
  }

  claim if succeeds { changed_count(buffer, old buffer) <= result }
  claim terminates

  sort_framed_with(edit buffer, layout, edit scratch, (a, b) => is_key_before(key(a), key(b)))
}

// Like `sort_with`, with a function that's given each record's header, payload and trailer.
pub fn sort_framed_with<E>(
  edit buffer: [u8],
  layout: Layout,
  edit scratch: [u8],
  before: fn(RecordParts, RecordParts) -> Bool fails E,
) -> Int fails Malformed | E {
  claim if fails Malformed(problem) { is_refused(problem, buffer, old buffer, layout) }
  claim (fails Malformed) or keeps_records(buffer, old buffer, layout)
  claim if succeeds { obeys(buffer, old buffer, result, layout, before) }
  claim if succeeds { changed_count(buffer, old buffer) <= result }
  claim terminates

  proof stability.answers_are_allowed(buffer, layout, before)
  moved = sorting.sort_in_format(
    edit buffer,
    layout,
    edit scratch,
    (a, b) => before(a.parts(), b.parts()),
  )
  proof stability.sorted_by_ranks(buffer, old buffer, layout, before)
  moved
}

// Like `sort_framed`, for the records in front of a page's filler. A record is blank if all of its
// bytes are `filler`. If one goes last, it would become part of the filler, so the sort fails with
// BlankGoesLast. The page then has all of its records, in no particular order.
pub fn sort_page(edit page: [u8], layout: Layout, filler: u8, edit scratch: [u8]) -> Int
    fails Malformed | BlankGoesLast {
  spec end = used_size(old page, layout, filler)
  spec was = (old page)[..end]

  claim if fails Malformed(problem) { is_refused(problem, page[..end], was, layout) }
  claim (fails Malformed) or keeps_records(page[..end], was, layout)
  claim keeps_filler(page, old page, layout, filler)
  claim if fails BlankGoesLast(_) { has_blank_record(was, layout, filler) }
  claim if succeeds {
    is_stable_sort(page[..end], was, result, layout, has_lower_payload)
  }

  claim if succeeds { changed_count(page[..end], was) <= result }
  claim terminates
  claim never panics except [add_moves, "deep recursion"]
  claim never allocates

  sort_used_part(edit page, layout, filler, (edit used) => {
    sort_framed(edit used, layout, edit scratch)
  })
}

// Like `sort_page`, with a key as for `sort_framed_by`.
pub fn sort_page_by<K: Ordered + Copy, E>(
  edit page: [u8],
  layout: Layout,
  filler: u8,
  edit scratch: [u8],
  key: fn(RecordParts) -> K fails E,
) -> Int fails Malformed | BlankGoesLast | E {
  spec end = used_size(old page, layout, filler)
  spec was = (old page)[..end]

  claim if fails Malformed(problem) { is_refused(problem, page[..end], was, layout) }
  claim (fails Malformed) or keeps_records(page[..end], was, layout)
  claim keeps_filler(page, old page, layout, filler)
  claim if fails BlankGoesLast(_) { has_blank_record(was, layout, filler) }
  claim if succeeds {
    obeys(page[..end], was, result, layout, (a, b) => has_lower_key(a, b, key))
  }

  claim if succeeds { changed_count(page[..end], was) <= result }
  claim terminates

  sort_page_with(edit page, layout, filler, edit scratch, (a, b) => is_key_before(key(a), key(b)))
}

// Like `sort_page`, with a comparison as for `sort_framed_with`.
pub fn sort_page_with<E>(
  edit page: [u8],
  layout: Layout,
  filler: u8,
  edit scratch: [u8],
  before: fn(RecordParts, RecordParts) -> Bool fails E,
) -> Int fails Malformed | BlankGoesLast | E {
  spec end = used_size(old page, layout, filler)
  spec was = (old page)[..end]

  claim if fails Malformed(problem) { is_refused(problem, page[..end], was, layout) }
  claim (fails Malformed) or keeps_records(page[..end], was, layout)
  claim keeps_filler(page, old page, layout, filler)
  claim if fails BlankGoesLast(_) { has_blank_record(was, layout, filler) }
  claim if succeeds { obeys(page[..end], was, result, layout, before) }
  claim if succeeds { changed_count(page[..end], was) <= result }
  claim terminates

  sort_used_part(edit page, layout, filler, (edit used) => {
    sort_framed_with(edit used, layout, edit scratch, before)
  })
}

// Goes through the records in order, as in `for record in walk(buffer, :byte)`. In a damaged
// buffer, it gives the whole records before the damage, and then fails as a sort would.
pub inline fn walk(buffer: [u8], prefix: Prefix) -> Walk {
  claim result.buffer == buffer, result.layout == plain(prefix), result.offset == 0

  walking.start(buffer, plain(prefix))
}

// The same, for records that have a layout.
pub inline fn walk_framed(buffer: [u8], layout: Layout) -> Walk {
  claim result.buffer == buffer, result.layout == layout, result.offset == 0

  walking.start(buffer, layout)
}

// The same, for a page whose unused end is all `filler`. The walk ends where that begins.
pub inline fn walk_page(page: [u8], layout: Layout, filler: u8) -> PageWalk {
  claim result.walk.buffer == page, result.walk.layout == layout, result.walk.offset == 0
  claim result.filler == filler

  paging.start(page, layout, filler)
}

// Returns where a page's filler begins, which is where to write the next record. That's the first
// place where a record would start and every byte from there on is `filler`, so it's the page's
// size if there's none left.
pub fn filler_start(page: [u8], layout: Layout, filler: u8) -> Size fails Malformed {
  claim fails == (not is_packed(page[..used_size(page, layout, filler)], layout, 0))
  claim if fails problem { is_first_problem(problem, page, layout) }
  claim if succeeds { result == used_size(page, layout, filler) }
  claim never panics
  claim never allocates
  claim terminates

  paging.find_filler(page, layout, filler)
}

// `<` alone would tie a NaN with every number, and leave the numbers around it out of order. Unlike
// `a == a`, std's test for a NaN costs nothing if the key's type has no floats.
inline fn is_key_before<K: Ordered + Copy>(take a: K, take b: K) -> Bool {
  claim result == if a == a and b == b { a < b } else { a == a }

  [b, a].find_min_by(key => key) == 1
}
