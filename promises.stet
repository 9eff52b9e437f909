// What the sorts promise. Only claims use this. In each, `was` is the buffer that a sort was given,
// and `now` is the one that it leaves.

import ./framing { Malformed, is_first_problem, is_packed }
import ./layouts { Layout }
import ./packing { has_same_records }
import ./paging { used_size }
import ./records { RecordParts }
import ./stability { has_same_ties, is_consistent, is_in_order }

// The buffer is damaged, this is its first problem, and no byte has moved.
pub spec fn is_refused(problem: Malformed, now: [u8], was: [u8], layout: Layout) -> Bool {
  not is_packed(was, layout, 0) and is_first_problem(problem, was, layout) and now == was
}

// The buffer had no damage, and has the same records byte for byte, in some order.
pub spec fn keeps_records(now: [u8], was: [u8], layout: Layout) -> Bool {
  is_packed(was, layout, 0) and has_same_records(now, was, layout)
}

// The records are in order, ties kept theirs, and `moved` is 0 just if they were in order already.
pub spec fn is_stable_sort<E>(
  now: [u8],
  was: [u8],
  moved: Int,
  layout: Layout,
  before: fn(RecordParts, RecordParts) -> Bool fails E,
) -> Bool {
  is_in_order(now, layout, before)
    and has_same_ties(now, was, layout, before)
    and (moved == 0) == is_in_order(was, layout, before)
}

// The same for a caller's comparison, unless that contradicts itself on these records.
pub spec fn obeys<E>(
  now: [u8],
  was: [u8],
  moved: Int,
  layout: Layout,
  before: fn(RecordParts, RecordParts) -> Bool fails E,
) -> Bool {
  not is_consistent(was, layout, before) or is_stable_sort(now, was, moved, layout, before)
}

// A page's filler begins where it did, and is unchanged.
pub spec fn keeps_filler(now: [u8], was: [u8], layout: Layout, filler: u8) -> Bool {
  end = used_size(was, layout, filler)
  used_size(now, layout, filler) == end and now[end..] == was[end..]
}
