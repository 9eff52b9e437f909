// What the sorts promise. Only claims use this. In each, `was` is the buffer that a sort was given,
// and `now` is the one that it leaves.

import ./framing { Malformed, is_first_problem, is_packed }
import ./layouts { Layout }
import ./packing { has_same_records }

// The buffer is damaged, this is its first problem, and no byte has moved.
pub spec fn is_refused(problem: Malformed, now: [u8], was: [u8], layout: Layout) -> Bool {
  not is_packed(was, layout, 0) and is_first_problem(problem, was, layout) and now == was
}

// The buffer had no damage, and has the same records byte for byte, in some order.
pub spec fn keeps_records(now: [u8], was: [u8], layout: Layout) -> Bool {
  is_packed(was, layout, 0) and has_same_records(now, was, layout)
}
