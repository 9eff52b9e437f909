// The two runs that every merge works on. The lemmas about a merge's steps are in its part.

import ./layouts { Layout }
import ./ordering { between, is_cut_below, is_sorted_from }
import ./packing { exchanged, is_boundary, is_rearranged, is_whole, record_end, record_from }
import ./ranking { Order }

part proofs/runs

// Two sorted runs, at start..middle and middle..end.
pub data Runs { start: Size, middle: Size, end: Size }

pub inline fn Runs.size(self) -> Int { @end - @start }

// Whether the buffer is whole records, and each run begins and ends between two of them.
pub spec fn Runs.are_in(self, bytes: [u8], layout: Layout) -> Bool {
  is_whole(bytes, layout)
    and @start <= @middle <= @end
    and is_boundary(bytes, layout, @start)
    and is_boundary(bytes, layout, @middle)
    and is_boundary(bytes, layout, @end)
}

// Whether these runs are what's left of `was`, once the records before them have been merged.
pub spec fn Runs.remain_of(self, bytes: [u8], was: Runs, old_bytes: [u8], layout: Layout) -> Bool {
  @are_in(bytes, layout)
    and was.start <= @start < @end == was.end
    and was.middle <= @middle
    and is_rearranged(bytes, old_bytes, layout, was.start, @middle)
}

pub spec fn Runs.are_sorted(self, order: Order, bytes: [u8], layout: Layout) -> Bool {
  order.is_sorted(between(bytes, layout, @start, @middle))
    and order.is_sorted(between(bytes, layout, @middle, @end))
}
