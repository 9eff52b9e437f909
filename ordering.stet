// The order of the records in a buffer, in terms of their ranks. Only claims and proofs use this.

import ./layouts { Layout }
import ./packing { is_boundary, is_whole, record_end, record_from, records_in }
import ./ranking { Order }

part proofs/ordering

// The records at start..end.
pub spec fn between(bytes: [u8], layout: Layout, start: Int, end: Int) -> [[u8]] {
  opaque

  claim if start == end { result.size == 0 }

  if 0 <= start <= end <= bytes.size { records_in(bytes[start..end], layout) } else { [] }
}

pub spec fn all_in(bytes: [u8], layout: Layout) -> [[u8]] { between(bytes, layout, 0, bytes.size) }

// Whether the records at start..end are those that were there, after a stable sort.
pub spec fn is_sorted_from(
  order: Order,
  now: [u8],
  was: [u8],
  layout: Layout,
  start: Int,
  end: Int,
) -> Bool {
  order.is_sort_of(between(now, layout, start, end), between(was, layout, start, end))
}

// Whether the ranks before `cut` are below `bound` and the others aren't, if start..end is sorted.
pub spec fn is_cut_below(
  order: Order,
  bytes: [u8],
  layout: Layout,
  start: Int,
  cut: Int,
  end: Int,
  bound: Int,
) -> Bool {
  not order.is_sorted(between(bytes, layout, start, end))
    or order.highest(between(bytes, layout, start, cut))
      < bound
      <= order.lowest(between(bytes, layout, cut, end))
}
