part of large_merge

// Whether these two merges and some bytes between them have the records that `runs` had.
spec fn are_sides_of(
  low: Runs,
  high: Runs,
  now: [u8],
  runs: Runs,
  was: [u8],
  layout: Layout,
) -> Bool {
  low.are_in(now, layout)
    and high.are_in(now, layout)
    and low.start == runs.start
    and low.end < high.start
    and high.end == runs.end
    and is_rearranged(now, was, layout, runs.start, runs.end)
}

// Rotating a pivot past the other run's records, as far as its cut there, leaves a merge on each
// side of it.
proof fn pivot_placed(
  now: [u8],
  was: [u8],
  runs: Runs,
  at: Int,
  low: Runs,
  high: Runs,
  layout: Layout,
) {
  spec (pivot, next) = (record_from(was, layout, at), record_end(was, layout, at))
  spec (start, middle, end) = (runs.start, runs.middle, runs.end)
  spec (left, right) = (low.middle, high.middle)

  require runs.are_in(was, layout), start <= at < end, is_boundary(was, layout, at)
  require low.start == start <= left <= middle <= right <= end == high.end
  require is_boundary(was, layout, left), is_boundary(was, layout, right)
  require now == exchanged(was, left, middle, right), high.start == low.end + (next - at)
  require if at < middle {
    left == at and low.end == at + (right - middle)
  } else {
    right == next and low.end == at - (middle - left)
  }

  claim are_sides_of(low, high, now, runs, was, layout)
  claim every order: Order {
    if runs.are_sorted(order, was, layout) { order.rank(pivot) >= 0 }
  }

  claim every order: Order {
    if at < middle
        and runs.are_sorted(order, was, layout)
        and is_cut_below(order, was, layout, middle, right, end, order.rank(pivot)) {
      runs.are_divided(order, now, was, low, high, layout)
    }
  }

  claim every order: Order {
    if at >= middle
        and runs.are_sorted(order, was, layout)
        and is_cut_below(order, was, layout, start, left, middle, order.rank(pivot) + 1) {
      runs.are_divided(order, now, was, low, high, layout)
    }
  } by {
    ordering.around(order, was, layout, middle, at, end)
    merge_divided(now, was, runs, left, right, 0, layout)
    packing.same_record(was, at, now, low.end, layout)
    last_is_placed(order, now, was, runs, low, high, layout)
  }

  packing.rotation_keeps_records(now, was, layout, left, middle, right)
  if at < middle {
    ordering.record_in_run(was, layout, start, at, middle)
    merge_divided(now, was, runs, left, right, next - at, layout)
  } else {
    ordering.record_in_run(was, layout, middle, at, end)
  }
}

// The low merge can leave out its last record, if none of its left run is higher.
proof fn last_is_placed(
  order: Order,
  now: [u8],
  was: [u8],
  runs: Runs,
  low: Runs,
  high: Runs,
  layout: Layout,
) {
  spec with_last = Runs { ..low, end: high.start }

  require runs.are_divided(order, now, was, with_last, high, layout)
  require low.are_in(now, layout), low.end < high.start == record_end(now, layout, low.end)
  require order.highest(between(now, layout, low.start, low.middle))
    <= order.rank(record_from(now, layout, low.end))

  claim runs.are_divided(order, now, was, low, high, layout)

  ordering.around(order, now, layout, low.middle, low.end, high.start)
  ordering.split(order, now, layout, low.middle, low.end, high.start)
  ordering.split(order, now, layout, low.start, low.middle, low.end)
  ordering.split(order, now, layout, low.start, low.end, high.start)
}
