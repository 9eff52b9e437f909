part of runs

// Whether these are runs inside `runs`, whose records have been reordered without changing a tie.
spec fn Runs.are_inside(
  self,
  order: Order,
  now: [u8],
  runs: Runs,
  was: [u8],
  layout: Layout,
) -> Bool {
  @are_in(now, layout)
    and runs.are_in(was, layout)
    and runs.start <= @start
    and @end <= runs.end
    and now.size == was.size
    and is_boundary(now, layout, runs.start)
    and is_boundary(now, layout, runs.end)
    and now[..runs.start] == was[..runs.start]
    and now[runs.end..] == was[runs.end..]
    and order.keeps_ties(
      between(now, layout, runs.start, runs.end),
      between(was, layout, runs.start, runs.end),
    )
}

// Whether merging these is all that's left to do of merging `runs`.
pub spec fn Runs.are_left_of(
  self,
  order: Order,
  now: [u8],
  runs: Runs,
  was: [u8],
  layout: Layout,
) -> Bool {
  opaque

  claim if result { @are_sorted(order, now, layout) }

  (done, tail) = (between(now, layout, runs.start, @start), between(now, layout, @end, runs.end))
  rest = between(now, layout, @start, @end)
  @are_inside(order, now, runs, was, layout)
    and @are_sorted(order, now, layout)
    and order.is_sorted(done)
    and order.is_sorted(tail)
    and order.highest(done) <= min(order.lowest(rest), order.lowest(tail))
    and order.highest(rest) <= order.lowest(tail)
}

pub proof fn merge_begun(bytes: [u8], runs: Runs, layout: Layout) {
  require runs.are_in(bytes, layout)
  claim every order: Order {
    if runs.are_sorted(order, bytes, layout) { runs.are_left_of(order, bytes, runs, bytes, layout) }
  }
}

// There's nothing to merge once a run is empty.
pub proof fn merge_ended(now: [u8], rest: Runs, was: [u8], runs: Runs, layout: Layout) {
  require rest.start == rest.middle or rest.middle == rest.end
  claim every order: Order {
    if rest.are_left_of(order, now, runs, was, layout) {
      is_sorted_from(order, now, was, layout, runs.start, runs.end)
    }
  } by {
    ordering.split(order, now, layout, runs.start, rest.start, rest.end)
    ordering.split(order, now, layout, runs.start, rest.end, runs.end)
  }
}

pub proof fn merge_went_on(
  now: [u8],
  later: Runs,
  bytes: [u8],
  rest: Runs,
  was: [u8],
  runs: Runs,
  layout: Layout,
) {
  claim every order: Order {
    if rest.are_left_of(order, bytes, runs, was, layout)
        and later.are_left_of(order, now, rest, bytes, layout) {
      later.are_left_of(order, now, runs, was, layout)
    }
  } by {
    prove is_boundary(now, layout, runs.start), is_boundary(now, layout, runs.end)
    ordering.changed_inside(order, now, bytes, layout, runs.start, rest.start, rest.end, runs.end)
    ranking.ties_in_two_steps(
      order,
      between(now, layout, runs.start, runs.end),
      between(bytes, layout, runs.start, runs.end),
      between(was, layout, runs.start, runs.end),
    )
    ordering.split(order, now, layout, runs.start, rest.start, later.start)
    ordering.split(order, now, layout, later.end, rest.end, runs.end)
    ordering.split(order, now, layout, rest.start, later.start, later.end)
    ordering.split(order, now, layout, rest.start, later.end, rest.end)
  }
}

// Whether a stable merge has the records before `left` and `right` first, and then `placed` bytes
// of the left run.
pub spec fn Runs.are_cut_at(
  self,
  order: Order,
  bytes: [u8],
  layout: Layout,
  left: Int,
  right: Int,
  placed: Int,
) -> Bool {
  order.highest(between(bytes, layout, @start, left + placed))
      <= order.lowest(between(bytes, layout, right, @end))
    and order.highest(between(bytes, layout, @middle, right))
      < order.lowest(between(bytes, layout, left, @middle))
}

// Whether merging `low` and `high` is all that's left to do of merging these runs.
pub spec fn Runs.are_divided(
  self,
  order: Order,
  now: [u8],
  was: [u8],
  low: Runs,
  high: Runs,
  layout: Layout,
) -> Bool {
  opaque

  claim if result {
    low.are_sorted(order, now, layout) and high.are_sorted(order, now, layout)
  }

  (first, last) =
    (between(now, layout, low.start, low.end), between(now, layout, high.start, high.end))
  placed = between(now, layout, low.end, high.start)
  low.are_inside(order, now, self, was, layout)
    and high.are_in(now, layout)
    and low.start == @start
    and low.end <= high.start
    and high.end == @end
    and low.are_sorted(order, now, layout)
    and high.are_sorted(order, now, layout)
    and order.is_sorted(placed)
    and order.highest(first) <= min(order.lowest(placed), order.lowest(last))
    and order.highest(placed) <= order.lowest(last)
}

// Rotating the records between two cuts leaves two smaller merges.
pub proof fn merge_divided(
  now: [u8],
  was: [u8],
  runs: Runs,
  left: Int,
  right: Int,
  placed: Int,
  layout: Layout,
) {
  spec split = left + (right - runs.middle)
  spec low = Runs { start: runs.start, middle: left, end: split }
  spec high = Runs { start: split + placed, middle: right, end: runs.end }

  require runs.are_in(was, layout),
    runs.start <= left <= left + placed <= runs.middle <= right <= runs.end
  require is_boundary(was, layout, left),
    is_boundary(was, layout, left + placed),
    is_boundary(was, layout, right)
  require now == exchanged(was, left, runs.middle, right)

  claim low.are_in(now, layout), high.are_in(now, layout) by {
    packing.rotation_keeps_records(now, was, layout, left, runs.middle, right)
  }

  claim every order: Order {
    if runs.are_sorted(order, was, layout)
        and runs.are_cut_at(order, was, layout, left, right, placed) {
      runs.are_divided(order, now, was, low, high, layout)
    }
  } by {
    (start, middle, end) = (runs.start, runs.middle, runs.end)
    ordering.moved(now, was, layout, left, middle, right)  // The right run's low records.
    ordering.moved(now, was, layout, split, left, left + placed)

    // The left's high ones.
    ordering.moved(now, was, layout, split + placed, left + placed, middle)
    ordering.split(order, was, layout, left, middle, right)
    ordering.split(order, now, layout, left, split, right)
    ranking.ties_swapped(
      order,
      between(was, layout, left, middle),
      between(was, layout, middle, right),
    )
    ordering.changed_inside(order, now, was, layout, start, left, right, end)
    ordering.split(order, was, layout, start, left, middle)
    ordering.split(order, was, layout, start, left, left + placed)
    ordering.split(order, was, layout, left, left + placed, middle)
    ordering.split(order, was, layout, middle, right, end)
    ordering.split(order, now, layout, start, left, split)
    ordering.split(order, now, layout, split + placed, right, end)
  }
}

// Whether `part` is all that may have changed, and it's still between records.
spec fn Runs.hold_changes(self, now: [u8], was: [u8], layout: Layout) -> Bool {
  is_whole(now, layout)
    and now.size == was.size
    and @start <= @end
    and is_boundary(now, layout, @start)
    and is_boundary(now, layout, @end)
    and now[..@start] == was[..@start]
    and now[@end..] == was[@end..]
}

proof fn low_merged(
  now: [u8],
  cut: [u8],
  was: [u8],
  runs: Runs,
  low: Runs,
  high: Runs,
  layout: Layout,
) {
  require low.hold_changes(now, cut, layout)
  claim every order: Order {
    if runs.are_divided(order, cut, was, low, high, layout)
        and is_sorted_from(order, now, cut, layout, low.start, low.end) {
      high.are_left_of(order, now, runs, was, layout)
    }
  } by {
    packing.moved_boundaries(now, cut, layout, low.end, low.end, now.size - low.end)
    prove high.are_in(now, layout)
    ordering.changed_inside(order, now, cut, layout, low.start, low.start, low.end, high.end)
    ranking.ties_in_two_steps(
      order,
      between(now, layout, runs.start, runs.end),
      between(cut, layout, runs.start, runs.end),
      between(was, layout, runs.start, runs.end),
    )
    ordering.moved(now, cut, layout, low.end, low.end, high.start)
    ordering.moved(now, cut, layout, high.start, high.start, high.middle)
    ordering.moved(now, cut, layout, high.middle, high.middle, high.end)
    ordering.moved(now, cut, layout, high.start, high.start, high.end)
    ordering.split(order, now, layout, low.start, low.end, high.start)
  }
}

proof fn high_merged(
  now: [u8],
  cut: [u8],
  was: [u8],
  runs: Runs,
  low: Runs,
  high: Runs,
  layout: Layout,
) {
  require high.hold_changes(now, cut, layout)
  claim every order: Order {
    if runs.are_divided(order, cut, was, low, high, layout)
        and is_sorted_from(order, now, cut, layout, high.start, high.end) {
      low.are_left_of(order, now, runs, was, layout)
    }
  } by {
    packing.same_start(now, cut, layout, high.start)
    prove low.are_in(now, layout)
    ordering.changed_inside(order, now, cut, layout, low.start, high.start, high.end, high.end)
    ranking.ties_in_two_steps(
      order,
      between(now, layout, runs.start, runs.end),
      between(cut, layout, runs.start, runs.end),
      between(was, layout, runs.start, runs.end),
    )
    ordering.moved(now, cut, layout, low.end, low.end, high.start)
    ordering.moved(now, cut, layout, low.start, low.start, low.middle)
    ordering.moved(now, cut, layout, low.middle, low.middle, low.end)
    ordering.moved(now, cut, layout, low.start, low.start, low.end)
    ordering.split(order, now, layout, low.end, high.start, high.end)
  }
}

// Merging either side leaves the other.
pub proof fn one_side_merged(
  now: [u8],
  cut: [u8],
  was: [u8],
  runs: Runs,
  low: Runs,
  high: Runs,
  done: Runs,
  other: Runs,
  layout: Layout,
) {
  require (done == low and other == high) or (done == high and other == low)
  require done.are_in(cut, layout), is_rearranged(now, cut, layout, done.start, done.end)
  claim every order: Order {
    if runs.are_divided(order, cut, was, low, high, layout)
        and is_sorted_from(order, now, cut, layout, done.start, done.end) {
      other.are_left_of(order, now, runs, was, layout)
    }
  }

  if done == low and other == high {
    low_merged(now, cut, was, runs, low, high, layout)
  } else {
    high_merged(now, cut, was, runs, low, high, layout)
  }
}

// Merging what's left finishes the merge.
pub proof fn rest_merged(
  now: [u8],
  bytes: [u8],
  rest: Runs,
  was: [u8],
  runs: Runs,
  layout: Layout,
) {
  spec none_left = Runs { start: rest.end, middle: rest.end, end: rest.end }

  require rest.hold_changes(now, bytes, layout)

  claim every order: Order {
    if rest.are_left_of(order, bytes, runs, was, layout)
        and is_sorted_from(order, now, bytes, layout, rest.start, rest.end) {
      is_sorted_from(order, now, was, layout, runs.start, runs.end)
    }
  } by {
    merge_went_on(now, none_left, bytes, rest, was, runs, layout)
    merge_ended(now, none_left, was, runs, layout)
  }
}

// A cut at which one of the low runs is empty leaves just one merge.
pub proof fn merge_advanced(
  now: [u8],
  bytes: [u8],
  rest: Runs,
  left: Int,
  right: Int,
  was: [u8],
  runs: Runs,
  layout: Layout,
) {
  spec split = left + (right - rest.middle)
  spec later = Runs { start: split, middle: right, end: rest.end }

  require rest.are_in(bytes, layout), rest.start <= left <= rest.middle <= right <= rest.end
  require is_boundary(bytes, layout, left), is_boundary(bytes, layout, right)
  require left == rest.start or right == rest.middle,
    now == exchanged(bytes, left, rest.middle, right)

  claim every order: Order {
    if rest.are_left_of(order, bytes, runs, was, layout)
        and rest.are_cut_at(order, bytes, layout, left, right, 0) {
      later.are_left_of(order, now, runs, was, layout)
    }
  } by {
    merge_divided(now, bytes, rest, left, right, 0, layout)
    merge_went_on(now, later, bytes, rest, was, runs, layout)
  }
}

// The left run stays where it is, up to a record that the right run's first doesn't go before.
pub proof fn left_passed(bytes: [u8], rest: Runs, at: Int, was: [u8], runs: Runs, layout: Layout) {
  spec later = Runs { start: record_end(bytes, layout, at), middle: rest.middle, end: rest.end }

  require rest.are_in(bytes, layout),
    rest.start <= at < rest.middle < rest.end,
    is_boundary(bytes, layout, at)

  claim every order: Order {
    if rest.are_left_of(order, bytes, runs, was, layout)
        and order.allows(
          record_from(bytes, layout, rest.middle),
          record_from(bytes, layout, at),
          false,
        ) {
      later.are_left_of(order, bytes, runs, was, layout)
    }
  } by {
    ordering.around(order, bytes, layout, rest.start, at, rest.middle)
    ordering.around(order, bytes, layout, rest.middle, rest.middle, rest.end)
    merge_advanced(bytes, bytes, rest, later.start, rest.middle, was, runs, layout)
  }
}

// The right run's records up to `end` pass the left run, since they go before its first.
pub proof fn right_crossed(
  now: [u8],
  bytes: [u8],
  rest: Runs,
  end: Int,
  was: [u8],
  runs: Runs,
  layout: Layout,
) {
  spec later = Runs { start: rest.start + (end - rest.middle), middle: end, end: rest.end }
  spec (waiting, second) =
    (record_from(bytes, layout, rest.start), record_end(bytes, layout, rest.middle))

  require rest.are_in(bytes, layout), rest.start < rest.middle < second <= end <= rest.end
  require is_boundary(bytes, layout, end), now == exchanged(bytes, rest.start, rest.middle, end)

  claim every order: Order {
    if rest.are_left_of(order, bytes, runs, was, layout)
        and order.allows(record_from(bytes, layout, rest.middle), waiting, true)
        and (end == second
          or order.rank(waiting) < 0
          or is_cut_below(order, bytes, layout, second, end, rest.end, order.rank(waiting))) {
      later.are_left_of(order, now, runs, was, layout)
    }
  } by {
    ordering.around(order, bytes, layout, rest.start, rest.start, rest.middle)
    ordering.around(order, bytes, layout, rest.middle, rest.middle, rest.end)
    ordering.split(order, bytes, layout, rest.middle, second, rest.end)
    ordering.split(order, bytes, layout, rest.middle, second, end)
    merge_advanced(now, bytes, rest, rest.start, end, was, runs, layout)
  }
}
