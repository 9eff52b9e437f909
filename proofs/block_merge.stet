part of block_merge

// Whether the end of `held` is enough to fill the place of the left run.
spec fn has_gap(bytes: [u8], runs: Runs, held: [u8]) -> Bool {
  runs.start <= runs.middle <= runs.end <= bytes.size and runs.middle - runs.start <= held.size
}

// The buffer as it would be with that put back. The proofs follow this, in which taking a block of
// the right run is a rotation, and taking a held one changes nothing.
spec fn refilled(bytes: [u8], runs: Runs, held: [u8]) -> [u8] {
  if not has_gap(bytes, runs, held) { return bytes }
  bytes[..runs.start] + held[held.size - (runs.middle - runs.start)..] + bytes[runs.middle..]
}

// Whether `rest` is what's left of `runs`, once a block has been taken.
spec fn follows(rest: Runs, now: [u8], runs: Runs, was: [u8], layout: Layout) -> Bool {
  rest.are_in(now, layout)
    and runs.start < rest.start
    and runs.middle <= rest.middle
    and rest.end == runs.end
    and is_rearranged(now, was, layout, runs.start, rest.middle)
}

// A run that's at `at` in the buffer is whole by itself, and has the same first record.
proof fn run_is_whole(bytes: [u8], at: Int, run: [u8], layout: Layout) {
  require is_boundary(bytes, layout, at), is_boundary(bytes, layout, at + run.size)
  require run.size > 0, bytes[at..at + run.size] == run
  claim is_whole(run, layout), 0 < record_end(run, layout, 0) <= run.size
  claim record_end(bytes, layout, at) == at + record_end(run, layout, 0)
  claim record_from(bytes, layout, at) == record_from(run, layout, 0)

  packing.between(bytes, layout, at, at + run.size)
  packing.same_record(run, 0, bytes, at, layout)
}

// A cut of that run is a cut of the buffer.
proof fn same_cut(bytes: [u8], at: Int, run: [u8], start: Int, cut: Int, layout: Layout) {
  require is_boundary(bytes, layout, at), at + run.size <= bytes.size
  require bytes[at..at + run.size] == run, 0 <= start <= cut, is_boundary(run, layout, cut)
  claim is_boundary(bytes, layout, at + cut)
  claim between(bytes, layout, at + start, at + cut) == between(run, layout, start, cut)
  claim between(bytes, layout, at + cut, at + run.size) == between(run, layout, cut, run.size)
  claim between(bytes, layout, at + start, at + run.size) == between(run, layout, start, run.size)

  packing.moved_boundaries(bytes, run, layout, at, 0, run.size)
}

// The left run stays where it is, as far as the right run's first record doesn't go before it.
proof fn left_block_passed(bytes: [u8], runs: Runs, cut: Int, layout: Layout) {
  spec head = record_from(bytes, layout, runs.middle)

  require runs.are_in(bytes, layout), runs.start <= cut <= runs.middle < runs.end
  require is_boundary(bytes, layout, cut)

  claim every order: Order {
    if runs.are_sorted(order, bytes, layout)
        and (order.rank(head) < 0
          or is_cut_below(
            order,
            bytes,
            layout,
            runs.start,
            cut,
            runs.middle,
            order.rank(head) + 1,
          )) {
      Runs { ..runs, start: cut }.are_left_of(order, bytes, runs, bytes, layout)
    }
  } by {
    ordering.around(order, bytes, layout, runs.middle, runs.middle, runs.end)
    merge_advanced(bytes, bytes, runs, cut, runs.middle, bytes, runs, layout)
  }
}

// If none of the left run stays, the right run's records that go before its first pass all of it.
proof fn right_block_crossed(now: [u8], was: [u8], runs: Runs, cut: Int, layout: Layout) {
  spec (start, middle, end) = (runs.start, runs.middle, runs.end)
  spec (waiting, head) = (record_from(was, layout, start), record_from(was, layout, middle))
  spec second = record_end(was, layout, middle)
  spec rest = Runs { start: start + (cut - middle), middle: cut, end }

  require runs.are_in(was, layout), start < middle < second <= cut <= end
  require is_boundary(was, layout, cut), now == exchanged(was, start, middle, cut)

  claim follows(rest, now, runs, was, layout)
  claim every order: Order {
    if runs.are_sorted(order, was, layout)
        and (order.rank(head) < 0
          or is_cut_below(order, was, layout, start, start, middle, order.rank(head) + 1))
        and (order.rank(waiting) < 0
          or is_cut_below(order, was, layout, second, cut, end, order.rank(waiting))) {
      rest.are_left_of(order, now, runs, was, layout)
    }
  } by {
    ordering.around(order, was, layout, start, start, middle)
    right_crossed(now, was, runs, cut, was, runs, layout)
  }

  packing.rotation_keeps_records(now, was, layout, start, middle, cut)
}
