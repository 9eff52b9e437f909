part of short_merge

// The run that the held records came from.
spec type Side = left | right

// Whether the order allows this choice between a held record and the buffer's next.
spec fn may_pick(order: Order, side: Side, held: [u8], next: [u8], is_held: Bool) -> Bool {
  if side is :left {
    order.allows(next, held, not is_held)
  } else {
    order.allows(held, next, is_held)
  }
}

spec fn picks_by<E>(
  is_held_first: fn(Record, Record) -> Bool fails E,
  side: Side,
  order: Order,
  layout: Layout,
) -> Bool {
  opaque

  every a: Record {
    every b: Record {
      if a.is_real(layout) and b.is_real(layout) and is_held_first(a, b) returns answer {
        may_pick(order, side, a.bytes(layout), b.bytes(layout), answer)
      }
    }
  }
}

// The buffer as it would be if what's held went back to its own run.
spec fn Fill.view(self, side: Side, bytes: [u8], from: Int, next: Int) -> [u8] {
  if side is :right or not has_room(bytes, @held, from, next, @end) {
    return @closed(bytes, from, next)
  }

  bytes[..@to(from, next)] + @held[from..] + bytes[next..]
}

// What's still to be merged in that view.
spec fn Fill.rest(self, side: Side, from: Int, next: Int) -> Runs {
  start = @to(from, next)
  if not (0 <= start <= next <= @end <= @marker.end) { return Runs { start: 0, middle: 0, end: 0 } }
  Runs { start, middle: if side is :left { next } else { @to(from, @end) }, end: @marker.end }
}

spec fn Fill.first_view(self, side: Side) -> [u8] { @view(side, @bytes, @first.held, @first.next) }
spec fn Fill.runs(self, side: Side) -> Runs { @rest(side, @first.held, @first.next) }

spec fn Fill.can_merge(self, order: Order, side: Side) -> Bool {
  opaque

  @runs(side).are_in(@first_view(side), @layout)
    and @runs(side).are_sorted(order, @first_view(side), @layout)
}

// Whether the records that have been taken are the start of the merge.
spec fn Fill.has_merged(self, order: Order, side: Side, bytes: [u8], from: Int, next: Int) -> Bool {
  opaque

  @rest(side, from, next)
    .are_left_of(order, @view(side, bytes, from, next), @runs(side), @first_view(side), @layout)
}

// Both of the records that are compared are in the view, each at the start of its run.
proof fn heads_in_view(fill: Fill, side: Side, bytes: [u8], from: Int, next: Int) {
  spec (view, rest, layout) =
    (fill.view(side, bytes, from, next), fill.rest(side, from, next), fill.layout)
  spec (held_end, next_end) = (record_end(fill.held, layout, from), record_end(bytes, layout, next))
  spec held_at = if side is :left { rest.start } else { rest.middle }
  spec next_at = if side is :left { rest.middle } else { rest.start }

  require fill.has_reached(bytes, from, next),
    from < held_end <= fill.held.size,
    next < next_end <= fill.end

  claim fill.end <= fill.marker.end
  claim record_from(view, layout, held_at) == record_from(fill.held, layout, from)
  claim record_from(view, layout, next_at) == record_from(bytes, layout, next)
  claim record_end(view, layout, held_at) == held_at + (held_end - from)
  claim record_end(view, layout, next_at) == next_at + (next_end - next)

  packing.same_record(fill.held, from, view, held_at, layout)
  packing.same_record(bytes, next, view, next_at, layout)
}

// Taking the first record of either run.
proof fn took_first(
  order: Order,
  now: [u8],
  bytes: [u8],
  later: Runs,
  rest: Runs,
  is_right: Bool,
  was: [u8],
  runs: Runs,
  layout: Layout,
) {
  spec end = record_end(bytes, layout, if is_right { rest.middle } else { rest.start })

  require rest.are_left_of(order, bytes, runs, was, layout),
    0 <= rest.start < rest.middle < rest.end
  require order.allows(
    record_from(bytes, layout, rest.middle),
    record_from(bytes, layout, rest.start),
    is_right,
  )
  require later.end == rest.end
  require if is_right {
    rest.middle < end <= bytes.size
      and now == exchanged(bytes, rest.start, rest.middle, end)
      and later.start == rest.start + (end - rest.middle)
      and later.middle == end
  } else {
    now == bytes and later.start == end and later.middle == rest.middle
  }

  claim later.are_left_of(order, now, runs, was, layout)

  if is_right {
    right_crossed(now, bytes, rest, end, was, runs, layout)
  } else {
    left_passed(bytes, rest, rest.start, was, runs, layout)
  }
}

// Copying the next held record to the gap's start.
proof fn picked_held(fill: Fill, side: Side, now: [u8], was: [u8], from: Int, next: Int) {
  spec (to, after, layout) =
    (fill.to(from, next), record_end(fill.held, fill.layout, from), fill.layout)

  require fill.has_reached(was, from, next), now.size == was.size
  require from < after <= fill.held.size, next < record_end(was, layout, next) <= fill.end
  require now[..to] == was[..to],
    now[to..to + (after - from)] == fill.held[from..after],
    now[next..] == was[next..]

  claim every order: Order {
    if fill.has_merged(order, side, was, from, next)
        and may_pick(
          order,
          side,
          record_from(fill.held, layout, from),
          record_from(was, layout, next),
          true,
        ) {
      fill.has_merged(order, side, now, after, next)
    }
  } by {
    heads_in_view(fill, side, was, from, next)
    (view, old_view) = (fill.view(side, now, after, next), fill.view(side, was, from, next))

    took_first(
      order,
      view,
      old_view,
      fill.rest(side, after, next),
      fill.rest(side, from, next),
      side is :right,
      fill.first_view(side),
      fill.runs(side),
      layout,
    )
  }
}

// Copying the next record in the buffer there.
proof fn picked_next(fill: Fill, side: Side, now: [u8], was: [u8], from: Int, next: Int) {
  spec (to, after, layout) = (fill.to(from, next), record_end(was, fill.layout, next), fill.layout)

  require fill.has_reached(was, from, next), now.size == was.size
  require from < record_end(fill.held, layout, from) <= fill.held.size, next < after <= fill.end
  require now[..to] == was[..to],
    now[to..to + (after - next)] == was[next..after],
    now[after..] == was[after..]

  claim every order: Order {
    if fill.has_merged(order, side, was, from, next)
        and may_pick(
          order,
          side,
          record_from(fill.held, layout, from),
          record_from(was, layout, next),
          false,
        ) {
      fill.has_merged(order, side, now, from, after)
    }
  } by {
    heads_in_view(fill, side, was, from, next)
    (view, old_view) = (fill.view(side, now, from, after), fill.view(side, was, from, next))

    took_first(
      order,
      view,
      old_view,
      fill.rest(side, from, after),
      fill.rest(side, from, next),
      side is :left,
      fill.first_view(side),
      fill.runs(side),
      layout,
    )
  }
}

// Copying a whole row that begins with one of those records, whose sizes these are.
proof fn picked_short(
  fill: Fill,
  side: Side,
  now: [u8],
  was: [u8],
  from: Int,
  next: Int,
  sizes: (Int, Int),
  is_held: Bool,
) {
  spec (a, b, layout) = (fill.held[from..][..short_size], was[next..][..short_size], fill.layout)
  spec new_from = if is_held { from + sizes.0 } else { from }
  spec new_next = if is_held { next } else { next + sizes.1 }

  require fill.has_reached(was, from, next)
  require from + short_size <= fill.held.size, next + short_size <= was.size, next < fill.end
  require sizes.0 == record_end(a, layout, 0), sizes.1 == record_end(b, layout, 0)
  require 0 < sizes.0 <= short_size, 0 < sizes.1 <= short_size
  require now == overwritten(was, fill.to(from, next), if is_held { a } else { b })

  claim every order: Order {
    if fill.has_merged(order, side, was, from, next)
        and may_pick(order, side, record_from(a, layout, 0), record_from(b, layout, 0), is_held) {
      fill.has_merged(order, side, now, new_from, new_next)
    }
  }

  packing.same_record(a, 0, fill.held, from, layout)
  packing.same_record(b, 0, was, next, layout)
  prove next + sizes.1 <= fill.end by {
    next_is_readable(was, fill.held, from, next, fill.end, layout)
  }

  if is_held {
    picked_held(fill, side, now, was, from, next)
  } else {
    picked_next(fill, side, now, was, from, next)
  }
}

// What a call of fill_gap adds to a merge of `runs`.
proof fn gap_filled(
  fill: Fill,
  side: Side,
  bytes: [u8],
  from: Int,
  next: Int,
  was: [u8],
  runs: Runs,
) {
  spec (view, rest, layout) =
    (fill.view(side, bytes, from, next), fill.rest(side, from, next), fill.layout)

  claim every order: Order {
    if fill.runs(side).are_left_of(order, fill.first_view(side), runs, was, layout) {
      fill.can_merge(order, side)
        and (not fill.has_merged(order, side, bytes, from, next)
          or rest.are_left_of(order, view, runs, was, layout))
    }
  } by {
    merge_went_on(view, rest, fill.first_view(side), fill.runs(side), was, runs, layout)
  }
}
