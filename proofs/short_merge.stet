part of short_merge

// While held[from..] is out of the buffer, there's a gap of that size before `next`.
spec fn has_room(bytes: [u8], held: [u8], from: Int, next: Int, end: Int) -> Bool {
  0 <= from <= held.size and held.size - from <= next <= end <= bytes.size
}

// The buffer as it would be with the gap closed, and what's held put at `end`. The proofs follow
// this, in which taking a held record is a rotation, and taking any other changes nothing.
spec fn closed(bytes: [u8], held: [u8], from: Int, next: Int, end: Int) -> [u8] {
  require has_room(bytes, held, from, next, end)

  bytes[..next - (held.size - from)] + bytes[next..end] + held[from..] + bytes[end..]
}

// Whether the gap and what's held both begin between records.
spec fn is_gap(bytes: [u8], held: [u8], from: Int, next: Int, end: Int, layout: Layout) -> Bool {
  if not has_room(bytes, held, from, next, end) { return false }
  whole = closed(bytes, held, from, next, end)
  is_whole(whole, layout)
    and is_boundary(whole, layout, next - (held.size - from))
    and is_boundary(whole, layout, end - (held.size - from))
}

proof fn window_has_record(bytes: [u8], at: Int, layout: Layout) {
  spec window = bytes[at..][..short_size]

  require 0 <= at <= bytes.size - short_size, record_end(window, layout, 0) > 0

  claim record_end(bytes, layout, at) == at + record_end(window, layout, 0)
  claim length_end(bytes[at..], layout) == length_end(window[0..], layout)

  packing.same_prefix(window, bytes[at..], layout)
}

proof fn next_is_readable(bytes: [u8], held: [u8], from: Int, next: Int, end: Int, layout: Layout) {
  spec gap = held.size - from

  require is_gap(bytes, held, from, next, end, layout), next < end

  claim next < record_end(bytes, layout, next) <= end
  claim record_end(bytes, layout, next)
    == gap + record_end(closed(bytes, held, from, next, end), layout, next - gap)

  whole = closed(bytes, held, from, next, end)
  prove next - gap < record_end(whole, layout, next - gap) <= end - gap
  packing.same_prefix(whole[next - gap..], bytes[next..], layout)
}

// A held record's length can be read if it's followed by enough bytes, or all that's held is whole.
proof fn held_is_readable(bytes: [u8], held: [u8], from: Int, next: Int, end: Int, layout: Layout) {
  spec whole = closed(bytes, held, from, next, end)
  spec middle = end - (held.size - from)

  require is_gap(bytes, held, from, next, end, layout), from < held.size
  require from + batch_margin(layout) <= held.size or is_boundary(whole, layout, end)

  claim 0 < first_size(held[from..], layout) <= bytes.size
  claim record_end(held, layout, from) == from + first_size(held[from..], layout)
  claim record_end(whole, layout, middle) == middle + first_size(held[from..], layout)

  prove middle < record_end(whole, layout, middle) <= whole.size
  packing.same_prefix(whole[middle..], held[from..], layout)
}

spec fn overwritten(bytes: [u8], at: Int, row: [u8]) -> [u8] {
  require 0 <= at <= bytes.size - row.size

  bytes[..at] + row + bytes[at + row.size..]
}

// What fill_gap was called with. It's proved again for each format and comparison, so its own proof
// only passes these opaque facts from one lemma to the next.
spec data Fill {
  bytes: [u8],
  first: Cursor,
  end: Int,
  held: [u8],
  stop: Int,
  marker: Marker,
  marks: [u8],
  layout: Layout,
}

// Where the gap begins.
spec fn Fill.to(self, from: Int, next: Int) -> Int { next - (@held.size - from) }

spec fn Fill.closed(self, bytes: [u8], from: Int, next: Int) -> [u8] {
  if has_room(bytes, @held, from, next, @end) { closed(bytes, @held, from, next, @end) } else { [] }
}

spec fn Fill.can_start(self) -> Bool {
  opaque

  claim if result { @stop <= @held.size and @end <= @marker.end }

  is_gap(@bytes, @held, @first.held, @first.next, @end, @layout)
    and (@stop + batch_margin(@layout) <= @held.size
      or (@stop == @held.size
        and is_boundary(@closed(@bytes, @first.held, @first.next), @layout, @end)))
    and @marker.fits(@marks)
    and @end <= @marker.end
}

// Whether the merge has come to `from` and `next`, by taking whole records.
spec fn Fill.has_reached(self, bytes: [u8], from: Int, next: Int) -> Bool {
  opaque

  claim if result {
    has_room(bytes, @held, from, next, @end) and @first.held <= from and @first.next <= next
  }

  (whole, first) = (@closed(bytes, from, next), @closed(@bytes, @first.held, @first.next))
  @can_start()
    and is_gap(bytes, @held, from, next, @end, @layout)
    and has_room(@bytes, @held, @first.held, @first.next, @end)
    and @first.held <= from
    and @first.next <= next
    and bytes.size == @bytes.size
    and bytes[next..] == @bytes[next..]
    and is_whole(@bytes[@first.next..next], @layout)
    and is_rearranged(whole, first, @layout, @to(@first.held, @first.next), @to(from, @end))
    and (if from == @first.held and next == @first.next {
      whole == first
    } else {
      from < @held.size or next < @end
    })
}

spec fn Fill.is_marked(
  self,
  bytes: [u8],
  from: Int,
  next: Int,
  marker: Marker,
  marks: [u8],
) -> Bool {
  opaque

  claim if result { marker.fits(marks) and marker.end == @marker.end }

  marker.has_set(marks, @marker, @marks, @to(@first.held, @first.next), @to(from, next))
    and marker.has_set_boundaries(marks, @marker, @closed(bytes, from, next), @layout)
}

spec fn Fill.has_stopped(self, bytes: [u8], from: Int, next: Int) -> Bool {
  from >= @stop
    or next == @end
    or record_end(@closed(bytes, from, next), @layout, @to(from, @end)) > @end
}

proof fn marked_gap(
  fill: Fill,
  bytes: [u8],
  from: Int,
  next: Int,
  marker: Marker,
  marks: [u8],
  was_marker: Marker,
  was_marks: [u8],
) {
  require fill.has_reached(bytes, from, next),
    fill.is_marked(bytes, from, next, was_marker, was_marks)
  require marker.has_set(marks, was_marker, was_marks, fill.to(from, next), fill.to(from, next))
  claim fill.is_marked(bytes, from, next, marker, marks)
}

proof fn both_are_readable(fill: Fill, bytes: [u8], from: Int, next: Int) {
  spec size = first_size(fill.held[from..], fill.layout)

  require fill.has_reached(bytes, from, next),
    from < fill.stop,
    next < fill.end,
    from < fill.held.size

  claim next < record_end(bytes, fill.layout, next) <= fill.end
  claim 0 < size <= bytes.size, record_end(fill.held, fill.layout, from) == from + size
  claim from + size <= fill.held.size or fill.has_stopped(bytes, from, next)

  unfold fill.can_start()
  next_is_readable(bytes, fill.held, from, next, fill.end, fill.layout)
  held_is_readable(bytes, fill.held, from, next, fill.end, fill.layout)
}

// Copying the next record in the buffer to the gap's start.
proof fn took_next(
  fill: Fill,
  now: [u8],
  was: [u8],
  from: Int,
  next: Int,
  marker: Marker,
  marks: [u8],
) {
  spec to = fill.to(from, next)
  spec after = record_end(was, fill.layout, next)

  require fill.has_reached(was, from, next), fill.is_marked(was, from, next, marker, marks)
  require from < fill.held.size, next < after <= fill.end, now.size == was.size
  require now[..to] == was[..to],
    now[to..to + (after - next)] == was[next..after],
    now[after..] == was[after..]

  claim fill.has_reached(now, from, after), fill.is_marked(now, from, after, marker, marks)

  unfold fill.has_reached(was, from, next)
  next_is_readable(was, fill.held, from, next, fill.end, fill.layout)
  prove fill.closed(now, from, after) == fill.closed(was, from, next)
  packing.one_more(fill.bytes[fill.first.next..next], was, fill.layout, next)
  prove fill.bytes[fill.first.next..after] == fill.bytes[fill.first.next..next] + was[next..after]
}

// Copying the next held record to the gap's start.
proof fn took_held(
  fill: Fill,
  now: [u8],
  was: [u8],
  from: Int,
  next: Int,
  marker: Marker,
  marks: [u8],
) {
  spec (to, middle) = (fill.to(from, next), fill.to(from, fill.end))
  spec after = record_end(fill.held, fill.layout, from)

  require fill.has_reached(was, from, next), fill.is_marked(was, from, next, marker, marks)
  require from < after <= fill.held.size, next < fill.end, now.size == was.size
  require now[..to] == was[..to],
    now[to..to + (after - from)] == fill.held[from..after],
    now[next..] == was[next..]

  claim fill.has_reached(now, after, next), fill.is_marked(now, after, next, marker, marks)

  (whole, was_whole) = (fill.closed(now, after, next), fill.closed(was, from, next))
  unfold fill.has_reached(was, from, next)
  unfold record_end(fill.held, fill.layout, from)
  unfold record_end(was_whole, fill.layout, middle)
  packing.same_prefix(fill.held[from..], was_whole[middle..], fill.layout)
  prove record_end(was_whole, fill.layout, middle) == middle + (after - from)
  packing.rotation_keeps_records(whole, was_whole, fill.layout, to, middle, middle + (after - from))
  prove fill.has_reached(now, after, next) by { unfold fill.has_reached(now, after, next) }
  unfold fill.is_marked(was, from, next, marker, marks)
  unfold fill.is_marked(now, after, next, marker, marks)
}

// Copying a whole row that begins with one of those records, whose sizes these are.
proof fn took_short(
  fill: Fill,
  now: [u8],
  was: [u8],
  from: Int,
  next: Int,
  marker: Marker,
  marks: [u8],
  sizes: (Int, Int),
  is_held: Bool,
) {
  spec (a, b) = (fill.held[from..][..short_size], was[next..][..short_size])
  spec new_from = if is_held { from + sizes.0 } else { from }
  spec new_next = if is_held { next } else { next + sizes.1 }

  require fill.has_reached(was, from, next), fill.is_marked(was, from, next, marker, marks)
  require from + short_size <= fill.held.size, next + short_size <= was.size, next < fill.end
  require sizes.0 == record_end(a, fill.layout, 0), sizes.1 == record_end(b, fill.layout, 0)
  require 0 < sizes.0 <= short_size, 0 < sizes.1 <= short_size
  require now == overwritten(was, fill.to(from, next), if is_held { a } else { b })

  claim fill.has_reached(now, new_from, new_next),
    fill.is_marked(now, new_from, new_next, marker, marks)

  window_has_record(fill.held, from, fill.layout)
  window_has_record(was, next, fill.layout)
  prove next + sizes.1 <= fill.end by {
    next_is_readable(was, fill.held, from, next, fill.end, fill.layout)
  }

  if is_held {
    took_held(fill, now, was, from, next, marker, marks)
  } else {
    took_next(fill, now, was, from, next, marker, marks)
  }
}

spec fn Fill.holds_left(self, runs: Runs) -> Bool {
  runs.are_in(@bytes, @layout)
    and @held == @bytes[runs.start..runs.middle]
    and @stop == @held.size
    and @first.held == 0
    and @first.next == runs.middle
    and @end == runs.end
}

// Holding the left run is like rotating it past the right one.
proof fn left_is_held(fill: Fill, runs: Runs) {
  spec whole = fill.closed(fill.bytes, 0, runs.middle)

  require fill.holds_left(runs), fill.marker.fits(fill.marks), fill.marker.end == runs.end

  claim fill.can_start(), is_rearranged(whole, fill.bytes, fill.layout, runs.start, runs.end)

  packing.rotation_keeps_records(whole, fill.bytes, fill.layout, runs.start, runs.middle, runs.end)
}

// Filling the gap with the rest of the left run is like rotating that back.
proof fn left_is_back(fill: Fill, now: [u8], filled: [u8], from: Int, next: Int, runs: Runs) {
  spec (to, whole, layout) = (fill.to(from, next), fill.closed(filled, from, next), fill.layout)

  require fill.holds_left(runs), fill.marker.end == runs.end, fill.has_reached(filled, from, next)
  require now == filled[..to] + fill.held[from..] + filled[next..]

  claim is_rearranged(now, fill.bytes, layout, runs.start, next)
  claim is_rearranged(now, whole, layout, to, runs.end)
  claim is_boundary(now, layout, to),
    is_boundary(now, layout, next),
    to < runs.end or to == runs.start
  claim if fill.has_stopped(filled, from, next) { from == fill.held.size or next == runs.end }

  unfold fill.has_reached(filled, from, next)
  unfold fill.can_start()
  left_is_held(fill, runs)
  packing.rotation_keeps_records(now, whole, layout, to, fill.to(from, runs.end), runs.end)
  packing.between(fill.bytes, layout, runs.middle, next)
  prove is_boundary(now, layout, next)
  packing.moved_boundaries(now, fill.bytes, layout, next, next, now.size - next)
}
