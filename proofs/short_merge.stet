part of short_merge

// While held[from..] is out of the buffer, there's a gap of that size before `next`.
spec fn has_room(bytes: [u8], held: [u8], from: Int, next: Int, end: Int) -> Bool {
  0 <= from <= held.size and held.size - from <= next <= end <= bytes.size
}

// The buffer as it would be with the gap closed, and what's held put at `end`. The proofs follow
// this, in which taking a held record is a rotation, and taking any other changes nothing.
spec fn closed(bytes: [u8], held: [u8], from: Int, next: Int, end: Int) -> [u8] {
  require has_room(bytes, held, from, next, end)

  bytes[..next - (held.size - from)] + bytes[next..end] + held[from..] + bytes[end..]
}

// Whether the gap and what's held both begin between records.
spec fn is_gap(bytes: [u8], held: [u8], from: Int, next: Int, end: Int, prefix: Prefix) -> Bool {
  if not has_room(bytes, held, from, next, end) { return false }
  whole = closed(bytes, held, from, next, end)
  is_whole(whole, prefix)
    and is_boundary(whole, prefix, next - (held.size - from))
    and is_boundary(whole, prefix, end - (held.size - from))
}

// Whether the merge has come from `first` to `from` and `next`, by taking whole records.
spec fn has_filled(
  bytes: [u8],
  from: Int,
  next: Int,
  old_bytes: [u8],
  first: Cursor,
  held: [u8],
  end: Int,
  prefix: Prefix,
) -> Bool {
  is_gap(bytes, held, from, next, end, prefix)
    and has_room(old_bytes, held, first.held, first.next, end)
    and first.held <= from
    and first.next <= next
    and bytes.size == old_bytes.size
    and bytes[next..] == old_bytes[next..]
    and is_whole(old_bytes[first.next..next], prefix)
    and is_rearranged(
      closed(bytes, held, from, next, end),
      closed(old_bytes, held, first.held, first.next, end),
      prefix,
      first.next - (held.size - first.held),
      end - (held.size - from),
    )
    and (first.held < from
      or first.next < next
      or closed(bytes, held, from, next, end)
        == closed(old_bytes, held, first.held, first.next, end))
}

proof fn window_has_record(bytes: [u8], at: Int, prefix: Prefix) {
  spec window = bytes[at..][..short_size]

  require 0 <= at <= bytes.size - short_size, record_end(window, prefix, 0) > 0

  claim record_end(bytes, prefix, at) == at + record_end(window, prefix, 0)
  claim prefix_size(bytes[at..], prefix) == prefix_size(window[0..], prefix)

  unfold record_end(window, prefix, 0)
  unfold record_end(bytes, prefix, at)
  prove window[0..] == window
  packing.same_prefix(window, bytes[at..], prefix)
}

proof fn next_is_readable(bytes: [u8], held: [u8], from: Int, next: Int, end: Int, prefix: Prefix) {
  spec gap = held.size - from

  require is_gap(bytes, held, from, next, end, prefix), next < end

  claim next < record_end(bytes, prefix, next) <= end
  claim record_end(bytes, prefix, next)
    == gap + record_end(closed(bytes, held, from, next, end), prefix, next - gap)

  whole = closed(bytes, held, from, next, end)
  prove next - gap < record_end(whole, prefix, next - gap) <= end - gap
  unfold record_end(whole, prefix, next - gap)
  unfold record_end(bytes, prefix, next)
  packing.same_prefix(whole[next - gap..], bytes[next..], prefix)
}

// A held record's length can be read if it's followed by enough bytes, or all that's held is whole.
proof fn held_is_readable(bytes: [u8], held: [u8], from: Int, next: Int, end: Int, prefix: Prefix) {
  spec whole = closed(bytes, held, from, next, end)
  spec middle = end - (held.size - from)

  require is_gap(bytes, held, from, next, end, prefix), from < held.size
  require from + short_size <= held.size or is_boundary(whole, prefix, end)

  claim 0 < first_size(held[from..], prefix) <= bytes.size
  claim record_end(held, prefix, from) == from + first_size(held[from..], prefix)
  claim record_end(whole, prefix, middle) == middle + first_size(held[from..], prefix)

  prove middle < record_end(whole, prefix, middle) <= whole.size
  unfold record_end(whole, prefix, middle)
  unfold record_end(held, prefix, from)
  packing.same_prefix(whole[middle..], held[from..], prefix)
}

// Copying the next record in the buffer to the gap's start.
proof fn took_next(
  now: [u8],
  was: [u8],
  from: Int,
  next: Int,
  old_bytes: [u8],
  first: Cursor,
  held: [u8],
  end: Int,
  prefix: Prefix,
) {
  spec to = next - (held.size - from)
  spec after = record_end(was, prefix, next)

  require has_filled(was, from, next, old_bytes, first, held, end, prefix),
    next < after <= end,
    now.size == was.size
  require now[..to] == was[..to],
    now[to..to + (after - next)] == was[next..after],
    now[after..] == was[after..]

  claim closed(now, held, from, after, end) == closed(was, held, from, next, end)
  claim has_filled(now, from, after, old_bytes, first, held, end, prefix)

  next_is_readable(was, held, from, next, end, prefix)
  prove closed(now, held, from, after, end) == closed(was, held, from, next, end)
  unfold record_end(was, prefix, next)
  packing.first_record(was[next..], prefix)
  packing.joined(old_bytes[first.next..next], was[next..][..after - next], prefix)
  prove old_bytes[first.next..after] == old_bytes[first.next..next] + was[next..][..after - next]
}

// Copying the next held record to the gap's start.
proof fn took_held(
  now: [u8],
  was: [u8],
  from: Int,
  next: Int,
  old_bytes: [u8],
  first: Cursor,
  held: [u8],
  end: Int,
  prefix: Prefix,
) {
  spec to = next - (held.size - from)
  spec middle = end - (held.size - from)
  spec after = record_end(held, prefix, from)
  spec was_whole = closed(was, held, from, next, end)
  spec whole = closed(now, held, after, next, end)

  require has_filled(was, from, next, old_bytes, first, held, end, prefix),
    from < after <= held.size,
    now.size == was.size
  require now[..to] == was[..to],
    now[to..to + (after - from)] == held[from..after],
    now[next..] == was[next..]

  claim record_end(was_whole, prefix, middle) == middle + (after - from)
  claim whole == exchanged(was_whole, to, middle, middle + (after - from))
  claim is_rearranged(whole, was_whole, prefix, to, middle + (after - from))
  claim has_filled(now, after, next, old_bytes, first, held, end, prefix)

  unfold record_end(held, prefix, from)
  unfold record_end(was_whole, prefix, middle)
  packing.same_prefix(held[from..], was_whole[middle..], prefix)
  prove record_end(was_whole, prefix, middle) == middle + (after - from)
  packing.rotation_keeps_records(whole, was_whole, prefix, to, middle, middle + (after - from))
}

// Holding the left run is like rotating it past the right one.
proof fn left_is_held(bytes: [u8], held: [u8], runs: Runs, prefix: Prefix) {
  spec whole = closed(bytes, held, 0, runs.middle, runs.end)

  require runs.are_in(bytes, prefix), held == bytes[runs.start..runs.middle]

  claim is_gap(bytes, held, 0, runs.middle, runs.end, prefix)
  claim is_rearranged(whole, bytes, prefix, runs.start, runs.end)

  packing.rotation_keeps_records(whole, bytes, prefix, runs.start, runs.middle, runs.end)
}

// Filling the gap with the rest of the left run is like rotating that back.
proof fn left_is_back(
  now: [u8],
  filled: [u8],
  old_bytes: [u8],
  held: [u8],
  from: Int,
  next: Int,
  runs: Runs,
  prefix: Prefix,
) {
  spec to = next - (held.size - from)
  spec whole = closed(filled, held, from, next, runs.end)

  require runs.are_in(old_bytes, prefix), held == old_bytes[runs.start..runs.middle]
  require has_filled(
    filled,
    from,
    next,
    old_bytes,
    Cursor { held: 0, next: runs.middle },
    held,
    runs.end,
    prefix,
  )
  require now == filled[..to] + held[from..] + filled[next..]

  claim is_rearranged(now, old_bytes, prefix, runs.start, next)
  claim is_rearranged(now, whole, prefix, to, runs.end)
  claim is_boundary(now, prefix, to),
    is_boundary(now, prefix, next),
    is_boundary(whole, prefix, runs.end)

  left_is_held(old_bytes, held, runs, prefix)
  packing.rotation_keeps_records(now, whole, prefix, to, runs.end - (held.size - from), runs.end)
  packing.between(old_bytes, prefix, runs.middle, next)
  prove is_boundary(now, prefix, next)
  packing.moved_boundaries(now, old_bytes, prefix, next, next, now.size - next)
}
