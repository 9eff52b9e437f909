// Merges two runs of which one is at most a few times as long as the scratch area.
//
// Part of one run is held in the scratch area, which opens a gap ahead of the other run. The merged
// records are written straight into that gap. Whatever is still held goes back into the buffer
// before any return, so a comparison that fails loses nothing.

import leb128
import ./counting { add_moves, changed_count }
import ./layouts { Layout }
import ./marks {
  Marker, are_in_place, are_marks_of, mark_at, mark_count, mark_size, offsets, same_offsets,
}
import ./ordering { between, is_cut_below, is_sorted_from }
import ./packing {
  exchanged, first_size, has_same_records, is_boundary, is_rearranged, is_whole, length_end,
  record_end, record_from,
}
import ./ranking { Order }
import ./records {
  Format, Record, agrees, end_of_low, goes_before, record_at, short_record_at, short_size,
}
import ./rotation { rotate }
import ./runs { Runs, left_passed, merge_begun, merge_ended, merge_went_on, right_crossed }

part proofs/short_merge, proofs/fill_order

// How far a merge has come. `held` is the next record in the scratch area, `next` is the next one
// in the buffer, and the gap before that is as long as what's still held.
data Cursor { held: Size, next: Size }

// A merge stops this far short of a batch's end. That keeps the gap wide enough for the fast copy,
// and never leaves a length to be read that isn't all in the batch.
inline fn batch_margin(layout: Layout) -> Int {
  max(short_size, Int(layout.before_length) + leb128.max_size)
}

// Merges the runs, keeps their marks at records, and returns how many bytes it copied. Being `simd`
// keeps it from being inlined, which would add to the frame of every level of `merge`.
pub simd fn merge_through_scratch<E>(
  edit bytes: [u8],
  runs: Runs,
  edit all_marks: [u8],
  format: any Format,
  edit scratch: [u8],
  before: fn(Record, Record) -> Bool fails E,
) -> Int fails E {
  spec layout = format.layout()
  proved require runs.are_in(bytes, layout),
    are_marks_of(all_marks, bytes, layout, runs.start, runs.end)
  claim has_same_records(bytes, old bytes, layout)
  claim if succeeds { changed_count(bytes, old bytes) <= result }
  claim if succeeds {
    is_rearranged(bytes, old bytes, layout, runs.start, runs.end)
  }

  claim if succeeds { are_marks_of(all_marks, bytes, layout, runs.start, runs.end) }
  claim if succeeds {
    every order: Order {
      if agrees(before, order, layout) and runs.are_sorted(order, old bytes, layout) {
        is_sorted_from(order, bytes, old bytes, layout, runs.start, runs.end)
      }
    }
  }

  var rest = runs, moved = 0
  proof merge_begun(bytes, runs, layout)
  if not (rest.start < rest.middle < rest.end) {
    proof merge_ended(bytes, rest, bytes, runs, layout)
    return 0
  }

  // The marks show how much of the left run can be passed without a walk.
  var passed = 0
  while passed < mark_count(all_marks) and mark_at(all_marks, passed) < rest.middle {
    invariant 0 <= passed <= offsets(all_marks).size
    invariant rest.are_in(bytes, layout),
      runs.start <= rest.start,
      rest.middle == runs.middle,
      rest.end == runs.end
    invariant every i in 0..passed { offsets(all_marks)[i] < rest.start }
    invariant every order: Order {
      if agrees(before, order, layout) and runs.are_sorted(order, old bytes, layout) {
        rest.are_left_of(order, bytes, runs, old bytes, layout)
      }
    }

    marked = record_at(bytes, format, mark_at(all_marks, passed))

    // The marks that a long record spans are all at the next one, which is only compared once.
    if marked.start >= rest.start {
      if goes_before(record_at(bytes, format, rest.middle), marked, format, before) { break }
      proof left_passed(bytes, runs, marked.start, bytes, runs, layout)
      rest.start = marked.end()
    }

    passed += 1
  }

  edit marks = all_marks[passed * mark_size..]
  proof same_offsets(marks, 0, old all_marks, passed, offsets(marks).size)
  var marker = Marker(marks, rest.start, rest.end)
  spec (first, first_marker, first_marks) = (rest, marker, marks)
  while rest.start < rest.middle < rest.end {
    invariant rest.remain_of(bytes, first, old bytes, layout)
    invariant marker.has_set(marks, first_marker, first_marks, first.start, rest.start)
    invariant marker.has_set_boundaries(marks, first_marker, bytes, layout)
    invariant changed_count(bytes, old bytes) <= moved
    invariant every order: Order {
      if agrees(before, order, layout) and runs.are_sorted(order, old bytes, layout) {
        rest.are_left_of(order, bytes, runs, old bytes, layout)
      }
    }

    decreases rest.end - rest.start

    spec (was, was_rest) = (bytes, rest)
    marker.reach(edit marks, rest.start)
    head = record_at(bytes, format, rest.middle)
    waiting = record_at(bytes, format, rest.start)
    if not goes_before(head, waiting, format, before) {
      proof left_passed(bytes, rest, rest.start, old bytes, runs, layout)
      rest.start = waiting.end()
    } else if rest.middle - rest.start <= scratch.size {
      more = merge_holding_left(
        edit bytes,
        edit rest,
        edit marker,
        edit marks,
        format,
        edit scratch,
        before,
      )
      add_moves(edit moved, more)
      proof merge_went_on(bytes, rest, was, was_rest, old bytes, runs, layout)
    } else if head.size() + batch_margin(format.layout()) <= scratch.size
        and 2 * waiting.size() <= rest.middle - rest.start {
      more = merge_holding_right(
        edit bytes,
        edit rest,
        edit marker,
        edit marks,
        format,
        edit scratch,
        before,
      )
      add_moves(edit moved, more)
      proof merge_went_on(bytes, rest, was, was_rest, old bytes, runs, layout)
    } else {
      // Either `head` can't be held, or `waiting` is too large to slide again for each batch.
      end = end_of_low(bytes, format, head.end(), rest.end, waiting, are_ties_low: false, before)
      more = rotate(edit bytes[rest.start..end], rest.middle - rest.start, edit scratch)
      add_moves(edit moved, more)
      proof packing.rotation_keeps_records(bytes, was, layout, rest.start, rest.middle, end)
      proof counting.changed_only(bytes, was, was, rest.start, end)
      proof right_crossed(bytes, was, rest, end, old bytes, runs, layout)
      rest = Runs { start: rest.start + (end - rest.middle), middle: end, end: rest.end }
    }

    proof counting.changes_add_up(bytes, was, old bytes)
  }

  proof merge_ended(bytes, rest, old bytes, runs, layout)
  if rest.start == rest.middle {
    marker.finish_unmoved(edit marks, rest.start)
  } else {
    marker.finish_moved(edit marks, rest.start, bytes, format)
  }

  prove are_marks_of(marks, bytes, layout, first.start, runs.end)
  proof same_offsets(all_marks, 0, old all_marks, 0, passed)
  proof same_offsets(all_marks, passed, marks, 0, offsets(marks).size)
  moved
}

// Holds the whole of the left run, and leaves `runs` as what's left of one of them.
fn merge_holding_left<E>(
  edit bytes: [u8],
  edit runs: Runs,
  edit marker: Marker,
  edit marks: [u8],
  format: any Format,
  edit scratch: [u8],
  before: fn(Record, Record) -> Bool fails E,
) -> Int fails E {
  spec layout = format.layout()
  proved require runs.are_in(bytes, layout)
  proved require marker.fits(marks), marker.end == runs.end
  require runs.start < runs.middle < runs.end <= bytes.size,
    runs.middle - runs.start <= scratch.size
  claim has_same_records(bytes, old bytes, layout)
  claim if succeeds { changed_count(bytes, old bytes) <= result }
  claim if succeeds {
    runs.remain_of(bytes, old runs, old bytes, layout) and runs.start > old runs.start
  }

  claim if succeeds {
    marker.has_set(marks, old marker, old marks, old runs.start, runs.start)
  }

  claim if succeeds { marker.has_set_boundaries(marks, old marker, bytes, layout) }
  claim if succeeds {
    every order: Order {
      if agrees(before, order, layout) and (old runs).are_sorted(order, old bytes, layout) {
        runs.are_left_of(order, bytes, old runs, old bytes, layout)
      }
    }
  }

  size = runs.middle - runs.start
  scratch[..size].copy_from(bytes[runs.start..runs.middle])
  var at = Cursor { held: 0, next: runs.middle }
  spec held = scratch[..size]
  spec fill = Fill { bytes, first: at, end: runs.end, held, stop: size, marker, marks, layout }
  proof left_is_held(fill, runs)
  proof merge_begun(bytes, runs, layout)
  prove fill.first_view(:left) == bytes
  fill_gap(
    edit bytes,
    edit at,
    runs.end,
    scratch[..size],
    size,
    edit marker,
    edit marks,
    format,
    proof_only(:left),
    (a, b) => { not before(b, a) },
  ) catch failure {
    spec filled = bytes
    bytes[at.next - (size - at.held)..at.next].copy_from(scratch[at.held..size])
    proof left_is_back(fill, bytes, filled, at.held, at.next, runs)
    fail failure
  }

  spec filled = bytes
  moved = size + (at.next - runs.start)
  runs = Runs { start: at.next - (size - at.held), middle: at.next, end: runs.end }
  bytes[runs.start..runs.middle].copy_from(scratch[at.held..size])
  proof left_is_back(fill, bytes, filled, at.held, at.next, old runs)
  prove fill.view(:left, filled, at.held, at.next) == bytes
  proof gap_filled(fill, :left, filled, at.held, at.next, old bytes, old runs)
  proof counting.changed_only(bytes, old bytes, old bytes, old runs.start, at.next)
  moved
}

// Holds the right run a batch at a time, and slides the left run over the place that each batch
// came from. A batch may end inside a record. It stops when a run ends or a record is too large to
// hold, and leaves `runs` as what's still to be merged.
fn merge_holding_right<E>(
  edit bytes: [u8],
  edit runs: Runs,
  edit marker: Marker,
  edit marks: [u8],
  format: any Format,
  edit scratch: [u8],
  before: fn(Record, Record) -> Bool fails E,
) -> Int fails E {
  spec layout = format.layout()
  proved require runs.are_in(bytes, layout)
  proved require marker.fits(marks), marker.end == runs.end
  require runs.start < runs.middle < runs.end <= bytes.size
  proved require record_end(bytes, layout, runs.middle) - runs.middle + batch_margin(layout)
    <= scratch.size
  claim has_same_records(bytes, old bytes, layout)
  claim if succeeds { changed_count(bytes, old bytes) <= result }
  claim if succeeds {
    runs.remain_of(bytes, old runs, old bytes, layout) and runs.start > old runs.start
  }

  claim if succeeds {
    marker.has_set(marks, old marker, old marks, old runs.start, runs.start)
  }

  claim if succeeds { marker.has_set_boundaries(marks, old marker, bytes, layout) }
  claim if succeeds {
    every order: Order {
      if agrees(before, order, layout) and (old runs).are_sorted(order, old bytes, layout) {
        runs.are_left_of(order, bytes, old runs, old bytes, layout)
      }
    }
  }

  var at = Cursor { held: 0, next: runs.start }, left_end = runs.middle, size = 0, moved = 0
  prove closed(bytes, scratch[..0], 0, at.next, left_end) == bytes
  proof merge_begun(bytes, runs, layout)
  loop {
    spec whole = closed(bytes, scratch[..size], at.held, at.next, left_end)
    spec rest_size = size - at.held

    invariant 0 <= at.held <= size <= scratch.size, rest_size < scratch.size
    invariant runs.start + rest_size <= at.next < left_end < runs.end,
      runs.middle + rest_size <= left_end
    invariant is_gap(bytes, scratch[..size], at.held, at.next, left_end, layout)
    invariant is_rearranged(whole, old bytes, layout, runs.start, left_end - rest_size)
    invariant at.next - rest_size > runs.start
      or (size == 0 and left_end == runs.middle and whole == old bytes)
    invariant marker.has_set(marks, old marker, old marks, runs.start, at.next - rest_size)
    invariant marker.has_set_boundaries(marks, old marker, whole, layout)
    invariant moved >= left_end - runs.start or (moved == 0 and at.next == runs.start)
    invariant every order: Order {
      if agrees(before, order, layout) and runs.are_sorted(order, old bytes, layout) {
        Runs {
          start: at.next - rest_size,
          middle: left_end - rest_size,
          end: runs.end,
        }.are_left_of(order, whole, runs, old bytes, layout)
      }
    }

    decreases runs.end - left_end

    spec was_whole = closed(bytes, scratch[..size], at.held, at.next, left_end)
    kept = size - at.held
    batch = min(scratch.size - kept, runs.end - left_end)
    scratch.copy_items(at.held, 0, kept)
    scratch[kept..kept + batch].copy_from(bytes[left_end..left_end + batch])
    bytes.copy_items(at.next, at.next + batch, left_end - at.next)
    size = kept + batch
    add_moves(edit moved, size + (left_end - at.next))
    at = Cursor { held: 0, next: at.next + batch }
    left_end += batch
    prove closed(bytes, scratch[..size], 0, at.next, left_end) == was_whole

    stop = if left_end == runs.end { size } else { size - batch_margin(format.layout()) }
    spec fill = Fill {
      bytes,
      first: at,
      end: left_end,
      held: scratch[..size],
      stop,
      marker,
      marks,
      layout,
    }

    prove fill.can_start() by { unfold fill.can_start() }
    fill_gap(
      edit bytes,
      edit at,
      left_end,
      scratch[..size],
      stop,
      edit marker,
      edit marks,
      format,
      proof_only(:right),
      before,
    ) catch failure {
      proof unfold fill.has_reached(bytes, at.held, at.next)
      _ = put_back(edit bytes, at.next, left_end, scratch[..size], at.held)
      fail failure
    }

    proof unfold fill.has_reached(bytes, at.held, at.next)
    proof unfold fill.is_marked(bytes, at.held, at.next, marker, marks)
    proof gap_filled(fill, :right, bytes, at.held, at.next, old bytes, runs)
    if at.next == left_end or left_end == runs.end or at.held == 0 { break }
  }

  kept = size - at.held
  more = (at.next - kept - runs.start)
    + put_back(edit bytes, at.next, left_end, scratch[..size], at.held)
  add_moves(edit moved, more)
  proof counting.changed_only(bytes, old bytes, old bytes, runs.start, left_end - kept)
  runs = Runs { start: at.next - kept, middle: left_end - kept, end: runs.end }
  moved
}

// Slides bytes[next..end] down over the gap and puts held[from..] after them, where it rejoins the
// rest of the right run. Returns how many bytes it copied.
fn put_back(edit bytes: [u8], next: Size, end: Size, held: [u8], from: Size) -> Int {
  require from <= held.size, held.size - from <= next <= end <= bytes.size
  claim bytes == closed(old bytes, held, from, next, end)
  claim 0 <= result <= bytes.size

  size = held.size - from
  if size == 0 { return 0 }
  bytes.copy_items(next, next - size, end - next)
  bytes[end - size..end].copy_from(held[from..])
  end - next + size
}

// Merges the held records that start before `stop` with the buffer's that start before `end`, until
// either run out or a held one is incomplete.
simd fn fill_gap<E>(
  edit bytes: [u8],
  edit at: Cursor,
  end: Int,
  held: [u8],
  stop: Int,
  edit marker: Marker,
  edit marks: [u8],
  format: any Format,
  side: ProofOnly<Side>,
  is_held_first: fn(Record, Record) -> Bool fails E,
) fails E {
  spec layout = format.layout()
  spec fill = Fill {
    bytes: old bytes,
    first: old at,
    end,
    held,
    stop,
    marker: old marker,
    marks: old marks,
    layout,
  }

  require at.held <= held.size, held.size - at.held <= at.next <= end <= bytes.size
  proved require fill.can_start()
  claim fill.has_reached(bytes, at.held, at.next)
  claim at.held <= held.size, held.size - at.held <= at.next <= end <= bytes.size
  claim old at.held <= at.held, old at.next <= at.next
  claim if succeeds { fill.is_marked(bytes, at.held, at.next, marker, marks) }
  claim if succeeds { fill.has_stopped(bytes, at.held, at.next) }
  claim if succeeds {
    every order: Order {
      if picks_by(is_held_first, side, order, layout) and fill.can_merge(order, side) {
        fill.has_merged(order, side, bytes, at.held, at.next)
      }
    }
  }

  fast_stop = min(stop, held.size - short_size + 1)
  fast_end = min(end, bytes.size - short_size + 1)
  loop {
    invariant fill.has_reached(bytes, at.held, at.next)
    invariant fill.is_marked(bytes, at.held, at.next, marker, marks)
    invariant every order: Order {
      if picks_by(is_held_first, side, order, layout) and fill.can_merge(order, side) {
        fill.has_merged(order, side, bytes, at.held, at.next)
      }
    }

    decreases (stop - at.held + end - at.next, Int(marker.due <= at.next - (held.size - at.held)))

    // This loop has no branch that depends on the order. It copies `short_size` bytes for every
    // record, and the surplus lands in the gap.
    due = marker.due
    var from_held: Size = at.held, next: Size = at.next
    while from_held < fast_stop and next < fast_end {
      invariant at.held <= from_held and at.next <= next
      invariant fill.has_reached(bytes, from_held, next)
      invariant fill.is_marked(bytes, from_held, next, marker, marks)

      // The records that have been written so far are the start of the stable merge.
      invariant every order: Order {
        if picks_by(is_held_first, side, order, layout) and fill.can_merge(order, side) {
          fill.has_merged(order, side, bytes, from_held, next)
        }
      }

      decreases held.size - from_held + end - next

      to = next - (held.size - from_held)
      if to >= due { break }
      a = short_record_at(held[from_held..][..short_size], format) else break
      b = short_record_at(bytes[next..][..short_size], format) else break
      is_held = picks_held(a, b, format, side, is_held_first) catch failure {
        at = Cursor { held: from_held, next }
        fail failure
      }

      spec (was, was_held, was_next, sizes) = (bytes, from_held, next, (a.size(), b.size()))
      source = if is_held { a.source } else { b.source }
      from_held = if is_held { from_held + a.size() } else { from_held }
      next = if is_held { next } else { next + b.size() }
      store_row(edit bytes, to, load_row(source))
      proof took_short(fill, bytes, was, was_held, was_next, marker, marks, sizes, is_held)
      proof picked_short(fill, side, bytes, was, was_held, was_next, sizes, is_held)
    }

    at = Cursor { held: from_held, next }
    if at.held >= stop or at.next >= end { return }
    to = at.next - (held.size - at.held)
    if to >= due {
      spec (was_marker, was_marks) = (marker, marks)
      marker.reach(edit marks, to)
      proof marked_gap(fill, bytes, at.held, at.next, marker, marks, was_marker, was_marks)
      continue
    }

    proof both_are_readable(fill, bytes, at.held, at.next)
    if format.read(held, at.held).end() > held.size { return }
    a = record_at(held, format, at.held)
    b = record_at(bytes, format, at.next)
    spec was = bytes
    if picks_held(a, b, format, side, is_held_first) {
      bytes[to..to + a.size()].copy_from(held[at.held..a.end()])
      proof took_held(fill, bytes, was, at.held, at.next, marker, marks)
      proof picked_held(fill, side, bytes, was, at.held, at.next)
      at.held += a.size()
    } else {
      size = b.size()
      bytes.copy_items(at.next, to, size)
      proof took_next(fill, bytes, was, at.held, at.next, marker, marks)
      proof picked_next(fill, side, bytes, was, at.held, at.next)
      at.next += size
    }
  }
}

// Calls `is_held_first`, and tells the proofs what its answer means.
inline fn picks_held<E>(
  held: Record,
  next: Record,
  format: any Format,
  side: ProofOnly<Side>,
  is_held_first: fn(Record, Record) -> Bool fails E,
) -> Bool fails E {
  spec layout = format.layout()
  proved require held.is_real(layout), next.is_real(layout)
  claim if succeeds {
    every order: Order {
      if picks_by(is_held_first, side, order, layout) {
        may_pick(order, side, held.bytes(layout), next.bytes(layout), result)
      }
    }
  }

  is_held_first(held, next)
}

inline fn load_row(source: [u8]) -> [u8; short_size] {
  require source.size == short_size
  claim result[..] == source

  var row = [u8(0); short_size]
  for k in 0..short_size { row[k] = source[k] }
  row
}

inline fn store_row(edit bytes: [u8], to: Int, row: [u8; short_size]) {
  require 0 <= to <= bytes.size - short_size
  claim bytes == overwritten(old bytes, to, row)

  edit target = bytes[to..][..short_size]
  for k in 0..short_size { target[k] = row[k] }
}
