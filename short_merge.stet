// Merges two runs of which one is at most a few times as long as the scratch area.
//
// Part of one run is held in the scratch area, which opens a gap ahead of the other run. The merged
// records are written straight into that gap. Whatever is still held goes back into the buffer
// before any return, so a comparison that fails loses nothing.

import ./marks { Marker, mark_at, mark_count, mark_size }
import ./records { Format, Record, end_of_low, record_at, short_record_at, short_size }
import ./rotation { rotate }

// Two sorted runs, at start..middle and middle..end.
pub data Runs { start: Int, middle: Int, end: Int }

// How far a merge has come. `held` is the next record in the scratch area, `next` is the next one
// in the buffer, and the gap before that is as long as what's still held.
data Cursor { held: Int, next: Int }

// Merges the runs, keeps their marks at records, and returns how many bytes it copied.
pub fn merge_through_scratch<E>(
  edit bytes: [u8],
  runs: Runs,
  edit all_marks: [u8],
  format: any Format,
  edit scratch: [u8],
  before: fn(Record, Record) -> Bool fails E,
) -> Int fails E {
  var rest = runs, moved = 0
  if not (rest.start < rest.middle < rest.end) { return 0 }

  // The marks show how much of the left run can be passed without a walk.
  var passed = 0
  while passed < mark_count(all_marks) and mark_at(all_marks, passed) < rest.middle {
    marked = record_at(bytes, format, mark_at(all_marks, passed))
    if before(record_at(bytes, format, rest.middle), marked) { break }
    rest.start = marked.end()
    passed += 1
  }

  edit marks = all_marks[passed * mark_size..]
  var marker = Marker(marks, rest.start, rest.end)
  while rest.start < rest.middle < rest.end {
    marker.reach(edit marks, rest.start)
    head = record_at(bytes, format, rest.middle)
    waiting = record_at(bytes, format, rest.start)
    if not before(head, waiting) {
      rest.start = waiting.end()
    } else if rest.middle - rest.start <= scratch.size {
      moved += merge_holding_left(
        edit bytes,
        edit rest,
        edit marker,
        edit marks,
        format,
        edit scratch,
        before,
      )
    } else if head.size() + short_size <= scratch.size
        and 2 * waiting.size() <= rest.middle - rest.start {
      moved += merge_holding_right(
        edit bytes,
        edit rest,
        edit marker,
        edit marks,
        format,
        edit scratch,
        before,
      )
    } else {
      // Either `head` can't be held, or `waiting` is too large to slide again for each batch.
      end = end_of_low(bytes, format, head.end(), rest.end, record => before(record, waiting))
      moved += rotate(edit bytes[rest.start..end], rest.middle - rest.start, edit scratch)
      rest = Runs { start: rest.start + (end - rest.middle), middle: end, end: rest.end }
    }
  }

  if rest.start == rest.middle {
    marker.finish_unmoved(edit marks, rest.start)
  } else {
    marker.finish_moved(edit marks, rest.start, bytes, format)
  }

  moved
}

// Holds the whole of the left run, and leaves `runs` as what's left of one of them.
fn merge_holding_left<E>(
  edit bytes: [u8],
  edit runs: Runs,
  edit marker: Marker,
  edit marks: [u8],
  format: any Format,
  edit scratch: [u8],
  before: fn(Record, Record) -> Bool fails E,
) -> Int fails E {
  size = runs.middle - runs.start
  scratch[..size].copy_from(bytes[runs.start..runs.middle])
  var at = Cursor { held: 0, next: runs.middle }
  fill_gap(
    edit bytes,
    edit at,
    runs.end,
    scratch[..size],
    size,
    edit marker,
    edit marks,
    format,
    (held, next) => { not before(next, held) },
  ) catch failure {
    bytes[at.next - (size - at.held)..at.next].copy_from(scratch[at.held..size])
    fail failure
  }

  moved = size + (at.next - runs.start)
  runs = Runs { start: at.next - (size - at.held), middle: at.next, end: runs.end }
  bytes[runs.start..runs.middle].copy_from(scratch[at.held..size])
  moved
}

// Holds the right run a batch at a time, and slides the left run over the place that each batch
// came from. A batch may end inside a record. It stops when a run ends or a record is too large to
// hold, and leaves `runs` as what's still to be merged.
fn merge_holding_right<E>(
  edit bytes: [u8],
  edit runs: Runs,
  edit marker: Marker,
  edit marks: [u8],
  format: any Format,
  edit scratch: [u8],
  before: fn(Record, Record) -> Bool fails E,
) -> Int fails E {
  var at = Cursor { held: 0, next: runs.start }, left_end = runs.middle, size = 0, moved = 0
  loop {
    kept = size - at.held
    batch = min(scratch.size - kept, runs.end - left_end)
    scratch.copy_items(at.held, 0, kept)
    scratch[kept..kept + batch].copy_from(bytes[left_end..left_end + batch])
    bytes.copy_items(at.next, at.next + batch, left_end - at.next)
    size = kept + batch
    moved += size + (left_end - at.next)
    at = Cursor { held: 0, next: at.next + batch }
    left_end += batch

    // Stopping short of the batch's end keeps the gap wide enough for the fast copy, and never
    // leaves half of a prefix to be read.
    stop = if left_end == runs.end { size } else { size - short_size }
    fill_gap(
      edit bytes,
      edit at,
      left_end,
      scratch[..size],
      stop,
      edit marker,
      edit marks,
      format,
      before,
    ) catch failure {
      _ = put_back(edit bytes[..left_end], at.next, scratch[at.held..size])
      fail failure
    }

    if at.next == left_end or left_end == runs.end or at.held == 0 { break }
  }

  kept = size - at.held
  moved += (at.next - kept - runs.start)
    + put_back(edit bytes[..left_end], at.next, scratch[at.held..size])
  runs = Runs { start: at.next - kept, middle: left_end - kept, end: runs.end }
  moved
}

// Slides bytes[next..] down over the gap and puts `held` after them, where it rejoins the rest of
// the right run. Returns how many bytes it copied.
fn put_back(edit bytes: [u8], next: Int, held: [u8]) -> Int {
  if held.is_empty() { return 0 }
  bytes.copy_items(next, next - held.size, bytes.size - next)
  bytes[bytes.size - held.size..].copy_from(held)
  bytes.size - next + held.size
}

// Merges the held records that start before `stop` with the buffer's that start before `end`, until
// either run out or a held one is incomplete.
simd fn fill_gap<E>(
  edit bytes: [u8],
  edit at: Cursor,
  end: Int,
  held: [u8],
  stop: Int,
  edit marker: Marker,
  edit marks: [u8],
  format: any Format,
  is_held_first: fn(Record, Record) -> Bool fails E,
) fails E {
  fast_stop = min(stop, held.size - short_size + 1)
  fast_end = min(end, bytes.size - short_size + 1)
  loop {
    // This loop has no branch that depends on the order. It copies `short_size` bytes for every
    // record, and the surplus lands in the gap.
    due = marker.due
    var from_held: Size = at.held, next: Size = at.next
    while from_held < fast_stop and next < fast_end {
      to = next - (held.size - from_held)
      if to >= due { break }
      a = short_record_at(held[from_held..][..short_size], format) else break
      b = short_record_at(bytes[next..][..short_size], format) else break
      is_held = is_held_first(a, b) catch failure {
        at = Cursor { held: from_held, next }
        fail failure
      }

      source = if is_held { a.source } else { b.source }
      from_held = if is_held { from_held + a.size() } else { from_held }
      next = if is_held { next } else { next + b.size() }
      var row = [u8(0); short_size]
      for k in 0..short_size { row[k] = source[k] }
      edit target = bytes[to..][..short_size]
      for k in 0..short_size { target[k] = row[k] }
    }

    at = Cursor { held: from_held, next }
    if at.held >= stop or at.next >= end { return }
    to = at.next - (held.size - at.held)
    if to >= due {
      marker.reach(edit marks, to)
      continue
    }

    a = record_at(held, format, at.held)
    b = record_at(bytes, format, at.next)
    if a.end() > held.size { return }
    if is_held_first(a, b) {
      bytes[to..to + a.size()].copy_from(held[at.held..a.end()])
      at.held += a.size()
    } else {
      size = b.size()
      bytes.copy_items(at.next, to, size)
      at.next += size
    }
  }
}
