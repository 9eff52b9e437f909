// Merges two runs that have large records, without comparing any of those many times.
//
// The other merges step through one run while a record of the other waits, and a key may read all
// of that record at each step. So this one cuts the runs at pivots, which it places by galloping,
// until they have no large record or can be merged in blocks.

import ./block_merge { merge_in_blocks }
import ./counting { add_moves }
import ./framing { prefetch_distance }
import ./marks { Marker }
import ./merging { merge }
import ./records { Format, Record, gallop, record_around, record_at }
import ./rotation { rotate }
import ./short_merge { Runs }

// Merges the runs, keeps their marks at records, and returns how many bytes it copied. A record is
// large if it has over `limit` bytes.
pub simd fn merge_with_large<E>(
  edit bytes: [u8],
  runs: Runs,
  limit: Size,
  edit marks: [u8],
  format: any Format,
  edit scratch: [u8],
  before: fn(Record, Record) -> Bool fails E,
) -> Int fails E {
  if not (runs.start < runs.middle < runs.end)
      or find_large(bytes, format, runs.start, runs.end, limit) is none {
    return merge(edit bytes, runs, edit marks, format, edit scratch, before)
  }

  moved = merge_unmarked(edit bytes, runs, limit, format, edit scratch, before)
  Marker(marks, runs.start, runs.end).finish_moved(edit marks, runs.start, bytes, format)
  moved
}

// Returns the first record in start..end that has over `limit` bytes.
fn find_large(bytes: [u8], format: any Format, start: Size, end: Size, limit: Size) -> Record? {
  var at = start
  while end - at > limit {
    bytes.prefetch(at + prefetch_distance)
    record = record_at(bytes, format, at)
    if record.size() > limit { return record }
    at = record.end()
  }

  none
}

// Each pivot leaves two smaller merges, and it recurses into the smaller of those.
fn merge_unmarked<E>(
  edit bytes: [u8],
  runs: Runs,
  limit: Size,
  format: any Format,
  edit scratch: [u8],
  before: fn(Record, Record) -> Bool fails E,
) -> Int fails E {
  var rest = runs, moved = 0
  while rest.start < rest.middle < rest.end {
    pivot = choose_pivot(bytes, rest, limit, format)
    can_hold = rest.middle - rest.start <= scratch.size
    at = (if can_hold { none } else { pivot }) else {
      var no_marks = [u8(0); 0]
      more = if pivot is none {
        merge(edit bytes, rest, edit no_marks, format, edit scratch, before)
      } else {
        merge_in_blocks(edit bytes, rest, format, edit scratch, before)
      }

      add_moves(edit moved, more)
      return moved
    }

    (low, high) = place_pivot(edit bytes, rest, at, edit moved, format, edit scratch, before)
    is_low_smaller = low.end - low.start <= high.end - high.start
    smaller = if is_low_smaller { low } else { high }
    add_moves(edit moved, merge_unmarked(edit bytes, smaller, limit, format, edit scratch, before))
    rest = if is_low_smaller { high } else { low }
  }

  moved
}

// Returns where the pivot starts, or none if no record is large. A lone large record is the pivot,
// so it only moves once. Among several, the middle of the longer run keeps the cuts even.
simd fn choose_pivot(bytes: [u8], runs: Runs, limit: Size, format: any Format) -> Size? {
  large = try find_large(bytes, format, runs.start, runs.end, limit)
  if find_large(bytes, format, large.end(), runs.end, limit) is none { return large.start }
  is_left_longer = runs.middle - runs.start >= runs.end - runs.middle
  (start, end) = if is_left_longer { (runs.start, runs.middle) } else { (runs.middle, runs.end) }
  record_around(bytes, format, start, start + (end - start) / 2).start
}

// Rotates the record at `at` to its final place, and returns the merges on each side of it.
simd fn place_pivot<E>(
  edit bytes: [u8],
  runs: Runs,
  at: Size,
  edit moved: Int,
  format: any Format,
  edit scratch: [u8],
  before: fn(Record, Record) -> Bool fails E,
) -> (Runs, Runs) fails E {
  Runs { start, middle, end } = runs
  pivot = record_at(bytes, format, at)
  (left, right) = if at < middle {
    (at, gallop(bytes, format, middle, end, pivot, are_ties_low: false, before))
  } else {
    (gallop(bytes, format, start, middle, pivot, are_ties_low: true, before), pivot.end())
  }

  place = if at < middle { at + (right - middle) } else { at - (middle - left) }
  low = Runs { start, middle: left, end: place }
  high = Runs { start: place + pivot.size(), middle: right, end }
  add_moves(edit moved, rotate(edit bytes[left..right], middle - left, edit scratch))
  (low, high)
}
