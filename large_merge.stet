// Merges two runs that have large records, without comparing any of those many times.
//
// The other merges step through one run while a record of the other waits, and a key may read all
// of that record at each step. So this one cuts the runs at pivots, which it places by galloping,
// until they have no large record or can be merged in blocks.
//
// The functions that are `simd` are so to keep them from being inlined, which would add to the
// frame of every level of a recursion.

import ./block_merge { merge_in_blocks }
import ./counting { add_moves, changed_count }
import ./depth { fewer_halvings, halvings }
import ./framing { prefetch_distance }
import ./layouts { Layout }
import ./marks { Marker, are_marks_of }
import ./merging { merge }
import ./ordering { between, is_cut_below, is_sorted_from }
import ./packing {
  exchanged, has_same_records, is_boundary, is_rearranged, record_end, record_from,
}
import ./ranking { Order }
import ./records { Format, Record, agrees, gallop, record_around, record_at }
import ./rotation { rotate }
import ./runs {
  Runs, merge_begun, merge_divided, merge_ended, merge_went_on, one_side_merged, rest_merged,
}

part proofs/large_merge

// A record over this size is large.
pub const max_ordinary_size = 1 << 20

// Merges the runs, keeps their marks at records, and returns how many bytes it copied. Only tests
// give `max_ordinary`, to have small records count as large.
pub simd fn merge_with_large<E>(
  edit bytes: [u8],
  runs: Runs,
  edit marks: [u8],
  format: any Format,
  edit scratch: [u8],
  before: fn(Record, Record) -> Bool fails E,
  max_ordinary: Size = max_ordinary_size,
) -> Int fails E {
  spec layout = format.layout()
  proved require runs.are_in(bytes, layout)
  proved require are_marks_of(marks, bytes, layout, runs.start, runs.end)
  claim has_same_records(bytes, old bytes, layout)
  claim if succeeds { changed_count(bytes, old bytes) <= result }
  claim if succeeds {
    is_rearranged(bytes, old bytes, layout, runs.start, runs.end)
  }

  claim if succeeds { are_marks_of(marks, bytes, layout, runs.start, runs.end) }
  claim if succeeds {
    every order: Order {
      if agrees(before, order, layout) and runs.are_sorted(order, old bytes, layout) {
        is_sorted_from(order, bytes, old bytes, layout, runs.start, runs.end)
      }
    }
  }

  if not (runs.start < runs.middle < runs.end)
      or find_large(bytes, format, runs.start, runs.end, max_ordinary) is none {
    return merge(edit bytes, runs, edit marks, format, edit scratch, before)
  }

  moved = merge_at_pivots(edit bytes, runs, max_ordinary, format, edit scratch, before)
  Marker(marks, runs.start, runs.end).finish_moved(edit marks, runs.start, bytes, format)
  moved
}

// Returns the first record in start..end that has over `max_ordinary` bytes.
fn find_large(
  bytes: [u8],
  format: any Format,
  start: Size,
  end: Size,
  max_ordinary: Size,
) -> Record? {
  spec layout = format.layout()
  proved require is_boundary(bytes, layout, start), is_boundary(bytes, layout, end)
  claim if result is some(record) {
    record.is_at(bytes, layout, record.start)
      and is_boundary(bytes, layout, record.start)
      and start <= record.start < end
  }

  var at = start
  while end - at > max_ordinary {
    invariant start <= at, is_boundary(bytes, layout, at)
    decreases end - at

    bytes.prefetch(at + prefetch_distance)
    record = record_at(bytes, format, at)
    if record.size() > max_ordinary { return record }
    at = record.end()
  }

  none
}

// Each pivot leaves two smaller merges, and it recurses into the smaller of those.
fn merge_at_pivots<E>(
  edit bytes: [u8],
  runs: Runs,
  max_ordinary: Size,
  format: any Format,
  edit scratch: [u8],
  before: fn(Record, Record) -> Bool fails E,
) -> Int fails E {
  spec layout = format.layout()
  proved require runs.are_in(bytes, layout)
  claim has_same_records(bytes, old bytes, layout)
  claim if succeeds { changed_count(bytes, old bytes) <= result }
  claim if succeeds {
    is_rearranged(bytes, old bytes, layout, runs.start, runs.end)
  }

  claim if succeeds {
    every order: Order {
      if agrees(before, order, layout) and runs.are_sorted(order, old bytes, layout) {
        is_sorted_from(order, bytes, old bytes, layout, runs.start, runs.end)
      }
    }
  }

  claim terminates
  decreases halvings(runs.end - runs.start)

  var rest = runs, moved = 0
  while rest.start < rest.middle < rest.end {
    invariant rest.are_in(bytes, layout), runs.start <= rest.start, rest.end <= runs.end
    invariant is_rearranged(bytes, old bytes, layout, runs.start, runs.end)
    invariant changed_count(bytes, old bytes) <= moved
    invariant every order: Order {
      if agrees(before, order, layout) and runs.are_sorted(order, old bytes, layout) {
        rest.are_left_of(order, bytes, runs, old bytes, layout)
      }
    }

    decreases rest.end - rest.start

    spec was = bytes
    match next_step(bytes, rest, max_ordinary, scratch.size, format) {
      :merge_as_usual => {
        var no_marks = [u8(0); 0]
        add_moves(edit moved, merge(edit bytes, rest, edit no_marks, format, edit scratch, before))
        proof counting.changes_add_up(bytes, was, old bytes)
        proof rest_merged(bytes, was, rest, old bytes, runs, layout)
        return moved
      }
      :merge_in_blocks => {
        add_moves(edit moved, merge_in_blocks(edit bytes, rest, format, edit scratch, before))
        proof counting.changes_add_up(bytes, was, old bytes)
        proof rest_merged(bytes, was, rest, old bytes, runs, layout)
        return moved
      }
      :place_pivot(at) => {
        (low, high, pivot_moves) = place_pivot(edit bytes, rest, at, format, edit scratch, before)
        add_moves(edit moved, pivot_moves)
        spec cut = bytes
        (smaller, larger) = if low.size() <= high.size() { (low, high) } else { (high, low) }
        proof fewer_halvings(smaller.size(), runs.size())
        more = merge_at_pivots(edit bytes, smaller, max_ordinary, format, edit scratch, before)
        add_moves(edit moved, more)
        proof counting.changes_add_up(cut, was, old bytes)
        proof counting.changes_add_up(bytes, cut, old bytes)
        proof one_side_merged(bytes, cut, was, rest, low, high, smaller, larger, layout)
        proof merge_went_on(bytes, larger, was, rest, old bytes, runs, layout)
        rest = larger
      }
    }
  }

  proof merge_ended(bytes, rest, old bytes, runs, layout)
  moved
}

// What a merge does next. Placing the pivot that starts there leaves two smaller merges, and each
// of the others finishes it.
type Step = merge_as_usual | merge_in_blocks | place_pivot(Size)

// A lone large record is the pivot, so it only moves once. Among several, the middle of the longer
// run keeps the cuts even.
simd fn next_step(
  bytes: [u8],
  runs: Runs,
  max_ordinary: Size,
  scratch_size: Size,
  format: any Format,
) -> Step {
  spec layout = format.layout()
  proved require runs.are_in(bytes, layout)
  claim if result is :merge_in_blocks { runs.middle - runs.start <= scratch_size }
  claim if result is :place_pivot(at) {
    runs.start <= at < runs.end and is_boundary(bytes, layout, at)
  }

  large = find_large(bytes, format, runs.start, runs.end, max_ordinary) else return :merge_as_usual
  if runs.middle - runs.start <= scratch_size { return :merge_in_blocks }
  if find_large(bytes, format, large.end(), runs.end, max_ordinary) is none {
    return :place_pivot(large.start)
  }

  is_left_longer = runs.middle - runs.start >= runs.end - runs.middle
  (start, end) = if is_left_longer { (runs.start, runs.middle) } else { (runs.middle, runs.end) }
  :place_pivot(record_around(bytes, format, start, start + (end - start) / 2).start)
}

// Rotates the record at `at` to its final place. Returns the merges on each side of it, and how
// many bytes it copied.
simd fn place_pivot<E>(
  edit bytes: [u8],
  runs: Runs,
  at: Size,
  format: any Format,
  edit scratch: [u8],
  before: fn(Record, Record) -> Bool fails E,
) -> (Runs, Runs, Int) fails E {
  spec layout = format.layout()
  proved require runs.are_in(bytes, layout)
  proved require runs.start <= at < runs.end, is_boundary(bytes, layout, at)
  claim has_same_records(bytes, old bytes, layout)
  claim if succeeds { changed_count(bytes, old bytes) <= result.2 }
  claim if succeeds {
    are_sides_of(result.0, result.1, bytes, runs, old bytes, layout)
  }

  claim if succeeds {
    every order: Order {
      if agrees(before, order, layout) and runs.are_sorted(order, old bytes, layout) {
        runs.are_divided(order, bytes, old bytes, result.0, result.1, layout)
      }
    }
  }

  Runs { start, middle, end } = runs
  pivot = record_at(bytes, format, at)
  (left, right) = if at < middle {
    (at, gallop(bytes, format, middle, end, pivot, are_ties_low: false, before))
  } else {
    (gallop(bytes, format, start, middle, pivot, are_ties_low: true, before), pivot.end())
  }

  place = if at < middle { at + (right - middle) } else { at - (middle - left) }
  low = Runs { start, middle: left, end: place }
  high = Runs { start: place + pivot.size(), middle: right, end }
  moved = rotate(edit bytes[left..right], middle - left, edit scratch)
  proof counting.changed_only(bytes, old bytes, old bytes, left, right)
  proof pivot_placed(bytes, old bytes, runs, at, low, high, layout)
  (low, high, moved)
}
