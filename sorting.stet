// Checks a buffer, and then runs the merge sort on it.

import ./counting { add_moves, changed_count }
import ./depth { fewer_halvings, halvings }
import ./framing { Malformed, checked_largest_size, prefetch_distance }
import ./large_merge { max_ordinary_size, merge_with_large }
import ./layouts { Layout, Prefix, plain }
import ./marks {
  Marker, are_in_place, mark_count, mark_size, offsets, only_part_changed, part_of, spread_marks,
}
import ./merging { merge }
import ./ordering { all_in, between }
import ./packing { has_same_records, is_boundary, is_rearranged, is_whole }
import ./promises { is_refused, keeps_records }
import ./ranking { Order }
import ./records {
  Be16, Be32, Byte, Format, Le16, Le32, Record, Varint, agrees, goes_before, record_at,
}
import ./runs { Runs }
import ./stretch { sort_stretch, stretch_limit }

// The list of marks takes one part in this many of the scratch area, unless the spare bytes are
// more.
const marks_share = 4

// Marks that are closer than this, or more than these, cost more to keep than they save.
const min_mark_spacing = 1024
const max_marks = 4096

// A scratch area that's smaller than this is replaced by one on the stack, which otherwise has the
// marks. With less than this, every merge would be split down to single records.
const spare_size = 256

// No stretch can hold a large record, since sorting its index might compare that many times.
claim every scratch_size: Size { stretch_limit(scratch_size) <= max_ordinary_size }

// The records at start..end are sorted, and their marks begin at byte `marks_start` of the list.
// `marker` has set those, and no later ones.
data Run { start: Size, end: Size, marks_start: Size, marker: Marker }

fn Run.center(self) -> Int { @start + (@end - @start) / 2 }

// Whether the run is between records, is only empty at the end, and has its marks in place.
spec fn Run.is_in(self, bytes: [u8], marks: [u8], layout: Layout) -> Bool {
  is_whole(bytes, layout)
    and is_boundary(bytes, layout, @start)
    and is_boundary(bytes, layout, @end)
    and (@start < @end or @start == @end == bytes.size)
    and @marker.fits(marks)
    and @marker.end == bytes.size
    and @marks_start % mark_size == 0
    and are_in_place(
      offsets(marks),
      @marks_start / mark_size,
      @marker.index,
      bytes,
      layout,
      @start,
      @end,
    )
}

// Whether this run comes after `was`, with its marks in place for the bytes between the two.
spec fn Run.follows(
  self,
  bytes: [u8],
  marks: [u8],
  was: Run,
  old_marks: [u8],
  layout: Layout,
) -> Bool {
  @is_in(bytes, marks, layout)
    and was.start <= @start
    and marks.size == old_marks.size
    and are_in_place(
      offsets(marks),
      was.marks_start / mark_size,
      @marks_start / mark_size,
      bytes,
      layout,
      was.start,
      @start,
    )
    and every i in 0..was.marks_start / mark_size { offsets(marks)[i] == offsets(old_marks)[i] }
}

// Whether every record has a rank, and this run is sorted.
spec fn Run.is_ready(self, order: Order, bytes: [u8], layout: Layout) -> Bool {
  order.lowest(all_in(bytes, layout)) >= 0 and order.is_sorted(between(bytes, layout, @start, @end))
}

// Whether this run is sorted, as are the records from `was` up to it, and no tie has changed.
spec fn Run.follows_in_order(
  self,
  order: Order,
  bytes: [u8],
  was: Run,
  old_bytes: [u8],
  layout: Layout,
) -> Bool {
  order.is_sorted(between(bytes, layout, was.start, @start))
    and order.is_sorted(between(bytes, layout, @start, @end))
    and order.keeps_ties(all_in(bytes, layout), all_in(old_bytes, layout))
}

// Whether this is what a sort has to leave and return, if the order ranks every record.
pub spec fn is_outcome(order: Order, now: [u8], moved: Int, was: [u8], layout: Layout) -> Bool {
  order.lowest(all_in(was, layout)) < 0
    or (order.is_sort_of(all_in(now, layout), all_in(was, layout))
      and (moved == 0 or not order.is_sorted(all_in(was, layout))))
}

// Sorts all the records, unless the buffer is damaged, and returns how many bytes it copied.
// Since it's inlined, a caller whose prefix is a constant gets only the code for that one.
pub inline fn sort_records<E>(
  edit buffer: [u8],
  prefix: Prefix,
  edit scratch: [u8],
  before: fn(Record, Record) -> Bool fails E,
) -> Int fails Malformed | E {
  spec layout = plain(prefix)

  claim if fails Malformed(problem) { is_refused(problem, buffer, old buffer, layout) }
  claim (fails Malformed) or keeps_records(buffer, old buffer, layout)
  claim if succeeds { changed_count(buffer, old buffer) <= result }
  claim if succeeds {
    every order: Order {
      if agrees(before, order, layout) { is_outcome(order, buffer, result, old buffer, layout) }
    }
  }

  match prefix {
    :byte => sort_in_format(edit buffer, Byte {}, edit scratch, before)
    :le16 => sort_in_format(edit buffer, Le16 {}, edit scratch, before)
    :be16 => sort_in_format(edit buffer, Be16 {}, edit scratch, before)
    :le32 => sort_in_format(edit buffer, Le32 {}, edit scratch, before)
    :be32 => sort_in_format(edit buffer, Be32 {}, edit scratch, before)
    :varint => sort_in_format(edit buffer, Varint {}, edit scratch, before)
  }
}

// The same for one format, which may be a layout.
pub fn sort_in_format<E>(
  edit bytes: [u8],
  format: any Format,
  edit scratch: [u8],
  before: fn(Record, Record) -> Bool fails E,
) -> Int fails Malformed | E {
  spec layout = format.layout()

  claim if fails Malformed(problem) { is_refused(problem, bytes, old bytes, layout) }
  claim (fails Malformed) or keeps_records(bytes, old bytes, layout)
  claim if succeeds { changed_count(bytes, old bytes) <= result }
  claim if succeeds {
    every order: Order {
      if agrees(before, order, layout) { is_outcome(order, bytes, result, old bytes, layout) }
    }
  }

  // Knowing that no record is large saves each merge a walk to look for one.
  has_large = checked_largest_size(bytes, format.layout()) > max_ordinary_size
  proof packing.packed_is_whole(bytes, layout, 0)
  var spare = [u8(0); spare_size]
  share = min(scratch.size / marks_share, mark_size * min(bytes.size / min_mark_spacing, max_marks))
  if scratch.size < spare_size {
    sort_with_room(edit bytes, edit scratch, format, has_large, edit spare, before)
  } else if share <= spare_size {
    sort_with_room(edit bytes, edit spare, format, has_large, edit scratch, before)
  } else {
    sort_with_room(
      edit bytes,
      edit scratch[..share],
      format,
      has_large,
      edit scratch[share..],
      before,
    )
  }
}

fn sort_with_room<E>(
  edit bytes: [u8],
  edit room: [u8],
  format: any Format,
  has_large: Bool,
  edit scratch: [u8],
  before: fn(Record, Record) -> Bool fails E,
) -> Int fails E {
  spec layout = format.layout()
  proved require is_whole(bytes, layout)
  claim has_same_records(bytes, old bytes, layout)
  claim if succeeds { changed_count(bytes, old bytes) <= result }
  claim if succeeds {
    every order: Order {
      if agrees(before, order, layout) { is_outcome(order, bytes, result, old bytes, layout) }
    }
  }

  edit marks = room[..mark_size * min(mark_count(room), bytes.size / min_mark_spacing)]
  spread_marks(edit marks, bytes.size)
  var run = Run { start: 0, end: 0, marks_start: 0, marker: Marker(marks, 0, bytes.size) }
  var moved = make_next_run(edit bytes, edit run, edit marks, format, edit scratch, before)
  if run.end == bytes.size { return moved }
  spec was = bytes
  more = sort_span(
    edit bytes,
    edit run,
    0,
    bytes.size,
    edit marks,
    format,
    has_large,
    edit scratch,
    before,
  )
  proof ordering.ties_in_two_steps(bytes, was, old bytes, layout)
  add_moves(edit moved, more)
  moved
}

// Merges all the runs whose centers are in low..high, of which `run` is the first, and leaves `run`
// as the one after them. Halving the span balances the merges, however long each run turns out to
// be (as in powersort).
fn sort_span<E>(
  edit bytes: [u8],
  edit run: Run,
  low: Size,
  high: Size,
  edit marks: [u8],
  format: any Format,
  has_large: Bool,
  edit scratch: [u8],
  before: fn(Record, Record) -> Bool fails E,
) -> Int fails E {
  spec layout = format.layout()
  proved require run.is_in(bytes, marks, layout), low <= run.center(), low <= high <= bytes.size
  claim has_same_records(bytes, old bytes, layout)
  claim if succeeds { changed_count(bytes, old bytes) <= result }
  claim if succeeds {
    is_rearranged(bytes, old bytes, layout, old run.start, run.end)
  }

  claim if succeeds {
    run.follows(bytes, marks, old run, old marks, layout)
      and high <= run.center()
      and old run.end <= run.end
  }

  claim if succeeds {
    every order: Order {
      if agrees(before, order, layout) and (old run).is_ready(order, old bytes, layout) {
        run.follows_in_order(order, bytes, old run, old bytes, layout)
      }
    }
  }

  claim terminates
  decreases halvings(high - low - 1)

  if run.center() >= high { return 0 }
  if run.end >= high {
    return make_next_run(edit bytes, edit run, edit marks, format, edit scratch, before)
  }

  (start, marks_start) = (run.start, run.marks_start)
  half = low + (high - low) / 2

  // Each half has one halving fewer to go, which is what limits the depth.
  proof fewer_halvings(half - low - 1, high - low - 1)
  proof fewer_halvings(high - half - 1, high - low - 1)  // The high half.
  var moved =
    sort_span(edit bytes, edit run, low, half, edit marks, format, has_large, edit scratch, before)
  spec half_done = bytes
  middle = run.start
  high_moves =
    sort_span(edit bytes, edit run, half, high, edit marks, format, has_large, edit scratch, before)
  add_moves(edit moved, high_moves)
  runs = Runs { start, middle, end: run.start }
  spec (unmerged, unmerged_marks) = (bytes, marks)
  proof part_of(marks, marks_start, run.marks_start)
  edit own = marks[marks_start..run.marks_start]
  merge_moves = if has_large {
    merge_with_large(edit bytes, runs, edit own, format, edit scratch, before)
  } else {
    merge(edit bytes, runs, edit own, format, edit scratch, before)
  }

  add_moves(edit moved, merge_moves)

  proof only_part_changed(marks, unmerged_marks, marks_start, run.marks_start)
  proof counting.changes_add_up(unmerged, half_done, old bytes)  // The two halves, then the merge.
  proof counting.changes_add_up(bytes, unmerged, old bytes)
  proof ordering.unmoved(unmerged, half_done, layout, start, middle)
  proof ordering.unmoved(bytes, unmerged, layout, run.start, run.end)
  proof ordering.part_was_sorted(bytes, unmerged, layout, start, run.start)
  moved
}

// Moves `run` on to the next one, and returns how many bytes it copied. That's the records that are
// in order already if there are enough of them, and otherwise a stretch that it sorts. After the
// last run comes an empty one.
fn make_next_run<E>(
  edit bytes: [u8],
  edit run: Run,
  edit marks: [u8],
  format: any Format,
  edit scratch: [u8],
  before: fn(Record, Record) -> Bool fails E,
) -> Int fails E {
  spec layout = format.layout()
  proved require is_whole(bytes, layout), is_boundary(bytes, layout, run.end), run.start <= run.end
  proved require run.marker.fits(marks), run.marker.end == bytes.size
  claim has_same_records(bytes, old bytes, layout)
  claim if succeeds { changed_count(bytes, old bytes) <= result }
  claim if succeeds {
    is_rearranged(bytes, old bytes, layout, run.start, run.end) and run.is_in(bytes, marks, layout)
  }

  claim if succeeds {
    run.start == old run.end and run.marks_start == mark_size * old run.marker.index
  }

  claim if succeeds {
    every i in 0..old run.marker.index { offsets(marks)[i] == offsets(old marks)[i] }
  }

  claim if succeeds {
    every order: Order {
      if agrees(before, order, layout) and (old run).is_ready(order, old bytes, layout) {
        run.follows_in_order(order, bytes, old run, old bytes, layout)
      }
    }
  }

  claim if succeeds {
    every order: Order {
      if agrees(before, order, layout)
          and order.is_sorted(between(old bytes, layout, old run.end, bytes.size)) {
        result == 0 and run.end == bytes.size
      }
    }
  }

  start = run.end
  var marker = run.marker
  end = end_of_order(bytes, start, edit marker, edit marks, format, before)
  run.start = start
  run.marks_start = mark_size * run.marker.index
  if end < bytes.size and end - start < stretch_limit(scratch.size) / 2 {
    if sort_stretch(
      edit bytes,
      start,
      end - start,
      edit run.marker,
      edit marks,
      format,
      edit scratch,
      before,
    ) is some(size) {
      run.end = start + size
      proof counting.changed_only(bytes, old bytes, old bytes, start, run.end)
      proof ordering.unmoved(bytes, old bytes, layout, old run.start, start)
      proof ordering.part_was_sorted(bytes, old bytes, layout, start, run.end)
      return 2 * size
    }
  }

  run.end = end
  run.marker = marker
  0
}

// Returns where the records from `start` on stop being in order, and marks them that far.
fn end_of_order<E>(
  bytes: [u8],
  start: Size,
  edit marker: Marker,
  edit marks: [u8],
  format: any Format,
  before: fn(Record, Record) -> Bool fails E,
) -> Size fails E {
  spec layout = format.layout()
  proved require is_whole(bytes, layout), is_boundary(bytes, layout, start)
  proved require marker.fits(marks), marker.end == bytes.size
  claim if succeeds {
    is_boundary(bytes, layout, result) and (start < result or start == result == bytes.size)
  }

  claim if succeeds {
    marker.has_set(marks, old marker, old marks, start, result - 1)
  }

  claim if succeeds { marker.has_set_boundaries(marks, old marker, bytes, layout) }

  claim if succeeds {
    every order: Order {
      if agrees(before, order, layout) and order.lowest(all_in(bytes, layout)) >= 0 {
        order.is_sorted(between(bytes, layout, start, result))
      }
    }
  }

  claim if succeeds {
    every order: Order {
      if agrees(before, order, layout)
          and order.is_sorted(between(bytes, layout, start, bytes.size)) {
        result == bytes.size
      }
    }
  }

  if start == bytes.size { return start }
  var last = record_at(bytes, format, start)
  proof ordering.run_begun(bytes, layout, start)
  loop {
    invariant last.is_at(bytes, layout, last.start),
      start <= last.start,
      is_boundary(bytes, layout, last.start)
    invariant marker.has_set(marks, old marker, old marks, start, last.start)
    invariant marker.has_set_boundaries(marks, old marker, bytes, layout)
    invariant every order: Order {
      if agrees(before, order, layout) and order.lowest(all_in(bytes, layout)) >= 0 {
        order.is_sorted(between(bytes, layout, start, last.end()))
      }
    }

    decreases bytes.size - last.start

    marker.reach(edit marks, last.start)
    if last.end() == bytes.size { break }
    bytes.prefetch(last.end() + prefetch_distance)
    next = record_at(bytes, format, last.end())
    proof ordering.neighbors(bytes, layout, start, last.start)
    if goes_before(next, last, format, before) { break }
    last = next
  }

  last.end()
}
