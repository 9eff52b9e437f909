// Merges two sorted runs of records that lie side by side.
//
// A record is dominant if it has most of its run's bytes, and the merge avoids moving one many
// times. That may be a record of any size. Large ones, of over 1 MiB, are left to large_merge.stet.

import ./counting { add_moves, changed_count }
import ./depth { fewer_halvings, halvings }
import ./layouts { Layout }
import ./marks {
  align_marks, all_are_loaded, are_in_order, are_marks_of, are_readable, is_window, mark_at,
  mark_count, mark_size, marks_before, offsets, part_of, rotate_marks, walk_marks, window_followed,
}
import ./ordering { between, is_sorted_from }
import ./packing { exchanged, has_same_records, is_boundary, is_rearranged, record_from }
import ./ranking { Order }
import ./records { Format, Record, agrees, end_of_low, goes_before, record_around, record_at }
import ./rotation { rotate }
import ./runs {
  Runs, merge_begun, merge_divided, merge_ended, merge_went_on, one_side_merged, rest_merged,
}
import ./short_merge { merge_through_scratch }

part proofs/merging

// A run of up to this size is merged faster through the scratch area than by more rotations. It's
// relatively more for a small area, where finding a cut costs as much as several slides.
fn short_run_size(scratch_size: Size) -> Int { min(12 * scratch_size, 4 * scratch_size + 4096) }

// A long merge with fewer marks than this makes a list of its own, with `own_marks` in it.
const min_marks = 4
const own_marks = 32

// No more than this many of those lists are on the stack at once. Each usually serves a tenth as
// many bytes as the one before, but around a dominant record it may serve nearly as many.
const max_lists = 5
type ListCount = Int where 0 <= it <= max_lists

// The most calls that can be nested in a merge of these runs: one each time that it halves, and two
// for each list of marks. As the recursion's measure, this is proved to limit its depth.
spec fn depth_limit(runs: Runs, free_lists: ListCount) -> Int {
  halvings(runs.end - runs.start) + 2 * free_lists
}

// Where two runs are divided. Every record before the cuts goes before every record after them. The
// `placed` bytes at the left cut go between the two, so they need no more merging.
data Cuts { left: Size, right: Size, placed: Size = 0 }

// Whether the cuts are between records, and leave two merges that are each smaller.
spec fn Cuts.divide(self, runs: Runs, bytes: [u8], layout: Layout) -> Bool {
  split = @left + (@right - runs.middle)
  runs.start <= @left <= @left + @placed <= runs.middle <= @right <= runs.end
    and runs.start < split + @placed
    and split < runs.end
    and is_boundary(bytes, layout, @left)
    and is_boundary(bytes, layout, @left + @placed)
    and is_boundary(bytes, layout, @right)
}

// A piece of a merge that's still to do. Its marks are at bytes first..last of the list.
data Job { runs: Runs, first: Size, last: Size }

// Returns the low and the high job that are left, once the bytes between the cuts have been rotated
// along with this job's `own` marks.
inline fn Job.sides(self, cuts: Cuts, own: [u8]) -> (Job, Job) {
  proved require are_readable(own), are_in_order(offsets(own), 0, offsets(own).size)

  split = cuts.left + (cuts.right - @runs.middle)
  low = Runs { start: @runs.start, middle: cuts.left, end: split }
  high = Runs { start: split + cuts.placed, middle: cuts.right, end: @runs.end }
  low_last = @first + mark_size * marks_before(own, split)
  high_first = if cuts.placed == 0 {
    low_last
  } else {
    @first + mark_size * marks_before(own, high.start)
  }

  (Job { ..self, runs: low, last: low_last }, Job { ..self, runs: high, first: high_first })
}

// What a merge does next. A cut leaves two smaller merges, and each of the others finishes it.
type Step = cut(Cuts) | make_marks | use_scratch

// A short merge goes through the scratch area, and any other is cut at a mark. If it has no mark to
// cut at, only a long one is worth making marks for, or else walking to a pivot.
inline fn next_step<E>(
  bytes: [u8],
  runs: Runs,
  marks: [u8],
  are_marks_new: Bool,
  free_lists: ListCount,
  scratch_size: Size,
  format: any Format,
  before: fn(Record, Record) -> Bool fails E,
) -> Step fails E {
  spec layout = format.layout()
  proved require runs.are_in(bytes, layout), runs.start < runs.middle < runs.end
  proved require are_marks_of(marks, bytes, layout, runs.start, runs.end)
  claim if succeeds and result is :make_marks { free_lists > 0 }
  claim if succeeds and result is :cut(cuts) { cuts.divide(runs, bytes, layout) }
  claim if succeeds and result is :cut(cuts) {
    every order: Order {
      if agrees(before, order, layout) and runs.are_sorted(order, bytes, layout) {
        runs.are_cut_at(order, bytes, layout, cuts.left, cuts.right, cuts.placed)
      }
    }
  }

  shorter = min(runs.middle - runs.start, runs.end - runs.middle)
  if shorter <= short_run_size(scratch_size) { return :use_scratch }
  is_long = shorter > 2 * short_run_size(scratch_size) and not are_marks_new
  if is_long and free_lists > 0 and mark_count(marks) < min_marks { return :make_marks }
  if find_cuts(bytes, runs, marks, format, before) is some(cuts) { return :cut(cuts) }
  if not is_long { return :use_scratch }
  if free_lists > 0 { return :make_marks }
  :cut(cut_by_walking(bytes, runs, runs.start, marks, format, before))
}

// Merges the runs, keeps their marks at records, and returns how many bytes it copied.
//
// A long merge cuts both runs, and rotates the left run's high records past the right run's low
// ones, which leaves two smaller merges. It recurses into the smaller of those, and also for each
// new list of marks. If `are_marks_new`, it makes no others before its first cut.
pub fn merge<E>(
  edit bytes: [u8],
  runs: Runs,
  edit marks: [u8],
  format: any Format,
  edit scratch: [u8],
  before: fn(Record, Record) -> Bool fails E,
  free_lists: ListCount = max_lists,
  are_marks_new: Bool = false,
) -> Int fails E {
  spec layout = format.layout()
  proved require runs.are_in(bytes, layout),
    are_marks_of(marks, bytes, layout, runs.start, runs.end)
  claim has_same_records(bytes, old bytes, layout)
  claim if succeeds { changed_count(bytes, old bytes) <= result }
  claim if succeeds {
    is_rearranged(bytes, old bytes, layout, runs.start, runs.end)
  }

  claim if succeeds { are_marks_of(marks, bytes, layout, runs.start, runs.end) }
  claim if succeeds {
    every order: Order {
      if agrees(before, order, layout) and runs.are_sorted(order, old bytes, layout) {
        is_sorted_from(order, bytes, old bytes, layout, runs.start, runs.end)
      }
    }
  }

  claim terminates
  decreases depth_limit(runs, free_lists) + 1

  var rest = Job { runs, first: 0, last: marks.size }, moved = 0
  while rest.runs.start < rest.runs.middle < rest.runs.end {
    invariant rest.runs.are_in(bytes, layout)
    invariant runs.start <= rest.runs.start, rest.runs.end <= runs.end
    invariant is_rearranged(bytes, old bytes, layout, runs.start, runs.end)
    invariant are_marks_of(marks, bytes, layout, runs.start, runs.end), rest.has_window(marks)
    invariant changed_count(bytes, old bytes) <= moved
    invariant every order: Order {
      if agrees(before, order, layout) and runs.are_sorted(order, old bytes, layout) {
        rest.runs.are_left_of(order, bytes, runs, old bytes, layout)
      }
    }

    decreases rest.runs.size()

    spec (was, was_marks) = (bytes, marks)
    proof fewer_halvings(rest.runs.size(), runs.size())
    proof part_of(marks, rest.first, rest.last)
    edit own = marks[rest.first..rest.last]
    are_new = are_marks_new and rest.runs == runs
    step = next_step(bytes, rest.runs, own, are_new, free_lists, scratch.size, format, before)
    step_moves = match step {
      :cut(cuts) => rotate_between(edit bytes, cuts, rest.runs, edit own, format, edit scratch)
      :make_marks => merge_with_new_marks(
        edit bytes,
        rest.runs,
        edit own,
        format,
        edit scratch,
        before,
        free_lists,
      )
      :use_scratch =>
        merge_through_scratch(edit bytes, rest.runs, edit own, format, edit scratch, before)
    }

    add_moves(edit moved, step_moves)
    proof job_changed(rest, marks, was_marks, bytes, was, old bytes, runs, layout)
    :cut(cuts) = step else {
      proof rest_merged(bytes, was, rest.runs, old bytes, runs, layout)
      return moved
    }

    (low, high) = rest.sides(cuts, own)
    proof part_of(marks, rest.first, rest.last)
    prove low.has_window(marks), high.has_window(marks)
    proof merge_divided(bytes, was, rest.runs, cuts.left, cuts.right, cuts.placed, layout)
    spec (cut, cut_marks) = (bytes, marks)

    (smaller, larger) = if low.runs.size() <= high.runs.size() { (low, high) } else { (high, low) }

    // Without this step and the loop's last, the search is too long to repeat for each comparison.
    prove smaller.is_in(bytes, marks, layout), larger.is_in(bytes, marks, layout)
    proof fewer_halvings(smaller.runs.size(), runs.size())
    proof part_of(marks, smaller.first, smaller.last)
    edit its_marks = marks[smaller.first..smaller.last]
    more = merge(edit bytes, smaller.runs, edit its_marks, format, edit scratch, before, free_lists)
    add_moves(edit moved, more)
    proof job_changed(smaller, marks, cut_marks, bytes, cut, old bytes, runs, layout)
    proof one_side_merged(
      bytes, cut, was, rest.runs, low.runs, high.runs, smaller.runs, larger.runs, layout,
    )
    proof merge_went_on(bytes, larger.runs, was, rest.runs, old bytes, runs, layout)
    prove larger.is_in(bytes, marks, layout)  // Merging the smaller side left it alone.
    rest = larger
  }

  proof merge_ended(bytes, rest.runs, old bytes, runs, layout)
  moved
}

// Merges runs that are too long for the marks that they have. Being `simd` keeps it from being
// inlined, which would put its list in the frame of every level of the recursion.
simd fn merge_with_new_marks<E>(
  edit bytes: [u8],
  runs: Runs,
  edit marks: [u8],
  format: any Format,
  edit scratch: [u8],
  before: fn(Record, Record) -> Bool fails E,
  free_lists: ListCount,
) -> Int fails E {
  spec layout = format.layout()
  proved require free_lists > 0
  proved require runs.are_in(bytes, layout),
    are_marks_of(marks, bytes, layout, runs.start, runs.end)
  claim has_same_records(bytes, old bytes, layout)
  claim if succeeds { changed_count(bytes, old bytes) <= result }
  claim if succeeds {
    is_rearranged(bytes, old bytes, layout, runs.start, runs.end)
  }

  claim if succeeds { are_marks_of(marks, bytes, layout, runs.start, runs.end) }
  claim if succeeds {
    every order: Order {
      if agrees(before, order, layout) and runs.are_sorted(order, old bytes, layout) {
        is_sorted_from(order, bytes, old bytes, layout, runs.start, runs.end)
      }
    }
  }

  decreases depth_limit(runs, free_lists)

  var room = [u8(0); own_marks * mark_size]
  proof packing.same_start(bytes[..runs.end], bytes, layout, runs.end)
  count = walk_marks(bytes[..runs.end], runs.start, format, edit room)
  proof part_of(room, 0, count * mark_size)
  edit own = room[..count * mark_size]
  moved = merge(
    edit bytes,
    runs,
    edit own,
    format,
    edit scratch,
    before,
    free_lists - 1,
    are_marks_new: true,
  )
  proof all_are_loaded(own)
  align_marks(edit marks, runs.start, runs.end, own)
  moved
}

// Rotates the bytes between the cuts about the runs' middle, along with their marks.
fn rotate_between(
  edit bytes: [u8],
  cuts: Cuts,
  runs: Runs,
  edit marks: [u8],
  format: any Format,
  edit scratch: [u8],
) -> Int {
  spec layout = format.layout()
  spec split = cuts.left + (cuts.right - runs.middle)
  require cuts.left <= runs.middle <= cuts.right <= bytes.size
  proved require runs.are_in(bytes, layout), cuts.divide(runs, bytes, layout)
  proved require are_marks_of(marks, bytes, layout, runs.start, runs.end)
  claim bytes == exchanged(old bytes, cuts.left, runs.middle, cuts.right)
  claim is_rearranged(bytes, old bytes, layout, cuts.left, cuts.right)
  claim changed_count(bytes, old bytes) <= result
  claim is_boundary(bytes, layout, split), is_boundary(bytes, layout, split + cuts.placed)
  claim are_marks_of(marks, bytes, layout, runs.start, runs.end)

  (left, right) = (runs.middle - cuts.left, cuts.right - runs.middle)
  if left == 0 or right == 0 { return 0 }
  first = mark_size * marks_before(marks, cuts.left)
  last = mark_size * marks_before(marks, cuts.right)
  proof part_of(marks, first, last)
  edit crossing = marks[first..last]
  rotate_marks(edit crossing, marks_before(crossing, runs.middle), right, left, edit scratch)
  moved = rotate(edit bytes[cuts.left..cuts.right], left, edit scratch)
  proof packing.rotation_keeps_records(bytes, old bytes, layout, cuts.left, runs.middle, cuts.right)
  proof counting.changed_only(bytes, old bytes, old bytes, cuts.left, cuts.right)
  prove are_marks_of(crossing, bytes, layout, cuts.left, cuts.right)
  proof window_followed(
    marks,
    old marks,
    first,
    last,
    bytes,
    old bytes,
    layout,
    runs.start,
    cuts.left,
    cuts.right,
    runs.end,
  )
  moved
}

// A search through one run. The records before `low` are below the cut, and `next` is the following
// mark, or else the run's end.
data Search { low: Size, next: Size, end: Size, index: Size }

spec fn Search.is_in(self, start: Int, end: Int, bytes: [u8], layout: Layout) -> Bool {
  start <= @low < @next <= @end == end
    and is_boundary(bytes, layout, @low)
    and is_boundary(bytes, layout, @next)
}

inline fn Search.new(marks: [u8], index: Size, start: Size, end: Size) -> Search {
  proved require are_readable(marks)

  var search = Search { low: start, next: start, end, index }
  search.advance(marks)
  search
}

inline fn Search.has_mark(self) -> Bool { @next < @end }

inline fn Search.advance(edit self, marks: [u8]) {
  proved require are_readable(marks)
  claim @low == old @next, @end == old @end
  claim @next == @end or (@low < @next < @end and offsets(marks).has(@next))

  @low = @next
  while @index < mark_count(marks) and mark_at(marks, @index) <= @low { @index += 1 }
  @next = if @index < mark_count(marks) { min(mark_at(marks, @index), @end) } else { @end }
}

// Walks on as far as the next mark, and returns the first record that isn't low.
inline fn Search.finish<E>(
  self,
  bytes: [u8],
  format: any Format,
  pivot: Record,
  are_ties_low: Bool,
  before: fn(Record, Record) -> Bool fails E,
) -> Size fails E {
  proved require @is_in(@low, @end, bytes, format.layout()), pivot.is_real(format.layout())

  end_of_low(bytes, format, @low, @next, pivot, are_ties_low, before)
}

// Cuts both runs at a marked record, the pivot. If no mark is inside a run, it returns none.
//
// It goes through the marked records in their merged order, until about as many bytes are low as
// the left run has. The two ranges that have to cross are then nearly the same size, which is the
// cheapest rotation. A tie stays on its own run's side of the pivot, which keeps the sort stable.
//
// Being `simd` keeps it from being inlined, which would add to the frame of every level of the
// recursion, and most for a layout.
simd fn find_cuts<E>(
  bytes: [u8],
  runs: Runs,
  marks: [u8],
  format: any Format,
  before: fn(Record, Record) -> Bool fails E,
) -> Cuts? fails E {
  spec layout = format.layout()
  proved require runs.are_in(bytes, layout), runs.start < runs.middle < runs.end
  proved require are_marks_of(marks, bytes, layout, runs.start, runs.end)
  claim if succeeds and result is some(cuts) { cuts.divide(runs, bytes, layout) }
  claim if succeeds and result is some(cuts) {
    every order: Order {
      if agrees(before, order, layout) and runs.are_sorted(order, bytes, layout) {
        runs.are_cut_at(order, bytes, layout, cuts.left, cuts.right, cuts.placed)
      }
    }
  }

  var left = Search(marks, 0, runs.start, runs.middle)
  var right = Search(marks, marks_before(marks, runs.middle), runs.middle, runs.end)
  proof search_in_run(left, runs.start, bytes, layout)
  while left.has_mark() or right.has_mark() {
    invariant left.is_in(runs.start, runs.middle, bytes, layout)
    invariant right.is_in(runs.middle, runs.end, bytes, layout)
    invariant every order: Order {
      if agrees(before, order, layout) and runs.are_sorted(order, bytes, layout) {
        are_in_step(order, left, right, runs, bytes, layout)
      }
    }

    decreases max(0, left.end - left.next) + max(0, right.end - right.next)

    // The second test keeps a dominant record from being rotated past the right run a mark at a
    // time.
    crossing = right.next - runs.middle
    is_far_enough = crossing >= runs.middle - left.next and 2 * crossing >= runs.middle - left.low
    is_right = not left.has_mark()
      or (right.has_mark()
        and goes_before(
          record_at(bytes, format, right.next),
          record_at(bytes, format, left.next),
          format,
          before,
        ))

    if is_right { right.advance(marks) } else { left.advance(marks) }
    proof search_in_run(left, runs.start, bytes, layout)
    proof search_in_run(right, runs.middle, bytes, layout)
    if not is_far_enough and (left.has_mark() or right.has_mark()) { continue }
    if not is_far_enough and runs.middle - left.low > 2 * (runs.end - runs.middle) {
      return cut_by_walking(bytes, runs, left.low, marks, format, before)
    }

    if is_right {
      pivot = record_at(bytes, format, right.low)
      cut = left.finish(bytes, format, pivot, are_ties_low: true, before)
      proof search_ended(left, runs.start, cut, bytes, layout)
      return Cuts { left: cut, right: right.low }
    }

    pivot = record_at(bytes, format, left.low)
    cut = right.finish(bytes, format, pivot, are_ties_low: false, before)
    proof search_ended(right, runs.middle, cut, bytes, layout)
    return Cuts { left: left.low, right: cut }
  }

  none
}

// Cuts at the record in the middle of what follows the left run's last mark, and places that
// record.
//
// It's for when those bytes far outweigh the right run, as they do if they have a dominant record.
// A cut at a mark would rotate all of them, and might pass very little of the right run. It's also
// for a long merge that has no marks and may not make any. It's `simd` for the same reason as
// `find_cuts`.
simd fn cut_by_walking<E>(
  bytes: [u8],
  runs: Runs,
  last_mark: Size,
  marks: [u8],
  format: any Format,
  before: fn(Record, Record) -> Bool fails E,
) -> Cuts fails E {
  spec layout = format.layout()
  proved require runs.are_in(bytes, layout), runs.start <= last_mark < runs.middle < runs.end
  proved require is_boundary(bytes, layout, last_mark),
    are_marks_of(marks, bytes, layout, runs.start, runs.end)
  claim if succeeds { result.divide(runs, bytes, layout) }
  claim if succeeds {
    every order: Order {
      if agrees(before, order, layout) and runs.are_sorted(order, bytes, layout) {
        runs.are_cut_at(order, bytes, layout, result.left, result.right, result.placed)
      }
    }
  }

  pivot = record_around(bytes, format, last_mark, last_mark + (runs.middle - last_mark) / 2)
  var right = Search(marks, marks_before(marks, runs.middle), runs.middle, runs.end)
  proof ordering.record_in_run(bytes, layout, runs.start, pivot.start, runs.middle)
  while right.has_mark()
      and goes_before(record_at(bytes, format, right.next), pivot, format, before) {
    invariant right.is_in(runs.middle, runs.end, bytes, layout)
    invariant every order: Order {
      if agrees(before, order, layout) and runs.are_sorted(order, bytes, layout) {
        order.highest(between(bytes, layout, runs.middle, right.low)) < pivot.rank(order, layout)
      }
    }

    decreases right.end - right.next

    right.advance(marks)
    proof search_in_run(right, runs.middle, bytes, layout)
  }

  proof search_in_run(right, runs.middle, bytes, layout)
  cut = right.finish(bytes, format, pivot, are_ties_low: false, before)
  proof search_ended(right, runs.middle, cut, bytes, layout)
  Cuts { left: pivot.start, right: cut, placed: pivot.size() }
}
