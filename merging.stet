// Merges two sorted runs of records that lie side by side.

import ./records { Format, Record, record_around, record_at }
import ./marks { Marks, mark_size, no_marks, write_marks }
import ./rotation { rotate }
import ./short_merge { merge_through_scratch }

// A merge of up to this many times the scratch area is faster through that than by more rotations.
const short_merge_ratio = 16

// A list of marks may take one part in this many of the scratch area that's free.
const marks_share = 4

// A shorter list doesn't repay the walk that makes it, and a longer one gains nothing more.
const min_marks = 16
const max_marks = 4096

// What's known of the two runs that a slice holds.
data Runs { middle: Int, left_marks: Marks, right_marks: Marks }

// Where a run is divided. The records before `low_end` go before the pivot, and those from
// `high_start` on go after it. Between the two is the pivot itself, or nothing in the other run.
data Cut { low_end: Int, high_start: Int }

// Merges bytes[..middle] with bytes[middle..], and returns how many bytes it copied.
pub fn merge<E>(
  edit bytes: [u8],
  middle: Int,
  format: any Format,
  edit scratch: [u8],
  before: fn([u8], [u8]) -> Bool fails E,
) -> Int fails E {
  runs = Runs { middle, left_marks: no_marks(), right_marks: no_marks() }
  merge_runs(edit bytes, runs, format, edit scratch, before)
}

fn merge_runs<E>(
  edit bytes: [u8],
  runs: Runs,
  format: any Format,
  edit scratch: [u8],
  before: fn([u8], [u8]) -> Bool fails E,
) -> Int fails E {
  if runs.middle == 0 or runs.middle == bytes.size { return 0 }
  if bytes.size <= short_merge_ratio * scratch.size {
    whole = short_merge.Runs { start: 0, middle: runs.middle, end: bytes.size }
    return merge_through_scratch(edit bytes, whole, format, edit scratch, before)
  }

  table_size = mark_size * marks_wanted(bytes.size, runs.left_marks, scratch.size)

  // allow(may-not-terminate): Each split halves the longer run, whatever `before` answers.
  if table_size == 0 {
    return split_and_merge(edit bytes, runs, format, edit scratch, before)
  }

  // Any earlier list stays where it is, since the merge that made it has other pieces to come.
  scratch.edit_split(table_size, (edit table, edit free) => {
    spacing = write_marks(bytes, format, edit table)
    marks = Marks(table, spacing)
    marked = Runs { middle: runs.middle, left_marks: marks, right_marks: marks.skip(runs.middle) }
    split_and_merge(edit bytes, marked, format, edit free, before)
  })
}

// Returns how many new marks a merge should make. It makes none while it has enough from a larger
// merge, if it will only be split once more, or if there's no room.
fn marks_wanted(size: Int, marks: Marks, scratch_size: Int) -> Int {
  if marks.count_in(size) >= 4 or size <= 2 * short_merge_ratio * scratch_size { return 0 }
  count = min(scratch_size / marks_share / mark_size, max_marks)
  if count >= min_marks { count } else { 0 }
}

// Takes a pivot from the middle of the longer run, and rotates the left run's high records past the
// right run's low ones. That puts the pivot in its place, with a smaller merge on each side. Each
// of those has at most half of the longer run, so the recursion is shallow whatever `before`
// answers.
fn split_and_merge<E>(
  edit bytes: [u8],
  runs: Runs,
  format: any Format,
  edit scratch: [u8],
  before: fn([u8], [u8]) -> Bool fails E,
) -> Int fails E {
  (left, right) = find_cuts(bytes, runs, format, before)
  crossing = runs.middle - left.low_end
  var moved =
    rotate(edit bytes[left.low_end..runs.middle + right.high_start], crossing, edit scratch)

  low = Runs { ..runs, middle: left.low_end }
  high = Runs {
    middle: runs.middle - left.high_start,
    left_marks: runs.left_marks.skip(left.high_start),
    right_marks: runs.right_marks.skip(right.high_start),
  }

  moved += merge_runs(edit bytes[..left.low_end + right.low_end], low, format, edit scratch, before)
  moved + merge_runs(
    edit bytes[left.high_start + right.high_start..],
    high,
    format,
    edit scratch,
    before,
  )
}

// Chooses a pivot, and cuts both runs at it. A record that ties with the pivot stays on its own
// run's side of it, which keeps the sort stable.
fn find_cuts<E>(
  bytes: [u8],
  runs: Runs,
  format: any Format,
  before: fn([u8], [u8]) -> Bool fails E,
) -> (Cut, Cut) fails E {
  left = bytes[..runs.middle]
  right = bytes[runs.middle..]
  if left.size >= right.size {
    pivot = middle_record(left, runs.left_marks, format)
    cut = search(right, runs.right_marks, format, payload => before(payload, pivot.payload()))
    (cut_around(pivot), cut)
  } else {
    pivot = middle_record(right, runs.right_marks, format)
    cut = search(left, runs.left_marks, format, payload => not before(pivot.payload(), payload))
    (cut, cut_around(pivot))
  }
}

fn middle_record(run: [u8], marks: Marks, format: any Format) -> Record {
  record_around(run, format, marks.boundary_before(run.size / 2), run.size / 2)
}

fn cut_around(pivot: Record) -> Cut { Cut { low_end: pivot.start, high_start: pivot.end() } }

// Finds where a run's low records end, and only walks once there are no marks left to try. It
// probes a quarter of the way along and not half, since a walk that goes too far is wasted.
fn search<E>(run: [u8], marks: Marks, format: any Format, is_low: fn([u8]) -> Bool fails E) -> Cut
    fails E {
  var low = 0, high = run.size
  while low < high {
    target = low + (high - low) / 4
    marked = marks.boundary_before(target)
    record = if marked > low {
      record_at(run, format, marked)
    } else {
      record_around(run, format, low, target)
    }

    if is_low(record.payload()) { low = record.end() } else { high = record.start }
  }

  Cut { low_end: low, high_start: low }
}
