// Merges two sorted runs of records that lie side by side.

import ./framing { Prefix, Record, record_around }
import ./short_merge { merge_through_scratch }
import ./rotation { rotate }

// A merge of up to this many times the scratch area is faster through that than by more rotations.
const short_merge_ratio = 8

// Where a run is divided. The records before `low_end` go before the pivot, and those from
// `high_start` on go after it. Between the two is the pivot itself, or nothing in the other run.
data Cut { low_end: Int, high_start: Int }

// Merges bytes[..middle] with bytes[middle..], and returns how many bytes it copied.
//
// It takes a pivot from the middle of the longer run, and rotates the left run's high records past
// the right run's low ones. That puts the pivot in its place, with a smaller merge on each side.
// Each of those has at most half of the longer run, so the recursion is shallow whatever `before`
// answers.
pub fn merge<E>(
  edit bytes: [u8],
  middle: Int,
  prefix: Prefix,
  edit scratch: [u8],
  before: fn([u8], [u8]) -> Bool fails E,
) -> Int fails E {
  if middle == 0 or middle == bytes.size { return 0 }
  if bytes.size <= short_merge_ratio * scratch.size {
    return merge_through_scratch(edit bytes, middle, prefix, edit scratch, before)
  }

  (left, right) = find_cuts(bytes[..middle], bytes[middle..], prefix, before)
  crossing = middle - left.low_end
  var moved = rotate(edit bytes[left.low_end..middle + right.high_start], crossing, edit scratch)

  low_end = left.low_end + right.low_end
  high_start = left.high_start + right.high_start
  moved += merge(edit bytes[..low_end], left.low_end, prefix, edit scratch, before)
  moved + merge(edit bytes[high_start..], middle - left.high_start, prefix, edit scratch, before)
}

// Chooses a pivot, and cuts both runs at it. A record that ties with the pivot stays on its own
// run's side of it, which keeps the sort stable.
fn find_cuts<E>(
  left: [u8],
  right: [u8],
  prefix: Prefix,
  before: fn([u8], [u8]) -> Bool fails E,
) -> (Cut, Cut) fails E {
  if left.size >= right.size {
    pivot = record_around(left, prefix, 0, left.size / 2)
    (cut_around(pivot), search(right, prefix, payload => before(payload, pivot.payload_in(left))))
  } else {
    pivot = record_around(right, prefix, 0, right.size / 2)
    cut = search(left, prefix, payload => not before(pivot.payload_in(right), payload))
    (cut, cut_around(pivot))
  }
}

fn cut_around(pivot: Record) -> Cut { Cut { low_end: pivot.start, high_start: pivot.end } }

// Finds where a run's low records end, by a binary search over its bytes.
fn search<E>(run: [u8], prefix: Prefix, is_low: fn([u8]) -> Bool fails E) -> Cut fails E {
  var low = 0, high = run.size
  while low < high {
    record = record_around(run, prefix, low, low + (high - low) / 2)
    if is_low(record.payload_in(run)) { low = record.end } else { high = record.start }
  }

  Cut { low_end: low, high_start: low }
}
