// Merges runs that are at most a few times as long as the scratch area, with no searching.

import ./records { Format, copy_record, record_at }
import ./rotation { rotate }

// Merges bytes[..middle] with bytes[middle..], and returns how many bytes it copied.
//
// Each round merges a batch of records into the scratch area, slides what remains of the left run
// over the gap that the right run's records left, and copies the batch in ahead of it. Nothing is
// compared while a record is out of the buffer, so a comparison that fails loses nothing.
pub fn merge_through_scratch<E>(
  edit bytes: [u8],
  middle: Int,
  format: any Format,
  edit scratch: [u8],
  before: fn([u8], [u8]) -> Bool fails E,
) -> Int fails E {
  // What remains of the runs is left..right and right..bytes.size.
  var left = 0, right = middle, moved = 0
  while left < right < bytes.size {
    head = record_at(bytes, format, right)
    size = head.size()
    waiting = record_at(bytes, format, left)
    if not before(head.payload(), waiting.payload()) {
      left = waiting.end()
    } else if size > scratch.size {
      moved += rotate(edit bytes[left..right + size], right - left, edit scratch)
      left += size
      right += size
    } else {
      scratch[..size].copy_from(bytes[right..right + size])
      (next_left, next_right) =
        fill_batch(bytes, left, right, right + size, format, edit scratch[size..], before)
      batch_size = (next_left - left) + (next_right - right)
      remaining = right - next_left
      bytes.copy_items(next_left, left + batch_size, remaining)
      bytes[left..left + batch_size].copy_from(scratch[..batch_size])
      moved += 2 * batch_size + remaining
      left += batch_size
      right = next_right
    }
  }

  moved
}

// Merges bytes[left_start..left_end] and bytes[right_start..] into `batch`, until a record doesn't
// fit or a run ends. Returns where each run's remaining records start.
fn fill_batch<E>(
  bytes: [u8],
  left_start: Int,
  left_end: Int,
  right_start: Int,
  format: any Format,
  edit batch: [u8],
  before: fn([u8], [u8]) -> Bool fails E,
) -> (Int, Int) fails E {
  var left = left_start, right = right_start, filled = 0
  while left < left_end and right < bytes.size {
    a = record_at(bytes, format, left)
    b = record_at(bytes, format, right)
    is_right = before(b.payload(), a.payload())
    start = if is_right { right } else { left }
    size = if is_right { b.size() } else { a.size() }
    if size > batch.size - filled { break }
    copy_record(bytes[start..], edit batch[filled..], size)
    filled += size
    left = if is_right { left } else { a.end() }
    right = if is_right { b.end() } else { right }
  }

  (left, right)
}
