// Sorts an index of records, whose entries are their offsets.

import ./records { Format, Record, record_at }

pub const entry_size = 4

// The entries are first sorted in groups of this many.
const group_size = 8

// A merge looks for this many bytes of entries that can be taken from one run at once.
const block_size = 64

// It takes this many steps from each end before it looks again.
const max_steps = 16

// A stable merge sort, whose passes go back and forth between the index and the spare space.
pub simd fn sort_index<E>(
  edit index: [u8],
  edit spare: [u8],
  bytes: [u8],
  format: any Format,
  before: fn(Record, Record) -> Bool fails E,
) fails E {
  require index.size == spare.size

  var width = group_size * entry_size
  for start in 0..index.size by group_size * entry_size {
    sort_group(edit index[start..min(start + width, index.size)], bytes, format, before)
  }

  while width < index.size {
    merge_pass(index, edit spare, width, bytes, format, before)
    if 2 * width >= index.size { return index.copy_from(spare) }
    merge_pass(spare, edit index, 2 * width, bytes, format, before)
    width *= 4
  }
}

// Compares every pair, and counts the entries that go before each one. That's more comparisons than
// a merge would make, but none waits for another, and each record is only read once.
inline fn sort_group<E>(
  edit group: [u8],
  bytes: [u8],
  format: any Format,
  before: fn(Record, Record) -> Bool fails E,
) fails E {
  count = group.size / entry_size
  first = record_at(bytes, format, group.load_le32(0))
  var entries = [u32(0); group_size], records = [first; group_size], places = [0; group_size]
  for j in 0..group_size {
    if j == count { break }
    entries[j] = group.load_le32(j * entry_size)
    records[j] = record_at(bytes, format, entries[j])
    places[j] = j
    for i in 0..j {
      is_before = Int(before(records[j], records[i]))
      places[i] += is_before
      places[j] -= is_before
    }
  }

  // If `before` contradicts itself, two entries may have the same place.
  var taken = 0
  for j in 0..group_size {
    if j == count { break }
    taken |= 1 << places[j]
  }

  if taken != (1 << count) - 1 { return }
  for j in 0..group_size {
    if j == count { break }
    group.store_le32(places[j] * entry_size, entries[j])
  }
}

// Merges each pair of neighboring runs, which are `width` bytes long.
simd fn merge_pass<E>(
  from: [u8],
  edit to: [u8],
  width: Int,
  bytes: [u8],
  format: any Format,
  before: fn(Record, Record) -> Bool fails E,
) fails E {
  var start = 0
  while start < from.size {
    end = min(start + 2 * width, from.size)
    merge_entries(from[start..end], min(width, end - start), edit to[start..end], (a, b) => {
      before(record_at(bytes, format, a), record_at(bytes, format, b))
    })

    start = end
  }
}

// Merges from both ends at once, since each comparison has to wait for the one before it and the
// two ends don't wait for each other. Neither end can use up a run in as many steps as the shorter
// has. Between rounds of steps, it takes any block that goes before the other run's first entry.
inline fn merge_entries<E>(
  from: [u8],
  middle: Size,
  edit to: [u8],
  before: fn(u32, u32) -> Bool fails E,
) fails E {
  require from.size == to.size, middle <= from.size

  var left = 0, left_end: Int = middle, right: Int = middle, right_end: Int = from.size
  var front = 0, back: Int = from.size
  loop {
    shorter = min(left_end - left, right_end - right)
    if shorter <= 0 { break }
    last = block_size - entry_size
    if left_end - left > block_size
        and not before(from.load_le32(right), from.load_le32(left + last)) {
      to[front..][..block_size].copy_from(from[left..][..block_size])
      left += block_size
      front += block_size
      continue
    }

    if right_end - right > block_size
        and before(from.load_le32(right + last), from.load_le32(left)) {
      to[front..][..block_size].copy_from(from[right..][..block_size])
      right += block_size
      front += block_size
      continue
    }

    stop = front + min(shorter, max_steps * entry_size)
    while front < stop {
      to.store_le32(front, take_first(from, edit left, edit right, before))
      front += entry_size
      back -= entry_size
      to.store_le32(back, take_last(from, edit left_end, edit right_end, before))
    }
  }

  // If `before` contradicts itself, both ends may have taken one entry, and so lost another.
  if left > left_end or right > right_end { return to.copy_from(from) }
  if front < back {
    to[front..back].copy_from(
      if left < left_end { from[left..left_end] } else { from[right..right_end] }
    )
  }
}

inline fn take_first<E>(
  from: [u8],
  edit left: Int,
  edit right: Int,
  before: fn(u32, u32) -> Bool fails E,
) -> u32 fails E {
  a = from.load_le32(left)
  b = from.load_le32(right)
  is_right = before(b, a)
  step = entry_size * Int(is_right)
  left += entry_size - step
  right += step
  if is_right { b } else { a }
}

inline fn take_last<E>(
  from: [u8],
  edit left_end: Int,
  edit right_end: Int,
  before: fn(u32, u32) -> Bool fails E,
) -> u32 fails E {
  a = from.load_le32(left_end - entry_size)
  b = from.load_le32(right_end - entry_size)
  is_left = before(b, a)
  step = entry_size * Int(is_left)
  left_end -= step
  right_end -= entry_size - step
  if is_left { a } else { b }
}
