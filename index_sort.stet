// Sorts an index of records, whose entries are their offsets.

import ./layouts { Layout }
import ./packing { record_end, record_from }
import ./ranking { Order }
import ./records { Format, Record, agrees, goes_before, record_at }

part proofs/index_sort, proofs/index_order

pub const entry_size = 4

// The entries are first sorted in groups of this many.
const group_size = 8

// A merge looks for this many bytes of entries that can be taken from one run at once.
const block_size = 64

// It takes this many steps from each end before it looks again.
const max_steps = 16

// The entries of an index, as numbers.
pub spec fn entries(index: [u8]) -> [Int] {
  opaque

  claim result.size == index.size / entry_size

  range_list(0, index.size / entry_size)
    .map(i => little_endian(index[i * entry_size..(i + 1) * entry_size]))
}

// Whether each entry is the offset of a record in `bytes`.
pub spec fn is_index_of(index: [u8], bytes: [u8], layout: Layout) -> Bool {
  index.size % entry_size == 0
    and every entry in entries(index) { entry < record_end(bytes, layout, entry) <= bytes.size }
}

// The records that a list of entries names.
pub spec fn indexed(list: [Int], bytes: [u8], layout: Layout) -> [[u8]] {
  list.map(entry => record_from(bytes, layout, entry))
}

// The records that an index names.
pub spec fn listed(index: [u8], bytes: [u8], layout: Layout) -> [[u8]] {
  opaque

  claim result.size == index.size / entry_size

  indexed(entries(index), bytes, layout)
}

// These two take an entry's position in bytes.
pub inline fn entry_at(index: [u8], at: Int) -> u32 {
  proved require 0 <= at <= index.size - entry_size, at % entry_size == 0
  claim result == entries(index)[at / entry_size]

  index.load_le32(at)
}

pub inline fn set_entry(edit index: [u8], at: Int, entry: u32) {
  proved require 0 <= at <= index.size - entry_size, at % entry_size == 0
  claim entries(index) == entries(old index).with_item_at(at / entry_size, entry)

  index.store_le32(at, entry)
}

// A stable merge sort, whose passes go back and forth between the index and the spare space.
pub simd fn sort_index<E>(
  edit index: [u8],
  edit spare: [u8],
  bytes: [u8],
  format: any Format,
  before: fn(Record, Record) -> Bool fails E,
) fails E {
  spec layout = format.layout()
  spec unsorted = listed(old index, bytes, layout)
  require index.size == spare.size
  proved require is_index_of(index, bytes, layout)
  claim if succeeds { is_permutation(entries(index), entries(old index)) }
  claim if succeeds {
    every order: Order {
      if agrees(before, order, layout) and order.lowest(unsorted) >= 0 {
        order.is_sort_of(listed(index, bytes, layout), unsorted)
      }
    }
  }

  var width = group_size * entry_size, start = 0
  while start < index.size {
    invariant 0 <= start <= index.size, start % entry_size == 0
    invariant is_permutation(entries(index), entries(old index))
    invariant index[start..] == (old index)[start..]
    invariant every order: Order {
      if agrees(before, order, layout) and order.lowest(unsorted) >= 0 {
        has_runs(order, listed(index[..start], bytes, layout), unsorted, width / entry_size)
      }
    }

    spec was = index
    end = min(start + width, index.size)
    proof three_parts(index, start, end)
    sort_group(edit index[start..end], bytes, format, before)
    proof three_parts(index, start, end)
    proof run_added(index, was, old index, start, end, width, bytes, layout)
    start = end
  }

  while width < index.size {
    invariant is_permutation(entries(index), entries(old index))
    invariant every order: Order {
      if agrees(before, order, layout) and order.lowest(unsorted) >= 0 {
        has_runs(order, listed(index, bytes, layout), unsorted, width / entry_size)
      }
    }

    decreases max(0, index.size - width)

    merge_pass(index, edit spare, width, bytes, format, before)
    proof passed(spare, index, old index, width, bytes, layout)
    if 2 * width >= index.size { return index.copy_from(spare) }
    merge_pass(spare, edit index, 2 * width, bytes, format, before)
    width *= 4
  }
}

// Compares every pair, and counts the entries that go before each one. That's more comparisons than
// a merge would make, but none waits for another, and each record is only read once.
inline fn sort_group<E>(
  edit group: [u8],
  bytes: [u8],
  format: any Format,
  before: fn(Record, Record) -> Bool fails E,
) fails E {
  spec layout = format.layout()
  spec list = entries(old group)
  spec unsorted = listed(old group, bytes, layout)
  proved require is_index_of(group, bytes, layout), 0 < group.size <= group_size * entry_size
  claim if succeeds { is_permutation(entries(group), list) }
  claim if succeeds {
    every order: Order {
      if agrees(before, order, layout) and order.lowest(unsorted) >= 0 {
        order.is_sort_of(listed(group, bytes, layout), unsorted)
      }
    }
  }

  count = group.size / entry_size
  first = record_at(bytes, format, entry_at(group, 0))
  var offsets = [u32(0); group_size], records = [first; group_size], places = [0; group_size]
  for j in 0..group_size {
    invariant j <= count
    invariant every k in 0..j { offsets[k] == list[k] and 0 <= places[k] < j }
    invariant every k in 0..j { records[k].is_at(bytes, layout, list[k]) }
    invariant every order: Order {
      if agrees(before, order, layout) { are_counted(order, unsorted, places, j, 0) }
    }

    if j == count { break }
    offsets[j] = entry_at(group, j * entry_size)
    records[j] = record_at(bytes, format, offsets[j])
    places[j] = j
    for i in 0..j {
      invariant j - i <= places[j] <= j
      invariant every k in 0..j { 0 <= places[k] < j + Int(k < i) }
      invariant every order: Order {
        if agrees(before, order, layout) { are_counted(order, unsorted, places, j + 1, j - i) }
      }

      spec was = places
      is_lower = Int(goes_before(records[j], records[i], format, before))
      places[i] += is_lower
      places[j] -= is_lower
      proof pair_counted(group, places, was, i, j, is_lower, bytes, layout)
    }
  }

  // If `before` contradicts itself, two entries may have the same place.
  var taken = 0
  for j in 0..group_size {
    invariant j <= count, 0 <= taken < 1 << count
    invariant every k in 0..count { ((taken >> k) & 1 == 1) == places[..j].has(k) }

    if j == count { break }
    proof one_more_bit(taken, places[j], count)
    taken |= 1 << places[j]
  }

  proof all_bits(taken, count)
  proof all_counted(unsorted, places)
  if taken != (1 << count) - 1 { return }
  proof each_place_once(places[..count])
  for j in 0..group_size {
    invariant j <= count
    invariant every k in 0..j { entries(group)[places[k]] == list[k] }

    if j == count { break }
    set_entry(edit group, places[j] * entry_size, offsets[j])
  }

  proof scattered(entries(group), list, places[..count])
  proof group_placed(group, old group, places[..count], bytes, layout)
}

// Merges each pair of neighboring runs, which are `width` bytes long.
simd fn merge_pass<E>(
  from: [u8],
  edit to: [u8],
  width: Int,
  bytes: [u8],
  format: any Format,
  before: fn(Record, Record) -> Bool fails E,
) fails E {
  spec layout = format.layout()
  spec runs = listed(from, bytes, layout)
  proved require is_index_of(from, bytes, layout), to.size == from.size
  require 0 < width <= 1 << 58
  proved require width % entry_size == 0
  claim if succeeds { is_permutation(entries(to), entries(from)) }
  claim if succeeds {
    every order: Order {
      if agrees(before, order, layout) and are_runs(order, runs, width / entry_size) {
        has_runs(order, listed(to, bytes, layout), runs, 2 * width / entry_size)
      }
    }
  }

  var start = 0
  while start < from.size {
    invariant is_permutation(entries(to[..start]), entries(from[..start]))
    invariant every order: Order {
      if agrees(before, order, layout) and are_runs(order, runs, width / entry_size) {
        has_runs(order, listed(to[..start], bytes, layout), runs, 2 * width / entry_size)
      }
    }

    decreases from.size - start

    spec was = to
    end = min(start + 2 * width, from.size)
    proof three_parts(from, start, end)
    merge_entries(
      from[start..end],
      min(width, end - start),
      edit to[start..end],
      bytes,
      format,
      before,
    )
    proof three_parts(to, start, end)
    proof pair_is_sorted(was, from, start, end, width, bytes, layout)
    proof run_added(to, was, from, start, end, 2 * width, bytes, layout)
    start = end
  }
}

// Merges from both ends at once, since each comparison has to wait for the one before it and the
// two ends don't wait for each other. Neither end can use up a run in as many steps as the shorter
// has. Between rounds of steps, it takes any block that goes before the other run's first entry.
inline fn merge_entries<E>(
  from: [u8],
  middle: Size,
  edit to: [u8],
  bytes: [u8],
  format: any Format,
  before: fn(Record, Record) -> Bool fails E,
) fails E {
  spec layout = format.layout()
  spec pair = Pair { from, middle, bytes, layout }
  require from.size == to.size, middle <= from.size
  proved require is_index_of(from, bytes, layout), middle % entry_size == 0
  claim if succeeds { is_permutation(entries(to), entries(from)) }
  claim if succeeds {
    every order: Order {
      if agrees(before, order, layout) and pair.is_sorted(order) {
        order.is_sort_of(listed(to, bytes, layout), listed(from, bytes, layout))
      }
    }
  }

  var left = 0, left_end: Int = middle, right: Int = middle, right_end: Int = from.size
  var front = 0, back: Int = from.size
  loop {
    invariant front <= back
    invariant has_front(to, from, middle, left, right, front)
    invariant has_back(to, from, middle, left_end, right_end, back)
    invariant every order: Order {
      if agrees(before, order, layout) and pair.is_sorted(order) {
        pair.has_first(order, to, left, right) and pair.has_last(order, to, left_end, right_end)
      }
    }

    decreases back - front

    shorter = min(left_end - left, right_end - right)
    if shorter <= 0 { break }
    last = block_size - entry_size
    spec (was, was_front, was_back) = (to, front, back)
    if left_end - left > block_size
        and not is_before(
          entry_at(from, right),
          entry_at(from, left + last),
          bytes,
          format,
          before,
        ) {
      to[front..][..block_size].copy_from(from[left..][..block_size])
      proof copied(to, was, front, from, left, block_size)
      proof front_grew(to, was, from, middle, left, right, front, block_size, 0)
      proof back_stayed(to, was, from, middle, left_end, right_end, back)
      proof first_grew(pair, to, was, left, right, block_size, 0)
      proof last_stayed(pair, to, was, left_end, right_end)
      left += block_size
      front += block_size
      continue
    }

    if right_end - right > block_size
        and is_before(entry_at(from, right + last), entry_at(from, left), bytes, format, before) {
      to[front..][..block_size].copy_from(from[right..][..block_size])
      proof copied(to, was, front, from, right, block_size)
      proof front_grew(to, was, from, middle, left, right, front, 0, block_size)
      proof first_grew(pair, to, was, left, right, 0, block_size)
      proof last_stayed(pair, to, was, left_end, right_end)
      right += block_size
      front += block_size
      continue
    }

    stop = front + min(shorter, max_steps * entry_size)
    while front < stop {
      spec steps = stop - front

      invariant was_front <= front <= stop, stop % entry_size == 0, stop + steps <= back
      invariant left + steps <= middle,
        right + steps <= from.size,
        steps <= left_end,
        middle + steps <= right_end
      invariant has_front(to, from, middle, left, right, front)
      invariant has_back(to, from, middle, left_end, right_end, back)
      invariant every order: Order {
        if agrees(before, order, layout) and pair.is_sorted(order) {
          pair.has_first(order, to, left, right) and pair.has_last(order, to, left_end, right_end)
        }
      }

      decreases stop - front

      spec first = to
      take_first(from, middle, edit left, edit right, edit to, front, bytes, format, before)
      proof back_stayed(to, first, from, middle, left_end, right_end, back)
      proof last_stayed(pair, to, first, left_end, right_end)
      front += entry_size
      spec second = to
      take_last(from, middle, edit left_end, edit right_end, edit to, back, bytes, format, before)
      proof front_stayed(to, second, from, middle, left, right, front)
      proof first_stayed(pair, to, second, left, right)
      back -= entry_size
    }
  }

  proof ends_are_apart(pair, to, left, right, left_end, right_end)

  // If `before` contradicts itself, both ends may have taken one entry, and so lost another.
  if left > left_end or right > right_end { return to.copy_from(from) }
  spec was = to
  rest = if left < left_end { left } else { right }
  if front < back { to[front..back].copy_from(from[rest..rest + (back - front)]) }
  proof copied(to, was, front, from, rest, back - front)
  proof front_grew(to, was, from, middle, left, right, front, left_end - left, right_end - right)
  proof back_stayed(to, was, from, middle, left_end, right_end, back)
  proof ends_met(to, from, middle, left_end, right_end, back)
  proof first_grew(pair, to, was, left, right, left_end - left, right_end - right)
  proof last_stayed(pair, to, was, left_end, right_end)
  proof ends_joined(pair, to, left_end, right_end)
}

inline fn is_before<E>(
  a: u32,
  b: u32,
  bytes: [u8],
  format: any Format,
  before: fn(Record, Record) -> Bool fails E,
) -> Bool fails E {
  spec layout = format.layout()
  proved require a < record_end(bytes, layout, a) <= bytes.size
  proved require b < record_end(bytes, layout, b) <= bytes.size
  claim if succeeds {
    every order: Order {
      if agrees(before, order, layout) {
        order.allows(record_from(bytes, layout, a), record_from(bytes, layout, b), result)
      }
    }
  }

  goes_before(record_at(bytes, format, a), record_at(bytes, format, b), format, before)
}

// Writes the first entry that's left of the two runs at `front`.
inline fn take_first<E>(
  from: [u8],
  middle: Size,
  edit left: Int,
  edit right: Int,
  edit to: [u8],
  front: Int,
  bytes: [u8],
  format: any Format,
  before: fn(Record, Record) -> Bool fails E,
) fails E {
  spec layout = format.layout()
  spec pair = Pair { from, middle, bytes, layout }
  proved require is_index_of(from, bytes, layout), left < middle, right < from.size
  proved require has_front(to, from, middle, left, right, front)
  claim if succeeds {
    old left <= left
      and old right <= right
      and has_front(to, from, middle, left, right, front + entry_size)
  }

  claim if succeeds {
    every i, entry in entries(to) { i == front / entry_size or entry == entries(old to)[i] }
  }

  claim if succeeds {
    every order: Order {
      if agrees(before, order, layout) and pair.has_first(order, old to, old left, old right) {
        pair.has_first(order, to, left, right)
      }
    }
  }

  a = entry_at(from, left)
  b = entry_at(from, right)
  is_right = is_before(b, a, bytes, format, before)
  step = entry_size * Int(is_right)
  set_entry(edit to, front, if is_right { b } else { a })
  proof front_grew(to, old to, from, middle, left, right, front, entry_size - step, step)
  proof first_grew(pair, to, old to, left, right, entry_size - step, step)
  left += entry_size - step
  right += step
}

// Writes the last entry that's left of them just before `back`.
inline fn take_last<E>(
  from: [u8],
  middle: Size,
  edit left_end: Int,
  edit right_end: Int,
  edit to: [u8],
  back: Int,
  bytes: [u8],
  format: any Format,
  before: fn(Record, Record) -> Bool fails E,
) fails E {
  spec layout = format.layout()
  spec pair = Pair { from, middle, bytes, layout }
  proved require is_index_of(from, bytes, layout), 0 < left_end, middle < right_end
  proved require has_back(to, from, middle, left_end, right_end, back)
  claim if succeeds {
    left_end <= old left_end
      and right_end <= old right_end
      and has_back(to, from, middle, left_end, right_end, back - entry_size)
  }

  claim if succeeds {
    every i, entry in entries(to) { i == back / entry_size - 1 or entry == entries(old to)[i] }
  }

  claim if succeeds {
    every order: Order {
      if agrees(before, order, layout)
          and pair.has_last(order, old to, old left_end, old right_end) {
        pair.has_last(order, to, left_end, right_end)
      }
    }
  }

  a = entry_at(from, left_end - entry_size)
  b = entry_at(from, right_end - entry_size)
  is_left = is_before(b, a, bytes, format, before)
  step = entry_size * Int(is_left)
  set_entry(edit to, back - entry_size, if is_left { a } else { b })
  proof back_grew(to, old to, from, middle, left_end, right_end, back, step, entry_size - step)
  proof last_grew(pair, to, old to, left_end, right_end, step, entry_size - step)
  left_end -= step
  right_end -= entry_size - step
}
