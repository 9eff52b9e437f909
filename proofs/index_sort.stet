part of index_sort

// The entries at bytes start..end of an index.
spec fn between(index: [u8], start: Int, end: Int) -> [Int] {
  require 0 <= start <= end <= index.size

  entries(index)[start / entry_size..end / entry_size]
}

spec fn is_span(index: [u8], start: Int, end: Int) -> Bool {
  0 <= start <= end <= index.size and start % entry_size == 0 and end % entry_size == 0
}

pub proof fn part_of(index: [u8], start: Int, end: Int) {
  require 0 <= start <= end <= index.size, start % entry_size == 0, end % entry_size == 0
  claim entries(index[start..end]) == entries(index)[start / entry_size..end / entry_size]
}

proof fn three_parts(index: [u8], start: Int, end: Int) {
  require is_span(index, start, end), index.size % entry_size == 0
  claim entries(index[..end]) == entries(index[..start]) + entries(index[start..end])
  claim entries(index) == entries(index[..end]) + entries(index[end..])
  claim entries(index[start..end]) == between(index, start, end)
}

// Copying whole entries' bytes copies those entries, and changes no others.
proof fn copied(to: [u8], was: [u8], at: Int, from: [u8], start: Int, size: Int) {
  require is_span(was, at, at + size),
    is_span(from, start, start + size),
    was.size % entry_size == 0
  require to == was[..at] + from[start..start + size] + was[at + size..]
  claim entries(to)
    == between(was, 0, at) + between(from, start, start + size) + between(was, at + size, was.size)
}

proof fn one_more_bit(bits: Int, place: Int, count: Int) {
  require 0 <= place < count <= group_size, 0 <= bits < 1 << count
  claim 0 <= (bits | (1 << place)) < 1 << count
  claim every k in 0..group_size {
    (((bits | (1 << place)) >> k) & 1 == 1) == (k == place or (bits >> k) & 1 == 1)
  }
}

proof fn all_bits(bits: Int, count: Int) {
  require 0 <= count <= group_size, 0 <= bits < 1 << count
  claim (bits == (1 << count) - 1)
    == every k in 0..group_size { k >= count or (bits >> k) & 1 == 1 }
}

// If every place is taken, none is taken twice.
proof fn each_place_once(places: [Int]) {
  require every k in 0..places.size { places.has(k) }
  decreases places.size
  claim is_permutation(places, range_list(0, places.size))
  claim every j in 0..places.size {
    every i in 0..j { places[i] != places[j] }
  }

  last = places.size - 1
  if places.find(last) is some(at) { each_place_once(places.without(at)) }
}

proof fn scattered(now: [Int], was: [Int], places: [Int]) {
  require now.size == was.size == places.size, is_permutation(places, range_list(0, places.size))
  require every k in 0..was.size { 0 <= places[k] < now.size and now[places[k]] == was[k] }
  claim is_permutation(now, was)

  prove places.map(place => now.get(place) else 0) == was
  prove range_list(0, places.size).map(place => now.get(place) else 0) == now
}

// Whether `left` and `right` are at entries of the two runs, and `at` is as far through the merge.
spec fn is_point(to: [u8], from: [u8], middle: Int, left: Int, right: Int, at: Int) -> Bool {
  to.size == from.size
    and is_span(from, left, middle)
    and is_span(from, middle, right)
    and is_span(from, right, from.size)
    and at == left + (right - middle)
}

// Whether to[..front] has the runs' entries from before `left` and `right`.
spec fn has_front(to: [u8], from: [u8], middle: Int, left: Int, right: Int, front: Int) -> Bool {
  is_point(to, from, middle, left, right, front)
    and is_permutation(between(to, 0, front), between(from, 0, left) + between(from, middle, right))
}

// Whether to[back..] has the runs' entries from `left` and `right` on.
spec fn has_back(to: [u8], from: [u8], middle: Int, left: Int, right: Int, back: Int) -> Bool {
  is_point(to, from, middle, left, right, back)
    and is_permutation(
      between(to, back, to.size),
      between(from, left, middle) + between(from, right, from.size),
    )
}

proof fn front_grew(
  to: [u8],
  was: [u8],
  from: [u8],
  middle: Int,
  left: Int,
  right: Int,
  front: Int,
  of_left: Int,
  of_right: Int,
) {
  require has_front(was, from, middle, left, right, front), 0 <= of_left, 0 <= of_right
  require is_point(to, from, middle, left + of_left, right + of_right, front + of_left + of_right)
  require between(to, 0, front + of_left + of_right)
    == between(was, 0, front)
      + between(from, left, left + of_left)
      + between(from, right, right + of_right)
  claim has_front(to, from, middle, left + of_left, right + of_right, front + of_left + of_right)
}

proof fn back_grew(
  to: [u8],
  was: [u8],
  from: [u8],
  middle: Int,
  left: Int,
  right: Int,
  back: Int,
  of_left: Int,
  of_right: Int,
) {
  require has_back(was, from, middle, left, right, back), 0 <= of_left, 0 <= of_right
  require is_point(to, from, middle, left - of_left, right - of_right, back - of_left - of_right)
  require between(to, back - of_left - of_right, to.size)
    == between(from, left - of_left, left)
      + between(from, right - of_right, right)
      + between(was, back, was.size)
  claim has_back(to, from, middle, left - of_left, right - of_right, back - of_left - of_right)
}

proof fn front_stayed(
  to: [u8],
  was: [u8],
  from: [u8],
  middle: Int,
  left: Int,
  right: Int,
  front: Int,
) {
  require has_front(was, from, middle, left, right, front), to.size == was.size
  require between(to, 0, front) == between(was, 0, front)
  claim has_front(to, from, middle, left, right, front)
}

proof fn back_stayed(
  to: [u8],
  was: [u8],
  from: [u8],
  middle: Int,
  left: Int,
  right: Int,
  back: Int,
) {
  require has_back(was, from, middle, left, right, back), to.size == was.size
  require between(to, back, to.size) == between(was, back, was.size)
  claim has_back(to, from, middle, left, right, back)
}

proof fn ends_met(to: [u8], from: [u8], middle: Int, left: Int, right: Int, at: Int) {
  require has_front(to, from, middle, left, right, at), has_back(to, from, middle, left, right, at)
  claim is_permutation(entries(to), entries(from))
}
