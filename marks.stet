// A sparse list of record boundaries, so that a search needn't walk a run from its start.
//
// A mark is the offset of a record, and a list of them is kept in order in some spare bytes. Two
// marks may be the same. They're set as the runs are made, travel with the bytes in a rotation, and
// are set again as a short merge writes its records. So keeping them usually takes no walk.
//
// `finish_moved` does walk, to set the marks that a merge didn't set as it moved their records.
// After each merge of a large record, that's all of them. `walk_marks` walks too, to make a new
// list for a merge that has too few.

import ./layouts { Layout }
import ./packing { is_boundary, is_rearranged, is_whole }
import ./records { Format, max_size, record_around }
import ./rotation { rotate, rotated }

part proofs/marks

pub const mark_size = 8

// The marks in a list, as numbers.
pub spec fn offsets(marks: [u8]) -> [Int] {
  opaque

  claim result.size == marks.size / mark_size
  claim every offset in result { offset >= 0 }

  range_list(0, marks.size / mark_size)
    .map(i => little_endian(marks[i * mark_size..(i + 1) * mark_size]))
}

// Whether marks first..last of the list are in order, and are at boundaries in low..high.
pub spec fn are_in_place(
  list: [Int],
  first: Int,
  last: Int,
  bytes: [u8],
  layout: Layout,
  low: Int,
  high: Int,
) -> Bool {
  are_in_order(list, first, last) and every i in first..last {
    low <= list[i] < high and is_boundary(bytes, layout, list[i])
  }
}

pub spec fn are_in_order(list: [Int], first: Int, last: Int) -> Bool {
  0 <= first <= last <= list.size and every j in first..last {
    every i in first..j { list[i] <= list[j] }
  }
}

// Whether all the marks are in order, and are at records in start..end.
pub spec fn are_marks_of(marks: [u8], bytes: [u8], layout: Layout, start: Int, end: Int) -> Bool {
  marks.size % mark_size == 0
    and are_in_place(offsets(marks), 0, marks.size / mark_size, bytes, layout, start, end)
}

// Whether no mark is larger than an offset can be, even if it isn't at a record.
pub spec fn are_readable(marks: [u8]) -> Bool {
  every offset in offsets(marks) { offset <= max_size }
}

pub inline fn mark_count(marks: [u8]) -> Int { marks.size / mark_size }

pub inline fn mark_at(marks: [u8], index: Size) -> Size {
  proved require index < offsets(marks).size, offsets(marks)[index] <= max_size
  claim result == offsets(marks)[index]

  proof all_are_loaded(marks)
  Int(marks.load_le64(index * mark_size))
}

inline fn set_mark(edit marks: [u8], index: Size, offset: Size) {
  proved require index < offsets(marks).size
  claim offsets(marks) == offsets(old marks).with_item_at(index, offset)

  marks.store_le64(index * mark_size, u64(offset))
}

// Returns the number of marks that are before `offset`.
pub fn marks_before(marks: [u8], offset: Int) -> Size {
  spec list = offsets(marks)
  proved require are_readable(marks), are_in_order(list, 0, list.size)
  claim result <= marks.size / mark_size
  claim every i in 0..list.size { (i < result) == (list[i] < offset) }

  var low = 0, count = mark_count(marks)
  if count == 0 { return 0 }
  while count > 1 {
    invariant 0 <= low and 1 <= count and low + count <= list.size
    invariant every i in 0..low { list[i] < offset }
    invariant every i in low + count..list.size { list[i] >= offset }

    half = count / 2
    low += half * Int(mark_at(marks, low + half - 1) < offset)
    count -= half
  }

  low + Int(mark_at(marks, low) < offset)
}

// Spreads the marks evenly over 0..size. They aren't at records until a Marker has set them.
pub fn spread_marks(edit marks: [u8], size: Size) {
  claim are_readable(marks)

  spacing = size / (mark_count(marks) + 1)
  for i in 0..mark_count(marks) {
    invariant every k in 0..i { offsets(marks)[k] <= size }

    set_mark(edit marks, i, (i + 1) * spacing)
  }
}

// Marks records that are spread evenly over bytes[start..], by walking through them. It marks each
// at most once, and returns how many it marked.
pub fn walk_marks(bytes: [u8], start: Size, format: any Format, edit marks: [u8]) -> Int {
  spec layout = format.layout()
  proved require is_whole(bytes, layout), is_boundary(bytes, layout, start)
  claim 0 <= result <= marks.size / mark_size
  claim are_in_place(offsets(marks), 0, result, bytes, layout, start, bytes.size)

  spacing = (bytes.size - start) / (mark_count(marks) + 1)
  var at = start
  for i in 0..mark_count(marks) {
    invariant start <= at and is_boundary(bytes, layout, at)
    invariant are_in_place(offsets(marks), 0, i, bytes, layout, start, at)

    if at == bytes.size { return i }
    record = record_around(bytes, format, at, max(at, start + (i + 1) * spacing))
    set_mark(edit marks, i, record.start)
    at = record.end()
  }

  mark_count(marks)
}

// Moves each mark back to the nearest of `known`, which are in start..end, or else to `start`.
pub fn align_marks(edit marks: [u8], start: Size, end: Size, known: [u8]) {
  spec list = offsets(old marks)
  proved require are_readable(marks), are_in_order(list, 0, list.size)
  proved require are_in_order(offsets(known), 0, offsets(known).size)
  require every i in 0..known.size / mark_size {
    u64(start) <= known.load_le64(i * mark_size) < u64(end)
  }

  claim are_in_order(offsets(marks), 0, list.size)
  claim every offset in offsets(marks) { offset == start or offsets(known).has(offset) }

  for i in 0..mark_count(marks) {
    invariant every k in i..list.size { offsets(marks)[k] == list[k] }
    invariant every k in 0..i {
      offsets(marks)[k] == start
        or (offsets(known).has(offsets(marks)[k]) and offsets(marks)[k] <= list[k])
    }

    invariant are_in_order(offsets(marks), 0, i)

    count = marks_before(known, mark_at(marks, i) + 1)
    set_mark(edit marks, i, if count == 0 { start } else { mark_at(known, count - 1) })
  }
}

// Follows a rotation, in which the bytes with the first `count` marks went up by `up`, and those
// with the others came down by `down`.
pub fn rotate_marks(edit marks: [u8], count: Size, up: Size, down: Size, edit scratch: [u8]) {
  spec list = offsets(old marks)
  require count <= marks.size / mark_size
  proved require marks.size % mark_size == 0, are_readable(marks)
  proved require every i in count..list.size { list[i] >= down }
  claim every i in 0..list.size {
    offsets(marks)[i]
      == if i < list.size - count {
        list[i + count] - down
      } else {
        list[i + count - list.size] + up
      }
  }

  for i in 0..mark_count(marks) {
    invariant every k in 0..list.size {
      offsets(marks)[k]
        == if k >= i { list[k] } else if k < count { list[k] + up } else { list[k] - down }
    }

    set_mark(edit marks, i, mark_at(marks, i) + if i < count { up } else { -down })
  }

  spec shifted = marks
  _ = rotate(edit marks, count * mark_size, edit scratch)
  proof same_offsets(marks, 0, shifted, count, list.size - count)
}

// Sets marks in order, as the records before `end` reach their places. `index` is the next mark,
// which goes to the first record at or after `due`. That's halfway between its neighbors, which
// evens out the gaps that rotations leave.
pub type Marker { pub readonly index: Size, pub readonly due: Int, pub readonly end: Size }

// Whether the marker can go on through this list.
pub spec fn Marker.fits(self, marks: [u8]) -> Bool {
  0 <= @index <= offsets(marks).size
    and (@index < offsets(marks).size or @due > max_size)
    and 0 <= @end <= max_size
    and are_readable(marks)
}

// Whether the marker has come on from `was`, and the only marks to change are those that it passed.
// Those are in order, and are in low..=high.
pub spec fn Marker.has_set(
  self,
  marks: [u8],
  was: Marker,
  old_marks: [u8],
  low: Int,
  high: Int,
) -> Bool {
  list = offsets(marks)
  @fits(marks)
    and marks.size == old_marks.size
    and @end == was.end
    and are_in_order(list, was.index, @index)
    and every i in 0..list.size {
      if was.index <= i < @index {
        low <= list[i] <= high and list[i] < @end
      } else {
        list[i] == offsets(old_marks)[i]
      }
    }
}

// Whether the marks that it has set since `was` are at boundaries.
pub spec fn Marker.has_set_boundaries(
  self,
  marks: [u8],
  was: Marker,
  bytes: [u8],
  layout: Layout,
) -> Bool {
  0 <= was.index
    and @index <= offsets(marks).size
    and every i in was.index..@index { is_boundary(bytes, layout, offsets(marks)[i]) }
}

pub inline fn Marker.new(marks: [u8], start: Size, end: Size) -> Marker {
  proved require are_readable(marks)
  claim result.fits(marks), result.index == 0, result.end == end

  Marker { index: 0, due: due_after(marks, 0, start, end), end }
}

// Notes that a record starts at `offset`.
pub inline fn Marker.reach(edit self, edit marks: [u8], offset: Size) {
  proved require @fits(marks), offset < @end
  claim @has_set(marks, old self, old marks, offset, offset), @due > offset

  while @due <= offset {
    decreases marks.size - @index

    set_mark(edit marks, @index, offset)
    @index += 1
    @due = due_after(marks, @index, offset, @end)
  }
}

// Sets the remaining marks, given that the records from `offset` on are where they were.
pub fn Marker.finish_unmoved(self, edit marks: [u8], offset: Size) {
  spec list = offsets(old marks)
  proved require @fits(marks), are_in_order(list, @index, list.size)
  claim every i in 0..list.size {
    offsets(marks)[i] == if i < @index { list[i] } else { max(list[i], offset) }
  }

  for i in @index..mark_count(marks) {
    invariant every k in 0..list.size {
      offsets(marks)[k] == if @index <= k < i { max(list[k], offset) } else { list[k] }
    }

    if mark_at(marks, i) >= offset { break }
    set_mark(edit marks, i, offset)
  }
}

// Sets the remaining marks, by walking through the records from `offset` on.
pub fn Marker.finish_moved(self, edit marks: [u8], offset: Size, bytes: [u8], format: any Format) {
  spec list = offsets(old marks)
  spec layout = format.layout()
  proved require @fits(marks), is_whole(bytes, layout), is_boundary(bytes, layout, offset)
  proved require offset < @end <= bytes.size, every i in @index..list.size { list[i] < @end }
  claim every i in 0..@index { offsets(marks)[i] == list[i] }
  claim are_in_place(offsets(marks), @index, list.size, bytes, layout, offset, @end)

  var at = offset
  for i in @index..mark_count(marks) {
    invariant offset <= at < @end and is_boundary(bytes, layout, at)
    invariant every k in 0..list.size { @index <= k < i or offsets(marks)[k] == list[k] }
    invariant are_in_place(offsets(marks), @index, i, bytes, layout, offset, at + 1)

    at = record_around(bytes, format, at, max(at, mark_at(marks, i))).start
    set_mark(edit marks, i, at)
  }
}

inline fn due_after(marks: [u8], index: Size, previous: Size, end: Size) -> Int {
  proved require index <= offsets(marks).size, are_readable(marks)
  claim index < offsets(marks).size or result > max_size

  if index == mark_count(marks) { return Int.max_value() }
  following = if index + 1 == mark_count(marks) { end } else { mark_at(marks, index + 1) }
  (previous + following) / 2
}
