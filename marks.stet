// A sparse list of record boundaries, so that a search needn't walk a run from its start.
//
// A mark is the offset of a record, and a list of them is kept in order in some spare bytes. Two
// marks may be the same. They're set as the runs are made, travel with the bytes in a rotation, and
// are set again as a short merge writes its records, so keeping them takes no walk of its own.

import ./records { Format, record_around }
import ./rotation { rotate }

pub const mark_size = 8

pub inline fn mark_count(marks: [u8]) -> Int { marks.size / mark_size }

pub inline fn mark_at(marks: [u8], index: Int) -> Int { Int(marks.load_le64(index * mark_size)) }

inline fn set_mark(edit marks: [u8], index: Int, offset: Int) {
  marks.store_le64(index * mark_size, u64(offset))
}

// Returns the number of marks that are before `offset`.
pub fn marks_before(marks: [u8], offset: Int) -> Int {
  var low = 0, count = mark_count(marks)
  if count == 0 { return 0 }
  while count > 1 {
    half = count / 2
    low += half * Int(mark_at(marks, low + half - 1) < offset)
    count -= half
  }

  low + Int(mark_at(marks, low) < offset)
}

// Spreads the marks evenly over 0..size. They aren't at records until a Marker has set them.
pub fn spread_marks(edit marks: [u8], size: Int) {
  spacing = size / (mark_count(marks) + 1)
  for i in 0..mark_count(marks) { set_mark(edit marks, i, (i + 1) * spacing) }
}

// Marks records that are spread evenly over bytes[start..], by walking through them. It marks each
// at most once, and returns how many it marked.
pub fn walk_marks(bytes: [u8], start: Int, format: any Format, edit marks: [u8]) -> Int {
  spacing = (bytes.size - start) / (mark_count(marks) + 1)
  var at = start
  for i in 0..mark_count(marks) {
    if at == bytes.size { return i }
    record = record_around(bytes, format, at, max(at, start + (i + 1) * spacing))
    set_mark(edit marks, i, record.start)
    at = record.end()
  }

  mark_count(marks)
}

// Moves each mark back to the nearest of `known`, which are in start..end, or else to `start`.
pub fn align_marks(edit marks: [u8], start: Size, end: Size, known: [u8]) {
  require every i in 0..known.size / mark_size {
    u64(start) <= known.load_le64(i * mark_size) < u64(end)
  }

  for i in 0..mark_count(marks) {
    count = marks_before(known, mark_at(marks, i) + 1)
    set_mark(edit marks, i, if count == 0 { start } else { mark_at(known, count - 1) })
  }
}

// Follows a rotation, in which the bytes with the first `count` marks went up by `up`, and those
// with the others came down by `down`.
pub fn rotate_marks(edit marks: [u8], count: Size, up: Int, down: Int, edit scratch: [u8]) {
  for i in 0..mark_count(marks) {
    set_mark(edit marks, i, mark_at(marks, i) + if i < count { up } else { -down })
  }

  _ = rotate(edit marks, count * mark_size, edit scratch)
}

// Sets marks in order, as the records before `end` reach their places. `index` is the next mark,
// which goes to the first record at or after `due`. That's halfway between its neighbors, which
// evens out the gaps that rotations leave.
pub type Marker { pub readonly index: Int, pub readonly due: Int, end: Int }

pub inline fn Marker.new(marks: [u8], start: Int, end: Int) -> Marker {
  Marker { index: 0, due: due_after(marks, 0, start, end), end }
}

// Notes that a record starts at `offset`.
pub inline fn Marker.reach(edit self, edit marks: [u8], offset: Int) {
  while @due <= offset {
    set_mark(edit marks, @index, offset)
    @index += 1
    @due = due_after(marks, @index, offset, @end)
  }
}

// Sets the remaining marks, given that the records from `offset` on are where they were.
pub fn Marker.finish_unmoved(self, edit marks: [u8], offset: Int) {
  for i in @index..mark_count(marks) {
    if mark_at(marks, i) >= offset { break }
    set_mark(edit marks, i, offset)
  }
}

// Sets the remaining marks, by walking through the records from `offset` on.
pub fn Marker.finish_moved(self, edit marks: [u8], offset: Int, bytes: [u8], format: any Format) {
  var at = offset
  for i in @index..mark_count(marks) {
    at = record_around(bytes, format, at, max(at, mark_at(marks, i))).start
    set_mark(edit marks, i, at)
  }
}

inline fn due_after(marks: [u8], index: Int, previous: Int, end: Int) -> Int {
  if index == mark_count(marks) { return Int.max_value() }
  following = if index + 1 == mark_count(marks) { end } else { mark_at(marks, index + 1) }
  (previous + following) / 2
}
