part of marks

pub proof fn all_are_loaded(marks: [u8]) {
  require marks.size <= 1 << 48
  claim every i in 0..marks.size / mark_size { offsets(marks)[i] == marks.load_le64(i * mark_size) }
}

// Where two lists have the same bytes, they have the same marks.
pub proof fn same_offsets(a: [u8], a_first: Int, b: [u8], b_first: Int, count: Int) {
  require 0 <= count,
    0 <= a_first <= a.size / mark_size - count,
    0 <= b_first <= b.size / mark_size - count
  require a[a_first * mark_size..(a_first + count) * mark_size]
    == b[b_first * mark_size..(b_first + count) * mark_size]
  claim offsets(a)[a_first..a_first + count] == offsets(b)[b_first..b_first + count]
}

// Whether bytes first..last of the list are just those of its marks that are in start..end.
pub spec fn is_window(marks: [u8], first: Int, last: Int, start: Int, end: Int) -> Bool {
  0 <= first <= last <= marks.size
    and first % mark_size == 0
    and last % mark_size == 0
    and every i, offset in offsets(marks) {
      if i < first / mark_size {
        offset < start
      } else if i < last / mark_size {
        start <= offset < end
      } else {
        end <= offset
      }
    }
}

pub proof fn part_of(marks: [u8], first: Int, last: Int) {
  require 0 <= first <= last <= marks.size, first % mark_size == 0, last % mark_size == 0
  claim offsets(marks[first..last]) == offsets(marks)[first / mark_size..last / mark_size]
}

// A list whose only changes are in first..last.
pub proof fn only_part_changed(marks: [u8], was: [u8], first: Int, last: Int) {
  require 0 <= first <= last <= marks.size == was.size,
    first % mark_size == 0,
    last % mark_size == 0
  require marks[..first] == was[..first], marks[last..] == was[last..]
  claim every i, offset in offsets(marks) {
    offset
      == if first / mark_size <= i < last / mark_size {
        offsets(marks[first..last])[i - first / mark_size]
      } else {
        offsets(was)[i]
      }
  }
}

// If a window's marks follow a change to its bytes, all the marks are still in place.
pub proof fn window_followed(
  marks: [u8],
  was_marks: [u8],
  first: Int,
  last: Int,
  bytes: [u8],
  was: [u8],
  layout: Layout,
  low: Int,
  start: Int,
  end: Int,
  high: Int,
) {
  require are_marks_of(was_marks, was, layout, low, high),
    is_window(was_marks, first, last, start, end)
  require low <= start <= end <= high <= max_size, is_rearranged(bytes, was, layout, start, end)
  require marks.size == was_marks.size,
    marks[..first] == was_marks[..first],
    marks[last..] == was_marks[last..]
  require are_marks_of(marks[first..last], bytes, layout, start, end)
  claim are_marks_of(marks, bytes, layout, low, high), is_window(marks, first, last, start, end)
  claim every i, offset in offsets(marks) {
    first / mark_size <= i < last / mark_size or offset == offsets(was_marks)[i]
  }

  (list, old_list) = (offsets(marks), offsets(was_marks))
  (from, to) = (first / mark_size, last / mark_size)
  only_part_changed(marks, was_marks, first, last)

  // Without these three steps, the search is too long for an importer's release.
  prove every i in from..to {
    start <= list[i] < end and is_boundary(bytes, layout, list[i])
  }

  // The marks outside the window haven't changed, and nor have the boundaries that they're at.
  prove every i in 0..list.size {
    from <= i < to or (list[i] == old_list[i] and is_boundary(bytes, layout, old_list[i]))
  }

  // The window's marks are still between those before it and those after it.
  prove are_in_order(list, 0, list.size)
}
