part of marks

proof fn offset_is_loaded(marks: [u8], i: Int) {
  require 0 <= i < marks.size / mark_size, marks.size <= 1 << 48
  claim offsets(marks)[i] == marks.load_le64(i * mark_size)

  unfold offsets(marks)
}

// Where two lists have the same bytes, they have the same marks.
pub proof fn same_offsets(a: [u8], a_first: Int, b: [u8], b_first: Int, count: Int) {
  require 0 <= count,
    0 <= a_first <= a.size / mark_size - count,
    0 <= b_first <= b.size / mark_size - count
  require a[a_first * mark_size..(a_first + count) * mark_size]
    == b[b_first * mark_size..(b_first + count) * mark_size]
  claim offsets(a)[a_first..a_first + count] == offsets(b)[b_first..b_first + count]

  prove every i in 0..count { offsets(a)[a_first + i] == offsets(b)[b_first + i] } by {
    prove a[(a_first + i) * mark_size..(a_first + i + 1) * mark_size]
      == b[(b_first + i) * mark_size..(b_first + i + 1) * mark_size]
    unfold offsets(a)
    unfold offsets(b)
  }
}
