part of merging

// Whether the job has just those marks of the list that are in its runs.
spec fn Job.has_window(self, marks: [u8]) -> Bool {
  is_window(marks, @first, @last, @runs.start, @runs.end)
}

// If a job's marks follow a change to its bytes, the whole merge's marks are still in place.
proof fn marks_followed(
  job: Job,
  marks: [u8],
  was_marks: [u8],
  bytes: [u8],
  was: [u8],
  whole: Runs,
  layout: Layout,
) {
  spec (first, last, start, end) = (job.first, job.last, job.runs.start, job.runs.end)

  require are_marks_of(was_marks, was, layout, whole.start, whole.end), job.has_window(was_marks)
  require whole.start <= start <= end <= whole.end, is_rearranged(bytes, was, layout, start, end)
  require marks.size == was_marks.size,
    marks[..first] == was_marks[..first],
    marks[last..] == was_marks[last..]
  require are_marks_of(marks[first..last], bytes, layout, start, end)

  claim are_marks_of(marks, bytes, layout, whole.start, whole.end), job.has_window(marks)

  window_followed(
    marks, was_marks, first, last, bytes, was, layout, whole.start, start, end, whole.end,
  )
}

// Whether a stable merge has the records that each search has passed before the other's next mark.
spec fn are_in_step(
  order: Order,
  left: Search,
  right: Search,
  runs: Runs,
  bytes: [u8],
  layout: Layout,
) -> Bool {
  order.highest(between(bytes, layout, runs.start, left.low))
      <= order.lowest(between(bytes, layout, right.next, runs.end))
    and order.highest(between(bytes, layout, runs.middle, right.low))
      < order.lowest(between(bytes, layout, left.next, runs.middle))
}

// How the records at `low` and `next` stand to the others of their run.
proof fn search_in_run(search: Search, start: Int, bytes: [u8], layout: Layout) {
  spec (low, next, end) = (search.low, search.next, search.end)

  require search.is_in(start, end, bytes, layout),
    is_boundary(bytes, layout, start),
    is_boundary(bytes, layout, end)

  claim every order: Order {
    if order.is_sorted(between(bytes, layout, start, end)) {
      max(0, order.highest(between(bytes, layout, start, low)))
          <= order.rank(record_from(bytes, layout, low))
          == order.lowest(between(bytes, layout, low, end))
        and order.lowest(between(bytes, layout, low, end))
          <= order.lowest(between(bytes, layout, next, end))
        and (next == end
          or order.rank(record_from(bytes, layout, next))
            == order.lowest(between(bytes, layout, next, end)))
    }
  } by {
    ordering.around(order, bytes, layout, start, low, end)
    ordering.split(order, bytes, layout, low, next, end)
    if next < end { ordering.around(order, bytes, layout, start, next, end) }
  }
}

// A cut between `low` and `next` is a cut of the whole run.
proof fn search_ended(search: Search, start: Int, cut: Int, bytes: [u8], layout: Layout) {
  spec (low, next, end) = (search.low, search.next, search.end)

  require search.is_in(start, end, bytes, layout),
    is_boundary(bytes, layout, start),
    is_boundary(bytes, layout, end)
  require low <= cut <= next, is_boundary(bytes, layout, cut)

  claim every order: Order {
    if order.is_sorted(between(bytes, layout, start, end)) {
      order.is_sorted(between(bytes, layout, low, next))
        and order.highest(between(bytes, layout, start, cut)) == max(
          order.highest(between(bytes, layout, start, low)),
          order.highest(between(bytes, layout, low, cut)),
        )
        and order.lowest(between(bytes, layout, cut, end)) == min(
          order.lowest(between(bytes, layout, cut, next)),
          order.lowest(between(bytes, layout, next, end)),
        )
    }
  } by {
    ordering.split(order, bytes, layout, start, low, end)
    ordering.split(order, bytes, layout, low, next, end)
    ordering.split(order, bytes, layout, start, low, cut)
    ordering.split(order, bytes, layout, cut, next, end)
  }
}
