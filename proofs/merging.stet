part of merging

// Whether the job has just those marks of the list that are in its runs.
spec fn Job.has_window(self, marks: [u8]) -> Bool {
  is_window(marks, @first, @last, @runs.start, @runs.end)
}

spec fn Job.is_in(self, bytes: [u8], marks: [u8], layout: Layout) -> Bool {
  @runs.are_in(bytes, layout) and @has_window(marks)
}

// A change to one job's bytes and marks, from `was` to `now`, keeps what holds of the whole merge,
// which began with `original`.
proof fn job_changed(
  job: Job,
  marks: [u8],
  was_marks: [u8],
  now: [u8],
  was: [u8],
  original: [u8],
  whole: Runs,
  layout: Layout,
) {
  spec (first, last, start, end) = (job.first, job.last, job.runs.start, job.runs.end)

  require is_rearranged(was, original, layout, whole.start, whole.end)
  require are_marks_of(was_marks, was, layout, whole.start, whole.end), job.has_window(was_marks)
  require whole.start <= start <= end <= whole.end, is_rearranged(now, was, layout, start, end)
  require marks.size == was_marks.size,
    marks[..first] == was_marks[..first],
    marks[last..] == was_marks[last..]
  require are_marks_of(marks[first..last], now, layout, start, end)

  claim is_rearranged(now, original, layout, whole.start, whole.end)
  claim changed_count(now, original) <= changed_count(was, original) + changed_count(now, was)
  claim are_marks_of(marks, now, layout, whole.start, whole.end), job.has_window(marks)
  claim every i, offset in offsets(marks) {
    first / mark_size <= i < last / mark_size or offset == offsets(was_marks)[i]
  }

  counting.changes_add_up(now, was, original)  // This gives the claim about the count.
  window_followed(
    marks, was_marks, first, last, now, was, layout, whole.start, start, end, whole.end,
  )
}

// Whether a stable merge has the records that each search has passed before the other's next mark.
spec fn are_in_step(
  order: Order,
  left: Search,
  right: Search,
  runs: Runs,
  bytes: [u8],
  layout: Layout,
) -> Bool {
  order.highest(between(bytes, layout, runs.start, left.low))
      <= order.lowest(between(bytes, layout, right.next, runs.end))
    and order.highest(between(bytes, layout, runs.middle, right.low))
      < order.lowest(between(bytes, layout, left.next, runs.middle))
}

// How the records at `low` and `next` stand to the others of their run.
proof fn search_in_run(search: Search, start: Int, bytes: [u8], layout: Layout) {
  spec (low, next, end) = (search.low, search.next, search.end)

  require search.is_in(start, end, bytes, layout),
    is_boundary(bytes, layout, start),
    is_boundary(bytes, layout, end)

  claim every order: Order {
    if order.is_sorted(between(bytes, layout, start, end)) {
      max(0, order.highest(between(bytes, layout, start, low)))
          <= order.rank(record_from(bytes, layout, low))
          == order.lowest(between(bytes, layout, low, end))
        and order.lowest(between(bytes, layout, low, end))
          <= order.lowest(between(bytes, layout, next, end))
        and (next == end
          or order.rank(record_from(bytes, layout, next))
            == order.lowest(between(bytes, layout, next, end)))
    }
  } by {
    ordering.around(order, bytes, layout, start, low, end)
    ordering.split(order, bytes, layout, low, next, end)
    if next < end { ordering.around(order, bytes, layout, start, next, end) }
  }
}

// A cut between `low` and `next` is a cut of the whole run.
proof fn search_ended(search: Search, start: Int, cut: Int, bytes: [u8], layout: Layout) {
  spec (low, next, end) = (search.low, search.next, search.end)

  require search.is_in(start, end, bytes, layout),
    is_boundary(bytes, layout, start),
    is_boundary(bytes, layout, end)
  require low <= cut <= next, is_boundary(bytes, layout, cut)

  claim every order: Order {
    if order.is_sorted(between(bytes, layout, start, end)) {
      order.is_sorted(between(bytes, layout, low, next))
        and order.highest(between(bytes, layout, start, cut)) == max(
          order.highest(between(bytes, layout, start, low)),
          order.highest(between(bytes, layout, low, cut)),
        )
        and order.lowest(between(bytes, layout, cut, end)) == min(
          order.lowest(between(bytes, layout, cut, next)),
          order.lowest(between(bytes, layout, next, end)),
        )
    }
  } by {
    ordering.split(order, bytes, layout, start, low, end)
    ordering.split(order, bytes, layout, low, next, end)
    ordering.split(order, bytes, layout, start, low, cut)
    ordering.split(order, bytes, layout, cut, next, end)
  }
}
