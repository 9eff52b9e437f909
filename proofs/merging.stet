part of merging

// Whether a stable merge has the records that each search has passed before the other's next mark.
spec fn are_in_step(
  order: Order,
  left: Search,
  right: Search,
  runs: Runs,
  bytes: [u8],
  prefix: Prefix,
) -> Bool {
  order.highest(between(bytes, prefix, runs.start, left.low))
      <= order.lowest(between(bytes, prefix, right.next, runs.end))
    and order.highest(between(bytes, prefix, runs.middle, right.low))
      < order.lowest(between(bytes, prefix, left.next, runs.middle))
}

// How the records at `low` and `next` stand to the others of their run.
proof fn search_in_run(search: Search, start: Int, bytes: [u8], prefix: Prefix) {
  spec (low, next, end) = (search.low, search.next, search.end)

  require search.is_in(start, end, bytes, prefix),
    is_boundary(bytes, prefix, start),
    is_boundary(bytes, prefix, end)

  claim every order: Order {
    if order.is_sorted(between(bytes, prefix, start, end)) {
      max(0, order.highest(between(bytes, prefix, start, low)))
          <= order.rank(record_from(bytes, prefix, low))
          == order.lowest(between(bytes, prefix, low, end))
        and order.lowest(between(bytes, prefix, low, end))
          <= order.lowest(between(bytes, prefix, next, end))
        and (next == end
          or order.rank(record_from(bytes, prefix, next))
            == order.lowest(between(bytes, prefix, next, end)))
    }
  } by {
    ordering.around(order, bytes, prefix, start, low, end)
    ordering.split(order, bytes, prefix, low, next, end)
    if next < end { ordering.around(order, bytes, prefix, start, next, end) }
  }
}

// A cut between `low` and `next` is a cut of the whole run.
proof fn search_ended(search: Search, start: Int, cut: Int, bytes: [u8], prefix: Prefix) {
  spec (low, next, end) = (search.low, search.next, search.end)

  require search.is_in(start, end, bytes, prefix),
    is_boundary(bytes, prefix, start),
    is_boundary(bytes, prefix, end)
  require low <= cut <= next, is_boundary(bytes, prefix, cut)

  claim every order: Order {
    if order.is_sorted(between(bytes, prefix, start, end)) {
      order.is_sorted(between(bytes, prefix, low, next))
        and order.highest(between(bytes, prefix, start, cut)) == max(
          order.highest(between(bytes, prefix, start, low)),
          order.highest(between(bytes, prefix, low, cut)),
        )
        and order.lowest(between(bytes, prefix, cut, end)) == min(
          order.lowest(between(bytes, prefix, cut, next)),
          order.lowest(between(bytes, prefix, next, end)),
        )
    }
  } by {
    ordering.split(order, bytes, prefix, start, low, end)
    ordering.split(order, bytes, prefix, low, next, end)
    ordering.split(order, bytes, prefix, start, low, cut)
    ordering.split(order, bytes, prefix, cut, next, end)
  }
}
