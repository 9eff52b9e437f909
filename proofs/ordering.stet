part of ordering

// The records on each side of a boundary.
pub proof fn split(order: Order, bytes: [u8], layout: Layout, start: Int, at: Int, end: Int) {
  spec (a, b) = (between(bytes, layout, start, at), between(bytes, layout, at, end))
  spec all = between(bytes, layout, start, end)

  require is_boundary(bytes, layout, start),
    is_boundary(bytes, layout, at),
    start <= at <= end <= bytes.size

  claim all == a + b
  claim order.lowest(all) == min(order.lowest(a), order.lowest(b))
  claim order.highest(all) == max(order.highest(a), order.highest(b))
  claim order.is_sorted(all)
    == (order.is_sorted(a) and order.is_sorted(b) and order.highest(a) <= order.lowest(b))

  packing.between(bytes, layout, start, at)
  packing.joined(bytes[start..at], bytes[at..end], layout)
  ranking.joined(order, a, b)
}

// The same bytes are the same records, wherever they are.
pub proof fn moved(now: [u8], was: [u8], layout: Layout, to: Int, start: Int, end: Int) {
  require 0 <= start <= end <= was.size, 0 <= to <= now.size - (end - start)
  require now[to..to + (end - start)] == was[start..end]
  claim between(now, layout, to, to + (end - start)) == between(was, layout, start, end)
}

// How the record at `at` stands to the others at start..end.
pub proof fn around(order: Order, bytes: [u8], layout: Layout, start: Int, at: Int, end: Int) {
  spec next = record_end(bytes, layout, at)
  spec rank = order.rank(record_from(bytes, layout, at))

  require is_boundary(bytes, layout, start),
    is_boundary(bytes, layout, at),
    is_boundary(bytes, layout, end)
  require start <= at < end

  claim at < next <= end, is_boundary(bytes, layout, next)
  claim order.lowest(between(bytes, layout, start, end)) <= rank
  claim order.is_sorted(between(bytes, layout, start, next))
    == (order.is_sorted(between(bytes, layout, start, at))
      and max(0, order.highest(between(bytes, layout, start, at))) <= rank)
  claim if order.is_sorted(between(bytes, layout, start, next)) {
    order.highest(between(bytes, layout, start, next)) == rank
  }

  claim if order.is_sorted(between(bytes, layout, start, end)) {
    order.is_sorted(between(bytes, layout, start, next))
      and rank == order.lowest(between(bytes, layout, at, end))
      and rank <= order.lowest(between(bytes, layout, next, end))
  }

  packing.one_record(bytes, layout, at)

  split(order, bytes, layout, start, at, next)
  split(order, bytes, layout, start, at, end)
  split(order, bytes, layout, start, next, end)
}

pub proof fn record_in_run(bytes: [u8], layout: Layout, start: Int, at: Int, end: Int) {
  spec (next, record) = (record_end(bytes, layout, at), record_from(bytes, layout, at))

  require is_boundary(bytes, layout, start),
    is_boundary(bytes, layout, at),
    is_boundary(bytes, layout, end)
  require start <= at < end

  claim every order: Order {
    if order.is_sorted(between(bytes, layout, start, end)) {
      0 <= order.rank(record) == order.highest(between(bytes, layout, start, next))
        and order.rank(record) == order.lowest(between(bytes, layout, at, end))
    }
  } by {
    around(order, bytes, layout, start, at, end)
  }
}

// Records that were only reordered at start..end, within low..high.
pub proof fn changed_inside(
  order: Order,
  now: [u8],
  was: [u8],
  layout: Layout,
  low: Int,
  start: Int,
  end: Int,
  high: Int,
) {
  require low <= start <= end <= high <= was.size == now.size
  require is_boundary(was, layout, low),
    is_boundary(was, layout, start),
    is_boundary(was, layout, end)
  require is_boundary(now, layout, low),
    is_boundary(now, layout, start),
    is_boundary(now, layout, end)
  require now[..start] == was[..start], now[end..] == was[end..]
  require order.keeps_ties(between(now, layout, start, end), between(was, layout, start, end))
  claim order.keeps_ties(between(now, layout, low, high), between(was, layout, low, high))
  claim between(now, layout, low, start) == between(was, layout, low, start)
  claim between(now, layout, end, high) == between(was, layout, end, high)

  split(order, now, layout, low, start, end)
  split(order, now, layout, low, end, high)
  split(order, was, layout, low, start, end)
  split(order, was, layout, low, end, high)
  ranking.ties_within(
    order,
    between(was, layout, low, start),
    between(now, layout, start, end),
    between(was, layout, start, end),
    between(was, layout, end, high),
  )
}

pub proof fn unmoved(now: [u8], was: [u8], layout: Layout, start: Int, end: Int) {
  require 0 <= start <= end <= was.size == now.size, now[start..end] == was[start..end]
  claim between(now, layout, start, end) == between(was, layout, start, end)
}

pub proof fn ties_in_two_steps(now: [u8], was: [u8], first: [u8], layout: Layout) {
  spec (a, b, c) = (all_in(now, layout), all_in(was, layout), all_in(first, layout))

  claim every order: Order {
    if order.keeps_ties(a, b) and order.keeps_ties(b, c) { order.keeps_ties(a, c) }
  } by {
    ranking.ties_in_two_steps(order, a, b, c)
  }
}

// Sorting a part of the buffer keeps all of its ties.
pub proof fn part_was_sorted(now: [u8], was: [u8], layout: Layout, start: Int, end: Int) {
  require start <= end, now.size == was.size
  require is_boundary(was, layout, start), is_boundary(was, layout, end)
  require is_boundary(now, layout, start), is_boundary(now, layout, end)
  require now[..start] == was[..start], now[end..] == was[end..]
  claim every order: Order {
    order.lowest(all_in(was, layout)) <= order.lowest(between(was, layout, start, end))
  } by {
    split(order, was, layout, 0, end, was.size)
    split(order, was, layout, 0, start, end)
  }

  claim every order: Order {
    if is_sorted_from(order, now, was, layout, start, end) {
      order.keeps_ties(all_in(now, layout), all_in(was, layout))
    }
  } by {
    changed_inside(order, now, was, layout, 0, start, end, was.size)
  }
}

// One record is a sorted run.
pub proof fn run_begun(bytes: [u8], layout: Layout, start: Int) {
  require is_whole(bytes, layout), is_boundary(bytes, layout, start), start < bytes.size
  claim every order: Order {
    if order.lowest(all_in(bytes, layout)) >= 0 {
      order.is_sorted(between(bytes, layout, start, record_end(bytes, layout, start)))
    }
  } by {
    around(order, bytes, layout, 0, start, bytes.size)
    around(order, bytes, layout, start, start, bytes.size)
  }
}

// A sorted run goes on just if the next record doesn't go before its last.
pub proof fn neighbors(bytes: [u8], layout: Layout, start: Int, last: Int) {
  spec next = record_end(bytes, layout, last)
  spec (a, b) = (record_from(bytes, layout, last), record_from(bytes, layout, next))

  require is_whole(bytes, layout),
    is_boundary(bytes, layout, start),
    is_boundary(bytes, layout, last)
  require start <= last < next < bytes.size

  claim every order: Order {
    if order.lowest(all_in(bytes, layout)) >= 0
        and order.is_sorted(between(bytes, layout, start, next))
        and order.allows(b, a, false) {
      order.is_sorted(between(bytes, layout, start, record_end(bytes, layout, next)))
    }
  } by {
    around(order, bytes, layout, start, last, bytes.size)
    around(order, bytes, layout, 0, next, bytes.size)
    around(order, bytes, layout, start, next, bytes.size)
  }

  claim every order: Order {
    if order.is_sorted(between(bytes, layout, start, bytes.size)) { not order.allows(b, a, true) }
  }
}
