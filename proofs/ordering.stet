part of ordering

// The records on each side of a boundary.
pub proof fn split(order: Order, bytes: [u8], prefix: Prefix, start: Int, at: Int, end: Int) {
  spec (a, b) = (between(bytes, prefix, start, at), between(bytes, prefix, at, end))
  spec all = between(bytes, prefix, start, end)

  require is_boundary(bytes, prefix, start),
    is_boundary(bytes, prefix, at),
    start <= at <= end <= bytes.size

  claim all == a + b
  claim order.lowest(all) == min(order.lowest(a), order.lowest(b))
  claim order.highest(all) == max(order.highest(a), order.highest(b))
  claim order.is_sorted(all)
    == (order.is_sorted(a) and order.is_sorted(b) and order.highest(a) <= order.lowest(b))

  packing.between(bytes, prefix, start, at)
  packing.joined(bytes[start..at], bytes[at..end], prefix)
  ranking.joined(order, a, b)
}

// The same bytes are the same records, wherever they are.
pub proof fn moved(now: [u8], was: [u8], prefix: Prefix, to: Int, start: Int, end: Int) {
  require 0 <= start <= end <= was.size, 0 <= to <= now.size - (end - start)
  require now[to..to + (end - start)] == was[start..end]
  claim between(now, prefix, to, to + (end - start)) == between(was, prefix, start, end)
}

// How the record at `at` stands to the others at start..end.
pub proof fn around(order: Order, bytes: [u8], prefix: Prefix, start: Int, at: Int, end: Int) {
  spec next = record_end(bytes, prefix, at)
  spec rank = order.rank(record_from(bytes, prefix, at))

  require is_boundary(bytes, prefix, start),
    is_boundary(bytes, prefix, at),
    is_boundary(bytes, prefix, end)
  require start <= at < end

  claim at < next <= end, is_boundary(bytes, prefix, next)
  claim order.lowest(between(bytes, prefix, start, end)) <= rank
  claim order.is_sorted(between(bytes, prefix, start, next))
    == (order.is_sorted(between(bytes, prefix, start, at))
      and max(0, order.highest(between(bytes, prefix, start, at))) <= rank)
  claim if order.is_sorted(between(bytes, prefix, start, next)) {
    order.highest(between(bytes, prefix, start, next)) == rank
  }

  claim if order.is_sorted(between(bytes, prefix, start, end)) {
    order.is_sorted(between(bytes, prefix, start, next))
      and rank == order.lowest(between(bytes, prefix, at, end))
      and rank <= order.lowest(between(bytes, prefix, next, end))
  }

  packing.one_record(bytes, prefix, at)

  split(order, bytes, prefix, start, at, next)
  split(order, bytes, prefix, start, at, end)
  split(order, bytes, prefix, start, next, end)
}

pub proof fn record_in_run(bytes: [u8], prefix: Prefix, start: Int, at: Int, end: Int) {
  spec (next, record) = (record_end(bytes, prefix, at), record_from(bytes, prefix, at))

  require is_boundary(bytes, prefix, start),
    is_boundary(bytes, prefix, at),
    is_boundary(bytes, prefix, end)
  require start <= at < end

  claim every order: Order {
    if order.is_sorted(between(bytes, prefix, start, end)) {
      0 <= order.rank(record) == order.highest(between(bytes, prefix, start, next))
        and order.rank(record) == order.lowest(between(bytes, prefix, at, end))
    }
  } by {
    around(order, bytes, prefix, start, at, end)
  }
}

// Records that were only reordered at start..end, within low..high.
pub proof fn changed_inside(
  order: Order,
  now: [u8],
  was: [u8],
  prefix: Prefix,
  low: Int,
  start: Int,
  end: Int,
  high: Int,
) {
  require low <= start <= end <= high <= was.size == now.size
  require is_boundary(was, prefix, low),
    is_boundary(was, prefix, start),
    is_boundary(was, prefix, end)
  require is_boundary(now, prefix, low),
    is_boundary(now, prefix, start),
    is_boundary(now, prefix, end)
  require now[..start] == was[..start], now[end..] == was[end..]
  require order.keeps_ties(between(now, prefix, start, end), between(was, prefix, start, end))
  claim order.keeps_ties(between(now, prefix, low, high), between(was, prefix, low, high))
  claim between(now, prefix, low, start) == between(was, prefix, low, start)
  claim between(now, prefix, end, high) == between(was, prefix, end, high)

  split(order, now, prefix, low, start, end)
  split(order, now, prefix, low, end, high)
  split(order, was, prefix, low, start, end)
  split(order, was, prefix, low, end, high)
  ranking.ties_within(
    order,
    between(was, prefix, low, start),
    between(now, prefix, start, end),
    between(was, prefix, start, end),
    between(was, prefix, end, high),
  )
}

pub proof fn unmoved(now: [u8], was: [u8], prefix: Prefix, start: Int, end: Int) {
  require 0 <= start <= end <= was.size == now.size, now[start..end] == was[start..end]
  claim between(now, prefix, start, end) == between(was, prefix, start, end)
}

pub proof fn ties_in_two_steps(now: [u8], was: [u8], first: [u8], prefix: Prefix) {
  spec (a, b, c) = (all_in(now, prefix), all_in(was, prefix), all_in(first, prefix))

  claim every order: Order {
    if order.keeps_ties(a, b) and order.keeps_ties(b, c) { order.keeps_ties(a, c) }
  } by {
    ranking.ties_in_two_steps(order, a, b, c)
  }
}

// Sorting a part of the buffer keeps all of its ties.
pub proof fn part_was_sorted(now: [u8], was: [u8], prefix: Prefix, start: Int, end: Int) {
  require start <= end, now.size == was.size
  require is_boundary(was, prefix, start), is_boundary(was, prefix, end)
  require is_boundary(now, prefix, start), is_boundary(now, prefix, end)
  require now[..start] == was[..start], now[end..] == was[end..]
  claim every order: Order {
    order.lowest(all_in(was, prefix)) <= order.lowest(between(was, prefix, start, end))
  } by {
    split(order, was, prefix, 0, end, was.size)
    split(order, was, prefix, 0, start, end)
  }

  claim every order: Order {
    if is_sorted_from(order, now, was, prefix, start, end) {
      order.keeps_ties(all_in(now, prefix), all_in(was, prefix))
    }
  } by {
    changed_inside(order, now, was, prefix, 0, start, end, was.size)
  }
}

// One record is a sorted run.
pub proof fn run_begun(bytes: [u8], prefix: Prefix, start: Int) {
  require is_whole(bytes, prefix), is_boundary(bytes, prefix, start), start < bytes.size
  claim every order: Order {
    if order.lowest(all_in(bytes, prefix)) >= 0 {
      order.is_sorted(between(bytes, prefix, start, record_end(bytes, prefix, start)))
    }
  } by {
    around(order, bytes, prefix, 0, start, bytes.size)
    around(order, bytes, prefix, start, start, bytes.size)
  }
}

// A sorted run goes on just if the next record doesn't go before its last.
pub proof fn neighbors(bytes: [u8], prefix: Prefix, start: Int, last: Int) {
  spec next = record_end(bytes, prefix, last)
  spec (a, b) = (record_from(bytes, prefix, last), record_from(bytes, prefix, next))

  require is_whole(bytes, prefix),
    is_boundary(bytes, prefix, start),
    is_boundary(bytes, prefix, last)
  require start <= last < next < bytes.size

  claim every order: Order {
    if order.lowest(all_in(bytes, prefix)) >= 0
        and order.is_sorted(between(bytes, prefix, start, next))
        and order.allows(b, a, false) {
      order.is_sorted(between(bytes, prefix, start, record_end(bytes, prefix, next)))
    }
  } by {
    around(order, bytes, prefix, start, last, bytes.size)
    around(order, bytes, prefix, 0, next, bytes.size)
    around(order, bytes, prefix, start, next, bytes.size)
  }

  claim every order: Order {
    if order.is_sorted(between(bytes, prefix, start, bytes.size)) { not order.allows(b, a, true) }
  }
}
