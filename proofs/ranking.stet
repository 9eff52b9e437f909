part of ranking

pub proof fn single(order: Order, record: [u8]) {
  claim order.lowest([record]) == order.rank(record), order.highest([record]) == order.rank(record)
  claim order.is_sorted([record]) == (order.rank(record) >= 0)
}

// What's known of two lists gives the same of the one that they make up.
pub proof fn joined(order: Order, a: [[u8]], b: [[u8]]) {
  decreases a.size
  claim order.lowest(a + b) == min(order.lowest(a), order.lowest(b))
  claim order.highest(a + b) == max(order.highest(a), order.highest(b))
  claim order.is_sorted(a + b)
    == (order.is_sorted(a) and order.is_sorted(b) and order.highest(a) <= order.lowest(b))

  if a.size == 0 {} else { joined(order, a[1..], b) }
}

// How one record stands to those on each side of it.
pub proof fn around(order: Order, list: [[u8]], at: Int) {
  spec rank = order.rank(list[at])

  require 0 <= at < list.size

  claim order.lowest(list) <= rank <= order.highest(list)
  claim if order.is_sorted(list) {
    order.highest(list[..at]) <= rank <= order.lowest(list[at + 1..])
      and order.highest(list[..at + 1]) == rank
      and order.lowest(list[at..]) == rank
  }
}

pub proof fn in_order(order: Order, list: [[u8]], i: Int, j: Int) {
  require order.is_sorted(list), 0 <= i <= j < list.size
  claim 0 <= order.rank(list[i]) <= order.rank(list[j])
}

pub proof fn sorted_by_pairs(order: Order, list: [[u8]]) {
  require every record in list { order.rank(record) >= 0 }
  decreases list.size
  claim order.lowest(list) >= 0
  claim order.is_sorted(list) == every j in 0..list.size {
    every i in 0..j { order.rank(list[i]) <= order.rank(list[j]) }
  }

  last = list.size - 1
  if order.is_sorted(list) {} else { sorted_by_pairs(order, list[..last]) }
}

pub proof fn only_listed_have_ranks(order: Order, record: [u8]) {
  claim order.rank(record) < 0 or order.records.has(record)
}

proof fn ties_stay(order: Order, now: [[u8]], was: [[u8]]) {
  about order.keeps_ties(now, was)
  claim if now == was { order.keeps_ties(now, was) }
}

pub proof fn ties_in_two_steps(order: Order, a: [[u8]], b: [[u8]], c: [[u8]]) {
  claim if order.keeps_ties(a, b) and order.keeps_ties(b, c) { order.keeps_ties(a, c) }
}

proof fn rank_joined(order: Order, a: [[u8]], b: [[u8]], rank: Int) {
  claim order.with_rank(a + b, rank) == order.with_rank(a, rank) + order.with_rank(b, rank)
}

pub proof fn ties_joined(order: Order, a: [[u8]], b: [[u8]], old_a: [[u8]], old_b: [[u8]]) {
  require order.keeps_ties(a, old_a), order.keeps_ties(b, old_b)
  claim order.keeps_ties(a + b, old_a + old_b)

  joined(order, a, b)
  joined(order, old_a, old_b)
}

proof fn rank_is_absent(order: Order, list: [[u8]], rank: Int) {
  claim order.lowest(list) <= rank <= order.highest(list) or order.with_rank(list, rank).size == 0
}

// Records keep their ties if they only pass ones that are strictly higher.
pub proof fn ties_swapped(order: Order, high: [[u8]], low: [[u8]]) {
  require order.highest(low) < order.lowest(high)
  claim order.keeps_ties(low + high, high + low)

  joined(order, low, high)
  joined(order, high, low)
  prove every rank in 0..order.limit() {
    order.with_rank(low + high, rank) == order.with_rank(high + low, rank)
  } by {
    rank_joined(order, low, high, rank)
    rank_is_absent(order, low, rank)
  }
}

proof fn ties_crossed(order: Order, a: [[u8]], high: [[u8]], low: [[u8]], z: [[u8]]) {
  require order.highest(low) < order.lowest(high)
  claim order.keeps_ties(a + low + high + z, a + high + low + z)

  ties_swapped(order, high, low)
  ties_within(order, a, low + high, high + low, z)
}

pub proof fn ties_within(order: Order, a: [[u8]], now: [[u8]], was: [[u8]], z: [[u8]]) {
  require order.keeps_ties(now, was)
  claim order.keeps_ties(a + now + z, a + was + z)

  ties_joined(order, a, now, a, was)
}

// A merge can be made in two parts, one on each side of a split.
pub proof fn merged_in_parts(
  order: Order,
  low: [[u8]],
  high: [[u8]],
  left: [[u8]],
  right: [[u8]],
  i: Int,
  j: Int,
) {
  require order.is_split(left, right, i, j)
  require order.is_sort_of(low, left[..i] + right[..j])
  require order.is_sort_of(high, left[i..] + right[j..])
  claim order.is_sort_of(low + high, left + right)

  (a, b, c, d) = (left[..i], left[i..], right[..j], right[j..])
  joined(order, a, b)
  joined(order, c, d)
  prove order.highest(a) <= order.lowest(d), order.highest(c) < order.lowest(b) by {
    if i > 0 { around(order, left, i - 1) }
    if j > 0 { around(order, right, j - 1) }
  }

  joined(order, a, c)
  joined(order, b, d)
  joined(order, low, high)
  ties_joined(order, low, high, a + c, b + d)
  ties_crossed(order, a, b, c, d)
}

pub proof fn part_is_sorted(order: Order, list: [[u8]], start: Int, end: Int) {
  require order.is_sorted(list), 0 <= start <= end <= list.size
  claim order.is_sorted(list[start..end])
}

// A merge of the lists' starts goes on to a later split, through one of the lists.
pub proof fn merge_grew_at_end(
  order: Order,
  done: [[u8]],
  left: [[u8]],
  right: [[u8]],
  i: Int,
  j: Int,
  new_i: Int,
  new_j: Int,
) {
  require order.is_split(left, right, i, j), i <= new_i <= left.size, j <= new_j <= right.size
  require i == new_i or j == new_j, order.is_sort_of(done, left[..i] + right[..j])
  claim order.is_sort_of(done + (left[i..new_i] + right[j..new_j]), left[..new_i] + right[..new_j])

  more = left[i..new_i] + right[j..new_j]
  part_is_sorted(order, left, i, new_i)
  part_is_sorted(order, right, j, new_j)
  part_is_sorted(order, left, 0, new_i)
  part_is_sorted(order, right, 0, new_j)
  merged_in_parts(order, done, more, left[..new_i], right[..new_j], i, j)
}

// A merge of the lists' ends goes back to an earlier split, through one of the lists.
pub proof fn merge_grew_at_start(
  order: Order,
  done: [[u8]],
  left: [[u8]],
  right: [[u8]],
  i: Int,
  j: Int,
  new_i: Int,
  new_j: Int,
) {
  require order.is_split(left, right, i, j), 0 <= new_i <= i, 0 <= new_j <= j
  require i == new_i or j == new_j, order.is_sort_of(done, left[i..] + right[j..])
  claim order.is_sort_of((left[new_i..i] + right[new_j..j]) + done, left[new_i..] + right[new_j..])

  more = left[new_i..i] + right[new_j..j]
  part_is_sorted(order, left, new_i, i)
  part_is_sorted(order, right, new_j, j)
  part_is_sorted(order, left, new_i, left.size)
  part_is_sorted(order, right, new_j, right.size)
  merged_in_parts(order, more, done, left[new_i..], right[new_j..], i - new_i, j - new_j)
}

// One comparison shows that a split can move on through one of the lists.
pub proof fn split_moved_on(
  order: Order,
  left: [[u8]],
  right: [[u8]],
  i: Int,
  j: Int,
  new_i: Int,
  new_j: Int,
) {
  require order.is_split(left, right, i, j), i <= new_i <= left.size, j <= new_j <= right.size
  claim if i < new_i
      and j == new_j < right.size
      and order.allows(right[j], left[new_i - 1], false) {
    order.is_split(left, right, new_i, new_j)
  }

  claim if j < new_j and i == new_i < left.size and order.allows(right[new_j - 1], left[i], true) {
    order.is_split(left, right, new_i, new_j)
  }
}

pub proof fn split_moved_back(
  order: Order,
  left: [[u8]],
  right: [[u8]],
  i: Int,
  j: Int,
  is_left: Bool,
) {
  require order.is_split(left, right, i, j), 0 < i, 0 < j
  require order.allows(right[j - 1], left[i - 1], is_left)
  claim order.is_split(left, right, i - Int(is_left), j - Int(not is_left))
}

// A merge takes from each list in turn, so one split is never ahead in one list and behind in the
// other.
pub proof fn splits_never_cross(
  order: Order,
  left: [[u8]],
  right: [[u8]],
  i: Int,
  j: Int,
  later_i: Int,
  later_j: Int,
) {
  require order.is_split(left, right, i, j), order.is_split(left, right, later_i, later_j)
  require i + j <= later_i + later_j
  claim i <= later_i, j <= later_j
}

// Putting a record after all those that aren't higher.
proof fn inserted(order: Order, now: [[u8]], was: [[u8]], at: Int) {
  spec last = was.size - 1

  require 0 <= at < now.size == was.size, now[at] == was[last], order.rank(now[at]) >= 0
  require order.is_sort_of(now[..at] + now[at + 1..], was[..last])
  require at == 0 or order.rank(now[at - 1]) <= order.rank(now[at])
  require at == last or order.rank(now[at]) < order.rank(now[at + 1])

  claim order.is_sort_of(now, was)

  (a, record, z) = (now[..at], now[at], now[at + 1..])
  joined(order, a, z)
  if at > 0 { around(order, a, at - 1) }

  joined(order, a, [record])
  joined(order, a + [record], z)
  ties_crossed(order, a, z, [record], [])
  ties_joined(order, a + z, [record], was[..last], [record])
}

// Whether these are places for a list's records, which put every pair in its stable order.
pub spec fn Order.are_places(self, places: [Int], list: [[u8]]) -> Bool {
  opaque

  places.size == list.size and every j in 0..list.size {
    0 <= places[j] < list.size and @rank(list[j]) >= 0 and every i in 0..j {
      if @rank(list[i]) <= @rank(list[j]) { places[i] < places[j] } else { places[i] > places[j] }
    }
  }
}

spec fn without_last(places: [Int]) -> [Int] {
  require places.size > 0

  last = places.size - 1
  places[..last].map(place => if place > places[last] { place - 1 } else { place })
}

pub proof fn every_place_is_taken(order: Order, places: [Int], list: [[u8]], place: Int) {
  require order.are_places(places, list), 0 <= place < list.size
  decreases list.size
  claim places.has(place)

  last = list.size - 1
  if place != places[last] {
    smaller = if place > places[last] { place - 1 } else { place }
    every_place_is_taken(order, without_last(places), list[..last], smaller)
  }
}

pub proof fn placed(order: Order, now: [[u8]], was: [[u8]], places: [Int]) {
  require order.are_places(places, was), now.size == was.size == places.size
  require every k in 0..was.size { 0 <= places[k] < now.size and now[places[k]] == was[k] }
  decreases was.size
  claim order.is_sort_of(now, was)

  if was.size > 0 {
    last = was.size - 1
    at = places[last]
    placed(order, now[..at] + now[at + 1..], was[..last], without_last(places))
    if at > 0 { every_place_is_taken(order, places, was, at - 1) }
    if at < last { every_place_is_taken(order, places, was, at + 1) }
    inserted(order, now, was, at)
  }
}
