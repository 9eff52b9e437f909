part of index_sort

proof fn listed_part(index: [u8], start: Int, end: Int, bytes: [u8], layout: Layout) {
  require is_span(index, start, end)
  claim listed(index[start..end], bytes, layout)
    == listed(index, bytes, layout)[start / entry_size..end / entry_size]
}

// How many of the first `count` records go before record k.
spec fn place(order: Order, list: [[u8]], k: Int, count: Int) -> Int {
  require 0 <= k < list.size, 0 <= count <= list.size
  claim 0 <= result <= count - Int(k < count)

  if count == 0 { return 0 }
  i = count - 1
  place(order, list, k, i) + Int(order.rank(list[i]) < order.rank(list[k]) + Int(i < k))
}

proof fn places_rise(order: Order, list: [[u8]], low: Int, high: Int, count: Int) {
  require 0 <= low < list.size, 0 <= high < list.size, 0 <= count <= list.size
  require order.rank(list[low]) < order.rank(list[high]) + Int(low < high)
  decreases count
  claim place(order, list, low, count) + Int(low < count) <= place(order, list, high, count)

  if count > 0 { places_rise(order, list, low, high, count - 1) }
}

// Whether these are the places of the first `count` records, except that the last is still taken to
// go after the `unseen` ones just before it.
spec fn are_counted(order: Order, list: [[u8]], places: [Int], count: Int, unseen: Int) -> Bool {
  opaque

  claim if count == 0 { result }

  last = count - 1
  count == 0
    or order.lowest(list) < 0
    or (0 <= unseen <= last < min(list.size, places.size)
      and places[last] == place(order, list, last, last - unseen) + unseen
      and every k in 0..last {
        places[k] == place(order, list, k, if k < last - unseen { count } else { last })
      })
}

proof fn pair_counted(
  group: [u8],
  places: [Int],
  was: [Int],
  i: Int,
  j: Int,
  is_lower: Int,
  bytes: [u8],
  layout: Layout,
) {
  spec list = listed(group, bytes, layout)

  require 0 <= i < j < min(entries(group).size, was.size), 0 <= is_lower <= 1
  require places == was.with_item_at(i, was[i] + is_lower).with_item_at(j, was[j] - is_lower)

  claim every order: Order {
    if are_counted(order, list, was, j + 1, j - i)
        and order.allows(
          named(group, j, bytes, layout),
          named(group, i, bytes, layout),
          is_lower == 1,
        ) {
      are_counted(order, list, places, j + 1, j - (i + 1))
    }
  } by {
    ranking.around(order, list, i)
    ranking.around(order, list, j)
  }
}

spec fn named(index: [u8], i: Int, bytes: [u8], layout: Layout) -> [u8] {
  require 0 <= i < entries(index).size

  record_from(bytes, layout, entries(index)[i])
}

proof fn all_counted(list: [[u8]], places: [Int]) {
  spec count = list.size

  require count <= places.size

  claim every order: Order {
    if are_counted(order, list, places, count, 0) and order.lowest(list) >= 0 {
      order.are_places(places[..count], list) and every k in 0..count { places[..count].has(k) }
    }
  } by {
    prove every k in 0..count { order.rank(list[k]) >= 0 }
    prove every j in 0..count {
      every i in 0..j {
        if order.rank(list[i]) <= order.rank(list[j]) {
          places[i] < places[j]
        } else {
          places[i] > places[j]
        }
      }
    } by {
      if order.rank(list[i]) <= order.rank(list[j]) {
        places_rise(order, list, i, j, count)
      } else {
        places_rise(order, list, j, i, count)
      }
    }

    prove every k in 0..count { places[..count].has(k) } by {
      ranking.every_place_is_taken(order, places[..count], list, k)
    }
  }
}

proof fn group_placed(now: [u8], was: [u8], places: [Int], bytes: [u8], layout: Layout) {
  spec (sorted, unsorted) = (listed(now, bytes, layout), listed(was, bytes, layout))

  require now.size == was.size, places.size == entries(was).size
  require every k in 0..places.size {
    0 <= places[k] < places.size and entries(now)[places[k]] == entries(was)[k]
  }

  claim every order: Order {
    if order.are_places(places, unsorted) { order.is_sort_of(sorted, unsorted) }
  } by {
    ranking.placed(order, sorted, unsorted, places)
  }
}

// Whether the list is sorted runs of `width` records, of which the last may be shorter.
spec fn are_runs(order: Order, list: [[u8]], width: Int) -> Bool {
  opaque

  decreases list.size
  claim if list.size <= width { result == order.is_sorted(list) }

  if list.size <= width { return order.is_sorted(list) }
  width > 0 and order.is_sorted(list[..width]) and are_runs(order, list[width..], width)
}

// Whether `done` is the start of `was`, sorted into such runs.
spec fn has_runs(order: Order, done: [[u8]], was: [[u8]], width: Int) -> Bool {
  opaque

  claim if result { are_runs(order, done, width) }
  claim if result and done.size == was.size { order.keeps_ties(done, was) }

  prove was[..was.size] == was

  width > 0
    and done.size <= was.size
    and (done.size == was.size or is_multiple(done.size, width))
    and are_runs(order, done, width)
    and order.keeps_ties(done, was[..done.size])
}

spec fn is_multiple(count: Int, width: Int) -> Bool {
  decreases max(0, count)

  count == 0 or (0 < width <= count and is_multiple(count - width, width))
}

proof fn one_more_run(order: Order, done: [[u8]], run: [[u8]], width: Int) {
  require are_runs(order, done, width), is_multiple(done.size, width)
  require order.is_sorted(run), 0 < run.size <= width
  decreases done.size
  claim are_runs(order, done + run, width)

  if done.size == 0 {} else { one_more_run(order, done[width..], run, width) }
}

proof fn run_at(order: Order, list: [[u8]], width: Int, at: Int) {
  spec end = min(at + width, list.size)

  require are_runs(order, list, width), is_multiple(at, width), 0 <= at <= list.size, 0 < width
  decreases at

  claim order.is_sorted(list[at..end])

  if at == 0 {} else if at < list.size { run_at(order, list[width..], width, at - width) }
}

proof fn multiple_of_half(count: Int, width: Int) {
  require is_multiple(count, 2 * width), 0 < width
  decreases max(0, count)
  claim is_multiple(count, width)

  if count > 0 { multiple_of_half(count - 2 * width, width) }
}

// Sorting from[start..end] into the same part of `to`.
proof fn run_added(
  to: [u8],
  was: [u8],
  from: [u8],
  start: Int,
  end: Int,
  width: Int,
  bytes: [u8],
  layout: Layout,
) {
  spec all = listed(from, bytes, layout)
  spec (done, run) = (listed(was[..start], bytes, layout), listed(to[start..end], bytes, layout))
  spec unsorted = listed(from[start..end], bytes, layout)
  spec (first, last, count) = (start / entry_size, end / entry_size, width / entry_size)

  require is_span(from, start, end), to.size == was.size == from.size, to[..start] == was[..start]
  require width % entry_size == 0, start < end == min(start + width, from.size)

  claim every order: Order { order.lowest(unsorted) >= order.lowest(all) } by {
    ranking.joined(order, all[..last], all[last..])
    ranking.joined(order, all[..first], unsorted)
  }

  claim every order: Order {
    if has_runs(order, done, all, count) and order.is_sort_of(run, unsorted) {
      has_runs(order, listed(to[..end], bytes, layout), all, count)
    }
  } by {
    listed_part(to, 0, start, bytes, layout)
    listed_part(to, 0, end, bytes, layout)
    listed_part(to, start, end, bytes, layout)
    prove listed(to[..end], bytes, layout) == done + run, all[..last] == all[..first] + unsorted
    one_more_run(order, done, run, count)
    ranking.ties_joined(order, done, run, all[..first], unsorted)
  }
}

proof fn passed(to: [u8], from: [u8], first: [u8], width: Int, bytes: [u8], layout: Layout) {
  spec (now, was) = (listed(to, bytes, layout), listed(from, bytes, layout))
  spec (unsorted, count) = (listed(first, bytes, layout), 2 * width / entry_size)

  require to.size == from.size == first.size

  claim every order: Order {
    if order.keeps_ties(was, unsorted) and has_runs(order, now, was, count) {
      has_runs(order, now, unsorted, count)
    }
  }
}

// The two runs that merge_entries was given. Positions in them are in bytes, as they are there.
spec data Pair { from: [u8], middle: Int, bytes: [u8], layout: Layout }

spec fn Pair.is_valid(self) -> Bool { is_span(@from, @middle, @from.size) }

spec fn Pair.left(self) -> [[u8]] {
  require @is_valid()

  listed(@from, @bytes, @layout)[..@middle / entry_size]
}

spec fn Pair.right(self) -> [[u8]] {
  require @is_valid()

  listed(@from, @bytes, @layout)[@middle / entry_size..]
}

spec fn Pair.is_sorted(self, order: Order) -> Bool {
  opaque

  @is_valid() and order.is_sorted(@left()) and order.is_sorted(@right())
}

// How many of the right run's entries come before this position.
spec fn Pair.right_count(self, right: Int) -> Int { (right - @middle) / entry_size }

spec fn Pair.at(self, left: Int, right: Int) -> Int { left + (right - @middle) }

spec fn Pair.has_point(self, to: [u8], left: Int, right: Int) -> Bool {
  is_point(to, @from, @middle, left, right, @at(left, right))
}

// Whether the merge takes the entries before `left` and `right` first, and `to` begins with them.
spec fn Pair.has_first(self, order: Order, to: [u8], left: Int, right: Int) -> Bool {
  opaque

  (i, j) = (left / entry_size, @right_count(right))
  @has_point(to, left, right)
    and order.is_split(@left(), @right(), i, j)
    and order.is_sort_of(listed(to, @bytes, @layout)[..i + j], @left()[..i] + @right()[..j])
}

// Whether it takes those from `left` and `right` on last, and `to` ends with them.
spec fn Pair.has_last(self, order: Order, to: [u8], left: Int, right: Int) -> Bool {
  opaque

  (i, j) = (left / entry_size, @right_count(right))
  @has_point(to, left, right)
    and order.is_split(@left(), @right(), i, j)
    and order.is_sort_of(listed(to, @bytes, @layout)[i + j..], @left()[i..] + @right()[j..])
}

spec fn Pair.record(self, at: Int) -> [u8] {
  record_from(@bytes, @layout, entries(@from).get(at / entry_size) else 0)
}

proof fn pair_is_sorted(
  to: [u8],
  from: [u8],
  start: Int,
  end: Int,
  width: Int,
  bytes: [u8],
  layout: Layout,
) {
  spec pair = Pair { from: from[start..end], middle: min(width, end - start), bytes, layout }
  spec (all, done) = (listed(from, bytes, layout), listed(to[..start], bytes, layout))
  spec (first, last, count) = (start / entry_size, end / entry_size, width / entry_size)

  require is_span(from, start, end), to.size == from.size
  require width % entry_size == 0, start < end == min(start + 2 * width, from.size)

  claim every order: Order {
    if are_runs(order, all, count) and has_runs(order, done, all, 2 * width / entry_size) {
      pair.is_sorted(order)
    }
  } by {
    multiple_of_half(first, count)
    listed_part(from, start, end, bytes, layout)
    if first + count < last { run_at(order, all, count, first + count) }
  }
}

proof fn listed_between(index: [u8], start: Int, end: Int, bytes: [u8], layout: Layout) {
  require 0 <= start <= end <= index.size
  claim listed(index, bytes, layout)[start / entry_size..end / entry_size]
    == indexed(between(index, start, end), bytes, layout)
}

proof fn first_stayed(pair: Pair, to: [u8], was: [u8], left: Int, right: Int) {
  spec front = pair.at(left, right)

  require pair.has_point(to, left, right), to.size == was.size
  require between(to, 0, front) == between(was, 0, front)

  claim every order: Order {
    if pair.has_first(order, was, left, right) { pair.has_first(order, to, left, right) }
  }
}

proof fn last_stayed(pair: Pair, to: [u8], was: [u8], left: Int, right: Int) {
  spec back = pair.at(left, right)

  require pair.has_point(to, left, right), to.size == was.size
  require between(to, back, to.size) == between(was, back, was.size)

  claim every order: Order {
    if pair.has_last(order, was, left, right) { pair.has_last(order, to, left, right) }
  }
}

// Whether the comparison said that the merge takes this much of one run next.
spec fn Pair.is_next(
  self,
  order: Order,
  left: Int,
  right: Int,
  of_left: Int,
  of_right: Int,
) -> Bool {
  left < @middle
    and right < @from.size
    and if of_right == 0 {
      of_left > 0 and order.allows(@record(right), @record(left + of_left - entry_size), false)
    } else {
      order.allows(@record(right + of_right - entry_size), @record(left), true)
    }
}

proof fn first_grew(
  pair: Pair,
  to: [u8],
  was: [u8],
  left: Int,
  right: Int,
  of_left: Int,
  of_right: Int,
) {
  spec (new_left, new_right) = (left + of_left, right + of_right)
  spec (front, new_front) = (pair.at(left, right), pair.at(new_left, new_right))
  spec (i, j) = (left / entry_size, pair.right_count(right))
  spec (new_i, new_j) = (new_left / entry_size, pair.right_count(new_right))

  require pair.has_point(was, left, right), pair.has_point(to, new_left, new_right)
  require min(of_left, of_right) == 0
  require between(to, 0, new_front)
    == between(was, 0, front)
      + between(pair.from, left, new_left)
      + between(pair.from, right, new_right)

  claim every order: Order {
    if pair.has_first(order, was, left, right)
        and (pair.is_next(order, left, right, of_left, of_right)
          or pair.has_last(order, was, new_left, new_right)) {
      pair.has_first(order, to, new_left, new_right)
    }
  } by {
    (a, b) = (pair.left(), pair.right())
    prove order.is_split(a, b, new_i, new_j) by {
      ranking.split_moved_on(order, a, b, i, j, new_i, new_j)
    }

    done = listed(was, pair.bytes, pair.layout)[..i + j]
    prove listed(to, pair.bytes, pair.layout)[..new_i + new_j]
        == done + (a[i..new_i] + b[j..new_j]) by {
      listed_between(to, 0, new_front, pair.bytes, pair.layout)
      listed_between(was, 0, front, pair.bytes, pair.layout)
    }

    ranking.merge_grew_at_end(order, done, a, b, i, j, new_i, new_j)
  }
}

proof fn last_grew(
  pair: Pair,
  to: [u8],
  was: [u8],
  left: Int,
  right: Int,
  of_left: Int,
  of_right: Int,
) {
  spec (new_left, new_right) = (left - of_left, right - of_right)
  spec (back, new_back) = (pair.at(left, right), pair.at(new_left, new_right))
  spec (i, j) = (left / entry_size, pair.right_count(right))
  spec (new_i, new_j) = (new_left / entry_size, pair.right_count(new_right))

  require pair.has_point(was, left, right), pair.has_point(to, new_left, new_right)
  require min(of_left, of_right) == 0,
    of_left + of_right == entry_size,
    0 < left,
    pair.middle < right
  require between(to, new_back, to.size)
    == between(pair.from, new_left, left)
      + between(pair.from, new_right, right)
      + between(was, back, was.size)

  claim every order: Order {
    if pair.has_last(order, was, left, right)
        and order.allows(
          pair.record(right - entry_size),
          pair.record(left - entry_size),
          of_left > 0,
        ) {
      pair.has_last(order, to, new_left, new_right)
    }
  } by {
    (a, b) = (pair.left(), pair.right())
    unfold pair.has_last(order, was, left, right)
    prove order.is_split(a, b, new_i, new_j) by {
      unfold listed(pair.from, pair.bytes, pair.layout)
      ranking.split_moved_back(order, a, b, i, j, of_left > 0)
    }

    done = listed(was, pair.bytes, pair.layout)[i + j..]
    prove listed(to, pair.bytes, pair.layout)[new_i + new_j..]
        == (a[new_i..i] + b[new_j..j]) + done by {
      listed_between(to, new_back, to.size, pair.bytes, pair.layout)
    }

    ranking.merge_grew_at_start(order, done, a, b, i, j, new_i, new_j)
  }
}

proof fn ends_are_apart(
  pair: Pair,
  to: [u8],
  left: Int,
  right: Int,
  left_end: Int,
  right_end: Int,
) {
  spec (i, j) = (left / entry_size, pair.right_count(right))
  spec (last_i, last_j) = (left_end / entry_size, pair.right_count(right_end))

  require pair.at(left, right) <= pair.at(left_end, right_end)

  claim every order: Order {
    if pair.has_first(order, to, left, right) and pair.has_last(order, to, left_end, right_end) {
      left <= left_end and right <= right_end
    }
  } by {
    ranking.splits_never_cross(order, pair.left(), pair.right(), i, j, last_i, last_j)
  }
}

proof fn ends_joined(pair: Pair, to: [u8], left: Int, right: Int) {
  spec (i, j) = (left / entry_size, pair.right_count(right))
  spec (now, was) =
    (listed(to, pair.bytes, pair.layout), listed(pair.from, pair.bytes, pair.layout))

  claim every order: Order {
    if pair.has_first(order, to, left, right) and pair.has_last(order, to, left, right) {
      order.is_sort_of(now, was)
    }
  } by {
    ranking.merged_in_parts(order, now[..i + j], now[i + j..], pair.left(), pair.right(), i, j)
  }
}
