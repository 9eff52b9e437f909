part of stability

// Ranks each record by how many others go before it.
pub spec fn ranked<E>(
  bytes: [u8],
  layout: Layout,
  before: fn(RecordParts, RecordParts) -> Bool fails E,
) -> Order {
  opaque

  records = records_in(bytes, layout)
  Order { records, ranks: records.map(record => lower_count(records, record, layout, before)) }
}

spec fn lower_count<E>(
  list: [[u8]],
  record: [u8],
  layout: Layout,
  before: fn(RecordParts, RecordParts) -> Bool fails E,
) -> Int {
  list.count(other => precedes(other, record, layout, before))
}

// Whether the order ranks just these records, and does so as `before` compares them.
spec fn stands_for<E>(
  order: Order,
  list: [[u8]],
  layout: Layout,
  before: fn(RecordParts, RecordParts) -> Bool fails E,
) -> Bool {
  opaque

  order.records == list and every a in list {
    order.rank(a) >= 0 and every b in list {
      precedes(a, b, layout, before) == (order.rank(a) < order.rank(b))
    }
  }
}

proof fn ranks_stand_for<E>(
  bytes: [u8],
  layout: Layout,
  before: fn(RecordParts, RecordParts) -> Bool fails E,
) {
  spec (order, list) = (ranked(bytes, layout, before), records_in(bytes, layout))

  claim if is_consistent(bytes, layout, before) { stands_for(order, list, layout, before) } by {
    unfold ranked(bytes, layout, before)
    prove every a in list { order.rank(a) == lower_count(list, a, layout, before) } by {
      prove lower_count(list, a, layout, before) < list.size
      unfold order.rank(a)
    }

    prove every a in list {
      every b in list {
        precedes(a, b, layout, before)
          == (lower_count(list, a, layout, before) < lower_count(list, b, layout, before))
      }
    }

    unfold stands_for(order, list, layout, before)
  }
}

// The sort's own comparison is of Records, and this is what it has to answer.
pub proof fn answers_are_allowed<E>(
  bytes: [u8],
  layout: Layout,
  before: fn(RecordParts, RecordParts) -> Bool fails E,
) {
  spec order = ranked(bytes, layout, before)

  claim every a: Record {
    every b: Record {
      if is_consistent(bytes, layout, before)
          and a.is_real(layout)
          and b.is_real(layout)
          and before(a.parts(), b.parts()) returns answer {
        order.allows(a.bytes(layout), b.bytes(layout), answer)
      }
    }
  } by {
    ranks_stand_for(bytes, layout, before)
    unfold stands_for(order, records_in(bytes, layout), layout, before)  // For each pair of them.
    parts_are_read(a, layout)
    parts_are_read(b, layout)  // So both have the parts that the ranks go by.
    ranking.only_listed_have_ranks(order, a.bytes(layout))  // One that isn't listed has no rank.
    ranking.only_listed_have_ranks(order, b.bytes(layout))  // The same for b.
  }
}

proof fn parts_are_read(record: Record, layout: Layout) {
  claim if record.is_real(layout) {
    identical(parts_of(record.bytes(layout), layout), record.parts())
  }

  if record.is_real(layout) { packing.parts_are_read(record.source, layout, record.start) }
}

// What holds of the ranks holds of the comparison that they stand for.
pub proof fn sorted_by_ranks<E>(
  now: [u8],
  was: [u8],
  layout: Layout,
  before: fn(RecordParts, RecordParts) -> Bool fails E,
) {
  spec order = ranked(was, layout, before)
  spec (a, b) = (records_in(now, layout), records_in(was, layout))

  require has_same_records(now, was, layout)

  claim if is_consistent(was, layout, before) {
    order.lowest(all_in(was, layout)) >= 0
      and order.is_sorted(all_in(was, layout)) == is_in_order(was, layout, before)
      and (not order.is_sort_of(all_in(now, layout), all_in(was, layout))
        or (is_in_order(now, layout, before) and has_same_ties(now, was, layout, before)))
  } by {
    prove all_in(now, layout) == a, all_in(was, layout) == b by {
      prove now[0..now.size] == now, was[0..was.size] == was
      unfold between(now, layout, 0, now.size)
      unfold between(was, layout, 0, was.size)
    }

    prove every record in a { b.has(record) } by { unfold has_same_records(now, was, layout) }
    ranks_stand_for(was, layout, before)
    unfold stands_for(order, b, layout, before)
    ranking.sorted_by_pairs(order, a)
    ranking.sorted_by_pairs(order, b)
    if order.keeps_ties(a, b) {
      ties_are_ranks(order, a, b, (x, y) => precedes(x, y, layout, before))
    }
  }
}

proof fn ties_are_ranks(order: Order, now: [[u8]], was: [[u8]], before: fn([u8], [u8]) -> Bool) {
  require order.keeps_ties(now, was), every record in now { was.has(record) }
  require every a in was {
    order.rank(a) >= 0 and every b in was { before(a, b) == (order.rank(a) < order.rank(b)) }
  }

  claim are_ties_equal(now, was, before)

  unfold order.keeps_ties(now, was)
  prove every one in was {
    now.filter(other => are_tied(one, other, before))
      == was.filter(other => are_tied(one, other, before))
  } by {
    same_filter(order, now, order.rank(one), other => are_tied(one, other, before))
    same_filter(order, was, order.rank(one), other => are_tied(one, other, before))
  }
}

proof fn same_filter(order: Order, list: [[u8]], rank: Int, is_kept: fn([u8]) -> Bool) {
  require every record in list { is_kept(record) == (order.rank(record) == rank) }
  claim list.filter(is_kept) == order.with_rank(list, rank)

  unfold order.with_rank(list, rank)
}
