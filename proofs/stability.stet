part of stability

// Ranks each record by how many others go before it.
pub spec fn ranked<E>(
  bytes: [u8],
  prefix: Prefix,
  before: fn([u8], [u8]) -> Bool fails E,
) -> Order {
  opaque

  records = records_in(bytes, prefix)
  Order { records, ranks: records.map(record => lower_count(records, record, prefix, before)) }
}

spec fn lower_count<E>(
  list: [[u8]],
  record: [u8],
  prefix: Prefix,
  before: fn([u8], [u8]) -> Bool fails E,
) -> Int {
  list.count(other => precedes(other, record, prefix, before))
}

// Whether the order ranks just these records, and does so as `before` compares them.
spec fn stands_for<E>(
  order: Order,
  list: [[u8]],
  prefix: Prefix,
  before: fn([u8], [u8]) -> Bool fails E,
) -> Bool {
  opaque

  order.records == list and every a in list {
    order.rank(a) >= 0 and every b in list {
      precedes(a, b, prefix, before) == (order.rank(a) < order.rank(b))
    }
  }
}

proof fn ranks_stand_for<E>(bytes: [u8], prefix: Prefix, before: fn([u8], [u8]) -> Bool fails E) {
  spec (order, list) = (ranked(bytes, prefix, before), records_in(bytes, prefix))

  claim if is_consistent(bytes, prefix, before) { stands_for(order, list, prefix, before) } by {
    unfold ranked(bytes, prefix, before)
    prove every a in list { order.rank(a) == lower_count(list, a, prefix, before) } by {
      prove lower_count(list, a, prefix, before) < list.size
      unfold order.rank(a)
    }

    prove every a in list {
      every b in list {
        precedes(a, b, prefix, before)
          == (lower_count(list, a, prefix, before) < lower_count(list, b, prefix, before))
      }
    }

    unfold stands_for(order, list, prefix, before)
  }
}

// The sort's own comparison is of Records, and this is what it has to answer.
pub proof fn answers_are_allowed<E>(
  bytes: [u8],
  prefix: Prefix,
  before: fn([u8], [u8]) -> Bool fails E,
) {
  spec order = ranked(bytes, prefix, before)

  claim every a: Record {
    every b: Record {
      if is_consistent(bytes, prefix, before)
          and a.is_real(prefix)
          and b.is_real(prefix)
          and before(a.payload(), b.payload()) returns answer {
        order.allows(a.bytes(prefix), b.bytes(prefix), answer)
      }
    }
  } by {
    ranks_stand_for(bytes, prefix, before)
    unfold stands_for(order, records_in(bytes, prefix), prefix, before)
    payload_is_read(a, prefix)
    payload_is_read(b, prefix)
    ranking.only_listed_have_ranks(order, a.bytes(prefix))
    ranking.only_listed_have_ranks(order, b.bytes(prefix))
  }
}

proof fn payload_is_read(record: Record, prefix: Prefix) {
  claim if record.is_real(prefix) { payload_of(record.bytes(prefix), prefix) == record.payload() }

  if record.is_real(prefix) { packing.one_record(record.source, prefix, record.start) }
}

// What holds of the ranks holds of the comparison that they stand for.
pub proof fn sorted_by_ranks<E>(
  now: [u8],
  was: [u8],
  prefix: Prefix,
  before: fn([u8], [u8]) -> Bool fails E,
) {
  spec order = ranked(was, prefix, before)
  spec (a, b) = (records_in(now, prefix), records_in(was, prefix))

  require has_same_records(now, was, prefix)

  claim if is_consistent(was, prefix, before) {
    order.lowest(all_in(was, prefix)) >= 0
      and order.is_sorted(all_in(was, prefix)) == is_in_order(was, prefix, before)
      and (not order.is_sort_of(all_in(now, prefix), all_in(was, prefix))
        or (is_in_order(now, prefix, before) and has_same_ties(now, was, prefix, before)))
  } by {
    prove all_in(now, prefix) == a, all_in(was, prefix) == b by {
      prove now[0..now.size] == now, was[0..was.size] == was
      unfold between(now, prefix, 0, now.size)
      unfold between(was, prefix, 0, was.size)
    }

    prove every record in a { b.has(record) } by { unfold has_same_records(now, was, prefix) }
    ranks_stand_for(was, prefix, before)
    unfold stands_for(order, b, prefix, before)
    ranking.sorted_by_pairs(order, a)
    ranking.sorted_by_pairs(order, b)
    if order.keeps_ties(a, b) {
      ties_are_ranks(order, a, b, (x, y) => precedes(x, y, prefix, before))
    }
  }
}

proof fn ties_are_ranks(order: Order, now: [[u8]], was: [[u8]], before: fn([u8], [u8]) -> Bool) {
  require order.keeps_ties(now, was), every record in now { was.has(record) }
  require every a in was {
    order.rank(a) >= 0 and every b in was { before(a, b) == (order.rank(a) < order.rank(b)) }
  }

  claim are_ties_equal(now, was, before)

  unfold order.keeps_ties(now, was)
  prove every one in was {
    now.filter(other => are_tied(one, other, before))
      == was.filter(other => are_tied(one, other, before))
  } by {
    same_filter(order, now, order.rank(one), other => are_tied(one, other, before))
    same_filter(order, was, order.rank(one), other => are_tied(one, other, before))
  }
}

proof fn same_filter(order: Order, list: [[u8]], rank: Int, is_kept: fn([u8]) -> Bool) {
  require every record in list { is_kept(record) == (order.rank(record) == rank) }
  claim list.filter(is_kept) == order.with_rank(list, rank)

  unfold order.with_rank(list, rank)
}
