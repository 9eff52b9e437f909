// What it means for a buffer to be sorted by a caller's comparison. Only claims and proofs use
// this.

import ./layouts { Layout }
import ./ordering { all_in, between }
import ./packing { has_same_records, header_of, payload_of, record_from, records_in, trailer_of }
import ./ranking { Order }
import ./records { Record, RecordParts }

part proofs/stability

pub spec fn parts_of(record: [u8], layout: Layout) -> RecordParts {
  require record.size <= Size.max_items()

  RecordParts {
    header: header_of(record, layout),
    payload: payload_of(record, layout),
    trailer: trailer_of(record, layout),
  }
}

// Whether `before` says that record a goes before record b. A failure or a panic counts as no.
pub spec fn precedes<E>(
  a: [u8],
  b: [u8],
  layout: Layout,
  before: fn(RecordParts, RecordParts) -> Bool fails E,
) -> Bool {
  // No buffer is larger than this.
  if max(a.size, b.size) > Size.max_items() { return false }
  if before(parts_of(a, layout), parts_of(b, layout)) returns answer { return answer }
  false
}

// The same, for a `before` that's only given their payloads.
pub spec fn by_payloads<E>(
  a: RecordParts,
  b: RecordParts,
  before: fn([u8], [u8]) -> Bool fails E,
) -> Bool {
  if before(a.payload, b.payload) returns answer { return answer }
  false
}

pub spec fn has_lower_payload(a: RecordParts, b: RecordParts) -> Bool { a.payload.less(b.payload) }

// A key that isn't equal to itself has a NaN. Those are above all the others, and tie.
pub spec fn has_lower_key<T, K: Ordered, E>(a: T, b: T, key: fn(T) -> K fails E) -> Bool {
  if key(a) returns x and key(b) returns y {
    return if x == x and y == y { x < y } else { x == x }
  }

  false
}

// Whether `before` never contradicts itself on this buffer's records.
pub spec fn is_consistent<E>(
  bytes: [u8],
  layout: Layout,
  before: fn(RecordParts, RecordParts) -> Bool fails E,
) -> Bool {
  is_strict_weak_order(records_in(bytes, layout), (a, b) => precedes(a, b, layout, before))
}

// Whether no record goes before an earlier one.
pub spec fn is_in_order<E>(
  bytes: [u8],
  layout: Layout,
  before: fn(RecordParts, RecordParts) -> Bool fails E,
) -> Bool {
  records_in(bytes, layout).sorted((a, b) => precedes(a, b, layout, before))
}

// Whether the records that tie with any one record are in the order that they had.
pub spec fn has_same_ties<E>(
  now: [u8],
  was: [u8],
  layout: Layout,
  before: fn(RecordParts, RecordParts) -> Bool fails E,
) -> Bool {
  are_ties_equal(
    records_in(now, layout),
    records_in(was, layout),
    (a, b) => precedes(a, b, layout, before),
  )
}

spec fn are_ties_equal(now: [[u8]], was: [[u8]], before: fn([u8], [u8]) -> Bool) -> Bool {
  every one in was {
    now.filter(other => are_tied(one, other, before))
      == was.filter(other => are_tied(one, other, before))
  }
}

// The condition in `sort_by`'s claim can be met, as it is by these two keys on any buffer.
pub proof fn keys_are_consistent(bytes: [u8], layout: Layout) {
  require bytes.size <= Size.max_items()
  claim is_consistent(
    bytes,
    layout,
    (a, b) => has_lower_key(a.payload, b.payload, payload => payload.first() else 0),
  )
  claim is_consistent(
    bytes,
    layout,
    (a, b) => has_lower_key(a.payload, b.payload, payload => payload.first_items(4)),
  )
}
