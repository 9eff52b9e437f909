part of byte_order

spec fn has_bit(bits: u64, k: Int) -> Bool { 0 <= k < 64 and (bits >> k) & 1 == 1 }

// The first bit that's in either mask settles the order.
proof fn bits_decide(a: [u8], b: [u8], lower: u64, higher: u64) {
  spec common = min(min(a.size, b.size), row_size)

  require higher < 1 << row_size, lower < 2 << row_size
  require every k in 0..row_size { has_bit(higher, k) == (k < common and a[k] > b[k]) }
  require every k in 0..row_size { has_bit(lower, k) == (k < common and a[k] < b[k]) }
  require has_bit(lower, row_size) == (a.size < b.size)
  require min(a.size, b.size) <= row_size or a[..row_size] != b[..row_size]

  claim a.less(b) == (lower & (higher -% 1) != 0)

  first = range_list(0, common).find_where(k => a[k] != b[k]) else common
  less_past(a, b, first)
  first_bit(lower, higher, if first < common { first } else { row_size })
}

proof fn first_bit(lower: u64, higher: u64, first: Int) {
  require 0 <= first <= row_size, higher < 1 << row_size, lower < 2 << row_size
  require every k in 0..row_size { not (has_bit(lower, k) and has_bit(higher, k)) }
  require every k in 0..row_size { k >= first or not (has_bit(lower, k) or has_bit(higher, k)) }
  require first == row_size or has_bit(lower, first) or has_bit(higher, first)
  claim (lower & (higher -% 1) != 0) == has_bit(lower, first) by bits
}
