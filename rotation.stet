// Moves two neighboring ranges of bytes past one another.

// Long ranges are moved in rows of this many bytes, which the compiler keeps in vectors.
const row_size = 64

// The processor's own prefetching stops at the end of each page.
const prefetch_distance = 2048

// Exchanges bytes[..middle] with bytes[middle..], and returns how many bytes it copied.
//
// It takes one pass if the scratch area can hold the shorter side, or the difference between the
// sides. Until then, the shorter one is swapped with the bytes across the middle, which puts those
// in their final place (the Gries-Mills rotation).
pub fn rotate(edit bytes: [u8], middle: Size, edit scratch: [u8]) -> Int {
  require middle <= bytes.size
  claim bytes == rotated(old bytes, middle)
  claim if middle == 0 or middle == bytes.size { result == 0 } else { result >= bytes.size }
  claim terminates

  var start = 0, left: Int = middle, right = bytes.size - middle, moved = 0
  loop {
    // The two sides are what's still to be rotated.
    invariant 0 <= start and 0 <= left and 0 <= right and start + left + right <= bytes.size

    // Every byte outside them is in its final place.
    invariant rotated(old bytes, middle)
      == bytes[..start]
        + rotated(bytes[start..start + left + right], left)
        + bytes[start + left + right..]
    invariant moved >= bytes.size - (left + right)
    invariant if middle == 0 or middle == bytes.size {
      moved == 0 and min(left, right) == 0
    } else {
      min(left, right) > 0 or moved >= bytes.size
    }

    decreases left + right

    shorter = min(left, right)
    spare = (left - right).abs() + row_size
    if spare <= min(shorter, scratch.size) {
      return moved + rotate_across(edit bytes[start..start + left + right], left, edit scratch)
    }

    if shorter <= scratch.size {
      return moved + rotate_through(edit bytes[start..start + left + right], left, edit scratch)
    }

    split = start + left
    swap_bytes(edit bytes[split - shorter..split], edit bytes[split..split + shorter])
    moved += 2 * shorter
    if left <= right {
      start += shorter
      right -= shorter
    } else {
      left -= shorter
    }
  }
}

// Sets the shorter side aside, and slides the longer one over.
fn rotate_through(edit bytes: [u8], left: Size, edit scratch: [u8]) -> Int {
  require left <= bytes.size, min(left, bytes.size - left) <= scratch.size
  claim bytes == rotated(old bytes, left)
  claim if left == 0 or left == bytes.size {
    result == 0
  } else {
    bytes.size <= result <= 2 * bytes.size
  }

  right = bytes.size - left
  if left == 0 or right == 0 { return 0 }
  if left <= right {
    scratch[..left].copy_from(bytes[..left])
    bytes.copy_items(left, 0, right)
    bytes[right..].copy_from(scratch[..left])
  } else {
    scratch[..right].copy_from(bytes[left..])
    bytes.copy_items(0, right, left)
    bytes[..right].copy_from(scratch[..right])
  }

  bytes.size + min(left, right)
}

// Sets aside the part of the longer side that's next to the middle. The rest trades places with the
// shorter side in whole rows, which land beside the ones that they replace.
fn rotate_across(edit bytes: [u8], left: Size, edit scratch: [u8]) -> Int {
  require left <= bytes.size
  require (2 * left - bytes.size).abs() + row_size
    <= min(min(left, bytes.size - left), scratch.size)
  claim bytes == rotated(old bytes, left)
  claim bytes.size <= result <= 2 * bytes.size

  right = bytes.size - left
  rows = min(left, right) / row_size * row_size
  aside = max(left, right) - rows
  if left >= right {
    scratch[..aside].copy_from(bytes[rows..left])
    trade_forward(edit bytes[..right][..rows], edit bytes[right..left + rows])
    bytes.copy_items(left + rows, rows, right - rows)
    bytes[right + rows..].copy_from(scratch[..aside])
  } else {
    scratch[..aside].copy_from(bytes[left..left + aside])
    trade_backward(edit bytes[left - rows..right], edit bytes[right..][left - rows..])
    bytes.copy_items(0, right, left - rows)
    bytes[..aside].copy_from(scratch[..aside])
  }

  bytes.size + aside
}

// Moves the end of `long` to `short`, and `short` to the start of `long`.
simd fn trade_forward(edit short: [u8], edit long: [u8]) {
  require short.size <= long.size, short.size % row_size == 0
  claim short == (old long)[long.size - short.size..], long[..short.size] == old short
  claim long[short.size..] == (old long)[short.size..]

  extra = long.size - short.size
  for row in 0..short.size / row_size {
    invariant every i in 0..short.size {
      short[i] == if i < row * row_size { (old long)[extra + i] } else { (old short)[i] }
    }

    invariant every i in 0..long.size {
      long[i] == if i < row * row_size { (old short)[i] } else { (old long)[i] }
    }

    at = row * row_size
    short.prefetch(at + prefetch_distance)
    long.prefetch(at + extra + prefetch_distance)
    trade_row(edit short, at, edit long, at + extra, at)
  }
}

// Moves the start of `long` to `short`, and `short` to the end of `long`.
simd fn trade_backward(edit long: [u8], edit short: [u8]) {
  require short.size <= long.size, short.size % row_size == 0
  claim short == (old long)[..short.size], long[long.size - short.size..] == old short
  claim long[..long.size - short.size] == (old long)[..long.size - short.size]

  extra = long.size - short.size
  for row in reverse 0..short.size / row_size {
    invariant every i in 0..short.size {
      short[i] == if i >= row * row_size { (old long)[i] } else { (old short)[i] }
    }

    invariant every i in 0..long.size {
      long[i] == if i >= extra + row * row_size { (old short)[i - extra] } else { (old long)[i] }
    }

    at = row * row_size
    short.prefetch(at - prefetch_distance)
    long.prefetch(at - prefetch_distance)
    trade_row(edit short, at, edit long, at, at + extra)
  }
}

simd fn swap_bytes(edit a: [u8], edit b: [u8]) {
  require a.size == b.size
  claim a == old b, b == old a

  rows = a.size / row_size
  for row in 0..rows {
    invariant is_swapped_to(a, b, old a, old b, row * row_size)

    at = row * row_size
    a.prefetch(at + prefetch_distance)
    b.prefetch(at + prefetch_distance)
    trade_row(edit a, at, edit b, at, at)
  }

  for i in rows * row_size..a.size { (a[i], b[i]) = (b[i], a[i]) }
}

// Replaces a's row at `at` with b's row at `from`, and puts a's old row in b at `to`.
inline fn trade_row(edit a: [u8], at: Size, edit b: [u8], from: Size, to: Size) {
  require at + row_size <= a.size, from + row_size <= b.size, to + row_size <= b.size
  claim every i in 0..a.size {
    a[i] == if at <= i < at + row_size { (old b)[from + i - at] } else { (old a)[i] }
  }

  claim every i in 0..b.size {
    b[i] == if to <= i < to + row_size { (old a)[at + i - to] } else { (old b)[i] }
  }

  var from_a = [u8(0); row_size], from_b = [u8(0); row_size]
  for k in 0..row_size { from_a[k] = a[at + k] }
  for k in 0..row_size { from_b[k] = b[from + k] }
  for k in 0..row_size { a[at + k] = from_b[k] }
  for k in 0..row_size { b[to + k] = from_a[k] }
}

pub spec fn rotated(bytes: [u8], middle: Int) -> [u8] {
  require 0 <= middle <= bytes.size

  bytes[middle..] + bytes[..middle]
}

spec fn is_swapped_to(a: [u8], b: [u8], old_a: [u8], old_b: [u8], end: Int) -> Bool {
  a.size == b.size == old_a.size == old_b.size and every i in 0..a.size {
    if i < end {
      a[i] == old_b[i] and b[i] == old_a[i]
    } else {
      a[i] == old_a[i] and b[i] == old_b[i]
    }
  }
}
