// Moves two neighboring ranges of bytes past one another.

// Long ranges are moved in rows of this many bytes, which the compiler keeps in vectors.
const row_size = 64

// The processor's own prefetching stops at the end of each page.
const prefetch_distance = 2048

// Exchanges bytes[..middle] with bytes[middle..], and returns how many bytes it copied.
//
// It takes one pass if the scratch area can hold the shorter side, or the difference between the
// sides. Until then, the shorter one is swapped with the bytes across the middle, which puts those
// in their final place (the Gries-Mills rotation).
pub fn rotate(edit bytes: [u8], middle: Size, edit scratch: [u8]) -> Int {
  require middle <= bytes.size
  tested claim bytes == (old bytes)[middle..] + (old bytes)[..middle]

  var start = 0, left: Int = middle, right = bytes.size - middle, moved = 0
  loop {
    shorter = min(left, right)
    spare = (left - right).abs() + row_size
    if spare <= min(shorter, scratch.size) {
      return moved + rotate_across(edit bytes[start..start + left + right], left, edit scratch)
    }

    if shorter <= scratch.size {
      return moved + rotate_through(edit bytes[start..start + left + right], left, edit scratch)
    }

    split = start + left
    swap_bytes(edit bytes[split - shorter..split], edit bytes[split..split + shorter])
    moved += 2 * shorter
    if left <= right {
      start += shorter
      right -= shorter
    } else {
      left -= shorter
    }
  }
}

// Sets the shorter side aside, and slides the longer one over.
fn rotate_through(edit bytes: [u8], left: Size, edit scratch: [u8]) -> Int {
  right = bytes.size - left
  if left == 0 or right == 0 { return 0 }
  if left <= right {
    scratch[..left].copy_from(bytes[..left])
    bytes.copy_items(left, 0, right)
    bytes[right..].copy_from(scratch[..left])
  } else {
    scratch[..right].copy_from(bytes[left..])
    bytes.copy_items(0, right, left)
    bytes[..right].copy_from(scratch[..right])
  }

  bytes.size + min(left, right)
}

// Sets aside the part of the longer side that's next to the middle. The rest trades places with the
// shorter side in whole rows, which land beside the ones that they replace.
fn rotate_across(edit bytes: [u8], left: Size, edit scratch: [u8]) -> Int {
  right = bytes.size - left
  rows = min(left, right) / row_size * row_size
  aside = max(left, right) - rows
  if left >= right {
    scratch[..aside].copy_from(bytes[rows..left])
    trade_forward(edit bytes[..right][..rows], edit bytes[right..left + rows])
    bytes.copy_items(left + rows, rows, right - rows)
    bytes[right + rows..].copy_from(scratch[..aside])
  } else {
    scratch[..aside].copy_from(bytes[left..left + aside])
    trade_backward(edit bytes[left - rows..right], edit bytes[right..][left - rows..])
    bytes.copy_items(0, right, left - rows)
    bytes[..aside].copy_from(scratch[..aside])
  }

  bytes.size + aside
}

// Moves the end of `long` to `short`, and `short` to the start of `long`.
simd fn trade_forward(edit short: [u8], edit long: [u8]) {
  require short.size <= long.size, short.size % row_size == 0

  extra = long.size - short.size
  for row in 0..short.size / row_size {
    at = row * row_size
    short.prefetch(at + prefetch_distance)
    long.prefetch(at + extra + prefetch_distance)
    trade_row(edit short, at, edit long, at + extra, at)
  }
}

// Moves the start of `long` to `short`, and `short` to the end of `long`.
simd fn trade_backward(edit long: [u8], edit short: [u8]) {
  require short.size <= long.size, short.size % row_size == 0

  extra = long.size - short.size
  for row in reverse 0..short.size / row_size {
    at = row * row_size
    short.prefetch(at - prefetch_distance)
    long.prefetch(at - prefetch_distance)
    trade_row(edit short, at, edit long, at, at + extra)
  }
}

simd fn swap_bytes(edit a: [u8], edit b: [u8]) {
  require a.size == b.size

  rows = a.size / row_size
  for row in 0..rows {
    at = row * row_size
    a.prefetch(at + prefetch_distance)
    b.prefetch(at + prefetch_distance)
    trade_row(edit a, at, edit b, at, at)
  }

  for i in rows * row_size..a.size { (a[i], b[i]) = (b[i], a[i]) }
}

// Replaces a's row at `at` with b's row at `from`, and puts a's old row in b at `to`.
inline fn trade_row(edit a: [u8], at: Size, edit b: [u8], from: Size, to: Size) {
  require at + row_size <= a.size, from + row_size <= b.size, to + row_size <= b.size

  var from_a = [u8(0); row_size], from_b = [u8(0); row_size]
  for k in 0..row_size { from_a[k] = a[at + k] }
  for k in 0..row_size { from_b[k] = b[from + k] }
  for k in 0..row_size { a[at + k] = from_b[k] }
  for k in 0..row_size { b[to + k] = from_a[k] }
}
