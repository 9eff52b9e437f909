// Moves two neighboring ranges of bytes past one another.

// Exchanges bytes[..middle] with bytes[middle..], and returns how many bytes it copied.
//
// While both sides are too long for the scratch area, the shorter one is swapped with the bytes
// across the middle, which puts those in their final place (the Gries-Mills rotation).
pub fn rotate(edit bytes: [u8], middle: Size, edit scratch: [u8]) -> Int {
  require middle <= bytes.size
  tested claim bytes == (old bytes)[middle..] + (old bytes)[..middle]

  var start = 0, left: Int = middle, right = bytes.size - middle, moved = 0
  while min(left, right) > scratch.size {
    split = start + left
    count = min(left, right)
    swap_bytes(edit bytes[split - count..split], edit bytes[split..split + count])
    moved += 2 * count
    if left <= right {
      start += count
      right -= count
    } else {
      left -= count
    }
  }

  moved + rotate_through(edit bytes[start..start + left + right], left, edit scratch)
}

// Sets the shorter side aside, and slides the longer one over.
fn rotate_through(edit bytes: [u8], left: Size, edit scratch: [u8]) -> Int {
  right = bytes.size - left
  if left == 0 or right == 0 { return 0 }
  if left <= right {
    scratch[..left].copy_from(bytes[..left])
    bytes.copy_items(left, 0, right)
    bytes[right..].copy_from(scratch[..left])
  } else {
    scratch[..right].copy_from(bytes[left..])
    bytes.copy_items(0, right, left)
    bytes[..right].copy_from(scratch[..right])
  }

  bytes.size + min(left, right)
}

simd fn swap_bytes(edit a: [u8], edit b: [u8]) {
  require a.size == b.size

  for i in 0..a.size { (a[i], b[i]) = (b[i], a[i]) }
}
