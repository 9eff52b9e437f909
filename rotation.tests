// Rotates bytes that only repeat after 251, checks where they end up, and returns the count.
fn checked_rotation(left: Size, right: Size, scratch_size: Size) -> Int {
  before = List.filled_by(left + right, i => u8(i % 251))
  var bytes = copy before, scratch = List.filled(scratch_size, u8(0xff))
  moved = rotate(edit bytes, left, edit scratch)
  expect bytes == concat([before[left..], before[..left]])
  moved
}

test "every small rotation, with scratch for all, some or none of it" {
  for left in 0..20 {
    for right in 0..20 {
      for scratch_size in [0, 1, 3, 8, 20] { _ = checked_rotation(left, right, scratch_size) }
    }
  }
}

test "sides that are longer than a vector" {
  _ = checked_rotation(each(31, 64, 100, 127), each(1, 33, 64, 129), each(0, 30))
}

test "sides that differ by less than the scratch area, or come to after a swap" {
  _ = checked_rotation(
    each(64, 128, 191, 200, 500),
    each(64, 127, 128, 200, 260),
    each(64, 100, 200),
  )
}

test checked_rotation {
  0, 9, 4      => 0   // There's nothing to pass.
  2, 9, 4      => 13  // Two bytes go out and back, and nine slide.
  9, 2, 4      => 13
  6, 6, 4      => 12   // One swap does it.
  6, 8, 4      => 22   // Six are swapped with six, and then the last two pass six.
  200, 195, 80 => 403  // Three rows of each side trade places, and eight bytes go out and back.
  195, 200, 80 => 403
}
