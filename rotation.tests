// Rotates bytes that are all different, checks where they end up, and returns the count.
fn checked_rotation(left: Size, right: Size, scratch_size: Size) -> Int {
  before = List.filled_by(left + right, i => u8(i))
  var bytes = copy before, scratch = List.filled(scratch_size, u8(0xff))
  moved = rotate(edit bytes, left, edit scratch)
  expect bytes == concat([before[left..], before[..left]])
  moved
}

test "every small rotation, with scratch for all, some or none of it" {
  for left in 0..20 {
    for right in 0..20 {
      for scratch_size in [0, 1, 3, 8, 20] { _ = checked_rotation(left, right, scratch_size) }
    }
  }
}

test "sides that are longer than a vector" {
  _ = checked_rotation(each(31, 64, 100, 127), each(1, 33, 64, 129), each(0, 30))
}

test checked_rotation {
  0, 9, 4 => 0   // There's nothing to pass.
  2, 9, 4 => 13  // Two bytes go out and back, and nine slide.
  9, 2, 4 => 13
  6, 6, 4 => 12  // One swap does it.
  6, 8, 4 => 22  // Six are swapped with six, and then the last two pass six.
}
