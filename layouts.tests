test "all but the form default to a plain prefix" {
  prefix = each(Prefix.all)
  expect Layout(prefix) == plain(prefix)
}

test "each size may be from 0 to 255" {
  size = each(0, 255)
  layout = Layout(:byte, before_length: size, after_length: size, trailer_size: size)
  expect [layout.before_length, layout.after_length, layout.trailer_size].all(kept => kept == size)
}

test "any other size is refused" {
  size = each(-1, 256, Int.min_value(), Int.max_value())
  expect Layout(:byte, before_length: size) fails problem and problem == :before_length(size)
  expect Layout(:byte, after_length: size) fails problem and problem == :after_length(size)
  expect Layout(:byte, trailer_size: size) fails problem and problem == :trailer_size(size)
}

test "the alignment is 1, 2, 4 or 8" {
  expect Layout(:byte, alignment: each(1, 2, 4, 8)) succeeds
  size = each(-4, 0, 3, 6, 16)
  expect Layout(:byte, alignment: size) fails problem and problem == :alignment(size)
}

test "the first bad number is reported, with its limits" {
  expect Layout(:byte, before_length: 256, alignment: 3) fails problem
    and "{problem}" == "a layout has 0 to 255 bytes before its length, not 256"
  expect Layout(:byte, after_length: 256, trailer_size: -1, alignment: 3) fails problem
    and "{problem}" == "a layout has 0 to 255 bytes after its length, not 256"
  expect Layout(:byte, trailer_size: -1, alignment: 3) fails problem
    and "{problem}" == "a layout has 0 to 255 bytes of trailer, not -1"
  expect "{BadLayout.alignment(3)}" == "a layout has an alignment of 1, 2, 4 or 8, not 3"
}
