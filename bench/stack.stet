// The sorts whose stack bench/stack.c measures. Each returns -1 for a damaged buffer.
// Their claims check that `sort_by`, and so `sort_with`, adds no allocation to its key's.
import recordsort
import ./keys { le32_key }

export fn by_id(edit buffer: [u8], edit scratch: [u8]) -> Int {
  claim never allocates

  recordsort.sort_by(edit buffer, :le16, edit scratch, le32_key) catch _ { -1 }
}

export fn by_long_id(edit buffer: [u8], edit scratch: [u8]) -> Int {
  claim never allocates

  recordsort.sort_by(edit buffer, :le32, edit scratch, le32_key) catch _ { -1 }
}
