// The sorts whose stack bench/stack.c measures. Each returns -1 for a damaged buffer.
// Their claims check that `sort_by`, and so `sort_with`, adds no allocation to its key's.
import recordsort { Layout }
import ./keys { id_of, le32_key }

export fn by_id(edit buffer: [u8], edit scratch: [u8]) -> Int {
  claim never allocates

  recordsort.sort_by(edit buffer, :le16, edit scratch, le32_key) catch _ { -1 }
}

export fn by_long_id(edit buffer: [u8], edit scratch: [u8]) -> Int {
  claim never allocates

  recordsort.sort_by(edit buffer, :le32, edit scratch, le32_key) catch _ { -1 }
}

// Either of those, by a layout that's chosen at run time.
export fn by_layout(edit buffer: [u8], is_long: Bool, edit scratch: [u8]) -> Int {
  claim never allocates

  layout = Layout(if is_long { :le32 } else { :le16 }) catch _ { return -1 }
  recordsort.sort_framed_by(edit buffer, layout, edit scratch, id_of) catch _ { -1 }
}
