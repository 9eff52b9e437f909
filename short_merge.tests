import ./model { first_byte, pack, sorted_by_first_byte }
import ./records { Byte }

// Merges two runs of words by their first letters, checks the order, and returns the count.
fn checked_merge(left: Str, right: Str, scratch_size: Size) -> Int {
  payloads = "{left} {right}".words().map(word => word.bytes.list())
  var bytes = pack(payloads, :byte), scratch = List.filled(scratch_size, u8(0xff))
  middle = pack(payloads[..left.words().count()], :byte).size
  moved = merge_through_scratch(edit bytes, middle, Byte {}, edit scratch, (a, b) => {
    first_byte(a) < first_byte(b)
  })

  expect bytes == pack(sorted_by_first_byte(payloads), :byte)
  moved
}

test checked_merge {
  "", "a b", 9        => 0
  "a1 b1", "b2 c2", 9 => 0   // A tie doesn't cross.
  "a c e", "b d f", 9 => 16  // b, c, d and e go out and back.
  "a c e", "b d f", 4 => 18  // The same in two batches, so e also slides once.
  "a c e", "b d f", 2 => 14  // b and d each go out and back alone, as c and e slide.
  "c", "bbbbbbb d", 4 => 12  // The long record is rotated past c, which goes out and back.
}
