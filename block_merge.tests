import ./model { first_byte, pack, random_payloads, sorted_by_first_byte, unpack }
import ./records { Byte }

// Merges two runs of words by their first letters, checks the order, and returns the count.
fn checked_merge(left: Str, right: Str) -> Int {
  payloads = "{left} {right}".words().map(word => word.bytes.list())
  middle = pack(payloads[..left.words().count()], :byte).size
  var bytes = pack(payloads, :byte), scratch = List.filled(middle, u8(0xff))
  runs = Runs { start: 0, middle, end: bytes.size }
  moved = merge_in_blocks(edit bytes, runs, Byte {}, edit scratch, (a, b) => {
    first_byte(a.payload()) < first_byte(b.payload())
  })

  expect bytes == pack(sorted_by_first_byte(payloads), :byte)
  moved
}

test checked_merge {
  "a1 b1", "b2 c2"    => 0   // A tie doesn't cross.
  "a c e", "b d f"    => 12  // c and e go out and back, and b and d move down.
  "b1 c1", "a2 a3 b2" => 21
}

data GaveUp {}

test "a merge in blocks is right, and loses nothing wherever its comparison fails" {
  keys = each(3, 256)
  left = sorted_by_first_byte(random_payloads(1, each(1, 30), 40, keys))
  right = sorted_by_first_byte(random_payloads(2, each(1, 30), 40, keys))
  original = pack(left + right, :byte)
  runs = Runs { start: 0, middle: pack(left, :byte).size, end: original.size }
  var scratch = [u8(0xff); 2000], allowed = 0
  loop {
    var bytes = copy original, calls = 0
    _ = merge_in_blocks(edit bytes, runs, Byte {}, edit scratch, (a, b) => {
      calls += 1
      if calls > allowed { fail GaveUp {} }
      first_byte(a.payload()) < first_byte(b.payload())
    }) catch GaveUp(_) {
      expect unpack(bytes, :byte).sorted() == (left + right).sorted()
      allowed += 1
      continue
    }

    expect bytes == pack(sorted_by_first_byte(left + right), :byte)
    break
  }
}
