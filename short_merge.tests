import ./model { first_byte, pack, random_payloads, sorted_by_first_byte, unpack }
import ./records { Byte, Varint }

// Merges two runs of words by their first letters, checks the order, and returns the count.
fn checked_merge(left: Str, right: Str, scratch_size: Size) -> Int {
  payloads = "{left} {right}".words().map(word => word.bytes.list())
  var bytes = pack(payloads, :byte), scratch = List.filled(scratch_size, u8(0xff))
  var marks = List<u8>()
  middle = pack(payloads[..left.words().count()], :byte).size
  runs = Runs { start: 0, middle, end: bytes.size }
  moved = merge_through_scratch(edit bytes, runs, edit marks, Byte {}, edit scratch, (a, b) => {
    first_byte(a.payload()) < first_byte(b.payload())
  })

  expect bytes == pack(sorted_by_first_byte(payloads), :byte)
  moved
}

test checked_merge {
  "", "a b", 9                                      => 0
  "a1 b1", "b2 c2", 9                               => 0  // A tie doesn't cross.
  "a c e", "b d f", 9                               => 12  // c and e go out and back, and b and d move down.
  "a c e", "b d f", 4                               => 12
  "a c e", "b d f", 2                               => 14  // b goes out and back as c and e slide, and then e does as d moves.
  "c", "bbbbbbb d", 4                               => 12  // c goes out and back, and the long record moves down.
  "c{"-".repeat(199)}", "b d", 130                  => 205  // b goes out and back, and c slides up once.

  // b and d go out and back, and the two c's slide up and then down.
  "c{"-".repeat(98)} c{"-".repeat(99)}", "b d", 130 => 410
}

data GaveUp {}

// The longest records are too large for the fast copy, and then too large to hold.
test "a merge in many batches is right, and loses nothing wherever its comparison fails" {
  max_size = each(40, 200, 400)
  left = sorted_by_first_byte(random_payloads(1, each(1, 30), max_size, 20))
  right = sorted_by_first_byte(random_payloads(2, 30, max_size, 20))
  original = pack(left + right, :varint)
  runs = Runs { start: 0, middle: pack(left, :varint).size, end: original.size }
  var scratch = [u8(0xff); 300], marks = List<u8>(), allowed = 0
  loop {
    var bytes = copy original, calls = 0
    _ = merge_through_scratch(edit bytes, runs, edit marks, Varint {}, edit scratch, (a, b) => {
      calls += 1
      if calls > allowed { fail GaveUp {} }
      first_byte(a.payload()) < first_byte(b.payload())
    }) catch GaveUp(_) {
      expect unpack(bytes, :varint).sorted() == (left + right).sorted()
      allowed += 1
      continue
    }

    expect bytes == pack(sorted_by_first_byte(left + right), :varint)
    break
  }
}
