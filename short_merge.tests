import ./helpers { by_first_byte, fail_later_and_later, merge_words }
import ./model { pack, random_payloads, sorted_by_first_byte }
import ./records { Byte, Varint }

fn bytes_moved(left: Str, right: Str, scratch_size: Size) -> Int {
  var scratch = List.filled(scratch_size, u8(0xff)), marks = List<u8>()
  merge_words(left, right, (edit bytes, runs) => {
    merge_through_scratch(edit bytes, runs, edit marks, Byte {}, edit scratch, by_first_byte)
  })
}

test bytes_moved {
  "", "a b", 9                                      => 0
  "a1 b1", "b2 c2", 9                               => 0  // A tie doesn't cross.
  "a c e", "b d f", 9                               => 12  // c and e go out and back, and b and d move down.
  "a c e", "b d f", 4                               => 12
  "a c e", "b d f", 2                               => 14  // b goes out and back as c and e slide, and then e does as d moves.
  "c", "bbbbbbb d", 4                               => 12  // c goes out and back, and the long record moves down.
  "c{"-".repeat(199)}", "b d", 130                  => 205  // b goes out and back, and c slides up once.

  // b and d go out and back, and the two c's slide up and then down.
  "c{"-".repeat(98)} c{"-".repeat(99)}", "b d", 130 => 410
}

// The longest records are too large for the fast copy, and then too large to hold.
test "a merge in many batches is right, and loses nothing wherever its comparison fails" {
  max_size = each(40, 200, 400)
  left = sorted_by_first_byte(random_payloads(1, each(1, 30), max_size, 20))
  right = sorted_by_first_byte(random_payloads(2, 30, max_size, 20))
  runs = Runs { start: 0, middle: pack(left, :varint).size, end: pack(left + right, :varint).size }
  var scratch = [u8(0xff); 300], marks = List<u8>()
  _ = fail_later_and_later(left + right, :varint, (edit bytes, before) => {
    merge_through_scratch(edit bytes, runs, edit marks, Varint {}, edit scratch, before)
  })
}
