import ./helpers { by_first_byte, fail_later_and_later, merge_words }
import ./model { pack, random_payloads, sorted_by_first_byte }
import ./records { Byte }

// The scratch area is just large enough for the left run.
fn bytes_moved(left: Str, right: Str) -> Int {
  merge_words(left, right, (edit bytes, runs) => {
    var scratch = List.filled(runs.middle, u8(0xff))
    merge_in_blocks(edit bytes, runs, Byte {}, edit scratch, by_first_byte)
  })
}

test bytes_moved {
  "a1 b1", "b2 c2"    => 0   // A tie doesn't cross.
  "a c e", "b d f"    => 12  // c and e go out and back, and b and d move down.
  "b1 c1", "a2 a3 b2" => 21
}

test "a merge in blocks is right, and loses nothing wherever its comparison fails" {
  keys = each(3, 256)
  left = sorted_by_first_byte(random_payloads(1, each(1, 30), 40, keys))
  right = sorted_by_first_byte(random_payloads(2, each(1, 30), 40, keys))
  runs = Runs { start: 0, middle: pack(left, :byte).size, end: pack(left + right, :byte).size }
  var scratch = [u8(0xff); 2000]
  _ = fail_later_and_later(left + right, :byte, (edit bytes, before) => {
    merge_in_blocks(edit bytes, runs, Byte {}, edit scratch, before)
  })
}
