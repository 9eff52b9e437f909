import ./model { pack }
import ./records { Byte, record_at }

// Checks both ways round, with each payload followed by some bytes that mustn't count.
fn check_pair(a: [u8], b: [u8], after_a: [u8], after_b: [u8]) {
  source_a = pack([a.list()], :byte) + after_a
  source_b = pack([b.list()], :byte) + after_b
  (x, y) = (record_at(source_a, Byte {}, 0), record_at(source_b, Byte {}, 0))
  expect is_payload_less(x, y) == a.less(b) and is_payload_less(y, x) == b.less(a)
}

test "lengths on each side of a row, with no difference or one at any place" {
  after_a = List.filled(each(0, 40), u8(each(0, 0x7f, 0xff)))
  after_b = List.filled(40, u8(0x7f))
  sizes = [0, 1, 31, 32, 33, 40]
  for size_a in sizes {
    for size_b in sizes {
      a = List.filled(size_a, u8(0x7f))
      check_pair(a, List.filled(size_b, u8(0x7f)), after_a, after_b)
      for place in 0..size_b {
        // Whatever follows the first difference points the other way.
        for (changed, later) in [(0x80, 0), (0x7e, 0xff)] {
          b = List.filled_by(
            size_b,
            i => u8(if i < place { 0x7f } else if i == place { changed } else { later }),
          )
          check_pair(a, b, after_a, after_b)
        }
      }
    }
  }
}

test "it agrees with comparing slices" (
  shared: List<u8>,
  a: List<u8>,
  b: List<u8>,
  after: [u8; 32],
) {
  check_pair((shared + a).first_items(255), (shared + b).first_items(255), after, after.reversed())
}
