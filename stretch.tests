import ./model { pack, random_payloads }
import ./records { Byte }

test "a stretch needs room for its records and four bytes each, and moves each byte twice" {
  payloads = random_payloads(3, each(2..40), 30, 256).map(payload => payload + [0, 0, 0])
  original = pack(payloads, :byte)
  needed = original.size + 4 * payloads.size
  var bytes = copy original, scratch = List.filled(needed, u8(0xff))

  expect sort_stretch(edit bytes, bytes.size, Byte {}, edit scratch[1..], (a, b) => a < b) is none
  expect bytes == original
  run = sort_stretch(edit bytes, bytes.size, Byte {}, edit scratch, (a, b) => a < b)
  expect run == Run { size: original.size, moved: 2 * original.size }
  expect bytes == pack(payloads.sorted(), :byte)
}

test "a stretch takes the record that crosses its goal, and leaves the later ones" {
  var bytes: List<u8> = [1, 'c', 2, 'b', 'b', 1, 'a'], scratch = [u8(0); 200]
  run = sort_stretch(edit bytes, 3, Byte {}, edit scratch, (a, b) => a < b)
  expect run?.size == 5 and bytes == [2, 'b', 'b', 1, 'c', 1, 'a']
}
