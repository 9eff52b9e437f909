import ./model { pack, random_payloads }
import ./records { Byte }

fn sort_start(edit bytes: [u8], in_order: Int, edit scratch: [u8]) -> Int? {
  var marks = List<u8>(), marker = Marker(marks, 0, bytes.size)
  sort_stretch(
    edit bytes,
    0,
    in_order,
    edit marker,
    edit marks,
    Byte {},
    edit scratch,
    (a, b) => a.payload() < b.payload(),
  )
}

test "a stretch needs room for its records and four bytes each" {
  payloads = random_payloads(3, each(3..40), 30, 256).map(payload => payload + [0, 0, 0])
  original = pack(payloads, :byte)
  needed = original.size + 4 * payloads.size
  var bytes = copy original, scratch = List.filled(needed, u8(0xff))

  last = payloads.size - 1
  all_but_last = pack(payloads[..last].sorted(), :byte)
  expect sort_start(edit bytes, 0, edit scratch[1..]) == all_but_last.size
  expect bytes == all_but_last + pack(payloads[last..], :byte)
  expect sort_start(edit bytes, 0, edit scratch) == original.size
  expect bytes == pack(payloads.sorted(), :byte)
}

test "a stretch is left alone unless it reaches past the records that are in order" {
  var bytes: List<u8> = [1, 'b', 2, 'c', 'c', 1, 'a'], scratch = [u8(0); 24]
  expect sort_start(edit bytes, 5, edit scratch[1..]) is none
  expect bytes == [1, 'b', 2, 'c', 'c', 1, 'a']
  expect sort_start(edit bytes, 5, edit scratch) == 7
  expect bytes == [1, 'a', 1, 'b', 2, 'c', 'c']
}
