import random
import ./model { pack, random_payloads, unpack }
import ./records { Byte }

fn sort_start(edit bytes: [u8], in_order: Int, edit scratch: [u8]) -> Int? {
  var marks = List<u8>(), marker = Marker(marks, 0, bytes.size)
  sort_stretch(
    edit bytes,
    0,
    in_order,
    edit marker,
    edit marks,
    Byte {},
    edit scratch,
    (a, b) => a.payload() < b.payload(),
  )
}

test "a stretch needs room for its records and four bytes each" {
  payloads = random_payloads(3, each(3..40), 30, 256).map(payload => payload + [0, 0, 0])
  original = pack(payloads, :byte)
  needed = original.size + 4 * payloads.size
  var bytes = copy original, scratch = List.filled(needed, u8(0xff))

  last = payloads.size - 1
  all_but_last = pack(payloads[..last].sorted(), :byte)
  expect sort_start(edit bytes, 0, edit scratch[1..]) == all_but_last.size
  expect bytes == all_but_last + pack(payloads[last..], :byte)
  expect sort_start(edit bytes, 0, edit scratch) == original.size
  expect bytes == pack(payloads.sorted(), :byte)
}

test "a stretch is left alone unless it reaches past the records that are in order" {
  var bytes: List<u8> = [1, 'b', 2, 'c', 'c', 1, 'a'], scratch = [u8(0); 24]
  expect sort_start(edit bytes, 5, edit scratch[1..]) is none
  expect bytes == [1, 'b', 2, 'c', 'c', 1, 'a']
  expect sort_start(edit bytes, 5, edit scratch) == 7
  expect bytes == [1, 'a', 1, 'b', 2, 'c', 'c']
}

// Sorts a stretch of records by their keys, and returns the records' numbers in their new order.
fn sorted_numbers(keys: [u8], before: fn(u8, u8) -> Bool) -> List<Int> {
  var bytes = pack(List.filled_by(keys.size, i => [keys[i], u8(i)].list()), :byte)
  var scratch = [u8(0xff); 2048], marks = List<u8>(), marker = Marker(marks, 0, bytes.size)
  _ = sort_stretch(edit bytes, 0, 0, edit marker, edit marks, Byte {}, edit scratch, (a, b) => {
    before(a.payload()[0], b.payload()[0])
  })

  unpack(bytes, :byte).map(payload => Int(payload[1]))
}

test "every count up to 200, with keys that are random, few, nearly sorted or falling" {
  kind = each(0..4)
  var rng = random.new(1)
  for count in 0..=200 {
    keys = List.filled_by(count, i => u8(match kind {
      0 => rng.below(256)
      1 => rng.below(3)
      2 => i + rng.below(20)
      else => 255 - i
    }))

    expect sorted_numbers(keys, (a, b) => a < b) == keys.sorted_indexes((a, b) => a < b)
  }
}

test "no record is lost if the comparison answers at random" (seed: u64, count: u8) {
  var rng = random.new(seed)
  yes_in_four = rng.below(5)
  numbers = sorted_numbers(List.filled(count, u8(0)), (_, _) => rng.below(4) < yes_in_four)
  expect numbers.sorted() == List.filled_by(count, i => i)
}
