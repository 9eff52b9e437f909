import random
import ./model { pack }
import ./records { Byte }

// Sorts an index of records of one byte each, and returns their numbers in the new order.
fn sorted_numbers(keys: [u8], before: fn([u8], [u8]) -> Bool) -> List<Int> {
  bytes = pack(keys.map(key => [key].list()), :byte)
  var index = List.filled_by(keys.size, i => u32(2 * i).le_bytes().list()).flatten()
  var spare = List.filled(index.size, u8(0xff))
  sort_index(edit index, edit spare, bytes, Byte {}, (a, b) => before(a.payload(), b.payload()))
  index.load_le32s(offset => Int(offset) / 2)
}

test "every count up to 200, with keys that are random, few, nearly sorted or falling" {
  kind = each(0..4)
  var rng = random.new(1)
  for count in 0..=200 {
    keys = List.filled_by(count, i => u8(match kind {
      0 => rng.below(256)
      1 => rng.below(3)
      2 => i + rng.below(20)
      else => 255 - i
    }))

    expect sorted_numbers(keys, (a, b) => a < b) == keys.sorted_indexes((a, b) => a < b)
  }
}

test "no entry is lost if the comparison answers at random" (seed: u64, count: u8) {
  var rng = random.new(seed)
  yes_in_four = rng.below(5)
  numbers = sorted_numbers(List.filled(count, u8(0)), (_, _) => rng.below(4) < yes_in_four)
  expect numbers.sorted() == List.filled_by(count, i => i)
}
