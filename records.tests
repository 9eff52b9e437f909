import ./model { first_byte, pack, random_payloads, sorted_by_first_byte }

test "a gallop finds where the low records end, in few comparisons" (
  seed: u64,
  count: u8,
  key: u8,
  are_ties_low: Bool,
) {
  keys = each(3, 256)
  payloads = sorted_by_first_byte(random_payloads(seed, count, 20, keys))
  pivot_key = Int(key) % keys
  bytes = pack([[u8(pivot_key)].list()].list() + payloads, :byte)
  pivot = record_at(bytes, Byte {}, 0)
  var calls = 0
  end = gallop(bytes, Byte {}, pivot.end(), bytes.size, pivot, are_ties_low, (a, b) => {
    calls += 1
    first_byte(a.payload()) < first_byte(b.payload())
  })

  low = pack(payloads.filter(payload => first_byte(payload) < pivot_key + Int(are_ties_low)), :byte)
  expect end == pivot.end() + low.size
  expect F64(calls) <= 2.0 * F64(low.size + 1).log2() + 1.0
}
