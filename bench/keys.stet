// The keys that several benchmarks sort by. The sort is proved again for each function that it's
// given, so sharing these keeps `stet prove` shorter.

pub inline fn le32_key(payload: [u8]) -> u32 { payload.load_le32(0) }
pub inline fn be32_key(payload: [u8]) -> u32 { payload.load_be32(0) }
