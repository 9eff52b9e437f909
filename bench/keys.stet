// The keys that several benchmarks sort by. The sort is proved again for each function that it's
// given, so sharing these keeps `stet prove` shorter.
import recordsort { RecordParts }

pub inline fn le32_key(payload: [u8]) -> u32 { payload.load_le32(0) }
pub inline fn be32_key(payload: [u8]) -> u32 { payload.load_be32(0) }
pub inline fn id_of(record: RecordParts) -> u32 { le32_key(record.payload) }
