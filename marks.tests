import ./model { pack, random_payloads }
import ./records { Byte }

type MarkCount = Int where 1 <= it <= 40

test "each piece of a run finds the start of a nearby record" (seed: u64, count: MarkCount) {
  payloads = random_payloads(seed, 12, 20, 256)
  bytes = pack(payloads, :byte)
  starts = List.filled_by(payloads.size, i => pack(payloads[..i], :byte).size)
  var table = List.filled(count * mark_size, u8(0xff))
  spacing = write_marks(bytes, Byte {}, edit table)
  for origin in starts {
    marks = Marks(table, spacing).skip(origin)
    for target in origin..bytes.size {
      found = origin + marks.boundary_before(target - origin)
      expect starts.has(found) and found <= target
      expect not starts.any(start => found < start <= target - spacing)
    }
  }
}
