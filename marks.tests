import ./model { marks_of, offsets_of, pack, random_payloads, record_starts }
import ./records { Byte }

type MarkCount = Int where 1 <= it <= 40

test "a walk marks the record at each step, or a later one if that's marked" (
  seed: u64,
  count: MarkCount,
) {
  payloads = random_payloads(seed, 12, 20, 256)
  bytes = pack(payloads, :byte)
  starts = record_starts(bytes, :byte)
  var marks = List.filled(count * mark_size, u8(0xff))
  marked = walk_marks(bytes, 0, Byte {}, edit marks)
  offsets = offsets_of(marks[..marked * mark_size])
  expect marked == count or offsets.last() == starts.last()
  for i, offset in offsets {
    expect starts.has(offset) and (i == 0 or offsets[i - 1] < offset)
    expect not starts.any(start => offset < start <= (i + 1) * (bytes.size / (count + 1)))
  }
}

test "the marks before an offset are counted, and that includes a mark's twin" (
  gaps: List<u8>,
  offset: u8,
) {
  offsets = List.filled_by(gaps.size, i => gaps[..=i].sum(gap => Int(gap % 16)))
  expect marks_before(marks_of(offsets), offset) == offsets.count(mark => mark < offset)
}

test "marks follow a rotation" {
  // Bytes 10..40 change places with bytes 40..60.
  var marks = marks_of([10, 30, 40, 45, 55]), scratch = [u8(0); 16]
  rotate_marks(edit marks, 2, 20, 30, edit scratch)
  expect offsets_of(marks) == [10, 15, 25, 30, 50]
}

test "marks are aligned with another list" {
  var marks = marks_of([12, 20, 39])
  align_marks(edit marks, 10, 50, marks_of([20, 30, 40]))
  expect offsets_of(marks) == [10, 20, 30]
}

test "a marker sets each mark at the first record past the middle of its neighbors" {
  var marks = marks_of([0, 60, 70]), marker = Marker(marks, 0, 100)
  for offset in 0..100 by 7 { marker.reach(edit marks, offset) }
  expect offsets_of(marks) == [35, 56, 84]
}
