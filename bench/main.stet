// Times the sort on a buffer of as many MiB as the argument says. Each result is checked against
// the usual way to do the job, which needs an index of every record and a second buffer.
import random
import recordsort
import ./common { keyed_payload, mebibyte, ms, put_record }
import ./keys { be32_key }

const scratch_sizes = [0, 4096, 65_536, mebibyte]

// Every payload begins with a four-byte key.
table Workload | max_payload: Int | title: Str {
  small        | 56               | "payloads of 4 to 56 bytes, in random order"
  medium       | 500              | "payloads of 4 to 500 bytes, in random order"
  uneven       | 56               | "small records, and one in 10,000 of up to 1 MiB"
  few_keys     | 56               | "small records with 16 different keys"
  appended     | 56               | "small records that are sorted but for the last 1%"
}

fn generate(workload: Workload, size: Int) -> List<u8> {
  var buffer = List<u8>(), rng = random.new(1)
  while buffer.size < size {
    is_huge = workload is :uneven and rng.below(10_000) == 0
    length = 4 + rng.below((if is_huge { mebibyte } else { workload.max_payload }) - 3)
    key = match workload {
      :few_keys => rng.below(16)
      :appended if buffer.size < size / 100 * 99 => Int(i128(buffer.size) * (1 << 32) / size)
      else => rng.below(1 << 32)
    }

    put_record(edit buffer, :le32, keyed_payload(u32(key), length, u8(rng.below(256))))
  }

  buffer
}

fn sort_with_index(buffer: [u8]) -> List<u8> {
  var records = List<[u8]>(), at = 0
  while at < buffer.size {
    end = at + 4 + buffer.load_le32(at)
    records.push(buffer[at..end])
    at = end
  }

  records.sort_by(record => record.load_be32(4))
  var sorted = List<u8>()
  sorted.reserve(buffer.size)
  for record in records { sorted.extend(record) }
  sorted
}

// Prints a line for each scratch size, and returns whether every result was right.
fn run(workload: Workload, size: Int) -> Bool {
  original = generate(workload, size)
  Console.print(workload.title)
  index_start = Clock.monotonic()
  expected = sort_with_index(original)
  Console.print("  index and second buffer {ms(Clock.monotonic() - index_start).pad_start(10)}")

  for scratch_size in scratch_sizes {
    var buffer = copy original, scratch = List.filled(scratch_size, u8(0))
    start = Clock.monotonic()
    moved = recordsort.sort_by(edit buffer, :le32, edit scratch, be32_key)
    time = Clock.monotonic() - start
    label = "scratch of {scratch_size}".pad_end(23)
    Console.print("  {label} {ms(time).pad_start(10)}, {moved / buffer.size} moves a byte")
    if buffer != expected { return false }
  }

  true
}

fn main() -> u8 {
  mebibytes = Env.args().first()?.to_int() else 0
  if not (1 <= mebibytes <= Int.max_value() / mebibyte) {
    Log.line("usage: bench MEBIBYTES")
    return 2
  }

  for workload in Workload.all {
    if not run(workload, mebibytes * mebibyte) {
      Log.line("the last result was wrong")
      return 1
    }
  }

  0
}
