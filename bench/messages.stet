// Times the sort on packed message buffers: three sizes, in each of five shapes. The argument says
// how many times to sort a fresh copy of each, and the fastest time is printed. Every result is
// checked against sorting a list.
import random
import recordsort { Prefix }
import ./common { ms, put_record }
import ./keys { le32_key }

table Batch | count: Int | size: Int | scratch_size: Int | title: Str {
  small     | 256        | 64 << 10  | 512               | "256 x 64 KiB"
  medium    | 16         | 1 << 20   | 4096              | "16 x 1 MiB"
  large     | 1          | 32 << 20  | 65_536            | "1 x 32 MiB"
}

table Shape  | prefix: Prefix {
  ids        | :le16    // A random four-byte id.
  priorities | :le16    // One byte, with four values.
  late       | :le32    // A timestamp that's near its place, but for a few that are very late.
  batches    | :le32    // A timestamp, in eight sorted batches that cover the same period.
  topics     | :varint  // The whole payload, which begins with one of 200 names.
}

const sensors = [
  "temp", "humidity", "pressure", "flow", "rpm", "power", "door", "co2", "lux", "hum",
]

fn payload_size(edit rng: random.Rng) -> Int {
  if rng.below(5000) == 0 { return (8 << 10) + rng.below((52 << 10) + 1) }
  8 + rng.below(if rng.below(100) == 0 { 1493 } else { 113 })
}

// Returns the bytes that begin the payload of record `i` of `count`.
fn key_bytes(shape: Shape, i: Int, count: Int, edit rng: random.Rng) -> List<u8> {
  match shape {
    :ids => u32(rng.below(1 << 32)).le_bytes().list()
    :priorities => [u8(rng.below(4))]
    :late => {
      delay = if rng.below(1000) == 0 {
        1_000_000 + rng.below(8_000_000)
      } else {
        rng.below(20_000)
      }

      u64((1 << 40) + 1000 * i - delay).le_bytes().list()
    }
    :batches => u64((1 << 40) + 1000 * (i % count.ceil_div(8)) + rng.below(1000)).le_bytes().list()
    :topics => concat(["plant/hall{rng.below(20)}/{sensors[rng.below(10)]}"])
  }
}

fn generate(shape: Shape, size: Int, edit rng: random.Rng) -> List<List<u8>> {
  var sizes = List<Int>(), total = 0
  while total < size {
    length = payload_size(edit rng)
    sizes.push(length)
    total += length + shape.prefix.width
  }

  List.filled_by(sizes.size, i => {
    var payload = key_bytes(shape, i, sizes.size, edit rng)
    while payload.size < sizes[i] { payload.push(u8(rng.below(256))) }
    payload.truncate(sizes[i])
    payload
  })
}

fn pack(payloads: [List<u8>], prefix: Prefix) -> List<u8> {
  var buffer = List<u8>()
  for payload in payloads { put_record(edit buffer, prefix, payload) }
  buffer
}

fn sorted_list(shape: Shape, payloads: [List<u8>]) -> List<List<u8>> {
  match shape {
    :ids => payloads.sorted_by(payload => payload.load_le32(0))
    :priorities => payloads.sorted_by(payload => payload[0])
    :late | :batches => payloads.sorted_by(payload => payload.load_le64(0))
    :topics => payloads.sorted()
  }
}

fn sort_in_place(shape: Shape, edit buffer: [u8], edit scratch: [u8]) -> Int {
  match shape {
    :ids => recordsort.sort_by(edit buffer, :le16, edit scratch, le32_key)
    :priorities => recordsort.sort_by(edit buffer, :le16, edit scratch, payload => payload[0])
    :late | :batches =>
      recordsort.sort_by(edit buffer, :le32, edit scratch, payload => payload.load_le64(0))
    :topics => recordsort.sort(edit buffer, :varint, edit scratch)
  }
}

data WrongResult { shape: Shape, batch: Batch }

// Prints and returns the fastest time that it took to sort the whole batch.
fn time_batch(shape: Shape, batch: Batch, rounds: Int) -> Duration {
  var rng = random.new(1), originals = List<List<u8>>(), expected = List<List<u8>>()
  for _ in 0..batch.count {
    payloads = generate(shape, batch.size, edit rng)
    originals.push(pack(payloads, shape.prefix))
    expected.push(pack(sorted_list(shape, payloads), shape.prefix))
  }

  var scratch = List.filled(batch.scratch_size, u8(0)), fastest = 24h, moved = 0
  for _ in 0..rounds {
    var buffers = copy originals
    start = Clock.monotonic()
    moved = 0
    for edit buffer in buffers { moved += sort_in_place(shape, edit buffer, edit scratch) }
    fastest = min(fastest, Clock.monotonic() - start)
    if buffers != expected { fail WrongResult { shape, batch } }
  }

  moves = moved / (batch.count * batch.size)
  label = "{shape.name.pad_end(11)}{batch.title.pad_end(13)}"
  Console.print("{label}{ms(fastest).pad_start(10)}, {moves} moves a byte")
  fastest
}

fn main() -> u8 {
  rounds = Env.args().first()?.to_int() else 0
  if rounds < 1 {
    Log.line("usage: messages ROUNDS")
    return 2
  }

  var total = 0s
  for shape in Shape.all {
    for batch in Batch.all { total += time_batch(shape, batch, rounds) }
  }

  Console.print("{"total".pad_end(24)}{ms(total).pad_start(10)}")
  0
}
