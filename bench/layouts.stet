// Times each plain prefix against the layout that describes it, and checks that their results
// agree. The argument says how many times to sort each, and the fastest time is printed.
import random
import recordsort { Layout, Prefix }
import ./common { mebibyte, ms, put_record }
import ./keys { id_of, le32_key }

data WrongResult { title: Text }

// Small records are the hardest case, since reading their lengths is most of the work.
fn small_records(prefix: Prefix, size: Int) -> List<u8> {
  var buffer = List<u8>(), rng = random.new(1)
  while buffer.size < size {
    length = 4 + rng.below(53)
    put_record(edit buffer, prefix, List.filled_by(length, _ => u8(rng.below(256))))
  }

  buffer
}

// Returns the sorted buffer, and the fastest time.
fn timed(
  original: [u8],
  rounds: Int,
  sort: fn(edit [u8]) -> Int fails recordsort.Malformed,
) -> (List<u8>, Duration) {
  var buffer = List<u8>(), fastest = 24h
  for _ in 0..rounds {
    buffer = original.list()
    start = Clock.monotonic()
    _ = sort(edit buffer)
    fastest = min(fastest, Clock.monotonic() - start)
  }

  (buffer, fastest)
}

fn compare(title: Str, by_prefix: (List<u8>, Duration), by_layout: (List<u8>, Duration)) {
  if by_prefix.0 != by_layout.0 { fail WrongResult { title } }
  ratio = by_layout.1.float_seconds() / by_prefix.1.float_seconds()
  Console.print("{title}: {ms(by_prefix.1)}, or {ratio.to_fixed(2)} times that by a layout")
}

fn compare_prefixes(scratch_size: Size, rounds: Int) {
  var scratch = List.filled(scratch_size, u8(0))
  for prefix in Prefix.all {
    (original, layout) = (small_records(prefix, 4 * mebibyte), Layout(prefix))
    title = "{prefix.name} with {scratch_size} bytes of scratch"
    compare(
      "{title}, by payloads",
      timed(original, rounds, (edit buffer) => recordsort.sort(edit buffer, prefix, edit scratch)),
      timed(
        original,
        rounds,
        (edit buffer) => recordsort.sort_framed(edit buffer, layout, edit scratch),
      ),
    )
    compare(
      "{title}, by an id",
      timed(
        original,
        rounds,
        (edit buffer) => recordsort.sort_by(edit buffer, prefix, edit scratch, le32_key),
      ),
      timed(
        original,
        rounds,
        (edit buffer) => recordsort.sort_framed_by(edit buffer, layout, edit scratch, id_of),
      ),
    )
  }
}

fn main() -> u8 {
  rounds = Env.args().first()?.to_int() else 0
  if rounds < 1 {
    Log.line("usage: layouts ROUNDS")
    return 2
  }

  for scratch_size in [0, 4096, 65_536] { compare_prefixes(scratch_size, rounds) }
  0
}
