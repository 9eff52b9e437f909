// The comparisons and checks that several files of tests share.
import random
import ./layouts { Prefix }
import ./model { first_byte, pack, sorted_by_first_byte, unpack }
import ./records { Record }
import ./runs { Runs }

pub fn by_first_byte(a: Record, b: Record) -> Bool {
  first_byte(a.payload()) < first_byte(b.payload())
}

pub data NoKey {}
pub data GaveUp {}

// Counts a call of a comparison, and fails if it has none left.
pub fn spend_call(edit calls_left: Int) {
  if calls_left == 0 { fail GaveUp {} }
  calls_left -= 1
}

// A comparison that answers at random, and then fails.
pub type Erratic { rng: random.Rng, calls_left: Int, yes_in_four: Int }

// It answers up to `max_calls` times. Unless it's given the odds of a yes, it draws those too, from
// never to always.
pub fn Erratic.new(seed: u64, max_calls: Int, yes_in_four: Int? = none) -> Erratic {
  var rng = random.new(seed)
  calls_left = rng.below(max_calls + 1)
  odds = yes_in_four else rng.below(5)
  Erratic { rng, calls_left, yes_in_four: odds }
}

pub fn Erratic.answer(edit self) -> Bool {
  spend_call(edit @calls_left)
  @rng.below(4) < @yes_in_four
}

// Has `sort` order these records by their first bytes, with a comparison that fails `step` calls
// later each time. It checks that no failure loses a record, and that the order is right once there
// are calls enough. Returns how many times it failed.
pub fn fail_later_and_later<E>(
  payloads: [List<u8>],
  prefix: Prefix,
  sort: fn(edit [u8], fn(Record, Record) -> Bool fails GaveUp) -> Int fails GaveUp | E,
  step: Int = 1,
) -> Int {
  (original, all_records) = (pack(payloads, prefix), payloads.sorted())
  var failures = 0
  loop {
    var bytes = copy original, calls_left = step * failures
    _ = sort(edit bytes, (a, b) => {
      spend_call(edit calls_left)
      by_first_byte(a, b)
    }) catch GaveUp(_) {
      expect unpack(bytes, prefix).sorted() == all_records
      failures += 1
      continue
    }

    expect bytes == pack(sorted_by_first_byte(payloads), prefix)
    return failures
  }
}

// Has `merge` merge two runs of words with one-byte lengths, checks that they're in the order of
// their first letters, and returns the count.
pub fn merge_words(left: Str, right: Str, merge: fn(edit [u8], Runs) -> Int) -> Int {
  payloads = "{left} {right}".words().map(word => word.bytes.list())
  var bytes = pack(payloads, :byte)
  middle = pack(payloads[..left.words().count()], :byte).size
  runs = Runs { start: 0, middle, end: bytes.size }
  moved = merge(edit bytes, runs)
  expect bytes == pack(sorted_by_first_byte(payloads), :byte)
  moved
}
