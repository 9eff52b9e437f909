// Merges two runs in one pass, if the scratch area can hold the left one.
//
// It gallops through each run in turn, and takes all the records that go before the other's first
// as one block. So a record that waits isn't compared with each one that passes it.

import ./records { Format, Record, gallop, record_at }
import ./short_merge { Runs }

// Merges the runs, and returns how many bytes it copied.
pub fn merge_in_blocks<E>(
  edit bytes: [u8],
  runs: Runs,
  format: any Format,
  edit scratch: [u8],
  before: fn(Record, Record) -> Bool fails E,
) -> Int fails E {
  require runs.start < runs.middle < runs.end <= bytes.size,
    runs.middle - runs.start <= scratch.size

  // The first block is in its place already.
  head = record_at(bytes, format, runs.middle)
  start = gallop(bytes, format, runs.start, runs.middle, head, are_ties_low: true, before)
  size = runs.middle - start
  scratch[..size].copy_from(bytes[start..runs.middle])
  var rest = Runs { ..runs, start }
  loop {
    held = scratch[size - (rest.middle - rest.start)..size]
    if held.is_empty() or rest.middle == rest.end {
      bytes[rest.start..rest.middle].copy_from(held)
      return size + (rest.middle - start)
    }

    rest = take_block(edit bytes, rest, held, format, before) catch failure {
      bytes[rest.start..rest.middle].copy_from(held)
      fail failure
    }
  }
}

// Copies the next block to the gap that the left run, `held`, came from. Returns what's left.
fn take_block<E>(
  edit bytes: [u8],
  runs: Runs,
  held: [u8],
  format: any Format,
  before: fn(Record, Record) -> Bool fails E,
) -> Runs fails E {
  right = bytes[runs.middle..runs.end]
  head = record_at(right, format, 0)
  held_size = gallop(held, format, 0, held.size, head, are_ties_low: true, before)
  if held_size > 0 {
    bytes[runs.start..runs.start + held_size].copy_from(held[..held_size])
    return Runs { ..runs, start: runs.start + held_size }
  }

  waiting = record_at(held, format, 0)
  size = gallop(right, format, head.end(), right.size, waiting, are_ties_low: false, before)
  bytes.copy_items(runs.middle, runs.start, size)
  Runs { start: runs.start + size, middle: runs.middle + size, end: runs.end }
}
