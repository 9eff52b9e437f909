// Merges two runs in one pass, if the scratch area can hold the left one.
//
// It gallops through each run in turn, and takes all the records that go before the other's first
// as one block. So a record that waits isn't compared with each one that passes it.

import ./counting { changed_count }
import ./layouts { Layout }
import ./ordering { between, is_cut_below, is_sorted_from }
import ./packing {
  exchanged, has_same_records, is_boundary, is_rearranged, is_whole, record_end, record_from,
}
import ./ranking { Order }
import ./records { Format, Record, agrees, gallop, record_at }
import ./runs { Runs, merge_advanced, merge_ended, merge_went_on, right_crossed }

part proofs/block_merge

// Merges the runs, and returns how many bytes it copied.
pub fn merge_in_blocks<E>(
  edit bytes: [u8],
  runs: Runs,
  format: any Format,
  edit scratch: [u8],
  before: fn(Record, Record) -> Bool fails E,
) -> Int fails E {
  spec layout = format.layout()
  proved require runs.are_in(bytes, layout)
  require runs.start < runs.middle < runs.end <= bytes.size,
    runs.middle - runs.start <= scratch.size
  claim has_same_records(bytes, old bytes, layout)
  claim if succeeds { changed_count(bytes, old bytes) <= result }
  claim if succeeds {
    is_rearranged(bytes, old bytes, layout, runs.start, runs.end)
  }

  claim if succeeds {
    every order: Order {
      if agrees(before, order, layout) and runs.are_sorted(order, old bytes, layout) {
        is_sorted_from(order, bytes, old bytes, layout, runs.start, runs.end)
      }
    }
  }

  // The first block is in its place already.
  head = record_at(bytes, format, runs.middle)
  start = gallop(bytes, format, runs.start, runs.middle, head, are_ties_low: true, before)
  size = runs.middle - start
  scratch[..size].copy_from(bytes[start..runs.middle])
  var rest = Runs { ..runs, start }
  proof left_block_passed(old bytes, runs, start, layout)
  loop {
    spec whole = refilled(bytes, rest, scratch[..size])

    invariant has_gap(bytes, rest, scratch[..size]), rest.are_in(whole, layout)
    invariant start <= rest.start, runs.middle <= rest.middle, rest.end == runs.end
    invariant is_rearranged(whole, old bytes, layout, start, rest.middle)
    invariant every order: Order {
      if agrees(before, order, layout) and runs.are_sorted(order, old bytes, layout) {
        rest.are_left_of(order, whole, runs, old bytes, layout)
      }
    }

    decreases rest.end - rest.start

    spec (was, was_rest) = (refilled(bytes, rest, scratch[..size]), rest)
    held = scratch[size - (rest.middle - rest.start)..size]
    if held.is_empty() or rest.middle == rest.end {
      bytes[rest.start..rest.middle].copy_from(held)
      prove bytes == was
      proof counting.changed_only(bytes, old bytes, old bytes, start, rest.middle)
      proof merge_ended(bytes, rest, old bytes, runs, layout)
      return size + (rest.middle - start)
    }

    rest = take_block(edit bytes, rest, held, format, before) catch failure {
      bytes[rest.start..rest.middle].copy_from(held)
      fail failure
    }

    spec now = refilled(bytes, rest, held)
    proof merge_went_on(now, rest, was, was_rest, old bytes, runs, layout)
  }
}

// Copies the next block to the gap that the left run, `held`, came from. Returns what's left.
fn take_block<E>(
  edit bytes: [u8],
  runs: Runs,
  held: [u8],
  format: any Format,
  before: fn(Record, Record) -> Bool fails E,
) -> Runs fails E {
  spec layout = format.layout()
  spec was = refilled(old bytes, runs, held)
  proved require has_gap(bytes, runs, held), runs.are_in(refilled(bytes, runs, held), layout)
  proved require 0 < held.size == runs.middle - runs.start, runs.middle < runs.end
  claim if fails { bytes == old bytes }
  claim if succeeds {
    has_gap(bytes, result, held)
      and follows(result, refilled(bytes, result, held), runs, was, layout)
  }

  claim if succeeds {
    every order: Order {
      if agrees(before, order, layout) and runs.are_sorted(order, was, layout) {
        result.are_left_of(order, refilled(bytes, result, held), runs, was, layout)
      }
    }
  }

  right = bytes[runs.middle..runs.end]
  proof run_is_whole(was, runs.start, held, layout)
  proof run_is_whole(was, runs.middle, right, layout)
  head = record_at(right, format, 0)
  held_size = gallop(held, format, 0, held.size, head, are_ties_low: true, before)
  proof same_cut(was, runs.start, held, 0, held_size, layout)
  if held_size > 0 {
    bytes[runs.start..runs.start + held_size].copy_from(held[..held_size])
    rest = Runs { ..runs, start: runs.start + held_size }
    prove refilled(bytes, rest, held) == was
    proof left_block_passed(was, runs, rest.start, layout)
    return rest
  }

  waiting = record_at(held, format, 0)
  size = gallop(right, format, head.end(), right.size, waiting, are_ties_low: false, before)
  proof same_cut(was, runs.middle, right, head.end(), size, layout)
  bytes.copy_items(runs.middle, runs.start, size)
  rest = Runs { start: runs.start + size, middle: runs.middle + size, end: runs.end }
  proof right_block_crossed(refilled(bytes, rest, held), was, runs, rest.middle, layout)
  rest
}
