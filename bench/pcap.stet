// Sorts pcap records, alone and in front of a filler. It checks the results, and that no record is
// lost if the key fails partway.
import random
import recordsort { Layout }
import ./common { mebibyte, ms }

const pcap = Layout(:le32, before_length: 8, after_length: 4)

data WrongResult { title: Text }
data GaveUp {}

// How often a sort called its key, and how many bytes it moved.
data Work { calls: Int, moved: Int }

// Many packets have the same time, so the result shows whether ties kept their order.
fn random_packets(size: Int, has_huge_ones: Bool) -> List<List<u8>> {
  var packets = List<List<u8>>(), rng = random.new(1), total = 0
  while total < size {
    length = if has_huge_ones and rng.below(2000) == 0 { 65_535 } else { 60 + rng.below(1455) }
    var packet = List<u8>()
    for field in [rng.below(300), 20_000 * rng.below(50), length, length + rng.below(9)] {
      packet.put_le32(u32(field))
    }

    for _ in 0..length { packet.push(u8(rng.below(256))) }
    total += packet.size
    packets.push(packet)
  }

  packets
}

fn time_of(header: [u8]) -> (u32, u32) { (header.load_le32(0), header.load_le32(4)) }

// Its key fails once it has been called `allowed` times.
fn sort_by_time(edit buffer: [u8], filler: u8?, scratch_size: Size, allowed: Int) -> Work {
  var scratch = List.filled(scratch_size, u8(0)), calls = 0
  moved = if filler is some(byte) {
    recordsort.sort_page_by(
      edit buffer,
      pcap,
      byte,
      edit scratch,
      record => counted_time(record.header, edit calls, allowed),
    )
  } else {
    recordsort.sort_framed_by(
      edit buffer,
      pcap,
      edit scratch,
      record => counted_time(record.header, edit calls, allowed),
    )
  }

  Work { calls, moved }
}

fn counted_time(header: [u8], edit calls: Int, allowed: Int) -> (u32, u32) {
  if calls == allowed { fail GaveUp {} }
  calls += 1
  time_of(header)
}

fn check_pcap(packets: [List<u8>], scratch_size: Size) {
  title = "pcap with {scratch_size} bytes of scratch"
  original = packets.join([])
  var buffer = copy original
  start = Clock.monotonic()
  calls = sort_by_time(edit buffer, none, scratch_size, Int.max_value()).calls
  Console.print("{title}: {ms(Clock.monotonic() - start)}")
  if buffer != packets.sorted_by(packet => time_of(packet)).join([]) { fail WrongResult { title } }

  for sevenths in 1..7 {
    buffer = copy original
    _ = sort_by_time(edit buffer, none, scratch_size, calls * sevenths / 7) catch GaveUp(_) {
      left =
        recordsort.walk_framed(buffer, pcap).map(record => concat([record.header, record.payload]))
      if left.sorted() == packets.sorted() { continue }
    }

    fail WrongResult { title: "{title}, whose key fails" }
  }
}

// The packets are at the start of a block of 16 MiB, and the rest of it is filler.
fn check_block(packets: [List<u8>], scratch_size: Size) {
  title = "pcap and a filler with {scratch_size} bytes of scratch"
  var alone = packets.join([])
  filler = List.filled(16 * mebibyte - alone.size, u8(0xff))
  original = concat([alone, filler])
  work = sort_by_time(edit alone, none, scratch_size, Int.max_value())
  var block = copy original
  start = Clock.monotonic()
  block_work = sort_by_time(edit block, 0xff, scratch_size, Int.max_value())
  Console.print("{title}: {ms(Clock.monotonic() - start)}")
  if block_work != work or block != concat([alone, filler]) { fail WrongResult { title } }

  for sevenths in 1..7 {
    block = copy original
    _ = sort_by_time(edit block, 0xff, scratch_size, work.calls * sevenths / 7) catch GaveUp(_) {
      left = recordsort.walk_page(block, pcap, 0xff)
        .map(record => concat([record.header, record.payload]))
      if left.sorted() == packets.sorted() and block.ends_with(filler) { continue }
    }

    fail WrongResult { title: "{title}, whose key fails" }
  }
}

fn main() {
  packets = random_packets(16 * mebibyte, has_huge_ones: true)
  for scratch_size in [0, 300, 4096] { check_pcap(packets, scratch_size) }
  fewer = random_packets(12 * mebibyte, has_huge_ones: false)
  for scratch_size in [0, 4096] { check_block(fewer, scratch_size) }
}
