// A plain version of the format and the sort, for the tests to compare with.
// It calls none of the package's code, except to make a Layout.
import codec
import random
import ./framing { Malformed }
import ./layouts { Layout, Origin, Prefix }

pub fn pack(payloads: [List<u8>], prefix: Prefix) -> List<u8> {
  var buffer = List<u8>()
  for payload in payloads {
    match prefix {
      :byte => buffer.push(u8(payload.size))
      :le16 => buffer.put_le16(u16(payload.size))
      :be16 => buffer.put_be16(u16(payload.size))
      :le32 => buffer.put_le32(u32(payload.size))
      :be32 => buffer.put_be32(u32(payload.size))
      :varint => {
        var rest = payload.size
        while rest >= 128 {
          buffer.push(u8(128 + rest % 128))
          rest /= 128
        }

        buffer.push(u8(rest))
      }
    }

    buffer.extend(payload)
  }

  buffer
}

// Reads back what `pack` wrote.
pub fn unpack(buffer: [u8], prefix: Prefix) -> List<List<u8>> {
  var payloads = List<List<u8>>(), at = 0
  while at < buffer.size {
    digits: List<u8> = match prefix {
      :byte => [buffer[at]]
      :le16 => buffer[at..at + 2].reversed()
      :be16 => buffer[at..at + 2].list()
      :le32 => buffer[at..at + 4].reversed()
      :be32 => buffer[at..at + 4].list()
      :varint =>
        buffer[at..at + 1 + (buffer[at..].find_where(b => b < 128) else panic("no end"))].reversed()
    }

    base = if prefix is :varint { 128 } else { 256 }
    var length = 0
    for digit in digits { length = length * base + Int(digit) % base }
    at += digits.size
    payloads.push(buffer[at..at + length].list())
    at += length
  }

  payloads
}

// Returns where each record starts, in what `pack` wrote.
pub fn record_starts(buffer: [u8], prefix: Prefix) -> List<Int> {
  var starts = List<Int>(), at = 0
  for payload in unpack(buffer, prefix) {
    starts.push(at)
    at += pack([payload], prefix).size
  }

  starts
}

// These convert a list of marks to bytes and back.
pub fn marks_of(offsets: [Int]) -> List<u8> {
  offsets.flat_map(offset => u64(offset).le_bytes().list())
}

pub fn offsets_of(marks: [u8]) -> List<Int> { marks.load_le64s(offset => Int(offset)) }

// Most tests sort by the first byte alone, so that the others show whether ties kept their order.
pub fn first_byte(payload: [u8]) -> Int {
  if payload.is_empty() { -1 } else { Int(payload[0]) }
}

pub fn sorted_by_first_byte(payloads: [List<u8>]) -> List<List<u8>> {
  payloads.sorted_by(payload => first_byte(payload))
}

// Makes payloads of 0 to `max_size` random bytes, whose first bytes take `keys` different values.
pub fn random_payloads(seed: u64, count: Size, max_size: Size, keys: Size) -> List<List<u8>> {
  var rng = random.new(seed)
  List.filled_by(count, _ => {
    List.filled_by(rng.below(max_size + 1), i => u8(rng.below(if i == 0 { keys } else { 256 })))
  })
}

// Reads bytes that are written as in "01 61 | 02 62".
pub fn hex(text: Str) -> List<u8> {
  codec.from_hex(text.replace(" ", "").replace("|", "")) else panic("that isn't hex")
}

// A record of some layout, and where it was found.
pub data Piece {
  offset: Int,
  header: List<u8>,
  payload: List<u8>,
  trailer: List<u8>,
  padding: List<u8>,
}

pub fn join(pieces: [Piece]) -> List<u8> {
  pieces.flat_map(piece => concat([piece.header, piece.payload, piece.trailer, piece.padding]))
}

// Returns the whole records that any bytes begin with, and what's wrong with the next one.
pub fn parse(buffer: [u8], layout: Layout, filler: u8? = none) -> (List<Piece>, Malformed?) {
  var pieces = List<Piece>(), start = 0
  while start < buffer.size {
    if buffer[start..].all(byte => filler == byte) { break }
    at = start + layout.before_length
    (width, length) = length_at(buffer, at, layout.form) else return (pieces, :bad_prefix(start))
    body = at + width + layout.after_length
    far = length + match layout.counts_from {
      :payload => body
      :length => at
      :record => start
    }

    if far < body { return (pieces, :bad_prefix(start)) }
    if far > buffer.size { return (pieces, :overrun(start)) }
    payload_end = Int(far)
    trailer_end = payload_end + layout.trailer_size
    var end = trailer_end
    while (end - start) % layout.alignment != 0 { end += 1 }
    if end > buffer.size { return (pieces, :overrun(start)) }
    pieces.push(Piece {
      offset: start,
      header: buffer[start..body].list(),
      payload: buffer[body..payload_end].list(),
      trailer: buffer[payload_end..trailer_end].list(),
      padding: buffer[trailer_end..end].list(),
    })

    start = end
  }

  (pieces, none)
}

// Returns how many bytes the length at `at` is written in, and its value.
fn length_at(buffer: [u8], at: Int, form: Prefix) -> (Int, i128)? {
  rest = try buffer.slice(at, buffer.size)
  width = if form is :varint { 1 + (try rest.find_where(b => b < 128)) } else { form.width }
  if width > min(rest.size, 10) { return none }
  digits = if form is :be16 | :be32 { rest[..width].list() } else { rest[..width].reversed() }
  base = if form is :varint { 128 } else { 256 }
  var length: i128 = 0
  for digit in digits { length = length * base + Int(digit) % base }
  if length > u64.max_value() { none } else { (width, length) }
}

// Writes each payload as a record, with random bytes wherever any will do. Some varints are padded.
// A payload is cut short if its length wouldn't fit in one byte, or left out if that's not enough.
pub fn frame(payloads: [List<u8>], layout: Layout, seed: u64) -> List<u8> {
  var buffer = List<u8>(), rng = random.new(seed)
  for payload in payloads {
    var width: Int = layout.form.width
    if layout.form is :varint and rng.below(4) == 0 { width += rng.below(10) }
    while layout.form is :varint
        and width < 4
        and counted(layout, width) + payload.size >= 128.pow(width) {
      width += 1
    }

    size = if layout.form is :byte {
      min(payload.size, 255 - counted(layout, 1))
    } else {
      payload.size
    }

    if size < 0 { continue }
    start = buffer.size
    put_random(edit buffer, layout.before_length, edit rng)
    put_length(edit buffer, counted(layout, width) + size, layout.form, width)
    put_random(edit buffer, layout.after_length, edit rng)
    buffer.extend(payload[..size])
    put_random(edit buffer, layout.trailer_size, edit rng)
    while (buffer.size - start) % layout.alignment != 0 { put_random(edit buffer, 1, edit rng) }
  }

  buffer
}

fn counted(layout: Layout, width: Int) -> Int {
  if layout.counts_from is :payload { return 0 }
  width
    + layout.after_length
    + if layout.counts_from is :record { Int(layout.before_length) } else { 0 }
}

fn put_length(edit buffer: List<u8>, length: Int, form: Prefix, width: Int) {
  base = if form is :varint { 128 } else { 256 }
  var digits = List<u8>(), rest = length
  for i in 0..width {
    digits.push(u8(rest % base + if form is :varint and i < width - 1 { 128 } else { 0 }))
    rest /= base
  }

  expect rest == 0
  buffer.extend(if form is :be16 | :be32 { digits.reversed() } else { digits })
}

fn put_random(edit buffer: List<u8>, count: Int, edit rng: random.Rng) {
  for _ in 0..count { buffer.push(u8(rng.below(256))) }
}

// Most of its sizes are small. The others are of any size, or near where the sort changes its ways.
pub fn random_layout(seed: u64) -> Layout {
  var rng = random.new(~seed)
  sizes = List.filled_by(3, _ => match rng.below(8) {
    0 => rng.below(256)
    1 => 116 + rng.below(14)
    2 => 255 - rng.below(12)
    else => rng.below(5)
  })

  Layout(
    Prefix.all[rng.below(Prefix.all.size)],
    before_length: sizes[0],
    after_length: sizes[1],
    counts_from: Origin.all[rng.below(Origin.all.size)],
    trailer_size: sizes[2],
    alignment: 1 << rng.below(4),
  )
}

// Makes a few records, and then usually changes some of their bytes or cuts them short.
pub fn random_damage(layout: Layout, seed: u64) -> List<u8> {
  var rng = random.new(seed)
  var buffer = frame(random_payloads(seed, rng.below(6), 20, 256), layout, seed)
  for piece in parse(buffer, layout).0 {
    if rng.below(4) > 0 { continue }
    at = piece.offset + layout.before_length + rng.below(layout.form.width)
    buffer[at] = u8([0, 0x80, 0xff, rng.below(256)][rng.below(4)])
  }

  if rng.below(3) == 0 { buffer.truncate(rng.below(buffer.size + 1)) }
  buffer
}

// Returns a layout, a filler and a page, which may be damaged. Many of its records begin or end
// with the filler's value, and some have no other.
pub fn random_page(seed: u64) -> (Layout, u8, List<u8>) {
  var rng = random.new(seed +% 1)
  layout = random_layout(seed)
  filler = u8([0, 0, 1, 0xff, rng.below(256)][rng.below(5)])
  blank = join(parse(List.filled(1100, filler), layout).0.first_items(1))
  var page = List<u8>()
  for piece in parse(frame(random_payloads(seed, rng.below(20), 20, 4), layout, seed), layout).0 {
    if rng.below(6) == 0 { page.extend(blank) }
    start = page.size
    page.extend(join([piece]))
    if rng.below(3) == 0 { page[start..start + layout.before_length].fill(filler) }
    if rng.below(3) == 0 { page[start + piece.header.size..].fill(filler) }
  }

  if rng.below(4) == 0 { page.extend(random_damage(layout, seed)) }
  page.grow_by([0, 1, rng.below(20), rng.below(600)][rng.below(4)], filler)
  (layout, filler, page)
}
