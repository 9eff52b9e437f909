// Describes how a caller's records are written.
//
// A record is a header, a payload, a trailer and padding, in that order. The header has the length.

// How a record's length is written. `le` is little-endian, `be` is big-endian, and `varint` is
// LEB128, as in protobuf. `width` is the fewest bytes that the length can take.
pub table Prefix | width: Size {
  byte           | 1
  le16           | 2
  be16           | 2
  le32           | 4
  be32           | 4
  varint         | 1
}

// A length counts from the first byte of one of these, to the payload's end.
pub type Origin = payload | length | record

pub type Alignment = Int where it == 1 or it == 2 or it == 4 or it == 8

// The header is `before_length` bytes, a length in the given form, and `after_length` bytes. After
// the trailer comes the least padding that makes the record's size a multiple of `alignment`.
pub type Layout {
  pub readonly form: Prefix,
  pub readonly before_length: u8 = 0,
  pub readonly after_length: u8 = 0,
  pub readonly counts_from: Origin = :payload,
  pub readonly trailer_size: u8 = 0,
  pub readonly alignment: Alignment = 1,
}

// Each case has the number that's outside its limits.
pub type BadLayout = before_length(Int) | after_length(Int) | trailer_size(Int) | alignment(Int)

BadLayout is Shown {
  fn text(self) -> Text {
    match self {
      :before_length(size) => "a layout has 0 to 255 bytes before its length, not {size}"
      :after_length(size) => "a layout has 0 to 255 bytes after its length, not {size}"
      :trailer_size(size) => "a layout has 0 to 255 bytes of trailer, not {size}"
      :alignment(size) => "a layout has an alignment of 1, 2, 4 or 8, not {size}"
    }
  }
}

// Each of the three sizes is from 0 to 255, and the alignment is 1, 2, 4 or 8.
pub fn Layout.new(
  form: Prefix,
  before_length: Int = 0,
  after_length: Int = 0,
  counts_from: Origin = :payload,
  trailer_size: Int = 0,
  alignment: Int = 1,
) -> Layout fails BadLayout {
  claim succeeds
    == (0 <= before_length <= 255
      and 0 <= after_length <= 255
      and 0 <= trailer_size <= 255
      and [1, 2, 4, 8].has(alignment))
  claim if succeeds {
    result.form == form
      and result.before_length == before_length
      and result.after_length == after_length
      and result.counts_from == counts_from
      and result.trailer_size == trailer_size
      and result.alignment == alignment
  }

  claim never panics

  Layout {
    form,
    before_length: u8.of(before_length) else fail :before_length(before_length),
    after_length: u8.of(after_length) else fail :after_length(after_length),
    counts_from,
    trailer_size: u8.of(trailer_size) else fail :trailer_size(trailer_size),
    alignment: Alignment.of(alignment) else fail :alignment(alignment),
  }
}

// The layout of a bare length and then its payload.
pub inline fn plain(prefix: Prefix) -> Layout { Layout { form: prefix } }
