// A sparse list of record boundaries, so that a search needn't walk a run from its start.
//
// The list is made as a merge begins, and mark i is the start of the record that then held byte
// i * spacing. Rotations move the pieces of a run, but never change the inside of one, so a piece
// can go on using the same list if it remembers where it came from.

import ./records { Format, record_around }

pub const mark_size = 8

// The marks for a piece of a run, whose first byte was at `origin` when they were made.
pub type Marks { table: [u8], spacing: Int, origin: Int }

pub fn no_marks() -> Marks { Marks([], Int.max_value()) }

// Fills the table with marks that are spread evenly over the records, and returns their spacing.
pub fn write_marks(bytes: [u8], format: any Format, edit table: [u8]) -> Int {
  require bytes.size > 0, table.size >= mark_size

  spacing = bytes.size.ceil_div(table.size / mark_size)
  var start = 0
  for i in 0..bytes.size.ceil_div(spacing) {
    start = record_around(bytes, format, start, i * spacing).start
    table.store_le64(i * mark_size, u64(start))
  }

  spacing
}

pub fn Marks.new(table: [u8], spacing: Int) -> Marks { Marks { table, spacing, origin: 0 } }

// Returns the marks for what's left of the piece without its first `size` bytes.
pub fn Marks.skip(self, size: Int) -> Marks { Marks { ..self, origin: @origin + size } }

// Roughly how many marks fall in the piece's first `size` bytes.
pub fn Marks.count_in(self, size: Int) -> Int { size / @spacing }

// Returns a marked boundary at or before `target`, or 0 if the piece has none.
pub fn Marks.boundary_before(self, target: Int) -> Int {
  if @table.is_empty() { return 0 }
  max(0, Int(@table.load_le64((@origin + target) / @spacing * mark_size)) - @origin)
}
