// Packs a block of cells, without loss, in as many planes as its variable keeps bits.
//
// Each cell's kept bits are Gray coded, so that a step to the next value flips only one of them,
// and a plane has a 1 where its bit differs from the cell before. In a smooth field, the high
// planes are then nearly all zeros.
//
// An exception is a cell with a 1 below the cut: a missing cell, or one that couldn't be rounded.
// It repeats the cell before it in the planes, so that a coastline doesn't disturb them. One more
// plane marks the exceptions, and their own values follow it, in runs of a LEB128 count and a
// float.
import cursor { Cursor }
import masks
import ./bitplanes { Column, Plane, changes_of, plane_bytes, plane_where }
import ./field { block_cells }
import ./floats { Cell, Precision }
import ./marks { count_in, is_marked }
import ./planes { Damaged, packed_plane, plane_room }
import ./rounding { Dropped }

part proofs/blocks

// Some cells of a variable, and how many of their bits are below the cut.
spec data Block { bytes: List<u8>, precision: Precision, dropped: Dropped }

spec fn Block.size(self) -> Int { min(@bytes.size / @precision.bytes, block_cells) }

spec fn Block.cell(self, i: Int) -> Cell {
  opaque
  if 0 <= i < @size() and @bytes.size <= 8 * block_cells { @precision.load(@bytes, i) } else { 0 }
}

spec fn Block.is_exception(self, i: Int) -> Bool { @cell(i) & ~(u64.max_value() <<% @dropped) != 0 }

spec fn Block.plane(self, position: Int) -> Plane {
  plane_where(i => has_bit(@cell(i), 63 - position))
}

spec fn Block.exceptions(self) -> Plane { plane_where(i => @is_exception(i)) }
spec fn Block.padding(self) -> Plane { plane_where(i => i >= @size()) }
spec fn Block.skipped(self) -> Plane { plane_where(i => i >= @size() or @is_exception(i)) }

// The format, from the plane of one position on.
spec fn Block.packed_from(self, position: Int) -> [u8] {
  opaque

  decreases 64 - position

  size = @size().ceil_div(8)
  if position < 64 - @dropped {
    changes = changes_of(@plane(position), @plane(position - 1), @skipped())
    return packed_plane(changes, size) + @packed_from(position + 1)
  }

  if @dropped == 0 { return [] }
  packed_plane(changes_of(@exceptions(), bitplanes.empty(), @padding()), size) + @runs_from(0, 0)
}

// The runs that start at cell `i` or later. `value` is the last exception before it, or 0.
spec fn Block.runs_from(self, i: Int, value: Cell) -> [u8] {
  decreases block_cells - i

  if i >= block_cells { return [] }
  if not @is_exception(i) or @cell(i) == value { return @runs_from(i + 1, value) }
  packed_run(@cell(i), @run_length(i, @cell(i)), @precision) + @runs_from(i + 1, @cell(i))
}

// The number of exceptions from cell `i` on, up to the first that has another value.
spec fn Block.run_length(self, i: Int, value: Cell) -> Int {
  decreases block_cells - i
  claim 0 <= result <= max(block_cells - i, 0)

  if i >= block_cells or @is_exception(i) and @cell(i) != value { return 0 }
  Int(@is_exception(i)) + @run_length(i + 1, value)
}

spec fn packed_run(value: Cell, count: Int, precision: Precision) -> [u8] {
  opaque
  leb128: [u8] = if count < 128 {
    [u8(max(count, 0))]
  } else {
    [u8(128 + count % 128), u8(count / 128 % 128)]
  }

  leb128 + value.be_bytes()[..precision.bytes]
}

// Room for every plane, and for a run of exceptions in every cell.
pub const block_room = 64 * plane_room + 9 * block_cells

// Packs a file's bytes for some cells into the start of `out`, and returns the size.
pub fn pack(cells: [u8], precision: Precision, dropped: Dropped, edit out: [u8]) -> Size {
  require 0 < cells.size <= block_cells * precision.bytes, out.size >= block_room
  require cells.size % precision.bytes == 0, dropped >= 64 - precision.bits()

  spec block = Block { bytes: cells, precision, dropped }
  claim result <= out.size and out[..result] == block.packed_from(0)

  size = cells.size / precision.bytes
  if size == block_cells {
    return pack_padded(cells, size, precision, dropped, edit out, proof_only(block))
  }

  var padded = List.filled(block_cells * precision.bytes, u8(0))
  padded[..cells.size].copy_from(cells)
  pack_padded(padded, size, precision, dropped, edit out, proof_only(block))
}

// Whether these are the bytes of the block's cells, and then zeros to make a whole one.
spec fn Block.is_padded_as(self, cells: [u8], precision: Precision) -> Bool {
  precision == @precision
    and cells.size == block_cells * precision.bytes
    and every i in 0..block_cells { precision.load(cells, i) == @cell(i) }
}

fn pack_padded(
  cells: [u8],
  size: Size,
  precision: Precision,
  dropped: Dropped,
  edit out: [u8],
  block: ProofOnly<Block>,
) -> Size {
  proved require block.is_padded_as(cells, precision),
    size == block.size(),
    dropped == block.dropped
  proved require dropped >= 64 - precision.bits()
  claim result <= out.size and out[..result] == block.packed_from(0)

  padding = bitplanes.beyond(size)
  var exceptions = bitplanes.empty()
  mark_unlike(cells, precision, ~(u64.max_value() <<% dropped), 0, edit exceptions)
  skipped = bitplanes.union(padding, exceptions)
  proof marks.same_marks_are_equal(padding, block.padding())
  proof marks.same_marks_are_equal(exceptions, block.exceptions())
  proof marks.same_marks_are_equal(skipped, block.skipped())
  proof starts_empty(block)

  var column = [bitplanes.empty(); 8], above = bitplanes.empty(), at: Size = 0
  for position in 0..64 - dropped {
    invariant at <= out.size and out[..at] + block.packed_from(position) == block.packed_from(0)
    invariant column[(position + 7) % 8] == block.plane(position - 1)
    invariant position % 8 == 0
      or every bit in 0..8 { column[bit] == block.plane(position / 8 * 8 + bit) }

    proof unfold block.packed_from(position)
    bit = position % 8
    if bit == 0 {
      above = column[7]
      split(cells, precision, position / 8, edit column, block)
      put_changes(column[0], above, skipped, size, edit out, edit at)
    } else {
      put_changes(column[bit], column[bit - 1], skipped, size, edit out, edit at)
    }
  }

  proof unfold block.packed_from(64 - dropped)
  if dropped == 0 { return at }
  put_changes(exceptions, bitplanes.empty(), padding, size, edit out, edit at)
  at + put_exceptions(cells, precision, exceptions, edit out[at..], block)
}

inline fn split(
  cells: [u8],
  precision: Precision,
  byte: Size,
  edit column: Column,
  block: ProofOnly<Block>,
) {
  proved require block.is_padded_as(cells, precision), byte < precision.bytes
  claim every bit in 0..8 { column[bit] == block.plane(8 * byte + bit) } by {
    is_plane_of_bytes(block, cells, column[bit], byte, bit)
  }

  match precision {
    :float32 => bitplanes.split<4>(cells, byte, edit column)
    :float64 => bitplanes.split<8>(cells, byte, edit column)
  }
}

// Adds a plane's changes to the first `at` bytes of `out`.
fn put_changes(
  plane: Plane,
  above: Plane,
  skipped: Plane,
  size: Size,
  edit out: [u8],
  edit at: Size,
) {
  require size <= block_cells
  claim at <= out.size
    and out[..at]
      == (old out)[..old at] + packed_plane(changes_of(plane, above, skipped), size.ceil_div(8))

  var changes = bitplanes.empty()
  bitplanes.find_changes(plane, above, skipped, edit changes)
  at += planes.put_plane(changes, size.ceil_div(8), edit out[at..][..plane_room])
}

// Marks the cells of a whole block that differ from `pattern` in any of the `chosen` bits.
simd fn mark_unlike(
  cells: [u8],
  precision: Precision,
  chosen: u64,
  pattern: Cell,
  edit found: Plane,
) {
  require cells.size == block_cells * precision.bytes
  proved require precision is :float64 or u32.wrap(pattern) == 0
  claim every i in 0..block_cells {
    is_marked(found, i) == ((precision.load(cells, i) ^ pattern) & chosen != 0)
  }

  // Swapping the bytes of these two saves swapping those of every cell.
  (bits, wanted) = (chosen.swap_bytes(), pattern.swap_bytes())
  proof compares_swapped(cells, precision, chosen, pattern)
  match precision {
    :float32 => {
      (narrow, narrow_wanted, block) = (u32.wrap(bits), u32.wrap(wanted), cells[..4 * block_cells])
      if narrow == 0 { return found.fill(0) }
      for row in 0..block_cells / 16 {
        invariant every i in 0..16 * row {
          is_marked(found, i) == is_unlike(cells, precision, i, bits, wanted)
        }

        mask =
          masks.bitmask_x16(k => (block.load_le32(64 * row + 4 * k) ^ narrow_wanted) & narrow != 0)
        marks.store_16(edit found, row, mask)
      }
    }
    :float64 => {
      block = cells[..8 * block_cells]
      for row in 0..block_cells / 16 {
        invariant every i in 0..16 * row {
          is_marked(found, i) == is_unlike(cells, precision, i, bits, wanted)
        }

        mask = masks.bitmask_x16(k => (block.load_le64(128 * row + 8 * k) ^ wanted) & bits != 0)
        marks.store_16(edit found, row, mask)
      }
    }
  }
}

// Returns the size of their runs.
fn put_exceptions(
  cells: [u8],
  precision: Precision,
  exceptions: Plane,
  edit out: [u8],
  block: ProofOnly<Block>,
) -> Size {
  proved require block.is_padded_as(cells, precision), exceptions == block.exceptions()
  claim result <= out.size and out[..result] == block.runs_from(0, 0)

  var marked = bitplanes.marked(exceptions)
  found = marked.next()
  proof passes_over(block, 0, found else block_cells, 0)
  first = found else return 0
  var value = precision.load(cells, first)

  // They usually all have the one fill value.
  var unlike = bitplanes.empty()
  mark_unlike(cells, precision, u64.max_value(), value, edit unlike)
  if bitplanes.count(bitplanes.intersection(unlike, exceptions)) == 0 {
    proof is_one_run(block, first, bitplanes.intersection(unlike, exceptions))
    return put_run(value, bitplanes.count(exceptions), precision, edit out)
  }

  var at: Size = 0, count: Size = 1
  loop {
    invariant marked.plane == exceptions and 0 <= marked.from <= block_cells and at <= out.size
    invariant out[..at]
        + packed_run(value, count + block.run_length(marked.from, value), precision)
        + block.runs_from(marked.from, value)
      == block.runs_from(0, 0)

    spec from = Int(marked.from)
    next = marked.next()
    proof passes_over(block, from, next else block_cells, value)
    i = next else break
    cell = precision.load(cells, i)
    if cell != value {
      at += put_run(value, count, precision, edit out[at..])
      (value, count) = (cell, 0)
    }

    count += 1
  }

  at + put_run(value, count, precision, edit out[at..])
}

// A block has so few cells that the count takes one or two bytes.
fn put_run(value: Cell, count: Size, precision: Precision, edit out: [u8]) -> Size {
  require count <= block_cells
  claim result <= out.size and out[..result] == packed_run(value, count, precision)

  if count < 128 {
    out[0] = u8(count)
  } else {
    (out[0], out[1]) = (u8(128 + count % 128), u8(count / 128))
  }

  at = if count < 128 { 1 } else { 2 }
  out[at..][..precision.bytes].copy_from(value.be_bytes()[..precision.bytes])
  at + precision.bytes
}

// Writes a file's bytes for `size` cells at the start of `cells`, which has room for a whole block.
pub fn unpack(packed: [u8], size: Size, precision: Precision, dropped: Dropped, edit cells: [u8]) {
  require size <= block_cells, cells.size == block_cells * precision.bytes

  var input = cursor.new(packed), changes = bitplanes.empty()
  var column = [bitplanes.empty(); 8], above = bitplanes.empty()
  for position in 0..(64 - dropped).round_up(8) {
    bit = position % 8
    if position < 64 - dropped {
      planes.read_plane(edit input, size.ceil_div(8), edit changes)
      bitplanes.apply_changes(changes, above, edit column[bit])
      above = column[bit]
    } else {
      column[bit] = bitplanes.empty()
    }

    if bit < 7 { continue }
    match precision {
      :float32 => bitplanes.join<4>(column, position / 8, edit cells)
      :float64 => bitplanes.join<8>(column, position / 8, edit cells)
    }
  }

  if dropped > 0 {
    var exceptions = bitplanes.empty()
    planes.read_plane(edit input, size.ceil_div(8), edit changes)
    bitplanes.apply_changes(changes, bitplanes.empty(), edit exceptions)
    padding = bitplanes.beyond(size)
    for i in 0..plane_bytes { exceptions[i] &= ~padding[i] }
    read_exceptions(edit input, precision, exceptions, edit cells)
  }

  if not input.is_at_end() { fail Damaged {} }
}

fn read_exceptions(edit input: Cursor, precision: Precision, exceptions: Plane, edit cells: [u8]) {
  var value = u64(0), left = u64(0), marked = bitplanes.marked(exceptions)
  while marked.next() is some(i) {
    if left == 0 {
      left = input.varint()
      if left == 0 { fail Damaged {} }
      value = input.bytes(precision.bytes).load_le64_padded()
    }

    match precision {
      :float32 => cells.store_le32(4 * i, u32(value))
      :float64 => cells.store_le64(8 * i, value)
    }

    left -= 1
  }

  if left > 0 { fail Damaged {} }
}
