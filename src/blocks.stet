// Packs a block of cells, without loss, in as many planes as its variable keeps bits.
//
// Each cell's kept bits are Gray coded, so that a step to the next value flips only one of them,
// and a plane has a 1 where its bit differs from the cell before. In a smooth field, the high
// planes are then nearly all zeros.
//
// An exception is a cell with a 1 below the cut: a missing cell, or one that couldn't be rounded.
// It repeats the cell before it in the planes, so that a coastline doesn't disturb them. One more
// plane marks the exceptions, and their own values follow it, in runs of a LEB128 count and a
// float.
import cursor { Cursor }
import leb128
import masks
import ./bitplanes { Column, Plane, changes_of, code, column_byte, is_joined, is_odd, plane_where }
import ./field { block_cells }
import ./floats { Cell, Precision }
import ./marks { count_in, is_marked }
import ./planes { Damaged, packed_plane, plane_room, starts_with_plane }
import ./rounding { Dropped }

part block_format, block_unpacking, proofs/blocks

// Room for every plane, and for a run of exceptions in every cell.
pub const block_room = 64 * plane_room + 9 * block_cells

// Packs a file's bytes for some cells into the start of `out`, and returns the size.
pub fn pack(cells: [u8], precision: Precision, dropped: Dropped, edit out: [u8]) -> Size {
  require 0 < cells.size <= block_cells * precision.bytes, out.size >= block_room
  require cells.size % precision.bytes == 0, dropped >= 64 - precision.bits()

  spec block = Block { bytes: cells, precision, dropped }
  claim result <= out.size and out[..result] == block.packed_from(0)

  size = cells.size / precision.bytes
  if size == block_cells {
    return pack_padded(cells, size, precision, dropped, edit out, proof_only(block))
  }

  var padded = List.filled(block_cells * precision.bytes, u8(0))
  padded[..cells.size].copy_from(cells)
  pack_padded(padded, size, precision, dropped, edit out, proof_only(block))
}

// Whether these are the bytes of the block's cells, and then zeros to make a whole one.
spec fn Block.is_padded_as(self, cells: [u8], precision: Precision) -> Bool {
  precision == @precision
    and cells.size == block_cells * precision.bytes
    and every i in 0..block_cells { precision.load(cells, i) == @cell(i) }
}

fn pack_padded(
  cells: [u8],
  size: Size,
  precision: Precision,
  dropped: Dropped,
  edit out: [u8],
  block: ProofOnly<Block>,
) -> Size {
  proved require block.is_padded_as(cells, precision),
    size == block.size(),
    dropped == block.dropped
  proved require dropped >= 64 - precision.bits()
  claim result <= out.size and out[..result] == block.packed_from(0)

  padding = bitplanes.beyond(size)
  var exceptions = bitplanes.empty()
  mark_unlike(cells, precision, ~(u64.max_value() <<% dropped), 0, edit exceptions)
  skipped = bitplanes.union(padding, exceptions)
  proof marks.same_marks_are_equal(padding, block.padding())
  proof marks.same_marks_are_equal(exceptions, block.exceptions())
  proof marks.same_marks_are_equal(skipped, block.skipped())
  proof starts_empty(block)

  var column = [bitplanes.empty(); 8], above = bitplanes.empty(), at: Size = 0
  for position in 0..64 - dropped {
    invariant at <= out.size and out[..at] + block.packed_from(position) == block.packed_from(0)
    invariant column[(position + 7) % 8] == block.plane(position - 1)
    invariant position % 8 == 0
      or every bit in 0..8 { column[bit] == block.plane(position / 8 * 8 + bit) }

    bit = position % 8
    if bit == 0 {
      above = column[7]
      split(cells, precision, position / 8, edit column, block)
      put_changes(column[0], above, skipped, size, edit out, edit at)
    } else {
      put_changes(column[bit], column[bit - 1], skipped, size, edit out, edit at)
    }
  }

  if dropped == 0 { return at }
  put_changes(exceptions, bitplanes.empty(), padding, size, edit out, edit at)
  at + put_exceptions(cells, precision, exceptions, edit out[at..], block)
}

inline fn split(
  cells: [u8],
  precision: Precision,
  byte: Size,
  edit column: Column,
  block: ProofOnly<Block>,
) {
  proved require block.is_padded_as(cells, precision), byte < precision.bytes
  claim every bit in 0..8 { column[bit] == block.plane(8 * byte + bit) } by {
    is_plane_of_bytes(block, cells, column[bit], byte, bit)
  }

  match precision {
    :float32 => bitplanes.split<4>(cells, byte, edit column)
    :float64 => bitplanes.split<8>(cells, byte, edit column)
  }
}

// Adds a plane's changes to the first `at` bytes of `out`.
fn put_changes(
  plane: Plane,
  above: Plane,
  skipped: Plane,
  size: Size,
  edit out: [u8],
  edit at: Size,
) {
  require size <= block_cells
  claim at <= out.size
    and out[..at]
      == (old out)[..old at] + packed_plane(changes_of(plane, above, skipped), size.ceil_div(8))

  var changes = bitplanes.empty()
  bitplanes.find_changes(plane, above, skipped, edit changes)
  at += planes.put_plane(changes, size.ceil_div(8), edit out[at..][..plane_room])
}

// Marks the cells of a whole block that differ from `pattern` in any of the `chosen` bits.
simd fn mark_unlike(
  cells: [u8],
  precision: Precision,
  chosen: u64,
  pattern: Cell,
  edit found: Plane,
) {
  require cells.size == block_cells * precision.bytes
  proved require precision is :float64 or u32.wrap(pattern) == 0
  claim every i in 0..block_cells {
    is_marked(found, i) == ((precision.load(cells, i) ^ pattern) & chosen != 0)
  }

  // Swapping the bytes of these two saves swapping those of every cell.
  (bits, wanted) = (chosen.swap_bytes(), pattern.swap_bytes())
  proof compares_swapped(cells, precision, chosen, pattern)
  match precision {
    :float32 => {
      (narrow, narrow_wanted, block) = (u32.wrap(bits), u32.wrap(wanted), cells[..4 * block_cells])
      if narrow == 0 { return found.fill(0) }
      for row in 0..block_cells / 16 {
        invariant every i in 0..16 * row {
          is_marked(found, i) == is_unlike(cells, precision, i, bits, wanted)
        }

        mask =
          masks.bitmask_x16(k => (block.load_le32(64 * row + 4 * k) ^ narrow_wanted) & narrow != 0)
        marks.store_16(edit found, row, mask)
      }
    }
    :float64 => {
      block = cells[..8 * block_cells]
      for row in 0..block_cells / 16 {
        invariant every i in 0..16 * row {
          is_marked(found, i) == is_unlike(cells, precision, i, bits, wanted)
        }

        mask = masks.bitmask_x16(k => (block.load_le64(128 * row + 8 * k) ^ wanted) & bits != 0)
        marks.store_16(edit found, row, mask)
      }
    }
  }
}

// Returns the size of their runs.
fn put_exceptions(
  cells: [u8],
  precision: Precision,
  exceptions: Plane,
  edit out: [u8],
  block: ProofOnly<Block>,
) -> Size {
  proved require block.is_padded_as(cells, precision), exceptions == block.exceptions()
  claim result <= out.size and out[..result] == block.runs_from(0, 0)

  var marked = bitplanes.marked(exceptions)
  found = marked.next()
  proof passes_over(block, 0, found else block_cells, 0)
  first = found else return 0
  var value = precision.load(cells, first)

  // They usually all have the one fill value.
  var unlike = bitplanes.empty()
  mark_unlike(cells, precision, u64.max_value(), value, edit unlike)
  if bitplanes.count(bitplanes.intersection(unlike, exceptions)) == 0 {
    proof is_one_run(block, first, bitplanes.intersection(unlike, exceptions))
    return put_run(value, bitplanes.count(exceptions), precision, edit out)
  }

  var at: Size = 0, count: Size = 1
  loop {
    invariant marked.plane == exceptions and 0 <= marked.from <= block_cells and at <= out.size
    invariant out[..at]
        + packed_run(value, count + block.run_length(marked.from, value), precision)
        + block.runs_from(marked.from, value)
      == block.runs_from(0, 0)

    spec from = Int(marked.from)
    next = marked.next()
    proof passes_over(block, from, next else block_cells, value)
    i = next else break
    cell = precision.load(cells, i)
    if cell != value {
      at += put_run(value, count, precision, edit out[at..])
      (value, count) = (cell, 0)
    }

    count += 1
  }

  at + put_run(value, count, precision, edit out[at..])
}

// A block has so few cells that the count takes one or two bytes.
fn put_run(value: Cell, count: Size, precision: Precision, edit out: [u8]) -> Size {
  require count <= block_cells
  claim result <= out.size and out[..result] == packed_run(value, count, precision)

  if count < 128 {
    out[0] = u8(count)
  } else {
    (out[0], out[1]) = (u8(128 + count % 128), u8(count / 128))
  }

  at = if count < 128 { 1 } else { 2 }
  out[at..][..precision.bytes].copy_from(value.be_bytes()[..precision.bytes])
  at + precision.bytes
}

// Any cells at any width come back byte for byte, whatever the buffers held before.
pub fn block_reads_back(
  cells: [u8],
  precision: Precision,
  dropped: Dropped,
  edit room: [u8],
  edit found: [u8],
) -> Bool {
  require 0 < cells.size <= block_cells * precision.bytes, cells.size % precision.bytes == 0
  require dropped >= 64 - precision.bits(),
    room.size >= block_room,
    found.size == block_cells * precision.bytes
  claim succeeds and result

  size = cells.size / precision.bytes
  written = pack(cells, precision, dropped, edit room)
  spec block = Block { bytes: cells, precision, dropped }
  unpack(room[..written], size, precision, dropped, edit found)
  prove every at in 0..cells.size { found[at] == cells[at] } by {
    prove precision.load(found, at / precision.bytes) == block.cell(at / precision.bytes)
  }

  found[..cells.size] == cells
}
