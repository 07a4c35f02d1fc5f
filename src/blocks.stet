// Packs a block of cells, without loss, in as many planes as its variable keeps bits.
//
// Each cell's kept bits are Gray coded, so that a step to the next value flips only one of them,
// and a plane has a 1 where its bit differs from the cell before. In a smooth field, the high
// planes are then nearly all zeros.
//
// An exception is a cell with a 1 below the cut: a missing cell, or one that couldn't be rounded.
// It repeats the cell before it in the planes, so that a coastline doesn't disturb them. One more
// plane marks the exceptions, and their own values follow it, in runs of a LEB128 count and a
// float.
import cursor { Cursor }
import masks
import ./bitplanes { Plane, plane_bytes }
import ./field { block_cells }
import ./floats { Cell, Precision }
import ./planes { Damaged, plane_room }
import ./rounding { Dropped }

// Room for every plane, and for a run of exceptions in every cell.
pub const block_room = 64 * plane_room + 9 * block_cells

// Packs a file's bytes for some cells into the start of `out`, and returns the size.
pub fn pack(cells: [u8], precision: Precision, dropped: Dropped, edit out: [u8]) -> Size {
  require 0 < cells.size <= block_cells * precision.bytes, out.size >= block_room

  size = cells.size / precision.bytes
  if size == block_cells {
    return pack_padded(cells, size, precision, dropped, edit out)
  }

  var padded = List.filled(block_cells * precision.bytes, u8(0))
  padded[..cells.size].copy_from(cells)
  pack_padded(padded, size, precision, dropped, edit out)
}

fn pack_padded(
  cells: [u8],
  size: Size,
  precision: Precision,
  dropped: Dropped,
  edit out: [u8],
) -> Size {
  padding = bitplanes.beyond(size)
  var exceptions = bitplanes.empty(), skipped = copy padding
  mark_unlike(cells, precision, ~(u64.max_value() <<% dropped), 0, edit exceptions)
  for i in 0..plane_bytes { skipped[i] |= exceptions[i] }

  var column = [bitplanes.empty(); 8], above = bitplanes.empty(), changes = bitplanes.empty()
  var at: Size = 0
  for position in 0..64 - dropped {
    bit = position % 8
    if bit == 0 {
      above = column[7]
      match precision {
        :float32 => bitplanes.split<4>(cells, position / 8, edit column)
        :float64 => bitplanes.split<8>(cells, position / 8, edit column)
      }

      bitplanes.find_changes(column[0], above, skipped, edit changes)
    } else {
      bitplanes.find_changes(column[bit], column[bit - 1], skipped, edit changes)
    }

    at += planes.put_plane(changes, size.ceil_div(8), edit out[at..][..plane_room])
  }

  if dropped == 0 { return at }
  bitplanes.find_changes(exceptions, bitplanes.empty(), padding, edit changes)
  at += planes.put_plane(changes, size.ceil_div(8), edit out[at..][..plane_room])
  at + put_exceptions(cells, precision, exceptions, edit out[at..])
}

// Marks the cells of a whole block that differ from `pattern` in any of the `chosen` bits.
simd fn mark_unlike(
  cells: [u8],
  precision: Precision,
  chosen: u64,
  pattern: Cell,
  edit marks: Plane,
) {
  // Swapping the bytes of these two saves swapping those of every cell.
  (bits, wanted) = (chosen.swap_bytes(), pattern.swap_bytes())
  match precision {
    :float32 => {
      (narrow, narrow_wanted, block) = (u32.wrap(bits), u32.wrap(wanted), cells[..4 * block_cells])
      if narrow == 0 { return marks.fill(0) }
      for row in 0..block_cells / 16 {
        found =
          masks.bitmask_x16(k => (block.load_le32(64 * row + 4 * k) ^ narrow_wanted) & narrow != 0)
        marks.store_le16(2 * row, found)
      }
    }
    :float64 => {
      block = cells[..8 * block_cells]
      for row in 0..block_cells / 16 {
        found = masks.bitmask_x16(k => (block.load_le64(128 * row + 8 * k) ^ wanted) & bits != 0)
        marks.store_le16(2 * row, found)
      }
    }
  }
}

// Returns the size of their runs.
fn put_exceptions(cells: [u8], precision: Precision, exceptions: Plane, edit out: [u8]) -> Size {
  var marked = bitplanes.marked(exceptions)
  first = marked.next() else return 0
  var value = precision.load(cells, first)

  // They usually all have the one fill value.
  var others = bitplanes.empty()
  mark_unlike(cells, precision, u64.max_value(), value, edit others)
  for i in 0..plane_bytes { others[i] &= exceptions[i] }
  if bitplanes.count(others) == 0 {
    return put_run(value, bitplanes.count(exceptions), precision, edit out)
  }

  var at: Size = 0, count: Size = 1
  while marked.next() is some(i) {
    cell = precision.load(cells, i)
    if cell != value {
      at += put_run(value, count, precision, edit out[at..])
      (value, count) = (cell, 0)
    }

    count += 1
  }

  at + put_run(value, count, precision, edit out[at..])
}

// A block has so few cells that the count takes one or two bytes.
fn put_run(value: Cell, count: Size, precision: Precision, edit out: [u8]) -> Size {
  require count <= block_cells

  if count < 128 {
    out[0] = u8(count)
  } else {
    (out[0], out[1]) = (u8(128 + count % 128), u8(count / 128))
  }

  at = if count < 128 { 1 } else { 2 }
  out[at..][..precision.bytes].copy_from(value.be_bytes()[..precision.bytes])
  at + precision.bytes
}

// Writes a file's bytes for `size` cells at the start of `cells`, which has room for a whole block.
pub fn unpack(packed: [u8], size: Size, precision: Precision, dropped: Dropped, edit cells: [u8]) {
  require size <= block_cells, cells.size == block_cells * precision.bytes

  var input = cursor.new(packed), changes = bitplanes.empty()
  var column = [bitplanes.empty(); 8], above = bitplanes.empty()
  for position in 0..(64 - dropped).round_up(8) {
    bit = position % 8
    if position < 64 - dropped {
      planes.read_plane(edit input, size.ceil_div(8), edit changes)
      bitplanes.apply_changes(changes, above, edit column[bit])
      above = column[bit]
    } else {
      column[bit] = bitplanes.empty()
    }

    if bit < 7 { continue }
    match precision {
      :float32 => bitplanes.join<4>(column, position / 8, edit cells)
      :float64 => bitplanes.join<8>(column, position / 8, edit cells)
    }
  }

  if dropped > 0 {
    var exceptions = bitplanes.empty()
    planes.read_plane(edit input, size.ceil_div(8), edit changes)
    bitplanes.apply_changes(changes, bitplanes.empty(), edit exceptions)
    padding = bitplanes.beyond(size)
    for i in 0..plane_bytes { exceptions[i] &= ~padding[i] }
    read_exceptions(edit input, precision, exceptions, edit cells)
  }

  if not input.is_at_end() { fail Damaged {} }
}

fn read_exceptions(edit input: Cursor, precision: Precision, exceptions: Plane, edit cells: [u8]) {
  var value = u64(0), left = u64(0), marked = bitplanes.marked(exceptions)
  while marked.next() is some(i) {
    if left == 0 {
      left = input.varint()
      if left == 0 { fail Damaged {} }
      value = input.bytes(precision.bytes).load_le64_padded()
    }

    match precision {
      :float32 => cells.store_le32(4 * i, u32(value))
      :float64 => cells.store_le64(8 * i, value)
    }

    left -= 1
  }

  if left > 0 { fail Damaged {} }
}
