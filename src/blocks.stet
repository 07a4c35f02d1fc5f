// Packs a block of cells, without loss, in as many planes as its variable keeps bits.
//
// Each cell's kept bits are Gray coded, so that a step to the next value flips only one of them,
// and a plane has a 1 where its bit differs from the cell before. In a smooth field, the high
// planes are then nearly all zeros.
//
// An exception is a cell with a 1 below the cut: a missing cell, or one that couldn't be rounded.
// It repeats the cell before it in the planes, so that a coastline doesn't disturb them. One more
// plane marks the exceptions, and their own values follow it, in runs of a LEB128 count and a
// float.
import cursor { Cursor }
import leb128
import ./field { block_cells }
import ./floats { Cell, Precision }
import ./planes { Damaged, PlaneCount, Words }
import ./rounding { Dropped }

// Where the parts of a cell go in the word that's split into planes.
type Layout { kept_bits: u64, exception_bit: u64, planes: PlaneCount }

fn layout(dropped: Dropped) -> Layout {
  kept_bits = u64.max_value() <<% dropped
  if dropped == 0 { return Layout { kept_bits, exception_bit: 0, planes: 64 } }
  Layout { kept_bits, exception_bit: u64(1) << (dropped - 1), planes: 65 - dropped }
}

pub fn pack(cells: [Cell], precision: Precision, dropped: Dropped) -> List<u8> {
  require 0 < cells.size <= block_cells

  shape = layout(dropped)
  var out = List<u8>(), words = [u64(0); block_cells]
  has_exceptions = any_exception(cells, shape)
  if has_exceptions {
    changes_around_exceptions(cells, shape, edit words)
  } else {
    changes(cells, shape, edit words)
  }

  planes.put_planes(words, cells.size, shape.planes, edit out)
  if has_exceptions { put_exceptions(cells, precision, shape, edit out) }
  out
}

pub fn unpack(packed: [u8], precision: Precision, dropped: Dropped, edit cells: [Cell]) {
  require cells.size <= block_cells

  shape = layout(dropped)
  var input = cursor.new(packed), words = [u64(0); block_cells]
  planes.read_planes(edit input, cells.size, shape.planes, edit words)
  undo_changes(words, shape, edit cells)
  if any_exception(cells, shape) { read_exceptions(edit input, precision, shape, edit cells) }
  if not input.is_at_end() { fail Damaged {} }
}

simd fn any_exception(cells: [Cell], shape: Layout) -> Bool {
  var seen = u64(0)
  for cell in cells { seen |= cell }
  seen & ~shape.kept_bits != 0
}

inline fn to_gray(bits: u64) -> u64 {
  claim from_gray(result) == bits by bits

  bits ^ (bits >> 1)
}

inline fn from_gray(code: u64) -> u64 {
  var bits = code
  for step in 0..6 { bits ^= bits >> (1 << step) }
  bits
}

// The Gray code of a difference is the difference of the codes, since both are made with XOR.
simd fn changes(cells: [Cell], shape: Layout, edit words: Words) {
  require 0 < cells.size <= block_cells

  words[0] = to_gray(cells[0]) & shape.kept_bits
  for i in 1..cells.size {
    words[i] = to_gray(cells[i] ^ cells[i - 1]) & shape.kept_bits
  }
}

fn changes_around_exceptions(cells: [Cell], shape: Layout, edit words: Words) {
  require cells.size <= block_cells

  var code = u64(0)
  for i, cell in cells {
    is_exception = cell & ~shape.kept_bits != 0
    next = if is_exception { code | shape.exception_bit } else { to_gray(cell) & shape.kept_bits }
    words[i] = code ^ next
    code = next
  }
}

// Leaves `exception_bit` set in each exception.
simd fn undo_changes(words: Words, shape: Layout, edit cells: [Cell]) {
  require cells.size <= block_cells

  var code = u64(0)
  for i in 0..cells.size {
    code ^= words[i]
    cells[i] = code
  }

  for edit cell in cells {
    cell = (from_gray(cell) & shape.kept_bits) | (cell & shape.exception_bit)
  }
}

fn put_exceptions(cells: [Cell], precision: Precision, shape: Layout, edit out: List<u8>) {
  var value = u64(0), count = u64(0)
  for cell in cells {
    if cell & ~shape.kept_bits == 0 { continue }
    if cell != value and count > 0 {
      put_run(value, count, precision, edit out)
      count = 0
    }

    value = cell
    count += 1
  }

  put_run(value, count, precision, edit out)
}

fn put_run(value: Cell, count: u64, precision: Precision, edit out: List<u8>) {
  leb128.put(edit out, count)
  out.extend(value.be_bytes()[..precision.bytes])
}

fn read_exceptions(edit input: Cursor, precision: Precision, shape: Layout, edit cells: [Cell]) {
  var value = u64(0), left = u64(0)
  for edit cell in cells {
    if cell & shape.exception_bit == 0 { continue }
    if left == 0 {
      left = input.varint()
      if left == 0 { fail Damaged {} }
      value = match precision {
        :float32 => u64(input.be32()) << 32
        :float64 => input.be64()
      }
    }

    cell = value
    left -= 1
  }

  if left > 0 { fail Damaged {} }
}
