// Splits a block of words into bit planes, and writes each without its zero bytes.
//
// A plane has one bit of every word, the first word's in the lowest bit of its first byte. It's
// written as a byte that gives its form, and then:
//
//   0  empty    nothing
//   1  sparse   8 bytes, with a bit for each group of 8 bytes that isn't all zeros. Each of those
//               groups follows, as a byte with a bit for each byte that isn't zero, and those bytes
//   2  dense    all of its bytes
import cursor { Cursor }
import masks
import ./field { block_cells }

// A short block is padded with zeros.
pub type Words = [u64; block_cells]
pub type WordCount = Int where 0 <= it <= block_cells
pub type PlaneCount = Int where 0 <= it <= 64

// A packed file holds something that packing never writes.
pub data Damaged {}

const plane_bytes = block_cells / 8
const groups = plane_bytes / 8

type Plane = [u8; plane_bytes]

// One byte of each word. Going through these lets a vector instruction handle 32 words at once.
type Column = [u8; block_cells]

// These are in the order of their codes.
type Form = empty | sparse | dense

fn Form.code(self) -> u8 { u8(Int(self)) }

// Writes the planes of the words' highest bits, from the top down.
pub fn put_planes(words: Words, size: WordCount, planes: PlaneCount, edit out: List<u8>) {
  var column = [u8(0); block_cells], plane = [u8(0); plane_bytes]
  for position in 0..planes {
    if position % 8 == 0 { take_column(words, 56 - position, edit column) }
    take_plane(column, u8(0x80) >> (position % 8), edit plane)
    put_plane(plane, size.ceil_div(8), edit out)
  }
}

// The bits below the planes are left zero.
pub fn read_planes(edit input: Cursor, size: WordCount, planes: PlaneCount, edit words: Words) {
  words.fill(0)
  var column = [u8(0); block_cells], plane = [u8(0); plane_bytes]
  for first in 0..planes by 8 {
    column.fill(0)
    for position in first..min(first + 8, planes) {
      if read_plane(edit input, size.ceil_div(8), edit plane) {
        add_plane(plane, u8(0x80) >> (position - first), edit column)
      }
    }

    add_column(column, 56 - first, edit words)
  }
}

type Shift = Int where 0 <= it <= 56

simd fn take_column(words: Words, shift: Shift, edit column: Column) {
  for i in 0..block_cells { column[i] = u8.wrap(words[i] >> shift) }
}

simd fn add_column(column: Column, shift: Shift, edit words: Words) {
  for i in 0..block_cells { words[i] |= u64(column[i]) << shift }
}

simd fn take_plane(column: Column, bit: u8, edit plane: Plane) {
  for group in 0..groups {
    plane.store_le64(8 * group, masks.bitmask_x64(k => column[64 * group + k] & bit != 0))
  }
}

simd fn add_plane(plane: Plane, bit: u8, edit column: Column) {
  for at in 0..block_cells / 32 {
    mask = plane.load_le32(4 * at)
    for k in 0..32 {
      column[32 * at + k] |= if (mask >> k) & 1 != 0 { bit } else { 0 }
    }
  }
}

// Picks the shortest form. Only the first `size` bytes of the plane are in use.
simd fn put_plane(plane: Plane, size: Size, edit out: List<u8>) {
  var nonzero = [u8(0); groups]  // a bit for each byte
  var sparse_size = 8
  for at in 0..groups / 8 {
    mask = masks.bitmask_x64(k => plane[64 * at + k] != 0)
    nonzero.store_le64(8 * at, mask)
    sparse_size += mask.count_ones()
  }

  used_groups = masks.bitmask_x64(group => nonzero[group] != 0)
  sparse_size += used_groups.count_ones()
  if used_groups == 0 {
    out.push(Form.empty.code())
  } else if sparse_size >= size {
    out.push(Form.dense.code())
    out.extend(plane[..size])
  } else {
    out.push(Form.sparse.code())
    out.put_le64(used_groups)
    put_groups(plane, nonzero, used_groups, edit out)
  }
}

fn put_groups(plane: Plane, nonzero: [u8; groups], used_groups: u64, edit out: List<u8>) {
  var packed = [u8(0); plane_bytes + groups], size = 0, left = used_groups
  while left != 0 {
    group = masks.first_set_bit(left)
    left = masks.clear_first_set_bit(left)
    packed[size] = nonzero[group]
    size += 1

    // A zero is stored too, and then overwritten, since a branch here would be unpredictable.
    for k in 0..8 {
      packed[size] = plane[8 * group + k]
      size += Int(plane[8 * group + k] != 0)
    }
  }

  out.extend(packed[..size])
}

// Returns false if the plane is empty.
fn read_plane(edit input: Cursor, size: Size, edit plane: Plane) -> Bool {
  form = Form.all.get(input.u8()) else fail Damaged {}
  plane.fill(0)
  match form {
    :empty => {}
    :sparse => read_groups(edit input, edit plane)
    :dense => plane[..size].copy_from(input.bytes(size))
  }

  form is not :empty
}

fn read_groups(edit input: Cursor, edit plane: Plane) {
  var left = input.le64()
  while left != 0 {
    group = masks.first_set_bit(left)
    left = masks.clear_first_set_bit(left)
    var nonzero = u64(input.u8())
    for byte in input.bytes(nonzero.count_ones()) {
      plane[8 * group + masks.first_set_bit(nonzero)] = byte
      nonzero = masks.clear_first_set_bit(nonzero)
    }
  }
}
