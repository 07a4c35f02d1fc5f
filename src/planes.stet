// Writes a bit plane without its zero bytes, as a byte that gives its form, and then:
//
//   0  empty    nothing
//   1  sparse   8 bytes, with a bit for each group of 8 bytes that isn't all zeros. Each of those
//               groups follows, as a byte with a bit for each byte that isn't zero, and those bytes
//   2  dense    all of its bytes
import cursor { Cursor }
import masks
import ./bitplanes { Plane, plane_bytes }
import ./field { block_cells }

// A short block is padded with zeros.
pub type Words = [u64; block_cells]
pub type WordCount = Int where 0 <= it <= block_cells
pub type PlaneCount = Int where 0 <= it <= 64

// A packed file holds something that packing never writes.
pub data Damaged {}

const groups = plane_bytes / 8

// One byte of each word. Going through these lets a vector instruction handle 32 words at once.
type Column = [u8; block_cells]

// These are in the order of their codes.
type Form = empty | sparse | dense

fn Form.code(self) -> u8 { u8(Int(self)) }

// The bits below the planes are left zero.
pub fn read_planes(edit input: Cursor, size: WordCount, planes: PlaneCount, edit words: Words) {
  words.fill(0)
  var column = [u8(0); block_cells], plane = [u8(0); plane_bytes]
  for first in 0..planes by 8 {
    column.fill(0)
    for position in first..min(first + 8, planes) {
      if read_plane(edit input, size.ceil_div(8), edit plane) {
        add_plane(plane, u8(0x80) >> (position - first), edit column)
      }
    }

    add_column(column, 56 - first, edit words)
  }
}

type Shift = Int where 0 <= it <= 56

simd fn add_column(column: Column, shift: Shift, edit words: Words) {
  for i in 0..block_cells { words[i] |= u64(column[i]) << shift }
}

simd fn add_plane(plane: Plane, bit: u8, edit column: Column) {
  for at in 0..block_cells / 32 {
    mask = plane.load_le32(4 * at)
    for k in 0..32 {
      column[32 * at + k] |= if (mask >> k) & 1 != 0 { bit } else { 0 }
    }
  }
}

// The room that writing a plane needs. Its last group is stored whole, zeros and all.
pub const plane_room = 1 + plane_bytes + 8

// Picks the shortest form, and returns its size. Only the first `size` bytes of the plane are in
// use.
pub simd fn put_plane(plane: Plane, size: Size, edit out: [u8]) -> Size {
  require size <= plane_bytes, out.size == plane_room

  var nonzero = [u8(0); groups]  // a bit for each byte
  var sparse_size = 8
  for at in 0..groups / 8 {
    mask = masks.bitmask_x64(k => plane[64 * at + k] != 0)
    nonzero.store_le64(8 * at, mask)
    sparse_size += mask.count_ones()
  }

  used_groups = masks.bitmask_x64(group => nonzero[group] != 0)
  sparse_size += used_groups.count_ones()
  if used_groups == 0 {
    out[0] = Form.empty.code()
    1
  } else if sparse_size >= size {
    out[0] = Form.dense.code()
    out[1..][..plane_bytes].copy_from(plane)
    1 + size
  } else {
    out[0] = Form.sparse.code()
    out.store_le64(1, used_groups)
    put_groups(plane, nonzero, used_groups, edit out[9..])
    1 + sparse_size
  }
}

inline fn put_groups(plane: Plane, nonzero: [u8; groups], used_groups: u64, edit out: [u8]) {
  var at: Size = 0, left = used_groups
  while left != 0 {
    group = masks.first_set_bit(left)
    left = masks.clear_first_set_bit(left)
    mask = nonzero[group]
    edit room = out[at..at + 9]
    room[0] = mask
    shuffle(plane[8 * group..][..8], gathering[mask], edit room[1..])
    at += 1 + mask.count_ones()
  }
}

// Says which of 8 bytes goes in each place, or has 8 for a zero. It's as long as a vector.
type Order = [u8; 16]

// For each mask, the order that moves the bytes which it has bits for to the front.
const gathering: [Order; 256] = orders((edit order, place, rank) => order[rank] = place)

fn orders(set: fn(edit Order, u8, u8)) -> [Order; 256] {
  var all = [[u8(8); 16]; 256]
  for mask in 0..256 {
    var rank = u8(0)
    for place in 0..8 {
      if (mask >> place) & 1 == 0 { continue }
      set(edit all[mask], u8(place), rank)
      rank += 1
    }
  }

  all
}

inline fn shuffle(from: [u8], order: Order, edit to: [u8]) {
  require from.size == 8, to.size == 8

  var bytes = [u8(0); 16], moved = [u8(0); 16]
  for k in 0..8 { bytes[k] = from[k] }
  for k in 0..16 { moved[k] = bytes[order[k] & 15] }
  for k in 0..8 { to[k] = moved[k] }
}

// Returns false if the plane is empty.
fn read_plane(edit input: Cursor, size: Size, edit plane: Plane) -> Bool {
  form = Form.all.get(input.u8()) else fail Damaged {}
  plane.fill(0)
  match form {
    :empty => {}
    :sparse => read_groups(edit input, edit plane)
    :dense => plane[..size].copy_from(input.bytes(size))
  }

  form is not :empty
}

fn read_groups(edit input: Cursor, edit plane: Plane) {
  var left = input.le64()
  while left != 0 {
    group = masks.first_set_bit(left)
    left = masks.clear_first_set_bit(left)
    var nonzero = u64(input.u8())
    for byte in input.bytes(nonzero.count_ones()) {
      plane[8 * group + masks.first_set_bit(nonzero)] = byte
      nonzero = masks.clear_first_set_bit(nonzero)
    }
  }
}
