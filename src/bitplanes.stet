// Splits a block of cells into bit planes and finds where each plane changes, or undoes that.
//
// A plane has one bit of every cell, the first cell's in the lowest bit of its first byte. Once the
// cells are split, a logical operation on a plane does its work for 512 of them at a time.
import masks
import ./field { block_cells }

pub const plane_bytes = block_cells / 8
pub type Plane = [u8; plane_bytes]

// The planes of one byte of each cell, from its highest bit down.
pub type Column = [Plane; 8]

// A plane is handled as 8 rows, each of 8 words.
type Row = [u64; 8]

pub inline fn empty() -> Plane { [0; plane_bytes] }

// Returns a plane that marks the cells from number `size` on.
pub fn beyond(size: Size) -> Plane {
  var plane = empty()
  if size < block_cells {
    plane[size / 8..].fill(0xff)
    plane[size / 8] = u8(0xff) <<% (size % 8)
  }

  plane
}

// `cells` is a whole block of a file's bytes, with `width` of them in each cell.
pub simd fn split<width>(cells: [u8], byte: Size, edit column: Column) {
  require cells.size == width * block_cells, byte < width

  for word in 0..block_cells / 64 {
    var bytes = [u8(0); 64]
    for k in 0..64 { bytes[k] = cells[width * (64 * word + k) + byte] }
    for bit in 0..8 {
      column[bit].store_le64(8 * word, masks.bitmask_x64(k => bytes[k] & (0x80 >> bit) != 0))
    }
  }
}

// Undoes `split`. The first byte of each cell has to come first, and clears the others.
pub simd fn join<width>(column: Column, byte: Size, edit cells: [u8]) {
  require cells.size == width * block_cells, byte < width

  kept = if byte == 0 { u64(0) } else { u64.max_value() }
  for word in 0..block_cells / 64 {
    var bytes = [u8(0); 64]
    for bit in 0..8 {
      mask = column[bit].load_le64(8 * word)
      for k in 0..64 {
        bytes[k] = if (mask >> k) & 1 != 0 { bytes[k] +% (u8(0x80) >> bit) } else { bytes[k] }
      }
    }

    for k in 0..64 {
      at = width * (64 * word + k)
      if width == 4 {
        cells.store_le32(at, (cells.load_le32(at) & u32.wrap(kept)) | u32(bytes[k]) << (8 * byte))
      } else {
        cells.store_le64(at, (cells.load_le64(at) & kept) | u64(bytes[k]) << (8 * byte))
      }
    }
  }
}

// Marks each cell whose bit, after an XOR with its bit in `above`, differs from that of the last
// cell before it that isn't skipped, or from 0 if there's none. A skipped cell is never marked.
//
// An addition takes a bit across a run of skipped cells, as it would take a carry across a run of
// ones. That's done within each word, and also across the words that are skipped whole.
pub simd fn find_changes(plane: Plane, above: Plane, skipped: Plane, edit changes: Plane) {
  var bits = [[u64(0); 8]; 8], ends_in_one = u64(0), all_skipped = u64(0)
  for row in 0..8 {
    skips = load(skipped, row)
    for k in 0..8 {
      bits[row][k] = (word(plane, row, k) ^ word(above, row, k)) & ~skips[k]
    }

    ends_in_one |= mask_of(k => bits[row][k] > ~(bits[row][k] | skips[k])) << (8 * row)
    all_skipped |= mask_of(k => skips[k] == u64.max_value()) << (8 * row)
  }

  follows_one = (all_skipped +% (ends_in_one <<% 1)) ^ all_skipped
  for row in 0..8 {
    skips = load(skipped, row)
    var before = [u64(0); 8]
    for k in 0..8 { before[k] = skips[k] +% (bits[row][k] <<% 1) }
    mask = follows_one >> (8 * row)
    for k in 0..8 {
      before[k] = if (mask >> k) & 1 != 0 { before[k] +% 1 } else { before[k] }
    }

    for k in 0..8 {
      changes.store_le64(64 * row + 8 * k, (bits[row][k] ^ before[k]) & ~skips[k])
    }
  }
}

// Undoes `find_changes`, by a running XOR within each word and then across them. A skipped cell
// gets the bit of the one before it.
pub simd fn apply_changes(changes: Plane, above: Plane, edit plane: Plane) {
  var bits = [[u64(0); 8]; 8], flips = u64(0)
  for row in 0..8 {
    for k in 0..8 { bits[row][k] = running_xor(word(changes, row, k)) }
    flips |= mask_of(k => bits[row][k] >= 1 << 63) << (8 * row)
  }

  is_flipped = running_xor(flips) <<% 1
  for row in 0..8 {
    mask = is_flipped >> (8 * row)
    for k in 0..8 {
      bits[row][k] = if (mask >> k) & 1 != 0 { ~bits[row][k] } else { bits[row][k] }
    }

    for k in 0..8 {
      plane.store_le64(64 * row + 8 * k, bits[row][k] ^ word(above, row, k))
    }
  }
}

// Each bit of the result is the XOR of that bit and all the lower ones.
inline fn running_xor(changes: u64) -> u64 {
  claim result ^ (result <<% 1) == changes by bits

  var bits = changes
  for step in 0..6 { bits ^= bits <<% (1 << step) }
  bits
}

inline fn word(plane: Plane, row: Size, k: Size) -> u64 { plane.load_le64(64 * row + 8 * k) }

inline fn load(plane: Plane, row: Size) -> Row {
  var words = [u64(0); 8]
  for k in 0..8 { words[k] = word(plane, row, k) }
  words
}

// Returns a bit for each of 8 words.
inline fn mask_of(is_set: fn(Size) -> Bool) -> u64 {
  var mask = u8(0)
  for k in 0..8 {
    mask |= if is_set(k) { u8(1) << k } else { 0 }
  }

  mask
}

pub simd fn count(plane: Plane) -> Int {
  var total = 0
  for at in 0..plane_bytes / 8 { total += plane.load_le64(8 * at).count_ones() }
  total
}

pub fn first_marked(plane: Plane) -> Size? {
  for at in 0..plane_bytes / 8 {
    marks = plane.load_le64(8 * at)
    if marks != 0 { return 64 * at + masks.first_set_bit(marks) }
  }

  none
}

// Visits the number of each cell that's marked, in order.
pub inline fn each_marked<E>(plane: Plane, visit: fn(Size) fails E) {
  for at in 0..plane_bytes / 8 {
    var left = plane.load_le64(8 * at)
    while left != 0 {
      visit(64 * at + masks.first_set_bit(left))
      left = masks.clear_first_set_bit(left)
    }
  }
}
