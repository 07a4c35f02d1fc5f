// Splits a block of cells into bit planes and finds where each plane changes, or undoes that.
//
// A plane has one bit of every cell, the first cell's in the lowest bit of its first byte. Once the
// cells are split, a logical operation on a plane does its work for 512 of them at a time.
import masks { Lane64 }
import ./field { block_cells }
import ./marks { count_in, is_marked, load_64, store_64 }

part proofs/bitplanes

pub const plane_bytes = block_cells / 8
pub type Plane = [u8; plane_bytes]

// The planes of one byte of each cell, from its highest bit down.
pub type Column = [Plane; 8]

// A plane is handled as 8 rows, each of 8 words.
type Row = [u64; 8]

pub inline fn empty() -> Plane { [0; plane_bytes] }

// The plane that marks the cells which pass a test.
pub spec fn plane_where(passes: fn(Int) -> Bool) -> Plane {
  opaque

  claim every i in 0..block_cells { is_marked(result, i) == passes(i) } by {
    marks.has_byte(result, i / 8)
  }

  var plane = empty()
  for at in 0..plane_bytes {
    invariant every i in 0..8 * at { has_bit(plane[i / 8], i % 8) == passes(i) }

    plane[at] = u8.wrap(marks.word_of(8, k => passes(8 * at + k)))
  }

  plane
}

// Returns a plane that marks the cells from number `size` on.
pub fn beyond(size: Size) -> Plane {
  claim every i in 0..block_cells { is_marked(result, i) == (i >= size) }

  var plane = empty()
  if size < block_cells {
    plane[size / 8..].fill(0xff)
    plane[size / 8] = u8(0xff) <<% (size % 8)
  }

  plane
}

pub inline fn union(a: Plane, b: Plane) -> Plane {
  claim every i in 0..block_cells { is_marked(result, i) == (is_marked(a, i) or is_marked(b, i)) }

  var plane = empty()
  for at in 0..plane_bytes { plane[at] = a[at] | b[at] }
  plane
}

pub inline fn intersection(a: Plane, b: Plane) -> Plane {
  claim every i in 0..block_cells {
    is_marked(result, i) == (is_marked(a, i) and is_marked(b, i))
  }

  var plane = empty()
  for at in 0..plane_bytes { plane[at] = a[at] & b[at] }
  plane
}

pub inline fn without(a: Plane, b: Plane) -> Plane {
  claim every i in 0..block_cells {
    is_marked(result, i) == (is_marked(a, i) and not is_marked(b, i))
  }

  var plane = empty()
  for at in 0..plane_bytes { plane[at] = a[at] & ~b[at] }
  plane
}

// `cells` is a whole block of a file's bytes, with `width` of them in each cell.
pub simd fn split<width>(cells: [u8], byte: Size, edit column: Column) {
  require cells.size == width * block_cells, byte < width
  claim every bit in 0..8 {
    every i in 0..block_cells {
      is_marked(column[bit], i) == has_bit(cells[width * i + byte], 7 - bit)
    }
  }

  for word in 0..block_cells / 64 {
    var bytes = [u8(0); 64]
    for k in 0..64 { bytes[k] = cells[width * (64 * word + k) + byte] }
    for bit in 0..8 {
      invariant every done in 0..8 {
        every i in 0..64 * (word + Int(done < bit)) {
          is_marked(column[done], i) == has_bit(cells[width * i + byte], 7 - done)
        }
      }

      store_64(edit column[bit], word, masks.bitmask_x64(k => bytes[k] & (0x80 >> bit) != 0))
    }
  }
}

// Undoes `split`. The first byte of each cell has to come first, and clears the others.
pub simd fn join<width>(column: Column, byte: Size, edit cells: [u8]) {
  require cells.size == width * block_cells, byte < width, width == 4 or width == 8
  claim every i in 0..block_cells {
    is_joined(cell_in<width>(cells, i), cell_in<width>(old cells, i), byte, column_byte(column, i))
  }

  for word in 0..block_cells / 64 {
    invariant every i in 64 * word..block_cells {
      cell_in<width>(cells, i) == cell_in<width>(old cells, i)
    }

    bytes = gather(column, word)
    for k in 0..64 {
      invariant every i in 0..64 * word + k {
        is_joined(
          cell_in<width>(cells, i),
          cell_in<width>(old cells, i),
          byte,
          column_byte(column, i),
        )
      }

      invariant every i in 64 * word + k..block_cells {
        cell_in<width>(cells, i) == cell_in<width>(old cells, i)
      }

      put_byte<width>(edit cells, 64 * word + k, byte, bytes[k])
    }
  }
}

// One cell's bits of the planes.
pub spec fn column_byte(column: Column, cell: Int) -> u8 {
  opaque

  claim every bit in 0..8 { has_bit(result, 7 - bit) == is_marked(column[bit], cell) }

  u8.wrap(marks.word_of(8, k => 0 <= k < 8 and is_marked(column[7 - k], cell)))
}

// A cell's bytes as they're loaded quickest, with the first one lowest.
pub spec fn cell_in<width>(cells: [u8], i: Int) -> u64 {
  require 0 <= i, width * (i + 1) <= cells.size, width == 4 or width == 8

  if width == 4 { cells.load_le32(4 * i) } else { cells.load_le64(8 * i) }
}

pub spec fn is_joined(cell: u64, before: u64, byte: Int, value: u8) -> Bool {
  opaque
  0 <= byte < 8 and cell == (if byte == 0 { 0 } else { before }) | u64(value) << (8 * byte)
}

inline fn gather(column: Column, word: Lane64) -> [u8; 64] {
  claim every k in 0..64 { result[k] == column_byte(column, 64 * word + k) }

  var bytes = [u8(0); 64]
  for bit in 0..8 {
    invariant every k in 0..64 {
      bytes[k] == top_bits(column_byte(column, 64 * word + k), bit)
    }

    mask = load_64(column[bit], word)
    for k in 0..64 {
      invariant every j in 0..64 {
        bytes[j] == top_bits(column_byte(column, 64 * word + j), bit + Int(j < k))
      }

      proof adds_a_bit(column_byte(column, 64 * word + k), bit)
      bytes[k] = if (mask >> k) & 1 != 0 { bytes[k] +% (u8(0x80) >> bit) } else { bytes[k] }
    }
  }

  bytes
}

inline fn put_byte<width>(edit cells: [u8], i: Size, byte: Size, value: u8) {
  require width * (i + 1) <= cells.size, byte < width, width == 4 or width == 8
  claim is_joined(cell_in<width>(cells, i), cell_in<width>(old cells, i), byte, value)
  claim every j in 0..cells.size / width {
    j == i or cell_in<width>(cells, j) == cell_in<width>(old cells, j)
  }

  (at, kept) = (width * i, if byte == 0 { u64(0) } else { u64.max_value() })
  if width == 4 {
    cells.store_le32(at, (cells.load_le32(at) & u32.wrap(kept)) | u32(value) << (8 * byte))
  } else {
    cells.store_le64(at, (cells.load_le64(at) & kept) | u64(value) << (8 * byte))
  }
}

// A cell's bit of the Gray code is the XOR of its own bit and the one above that.
pub spec fn code(plane: Plane, above: Plane, cell: Int) -> Bool {
  is_marked(plane, cell) != is_marked(above, cell)
}

// The code of the last cell before `end` that isn't skipped, or 0 if there's none.
pub spec fn last_code(plane: Plane, above: Plane, skipped: Plane, end: Int) -> Bool {
  if end <= 0 { return false }
  if is_marked(skipped, end - 1) {
    last_code(plane, above, skipped, end - 1)
  } else {
    code(plane, above, end - 1)
  }
}

pub spec fn changes_of(plane: Plane, above: Plane, skipped: Plane) -> Plane {
  plane_where(i => last_code(plane, above, skipped, i + 1) != last_code(plane, above, skipped, i))
}

// Marks each cell whose code differs from the last one. A skipped cell is never marked.
//
// An addition takes a bit across a run of skipped cells, as it would take a carry across a run of
// ones. That's done within each word, and also across the words that are skipped whole.
pub simd fn find_changes(plane: Plane, above: Plane, skipped: Plane, edit changes: Plane) {
  claim changes == changes_of(plane, above, skipped) by {
    marks.same_marks_are_equal(changes, changes_of(plane, above, skipped))
  }

  var bits = [[u64(0); 8]; 8], ends_in_one = u64(0), all_skipped = u64(0)
  for row in 0..8 {
    invariant every w in 0..8 * row { bits[w / 8][w % 8] == codes(plane, above, skipped, w) }
    invariant every w in 0..64 {
      has_bit(ends_in_one, w)
        == (w < 8 * row and last_is_one(codes(plane, above, skipped, w), word_at(skipped, w)))
    }

    invariant every w in 0..64 {
      has_bit(all_skipped, w) == (w < 8 * row and word_at(skipped, w) == u64.max_value())
    }

    skips = load(skipped, row)
    bits[row] = row_of(k => (word(plane, row, k) ^ word(above, row, k)) & ~skips[k])
    add_mask(edit ends_in_one, row, k => last_is_one(bits[row][k], skips[k]))
    add_mask(edit all_skipped, row, k => skips[k] == u64.max_value())
  }

  follows_one = (all_skipped +% (ends_in_one <<% 1)) ^ all_skipped
  proof carries_across_words(plane, above, skipped, ends_in_one, all_skipped)
  for row in 0..8 {
    invariant every i in 0..512 * row {
      is_marked(changes, i)
        == (last_code(plane, above, skipped, i + 1) != last_code(plane, above, skipped, i))
    }

    (skips, mask) = (load(skipped, row), follows_one >> (8 * row))
    sums = row_of(k => skips[k] +% (bits[row][k] <<% 1))
    before = row_of(k => if (mask >> k) & 1 != 0 { sums[k] +% 1 } else { sums[k] })
    found = row_of(k => (bits[row][k] ^ before[k]) & ~skips[k])
    prove every k in 0..8 { are_changes(found[k], plane, above, skipped, 8 * row + k) } by {
      prove ((mask >> k) & 1 != 0) == has_bit(follows_one, 8 * row + k)
      finds_changes_in_word(plane, above, skipped, 8 * row + k)
    }

    store(edit changes, row, found)
  }
}

// Whether the last of a word's cells that isn't skipped has a 1.
inline fn last_is_one(bits: u64, skips: u64) -> Bool { bits > ~(bits | skips) }

// Undoes `find_changes`, by a running XOR within each word and then across them. A skipped cell
// gets the code of the one before it.
pub simd fn apply_changes(changes: Plane, above: Plane, edit plane: Plane) {
  claim every i in 0..block_cells { code(plane, above, i) == is_odd(changes, i + 1) }

  var bits = [[u64(0); 8]; 8], flips = u64(0)
  for row in 0..8 {
    invariant every w in 0..8 * row { bits[w / 8][w % 8] == running_xor(word_at(changes, w)) }
    invariant every w in 0..64 {
      has_bit(flips, w) == (w < 8 * row and running_xor(word_at(changes, w)) >= 1 << 63)
    }

    bits[row] = row_of(k => running_xor(word(changes, row, k)))
    add_mask(edit flips, row, k => bits[row][k] >= 1 << 63)
  }

  is_flipped = running_xor(flips) <<% 1
  proof flips_across_words(changes, flips)
  for row in 0..8 {
    invariant every i in 0..512 * row { code(plane, above, i) == is_odd(changes, i + 1) }

    mask = is_flipped >> (8 * row)
    undone = row_of(k => if (mask >> k) & 1 != 0 { ~bits[row][k] } else { bits[row][k] })
    found = row_of(k => undone[k] ^ word(above, row, k))
    prove every k in 0..8 { is_undone(found[k], changes, above, 8 * row + k) } by {
      prove ((mask >> k) & 1 != 0) == has_bit(is_flipped, 8 * row + k)
      undoes_changes_in_word(changes, above, 8 * row + k)
    }

    store(edit plane, row, found)
  }
}

// Whether an odd number of the cells before `end` are marked.
pub spec fn is_odd(changes: Plane, end: Int) -> Bool {
  end > 0 and is_odd(changes, end - 1) != is_marked(changes, end - 1)
}

// The Gray code and the changes can both be undone, for each cell that isn't skipped.
pub fn changes_read_back(plane: Plane, above: Plane, skipped: Plane) -> ProofOnly<Bool> {
  claim result

  var changes = empty(), undone = empty()
  find_changes(plane, above, skipped, edit changes)
  apply_changes(changes, above, edit undone)
  proof changes_add_up(plane, above, skipped)

  proof_only(
    every i in 0..block_cells {
      is_marked(skipped, i) or is_marked(undone, i) == is_marked(plane, i)
    }
  )
}

// Each bit of the result is the XOR of that bit and all the lower ones.
inline fn running_xor(changes: u64) -> u64 {
  claim result ^ (result <<% 1) == changes by bits

  var bits = changes
  for step in 0..6 { bits ^= bits <<% (1 << step) }
  bits
}

type Lane = Int where 0 <= it < 8

inline fn word(plane: Plane, row: Lane, k: Lane) -> u64 {
  claim result == word_at(plane, 8 * row + k)

  load_64(plane, 8 * row + k)
}

inline fn load(plane: Plane, row: Lane) -> Row { row_of(k => word(plane, row, k)) }

inline fn store(edit plane: Plane, row: Lane, words: Row) {
  claim every i in 0..block_cells {
    is_marked(plane, i)
      == if i / 512 == row { has_bit(words[i / 64 % 8], i % 64) } else { is_marked(old plane, i) }
  }

  for k in 0..8 { store_64(edit plane, 8 * row + k, words[k]) }
}

inline fn row_of(make: fn(Lane) -> u64) -> Row {
  claim every k in 0..8 { result[k] == make(k) }

  var words = [u64(0); 8]
  for k in 0..8 { words[k] = make(k) }
  words
}

// Adds a bit for each of a row's 8 words to a mask that has one for each word of a plane.
inline fn add_mask(edit mask: u64, row: Lane, is_set: fn(Lane) -> Bool) {
  claim every w in 0..64 {
    has_bit(mask, w) == (has_bit(old mask, w) or w / 8 == row and is_set(w % 8))
  }

  var bits = u8(0)
  for k in 0..8 {
    invariant every j in 0..8 { has_bit(bits, j) == (j < k and is_set(j)) }

    bits |= if is_set(k) { u8(1) << k } else { 0 }
  }

  mask |= u64(bits) << (8 * row)
}

pub simd fn count(plane: Plane) -> Int {
  claim result == count_in(0, block_cells, i => is_marked(plane, i))

  var total = 0
  for at in 0..plane_bytes / 8 {
    proof marks.ones_are_counted(load_64(plane, at), 64 * at, i => is_marked(plane, i))
    total += load_64(plane, at).count_ones()
  }

  total
}

// Goes through the numbers of a plane's marked cells, in order.
pub type Marked {
  pub readonly plane: [u8],
  pub readonly from: ProofOnly<Int>,  // the first cell that hasn't been passed
  word: Lane64,
  left: u64,  // that word's marks from there on
} where plane.size == plane_bytes
  claim 0 <= 64 * @word <= @from <= 64 * @word + 64
  claim every k in 0..64 {
    has_bit(@left, k) == (64 * @word + k >= @from and is_marked(@plane, 64 * @word + k))
  }

pub inline fn marked(plane: Plane) -> Marked {
  claim result.plane == plane and result.from == 0

  Marked { plane, from: proof_only(0), word: 0, left: load_64(plane, 0) }
}

pub inline fn Marked.next(edit self) -> Size? {
  claim @plane == old @plane
  claim if result is some(i) {
    old @from <= i < block_cells and is_marked(@plane, i) and @from == i + 1
  }

  claim every i in old @from..(result else block_cells) { not is_marked(@plane, i) }

  while @left == 0 {
    invariant every i in old @from..@from { not is_marked(@plane, i) }

    if @word == 63 { return none }
    @word += 1
    (@left, @from) = (load_64(@plane, @word), proof_only(64 * @word))
  }

  cell = 64 * @word + masks.first_set_bit(@left)

  (@left, @from) = (masks.clear_first_set_bit(@left), proof_only(cell + 1))
  cell
}
