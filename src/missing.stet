// Tells missing cells from measurements.
import masks
import ./columns { row_bytes }
import ./floats { Cell, Precision, rank, sign_bit }
import ./marks { is_marked, load_16, store_16 }

// A cell is missing if its rank is outside the range, or is one of the markers.
pub type Missing {
  pub readonly lowest: Int,
  pub readonly highest: Int,
  pub readonly markers: List<Int>,
}

// At first only NaNs and infinities are missing.
pub fn Missing.new(precision: Precision) -> Missing {
  claim every cell: Cell {
    not precision.is_cell(cell) or result.has(cell) == (not precision.is_finite(cell))
  }

  largest = rank(precision.largest())
  Missing { lowest: -largest, highest: largest, markers: [] }
}

pub fn Missing.add_marker(edit self, marker: Cell) {
  claim every cell: Cell {
    @has(cell) == ((old self).has(cell) or rank(cell) == rank(marker))
  }

  @markers.push_unique(rank(marker))
}

pub fn Missing.add_below(edit self, limit: Cell) {
  claim every cell: Cell {
    @has(cell) == ((old self).has(cell) or rank(cell) < rank(limit))
  }

  @lowest = max(@lowest, rank(limit))
}

pub fn Missing.add_above(edit self, limit: Cell) {
  claim every cell: Cell {
    @has(cell) == ((old self).has(cell) or rank(cell) > rank(limit))
  }

  @highest = min(@highest, rank(limit))
}

pub inline fn Missing.is_out_of_range(self, cell: Cell) -> Bool {
  (rank(cell) < @lowest) | (rank(cell) > @highest)
}

pub fn Missing.has(self, cell: Cell) -> Bool { @is_out_of_range(cell) or @markers.has(rank(cell)) }

// Whether the limits and the markers are all numbers of this precision.
pub fn Missing.fits(self, precision: Precision) -> Bool {
  is_number(@lowest, precision)
    and is_number(@highest, precision)
    and @markers.all(marker => is_number(marker, precision))
}

fn is_number(ranked: Int, precision: Precision) -> Bool {
  match precision {
    :float32 => -infinity32 <= ranked <= infinity32 and ranked % (1 << 32) == 0
    :float64 => -infinity64 <= ranked <= infinity64
  }
}

const infinity32 = 0x7f80_0000_0000_0000
const infinity64 = 0x7ff0_0000_0000_0000

// Undoes `rank`.
fn cell_at(ranked: Int) -> Cell {
  if ranked < 0 { sign_bit | (0 -% u64.wrap(ranked)) } else { u64(ranked) }
}

fn float32_at(ranked: Int) -> F32 {
  claim if is_number(ranked, :float32) {
    every bits: u32 {
      sorts_alike(F32.from_bits(bits), result, rank(u64(bits) << 32), ranked, infinity32)
    }
  }

  F32.from_bits(u32(cell_at(ranked) >> 32))
}

fn float64_at(ranked: Int) -> F64 {
  claim if is_number(ranked, :float64) {
    every bits: u64 {
      sorts_alike(F64.from_bits(bits), result, rank(bits), ranked, infinity64)
    }
  }

  F64.from_bits(cell_at(ranked))
}

// A number compares with a limit as their ranks do. A NaN, whose rank is beyond infinity's,
// doesn't.
spec fn sorts_alike<F: Ordered + Plain>(
  number: F,
  limit: F,
  ranked: Int,
  limit_rank: Int,
  infinity: Int,
) -> Bool {
  (number >= limit) == (limit_rank <= ranked <= infinity)
    and (number <= limit) == (-infinity <= ranked <= limit_rank)
    and (number != limit) == (ranked != limit_rank)
}

// The same rule in floating point, which takes the fewest instructions. Most variables have just
// one marker.
pub data Limits<F> { lowest: F, highest: F, marker: F, other_markers: List<F> }

pub fn Missing.float32_limits(self) -> Limits<F32> {
  require @fits(:float32)
  claim every bits: u32 {
    result.is_present(F32.from_bits(bits)) == (not @has(u64(bits) << 32))
  }

  @limits(F32.nan(), ranked => float32_at(ranked))
}

pub fn Missing.float64_limits(self) -> Limits<F64> {
  require @fits(:float64)
  claim every bits: u64 { result.is_present(F64.from_bits(bits)) == (not @has(bits)) }

  @limits(F64.nan(), ranked => float64_at(ranked))
}

inline fn Missing.limits<F: Plain>(self, nan: F, convert: fn(Int) -> F) -> Limits<F> {
  Limits {
    lowest: convert(@lowest),
    highest: convert(@highest),
    marker: if @markers.is_empty() { nan } else { convert(@markers[0]) },
    other_markers: @markers[min(1, @markers.size)..].map(marker => convert(marker)),
  }
}

// This leaves out the other markers.
pub inline fn Limits.allows<F: Ordered + Plain>(self, number: F) -> Bool {
  (number >= @lowest) & (number <= @highest) & (number != @marker)
}

// What the loops know once they've tried the first `tried` of the other markers.
pub spec fn Limits.passes<F: Ordered + Plain>(self, number: F, tried: Int) -> Bool {
  @allows(number) and every m, marker in @other_markers { m >= tried or number != marker }
}

pub spec fn Limits.is_present<F: Ordered + Plain>(self, number: F) -> Bool {
  @passes(number, @other_markers.size)
}

// Sets a bit for each four bytes of whole rows, to 1 unless they belong to a missing cell.
pub fn Missing.mark_present(self, precision: Precision, bytes: [u8], edit marks: [u8]) {
  require @fits(precision), bytes.size % row_bytes == 0, bytes.size == 32 * marks.size
  claim every i in 0..8 * marks.size {
    is_marked(marks, i) == (not @has(precision.load(bytes, 4 * i / precision.bytes)))
  }

  match precision {
    :float32 => mark_float32(@float32_limits(), bytes, edit marks)
    :float64 => mark_float64(@float64_limits(), bytes, edit marks)
  }
}

spec fn float32_in(bytes: [u8], word: Int) -> F32 {
  opaque

  require 0 <= word, 4 * word + 4 <= bytes.size

  F32.from_bits(bytes.load_be32(4 * word))
}

spec fn float64_in(bytes: [u8], word: Int) -> F64 {
  opaque

  require 0 <= word, 8 * (word / 2) + 8 <= bytes.size

  F64.from_bits(bytes.load_be64(8 * (word / 2)))
}

simd fn mark_float32(limits: Limits<F32>, bytes: [u8], edit marks: [u8]) {
  require bytes.size == 32 * marks.size, marks.size % 2 == 0
  claim every i in 0..8 * marks.size {
    is_marked(marks, i) == limits.is_present(float32_in(bytes, i))
  }

  for row in 0..marks.size / 2 {
    invariant every i in 0..16 * row { is_marked(marks, i) == limits.allows(float32_in(bytes, i)) }

    store_16(edit marks, row, test_float32s(bytes, row, number => limits.allows(number)))
  }

  for tried, marker in limits.other_markers {
    for row in 0..marks.size / 2 {
      invariant every i in 0..8 * marks.size {
        is_marked(marks, i) == limits.passes(float32_in(bytes, i), tried + Int(i < 16 * row))
      }

      found = test_float32s(bytes, row, number => number != marker)
      store_16(edit marks, row, load_16(marks, row) & found)
    }
  }
}

simd fn mark_float64(limits: Limits<F64>, bytes: [u8], edit marks: [u8]) {
  require bytes.size == 32 * marks.size, marks.size % 2 == 0
  claim every i in 0..8 * marks.size {
    is_marked(marks, i) == limits.is_present(float64_in(bytes, i))
  }

  for row in 0..marks.size / 2 {
    invariant every i in 0..16 * row { is_marked(marks, i) == limits.allows(float64_in(bytes, i)) }

    store_16(edit marks, row, test_float64s(bytes, row, number => limits.allows(number)))
  }

  for tried, marker in limits.other_markers {
    for row in 0..marks.size / 2 {
      invariant every i in 0..8 * marks.size {
        is_marked(marks, i) == limits.passes(float64_in(bytes, i), tried + Int(i < 16 * row))
      }

      found = test_float64s(bytes, row, number => number != marker)
      store_16(edit marks, row, load_16(marks, row) & found)
    }
  }
}

inline fn test_float32s(bytes: [u8], row: Size, holds: fn(F32) -> Bool) -> u16 {
  proved require row_bytes * (row + 1) <= bytes.size
  claim every k in 0..16 { has_bit(result, k) == holds(float32_in(bytes, 16 * row + k)) }

  var numbers = [F32(0); 16]
  for k in 0..16 {
    numbers[k] = F32.from_bits(bytes.load_be32(row_bytes * row + 4 * k))
  }

  masks.bitmask_x16(k => holds(numbers[k]))
}

inline fn test_float64s(bytes: [u8], row: Size, holds: fn(F64) -> Bool) -> u16 {
  proved require row_bytes * (row + 1) <= bytes.size
  claim every k in 0..16 { has_bit(result, k) == holds(float64_in(bytes, 16 * row + k)) }

  var numbers = [0.0; 8], found = u8(0)
  for k in 0..8 {
    numbers[k] = F64.from_bits(bytes.load_be64(row_bytes * row + 8 * k))
  }

  for k in 0..8 {
    invariant every j in 0..8 { has_bit(found, j) == (j < k and holds(numbers[j])) }

    found |= if holds(numbers[k]) { u8(1) << k } else { 0 }
  }

  prove doubled[found] == double_bits(found)
  doubled[found]
}

// Each byte, with each of its bits written twice.
const doubled: List<u16> = List.filled_by(256, byte => double_bits(u8(byte)))

fn double_bits(byte: u8) -> u16 {
  claim every k in 0..16 { has_bit(result, k) == has_bit(byte, k / 2) }

  var bits = u16(0)
  for k in 0..8 {
    bits |= if (byte >> k) & 1 == 1 { u16(3) << (2 * k) } else { 0 }
  }

  bits
}
