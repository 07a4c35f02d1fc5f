// Tells missing cells from measurements.
import masks
import ./columns { row_bytes }
import ./floats { Cell, Precision, rank, sign_bit }

// A cell is missing if its rank is outside the range, or is one of the markers.
pub type Missing {
  pub readonly lowest: Int,
  pub readonly highest: Int,
  pub readonly markers: List<Int>,
}

// At first only NaNs and infinities are missing.
pub fn Missing.new(precision: Precision) -> Missing {
  largest = rank(precision.largest())
  Missing { lowest: -largest, highest: largest, markers: [] }
}

pub fn Missing.add_marker(edit self, marker: Cell) { @markers.push_unique(rank(marker)) }
pub fn Missing.add_below(edit self, limit: Cell) { @lowest = max(@lowest, rank(limit)) }
pub fn Missing.add_above(edit self, limit: Cell) { @highest = min(@highest, rank(limit)) }

pub inline fn Missing.is_out_of_range(self, cell: Cell) -> Bool {
  (rank(cell) < @lowest) | (rank(cell) > @highest)
}

pub fn Missing.has(self, cell: Cell) -> Bool { @is_out_of_range(cell) or @markers.has(rank(cell)) }

// Whether the limits and the markers are all numbers of this precision.
pub fn Missing.fits(self, precision: Precision) -> Bool {
  is_number(@lowest, precision)
    and is_number(@highest, precision)
    and @markers.all(marker => is_number(marker, precision))
}

fn is_number(ranked: Int, precision: Precision) -> Bool {
  number = number_at(ranked, precision)
  not number.is_nan() and rank(precision.cell(number)) == ranked
}

fn number_at(ranked: Int, precision: Precision) -> F64 {
  precision.number(if ranked < 0 { sign_bit | (0 -% u64.wrap(ranked)) } else { u64(ranked) })
}

// The same rule in floating point, which takes the fewest instructions. Most variables have just
// one marker.
pub data Limits<F> { lowest: F, highest: F, marker: F, other_markers: List<F> }

pub inline fn Missing.limits<F>(self, precision: Precision, convert: fn(F64) -> F) -> Limits<F> {
  Limits {
    lowest: convert(number_at(@lowest, precision)),
    highest: convert(number_at(@highest, precision)),
    marker: convert(@markers.first().map(marker => number_at(marker, precision)) else F64.nan()),
    other_markers: @markers[min(1, @markers.size)..].map(
      marker => convert(number_at(marker, precision))
    ),
  }
}

// This leaves out the other markers.
pub inline fn Limits.allows<F: Ordered + Plain>(self, number: F) -> Bool {
  (number >= @lowest) & (number <= @highest) & (number != @marker)
}

// Sets a bit for each four bytes of whole rows, to 1 unless they belong to a missing cell.
pub fn Missing.mark_present(self, precision: Precision, bytes: [u8], edit marks: [u8]) {
  require @fits(precision), bytes.size % row_bytes == 0, bytes.size == 32 * marks.size
  tested claim every i in 0..8 * marks.size {
    ((marks[i / 8] >> (i % 8)) & 1 == 0) == @has(precision.load(bytes, 4 * i / precision.bytes))
  }

  match precision {
    :float32 => mark_float32(@limits(precision, number => F32(number)), bytes, edit marks)
    :float64 => mark_float64(@limits(precision, number => number), bytes, edit marks)
  }
}

simd fn mark_float32(limits: Limits<F32>, bytes: [u8], edit marks: [u8]) {
  require bytes.size == 32 * marks.size

  for row in 0..marks.size / 2 {
    marks.store_le16(2 * row, test_float32s(bytes, row, number => limits.allows(number)))
  }

  for marker in limits.other_markers {
    for row in 0..marks.size / 2 {
      found = test_float32s(bytes, row, number => number != marker)
      marks.store_le16(2 * row, marks.load_le16(2 * row) & found)
    }
  }
}

simd fn mark_float64(limits: Limits<F64>, bytes: [u8], edit marks: [u8]) {
  require bytes.size == 32 * marks.size

  for row in 0..marks.size / 2 {
    marks.store_le16(2 * row, test_float64s(bytes, row, number => limits.allows(number)))
  }

  for marker in limits.other_markers {
    for row in 0..marks.size / 2 {
      found = test_float64s(bytes, row, number => number != marker)
      marks.store_le16(2 * row, marks.load_le16(2 * row) & found)
    }
  }
}

inline fn test_float32s(bytes: [u8], row: Size, holds: fn(F32) -> Bool) -> u16 {
  var numbers = [F32(0); 16]
  for k in 0..16 {
    numbers[k] = F32.from_bits(bytes.load_be32(row_bytes * row + 4 * k))
  }

  masks.bitmask_x16(k => holds(numbers[k]))
}

inline fn test_float64s(bytes: [u8], row: Size, holds: fn(F64) -> Bool) -> u16 {
  var numbers = [0.0; 8], found = u8(0)
  for k in 0..8 {
    numbers[k] = F64.from_bits(bytes.load_be64(row_bytes * row + 8 * k))
  }

  for k in 0..8 {
    found |= if holds(numbers[k]) { u8(1) << k } else { 0 }
  }

  doubled[found]
}

// Each byte, with each of its bits written twice.
const doubled: List<u16> = List.filled_by(256, byte => {
  var bits = u16(0)
  for k in 0..8 {
    bits |= if (byte >> k) & 1 == 1 { u16(3) << (2 * k) } else { 0 }
  }

  bits
})
