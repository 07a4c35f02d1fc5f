// Measures how far rounding moves cells, exactly, by integer arithmetic on their bits.
//
// A finite cell's size is its significand times two to the power of its scale. Rounding moves it by
// a whole number of steps of that power of two, which is the difference between the two's bits.
import cpu/simd512
import ./cut { Millionths, whole }
import ./floats { Cell, Precision, sign_bit }

pub data Errors {
  moved: Int = 0,            // how many cells
  largest: Cell = 0,         // It's always a number of the cells' own precision.
  relative: Millionths = 0,  // the largest relative error, rounded up
}

pub fn Errors.add(edit self, other: Errors) {
  @moved += other.moved
  @largest = max(@largest, other.largest)
  @relative = max(@relative, other.relative)
}

// Few cells set a new record, so vectors rule them out this many at a time.
const group_cells = 64

// Adds the errors of some cells, given a file's bytes for them before and after rounding.
pub simd fn Errors.add_cells(edit self, cells: [u8], rounded: [u8], precision: Precision) {
  require rounded.size == cells.size

  simd512.enable()
  @moved += count_moved(cells, rounded, precision)
  size = cells.size / precision.bytes
  for from in 0..size by group_cells {
    is_clear = from + group_cells <= size and match precision {
      :float32 => is_clear_group(self, cells, rounded, :float32, from)
      :float64 => is_clear_group(self, cells, rounded, :float64, from)
    }

    if is_clear { continue }
    for i in from..min(from + group_cells, size) {
      @add_cell(precision.load(cells, i), precision.load(rounded, i), precision)
    }
  }
}

fn Errors.add_cell(edit self, cell: Cell, near: Cell, precision: Precision) {
  if not is_suspect(self, cell, near, precision) { return }
  @largest = max(@largest, error(cell, near, precision))
  @relative = max(@relative, relative_error(cell, near, precision))
}

// The position of the exponent's lowest bit, from the bottom of a cell.
inline fn unit_bit(precision: Precision) -> Size { 64 - precision.fraction_start() }

inline fn scale(cell: Cell, precision: Precision) -> u64 {
  max((cell & ~sign_bit) >> unit_bit(precision), 1) - 1
}

inline fn significand(cell: Cell, precision: Precision) -> u64 {
  (cell & ~sign_bit) -% (scale(cell, precision) <<% unit_bit(precision))
}

inline fn steps(cell: Cell, near: Cell) -> u64 { max(cell, near) - min(cell, near) }

// Makes a float of the steps, by shifting them up as far as the scale allows.
fn error(cell: Cell, near: Cell, precision: Precision) -> Cell {
  (count, power) = (steps(cell, near), Int(scale(cell, precision)))
  shift = min(count.leading_zeros() - precision.exponent_bits, power)
  (count << shift) + (u64(power - shift) << unit_bit(precision))
}

fn relative_error(cell: Cell, near: Cell, precision: Precision) -> Millionths {
  size = i128(significand(cell, precision))
  Int((i128(steps(cell, near)) * whole + size - 1) / size)
}

// Is true of every cell with a larger error of either kind, and of few others.
inline fn is_suspect(errors: Errors, cell: Cell, near: Cell, precision: Precision) -> Bool {
  count = steps(cell, near)
  (own, known) = (scale(cell, precision), scale(errors.largest, precision))
  most_steps = significand(errors.largest, precision) >> min(max(own, known) - known, 63)

  // Vectors multiply 32 bits at a time, so the low 24 are rounded off, on the safe side.
  coarse_steps = u32.wrap((count +% 0xff_ffff) >> 24)
  coarse_size = u32.wrap(significand(cell, precision) >> 24)
  (count > most_steps) | (u64(coarse_steps) * whole > u64(coarse_size) * u64(u32(errors.relative)))
}

inline fn is_clear_group(
  errors: Errors,
  cells: [u8],
  rounded: [u8],
  precision: Precision,
  from: Size,
) -> Bool {
  require rounded.size == cells.size, (from + group_cells) * precision.bytes <= cells.size

  var found = u64(0)
  for i in from..from + group_cells {
    (cell, near) = (precision.load(cells, i), precision.load(rounded, i))
    found |= if is_suspect(errors, cell, near, precision) { 1 } else { 0 }
  }

  found == 0
}

simd fn count_moved(cells: [u8], rounded: [u8], precision: Precision) -> Int {
  require rounded.size == cells.size

  var moved = 0
  match precision {
    :float32 => for i in 0..cells.size / 4 {
      moved += Int(cells.load_le32(4 * i) != rounded.load_le32(4 * i))
    }
    :float64 => for i in 0..cells.size / 8 {
      moved += Int(cells.load_le64(8 * i) != rounded.load_le64(8 * i))
    }
  }

  moved
}
