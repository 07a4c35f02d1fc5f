// Measures how far rounding moves cells, exactly, by integer arithmetic on their bits.
//
// A finite cell's size is its significand times two to the power of its scale. Rounding moves it by
// a whole number of steps of that power of two, which is the difference between the two's bits.
import cpu/simd512
import ./cut { Millionths, whole }
import ./floats { Cell, Precision, sign_bit }
import ./marks { count_in }
import ./missing { Missing }
import ./rounding { Dropped, exact_value, magnitude }

part proofs/errors

pub data Errors {
  moved: Int = 0,            // how many cells
  largest: Cell = 0,         // It's always a number of the cells' own precision.
  relative: Millionths = 0,  // the largest relative error, rounded up
}

pub fn Errors.add(edit self, other: Errors) {
  claim @moved == old @moved + other.moved
  claim @largest == max(old @largest, other.largest)
    and @relative == max(old @relative, other.relative)

  @moved += other.moved
  @largest = max(@largest, other.largest)
  @relative = max(@relative, other.relative)
}

// How far a cell moves, in `exact_value`'s units.
spec fn distance(cell: Cell, near: Cell, precision: Precision) -> Int {
  opaque
  (exact_value(near, precision) - exact_value(cell, precision)).abs()
}

// The same over the cell's own size, in millionths, and rounded up.
spec fn relative_distance(cell: Cell, near: Cell, precision: Precision) -> Int {
  opaque
  size = exact_value(cell, precision).abs()
  if size == 0 { 0 } else { (distance(cell, near, precision) * whole).ceil_div(size) }
}

// Whether neither figure understates this cell's.
spec fn Errors.covers(self, cell: Cell, near: Cell, precision: Precision) -> Bool {
  distance(cell, near, precision) <= magnitude(Int(@largest), precision)
    and relative_distance(cell, near, precision) <= @relative
}

// Whether the figures are the largest of those `before` and those of the first `count` cells.
pub spec fn Errors.are_largest(
  self,
  before: Errors,
  cells: [u8],
  rounded: [u8],
  precision: Precision,
  count: Int,
) -> Bool {
  require count * precision.bytes <= cells.size,
    cells.size == rounded.size,
    cells.size <= Size.max_items()

  (largest, earlier) =
    (magnitude(Int(@largest), precision), magnitude(Int(before.largest), precision))
  largest >= earlier
    and @relative >= before.relative
    and (every i in 0..count {
      @covers(precision.load(cells, i), precision.load(rounded, i), precision)
    })
    and (largest == earlier or any i in 0..count {
      distance(precision.load(cells, i), precision.load(rounded, i), precision) == largest
    })
    and (@relative == before.relative or any i in 0..count {
      relative_distance(precision.load(cells, i), precision.load(rounded, i), precision)
        == @relative
    })
}

// All that's needed of rounding: a cell keeps its sign, moves by no more than its own size, and
// doesn't pass a power of two.
pub spec fn is_near(cell: Cell, near: Cell, precision: Precision) -> Bool {
  opaque
  (unit, size) = (u64(1) << unit_bit(precision), cell & ~sign_bit)
  floor = size & ~(unit - 1)
  (near >= sign_bit) == (cell >= sign_bit)
    and floor <= near & ~sign_bit <= floor + unit
    and steps(cell, near) <= min(size, unit)
}

// Few cells set a new record, so vectors rule them out this many at a time.
const group_cells = 64

// Adds the errors of some cells, given a file's bytes for them before and after rounding.
pub simd fn Errors.add_cells(edit self, cells: [u8], rounded: [u8], precision: Precision) {
  require rounded.size == cells.size

  spec all = cells.size / precision.bytes
  proved require every i in 0..all {
    is_near(precision.load(cells, i), precision.load(rounded, i), precision)
  }

  claim @moved
    == old @moved + count_in(0, all, i => precision.load(cells, i) != precision.load(rounded, i))
  claim @are_largest(old self, cells, rounded, precision, all)

  simd512.enable()
  @moved += count_moved(cells, rounded, precision)
  size = cells.size / precision.bytes
  for group in 0..size.ceil_div(group_cells) {
    invariant @are_largest(old self, cells, rounded, precision, min(group * group_cells, size))

    from = group * group_cells
    is_clear = from + group_cells <= size and match precision {
      :float32 => is_clear_group(self, cells, rounded, :float32, from)
      :float64 => is_clear_group(self, cells, rounded, :float64, from)
    }

    if is_clear { continue }
    for i in from..min(from + group_cells, size) {
      invariant @are_largest(old self, cells, rounded, precision, i)

      @add_cell(precision.load(cells, i), precision.load(rounded, i), precision)
    }
  }
}

fn Errors.add_cell(edit self, cell: Cell, near: Cell, precision: Precision) {
  proved require is_near(cell, near, precision)
  claim @moved == old @moved
  claim magnitude(Int(@largest), precision)
    == max(magnitude(Int(old @largest), precision), distance(cell, near, precision))
  claim @relative == max(old @relative, relative_distance(cell, near, precision))

  proof only_suspects_set_records(self, cell, near, precision)
  proof sorts_by_bits(@largest, error(cell, near, precision), precision)
  proof error_is_exact(cell, near, precision)
  proof relative_is_exact(cell, near, precision)
  if not is_suspect(self, cell, near, precision) { return }
  @largest = max(@largest, error(cell, near, precision))
  @relative = max(@relative, relative_error(cell, near, precision))
}

// The position of the exponent's lowest bit, from the bottom of a cell.
inline fn unit_bit(precision: Precision) -> Size { 64 - precision.fraction_start() }

inline fn scale(cell: Cell, precision: Precision) -> u64 {
  max((cell & ~sign_bit) >> unit_bit(precision), 1) - 1
}

inline fn significand(cell: Cell, precision: Precision) -> u64 {
  (cell & ~sign_bit) -% (scale(cell, precision) <<% unit_bit(precision))
}

inline fn steps(cell: Cell, near: Cell) -> u64 { max(cell, near) - min(cell, near) }

// Makes a float of the steps, by shifting them up as far as the scale allows.
fn error(cell: Cell, near: Cell, precision: Precision) -> Cell {
  if near == cell { return 0 }
  (count, power) = (steps(cell, near), Int(scale(cell, precision)))
  shift = min(count.leading_zeros() - precision.exponent_bits, power)
  (count << shift) + (u64(power - shift) << unit_bit(precision))
}

fn relative_error(cell: Cell, near: Cell, precision: Precision) -> Millionths {
  if near == cell { return 0 }
  size = i128(significand(cell, precision))
  Int((i128(steps(cell, near)) * whole + size - 1) / size)
}

// Is true of every cell with a larger error of either kind, and of few others.
inline fn is_suspect(errors: Errors, cell: Cell, near: Cell, precision: Precision) -> Bool {
  count = steps(cell, near)
  (own, known) = (scale(cell, precision), scale(errors.largest, precision))
  most_steps = significand(errors.largest, precision) >> min(max(own, known) - known, 63)

  // Vectors multiply 32 bits at a time, so the low 24 are rounded off, on the safe side.
  coarse_steps = u32.wrap((count +% 0xff_ffff) >> 24)
  coarse_size = u32.wrap(significand(cell, precision) >> 24)
  (count > most_steps) | (u64(coarse_steps) * whole > u64(coarse_size) * u64(u32(errors.relative)))
}

inline fn is_clear_group(
  errors: Errors,
  cells: [u8],
  rounded: [u8],
  precision: Precision,
  from: Size,
) -> Bool {
  require rounded.size == cells.size, (from + group_cells) * precision.bytes <= cells.size
  proved require every i in from..from + group_cells {
    is_near(precision.load(cells, i), precision.load(rounded, i), precision)
  }

  claim if result {
    every i in from..from + group_cells {
      errors.covers(precision.load(cells, i), precision.load(rounded, i), precision)
    }
  }

  var found = u64(0)
  for i in from..from + group_cells {
    invariant found != 0 or every j in from..i {
      errors.covers(precision.load(cells, j), precision.load(rounded, j), precision)
    }

    (cell, near) = (precision.load(cells, i), precision.load(rounded, i))
    proof only_suspects_set_records(errors, cell, near, precision)
    found |= if is_suspect(errors, cell, near, precision) { 1 } else { 0 }
  }

  found == 0
}

simd fn count_moved(cells: [u8], rounded: [u8], precision: Precision) -> Int {
  require rounded.size == cells.size
  claim result == count_in(
    0,
    cells.size / precision.bytes,
    i => precision.load(cells, i) != precision.load(rounded, i),
  )

  var moved = 0
  match precision {
    :float32 => for i in 0..cells.size / 4 {
      moved += Int(cells.load_le32(4 * i) != rounded.load_le32(4 * i))
    }
    :float64 => for i in 0..cells.size / 8 {
      invariant moved == count_in(0, i, j => precision.load(cells, j) != precision.load(rounded, j))

      moved += Int(cells.load_le64(8 * i) != rounded.load_le64(8 * i))
    }
  }

  moved
}
