// Rounds floats to fewer fraction bits, by integer arithmetic on their bits.
//
// Floats of one sign are in the same order as their bits, and are evenly spaced between one power
// of two and the next. So the nearest bit pattern is also the nearest value, and a carry out of the
// fraction moves the exponent just as it should.
import ./columns { row_bytes }
import ./floats { Cell, FractionBits, Precision, sign_bit }
import ./missing { Limits, Missing }

part proofs/rounding

// How many of a cell's lowest bits are rounded away. A float32's include the 32 that it doesn't
// use.
pub type Dropped = Int where 0 <= it <= 55

pub fn dropped_bits(precision: Precision, kept: FractionBits) -> Dropped {
  require kept <= precision.fraction_bits

  64 - precision.fraction_start() - kept
}

// The rule, by division: the multiple of the step that's closest, or the even one of two.
spec fn nearest_multiple(bits: Int, step: Int) -> Int {
  if step <= 0 { return bits }
  (below, over) = (bits / step, bits % step)
  goes_up = 2 * over > step or (2 * over == step and below % 2 == 1)
  if goes_up { bits - over + step } else { bits - over }
}

// The number that a cell stands for, by IEEE 754, in units so small that it's a whole number.
pub spec fn exact_value(cell: Cell, precision: Precision) -> Int {
  size = magnitude(Int(cell & ~sign_bit), precision)
  if cell >= sign_bit { -size } else { size }
}

pub spec fn magnitude(bits: Int, precision: Precision) -> Int {
  opaque
  unit = exponent_unit(precision)
  (exponent, fraction) = (bits / unit, bits % unit)
  if exponent <= 0 { fraction } else { (unit + fraction) * 2.power(exponent - 1) }
}

// The lowest bit of a cell's exponent.
pub spec fn exponent_unit(precision: Precision) -> Int {
  match precision {
    :float32 => 1 << 55
    :float64 => 1 << 52
  }
}

pub spec fn rounding_of(cell: Cell, dropped: Dropped, missing: Missing) -> Cell {
  near = nearest(cell, dropped)
  if missing.has(cell) or missing.has(near) { cell } else { near }
}

spec fn is_rounding_of(rounded: Cell, cell: Cell, dropped: Dropped, missing: Missing) -> Bool {
  rounded == rounding_of(cell, dropped, missing)
}

// Adds just under half a step, or exactly half if the last kept bit is odd, and then truncates.
pub inline fn nearest(cell: Cell, dropped: Dropped) -> Cell {
  low_bits = (u64(1) << dropped) - 1
  odd = (cell >> dropped) & (low_bits & 1)      // There are no ties if nothing is dropped.
  (cell +% (low_bits >> 1) +% odd) & ~low_bits  // Only a NaN can wrap, and its result isn't used.
}

// The same for a float32's own bits.
inline fn nearest32(bits: u32, dropped: Dropped) -> u32 {
  require dropped >= 32
  claim u64(result) << 32 == nearest(u64(bits) << 32, dropped)

  low_bits = (u32(1) << (dropped - 32)) - 1
  odd = (bits >> (dropped - 32)) & (low_bits & 1)
  (bits +% (low_bits >> 1) +% odd) & ~low_bits
}

pub spec fn are_rounded(
  rounded: [u8],
  cells: [u8],
  precision: Precision,
  dropped: Dropped,
  missing: Missing,
) -> Bool {
  rounded.size == cells.size and every i in 0..cells.size / precision.bytes {
    is_rounding_of(precision.load(rounded, i), precision.load(cells, i), dropped, missing)
  }
}

// Rounds each cell of a file's bytes, unless it's missing or would then look as if it were. That
// also keeps the largest numbers from becoming infinite.
pub fn round_cells(edit bytes: [u8], precision: Precision, dropped: Dropped, missing: Missing) {
  require bytes.size % precision.bytes == 0, dropped >= 64 - precision.bits()
  require missing.fits(precision)
  claim are_rounded(bytes, old bytes, precision, dropped, missing)
  claim every i in 0..bytes.size / precision.bytes {
    missing.has(precision.load(bytes, i)) == missing.has(precision.load(old bytes, i))
  }

  if dropped == 64 - precision.bits() { return }
  whole = bytes.size - bytes.size % row_bytes
  round_rows(edit bytes[..whole], precision, dropped, missing)
  if whole == bytes.size { return }

  // The last row is padded with zeros.
  var last = [u8(0); row_bytes]
  last[..bytes.size - whole].copy_from(bytes[whole..])
  round_rows(edit last, precision, dropped, missing)
  bytes[whole..].copy_from(last[..bytes.size - whole])
}

fn round_rows(edit bytes: [u8], precision: Precision, dropped: Dropped, missing: Missing) {
  require bytes.size % row_bytes == 0, dropped >= 64 - precision.bits()
  proved require missing.fits(precision)
  claim are_rounded(bytes, old bytes, precision, dropped, missing)

  match precision {
    :float32 => round_float32s(edit bytes, dropped, missing.float32_limits())
    :float64 => round_float64s(edit bytes, dropped, missing.float64_limits())
  }
}

// What a cell has become once the first `tried` of the other markers have been.
spec fn float32_after(cell: u32, dropped: Dropped, limits: Limits<F32>, tried: Int) -> u32 {
  require dropped >= 32

  near = nearest32(cell, dropped)
  may_change =
    limits.passes(F32.from_bits(cell), tried) and limits.passes(F32.from_bits(near), tried)
  if may_change { near } else { cell }
}

simd fn round_float32s(edit bytes: [u8], dropped: Dropped, limits: Limits<F32>) {
  require dropped >= 32
  spec all = limits.other_markers.size
  claim every i in 0..bytes.size / row_bytes * 16 {
    bytes.load_be32(4 * i) == float32_after((old bytes).load_be32(4 * i), dropped, limits, all)
  }

  for row in 0..bytes.size / row_bytes {
    invariant every i in 0..16 * row {
      bytes.load_be32(4 * i)
        == float32_after((old bytes).load_be32(4 * i), dropped, limits, limits.other_markers.size)
    }

    invariant every i in 16 * row..bytes.size / 4 {
      bytes.load_be32(4 * i) == (old bytes).load_be32(4 * i)
    }

    var cells = [u32(0); 16]
    for k in 0..16 { cells[k] = bytes.load_be32(row_bytes * row + 4 * k) }
    store_row32(edit bytes, row, round_row32(cells, dropped, limits))
  }
}

inline fn round_row32(cells: [u32; 16], dropped: Dropped, limits: Limits<F32>) -> [u32; 16] {
  require dropped >= 32
  claim every k in 0..16 {
    result[k] == float32_after(cells[k], dropped, limits, limits.other_markers.size)
  }

  var rounded = [u32(0); 16]
  for k in 0..16 {
    near = nearest32(cells[k], dropped)
    may_change = limits.allows(F32.from_bits(cells[k])) & limits.allows(F32.from_bits(near))
    rounded[k] = if may_change { near } else { cells[k] }
  }

  for tried, marker in limits.other_markers {
    invariant every j in 0..16 {
      rounded[j] == float32_after(cells[j], dropped, limits, tried)
    }

    for k in 0..16 {
      is_marked = (F32.from_bits(cells[k]) == marker) | (F32.from_bits(rounded[k]) == marker)
      rounded[k] = if is_marked { cells[k] } else { rounded[k] }
    }
  }

  rounded
}

inline fn store_row32(edit bytes: [u8], row: Size, cells: [u32; 16]) {
  require row_bytes * (row + 1) <= bytes.size
  claim every i in 0..bytes.size / 4 {
    bytes.load_be32(4 * i)
      == if i / 16 == row { cells[i % 16] } else { (old bytes).load_be32(4 * i) }
  }

  for k in 0..16 {
    invariant every i in 0..bytes.size / 4 {
      bytes.load_be32(4 * i)
        == if 16 * row <= i < 16 * row + k { cells[i % 16] } else { (old bytes).load_be32(4 * i) }
    }

    bytes.store_be32(row_bytes * row + 4 * k, cells[k])
  }
}

// What a cell has become once the first `tried` of the other markers have been.
spec fn float64_after(cell: u64, dropped: Dropped, limits: Limits<F64>, tried: Int) -> u64 {
  near = nearest(cell, dropped)
  may_change =
    limits.passes(F64.from_bits(cell), tried) and limits.passes(F64.from_bits(near), tried)
  if may_change { near } else { cell }
}

simd fn round_float64s(edit bytes: [u8], dropped: Dropped, limits: Limits<F64>) {
  spec all = limits.other_markers.size
  claim every i in 0..bytes.size / row_bytes * 8 {
    bytes.load_be64(8 * i) == float64_after((old bytes).load_be64(8 * i), dropped, limits, all)
  }

  for row in 0..bytes.size / row_bytes {
    invariant every i in 0..8 * row {
      bytes.load_be64(8 * i)
        == float64_after((old bytes).load_be64(8 * i), dropped, limits, limits.other_markers.size)
    }

    invariant every i in 8 * row..bytes.size / 8 {
      bytes.load_be64(8 * i) == (old bytes).load_be64(8 * i)
    }

    var cells = [u64(0); 8]
    for k in 0..8 { cells[k] = bytes.load_be64(row_bytes * row + 8 * k) }
    store_row64(edit bytes, row, round_row64(cells, dropped, limits))
  }
}

inline fn round_row64(cells: [u64; 8], dropped: Dropped, limits: Limits<F64>) -> [u64; 8] {
  claim every k in 0..8 {
    result[k] == float64_after(cells[k], dropped, limits, limits.other_markers.size)
  }

  var rounded = [u64(0); 8]
  for k in 0..8 {
    near = nearest(cells[k], dropped)
    may_change = limits.allows(F64.from_bits(cells[k])) & limits.allows(F64.from_bits(near))
    rounded[k] = if may_change { near } else { cells[k] }
  }

  for tried, marker in limits.other_markers {
    invariant every j in 0..8 {
      rounded[j] == float64_after(cells[j], dropped, limits, tried)
    }

    for k in 0..8 {
      is_marked = (F64.from_bits(cells[k]) == marker) | (F64.from_bits(rounded[k]) == marker)
      rounded[k] = if is_marked { cells[k] } else { rounded[k] }
    }
  }

  rounded
}

inline fn store_row64(edit bytes: [u8], row: Size, cells: [u64; 8]) {
  require row_bytes * (row + 1) <= bytes.size
  claim every i in 0..bytes.size / 8 {
    bytes.load_be64(8 * i) == if i / 8 == row { cells[i % 8] } else { (old bytes).load_be64(8 * i) }
  }

  for k in 0..8 {
    invariant every i in 0..bytes.size / 8 {
      bytes.load_be64(8 * i)
        == if 8 * row <= i < 8 * row + k { cells[i % 8] } else { (old bytes).load_be64(8 * i) }
    }

    bytes.store_be64(row_bytes * row + 8 * k, cells[k])
  }
}

pub proof fn goes_to_nearest_even(cell: Cell, precision: Precision, kept: FractionBits) {
  require kept <= precision.fraction_bits, cell & ~sign_bit <= precision.largest()

  spec dropped = dropped_bits(precision, kept)
  claim Int(nearest(cell, dropped)) == nearest_multiple(Int(cell), 1 << dropped)

  claim (nearest(cell, dropped) >= sign_bit) == (cell >= sign_bit)
}

// No number that has only the kept bits is closer. That's so even if rounding would overflow, as
// infinity's bits then stand for the next power of two.
pub proof fn goes_to_nearest_number(
  cell: Cell,
  other: Cell,
  precision: Precision,
  kept: FractionBits,
) {
  require kept <= precision.fraction_bits, cell & ~sign_bit <= precision.largest()

  spec dropped = dropped_bits(precision, kept)
  spec near = nearest(cell, dropped)
  claim near % (1 << dropped) == 0
  claim if other % (1 << dropped) == 0 {
    (exact_value(near, precision) - exact_value(cell, precision)).abs()
      <= (exact_value(other, precision) - exact_value(cell, precision)).abs()
  }

  spec unit = exponent_unit(precision)
  spec step = 1 << dropped
  spec below = cell & (u64.max_value() <<% dropped) & ~sign_bit
  spec bits = Int(cell & ~sign_bit)
  spec others = Int(other & ~sign_bit)
  prove below <= bits < below + step and below + step <= (below / unit + 1) * unit by bits
  prove if other % step == 0 { others <= below or others >= below + step } by bits
  prove near % step == 0 and (near >= sign_bit) == (cell >= sign_bit) by bits

  // Rounding picks the nearer of the two kept patterns around the cell.
  prove near & ~sign_bit == below and 2 * (bits - below) <= step
    or near & ~sign_bit == below + step and 2 * (bits - below) >= step by bits
  nearer_end_is_nearest(bits, below, below + step, Int(near & ~sign_bit), others, precision)
}

pub proof fn missing_cells_stay_the_same(
  cell: Cell,
  rounded: Cell,
  dropped: Dropped,
  missing: Missing,
) {
  require is_rounding_of(rounded, cell, dropped, missing)

  claim missing.has(rounded) == missing.has(cell)
  claim if missing.has(cell) { rounded == cell }
}

pub proof fn rounding_again_changes_nothing(
  cells: [u8],
  once: [u8],
  twice: [u8],
  precision: Precision,
  dropped: Dropped,
  missing: Missing,
) {
  require are_rounded(once, cells, precision, dropped, missing)
  require are_rounded(twice, once, precision, dropped, missing)

  claim every i in 0..cells.size / precision.bytes {
    precision.load(twice, i) == precision.load(once, i)
  } by {
    nearest_is_its_own(precision.load(cells, i), dropped)
  }
}
