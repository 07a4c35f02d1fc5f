// Rounds floats to fewer fraction bits, by integer arithmetic on their bits.
//
// Floats of one sign are in the same order as their bits, and are evenly spaced between one power
// of two and the next. So the nearest bit pattern is also the nearest value, and a carry out of the
// fraction moves the exponent just as it should.
import ./columns { row_bytes }
import ./floats { Cell, FractionBits, Precision, sign_bit }
import ./missing { Limits, Missing }

// How many of a cell's lowest bits are rounded away. A float32's include the 32 that it doesn't
// use.
pub type Dropped = Int where 0 <= it <= 55

pub fn dropped_bits(precision: Precision, kept: FractionBits) -> Dropped {
  require kept <= precision.fraction_bits

  64 - precision.fraction_start() - kept
}

// The rule, by division: the multiple of the step that's closest, or the even one of two.
spec fn nearest_multiple(bits: Int, step: Int) -> Int {
  if step <= 0 { return bits }
  (below, over) = (bits / step, bits % step)
  goes_up = 2 * over > step or (2 * over == step and below % 2 == 1)
  if goes_up { bits - over + step } else { bits - over }
}

spec fn is_rounding_of(rounded: Cell, cell: Cell, dropped: Dropped, missing: Missing) -> Bool {
  near = nearest(cell, dropped)
  rounded == if missing.has(cell) or missing.has(near) { cell } else { near }
}

// Adds just under half a step, or exactly half if the last kept bit is odd, and then truncates.
inline fn nearest(cell: Cell, dropped: Dropped) -> Cell {
  low_bits = (u64(1) << dropped) - 1
  odd = (cell >> dropped) & (low_bits & 1)      // There are no ties if nothing is dropped.
  (cell +% (low_bits >> 1) +% odd) & ~low_bits  // Only a NaN can wrap, and its result isn't used.
}

// The same for a float32's own bits.
inline fn nearest32(bits: u32, dropped: Dropped) -> u32 {
  require dropped >= 32
  claim u64(result) << 32 == nearest(u64(bits) << 32, dropped)

  low_bits = (u32(1) << (dropped - 32)) - 1
  odd = (bits >> (dropped - 32)) & (low_bits & 1)
  (bits +% (low_bits >> 1) +% odd) & ~low_bits
}

// Rounds each cell of a file's bytes, unless it's missing or would then look as if it were. That
// also keeps the largest numbers from becoming infinite.
pub fn round_cells(edit bytes: [u8], precision: Precision, dropped: Dropped, missing: Missing) {
  require bytes.size % precision.bytes == 0, dropped >= 64 - precision.bits()
  require missing.fits(precision)
  tested claim every i in 0..bytes.size / precision.bytes {
    is_rounding_of(precision.load(bytes, i), precision.load(old bytes, i), dropped, missing)
  }

  tested claim every i in 0..bytes.size / precision.bytes {
    missing.has(precision.load(bytes, i)) == missing.has(precision.load(old bytes, i))
  }

  if dropped == 64 - precision.bits() { return }
  match precision {
    :float32 => {
      limits = missing.float32_limits()
      in_whole_rows(edit bytes, (edit rows) => round_float32s(edit rows, dropped, limits))
    }
    :float64 => {
      limits = missing.float64_limits()
      in_whole_rows(edit bytes, (edit rows) => round_float64s(edit rows, dropped, limits))
    }
  }
}

// Pads the last row with zeros.
inline fn in_whole_rows(edit bytes: [u8], change: fn(edit [u8])) {
  whole = bytes.size - bytes.size % row_bytes
  change(edit bytes[..whole])
  if whole == bytes.size { return }

  var last = [u8(0); row_bytes]
  last[..bytes.size - whole].copy_from(bytes[whole..])
  change(edit last)
  bytes[whole..].copy_from(last[..bytes.size - whole])
}

simd fn round_float32s(edit bytes: [u8], dropped: Dropped, limits: Limits<F32>) {
  require dropped >= 32

  for row in 0..bytes.size / row_bytes {
    var cells = [u32(0); 16], rounded = [u32(0); 16]
    for k in 0..16 { cells[k] = bytes.load_be32(row_bytes * row + 4 * k) }
    for k in 0..16 {
      near = nearest32(cells[k], dropped)
      may_change = limits.allows(F32.from_bits(cells[k])) & limits.allows(F32.from_bits(near))
      rounded[k] = if may_change { near } else { cells[k] }
    }

    for marker in limits.other_markers {
      for k in 0..16 {
        is_marked = (F32.from_bits(cells[k]) == marker) | (F32.from_bits(rounded[k]) == marker)
        rounded[k] = if is_marked { cells[k] } else { rounded[k] }
      }
    }

    for k in 0..16 { bytes.store_be32(row_bytes * row + 4 * k, rounded[k]) }
  }
}

simd fn round_float64s(edit bytes: [u8], dropped: Dropped, limits: Limits<F64>) {
  for row in 0..bytes.size / row_bytes {
    var cells = [u64(0); 8], rounded = [u64(0); 8]
    for k in 0..8 { cells[k] = bytes.load_be64(row_bytes * row + 8 * k) }
    for k in 0..8 {
      near = nearest(cells[k], dropped)
      may_change = limits.allows(F64.from_bits(cells[k])) & limits.allows(F64.from_bits(near))
      rounded[k] = if may_change { near } else { cells[k] }
    }

    for marker in limits.other_markers {
      for k in 0..8 {
        is_marked = (F64.from_bits(cells[k]) == marker) | (F64.from_bits(rounded[k]) == marker)
        rounded[k] = if is_marked { cells[k] } else { rounded[k] }
      }
    }

    for k in 0..8 { bytes.store_be64(row_bytes * row + 8 * k, rounded[k]) }
  }
}

pub proof fn goes_to_nearest_even(cell: Cell, precision: Precision, kept: FractionBits) {
  require kept <= precision.fraction_bits, cell & ~sign_bit <= precision.largest()

  spec dropped = dropped_bits(precision, kept)
  claim Int(nearest(cell, dropped)) == nearest_multiple(Int(cell), 1 << dropped)

  claim (nearest(cell, dropped) >= sign_bit) == (cell >= sign_bit)
}

pub proof fn missing_cells_stay_the_same(
  cell: Cell,
  rounded: Cell,
  dropped: Dropped,
  missing: Missing,
) {
  require is_rounding_of(rounded, cell, dropped, missing)

  claim missing.has(rounded) == missing.has(cell)
}

pub proof fn rounding_again_changes_nothing(
  cell: Cell,
  once: Cell,
  twice: Cell,
  dropped: Dropped,
  missing: Missing,
) {
  require is_rounding_of(once, cell, dropped, missing),
    is_rounding_of(twice, once, dropped, missing)

  claim twice == once

  prove nearest(nearest(cell, dropped), dropped) == nearest(cell, dropped) by bits
}
