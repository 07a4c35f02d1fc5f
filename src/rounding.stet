// Rounds floats to fewer fraction bits, by integer arithmetic on their bits.
//
// Floats of one sign are in the same order as their bits, and are evenly spaced between one power
// of two and the next. So the nearest bit pattern is also the nearest value, and a carry out of the
// fraction moves the exponent just as it should.
import ./floats { Cell, FractionBits, Precision, rank, sign_bit }
import ./missing { Missing }

// How many of a cell's lowest bits are rounded away. A float32's include the 32 that it doesn't
// use.
pub type Dropped = Int where 0 <= it <= 55

pub fn dropped_bits(precision: Precision, kept: FractionBits) -> Dropped {
  require kept <= precision.fraction_bits

  64 - precision.fraction_start() - kept
}

// The rule, by division: the multiple of the step that's closest, or the even one of two.
spec fn nearest_multiple(bits: Int, step: Int) -> Int {
  if step <= 0 { return bits }
  (below, over) = (bits / step, bits % step)
  goes_up = 2 * over > step or (2 * over == step and below % 2 == 1)
  if goes_up { bits - over + step } else { bits - over }
}

spec fn is_rounding_of(rounded: Cell, cell: Cell, dropped: Dropped, missing: Missing) -> Bool {
  near = nearest(cell, dropped)
  rounded == if missing.has(cell) or missing.has(near) { cell } else { near }
}

// Adds just under half a step, or exactly half if the last kept bit is odd, and then truncates.
inline fn nearest(cell: Cell, dropped: Dropped) -> Cell {
  low_bits = (u64(1) << dropped) - 1
  odd = (cell >> dropped) & low_bits & 1        // There are no ties if nothing is dropped.
  (cell +% (low_bits >> 1) +% odd) & ~low_bits  // Only a NaN can wrap, and its result isn't used.
}

// Rounds each cell, unless it's missing or would then look as if it were. That also keeps the
// largest numbers from becoming infinite.
pub simd fn round_cells(cells: [Cell], dropped: Dropped, missing: Missing, edit rounded: [Cell]) {
  require rounded.size == cells.size
  claim every i in 0..cells.size { is_rounding_of(rounded[i], cells[i], dropped, missing) }
  claim every i in 0..cells.size { missing.has(rounded[i]) == missing.has(cells[i]) }

  for i, cell in cells {
    near = nearest(cell, dropped)
    rounded[i] = if missing.is_out_of_range(cell) | missing.is_out_of_range(near) {
      cell
    } else {
      near
    }
  }

  for marker in missing.markers {
    for i, cell in cells {
      rounded[i] = if (rank(cell) == marker) | (rank(rounded[i]) == marker) {
        cell
      } else {
        rounded[i]
      }
    }
  }
}

pub proof fn goes_to_nearest_even(cell: Cell, precision: Precision, kept: FractionBits) {
  require kept <= precision.fraction_bits, cell & ~sign_bit <= precision.largest()

  spec dropped = dropped_bits(precision, kept)
  claim Int(nearest(cell, dropped)) == nearest_multiple(Int(cell), 1 << dropped)

  claim (nearest(cell, dropped) >= sign_bit) == (cell >= sign_bit)
}

pub proof fn rounding_again_changes_nothing(
  cell: Cell,
  once: Cell,
  twice: Cell,
  dropped: Dropped,
  missing: Missing,
) {
  require is_rounding_of(once, cell, dropped, missing),
    is_rounding_of(twice, once, dropped, missing)

  claim twice == once

  prove nearest(nearest(cell, dropped), dropped) == nearest(cell, dropped) by bits
}
