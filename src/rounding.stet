// Rounds floats to fewer fraction bits, by integer arithmetic on their bits.
//
// Floats of one sign are in the same order as their bits, and are evenly spaced between one power
// of two and the next. So the nearest bit pattern is also the nearest value, and a carry out of the
// fraction moves the exponent just as it should.
import ./floats { Cell, FractionBits, Precision, rank }
import ./missing { Missing }

// How many of a cell's lowest bits are rounded away. A float32's include the 32 that it doesn't
// use.
pub type Dropped = Int where 0 <= it <= 55

pub fn dropped_bits(precision: Precision, kept: FractionBits) -> Dropped {
  require kept <= precision.fraction_bits

  64 - precision.fraction_start() - kept
}

// Adds just under half a step, or exactly half if the last kept bit is odd, and then truncates.
inline fn nearest(cell: Cell, dropped: Dropped) -> Cell {
  low_bits = (u64(1) << dropped) - 1
  odd = (cell >> dropped) & low_bits & 1        // There are no ties if nothing is dropped.
  (cell +% (low_bits >> 1) +% odd) & ~low_bits  // Only a NaN can wrap, and its result isn't used.
}

// Rounds each cell, unless it's missing or would then look as if it were. That also keeps the
// largest numbers from becoming infinite.
pub simd fn round_cells(cells: [Cell], dropped: Dropped, missing: Missing, edit rounded: [Cell]) {
  require rounded.size == cells.size

  for i, cell in cells {
    near = nearest(cell, dropped)
    rounded[i] = if missing.is_out_of_range(cell) | missing.is_out_of_range(near) {
      cell
    } else {
      near
    }
  }

  for marker in missing.markers {
    for i, cell in cells {
      rounded[i] = if (rank(cell) == marker) | (rank(rounded[i]) == marker) {
        cell
      } else {
        rounded[i]
      }
    }
  }
}
