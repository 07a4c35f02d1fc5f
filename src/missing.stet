// Tells missing cells from measurements.
import ./floats { Cell, Precision, rank }

// A cell is missing if its rank is outside the range, or is one of the markers.
pub type Missing {
  pub readonly lowest: Int,
  pub readonly highest: Int,
  pub readonly markers: List<Int>,
}

// At first only NaNs and infinities are missing.
pub fn Missing.new(precision: Precision) -> Missing {
  largest = rank(precision.largest())
  Missing { lowest: -largest, highest: largest, markers: [] }
}

pub fn Missing.add_marker(edit self, marker: Cell) { @markers.push_unique(rank(marker)) }
pub fn Missing.add_below(edit self, limit: Cell) { @lowest = max(@lowest, rank(limit)) }
pub fn Missing.add_above(edit self, limit: Cell) { @highest = min(@highest, rank(limit)) }

pub inline fn Missing.is_out_of_range(self, cell: Cell) -> Bool {
  (rank(cell) < @lowest) | (rank(cell) > @highest)
}

pub fn Missing.has(self, cell: Cell) -> Bool { @is_out_of_range(cell) or @markers.has(rank(cell)) }

pub const all_ones = u64.max_value()

// Sets each mask to 0 if its cell is missing, and otherwise to all ones.
pub simd fn Missing.mask_present(self, cells: [Cell], edit masks: [u64]) {
  require masks.size == cells.size
  claim every i in 0..cells.size {
    masks[i] == if @has(cells[i]) { 0 } else { all_ones }
  }

  for i, cell in cells {
    masks[i] = if @is_out_of_range(cell) { 0 } else { all_ones }
  }

  for marker in @markers {
    for i, cell in cells {
      masks[i] = if rank(cell) == marker { 0 } else { masks[i] }
    }
  }
}
