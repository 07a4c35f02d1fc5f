part of blocks

proof fn starts_empty(block: Block) {
  claim block.plane(-1) == bitplanes.empty()

  marks.same_marks_are_equal(block.plane(-1), bitplanes.empty())
}

proof fn is_plane_of_bytes(block: Block, cells: [u8], plane: Plane, byte: Int, bit: Int) {
  require block.is_padded_as(cells, block.precision),
    0 <= byte < block.precision.bytes,
    0 <= bit < 8
  require every i in 0..block_cells {
    is_marked(plane, i) == has_bit(cells[block.precision.bytes * i + byte], 7 - bit)
  }

  claim plane == block.plane(8 * byte + bit)

  prove every i in 0..block_cells {
    is_marked(plane, i) == has_bit(block.cell(i), 63 - 8 * byte - bit)
  } by {
    floats.loads_bytes(block.precision, cells, i)
    is_bit_of_byte(block.cell(i), byte, bit)
  }

  marks.same_marks_are_equal(plane, block.plane(8 * byte + bit))
}

proof fn is_bit_of_byte(cell: Cell, byte: Int, bit: Int) {
  require 0 <= byte < 8, 0 <= bit < 8
  claim has_bit(u8.wrap(cell >> (56 - 8 * byte)), 7 - bit)
    == has_bit(cell, 63 - 8 * byte - bit) by bits
}

spec fn is_unlike(cells: [u8], precision: Precision, i: Int, bits: u64, wanted: u64) -> Bool {
  require 0 <= i, precision.bytes * (i + 1) <= cells.size

  match precision {
    :float32 => (cells.load_le32(4 * i) ^ u32.wrap(wanted)) & u32.wrap(bits) != 0
    :float64 => (cells.load_le64(8 * i) ^ wanted) & bits != 0
  }
}

proof fn compares_swapped(cells: [u8], precision: Precision, chosen: u64, pattern: Cell) {
  require cells.size == block_cells * precision.bytes,
    precision is :float64 or u32.wrap(pattern) == 0
  claim every i in 0..block_cells {
    is_unlike(cells, precision, i, chosen.swap_bytes(), pattern.swap_bytes())
      == ((precision.load(cells, i) ^ pattern) & chosen != 0)
  } by {
    floats.loads_bytes(precision, cells, i)
    swapping_keeps_differences(precision.load(cells, i), pattern, chosen)
  }
}

proof fn swapping_keeps_differences(cell: Cell, pattern: Cell, chosen: u64) {
  spec differs = (cell ^ pattern) & chosen != 0
  claim differs == ((cell.swap_bytes() ^ pattern.swap_bytes()) & chosen.swap_bytes() != 0) by bits
  claim if u32.wrap(cell) == 0 and u32.wrap(pattern) == 0 {
    differs
      == ((u32.wrap(cell.swap_bytes()) ^ u32.wrap(pattern.swap_bytes()))
          & u32.wrap(chosen.swap_bytes())
        != 0)
  } by bits
}

// Cells that aren't exceptions make no difference to the runs.
proof fn passes_over(block: Block, from: Int, to: Int, value: Cell) {
  require 0 <= from <= to <= block_cells,
    every i in from..to { not is_marked(block.exceptions(), i) }
  decreases to - from
  claim block.runs_from(from, value) == block.runs_from(to, value)
  claim block.run_length(from, value) == block.run_length(to, value)

  if from < to {
    prove not is_marked(block.exceptions(), from)
    passes_over(block, from + 1, to, value)
  }
}

proof fn is_last_run(block: Block, from: Int, value: Cell) {
  require 0 <= from <= block_cells,
    every i in from..block_cells { not block.is_exception(i) or block.cell(i) == value }
  decreases block_cells - from
  claim block.runs_from(from, value) == []
  claim block.run_length(from, value)
    == count_in(from, block_cells, i => is_marked(block.exceptions(), i))

  if from < block_cells { is_last_run(block, from + 1, value) }
}

proof fn is_one_run(block: Block, first: Int, others: Plane) {
  require 0 <= first < block_cells,
    block.is_exception(first),
    every i in 0..first { not is_marked(block.exceptions(), i) }
  require every i in 0..block_cells {
    is_marked(others, i) == (block.is_exception(i) and block.cell(i) != block.cell(first))
  }

  require count_in(0, block_cells, i => is_marked(others, i)) == 0
  claim block.runs_from(first, 0) == packed_run(
    block.cell(first),
    count_in(0, block_cells, i => is_marked(block.exceptions(), i)),
    block.precision,
  )

  prove every i in 0..block_cells { not is_marked(others, i) }

  is_last_run(block, 0, block.cell(first))
  is_last_run(block, first + 1, block.cell(first))
  passes_over(block, 0, first, block.cell(first))
}
