part of blocks

proof fn starts_empty(block: Block) { claim block.plane(-1) == bitplanes.empty() }

proof fn is_plane_of_bytes(block: Block, cells: [u8], plane: Plane, byte: Int, bit: Int) {
  require block.is_padded_as(cells, block.precision),
    0 <= byte < block.precision.bytes,
    0 <= bit < 8
  require every i in 0..block_cells {
    is_marked(plane, i) == has_bit(cells[block.precision.bytes * i + byte], 7 - bit)
  }

  claim plane == block.plane(8 * byte + bit)

  prove every i in 0..block_cells {
    is_marked(plane, i) == has_bit(block.cell(i), 63 - 8 * byte - bit)
  } by {
    floats.loads_bytes(block.precision, cells, i)
    is_bit_of_byte(block.cell(i), byte, bit)
  }

  marks.same_marks_are_equal(plane, block.plane(8 * byte + bit))
}

proof fn is_bit_of_byte(cell: Cell, byte: Int, bit: Int) {
  require 0 <= byte < 8, 0 <= bit < 8
  claim has_bit(u8.wrap(cell >> (56 - 8 * byte)), 7 - bit)
    == has_bit(cell, 63 - 8 * byte - bit) by bits
}

spec fn is_unlike(cells: [u8], precision: Precision, i: Int, bits: u64, wanted: u64) -> Bool {
  require 0 <= i, precision.bytes * (i + 1) <= cells.size

  match precision {
    :float32 => (cells.load_le32(4 * i) ^ u32.wrap(wanted)) & u32.wrap(bits) != 0
    :float64 => (cells.load_le64(8 * i) ^ wanted) & bits != 0
  }
}

proof fn compares_swapped(cells: [u8], precision: Precision, chosen: u64, pattern: Cell) {
  require cells.size == block_cells * precision.bytes,
    precision is :float64 or u32.wrap(pattern) == 0
  claim every i in 0..block_cells {
    is_unlike(cells, precision, i, chosen.swap_bytes(), pattern.swap_bytes())
      == ((precision.load(cells, i) ^ pattern) & chosen != 0)
  } by {
    floats.loads_bytes(precision, cells, i)
    swapping_keeps_differences(precision.load(cells, i), pattern, chosen)
  }
}

proof fn swapping_keeps_differences(cell: Cell, pattern: Cell, chosen: u64) {
  spec differs = (cell ^ pattern) & chosen != 0
  claim differs == ((cell.swap_bytes() ^ pattern.swap_bytes()) & chosen.swap_bytes() != 0) by bits
  claim if u32.wrap(cell) == 0 and u32.wrap(pattern) == 0 {
    differs
      == ((u32.wrap(cell.swap_bytes()) ^ u32.wrap(pattern.swap_bytes()))
          & u32.wrap(chosen.swap_bytes())
        != 0)
  } by bits
}

// Cells that aren't exceptions make no difference to the runs.
proof fn passes_over(block: Block, from: Int, to: Int, value: Cell) {
  require 0 <= from <= to <= block_cells,
    every i in from..to { not is_marked(block.exceptions(), i) }
  decreases to - from
  claim block.runs_from(from, value) == block.runs_from(to, value)
  claim block.run_length(from, value) == block.run_length(to, value)

  if from < to {
    prove not is_marked(block.exceptions(), from)
    passes_over(block, from + 1, to, value)
  }
}

proof fn is_last_run(block: Block, from: Int, value: Cell) {
  require 0 <= from <= block_cells,
    every i in from..block_cells { not block.is_exception(i) or block.cell(i) == value }
  decreases block_cells - from
  claim block.runs_from(from, value) == []
  claim block.run_length(from, value)
    == count_in(from, block_cells, i => is_marked(block.exceptions(), i))

  if from < block_cells { is_last_run(block, from + 1, value) }
}

proof fn is_one_run(block: Block, first: Int, others: Plane) {
  require 0 <= first < block_cells,
    block.is_exception(first),
    every i in 0..first { not is_marked(block.exceptions(), i) }
  require every i in 0..block_cells {
    is_marked(others, i) == (block.is_exception(i) and block.cell(i) != block.cell(first))
  }

  require count_in(0, block_cells, i => is_marked(others, i)) == 0
  claim block.runs_from(first, 0) == packed_run(
    block.cell(first),
    count_in(0, block_cells, i => is_marked(block.exceptions(), i)),
    block.precision,
  )

  is_last_run(block, 0, block.cell(first))
  is_last_run(block, first + 1, block.cell(first))
  passes_over(block, 0, first, block.cell(first))
}

// Unpacking. Each of these says how far it has got with a block that was packed.

// The plane has the bit at this position of every cell that isn't an exception.
spec fn Block.agrees(self, plane: Plane, position: Int) -> Bool {
  opaque
  every i in 0..@size() {
    @is_exception(i) or is_marked(plane, i) == has_bit(@cell(i), 63 - position)
  }
}

spec fn Block.is_read_to(
  self,
  position: Int,
  rest: [u8],
  above: Plane,
  size: Int,
  dropped: Dropped,
) -> Bool {
  size == @size()
    and dropped == @dropped
    and rest == @packed_from(position)
    and @agrees(above, position - 1)
}

spec fn top_bytes(cell: Cell, count: Int) -> Cell {
  if count <= 0 { 0 } else if count >= 8 { cell } else { cell & ~(u64.max_value() >> (8 * count)) }
}

// Each cell that isn't an exception has its first bytes, and zeros after them.
spec fn Block.has_top_bytes(self, cells: [u8], precision: Precision, count: Int) -> Bool {
  precision == @precision
    and cells.size == block_cells * precision.bytes
    and every i in 0..@size() {
      count == 0 or @is_exception(i) or precision.load(cells, i) == top_bytes(@cell(i), count)
    }
}

// All the cells are right, except for the exceptions from `end` on.
spec fn Block.is_right_to(self, end: Int, cells: [u8], precision: Precision) -> Bool {
  opaque
  precision == @precision
    and cells.size == block_cells * precision.bytes
    and every i in 0..@size() {
      i >= end and @is_exception(i) or precision.load(cells, i) == @cell(i)
    }
}

spec fn Block.has_exceptions_at(self, rest: [u8], size: Int) -> Bool {
  size == @size() and @dropped > 0 and rest == @packed_from(64 - @dropped)
}

spec fn Block.has_runs_at(
  self,
  rest: [u8],
  exceptions: Plane,
  cells: [u8],
  precision: Precision,
) -> Bool {
  opaque
  rest == @runs_from(0, 0) and exceptions == @exceptions() and @is_right_to(0, cells, precision)
}

spec fn Block.is_in_runs(self, i: Int, rest: [u8], value: u64, left: u64) -> Bool {
  opaque
  rest == @runs_from(i, value.swap_bytes()) and left == @run_length(i, value.swap_bytes())
}

spec fn are_joined(
  cells: [u8],
  before: [u8],
  precision: Precision,
  column: Column,
  byte: Int,
) -> Bool {
  cells.size == block_cells * precision.bytes
    and before.size == cells.size
    and every i in 0..block_cells {
      is_joined(
        precision.load(cells, i).swap_bytes(),
        precision.load(before, i).swap_bytes(),
        byte,
        column_byte(column, i),
      )
    }
}

proof fn starts_with_changes(block: Block, position: Int) {
  require position < 64 - block.dropped

  spec size = block.size().ceil_div(8)
  claim block.packed_from(position)
    == packed_plane(block.changes(position), size) + block.packed_from(position + 1)
  claim starts_with_plane(block.packed_from(position), block.changes(position), size)

  bitplanes.padding_never_changes(
    block.plane(position),
    block.plane(position - 1),
    block.skipped(),
    block.size(),
  )
}

proof fn undoes_changes(block: Block, position: Int, above: Plane, plane: Plane) {
  require block.agrees(above, position - 1)
  require every i in 0..block_cells {
    code(plane, above, i) == is_odd(block.changes(position), i + 1)
  }

  claim block.agrees(plane, position)

  bitplanes.changes_add_up(block.plane(position), block.plane(position - 1), block.skipped())
}

proof fn is_zero_below_cut(block: Block, position: Int) {
  require 64 - block.dropped <= position < 64
  claim block.agrees(bitplanes.empty(), position)
}

proof fn joins_a_byte(block: Block, before: [u8], cells: [u8], column: Column, byte: Int) {
  require 0 <= byte < 8, block.has_top_bytes(before, block.precision, byte)
  require are_joined(cells, before, block.precision, column, byte)
  require every bit in 0..8 { block.agrees(column[bit], 8 * byte + bit) }
  claim block.has_top_bytes(cells, block.precision, byte + 1)

  prove every i in 0..block.size() {
    block.is_exception(i) or block.precision.load(cells, i) == top_bytes(block.cell(i), byte + 1)
  } by {
    is_byte_of_cell(block, column, byte, i)
    joins_to_top(
      block.cell(i),
      block.precision.load(before, i),
      block.precision.load(cells, i),
      byte,
    )
  }
}

proof fn is_byte_of_cell(block: Block, column: Column, byte: Int, i: Int) {
  require 0 <= byte < 8, 0 <= i < block.size(), not block.is_exception(i)
  require every bit in 0..8 { block.agrees(column[bit], 8 * byte + bit) }

  spec expected = u8.wrap(block.cell(i) >> (56 - 8 * byte))
  claim column_byte(column, i) == expected

  prove every k in 0..8 { has_bit(column_byte(column, i), k) == has_bit(expected, k) } by {
    is_bit_of_byte(block.cell(i), byte, 7 - k)
    prove block.agrees(column[7 - k], 8 * byte + 7 - k)
  }
}

proof fn joins_to_top(cell: Cell, before: Cell, joined: Cell, byte: Int) {
  require 0 <= byte < 8, byte == 0 or before == top_bytes(cell, byte)
  require is_joined(
    joined.swap_bytes(),
    before.swap_bytes(),
    byte,
    u8.wrap(cell >> (56 - 8 * byte)),
  )
  claim joined == top_bytes(cell, byte + 1)
}

proof fn has_all_bytes(block: Block, cells: [u8], count: Int) {
  require 64 - block.dropped <= 8 * count <= 64, block.has_top_bytes(cells, block.precision, count)
  claim block.is_right_to(0, cells, block.precision)
}

proof fn starts_with_exceptions(block: Block) {
  require block.dropped > 0

  spec size = block.size().ceil_div(8)
  spec rest = block.packed_from(64 - block.dropped)
  claim rest == packed_plane(block.exception_changes(), size) + block.runs_from(0, 0)
  claim starts_with_plane(rest, block.exception_changes(), size)

  bitplanes.padding_never_changes(
    block.exceptions(),
    bitplanes.empty(),
    block.padding(),
    block.size(),
  )
}

proof fn undoes_exceptions(block: Block, undone: Plane, exceptions: Plane) {
  require every i in 0..block_cells {
    code(undone, bitplanes.empty(), i) == is_odd(block.exception_changes(), i + 1)
  }

  require every i in 0..block_cells {
    is_marked(exceptions, i) == (is_marked(undone, i) and i < block.size())
  }

  claim exceptions == block.exceptions()

  bitplanes.changes_add_up(block.exceptions(), bitplanes.empty(), block.padding())
  prove every i in 0..block.size() {
    code(undone, bitplanes.empty(), i) == code(block.exceptions(), bitplanes.empty(), i)
  }

  marks.same_marks_are_equal(exceptions, block.exceptions())
}

proof fn reads_past(
  block: Block,
  from: Int,
  to: Int,
  rest: [u8],
  value: u64,
  left: u64,
  cells: [u8],
) {
  require 0 <= from <= to <= block_cells,
    every i in from..to { not is_marked(block.exceptions(), i) }
  require block.is_in_runs(from, rest, value, left), block.is_right_to(from, cells, block.precision)
  claim block.is_in_runs(to, rest, value, left) and block.is_right_to(to, cells, block.precision)

  passes_over(block, from, to, value.swap_bytes())
}

spec fn starts_with_run(rest: [u8], value: Cell, count: Int, precision: Precision) -> Bool {
  opaque
  0 < count <= block_cells
    and (precision is :float64 or u32.wrap(value) == 0)
    and packed_run(value, count, precision).is_prefix_of(rest)
}

proof fn starts_a_run(block: Block, i: Int, rest: [u8], value: u64) {
  require block.is_exception(i), block.is_in_runs(i, rest, value, 0)

  spec count = block.run_length(i, block.cell(i))
  claim rest
    == packed_run(block.cell(i), count, block.precision) + block.runs_from(i + 1, block.cell(i))
  claim starts_with_run(rest, block.cell(i), count, block.precision)
}

// What a reader finds in a run's bytes.
spec fn is_run_of(rest: [u8], value: Cell, count: Int, precision: Precision) -> Bool {
  end = leb128.end(rest, 0)
  end > 0
    and count > 0
    and leb128.first(rest) == count
    and end + precision.bytes <= rest.size
    and packed_run(value, count, precision) == rest[..end + precision.bytes]
    and little_endian(rest[end..end + precision.bytes]) == value.swap_bytes()
}

proof fn run_reads_back(rest: [u8], value: Cell, count: Int, precision: Precision) {
  require starts_with_run(rest, value, count, precision)
  claim is_run_of(rest, value, count, precision)

  spec end = if count < 128 { 1 } else { 2 }
  prove rest[end..end + precision.bytes] == value.be_bytes()[..precision.bytes]
  prove leb128.end(rest, 0) == end
  prove little_endian(value.be_bytes()[..precision.bytes]) == value.swap_bytes() by {
    cases precision
  }
}

proof fn zero_has_no_run(block: Block, from: Int) {
  decreases block_cells - from
  claim block.run_length(from, 0) == 0

  if from < block_cells { zero_has_no_run(block, from + 1) }
}
