// Unpacks a block. Each step claims what it makes of any block that was packed.
part of blocks

// Whether `packed` is this block, which has these cells, precision and width.
spec fn Block.is_packed_as(
  self,
  packed: [u8],
  size: Int,
  precision: Precision,
  dropped: Dropped,
) -> Bool {
  opaque
  size == @size() and precision == @precision and dropped == @dropped and packed == @packed_from(0)
}

// Writes a file's bytes for `size` cells at the start of `cells`, which has room for a whole block.
pub fn unpack(packed: [u8], size: Size, precision: Precision, dropped: Dropped, edit cells: [u8]) {
  require size <= block_cells, cells.size == block_cells * precision.bytes
  require dropped >= 64 - precision.bits()
  claim every block: Block {
    if block.is_packed_as(packed, size, precision, dropped) {
      succeeds and every i in 0..size { precision.load(cells, i) == block.cell(i) }
    }
  }

  var input = cursor.new(packed), column = [bitplanes.empty(); 8], above = bitplanes.empty()
  bytes = (64 - dropped).ceil_div(8)
  for byte in 0..bytes {
    invariant every block: Block {
      if block.is_packed_as(packed, size, precision, dropped) {
        block.is_read_to(min(8 * byte, 64 - dropped), input.rest, above, size, dropped)
          and block.has_top_bytes(cells, precision, byte)
      }
    }

    spec before = cells
    read_column(edit input, size, dropped, byte, edit above, edit column)
    join(column, precision, byte, edit cells)
    prove every block: Block {
      if block.is_packed_as(packed, size, precision, dropped) {
        block.has_top_bytes(cells, precision, byte + 1)
      }
    } by {
      joins_a_byte(block, before, cells, column, byte)
    }
  }

  prove every block: Block {
    if block.is_packed_as(packed, size, precision, dropped) {
      block.is_right_to(0, cells, precision) and input.rest == block.packed_from(64 - dropped)
    }
  } by {
    has_all_bytes(block, cells, bytes)
  }

  if dropped > 0 {
    exceptions = find_exceptions(edit input, size)
    read_exceptions(edit input, precision, exceptions, edit cells)
  }

  if not input.is_at_end() { fail Damaged {} }
}

// Reads the planes of one byte of each cell. `above` is the plane that was read last.
fn read_column(
  edit input: Cursor,
  size: Size,
  dropped: Dropped,
  byte: Size,
  edit above: Plane,
  edit column: Column,
) {
  require size <= block_cells, 8 * byte < 64 - dropped
  claim every block: Block {
    if block.is_read_to(8 * byte, old input.rest, old above, size, dropped) {
      succeeds
        and block.is_read_to(min(8 * byte + 8, 64 - dropped), input.rest, above, size, dropped)
        and every bit in 0..8 { block.agrees(column[bit], 8 * byte + bit) }
    }
  }

  for bit in 0..8 {
    invariant every block: Block {
      if block.is_read_to(8 * byte, old input.rest, old above, size, dropped) {
        block.is_read_to(min(8 * byte + bit, 64 - dropped), input.rest, above, size, dropped)
          and every done in 0..bit { block.agrees(column[done], 8 * byte + done) }
      }
    }

    position = 8 * byte + bit
    if position < 64 - dropped {
      read_position(
        edit input,
        size,
        above,
        edit column[bit],
        proof_only(position),
        proof_only(dropped),
      )
      above = column[bit]
    } else {
      column[bit] = bitplanes.empty()
      prove every block: Block {
        if block.dropped == dropped { block.agrees(column[bit], position) }
      } by {
        is_zero_below_cut(block, position)
      }
    }
  }
}

inline fn read_position(
  edit input: Cursor,
  size: Size,
  above: Plane,
  edit plane: Plane,
  position: ProofOnly<Int>,
  dropped: ProofOnly<Dropped>,
) {
  proved require size <= block_cells, 0 <= position < 64 - dropped
  claim every block: Block {
    if block.is_read_to(position, old input.rest, above, size, dropped) {
      succeeds and block.is_read_to(position + 1, input.rest, plane, size, dropped)
    }
  }

  prove every block: Block {
    if block.is_read_to(position, input.rest, above, size, dropped) {
      starts_with_plane(input.rest, block.changes(position), size.ceil_div(8))
    }
  } by {
    starts_with_changes(block, position)
  }

  var changes = bitplanes.empty()
  planes.read_plane(edit input, size.ceil_div(8), edit changes)
  bitplanes.apply_changes(changes, above, edit plane)
  prove every block: Block {
    if block.is_read_to(position, old input.rest, above, size, dropped) {
      block.is_read_to(position + 1, input.rest, plane, size, dropped)
    }
  } by {
    undoes_changes(block, position, above, plane)
  }
}

inline fn join(column: Column, precision: Precision, byte: Size, edit cells: [u8]) {
  proved require cells.size == block_cells * precision.bytes, byte < precision.bytes
  claim are_joined(cells, old cells, precision, column, byte)

  match precision {
    :float32 => bitplanes.join<4>(column, byte, edit cells)
    :float64 => bitplanes.join<8>(column, byte, edit cells)
  }
}

// Reads the plane that marks the exceptions.
fn find_exceptions(edit input: Cursor, size: Size) -> Plane {
  require size <= block_cells
  claim every block: Block {
    if block.has_exceptions_at(old input.rest, size) {
      succeeds and result == block.exceptions() and input.rest == block.runs_from(0, 0)
    }
  }

  prove every block: Block {
    if block.has_exceptions_at(input.rest, size) {
      starts_with_plane(input.rest, block.exception_changes(), size.ceil_div(8))
    }
  } by {
    starts_with_exceptions(block)
  }

  var changes = bitplanes.empty(), undone = bitplanes.empty()
  planes.read_plane(edit input, size.ceil_div(8), edit changes)
  bitplanes.apply_changes(changes, bitplanes.empty(), edit undone)
  exceptions = bitplanes.without(undone, bitplanes.beyond(size))
  prove every block: Block {
    if block.has_exceptions_at(old input.rest, size) {
      exceptions == block.exceptions() and input.rest == block.runs_from(0, 0)
    }
  } by {
    undoes_exceptions(block, undone, exceptions)
  }

  exceptions
}

fn read_exceptions(edit input: Cursor, precision: Precision, exceptions: Plane, edit cells: [u8]) {
  require cells.size == block_cells * precision.bytes
  claim every block: Block {
    if block.has_runs_at(old input.rest, exceptions, old cells, precision) {
      succeeds and input.rest.is_empty() and block.is_right_to(block_cells, cells, precision)
    }
  }

  // The value has its bytes in the file's order, with the first one lowest.
  var value = u64(0), left = u64(0), marked = bitplanes.marked(exceptions)
  prove every block: Block { block.run_length(0, 0) == 0 } by { zero_has_no_run(block, 0) }
  loop {
    invariant marked.plane == exceptions and 0 <= marked.from <= block_cells
    invariant every block: Block {
      if block.has_runs_at(old input.rest, exceptions, old cells, precision) {
        block.is_in_runs(marked.from, input.rest, value, left)
          and block.is_right_to(marked.from, cells, precision)
      }
    }

    spec from = Int(marked.from)
    next = marked.next()
    spec to = next else block_cells
    prove every block: Block {
      if block.has_runs_at(old input.rest, exceptions, old cells, precision) {
        block.is_in_runs(to, input.rest, value, left)
          and block.is_right_to(to, cells, precision)
          and (to == block_cells or block.is_exception(to))
      }
    } by {
      reads_past(block, from, to, input.rest, value, left, cells)
    }

    i = next else break
    read_exception(edit input, precision, i, edit value, edit left, edit cells)
  }

  if left > 0 { fail Damaged {} }
}

inline fn read_exception(
  edit input: Cursor,
  precision: Precision,
  i: Size,
  edit value: u64,
  edit left: u64,
  edit cells: [u8],
) {
  proved require cells.size == block_cells * precision.bytes, i < block_cells
  claim every block: Block {
    if block.is_exception(i)
        and block.is_in_runs(i, old input.rest, old value, old left)
        and block.is_right_to(i, old cells, precision) {
      succeeds
        and block.is_in_runs(i + 1, input.rest, value, left)
        and block.is_right_to(i + 1, cells, precision)
    }
  }

  next_exception(edit input, precision, edit value, edit left, proof_only(i))
  store(edit cells, precision, i, value)
}

// Takes one from the run, or from the next one if none is `left`.
inline fn next_exception(
  edit input: Cursor,
  precision: Precision,
  edit value: u64,
  edit left: u64,
  i: ProofOnly<Int>,
) {
  claim every block: Block {
    if block.precision == precision
        and block.is_exception(i)
        and block.is_in_runs(i, old input.rest, old value, old left) {
      succeeds
        and value.swap_bytes() == block.cell(i)
        and block.is_in_runs(i + 1, input.rest, value, left)
    }
  }

  if left == 0 {
    prove every block: Block {
      if block.precision == precision
          and block.is_exception(i)
          and block.is_in_runs(i, input.rest, value, left) {
        starts_with_run(input.rest, block.cell(i), block.run_length(i, block.cell(i)), precision)
      }
    } by {
      starts_a_run(block, i, input.rest, value)
    }

    (left, value) = read_run(edit input, precision)
  }

  left -= 1
}

inline fn read_run(edit input: Cursor, precision: Precision) -> (u64, u64) {
  claim every value: Cell {
    every count: Int {
      if starts_with_run(old input.rest, value, count, precision) {
        succeeds
          and result.0 == count
          and result.1.swap_bytes() == value
          and packed_run(value, count, precision) + input.rest == old input.rest
      }
    }
  }

  prove every value: Cell {
    every count: Int {
      if starts_with_run(input.rest, value, count, precision) {
        is_run_of(input.rest, value, count, precision)
      }
    }
  } by {
    run_reads_back(input.rest, value, count, precision)
  }

  count = input.varint()
  if count == 0 { fail Damaged {} }
  spec start = old input.rest
  spec end = leb128.end(start, 0)
  bytes = input.bytes(precision.bytes)
  prove bytes == start[end..end + precision.bytes]
  prove bytes.load_le64_padded() == little_endian(bytes)
  (count, bytes.load_le64_padded())
}

inline fn store(edit cells: [u8], precision: Precision, i: Size, value: u64) {
  proved require cells.size == block_cells * precision.bytes, i < block_cells
  claim every j in 0..block_cells {
    precision.load(cells, j)
      == if j == i { value.swap_bytes() } else { precision.load(old cells, j) }
  }

  match precision {
    :float32 => cells.store_le32(4 * i, u32(value))
    :float64 => cells.store_le64(8 * i, value)
  }
}
