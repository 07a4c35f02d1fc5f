// Packs a block of cells, without loss, in as many planes as its variable keeps bits.
//
// Each cell's kept bits are Gray coded, so that a step to the next value flips only one of them,
// and a plane has a 1 where its bit differs from the cell before. In a smooth field, the high
// planes are then nearly all zeros.
//
// An exception is a cell with a 1 below the cut: a missing cell, or one that couldn't be rounded.
// It repeats the cell before it in the planes, so that a coastline doesn't disturb them. One more
// plane marks the exceptions, and their own values follow it, in runs of a LEB128 count and a
// float.
import cursor { Cursor }
import leb128
import masks
import ./bitplanes { Column, Plane, changes_of, code, column_byte, is_joined, is_odd, plane_where }
import ./field { block_cells }
import ./floats { Cell, Precision }
import ./marks { count_in, is_marked }
import ./planes { Damaged, packed_plane, plane_room, starts_with_plane }
import ./rounding { Dropped }

part proofs/blocks

// Some cells of a variable, and how many of their bits are below the cut.
spec data Block { bytes: List<u8>, precision: Precision, dropped: Dropped }

spec fn Block.size(self) -> Int { min(@bytes.size / @precision.bytes, block_cells) }

spec fn Block.cell(self, i: Int) -> Cell {
  opaque
  if 0 <= i < @size() and @bytes.size <= 8 * block_cells { @precision.load(@bytes, i) } else { 0 }
}

spec fn Block.is_exception(self, i: Int) -> Bool { @cell(i) & ~(u64.max_value() <<% @dropped) != 0 }

spec fn Block.plane(self, position: Int) -> Plane {
  plane_where(i => has_bit(@cell(i), 63 - position))
}

spec fn Block.exceptions(self) -> Plane { plane_where(i => @is_exception(i)) }
spec fn Block.padding(self) -> Plane { plane_where(i => i >= @size()) }
spec fn Block.skipped(self) -> Plane { plane_where(i => i >= @size() or @is_exception(i)) }

spec fn Block.changes(self, position: Int) -> Plane {
  changes_of(@plane(position), @plane(position - 1), @skipped())
}

spec fn Block.exception_changes(self) -> Plane {
  changes_of(@exceptions(), bitplanes.empty(), @padding())
}

// The format, from the plane of one position on.
spec fn Block.packed_from(self, position: Int) -> [u8] {
  opaque

  decreases 64 - position

  size = @size().ceil_div(8)
  if position < 64 - @dropped {
    return packed_plane(@changes(position), size) + @packed_from(position + 1)
  }

  if @dropped == 0 { [] } else { packed_plane(@exception_changes(), size) + @runs_from(0, 0) }
}

// The runs that start at cell `i` or later. `value` is the last exception before it, or 0.
spec fn Block.runs_from(self, i: Int, value: Cell) -> [u8] {
  decreases block_cells - i

  if i >= block_cells { return [] }
  if not @is_exception(i) or @cell(i) == value { return @runs_from(i + 1, value) }
  packed_run(@cell(i), @run_length(i, @cell(i)), @precision) + @runs_from(i + 1, @cell(i))
}

// The number of exceptions from cell `i` on, up to the first that has another value.
spec fn Block.run_length(self, i: Int, value: Cell) -> Int {
  decreases block_cells - i
  claim 0 <= result <= max(block_cells - i, 0)

  if i >= block_cells or @is_exception(i) and @cell(i) != value { return 0 }
  Int(@is_exception(i)) + @run_length(i + 1, value)
}

spec fn packed_run(value: Cell, count: Int, precision: Precision) -> [u8] {
  opaque
  digits: [u8] = if count < 128 {
    [u8(max(count, 0))]
  } else {
    [u8(128 + count % 128), u8(count / 128 % 128)]
  }

  digits + value.be_bytes()[..precision.bytes]
}

// Room for every plane, and for a run of exceptions in every cell.
pub const block_room = 64 * plane_room + 9 * block_cells

// Packs a file's bytes for some cells into the start of `out`, and returns the size.
pub fn pack(cells: [u8], precision: Precision, dropped: Dropped, edit out: [u8]) -> Size {
  require 0 < cells.size <= block_cells * precision.bytes, out.size >= block_room
  require cells.size % precision.bytes == 0, dropped >= 64 - precision.bits()

  spec block = Block { bytes: cells, precision, dropped }
  claim result <= out.size and out[..result] == block.packed_from(0)

  size = cells.size / precision.bytes
  if size == block_cells {
    return pack_padded(cells, size, precision, dropped, edit out, proof_only(block))
  }

  var padded = List.filled(block_cells * precision.bytes, u8(0))
  padded[..cells.size].copy_from(cells)
  pack_padded(padded, size, precision, dropped, edit out, proof_only(block))
}

// Whether these are the bytes of the block's cells, and then zeros to make a whole one.
spec fn Block.is_padded_as(self, cells: [u8], precision: Precision) -> Bool {
  precision == @precision
    and cells.size == block_cells * precision.bytes
    and every i in 0..block_cells { precision.load(cells, i) == @cell(i) }
}

fn pack_padded(
  cells: [u8],
  size: Size,
  precision: Precision,
  dropped: Dropped,
  edit out: [u8],
  block: ProofOnly<Block>,
) -> Size {
  proved require block.is_padded_as(cells, precision),
    size == block.size(),
    dropped == block.dropped
  proved require dropped >= 64 - precision.bits()
  claim result <= out.size and out[..result] == block.packed_from(0)

  padding = bitplanes.beyond(size)
  var exceptions = bitplanes.empty()
  mark_unlike(cells, precision, ~(u64.max_value() <<% dropped), 0, edit exceptions)
  skipped = bitplanes.union(padding, exceptions)
  proof marks.same_marks_are_equal(padding, block.padding())
  proof marks.same_marks_are_equal(exceptions, block.exceptions())
  proof marks.same_marks_are_equal(skipped, block.skipped())
  proof starts_empty(block)

  var column = [bitplanes.empty(); 8], above = bitplanes.empty(), at: Size = 0
  for position in 0..64 - dropped {
    invariant at <= out.size and out[..at] + block.packed_from(position) == block.packed_from(0)
    invariant column[(position + 7) % 8] == block.plane(position - 1)
    invariant position % 8 == 0
      or every bit in 0..8 { column[bit] == block.plane(position / 8 * 8 + bit) }

    bit = position % 8
    if bit == 0 {
      above = column[7]
      split(cells, precision, position / 8, edit column, block)
      put_changes(column[0], above, skipped, size, edit out, edit at)
    } else {
      put_changes(column[bit], column[bit - 1], skipped, size, edit out, edit at)
    }
  }

  if dropped == 0 { return at }
  put_changes(exceptions, bitplanes.empty(), padding, size, edit out, edit at)
  at + put_exceptions(cells, precision, exceptions, edit out[at..], block)
}

inline fn split(
  cells: [u8],
  precision: Precision,
  byte: Size,
  edit column: Column,
  block: ProofOnly<Block>,
) {
  proved require block.is_padded_as(cells, precision), byte < precision.bytes
  claim every bit in 0..8 { column[bit] == block.plane(8 * byte + bit) } by {
    is_plane_of_bytes(block, cells, column[bit], byte, bit)
  }

  match precision {
    :float32 => bitplanes.split<4>(cells, byte, edit column)
    :float64 => bitplanes.split<8>(cells, byte, edit column)
  }
}

// Adds a plane's changes to the first `at` bytes of `out`.
fn put_changes(
  plane: Plane,
  above: Plane,
  skipped: Plane,
  size: Size,
  edit out: [u8],
  edit at: Size,
) {
  require size <= block_cells
  claim at <= out.size
    and out[..at]
      == (old out)[..old at] + packed_plane(changes_of(plane, above, skipped), size.ceil_div(8))

  var changes = bitplanes.empty()
  bitplanes.find_changes(plane, above, skipped, edit changes)
  at += planes.put_plane(changes, size.ceil_div(8), edit out[at..][..plane_room])
}

// Marks the cells of a whole block that differ from `pattern` in any of the `chosen` bits.
simd fn mark_unlike(
  cells: [u8],
  precision: Precision,
  chosen: u64,
  pattern: Cell,
  edit found: Plane,
) {
  require cells.size == block_cells * precision.bytes
  proved require precision is :float64 or u32.wrap(pattern) == 0
  claim every i in 0..block_cells {
    is_marked(found, i) == ((precision.load(cells, i) ^ pattern) & chosen != 0)
  }

  // Swapping the bytes of these two saves swapping those of every cell.
  (bits, wanted) = (chosen.swap_bytes(), pattern.swap_bytes())
  proof compares_swapped(cells, precision, chosen, pattern)
  match precision {
    :float32 => {
      (narrow, narrow_wanted, block) = (u32.wrap(bits), u32.wrap(wanted), cells[..4 * block_cells])
      if narrow == 0 { return found.fill(0) }
      for row in 0..block_cells / 16 {
        invariant every i in 0..16 * row {
          is_marked(found, i) == is_unlike(cells, precision, i, bits, wanted)
        }

        mask =
          masks.bitmask_x16(k => (block.load_le32(64 * row + 4 * k) ^ narrow_wanted) & narrow != 0)
        marks.store_16(edit found, row, mask)
      }
    }
    :float64 => {
      block = cells[..8 * block_cells]
      for row in 0..block_cells / 16 {
        invariant every i in 0..16 * row {
          is_marked(found, i) == is_unlike(cells, precision, i, bits, wanted)
        }

        mask = masks.bitmask_x16(k => (block.load_le64(128 * row + 8 * k) ^ wanted) & bits != 0)
        marks.store_16(edit found, row, mask)
      }
    }
  }
}

// Returns the size of their runs.
fn put_exceptions(
  cells: [u8],
  precision: Precision,
  exceptions: Plane,
  edit out: [u8],
  block: ProofOnly<Block>,
) -> Size {
  proved require block.is_padded_as(cells, precision), exceptions == block.exceptions()
  claim result <= out.size and out[..result] == block.runs_from(0, 0)

  var marked = bitplanes.marked(exceptions)
  found = marked.next()
  proof passes_over(block, 0, found else block_cells, 0)
  first = found else return 0
  var value = precision.load(cells, first)

  // They usually all have the one fill value.
  var unlike = bitplanes.empty()
  mark_unlike(cells, precision, u64.max_value(), value, edit unlike)
  if bitplanes.count(bitplanes.intersection(unlike, exceptions)) == 0 {
    proof is_one_run(block, first, bitplanes.intersection(unlike, exceptions))
    return put_run(value, bitplanes.count(exceptions), precision, edit out)
  }

  var at: Size = 0, count: Size = 1
  loop {
    invariant marked.plane == exceptions and 0 <= marked.from <= block_cells and at <= out.size
    invariant out[..at]
        + packed_run(value, count + block.run_length(marked.from, value), precision)
        + block.runs_from(marked.from, value)
      == block.runs_from(0, 0)

    spec from = Int(marked.from)
    next = marked.next()
    proof passes_over(block, from, next else block_cells, value)
    i = next else break
    cell = precision.load(cells, i)
    if cell != value {
      at += put_run(value, count, precision, edit out[at..])
      (value, count) = (cell, 0)
    }

    count += 1
  }

  at + put_run(value, count, precision, edit out[at..])
}

// A block has so few cells that the count takes one or two bytes.
fn put_run(value: Cell, count: Size, precision: Precision, edit out: [u8]) -> Size {
  require count <= block_cells
  claim result <= out.size and out[..result] == packed_run(value, count, precision)

  if count < 128 {
    out[0] = u8(count)
  } else {
    (out[0], out[1]) = (u8(128 + count % 128), u8(count / 128))
  }

  at = if count < 128 { 1 } else { 2 }
  out[at..][..precision.bytes].copy_from(value.be_bytes()[..precision.bytes])
  at + precision.bytes
}

// Whether `packed` is this block, which has these cells, precision and width.
spec fn Block.is_packed_as(
  self,
  packed: [u8],
  size: Int,
  precision: Precision,
  dropped: Dropped,
) -> Bool {
  opaque
  size == @size() and precision == @precision and dropped == @dropped and packed == @packed_from(0)
}

// Writes a file's bytes for `size` cells at the start of `cells`, which has room for a whole block.
pub fn unpack(packed: [u8], size: Size, precision: Precision, dropped: Dropped, edit cells: [u8]) {
  require size <= block_cells, cells.size == block_cells * precision.bytes
  require dropped >= 64 - precision.bits()
  claim every block: Block {
    if block.is_packed_as(packed, size, precision, dropped) {
      succeeds and every i in 0..size { precision.load(cells, i) == block.cell(i) }
    }
  }

  var input = cursor.new(packed), column = [bitplanes.empty(); 8], above = bitplanes.empty()
  bytes = (64 - dropped).ceil_div(8)
  for byte in 0..bytes {
    invariant every block: Block {
      if block.is_packed_as(packed, size, precision, dropped) {
        block.is_read_to(min(8 * byte, 64 - dropped), input.rest, above, size, dropped)
          and block.has_top_bytes(cells, precision, byte)
      }
    }

    spec before = cells
    read_column(edit input, size, dropped, byte, edit above, edit column)
    join(column, precision, byte, edit cells)
    prove every block: Block {
      if block.is_packed_as(packed, size, precision, dropped) {
        block.has_top_bytes(cells, precision, byte + 1)
      }
    } by {
      joins_a_byte(block, before, cells, column, byte)
    }
  }

  prove every block: Block {
    if block.is_packed_as(packed, size, precision, dropped) {
      block.is_right_to(0, cells, precision) and input.rest == block.packed_from(64 - dropped)
    }
  } by {
    has_all_bytes(block, cells, bytes)
  }

  if dropped > 0 {
    exceptions = find_exceptions(edit input, size)
    read_exceptions(edit input, precision, exceptions, edit cells)
  }

  if not input.is_at_end() { fail Damaged {} }
}

// Reads the planes of one byte of each cell. `above` is the plane that was read last.
fn read_column(
  edit input: Cursor,
  size: Size,
  dropped: Dropped,
  byte: Size,
  edit above: Plane,
  edit column: Column,
) {
  require size <= block_cells, 8 * byte < 64 - dropped
  claim every block: Block {
    if block.is_read_to(8 * byte, old input.rest, old above, size, dropped) {
      succeeds
        and block.is_read_to(min(8 * byte + 8, 64 - dropped), input.rest, above, size, dropped)
        and every bit in 0..8 { block.agrees(column[bit], 8 * byte + bit) }
    }
  }

  for bit in 0..8 {
    invariant every block: Block {
      if block.is_read_to(8 * byte, old input.rest, old above, size, dropped) {
        block.is_read_to(min(8 * byte + bit, 64 - dropped), input.rest, above, size, dropped)
          and every done in 0..bit { block.agrees(column[done], 8 * byte + done) }
      }
    }

    position = 8 * byte + bit
    if position < 64 - dropped {
      read_position(
        edit input,
        size,
        above,
        edit column[bit],
        proof_only(position),
        proof_only(dropped),
      )
      above = column[bit]
    } else {
      column[bit] = bitplanes.empty()
      prove every block: Block {
        if block.dropped == dropped { block.agrees(column[bit], position) }
      } by {
        is_zero_below_cut(block, position)
      }
    }
  }
}

inline fn read_position(
  edit input: Cursor,
  size: Size,
  above: Plane,
  edit plane: Plane,
  position: ProofOnly<Int>,
  dropped: ProofOnly<Dropped>,
) {
  proved require size <= block_cells, 0 <= position < 64 - dropped
  claim every block: Block {
    if block.is_read_to(position, old input.rest, above, size, dropped) {
      succeeds and block.is_read_to(position + 1, input.rest, plane, size, dropped)
    }
  }

  prove every block: Block {
    if block.is_read_to(position, input.rest, above, size, dropped) {
      starts_with_plane(input.rest, block.changes(position), size.ceil_div(8))
    }
  } by {
    starts_with_changes(block, position)
  }

  var changes = bitplanes.empty()
  planes.read_plane(edit input, size.ceil_div(8), edit changes)
  bitplanes.apply_changes(changes, above, edit plane)
  prove every block: Block {
    if block.is_read_to(position, old input.rest, above, size, dropped) {
      block.is_read_to(position + 1, input.rest, plane, size, dropped)
    }
  } by {
    undoes_changes(block, position, above, plane)
  }
}

inline fn join(column: Column, precision: Precision, byte: Size, edit cells: [u8]) {
  proved require cells.size == block_cells * precision.bytes, byte < precision.bytes
  claim are_joined(cells, old cells, precision, column, byte)

  match precision {
    :float32 => bitplanes.join<4>(column, byte, edit cells)
    :float64 => bitplanes.join<8>(column, byte, edit cells)
  }
}

// Reads the plane that marks the exceptions.
fn find_exceptions(edit input: Cursor, size: Size) -> Plane {
  require size <= block_cells
  claim every block: Block {
    if block.has_exceptions_at(old input.rest, size) {
      succeeds and result == block.exceptions() and input.rest == block.runs_from(0, 0)
    }
  }

  prove every block: Block {
    if block.has_exceptions_at(input.rest, size) {
      starts_with_plane(input.rest, block.exception_changes(), size.ceil_div(8))
    }
  } by {
    starts_with_exceptions(block)
  }

  var changes = bitplanes.empty(), undone = bitplanes.empty()
  planes.read_plane(edit input, size.ceil_div(8), edit changes)
  bitplanes.apply_changes(changes, bitplanes.empty(), edit undone)
  exceptions = bitplanes.without(undone, bitplanes.beyond(size))
  prove every block: Block {
    if block.has_exceptions_at(old input.rest, size) {
      exceptions == block.exceptions() and input.rest == block.runs_from(0, 0)
    }
  } by {
    undoes_exceptions(block, undone, exceptions)
  }

  exceptions
}

fn read_exceptions(edit input: Cursor, precision: Precision, exceptions: Plane, edit cells: [u8]) {
  require cells.size == block_cells * precision.bytes
  claim every block: Block {
    if block.has_runs_at(old input.rest, exceptions, old cells, precision) {
      succeeds and input.rest.is_empty() and block.is_right_to(block_cells, cells, precision)
    }
  }

  // The value has its bytes in the file's order, with the first one lowest.
  var value = u64(0), left = u64(0), marked = bitplanes.marked(exceptions)
  prove every block: Block { block.run_length(0, 0) == 0 } by { zero_has_no_run(block, 0) }
  loop {
    invariant marked.plane == exceptions and 0 <= marked.from <= block_cells
    invariant every block: Block {
      if block.has_runs_at(old input.rest, exceptions, old cells, precision) {
        block.is_in_runs(marked.from, input.rest, value, left)
          and block.is_right_to(marked.from, cells, precision)
      }
    }

    spec from = Int(marked.from)
    next = marked.next()
    spec to = next else block_cells
    prove every block: Block {
      if block.has_runs_at(old input.rest, exceptions, old cells, precision) {
        block.is_in_runs(to, input.rest, value, left)
          and block.is_right_to(to, cells, precision)
          and (to == block_cells or block.is_exception(to))
      }
    } by {
      reads_past(block, from, to, input.rest, value, left, cells)
    }

    i = next else break
    read_exception(edit input, precision, i, edit value, edit left, edit cells)
  }

  if left > 0 { fail Damaged {} }
}

inline fn read_exception(
  edit input: Cursor,
  precision: Precision,
  i: Size,
  edit value: u64,
  edit left: u64,
  edit cells: [u8],
) {
  proved require cells.size == block_cells * precision.bytes, i < block_cells
  claim every block: Block {
    if block.is_exception(i)
        and block.is_in_runs(i, old input.rest, old value, old left)
        and block.is_right_to(i, old cells, precision) {
      succeeds
        and block.is_in_runs(i + 1, input.rest, value, left)
        and block.is_right_to(i + 1, cells, precision)
    }
  }

  next_exception(edit input, precision, edit value, edit left, proof_only(i))
  store(edit cells, precision, i, value)
}

// Takes one from the run, or from the next one if none is `left`.
inline fn next_exception(
  edit input: Cursor,
  precision: Precision,
  edit value: u64,
  edit left: u64,
  i: ProofOnly<Int>,
) {
  claim every block: Block {
    if block.precision == precision
        and block.is_exception(i)
        and block.is_in_runs(i, old input.rest, old value, old left) {
      succeeds
        and value.swap_bytes() == block.cell(i)
        and block.is_in_runs(i + 1, input.rest, value, left)
    }
  }

  if left == 0 {
    prove every block: Block {
      if block.precision == precision
          and block.is_exception(i)
          and block.is_in_runs(i, input.rest, value, left) {
        starts_with_run(input.rest, block.cell(i), block.run_length(i, block.cell(i)), precision)
      }
    } by {
      starts_a_run(block, i, input.rest, value)
    }

    (left, value) = read_run(edit input, precision)
  }

  left -= 1
}

inline fn read_run(edit input: Cursor, precision: Precision) -> (u64, u64) {
  claim every value: Cell {
    every count: Int {
      if starts_with_run(old input.rest, value, count, precision) {
        succeeds
          and result.0 == count
          and result.1.swap_bytes() == value
          and packed_run(value, count, precision) + input.rest == old input.rest
      }
    }
  }

  prove every value: Cell {
    every count: Int {
      if starts_with_run(input.rest, value, count, precision) {
        is_run_of(input.rest, value, count, precision)
      }
    }
  } by {
    run_reads_back(input.rest, value, count, precision)
  }

  count = input.varint()
  if count == 0 { fail Damaged {} }
  spec start = old input.rest
  spec end = leb128.end(start, 0)
  bytes = input.bytes(precision.bytes)
  prove bytes == start[end..end + precision.bytes]
  prove bytes.load_le64_padded() == little_endian(bytes)
  (count, bytes.load_le64_padded())
}

inline fn store(edit cells: [u8], precision: Precision, i: Size, value: u64) {
  proved require cells.size == block_cells * precision.bytes, i < block_cells
  claim every j in 0..block_cells {
    precision.load(cells, j)
      == if j == i { value.swap_bytes() } else { precision.load(old cells, j) }
  }

  match precision {
    :float32 => cells.store_le32(4 * i, u32(value))
    :float64 => cells.store_le64(8 * i, value)
  }
}

// Any cells at any width come back byte for byte, whatever the buffers held before.
pub fn block_reads_back(
  cells: [u8],
  precision: Precision,
  dropped: Dropped,
  edit room: [u8],
  edit found: [u8],
) -> Bool {
  require 0 < cells.size <= block_cells * precision.bytes, cells.size % precision.bytes == 0
  require dropped >= 64 - precision.bits(),
    room.size >= block_room,
    found.size == block_cells * precision.bytes
  claim succeeds and result

  size = cells.size / precision.bytes
  written = pack(cells, precision, dropped, edit room)
  spec block = Block { bytes: cells, precision, dropped }
  unpack(room[..written], size, precision, dropped, edit found)
  prove every at in 0..cells.size { found[at] == cells[at] } by {
    prove precision.load(found, at / precision.bytes) == block.cell(at / precision.bytes)
  }

  found[..cells.size] == cells
}
