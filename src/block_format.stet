// A packed block's bytes, as the claims of packing and unpacking describe them.
part of blocks

// Some cells of a variable, and how many of their bits are below the cut.
spec data Block { bytes: List<u8>, precision: Precision, dropped: Dropped }

spec fn Block.size(self) -> Int { min(@bytes.size / @precision.bytes, block_cells) }

spec fn Block.cell(self, i: Int) -> Cell {
  opaque
  if 0 <= i < @size() and @bytes.size <= 8 * block_cells { @precision.load(@bytes, i) } else { 0 }
}

spec fn Block.is_exception(self, i: Int) -> Bool { @cell(i) & ~(u64.max_value() <<% @dropped) != 0 }

spec fn Block.plane(self, position: Int) -> Plane {
  plane_where(i => has_bit(@cell(i), 63 - position))
}

spec fn Block.exceptions(self) -> Plane { plane_where(i => @is_exception(i)) }
spec fn Block.padding(self) -> Plane { plane_where(i => i >= @size()) }
spec fn Block.skipped(self) -> Plane { plane_where(i => i >= @size() or @is_exception(i)) }

spec fn Block.changes(self, position: Int) -> Plane {
  changes_of(@plane(position), @plane(position - 1), @skipped())
}

spec fn Block.exception_changes(self) -> Plane {
  changes_of(@exceptions(), bitplanes.empty(), @padding())
}

// The format, from the plane of one position on.
spec fn Block.packed_from(self, position: Int) -> [u8] {
  opaque

  decreases 64 - position

  size = @size().ceil_div(8)
  if position < 64 - @dropped {
    return packed_plane(@changes(position), size) + @packed_from(position + 1)
  }

  if @dropped == 0 { [] } else { packed_plane(@exception_changes(), size) + @runs_from(0, 0) }
}

// The runs that start at cell `i` or later. `value` is the last exception before it, or 0.
spec fn Block.runs_from(self, i: Int, value: Cell) -> [u8] {
  decreases block_cells - i

  if i >= block_cells { return [] }
  if not @is_exception(i) or @cell(i) == value { return @runs_from(i + 1, value) }
  packed_run(@cell(i), @run_length(i, @cell(i)), @precision) + @runs_from(i + 1, @cell(i))
}

// The number of exceptions from cell `i` on, up to the first that has another value.
spec fn Block.run_length(self, i: Int, value: Cell) -> Int {
  decreases block_cells - i
  claim 0 <= result <= max(block_cells - i, 0)

  if i >= block_cells or @is_exception(i) and @cell(i) != value { return 0 }
  Int(@is_exception(i)) + @run_length(i + 1, value)
}

spec fn packed_run(value: Cell, count: Int, precision: Precision) -> [u8] {
  opaque
  digits: [u8] = if count < 128 {
    [u8(max(count, 0))]
  } else {
    [u8(128 + count % 128), u8(count / 128 % 128)]
  }

  digits + value.be_bytes()[..precision.bytes]
}
