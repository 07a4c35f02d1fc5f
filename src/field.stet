// Finds a variable's cells in a file, and moves them between its big-endian bytes and Cells.
import parallel
import ./floats { Cell, Precision }
import ./input { Input }

// Cells are rounded and packed this many at a time. It's part of the packed format.
pub const block_cells = 4096

// The cells lie in slabs of equal size, which may have other variables between them.
pub data Field {
  precision: Precision,
  start: Size,  // the offset of the first slab
  slab_cells: Size,
  slabs: Size,
  slab_stride: Size,  // the bytes from the start of one slab to the start of the next
}

pub fn Field.cells(self) -> Size { @slab_cells * @slabs }
pub fn Field.slab_bytes(self) -> Size { @slab_cells * @precision.bytes }
pub fn Field.blocks(self) -> Size { @cells().ceil_div(block_cells) }

pub fn Field.block_size(self, block: Size) -> Size {
  min(block_cells, @cells() - block * block_cells)
}

pub fn Field.offset(self, cell: Size) -> Size {
  @start + cell / @slab_cells * @slab_stride + cell % @slab_cells * @precision.bytes
}

// Fills `cells` with the field's, from number `first` on.
pub fn Field.load(self, file: [u8], first: Size, edit cells: [Cell]) {
  @load_from(file[@offset(first)..], first, edit cells)
}

fn Field.is_contiguous(self) -> Bool { @slabs == 1 or @slab_stride == @slab_bytes() }

// Returns how many of the field's bytes come before an offset in the file.
pub fn Field.bytes_before(self, offset: Size) -> Size {
  if offset <= @start or @cells() == 0 { return 0 }
  slab = min((offset - @start) / @slab_stride, @slabs - 1)
  slab * @slab_bytes() + min(offset - @start - slab * @slab_stride, @slab_bytes())
}

// Splits `size` of the field's bytes, after its first `skipped`, into runs that lie together in the
// file. `visit` gets a run's offset in the file, and its range among those `size`.
pub inline fn Field.each_span<E>(
  self,
  skipped: Size,
  size: Size,
  visit: fn(Size, Size, Size) fails E,
) {
  require skipped + size <= @slabs * @slab_bytes()

  if size == 0 { return }
  var at = @start + skipped / @slab_bytes() * @slab_stride + skipped % @slab_bytes(), done: Size = 0
  var room = if @is_contiguous() { size } else { @slab_bytes() - skipped % @slab_bytes() }
  while done < size {
    end = min(done + room, size)
    visit(at, done, end)
    at += room + @slab_stride - @slab_bytes()
    (done, room) = (end, @slab_bytes())
  }
}

// Fills `bytes` with the field's cells, from number `first` on.
pub fn Field.read(self, input: Input, first: Size, edit bytes: [u8]) {
  @each_span(
    first * @precision.bytes,
    bytes.size,
    (at, from, to) => input.read(at, edit bytes[from..to]),
  )
}

// Slabs below this size are gathered before they're changed, to save a call for each.
const small_slab = 1024

// `part` has the input's bytes from offset `at` on. Lets `change` edit the field's cells among
// them, which it always gets whole, even if an end of the part cuts through one.
pub fn Field.edit_part(self, input: Input, at: Size, edit part: [u8], change: fn(edit [u8])) {
  (from, to, width) = (@bytes_before(at), @bytes_before(at + part.size), @precision.bytes)
  if from == to { return }
  first = min(from.round_up(width), to)
  end = max(to - to % width, first)
  for (cut_from, cut_to) in [(from, first), (end, to)] {
    if cut_from == cut_to { continue }
    var cell = [u8(0); 8]
    @read(input, cut_from / width, edit cell[..width])
    change(edit cell[..width])
    @scatter(cell[cut_from % width..][..cut_to - cut_from], cut_from, at, edit part)
  }

  if @slab_bytes() >= small_slab or @is_contiguous() {
    @each_span(first, end - first, (start, a, b) => change(edit part[start - at..][..b - a]))
  } else {
    var cells = List.filled(end - first, u8(0))
    @each_span(
      first,
      cells.size,
      (start, a, b) => cells[a..b].copy_from(part[start - at..][..b - a]),
    )
    change(edit cells)
    @scatter(cells, first, at, edit part)
  }
}

// Puts the field's bytes that follow its first `skipped` in the part of the file that starts at
// `at`.
pub fn Field.scatter(self, bytes: [u8], skipped: Size, at: Size, edit part: [u8]) {
  @each_span(
    skipped,
    bytes.size,
    (start, a, b) => part[start - at..][..b - a].copy_from(bytes[a..b]),
  )
}

// Reading a slab by itself takes about as long as it does to load this many bytes.
const slab_cost = 1024

// Holds the whole input if its slabs are so small that this is quicker than reading each one.
pub fn hold_if_scattered(edit input: Input, fields: [Field]) {
  slabs = fields.sum(field => if field.is_contiguous() { 0 } else { Int(field.slabs) })
  if slabs > input.size / slab_cost { input.hold(input.size) }
}

// Lets `change` edit each block's cells in the file, on all cores.
pub fn Field.edit_blocks<E>(self, edit file: [u8], change: pure fn(Int, edit [Cell]) fails E) {
  if @cells() == 0 { return }
  var bounds: List<Int> = List.filled_by(@blocks(), block => Int(@offset(block * block_cells)))
  bounds.push(@offset(@cells() - 1) + @precision.bytes)

  parallel.parts(edit file, bounds, (block, edit bytes) => {
    var buffer = [u64(0); block_cells]
    edit cells = buffer[..@block_size(block)]
    @load_from(bytes, block * block_cells, edit cells)
    change(block, edit cells)
    @store_to(edit bytes, block * block_cells, cells)
  })
}

// Here and in `store_to`, `bytes` is the file from cell number `first` on.
fn Field.load_from(self, bytes: [u8], first: Size, edit cells: [Cell]) {
  @each_run(
    first,
    cells.size,
    (at, from, to) => decode(@precision, bytes[at..], edit cells[from..to]),
  )
}

fn Field.store_to(self, edit bytes: [u8], first: Size, cells: [Cell]) {
  @each_run(
    first,
    cells.size,
    (at, from, to) => encode(@precision, cells[from..to], edit bytes[at..]),
  )
}

// Splits `count` cells into the runs that lie in one slab. `visit` gets a run's offset in bytes and
// its range of cells, both measured from cell number `first`.
inline fn Field.each_run(self, first: Size, count: Size, visit: fn(Size, Size, Size)) {
  require first + count <= @cells()

  var at: Size = 0, done: Size = 0, room = @slab_cells - first % @slab_cells
  while done < count {
    end = min(done + room, count)
    visit(at, done, end)
    at += room * @precision.bytes + @slab_stride - @slab_bytes()
    (done, room) = (end, @slab_cells)
  }
}

simd fn decode(precision: Precision, bytes: [u8], edit cells: [Cell]) {
  match precision {
    :float32 => {
      run = bytes[..4 * cells.size]
      for i in 0..cells.size { cells[i] = u64(run.load_be32(4 * i)) << 32 }
    }
    :float64 => {
      run = bytes[..8 * cells.size]
      for i in 0..cells.size { cells[i] = run.load_be64(8 * i) }
    }
  }
}

simd fn encode(precision: Precision, cells: [Cell], edit bytes: [u8]) {
  match precision {
    :float32 => {
      edit run = bytes[..4 * cells.size]
      for i, cell in cells { run.store_be32(4 * i, u32(cell >> 32)) }
    }
    :float64 => {
      edit run = bytes[..8 * cells.size]
      for i, cell in cells { run.store_be64(8 * i, cell) }
    }
  }
}
